// The night runs from 10 p.m. to 6 a.m. This reads and writes the times in it.

const bedtime_hour = 22
pub const night_minutes = 8 * 60

// A time of night, in minutes after bedtime.
pub type Minute = Int where 0 <= it <= night_minutes

pub const dawn: Minute = night_minutes

// The time of night, `minute` minutes after bedtime.
pub fn clock_time(minute: Int) -> Text {
  hour = (bedtime_hour + minute / 60) % 24
  "{(hour + 11) % 12 + 1}.{(minute % 60).zero_pad(2)} {if hour < 12 { "a.m." } else { "p.m." }}"
}

expect clock_time(0) == "10.00 p.m." and clock_time(125) == "12.05 a.m."
expect clock_time(night_minutes) == "6.00 a.m."

// The hours from midnight to when this half of the day begins.
table half_day_start(suffix: Str) -> Int? {
  "am" or "a.m." => 0
  "pm" or "p.m." => 12
  _              => none
}

// Reads a time such as "1.40 a.m.", "1:40AM" or "11pm". It's none unless it's in the night.
pub fn read_time(text: Str) -> Minute? {
  lower = text.lower_ascii()
  suffix_at = try lower.find_in(ascii_set("ap"))
  (hour_digits, minute_digits): (Str, Str) = match lower[..suffix_at].trim_suffix(" ")
      .split_in(ascii_set(".:")) {
    [hour] => (hour, "00")
    [hour, minutes] => (hour, minutes)
    else => return none
  }

  if hour_digits.size > 2 or minute_digits.size != 2 { return none }
  (hour, minutes) = (try hour_digits.parse_digits(10), try minute_digits.parse_digits(10))
  if not (1 <= hour <= 12 and minutes < 60) { return none }
  hour_of_day = hour % 12 + (try half_day_start(lower[suffix_at..]))
  Minute.of((hour_of_day - bedtime_hour).floor_mod(24) * 60 + minutes)
}
