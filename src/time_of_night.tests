test "every time on the clock is read, however it's spelled, if it's in the night" {
  (point, space) = (each(".", ":"), each("", " "))
  (am, pm) = each(("am", "pm"), ("a.m.", "p.m."), ("AM", "PM"), ("A.M.", "P.M."), ("aM", "P.m."))
  night_hours = [(10, pm), (11, pm), (12, am), (1, am), (2, am), (3, am), (4, am), (5, am), (6, am)]
  for suffix in [am, pm] {
    for hour in 0..=24 {
      passed = night_hours.find((hour, suffix))
      expect read_time("{hour}{space}{suffix}") == passed.map(hours => 60 * hours)
      for minutes in 0..100 {
        exists = minutes < 60 and (hour != 6 or minutes == 0)
        expected = if exists { passed.map(hours => 60 * hours + minutes) } else { none }
        expect read_time("{hour}{point}{minutes.zero_pad(2)}{space}{suffix}") == expected
      }
    }
  }
}

test "a time reads back as it's printed" {
  for minute in 0..=night_minutes { expect read_time(clock_time(minute)) == minute }
}

expect read_time("01:30 am") == 210

test "nothing else is a time" {
  wrong = each(
    ["", "am", "dawn", "1", "1.30", "23:00", "130am", "001am", "+1am", "-1am", "１am", "1é am"],
    ["1.am", ".30am", "1.3am", "1.300am", "1.+3am", "1,30am", "1.30.00am", "1 30am", "1. 30am"],
    [" 1am", "1am ", "1  am", "1\tam", "1am\n", "1a", "1a.m", "1am.", "1 a. m.", "1amam", "1apm"],
  )
  for text in wrong { expect read_time(text) is none }
}

test "any text is read as a time or refused" (text: Text) {
  if read_time(text) is not none { expect text.size <= "12.00 a.m.".size }
}
