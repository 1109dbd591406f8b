// One line of a script, read a token at a time.
import ./ringmaster { Mistake }

type Token = word(Text) | quote(Text) | comma | colon

fn Token.described(self) -> Text {
  match self {
    :word(word) => "'{word}'"
    :quote(text) => "\"{text}\""
    :comma => "a comma"
    :colon => "a colon"
  }
}

const word_ends = ascii_set(" ,:\"#")

pub type Line { pub readonly number: Int, tokens: Deque<Token> }

// XML has no way to write the last two.
fn is_unprintable(char: Char) -> Bool {
  char.is_unsafe_to_print() or char is '\u{fffe}' | '\u{ffff}'
}

pub fn Line.new(number: Int, bytes: [u8]) -> Line {
  var line = Line { number, tokens: Deque() }
  raw = bytes.trim().utf8() else fail line.mistake("It is not in UTF-8, and cannot be read aloud.")
  text = raw.replace("\t", " ")
  var rest = text.trim()
  while not rest.is_empty() and not rest.starts_with("#") {
    (token, size) = line.first_token(rest)
    if rest[..size].chars.any(is_unprintable) {
      fail line.mistake("It holds a character that our printer refuses to set.")
    }

    line.tokens.push_back(token)
    rest = rest[size..].trim_start()
  }

  // An editor may show what follows a carriage return as a line of its own.
  if rest.contains("\r") {
    fail line.mistake("A carriage return is hiding in its comment. Only a line feed ends a line.")
  }

  line
}

// Returns the token that `text` begins with, and its size in bytes.
fn Line.first_token(self, text: Str) -> (Token, Size) {
  match text[0] {
    ',' => (:comma, 1)
    ':' => (:colon, 1)
    '"' => {
      size = text[1..].find('"') else fail @mistake("A quotation has been left open all night.")
      (:quote(text[1..1 + size]), size + 2)
    }
    else => {
      size = text.find_in(word_ends) else text.size
      (:word(text[..size]), size)
    }
  }
}

pub fn Line.mistake(self, complaint: Str) -> Mistake { Mistake { line: @number, complaint } }

// The mistake of having the next token in place of what was `promised`.
pub fn Line.disappointment(self, promised: Str) -> Mistake {
  found = @tokens.first()?.described() else "nothing"
  @mistake("We were promised {promised}. We have been given {found}.")
}

pub fn Line.is_finished(self) -> Bool { @tokens.is_empty() }

pub fn Line.finish(self) {
  if not @is_finished() { fail @disappointment("the end of the line") }
}

// Takes the next token if it's this word, in capitals or not.
pub fn Line.eat(edit self, keyword: Str) -> Bool {
  is_there = @tokens.first() is some(:word(word)) and word.equals_no_case_ascii(keyword)
  if is_there { _ = @tokens.pop_front() }
  is_there
}

pub fn Line.eat_comma(edit self) -> Bool {
  is_there = @tokens.first() is some(:comma)
  if is_there { _ = @tokens.pop_front() }
  is_there
}

// Takes all the words that come next, with one space between them.
pub fn Line.words(edit self, until: Str = "") -> Text {
  var words = List<Text>()
  while @tokens.first() is some(:word(word)) and not word.equals_no_case_ascii(until) {
    words.push(word)
    _ = @tokens.pop_front()
  }

  words.join(" ")
}

// If the line goes on with words and then a colon, takes them and returns the words.
pub fn Line.label(edit self) -> Text? {
  for token in @tokens {
    if token is :colon { break }
    if token is not :word(_) { return none }
  }

  if not @tokens.any(token => token is :colon) { return none }
  label = @words()
  _ = @tokens.pop_front()
  label
}

pub fn Line.word(edit self, promised: Str) -> Text {
  some(:word(found)) = @tokens.first() else fail @disappointment(promised)
  word = copy found
  _ = @tokens.pop_front()
  word
}

pub fn Line.quote(edit self, promised: Str) -> Text {
  some(:quote(found)) = @tokens.first() else fail @disappointment("{promised} in double quotes")
  text = copy found
  if text.is_blank() { fail @disappointment(promised) }
  _ = @tokens.pop_front()
  text
}

// Takes a whole number from `least` to `most`. The name of its `units` may follow it.
pub fn Line.amount(edit self, unit: Str, units: Str, least: Int, most: Int) -> Int {
  claim if succeeds { least <= result <= most }

  if @tokens.first() is some(:word(word)) and word.to_int() is some(n) and least <= n <= most {
    _ = @tokens.pop_front()
    _ = @eat(units) or @eat(unit)
    return n
  }

  fail @disappointment("a whole number of {units} from {least} to {most}")
}

// Takes a count such as "3 times", or returns 1 if there's none.
pub fn Line.times(edit self, most: Int) -> Int {
  if @tokens.first() is some(:comma) { return 1 }  // What follows may be a habit called "time".
  if @tokens.get(1) is some(:word(word)) and word.lower_ascii() is "times" | "time" {
    return @amount("time", "times", 1, most)
  }

  1
}
