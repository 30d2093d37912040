// Splits a file into sections, lines and words, for the readers of cards, players and choices.
import scan
import unicode

// Where a line was written.
pub data Spot { file: Text, line: Int }

// Something that the file's author has to correct.
pub data Mistake { spot: Spot, message: Text }

pub fn Mistake.describe(self) -> Text { "{@spot.file}:{@spot.line}: {@message}" }

type Form = word | mark | quoted
data Token { form: Form, text: Text }

// A line's words, and how many of them have been read.
pub type Line { pub readonly spot: Spot, tokens: List<Token>, pub readonly position: Int = 0 }

// A line at the left margin, with the indented lines below it.
pub data Section { heading: Line, body: List<Line> }

// Names that differ only in case or spacing have the same key.
pub fn key(name: Str) -> Text { unicode.name_key(name.words().list().join(" ")) }

pub fn sections(file: Str, text: Str) -> List<Section> {
  var found = List<Section>()
  for index, written in text.trim_prefix("\u{feff}").lines() {
    line = Line.new(Spot { file, line: index + 1 }, written)
    if line.is_done() { continue }

    if written.chars.first() is some(first) and first.is_space() {
      if found.is_empty() {
        fail line.mistake("this line is indented, but has no heading above it")
      }

      found[found.size - 1].body.push(line)
    } else {
      found.push(Section { heading: line, body: [] })
    }
  }

  found
}

fn is_mark(c: Char) -> Bool { c is ',' | ':' | ';' | '(' | ')' }
fn ends_word(c: Char) -> Bool { c.is_space() or is_mark(c) or c is '"' | '#' }

// Writes a name so that `Line.name` reads all of it, with any of these one-word stops.
pub fn quote_if_needed(name: Str, stops: [Str]) -> Text {
  needs_quotes = name.chars.any(c => c != ' ' and ends_word(c))
    or name.words().any(word => stops.any(stop => word.equals_no_case_ascii(stop)))
  if needs_quotes { "\"{name}\"" } else { name }
}

pub fn Line.new(spot: Spot, text: Str) -> Line {
  if text.chars.any(c => c != '\t' and c.is_unsafe_to_print()) {
    fail Mistake { spot, message: "this line has a control character in it" }
  }

  var input = scan.new(text), tokens = List<Token>()
  while input.peek() is some(next) and next != '#' {
    if next.is_space() {
      _ = input.next()
    } else if is_mark(next) {
      _ = input.next()
      tokens.push(Token { form: :mark, text: "{next}" })
    } else if input.eat("\"") {
      name = input.eat_until('"')
      if name.is_blank() or not input.eat("\"") {
        fail Mistake { spot, message: "expected a name and a closing quote" }
      }

      tokens.push(Token { form: :quoted, text: name })
    } else {
      word = input.eat_chars_while(c => not ends_word(c))
      tokens.push(Token { form: :word, text: word })
    }
  }

  Line { spot, tokens }
}

pub fn Line.is_done(self) -> Bool { @position >= @tokens.size }

pub fn Line.mistake(self, message: Str) -> Mistake { Mistake { spot: @spot, message } }

pub fn Line.expected(self, what: Str) -> Mistake {
  next = @tokens.get(@position) else return @mistake("expected {what}, but the line ends")
  @mistake("expected {what}, but found '{next.text}'")
}

// Whether the words of `phrase`, which is in lower case, come next, after `skipping` others.
pub fn Line.is_at(self, phrase: Str, skipping: Int = 0) -> Bool {
  for offset, word in phrase.words() {
    token = @tokens.get(@position + skipping + offset) else return false
    if token.form is :quoted or not token.text.equals_no_case_ascii(word) { return false }
  }

  true
}

pub fn Line.is_at_number(self) -> Bool {
  @tokens.get(@position) is some(token) and token.text.bytes.all(byte => byte.is_digit())
}

pub fn Line.has_word(self, word: Str) -> Bool {
  @tokens.any(token => token.form is :word and token.text.equals_no_case_ascii(word))
}

// Reads `phrase` if it comes next.
pub fn Line.eat(edit self, phrase: Str) -> Bool {
  if not @is_at(phrase) { return false }
  @position += phrase.words().count()
  true
}

pub fn Line.need(edit self, phrase: Str) {
  if not @eat(phrase) { fail @expected("'{phrase}'") }
}

pub fn Line.finish(self) {
  if not @is_done() { fail @expected("the end of the line") }
}

pub fn Line.word(edit self, what: Str) -> Text {
  token = @tokens.get(@position) else fail @expected(what)
  if token.form is not :word { fail @expected(what) }
  @position += 1
  token.text
}

pub fn Line.number(edit self, least: Int = 0) -> Int {
  claim if succeeds { result >= least }

  if not @is_at_number() { fail @expected("a number") }
  token = @tokens[@position]
  number = token.text.to_int() else fail @mistake("{token.text} is too large a number")
  if number < least { fail @expected("a number that's at least {least}") }
  @position += 1
  number
}

// Reads a name in quotes, or else all the words up to a punctuation mark or one of `stops`.
pub fn Line.name(edit self, what: Str, stops: [Str] = []) -> Text {
  start = @position
  if @tokens.get(start)?.form == :quoted {
    @position += 1
  } else {
    while @tokens.get(@position)?.form == :word and not stops.any(stop => @is_at(stop)) {
      @position += 1
    }
  }

  if @position == start { fail @expected(what) }
  @text_since(start)
}

pub fn Line.text_since(self, start: Int) -> Text {
  @tokens[start..@position].map(token => token.text).join(" ")
}
