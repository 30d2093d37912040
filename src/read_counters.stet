// Reads the words for counters, which are the same on the table and in abilities.
import unicode
import ./words { Line }

// Whether a name and "counters" come next. Any word can be the name, even "life" or "plus".
pub fn is_at_counter_name(line: Line, skipping: Int = 0) -> Bool {
  line.is_at("counter", skipping + 1) or line.is_at("counters", skipping + 1)
}

// Reads "charge counters", and returns "charge".
pub fn read_counter_name(edit line: Line) -> Text {
  name = line.word("a counter's name")
  if not (line.eat("counter") or line.eat("counters")) {
    fail line.expected("a one-word name and then 'counters'")
  }

  unicode.nfc(unicode.lower(name))
}

pub fn is_at_count(line: Line) -> Bool {
  line.is_at("a") or line.is_at("an") or line.is_at_number()
}

// Reads "2 charge counters" or "a charge counter".
pub fn read_counters(edit line: Line) -> (Int, Text) {
  count = if line.eat("a") or line.eat("an") { 1 } else { line.number(least: 1) }
  (count, read_counter_name(edit line))
}
