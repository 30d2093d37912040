// Reads the words for counters, which are the same on the table and in abilities.
import unicode
import ./cards { CounterName }
import ./words { Line }

fn is_at_counters(line: Line, skipping: Int) -> Bool {
  line.is_at("counter", skipping) or line.is_at("counters", skipping)
}

// Whether a word and "counters" come next. Even "life" or "plus" can be a name.
pub fn is_at_counter_name(line: Line, skipping: Int = 0) -> Bool {
  is_at_counters(line, skipping + 1)
}

// Fails at "counters", "2 counters" or "any counters", since a word for how many is never a name.
// "2 counter counters" does have one.
pub fn refuse_unnamed_counters(line: Line) {
  skipping = if is_at_count(line) or line.is_at("any") or line.is_at("no") { 1 } else { 0 }
  if is_at_counters(line, skipping) and not is_at_counter_name(line, skipping) {
    fail line.mistake("the counters need a name, as in 'charge counters'")
  }
}

// Reads "charge counters", and returns "charge".
pub fn read_counter_name(edit line: Line) -> CounterName {
  refuse_unnamed_counters(line)
  name = line.word("a counter's name")
  if not (line.eat("counter") or line.eat("counters")) {
    fail line.expected("a one-word name and then 'counters'")
  }

  unicode.nfc(unicode.lower(name))
}

pub fn is_at_count(line: Line) -> Bool {
  line.is_at("a") or line.is_at("an") or line.is_at_number()
}

// Reads "2 charge counters" or "a charge counter".
pub fn read_counters(edit line: Line) -> (Int, CounterName) {
  refuse_unnamed_counters(line)
  count = if line.eat("a") or line.eat("an") { 1 } else { line.number(least: 1) }
  (count, read_counter_name(edit line))
}
