fn line_of(text: Str) -> Line { Line.new(Spot { file: "f", line: 1 }, text) }

test "indented lines belong to the heading above, whatever the editor added" {
  found = sections("f", "\u{feff}card A # note\r\n\r\n  one\r\n# aside\r\n\ttwo\r\ncard B")
  expect found.map(section => section.body.map(line => line.spot.line)) == [[3, 5], []]
  expect found[0].heading.is_at("card a")
}

test "a name runs up to a stop word, unless it's in quotes" {
  var line = line_of(`Old  Bear WITH "Deal with It, #2", 7`)
  expect line.name("a name", ["with"]) == "Old Bear"
  line.need("with")
  expect line.name("a name", ["with"]) == "Deal with It, #2"
  line.need(",")
  expect line.number() == 7
  line.finish()
}

test "a number has to be whole, in range and not too large" {
  var line = line_of(each("", "-1", "0", "1.5", "x", "9223372036854775808"))
  expect line.number(least: 1) fails Mistake { .. }
}

test "lines that can't be split are refused" {
  expect sections("f", each("  early", `card "A`, `card ""`, "card \u{1b}[2J")) fails Mistake { .. }
}

expect key("ÉLAN  Vital") == key("élan vital")
