import ./words { Mistake, Spot }

const known_kinds: List<Text> = ["creature", "relic"]

fn line_of(text: Str) -> Line { Line.new(Spot { file: "f", line: 1 }, text) }

test "adjectives and a zone go with every kind of card" {
  var line = line_of("another enemy creature or Relic in discard to hand")
  expect read_filter(edit line, known_kinds, :play) == Filter {
    text: "another enemy creature or Relic in discard",
    nouns: [:card("creature", :discard), :card("relic", :discard)],
    is_other: true,
    is_friendly: false,
  }

  expect line.is_at("to hand")
}

test "a spell is looked for on the stack, since it's never in play" {
  var line = line_of("spell or creature or an opponent")
  expect read_filter(edit line, known_kinds, :play).nouns
    == [:card("spell", :stack), :card("creature", :play), :opponent]
}

test "every event has its own words, and all but playing can be replaced" {
  wording = each(Wording.all)
  var line = line_of("a card or player {wording.when}")
  expect read_trigger(edit line, known_kinds).happening == wording.happening

  line = line_of("a card or player would {wording.would else "be played"}")
  if wording is :play {
    expect read_replaced(edit line, known_kinds) fails Mistake { .. }
  } else {
    expect read_replaced(edit line, known_kinds).happening == wording.happening
  }
}

test "damage can name its source" {
  var line = line_of("you take damage from a spell")
  expect read_trigger(edit line, known_kinds).source?.text == "a spell"
}

test "a misspelled kind or an impossible event is refused" {
  var line = line_of(
    each("a creture dies", "a player dies", "this gains life", "a tapped relic dies", "this sings")
  )
  expect read_trigger(edit line, known_kinds) fails Mistake { .. }
}
