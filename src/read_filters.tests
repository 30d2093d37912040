import server/scenarios
import ./commands { expect_mistake }
import ./samples { all_verbs }
import ./words { Mistake, Spot }

const known_kinds: List<Text> = ["creature", "relic"]

fn line_of(text: Str) -> Line { Line.new(Spot { file: "f", line: 1 }, text) }

test "adjectives and a zone go with every kind of card" {
  var line = line_of("another enemy creature or Relic in discard to hand")
  expect read_filter(edit line, known_kinds, :play) == Filter {
    text: "another enemy creature or Relic in discard",
    nouns: [:card("creature", :discard), :card("relic", :discard)],
    is_other: true,
    is_friendly: false,
  }

  expect line.is_at("to hand")
}

test "a spell is looked for on the stack, since it's never in play" {
  var line = line_of("spell or creature or an opponent")
  expect read_filter(edit line, known_kinds, :play).nouns
    == [:card("spell", :stack), :card("creature", :play), :opponent]
}

fn happening_of(wording: Wording, name: CounterName) -> Happening {
  match wording.meaning {
    :put => :verb(:put(name))
    :remove => :verb(:remove(name))
    :verb(verb) => :verb(verb)
    :leaving_play => :leaving_play
  }
}

test "the verbs that have words are those that the other tests try" {
  expect Set.of(Wording.all.map(wording => happening_of(wording, "charge")))
    == Set.of(all_verbs.map(verb => Happening.verb(verb)) + [Happening.leaving_play])
}

test "every event has its own words, and all but playing can be replaced" {
  wording = each(Wording.all)
  happening = happening_of(wording, "…")
  var line = line_of("a card or player {wording.when}")
  expect read_trigger(edit line, known_kinds).happening == happening

  line = line_of("a card or player would {wording.would else "be played"}")
  if wording is :play {
    expect read_replaced(edit line, known_kinds) fails Mistake { .. }
  } else {
    expect read_replaced(edit line, known_kinds).happening == happening
  }
}

test "damage can name its source" {
  var line = line_of("you take damage from a spell")
  expect read_trigger(edit line, known_kinds).source?.text == "a spell"
}

test "a source is accepted only if all of its words describe cards" {
  nouns: List<(Text, Bool)> = [
    ("this", true),
    ("a card", true),
    ("a spell", true),
    ("relic", true),
    ("you", false),
    ("an opponent", false),
    ("a player", false),
    ("Player", false),
  ]
  (first, second) = (each(nouns), each(nouns))
  listed = if first == second { first.0 } else { "{first.0} or {second.0}" }
  source = "{listed}{each("", " with no ash counters")}"
  would = each("", "would ")
  var line = line_of("you {would}take damage from {source}"), is_accepted = true
  _ = (if would.is_empty() {
    read_trigger(edit line, known_kinds)
  } else {
    read_replaced(edit line, known_kinds)
  }) catch mistake {
    expect mistake.message.starts_with("only a card deals damage")
    is_accepted = false
  }

  expect is_accepted == (first.1 and second.1)
}

test "a misspelled kind or an impossible event is refused" {
  var line = line_of(
    each("a creture dies", "a player dies", "this gains life", "a tapped relic dies", "this sings")
  )
  expect read_trigger(edit line, known_kinds) fails Mistake { .. }
}

test "damage from an opponent is a mistake in the file" with scenarios {
  game = """
    card Ward (relic)
      if you would take damage from an opponent: nothing happens instead
    card Bolt (spell)
      action: deal 3 damage to target player
    player Ana (life 20)
      hand: Bolt
    player Ben (life 3)
      play: Ward
    choices
      Ana plays Bolt targeting Ben
    """
  expect_mistake(
    game,
    "game.txt:2: only a card deals damage, so say 'from an enemy card' or 'from a friendly card'",
  )
}
