import ./samples { situation_of }

fn with_choices(text: Str) -> Situation {
  situation_of(
    "choices\n{text}\nplayer Player 1 (life 5)\n  play: Old Altar, Rat, Rat\ncard Rat\ncard Old Altar\n  action: gain 1 life"
  )
}

fn mistake_in(text: Str) -> Text {
  _ = with_choices(text) catch mistake { return mistake.describe() }
  "no mistake"
}

test "'plays' and 'uses' begin chains, and a response joins the latest" {
  situation = with_choices("""
      Player 1 plays Rat 1
      Player 1 uses Old Altar (ability 1) sacrificing Rat 1 targeting Rat 2, Player 1
      Player 1 responds to Old Altar with Rat 2
    """)
  expect situation.chains.map(chain => chain.responses.size) == [0, 1]
  opening = situation.chains[1].opening
  expect opening.ability.index == 0 and opening.sacrifices.size == 1
  expect opening.targets.map(thing => situation.board.name(thing)) == ["Rat 2", "Player 1"]
  expect situation.chains[1].responses[0].to?.card == opening.ability.card
}

test "single answers are used in order, and then a standing one" {
  chain = with_choices("""
      Player 1 plays Rat 1
      Player 1 always declines Old Altar
      Player 1 aims Old Altar at Rat 1, Rat 2
      Player 1 accepts Old Altar
      Player 1 orders Rat 2, Old Altar (ability 1)
      Player 1 applies Old Altar
    """).chains[0]
  var script = choices.Script.new(chain)
  for expected in [true, false, false] {
    answer = script.take_answer(chain.opening.player, each => each.decision is :accepts(_, _))
    expect answer?.decision is some(:accepts(_, accepted)) and accepted == expected
  }

  expect script.unused().map(spot => spot.line) == [4, 6, 7]
}

test "a choice that can't be understood is refused" {
  for (text, reason) in [
    (
      "Ana plays Rat 1",
      "expected 'card', 'player', 'choices' or an indented line, but found 'Ana'",
    ),
    ("  Player 1 plays Rat", "there are 2 copies of Rat, so say which, as in 'Rat 1'"),
    ("  Rat 1 plays Rat 2", "a choice begins with a player"),
    ("  Player 1 responds with Rat 1", "the first choice has to be 'plays' or 'uses'"),
    ("  Player 1 uses Old Altar (ability 2)", "Old Altar has no ability 2"),
    ("  Player 1 plays Rat 1, Rat 2", "expected the end of the line, but found ','"),
  ] {
    expect mistake_in(text) == "f:2: {reason}"
  }
}

expect mistake_in("  Player 1 sings").starts_with("f:2: expected a player, and then one of: plays")

test "a player can't answer for another's card" {
  answer = each("accepts Rat 1", "declines Rat 1", "aims Rat 1 at Ben", "orders Rat 1")
  expect mistake_in("  Player 1 uses Old Altar\n  Ben {answer}\nplayer Ben (life 1)")
    == "f:3: Rat 1 belongs to Player 1"
}
