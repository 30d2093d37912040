import ./samples { board_of, card_named, thing_named }

// Ana's Witch has an action with this target.
fn table_with_target(text: Str) -> (Board, CardId, Filter) {
  board = board_of(
    "card Witch (creature)\n  action: deal 1 damage to target {text}\ncard Bear (creature)\ncard Urn (relic)",
    "player Ana (life 5)\n  play: Witch, Bear (tapped)\nplayer Ben (life 5)\n  play: Bear, Urn\n  hand: Bear",
  )
  witch = card_named(board, "Witch")
  (board, witch, board.cards[witch].design.abilities[0].targets[0])
}

test "each word of a filter narrows it" {
  for (text, expected) in [
    ("card", "Witch, Bear 1, Bear 2, Urn"),
    ("other friendly creature", "Bear 1"),
    ("enemy creature or relic", "Bear 2, Urn"),
    ("untapped creature", "Witch, Bear 2"),
    ("tapped card or opponent", "Ben, Bear 1"),
    ("player or creature in hand", "Ana, Ben, Bear 3"),
    ("this or you", "Ana, Witch"),
    ("other player", "Ben"),
    ("enemy relic or player", "Ben, Urn"),
    ("friendly player", "Ana"),
  ] {
    (board, witch, filter) = table_with_target(text)
    expect all_described(filter, board, witch).map(thing => board.name(thing)).join(", ")
      == expected
  }
}

test "a target is lost if it stops fitting, or leaves and comes back" {
  (start, witch, filter) = table_with_target("untapped creature")
  var board = copy start
  bear = card_named(board, "Bear 2")
  chosen = [sight(board, :card(bear))]

  board.set_tapped(bear, true)
  expect recheck([filter], chosen, board, witch) == [none]
  board.set_tapped(bear, false)
  expect recheck([filter], chosen, board, witch) == [thing_named(board, "Bear 2")]
  board.move(bear, :exile)
  board.move(bear, :play)
  expect recheck([filter], chosen, board, witch) == [none]
}
