import ./read_cards { read_cards }

fn table_of(text: Str) -> (Board, Names) {
  designs = read_cards(words.sections("cards", "card Bear (health 2)\ncard Bolt (spell)"))
  read_table(words.sections("f", text), designs)
}

fn mistake_in(text: Str) -> Text {
  _ = table_of(text) catch mistake { return mistake.describe() }
  "no mistake"
}

test "copies of a card are numbered across the players" {
  (board, names) = table_of(
    "player Ana (life 5)\n  play: Bear (tapped, damage 1)\nplayer Ben (life 7)\n  hand: bolt, bear"
  )
  expect board.cards.map(card => card.name) == ["Bear 1", "Bolt", "Bear 2"]
  expect board.cards[0].is_tapped and board.cards[0].damage == 1

  var line = Line.new(words.Spot { file: "f", line: 1 }, "bear 2, Bear")
  expect Int(names.read_card(edit line)) == 2
  line.need(",")
  expect names.read_card(edit line) fails words.Mistake { .. }
}

test "a deck is listed from its top, and a card that's moved there goes to the bottom" {
  var board = table_of("player Ana (life 5)\n  play: Bear (tapped)\n  deck: Bolt, Bear").0
  ana = board.player_ids()[0]
  board.move(board.card_ids()[0], :deck)
  expect board.pile(ana, :deck).map(id => board.cards[id].name) == ["Bolt", "Bear 2", "Bear 1"]
  expect board.pile(ana, :play).is_empty() and not board.cards[0].is_tapped
}

test "a position that can't exist is refused" {
  for (text, reason) in [
    ("  play: Bolt", "Bolt is a spell, so it can't be in play"),
    ("  play: Wolf", "no card is named Wolf"),
    ("  play: Bear (damage 2)", "Bear needs more health than its damage"),
    ("  hand: Bear (tapped)", "only a card in play can be tapped or damaged"),
    ("  deck: Bear (a doom counter)", "only a card in play can have counters"),
    ("  play: Bear (0 doom counters)", "expected a number that's at least 1, but found '0'"),
    ("  play: Bear (a doom counter, tapped, 2 DOOM counters)", "doom counters are given twice"),
    ("  play: Bear (2 counters)", "the counters need a name, as in 'charge counters'"),
    ("  play: Bear (2 doom)", "expected a one-word name and then 'counters', but found ')'"),
    (
      "  play: Bear (taped)",
      "expected 'tapped', 'damage' or a number of counters, but found 'taped'",
    ),
    ("player Ben (life 1, 0 mana counters)", "expected a number that's at least 1, but found '0'"),
    ("player Ben (life 1, a mana counter, a mana counter)", "mana counters are given twice"),
    ("player ANA (life 1)", "two things on the table are named ANA"),
    ("player Ben (life 0)", "expected a number that's at least 1, but found '0'"),
    ("player Ben", "expected the player's life, as in '(life 20)', but the line ends"),
  ] {
    expect mistake_in("player Ana (life 5)\n{text}") == "f:2: {reason}"
  }
}
