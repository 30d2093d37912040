// Builds tables for the other tests.
import ./board { Board, CardId, Thing }
import ./cards { Verb }
import ./read_cards { read_cards }
import ./read_table { read_table }
import ./referee { Outcome }
import ./report { report }
import ./situation { Situation, read_situation }
import ./words

// A test in read_filters.tests keeps this complete.
pub const all_verbs: List<Verb> = [
  :damage,
  :heal,
  :gain,
  :lose,
  :put("charge"),
  :remove("charge"),
  :draw,
  :tap,
  :untap,
  :play,
  :cancel,
  :destroy,
  :discard,
  :exile,
  :to_play,
  :to_hand,
  :to_deck,
]

pub fn board_of(cards: Str, players: Str) -> Board {
  read_table(words.sections("players", players), read_cards(words.sections("cards", cards))).0
}

pub fn thing_named(board: Board, name: Str) -> Thing {
  board.things().first_where(thing => board.name(thing) == name) else panic("no such name")
}

pub fn card_named(board: Board, name: Str) -> CardId {
  :card(id) = thing_named(board, name) else panic("not a card")
  id
}

pub fn situation_of(text: Str) -> Situation { read_situation(words.sections("f", text)) }

pub fn outcome_of(text: Str, max_rulings: Int = 1000) -> Outcome {
  situation = situation_of(text)
  referee.rule(situation.board, situation.chains, max_rulings)
}

// Expects the report on a situation to have these phrases, in this order, and returns it.
pub fn expect_rulings(text: Str, phrases: [Str]) -> Text {
  printed = report(outcome_of(text))
  var rest: Str = printed
  for phrase in phrases {
    rest =
      rest.cut_text(phrase).1 else panic("'{phrase}' is missing or out of order in:\n{printed}")
  }

  printed
}

// A situation between Ana, who is active, and Ben. They begin with the same life and counters.
pub fn duel(
  designs: Str,
  ana: Str,
  ben: Str,
  moves: [Str],
  life: Int = 3,
  counters: Str? = none,
) -> Text {
  start = if counters is some(held) { "life {life}, {held}" } else { "life {life}" }
  "{designs}\nplayer Ana ({start})\n  {ana}\nplayer Ben ({start})\n  {ben}\nchoices\n  {moves.join("\n  ")}"
}
