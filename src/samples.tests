// Builds tables for the other tests.
import ./board { Board, CardId, Thing }
import ./read_cards { read_cards }
import ./read_table { read_table }
import ./words

pub fn board_of(cards: Str, players: Str) -> Board {
  read_table(words.sections("players", players), read_cards(words.sections("cards", cards))).0
}

pub fn thing_named(board: Board, name: Str) -> Thing {
  board.things().first_where(thing => board.name(thing) == name) else panic("no such name")
}

pub fn card_named(board: Board, name: Str) -> CardId {
  :card(id) = thing_named(board, name) else panic("not a card")
  id
}
