// What a filter describes, and whether a target that was chosen earlier is still legal.
import ./board { Board, CardId, PlayerId, Thing }
import ./cards { Filter, Noun }
import ./counters { Counters }

// What a description means, as README.md has it. The claims use this, so that they share nothing
// with `describes`.
pub spec fn fits(filter: Filter, board: Board, holder: CardId, thing: Thing) -> Bool {
  fits_with(filter, board, holder, thing, board.held_by(thing))
}

// The same, supposing that the thing had the counters in `held`.
pub spec fn fits_with(
  filter: Filter,
  board: Board,
  holder: CardId,
  thing: Thing,
  held: Counters?,
) -> Bool {
  if filter.counters is some(wanted) {
    count = held?.counts.get(wanted.name) else 0
    if wanted.least is none and count != 0 { return false }
    if wanted.least is some(least) and count < least { return false }
  }

  you = board.cards.get(Int(holder))?.owner
  match thing {
    :player(id) => if you == id {
      filter.nouns.has(:you)
        or (filter.nouns.has(:player) and not filter.is_other and filter.is_friendly != false)
    } else {
      filter.nouns.has(:opponent) or (filter.nouns.has(:player) and filter.is_friendly != true)
    }
    :card(id) => {
      if id == holder and filter.nouns.has(:this) { return true }
      if id == holder and filter.is_other { return false }
      card = board.cards.get(Int(id)) else return false
      if filter.is_friendly == (you != card.owner) { return false }
      if filter.is_tapped == (not card.is_tapped) { return false }
      any noun in filter.nouns {
        noun is :card(kind, zone)
          and (if kind is some(name) { card.design.kinds.has(name) })
          and (if zone is some(place) { card.zone == place })
      }
    }
  }
}

// Whether the filter, which is printed on `holder`, describes the thing as it is now.
pub inline fn describes(filter: Filter, board: Board, holder: CardId, thing: Thing) -> Bool {
  claim result == fits(filter, board, holder, thing)

  describes_with(filter, board, holder, thing, board.counters(thing))
}

// The same, supposing that the thing had the counters in `held`.
pub inline fn describes_with(
  filter: Filter,
  board: Board,
  holder: CardId,
  thing: Thing,
  held: Counters,
) -> Bool {
  claim result == fits_with(filter, board, holder, thing, held)

  if filter.counters is some(wanted) and not held.passes(wanted) { return false }
  filter.nouns.any(noun => noun_describes(noun, filter, board, holder, thing))
}

inline fn noun_describes(
  noun: Noun,
  filter: Filter,
  board: Board,
  holder: CardId,
  thing: Thing,
) -> Bool {
  you = board.cards[holder].owner
  match noun {
    :this => thing == :card(holder)
    :you => thing == :player(you)
    :opponent => thing is :player(id) and id != you
    :player => thing is :player(id)
      and not (filter.is_other and id == you)
      and (filter.is_friendly is none or filter.is_friendly == (id == you))
    :card(kind, zone) => {
      :card(id) = thing else return false
      card = board.cards[id]
      if kind is some(wanted) and not card.design.kinds.has(wanted) { return false }
      (zone is none or zone == card.zone)
        and not (filter.is_other and id == holder)
        and (filter.is_friendly is none or filter.is_friendly == (card.owner == you))
        and (filter.is_tapped is none or filter.is_tapped == card.is_tapped)
    }
  }
}

pub fn all_described(filter: Filter, board: Board, holder: CardId) -> List<Thing> {
  claim result == board.things().filter(thing => fits(filter, board, holder, thing))

  board.things().filter(thing => describes(filter, board, holder, thing))
}

// A player, or a card during one stay in one place. Once a card has moved, a pending effect has
// lost track of it, even if it comes back.
pub type Sighting = player(PlayerId) | card(CardId, arrival: Int)

pub spec fn Sighting.is_of(self, thing: Thing) -> Bool {
  match self {
    :player(id) => thing == :player(id)
    :card(id, _) => thing == :card(id)
  }
}

pub fn sight(board: Board, thing: Thing) -> Sighting {
  claim result.is_of(thing)

  match thing {
    :player(id) => :player(id)
    :card(id) => :card(id, board.cards[id].arrival)
  }
}

pub fn Sighting.thing(self) -> Thing {
  match self {
    :player(id) => :player(id)
    :card(id, _) => :card(id)
  }
}

// Returns none if it's a card that has moved since.
pub fn Sighting.find(self, board: Board) -> Thing? {
  if sight(board, @thing()) == self { @thing() } else { none }
}

// Checks an effect's targets again. Each is returned if it's still legal, and is none otherwise.
pub fn recheck(
  filters: [Filter],
  chosen: [Sighting],
  board: Board,
  holder: CardId,
) -> List<Thing?> {
  require filters.size == chosen.size
  claim result.size == chosen.size
  claim every index, target in chosen {
    if is_still_legal(filters[index], target, board, holder) {
      result[index] == target.thing()
    } else {
      result[index] is none
    }
  }

  List.filled_by(chosen.size, index => {
    thing = try chosen[index].find(board)
    if describes(filters[index], board, holder, thing) { thing } else { none }
  })
}

pub spec fn is_still_legal(filter: Filter, target: Sighting, board: Board, holder: CardId) -> Bool {
  has_moved = target is :card(id, arrival) and board.cards.get(Int(id))?.arrival != arrival
  not has_moved and fits(filter, board, holder, target.thing())
}
