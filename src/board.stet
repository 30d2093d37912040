// The table: the players, and where every card is.
import ./cards { Design, Zone }
import ./counters { Counters }

pub type PlayerId = index of Board.players
pub type CardId = index of Board.cards
pub type Thing = player(PlayerId) | card(CardId)

pub data Player { name: Text, life: Int, counters: Counters = Counters.new() }

// A card's place is its owner and its zone. Piles aren't stored, so no card can be in two or in
// none.
pub data Card {
  name: Text,
  design: Frozen<Design>,
  owner: PlayerId,
  zone: Zone,
  arrival: Int = 0,            // This is later with each move. A deck's top card is its earliest.
  last_crossing: Int? = none,  // The `arrival` of its latest move into or out of play.
  damage: Int = 0,
  is_tapped: Bool = false,
  counters: Counters = Counters.new(),
}

pub spec fn Card.has_counters_only_in_play(self) -> Bool {
  @zone is :play or @counters.counts.is_empty()
}

// Whether it has entered or left play since the board's clock said `time`, even if it has gone
// back.
pub fn Card.has_crossed_since(self, time: Int) -> Bool {
  @last_crossing is some(last) and last >= time
}

pub fn Card.has_lethal_damage(self) -> Bool { @design.health is some(health) and @damage >= health }

// The players are in turn order, beginning with the active one.
pub type Board {
  pub readonly players: List<Player> = [],
  pub readonly cards: List<Card> = [],
  pub readonly clock: Int = 0,  // The `arrival` of the next card to move.
}
  claim every card in @cards { card.arrival < @clock }
  claim every card in @cards { card.has_counters_only_in_play() }
  claim every method except [add_player, add_card, move, change_counters] {
    every holder: Thing { identical(@held_by(holder), (old self).held_by(holder)) }
  }
  // Once it's on the table, a card is never lost, and keeps its name, its design and its owner.
  claim every method except [add_card] {
    @cards.size == (old @cards).size and every index, card in @cards {
      card.name == (old @cards)[index].name
        and card.owner == (old @cards)[index].owner
        and identical(card.design, (old @cards)[index].design)
    }
  }

// How many counters of one name a card or a player has.
pub data Tally { holder: Thing, name: Text, count: Int }

// A life total, a card's damage, a number of counters or an amount no longer fits in 64 bits.
pub data NumberTooLarge {}

pub fn Board.new() -> Board { Board {} }

pub fn Board.add_player(edit self, take player: Player) -> PlayerId {
  @players.push(player)
  PlayerId.at(@players, @players.size - 1)
}

pub fn Board.add_card(edit self, take card: Card) -> CardId {
  proved require card.has_counters_only_in_play()

  @cards.push(Card { ..card, arrival: @clock })
  @clock += 1
  CardId.at(@cards, @cards.size - 1)
}

// Puts a card at the bottom of one of its owner's zones, untapped, undamaged and with no counters.
pub fn Board.move(edit self, id: CardId, zone: Zone) {
  claim @cards[id].zone == zone and @cards[id].owner == (old self).cards[id].owner
  claim @cards[id].arrival > (old self).cards[id].arrival

  // No card is made or lost, and no other card changes.
  claim @cards.size == (old @cards).size
  claim every other in 0..@cards.size {
    other == Int(id) or identical(@cards[other], (old @cards)[other])
  }

  is_crossing = @cards[id].zone is :play or zone is :play
  @cards[id] = Card {
    ..@cards[id],
    zone,
    arrival: @clock,
    last_crossing: if is_crossing { @clock } else { @cards[id].last_crossing },
    damage: 0,
    is_tapped: false,
    counters: Counters.new(),
  }

  @clock += 1
}

pub fn Board.set_tapped(edit self, id: CardId, is_tapped: Bool) { @cards[id].is_tapped = is_tapped }
pub fn Board.set_damage(edit self, id: CardId, damage: Int) { @cards[id].damage = damage }

pub fn Board.change_life(edit self, id: PlayerId, change: Int) {
  @players[id].life = @players[id].life.checked_add(change) else fail NumberTooLarge {}
}

pub fn Board.change_counters(edit self, holder: Thing, name: Str, change: Int) {
  require not (holder is :card(id) and @cards[id].zone is not :play)
  require change >= -@counters(holder).count(name)
  claim every thing: Thing {
    every each: Text {
      @count(thing, each) - (old self).count(thing, each)
        == if succeeds and thing == holder and each == name { change } else { 0 }
    }
  }

  count = @counters(holder).count(name).checked_add(change) else fail NumberTooLarge {}
  match holder {
    :player(id) => @players[id].counters.set(name, count)
    :card(id) => @cards[id].counters.set(name, count)
  }
}

// This is none if there's no such card or player.
pub spec fn Board.held_by(self, holder: Thing) -> Counters? {
  match holder {
    :player(id) => @players.get(Int(id))?.counters
    :card(id) => @cards.get(Int(id))?.counters
  }
}

pub spec fn Board.count(self, holder: Thing, name: Str) -> Int {
  @held_by(holder)?.counts.get(name) else 0
}

pub fn Board.counters(self, holder: Thing) -> read Counters {
  match holder {
    :player(id) => @players[id].counters
    :card(id) => @cards[id].counters
  }
}

pub spec fn Board.has_tally(self, tally: Tally) -> Bool {
  tally.count > 0 and tally.count == @count(tally.holder, tally.name)
}

// All the counters on the table: the players' first, then the cards' as they were listed, and each
// one's in alphabetical order.
pub fn Board.tallies(self) -> List<Tally> {
  claim every tally: Tally { result.has(tally) == @has_tally(tally) }

  var tallies = List<Tally>()
  for id: PlayerId, player in @players { add_tallies(edit tallies, :player(id), player.counters) }

  for id: CardId, card in @cards {
    invariant every tally: Tally {
      tallies.has(tally)
        == (@has_tally(tally) and if tally.holder is :card(done) { Int(done) < id })
    }

    add_tallies(edit tallies, :card(id), card.counters)
  }

  tallies
}

inline fn add_tallies(edit tallies: List<Tally>, holder: Thing, held: Counters) {
  claim every tally: Tally {
    tallies.has(tally)
      == ((old tallies).has(tally)
        or (tally.holder == holder and held.counts.get(tally.name) == tally.count))
  }

  if held.counts.is_empty() { return }  // This runs for every card at every step.
  tallies.append(held.names().map(name => Tally { holder, name, count: held.count(name) }))
}

pub fn Board.player_ids(self) -> List<PlayerId> {
  List.filled_by(@players.size, index => PlayerId.at(@players, index))
}

pub fn Board.card_ids(self) -> List<CardId> {
  List.filled_by(@cards.size, index => CardId.at(@cards, index))
}

// Every player and then every card, in the order that they were listed.
pub fn Board.things(self) -> List<Thing> {
  claim result.size == @players.size + @cards.size
  claim every index, thing in result {
    match thing {
      :player(id) => Int(id) == index and index < @players.size
      :card(id) => Int(id) == index - @players.size
    }
  }

  @player_ids().map(id => Thing.player(id)) + @card_ids().map(id => Thing.card(id))
}

// The cards in one place, from the first to arrive to the last.
pub fn Board.pile(self, owner: PlayerId, zone: Zone) -> List<CardId> {
  // Each card is in its own pile once, and in no other.
  claim every id in @card_ids() {
    result.count(each => each == id)
      == if @cards[id].owner == owner and @cards[id].zone == zone { 1 } else { 0 }
  }

  claim every lower in 0..result.size {
    every upper in 0..lower {
      @cards[result[upper]].arrival <= @cards[result[lower]].arrival
    }
  }

  @card_ids()
    .filter(id => @cards[id].owner == owner and @cards[id].zone == zone)
    .sorted_by(id => @cards[id].arrival)
}

pub spec fn Board.is_on_stack(self, id: CardId) -> Bool { @cards.get(Int(id))?.zone == :stack }

// A player counts as their own owner.
pub fn Board.owner(self, thing: Thing) -> PlayerId {
  match thing {
    :player(id) => id
    :card(id) => @cards[id].owner
  }
}

pub fn Board.name(self, thing: Thing) -> Str {
  match thing {
    :player(id) => @players[id].name
    :card(id) => @cards[id].name
  }
}
