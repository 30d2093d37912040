// Reads the `player` sections, which give the table position.
import ./board { Board, Card, CardId, Player, PlayerId, Thing }
import ./cards { Design, Zone }
import ./choices { written }
import ./counters { Counters }
import ./read_counters { is_at_count, read_counters, refuse_unnamed_counters }
import ./words { Line, Section }

// What the players and the cards on the table are called. Copies of a card are numbered in the
// order that they're listed, as in "Bear 1" and "Bear 2". Both maps hold the names' keys.
pub type Names { things: Map<Text, Thing> = Map(), copies: Map<Text, Int> = Map() }

pub fn read_table(sections: [Section], designs: Map<Text, Frozen<Design>>) -> (Board, Names) {
  // Nothing is pending at first, so no card is on the stack.
  claim if succeeds {
    every card in result.0.cards { card.zone is not :stack }
  }

  var board = Board.new(), names = Names {}, listed = List<(words.Spot, Card)>()
  for section in sections {
    invariant every entry in listed {
      entry.1.zone is not :stack and entry.1.has_counters_only_in_play()
    }

    player = read_player(section.heading)
    owner = board.add_player(player)
    names.add(section.heading.spot, player.name, :player(owner))
    for line in section.body {
      for card in read_pile(line, owner, designs) {
        names.copies.increment(words.key(card.name))
        listed.push((line.spot, card))
      }
    }
  }

  var numbers = Map<Text, Int>()
  for (spot, card) in listed {
    key = words.key(card.name)
    numbers.increment(key)
    name = if names.copies[key] == 1 { card.name } else { "{card.name} {numbers[key]}" }
    names.add(spot, name, :card(board.add_card(Card { ..card, name })))
  }

  (board, names)
}

fn read_player(take line: Line) -> Player {
  line.need("player")
  name = line.name("the player's name")
  if not line.eat("( life") { fail line.expected("the player's life, as in '(life 20)'") }
  var player = Player { name, life: line.number(least: 1) }
  while line.eat(",") { read_held_counters(edit line, edit player.counters) }
  line.need(")")
  line.finish()
  player
}

// Reads "play: Bear (tapped, damage 1), Altar (2 charge counters)".
fn read_pile(take line: Line, owner: PlayerId, designs: Map<Text, Frozen<Design>>) -> List<Card> {
  claim if succeeds {
    every card in result { card.zone is not :stack and card.has_counters_only_in_play() }
  }

  zone = Zone.all.first_where(each => each != :stack and line.is_at(each.name))
    else fail line.expected("'play', 'hand', 'deck', 'discard' or 'exile'")
  line.need(zone.name)
  line.need(":")

  var pile = List<Card>()
  while not line.is_done() {
    if not pile.is_empty() { line.need(",") }
    name = line.name("a card's name")
    design = designs.get(words.key(name)) else fail line.mistake("no card is named {name}")
    if zone is :play and design.is_spell() {
      fail line.mistake("{name} is a spell, so it can't be in play")
    }

    var card = Card { name: design.name, design, owner, zone }
    if line.eat("(") { read_condition(edit line, edit card) }
    pile.push(card)
  }

  pile
}

fn read_condition(edit line: Line, edit card: Card) {
  if card.zone is not :play {
    condition = if is_at_count(line) { "have counters" } else { "be tapped or damaged" }
    fail line.mistake("only a card in play can {condition}")
  }

  loop {
    if line.eat("tapped") {
      card.is_tapped = true
    } else if line.eat("damage") {
      card.damage = line.number()
      if not (card.design.health is some(health) and card.damage < health) {
        fail line.mistake("{card.name} needs more health than its damage")
      }
    } else if is_at_count(line) {
      read_held_counters(edit line, edit card.counters)
    } else {
      refuse_unnamed_counters(line)
      fail line.expected("'tapped', 'damage' or a number of counters")
    }

    if not line.eat(",") { break }
  }

  line.need(")")
}

fn read_held_counters(edit line: Line, edit held: Counters) {
  (count, name) = read_counters(edit line)
  if held.count(name) > 0 { fail line.mistake("{name} counters are given twice") }
  held.set(name, count)
}

fn Names.add(edit self, spot: words.Spot, name: Str, thing: Thing) {
  key = words.key(name)
  if @things.has(key) {
    fail words.Mistake { spot, message: "two things on the table are named {name}" }
  }

  @things[key] = thing
}

// Reads a name up to one of `stops`, and finds what it names.
pub fn Names.read_thing(self, edit line: Line, stops: [Str] = []) -> Thing {
  name = line.name("a name", stops)
  key = words.key(name)
  if @things.get(key) is some(thing) { return thing }
  if @copies.get(key) is some(count) {
    first = written("{name} 1")
    fail line.mistake("there are {count} copies of {name}, so say which, as in '{first}'")
  }

  fail line.mistake("nothing on the table is named {name}")
}

pub fn Names.read_card(self, edit line: Line, stops: [Str] = []) -> CardId {
  :card(id) =
    @read_thing(edit line, stops) else fail line.mistake("expected a card, but found a player")
  id
}
