// What's printed on a card: the card language, once it has been read.

pub table Zone | phrase: Str {
  play         | "in play"
  hand         | "in hand"
  deck         | "in deck"
  discard      | "in discard"
  exile        | "in exile"
  stack        | "on the stack"  // It has been played, and hasn't resolved.
}

// One word in lower case, such as "charge".
pub type CounterName = Text where not it.is_empty()

// All that can happen to a card or a player. `from` is where the card has to be, if that matters,
// and `to` is where it goes, if it moves.
pub table Verb        | on_cards: Bool | on_players: Bool | has_amount: Bool | from: Zone? | to: Zone? {
  damage              | true           | true             | true             | :play       | none
  heal                | true           | false            | true             | :play       | none
  gain                | false          | true             | true             | none        | none
  lose                | false          | true             | true             | none        | none
  put(CounterName)    | true           | true             | true             | :play       | none
  remove(CounterName) | true           | true             | true             | :play       | none
  draw                | false          | true             | false            | none        | none
  tap                 | true           | false            | false            | :play       | none
  untap               | true           | false            | false            | :play       | none
  play                | true           | false            | false            | :hand       | :stack
  cancel              | true           | false            | false            | :stack      | :discard
  destroy             | true           | false            | false            | :play       | :discard
  discard             | true           | false            | false            | :hand       | :discard
  exile               | true           | false            | false            | none        | :exile
  to_play             | true           | false            | false            | none        | :play
  to_hand             | true           | false            | false            | none        | :hand
  to_deck             | true           | false            | false            | none        | :deck
}

pub fn Verb.works_in(self, zone: Zone) -> Bool {
  @on_cards and (@from is none or @from == zone) and @to != zone
}

// The one kind that the rules know. A spell does its action when it's played, and is discarded.
pub const spell_kind = "spell"

pub type Noun = this | you | opponent | player | card(kind: Text?, zone: Zone?)

// "With 2 charge counters" asks for at least 2. For "with no charge counters", `least` is none.
pub data CounterTest { name: Text, least: Int? }

// Describes cards or players, as in "another enemy creature or player". The adjectives go with
// every card noun, and all but "tapped" with "player". `counters` goes with every noun. `text` is
// how the designer wrote it.
pub data Filter {
  text: Text = "",
  nouns: List<Noun> = [],
  is_other: Bool = false,
  is_friendly: Bool? = none,
  is_tapped: Bool? = none,
  counters: CounterTest? = none,
}

pub fn Filter.has_cards(self) -> Bool { @nouns.any(noun => noun is :this | :card(_, _)) }
pub fn Filter.has_players(self) -> Bool { @nouns.any(noun => noun is :you | :opponent | :player) }

// Whether the verb can happen to anything that the filter describes.
pub fn Filter.suits(self, verb: Verb) -> Bool {
  @nouns.any(noun => match noun {
    :this | :card(_, none) => verb.on_cards
    :card(_, some(zone)) => verb.works_in(zone)
    :you | :opponent | :player => verb.on_players
  })
}

// One card or player that an ability already knows of. `subject` and `source` are those of the
// event that it reacts to or replaces.
pub type Mention = this | subject | source | target(Int)

// `this_with` is "this with 3 doom counters". Unlike `each`, it loses track of a card that moves.
pub type Who = the(Mention) | owner_of(Mention) | each(Filter) | this_with(Filter)

// All but `fixed` start from the amount of the event that's reacted to or replaced.
pub type Amount = fixed(Int) | plus(Int) | twice | half

// Only a player can play a card, so no ability puts one on the stack.
pub data Instruction { verb: Verb, who: Who, amount: Amount = :fixed(1) } where verb is not :play

pub type Happening = verb(Verb) | leaving_play

// Describes events, as in "a creature takes damage from a spell". Only a card deals damage.
pub data Pattern { happening: Happening, subject: Filter, source: Filter? = none }
  where not (source is some(filter) and filter.has_players())

pub fn Pattern.can_happen_to_card(self) -> Bool {
  @subject.has_cards() and not (@happening is :verb(verb) and not verb.on_cards)
}

pub fn Pattern.can_happen_to_player(self) -> Bool {
  @subject.has_players() and @happening is :verb(verb) and verb.on_players
}

pub type Payer = this | you
pub type Cost = tap | life(Int) | sacrifice(Filter) | counters(Int, name: CounterName, from: Payer)

pub type Role =
  | action(costs: List<Cost>)
  | reaction(Pattern, is_optional: Bool)
  | replacement(Pattern)

pub fn Role.pattern(self) -> Pattern? {
  match self {
    :action(_) => none
    :reaction(pattern, _) | :replacement(pattern) => pattern
  }
}

// How many times a reaction or a replacement can be used in one chain.
pub type UseLimit = Int where it >= 1

pub data Ability {
  role: Role,
  targets: List<Filter>,
  instructions: List<Instruction>,
  limit: UseLimit? = none,
}

// `kinds` holds each kind's key.
pub data Design {
  name: Text,
  kinds: List<Text> = [],
  health: Int? = none,
  abilities: List<Ability> = [],
}

pub fn Design.is_spell(self) -> Bool { @kinds.has(spell_kind) }
