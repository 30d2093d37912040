// Pending effects, and the stack that they wait on.
import ./board { Board, CardId, NumberTooLarge, PlayerId, Thing }
import ./cards { Ability, Amount, Filter, Instruction, Mention, Role, UseLimit, Who }
import ./targets { Sighting, all_described, describes, is_still_legal, recheck }

// One ability of one card on the table.
pub data AbilityId { card: CardId, index: Int }

pub fn AbilityId.ability(self, board: Board) -> read Ability {
  board.cards[@card].design.abilities[@index]
}

// This is none if there's no such ability.
pub spec fn AbilityId.role(self, board: Board) -> Role? {
  board.cards.get(Int(@card))?.design.abilities.get(@index)?.role
}

pub spec fn AbilityId.limit(self, board: Board) -> UseLimit? {
  board.cards.get(Int(@card))?.design.abilities.get(@index)?.limit
}

// Every ability on the table, in the order that the cards were listed.
pub fn ability_ids(board: Board) -> List<AbilityId> {
  claim every id: AbilityId {
    result.count_of(id) == if id.role(board) is none { 0 } else { 1 }
  }

  var ids = List<AbilityId>()
  for card: CardId, each in board.cards {
    for index in 0..each.design.abilities.size {
      invariant every id: AbilityId {
        ids.count_of(id)
          == if id.role(board) is not none
              and (id.card < card or (id.card == card and id.index < index)) {
                1
              } else {
                0
              }
      }

      ids.push(AbilityId { card, index })
    }
  }

  ids
}

// Why an effect is pending. A card that isn't a spell is `entering` play when it's played.
pub type Origin = entering(CardId) | spell(AbilityId) | action(AbilityId) | reaction(AbilityId)

pub fn Origin.card(self) -> CardId {
  match self {
    :entering(card) => card
    :spell(id) | :action(id) | :reaction(id) => id.card
  }
}

// Whether the card itself waits on the stack for this effect.
pub fn Origin.is_played(self) -> Bool { self is :entering(_) | :spell(_) }

pub fn Origin.ability(self, board: Board) -> Ability {
  match self {
    :entering(_) => Ability {
      role: :action([]),
      targets: [],
      instructions: [Instruction { verb: :to_play, who: :the(:this) }],
    }
    :spell(id) | :action(id) | :reaction(id) => id.ability(board)
  }
}

// What a reaction remembers of its event.
pub data Cause { subject: Sighting, source: Sighting, amount: Int }

pub data Effect {
  origin: Origin,
  this: Sighting,
  targets: List<Sighting> = [],
  cause: Cause? = none,
}

// What an ability's words stand for while it's carried out. A card that had moved when the effect
// began to resolve is none here. One that the effect itself moves is still followed.
pub data Scope {
  holder: CardId,
  this: Thing?,
  targets: List<Thing?> = [],
  event: EventScope? = none,
}

pub data EventScope { subject: Thing?, subject_owner: PlayerId, source: Thing?, amount: Int }

pub fn Effect.scope(self, board: Board) -> Scope {
  // The scope has every target that's still legal, and no other.
  claim result.targets.size == @targets.size
  claim every index, target in @targets {
    if is_still_legal(@origin.ability(board).targets[index], target, board, @origin.card()) {
      result.targets[index] == target.thing()
    } else {
      result.targets[index] is none
    }
  }

  holder = @origin.card()
  Scope {
    holder,
    this: @this.find(board),
    targets: recheck(@origin.ability(board).targets, @targets, board, holder),
    event: @cause.map(cause => EventScope {
      subject: cause.subject.find(board),
      subject_owner: board.owner(cause.subject.thing()),
      source: cause.source.find(board),
      amount: cause.amount,
    }),
  }
}

pub spec fn Effect.has_lost_its_targets(self, board: Board) -> Bool {
  filters = @origin.ability(board).targets
  @targets.size > 0 and every index, target in @targets {
    filters.get(index) is some(filter) and not is_still_legal(filter, target, board, @origin.card())
  }
}

// The cards and players that an instruction acts on.
pub fn Scope.subjects(self, board: Board, who: Who) -> List<Thing> {
  // An instruction for a target that's no longer legal acts on nothing.
  claim if who is :the(:target(index)) | :owner_of(:target(index)) {
    result.is_empty() == (@targets[index] is none)
  }

  // One for a legal target acts on just that target.
  claim if who is :the(:target(index)) and @targets[index] is some(thing) { result == [thing] }

  match who {
    :each(filter) => all_described(filter, board, @holder)
    :this_with(filter) => if @this is some(thing) and describes(filter, board, @holder, thing) {
      [thing]
    } else {
      []
    }
    :the(mention) => if @mentioned(mention) is some(thing) { [thing] } else { [] }
    :owner_of(:subject) => [:player(@known_event().subject_owner)]
    :owner_of(mention) => if @mentioned(mention) is some(thing) {
      [:player(board.owner(thing))]
    } else {
      []
    }
  }
}

// Why an instruction acts on nothing.
pub type Skip =
  | lost_track(Mention)  // The card has moved, or the target is no longer legal.
  | nothing_fits(Filter)
  | this_does_not_fit(Filter)

// Call this when `subjects` has found none.
pub fn Scope.why_skipped(self, who: Who) -> Skip {
  match who {
    :the(mention) | :owner_of(mention) => :lost_track(mention)
    :each(filter) => :nothing_fits(filter)
    :this_with(filter) => if @this is none {
      :lost_track(:this)
    } else {
      :this_does_not_fit(filter)
    }
  }
}

fn Scope.mentioned(self, mention: Mention) -> Thing? {
  match mention {
    :this => @this
    :subject => @known_event().subject
    :source => @known_event().source
    :target(index) => @targets[index]
  }
}

pub fn Scope.amount(self, amount: Amount) -> Int {
  match amount {
    :fixed(number) => number
    :plus(number) => {
      total = @known_event().amount.checked_add(number) else fail NumberTooLarge {}
      max(total, 0)  // "Minus" can't take away more than there is.
    }
    :twice => @known_event().amount.checked_mul(2) else fail NumberTooLarge {}
    :half => @known_event().amount / 2
  }
}

fn Scope.known_event(self) -> EventScope {
  @event else panic("an action that mentions an event is refused when it's read")
}

// Effects are numbered from 1 as they become pending, so a newer one has a higher number.
pub data Pending { number: Int, effect: Effect }

pub type Stack { pub readonly items: List<Pending> = [], pushed: Int = 0 }
  claim every item in @items { item.number <= @pushed }
  claim every upper in 0..@items.size {
    every lower in 0..upper { @items[lower].number < @items[upper].number }
  }

// Whether it's the effect of playing this card.
pub spec fn Effect.plays(self, card: CardId) -> Bool {
  @origin == :entering(card) or (@origin is :spell(id) and id.card == card)
}

pub spec fn Stack.plays_of(self, card: CardId) -> Int {
  @items.count(item => item.effect.plays(card))
}

// Each card on the stack has one effect pending for its play, and no other card has any. `busy` is
// a card whose cost is being paid or whose effect is resolving, which has none wherever it is.
pub spec fn Stack.agrees_with(self, board: Board, busy: CardId?) -> Bool {
  every card: CardId {
    @plays_of(card) == if board.is_on_stack(card) and busy != card { 1 } else { 0 }
  }
}

pub fn Stack.new() -> Stack { Stack {} }

// Returns the effect's number.
pub fn Stack.push(edit self, take effect: Effect) -> Int {
  claim every item in old @items { item.number < result }
  claim @items == old @items + [Pending { number: result, effect: old effect }]

  @pushed += 1
  @items.push(Pending { number: @pushed, effect })
  @pushed
}

pub fn Stack.pop_newest(edit self) -> Pending? {
  claim (result is none) == (old @items).is_empty()
  claim if result is some(newest) {
    old @items == @items + [newest] and every item in @items { item.number < newest.number }
  }

  @items.pop()
}

// Removes the effect of a played card that has left the stack without resolving.
pub fn Stack.withdraw(edit self, card: CardId) {
  claim @plays_of(card) == max((old self).plays_of(card) - 1, 0)
  claim every other: CardId {
    other == card or @plays_of(other) == (old self).plays_of(other)
  }

  // Every other effect stays, in its order.
  claim @items.filter(item => not item.effect.plays(card))
    == (old @items).filter(item => not item.effect.plays(card))

  index = @items.find_where(
    item => item.effect.origin.is_played() and item.effect.origin.card() == card
  ) else return
  _ = @items.remove(index)
}
