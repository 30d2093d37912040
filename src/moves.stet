// Decides whether a move is legal, and what it costs.
import ./board { Board, CardId, Thing }
import ./cards { Cost, Filter, Verb }
import ./choices { Move, written }
import ./effects { AbilityId, Origin }
import ./targets { Sighting, describes, fits, is_still_legal, sight }
import ./words { Mistake, Spot }

pub data Payment { verb: Verb, subject: Thing, amount: Int = 1 }
  where verb is :tap | :lose | :destroy | :remove(_)

pub data LegalMove { origin: Origin, targets: List<Sighting>, payments: List<Payment> }

pub fn check_move(move: Move, board: Board) -> LegalMove {
  // Only a card in hand is played.
  claim if succeeds {
    result.origin.card() == move.ability.card
      and board.cards[move.ability.card].zone
        == if result.origin.is_played() { :hand } else { :play }
  }

  claim if succeeds { result.origin is not :reaction(_) }

  // A card that's played is never one of its own targets.
  claim if succeeds and result.origin.is_played() {
    every target in result.targets { not target.is_of(:card(move.ability.card)) }
  }

  origin = origin_of(move, board)
  ability = origin.ability(board)
  :action(costs) = ability.role else panic("a move's ability is an action")
  card = move.ability.card
  chosen = check_targets(move.spot, ability.targets, move.targets, board, card)
  if origin.is_played() and move.targets.has(:card(card)) {
    fail refusal(move.spot, "{board.cards[card].name} can't target itself")
  }

  LegalMove { origin, targets: chosen, payments: payments_for(costs, move, board) }
}

fn refusal(spot: Spot, message: Str) -> Mistake { Mistake { spot, message } }

fn origin_of(move: Move, board: Board) -> Origin {
  card = board.cards[move.ability.card]
  if card.owner != move.player {
    fail refusal(move.spot, "{card.name} belongs to {board.players[card.owner].name}")
  }

  if card.zone is :play and move.manner is not :plays { return :action(action_of(move, board)) }
  if card.zone is not :hand or move.manner is :uses {
    fail refusal(
      move.spot,
      "{card.name} is {card.zone.phrase}, but a card is played from hand or used in play",
    )
  }

  if card.design.is_spell() { return :spell(action_of(move, board)) }
  if move.ability.index is not none {
    fail refusal(move.spot, "{card.name} has to be in play to use an ability")
  }

  :entering(move.ability.card)
}

fn action_of(move: Move, board: Board) -> AbilityId {
  claim if succeeds { result.card == move.ability.card }

  card = board.cards[move.ability.card]
  var actions = List<AbilityId>()
  for index, ability in card.design.abilities {
    id = AbilityId { card: move.ability.card, index }
    if ability.role is :action(_) and move.ability.covers(id) { actions.push(id) }
  }

  match actions {
    [only] => only
    [] => fail refusal(move.spot, "{card.name} has no such action")
    [first, ..] => fail refusal(
      move.spot,
      "say which action, as in '{written(card.name)} (ability {first.index + 1})'",
    )
  }
}

// Checks targets as they're chosen.
pub fn check_targets(
  spot: Spot,
  filters: [Filter],
  chosen: [Thing],
  board: Board,
  holder: CardId,
) -> List<Sighting> {
  claim succeeds
    == (chosen.size == filters.size
      and every index, thing in chosen { fits(filters[index], board, holder, thing) })

  claim if succeeds {
    result.size == chosen.size and every index, target in result {
      target.thing() == chosen[index] and is_still_legal(filters[index], target, board, holder)
    }
  }

  name = board.cards[holder].name
  if chosen.size != filters.size {
    fail refusal(
      spot,
      "{name} needs {filters.size.with_noun("target", "targets")}, not {chosen.size}",
    )
  }

  for index, thing in chosen {
    if not describes(filters[index], board, holder, thing) {
      fail refusal(spot, "{board.name(thing)} doesn't fit {name}'s 'target {filters[index].text}'")
    }
  }

  chosen.map(thing => sight(board, thing))
}

fn payments_for(costs: [Cost], move: Move, board: Board) -> List<Payment> {
  holder = move.ability.card
  card = board.cards[holder]
  needed = costs.count(cost => cost is :sacrifice(filter) and filter.nouns != [:this])
  if move.sacrifices.size != needed {
    fail refusal(
      move.spot,
      "{card.name} needs {needed.with_noun("card", "cards")} after 'sacrificing'",
    )
  }

  var payments = List<Payment>()
  var life = board.players[move.player].life
  var offered = copy move.sacrifices
  for cost in costs {
    payments.push(match cost {
      :tap => {
        if card.zone is not :play or card.is_tapped {
          fail refusal(move.spot, "{card.name} has to be untapped and in play to pay its cost")
        }

        Payment { verb: :tap, subject: :card(holder) }
      }
      :life(amount) => {
        if amount > life {
          fail refusal(move.spot, "{card.name} costs more life than its owner has")
        }

        life -= amount
        Payment { verb: :lose, subject: :player(move.player), amount }
      }
      :sacrifice(filter) => {
        victim = if filter.nouns == [:this] { Thing.card(holder) } else { offered.remove(0) }
        payment = Payment { verb: :destroy, subject: victim }
        if payments.has(payment) or not may_sacrifice(victim, filter, board, holder) {
          fail refusal(move.spot, "{board.name(victim)} can't pay for 'sacrifice {filter.text}'")
        }

        payment
      }
      :counters(amount, counter, payer) => {
        subject: Thing = if payer is :this { :card(holder) } else { :player(move.player) }
        verb = Verb.remove(counter)
        earlier = payments.filter(each => each.subject == subject and each.verb == verb)
        if amount > board.counters(subject).count(counter) - earlier.sum(each => each.amount) {
          who = if payer is :this { "it" } else { "its owner" }
          fail refusal(move.spot, "{card.name} costs more {counter} counters than {who} has")
        }

        Payment { verb, subject, amount }
      }
    })
  }

  payments
}

fn may_sacrifice(victim: Thing, filter: Filter, board: Board, holder: CardId) -> Bool {
  victim is :card(id)
    and board.cards[id].zone is :play
    and board.cards[id].owner == board.cards[holder].owner
    and describes(filter, board, holder, victim)
}
