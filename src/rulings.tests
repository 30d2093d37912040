// Replays the rulings of random games as a playtester would, with real piles of cards and none of
// the referee's code, and checks the first five rules in NOTES.md.
import ./board { Board }
import ./cards { Zone }
import ./random_games { random_game }
import ./referee
import ./samples { situation_of }
import ./situation { Situation }
import ./wide_games { wide_games }

type Audit {
  piles: Map<(PlayerId, Zone), List<CardId>> = Map(),
  time: Int = 0,
  step_began: Int = 0,
  moved_at: Map<CardId, Int> = Map(),
  pending: List<(Pending, Int)> = [],  // Each with the time when its targets were chosen.
  targets_chosen_at: Int = 0,
  verdicts: List<TargetCheck> = [],  // On the targets of the effect that is resolving.
  replaced_by: List<AbilityId> = [],
  happened: List<Event> = [],
  reacted: List<(AbilityId, Event)> = [],
}

fn Audit.move(edit self, card: CardId, from: Zone, to: Zone) {
  places = @piles.keys().filter(place => @piles[place].has(card))
  expect places.map(place => place.1) == [from]
  @piles[places[0]].retain(each => each != card)
  @piles.get_or_insert((places[0].0, to), []).push(card)
  @moved_at[card] = @time
  if from is :stack {
    @pending.retain(
      ((item, _)) => not (item.effect.origin.is_played() and item.effect.origin.card() == card)
    )
  }
}

// Between steps, the cards on the stack are those whose play is pending.
fn Audit.check_stack(self) {
  played = @pending
    .map(((item, _)) => item.effect.origin)
    .filter(origin => origin is :entering(_) | :spell(_))
  stacked = @piles.keys().filter(place => place.1 is :stack).flat_map(place => @piles[place])
  expect played.map(origin => origin.card()).sorted() == stacked.sorted()
}

fn Audit.begin(edit self, step: Step) {
  @step_began = @time
  @verdicts.clear()
  @check_stack()
  if step is :move(_) | :resolves(_, _) {
    @happened.clear()
    @reacted.clear()
  }

  if step is :resolves(item, _) {
    (newest, chosen_at) = @pending.pop() else panic("nothing is pending")
    expect newest == item
    @targets_chosen_at = chosen_at
  }
}

fn Audit.follow(edit self, ruling: Ruling) {
  @time += 1
  match ruling {
    :step(_, step) => @begin(step)
    :pending(item) => @pending.push((item, @step_began))
    :target(thing, verdict) => {
      expect (verdict is :moved)
        == (thing is :card(card) and (@moved_at.get(card) else 0) > @targets_chosen_at)
      @verdicts.push(verdict)
    }
    :replaced(_, id, depth) => {
      @replaced_by.truncate(depth)
      expect not @replaced_by.has(id)
      @replaced_by.push(id)
    }
    :happens(event, outcome) => {
      expect @verdicts.is_empty() or @verdicts.has(:legal)
      @happened.push(event)
      if outcome is :drew(card) and event.subject is :player(player) {
        expect @piles[(player, :deck)][0] == card
        @move(card, :deck, :hand)
      }

      if event.subject is :card(card) and event.from is some(from) and event.verb.to is some(to) {
        @move(card, from, to)
      }
    }
    :goes_to_discard(card) => @move(card, :stack, :discard)
    :reacts(id, event) => {
      @reacted.push((id, event))
      expect @reacted.count(each => each == (id, event)) <= @happened.count(each => each == event)
    }
    else => {}
  }
}

fn audit_of(board: Board) -> Audit {
  var audit = Audit {}
  for id: CardId, card in board.cards {
    audit.piles.get_or_insert((card.owner, card.zone), []).push(id)
  }

  audit
}

fn check_rulings(situation: Situation) {
  outcome = referee.rule(situation.board, situation.chains, 1000)
  game = outcome.game
  var audit = audit_of(situation.board)
  for ruling in game.journal.rulings { audit.follow(ruling) }
  for (player, zone), pile in audit.piles { expect game.board.pile(player, zone) == pile }
  if outcome.stop is none | some(:lost(_) | :endless(_) | :bad_choice(_)) { audit.check_stack() }
}

test "the rulings of random games keep the rules" {
  check_rulings(situation_of(random_game(each(0..500))))
}

test "the rulings keep the rules in games that use the whole language" {
  for situation in wide_games(each(0..200)) { check_rulings(situation) }
}
