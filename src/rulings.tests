// Replays the rulings of random games as a playtester would, with real piles of cards and none of
// the referee's code, and checks the first five rules in NOTES.md.
import ./board { Board }
import ./cards { Zone }
import ./random_games { random_game }
import ./referee
import ./situation { read_situation }

type Audit {
  piles: Map<(PlayerId, Zone), List<CardId>> = Map(),
  time: Int = 0,
  step_began: Int = 0,
  moved_at: Map<CardId, Int> = Map(),
  pending: List<(Pending, Int)> = [],  // Each with the time when its targets were chosen.
  targets_chosen_at: Int = 0,
  has_lost_its_target: Bool = false,
  replaced_by: List<AbilityId> = [],
  happened: List<Event> = [],
  reacted: List<(AbilityId, Event)> = [],
}

fn Audit.move(edit self, card: CardId, from: Zone, to: Zone) {
  places = @piles.keys().filter(place => @piles[place].has(card))
  expect places.map(place => place.1) == [from]
  @piles[places[0]].retain(each => each != card)
  @piles.get_or_insert((places[0].0, to), []).push(card)
  @moved_at[card] = @time
  if from is :stack {
    @pending.retain(
      ((item, _)) => not (item.effect.origin.is_played() and item.effect.origin.card() == card)
    )
  }
}

fn Audit.begin(edit self, step: Step) {
  @step_began = @time
  @has_lost_its_target = false
  if step is :move(_) | :resolves(_, _) {
    @happened.clear()
    @reacted.clear()
  }

  if step is :resolves(item, _) {
    (newest, chosen_at) = @pending.pop() else panic("nothing is pending")
    expect newest == item
    @targets_chosen_at = chosen_at
  }
}

fn Audit.follow(edit self, ruling: Ruling) {
  @time += 1
  match ruling {
    :step(_, step) => @begin(step)
    :pending(item) => @pending.push((item, @step_began))
    :target(:card(card), verdict) => {
      expect (verdict is :moved) == ((@moved_at.get(card) else 0) > @targets_chosen_at)
      @has_lost_its_target = verdict is not :legal  // These games' effects have at most one.
    }
    :replaced(_, id, earlier) => {
      @replaced_by.truncate(earlier)
      expect not @replaced_by.has(id)
      @replaced_by.push(id)
    }
    :happens(event, outcome) => {
      expect not @has_lost_its_target
      @happened.push(event)
      if outcome is :drew(card) and event.subject is :player(player) {
        expect @piles[(player, :deck)][0] == card
        @move(card, :deck, :hand)
      }

      if event.subject is :card(card) and event.from is some(from) and event.verb.to is some(to) {
        @move(card, from, to)
      }
    }
    :spent(card) => @move(card, :stack, :discard)
    :reacts(id, event) => {
      @reacted.push((id, event))
      expect @reacted.count(each => each == (id, event)) <= @happened.count(each => each == event)
    }
    else => {}
  }
}

fn audit_of(board: Board) -> Audit {
  var audit = Audit {}
  for id: CardId, card in board.cards {
    audit.piles.get_or_insert((card.owner, card.zone), []).push(id)
  }

  audit
}

test "the rulings of random games keep the rules" {
  situation = read_situation(words.sections("f", random_game(each(0..500))))
  game = referee.rule(situation.board, situation.chains, 1000).game
  var audit = audit_of(situation.board)
  for ruling in game.journal.rulings { audit.follow(ruling) }
  for (player, zone), pile in audit.piles { expect game.board.pile(player, zone) == pile }
}
