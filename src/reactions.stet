// Finds the reactions to what has happened, and puts them in order.
import ./board { Board, CardId }
import ./choices { AbilityName }
import ./effects { AbilityId, Cause, Effect, ability_ids }
import ./events { Event }
import ./targets { sight }

// The events of one instruction, which count as happening at the same time.
pub type Batch { was_in_play: List<Bool>, pub readonly happened: List<Event> = [] }

pub fn Batch.new(board: Board) -> Batch {
  Batch { was_in_play: board.cards.map(card => card.zone is :play) }
}

pub fn Batch.record(edit self, event: Event) { @happened.push(event) }

// A reaction that isn't pending yet. Its effect has no targets so far.
pub data Trigger { id: AbilityId, event: Event, effect: Effect }

// The reactions to one of the batch's events, once all of them have happened.
pub fn Batch.triggers(self, event: Event, board: Board) -> List<Trigger> {
  cause = Cause {
    subject: sight(board, event.subject),
    source: sight(board, :card(event.source)),
    amount: event.amount,
  }

  ability_ids(board).filter(id => @reacts(id, event, board)).map(id => Trigger {
    id,
    event,
    effect: Effect { origin: :reaction(id), this: sight(board, :card(id.card)), cause },
  })
}

fn Batch.reacts(self, id: AbilityId, event: Event, board: Board) -> Bool {
  id.ability(board).role is :reaction(pattern, _)
    and (@is_watching(id.card, board) or event.is_about_itself(pattern, id.card))
    and event.matches(pattern, board, id.card)
}

// Cards that leave or enter play together all see each other do so.
fn Batch.is_watching(self, card: CardId, board: Board) -> Bool {
  @was_in_play[Int(card)] or board.cards[card].zone is :play
}

// Returns the order in which to make them pending, so that the named ones resolve first.
pub fn in_chosen_order(triggers: [Trigger], names: [AbilityName]) -> List<Trigger> {
  claim is_permutation(result, triggers)

  triggers.sorted_by(
    trigger => -(names.find_where(name => name.covers(trigger.id)) else names.size)
  )
}
