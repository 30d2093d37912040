// Finds the reactions to what has happened, and puts them in order.
import ./board { Board, CardId, PlayerId, Thing }
import ./choices { AbilityName }
import ./effects { AbilityId, Cause, Effect, ability_ids }
import ./events { CountersBefore, Event }
import ./in_play { Span, Timeline }
import ./replacements { FinalEvent, History }
import ./targets { Sighting, sight }

// An event that has happened. `subject` is as the event left it, since a replacement may move it
// again before the reactions are found.
pub type Occurrence {
  pub readonly event: Event,
  pub readonly history: History,
  pub readonly had: CountersBefore,
  pub readonly subject: Sighting,
  moment: Int,  // On its batch's timeline.
}
  claim @subject.is_of(@event.subject)

// Whether it's one of the things that a replacement did.
pub spec fn Occurrence.is_part_of_replacement(self) -> Bool { not @history.applied.is_empty() }

// The events of one instruction. They count as happening at the same time, except that a
// replacement's effects follow each other.
pub type Batch { timeline: Timeline, pub readonly happened: List<Occurrence> = [] }
  claim @timeline.now() == @happened.size
  claim every index, occurrence in @happened {
    occurrence.moment == index
      and if @timeline.is_in_replacement(index) { occurrence.is_part_of_replacement() }
  }

pub spec fn Batch.began_on(self, board: Board) -> Bool { @timeline.began_on(board) }

spec fn Batch.has_recorded(self, occurrence: Occurrence) -> Bool {
  @happened.get(occurrence.moment) is some(recorded) and identical(recorded, occurrence)
}

pub fn Batch.new(board: Board) -> Batch {
  claim result.happened.is_empty()
  claim result.began_on(board)

  Batch { timeline: Timeline.new(board) }
}

// The moment that its timeline has reached.
pub fn Batch.now(self) -> Int { @happened.size }

// Call this as soon as the event has happened. `moved` is the card that it moved, as it was before.
pub fn Batch.record(edit self, final: FinalEvent, moved: Sighting?, board: Board) {
  claim @happened.last()?.had == final.had

  subject = sight(board, final.event.subject)
  moment = @now()
  @happened.push(Occurrence {
    event: final.event,
    history: final.history,
    had: final.had,
    subject,
    moment,
  })

  @timeline.add_event(final.event, moved)
}

// Call this as soon as a replacement has finished, with the span of each of its effects.
pub fn Batch.record_replacement(edit self, spans: [Span]) {
  proved require every span in spans {
    every index, occurrence in @happened {
      index < span.start or occurrence.is_part_of_replacement()
    }
  }

  @timeline.add_replacement(spans)
}

// A reaction that isn't pending yet. Its effect has no targets so far.
pub type Trigger {
  pub readonly id: AbilityId,
  pub readonly owner: PlayerId,
  pub readonly event: Event,
  pub readonly effect: Effect,
}
  claim is_reaction_to(@effect, @id, @event)

pub spec fn is_reaction_to(effect: Effect, id: AbilityId, event: Event) -> Bool {
  effect.origin == :reaction(id)
    and effect.cause is some(cause)
    and cause.subject.is_of(event.subject)
    and cause.source.is_of(:card(event.source))
    and cause.amount == event.amount
}

pub spec fn times_triggered(triggers: [Trigger], id: AbilityId, event: Event) -> Int {
  triggers.count(trigger => trigger.id == id and trigger.event == event)
}

spec fn Batch.sets_off(self, id: AbilityId, occurrence: Occurrence, board: Board) -> Bool {
  counts = @timeline.lets_react(id.card, occurrence.moment, board)
  id.role(board) is some(:reaction(pattern, _))
    and occurrence.event.is_noticed(pattern, board, id.card, occurrence.had, counts)
}

// The reactions to one of the batch's events, once all of them have happened.
pub fn Batch.triggers(self, occurrence: Occurrence, board: Board) -> List<Trigger> {
  proved require @has_recorded(occurrence)

  // Each reaction that fits the event is triggered once, and no other.
  claim every trigger in result { trigger.event == occurrence.event }
  claim every id: AbilityId {
    result.count(trigger => trigger.id == id)
      == if @sets_off(id, occurrence, board) { 1 } else { 0 }
  }

  // If the event is no part of a replacement, the cards that count are exactly those in play just
  // before or just after the batch. This doesn't rely on `lets_react`.
  claim if not occurrence.is_part_of_replacement() {
    every id: AbilityId {
      counts = @timeline.begins_or_ends_in_play(id.card, board)
      fits = id.role(board) is some(:reaction(pattern, _))
        and occurrence.event.is_noticed(pattern, board, id.card, occurrence.had, counts)
      result.count(trigger => trigger.id == id) == if fits { 1 } else { 0 }
    }
  }

  // It only knows the event's card in the place where the event left it.
  claim every trigger in result {
    trigger.effect.cause?.subject == occurrence.subject
      and if occurrence.event.subject == :card(trigger.id.card) {
        trigger.effect.this == occurrence.subject
      }
  }

  event = occurrence.event
  cause = Cause {
    subject: occurrence.subject,
    source: @sighting_of(event.source, occurrence, board),
    amount: event.amount,
  }

  var found = List<Trigger>()
  ids = ability_ids(board).filter(id => @reacts(id, occurrence, board))
  for done, id in ids {
    invariant every each: AbilityId {
      found.count(trigger => trigger.id == each) == ids[..done].count_of(each)
    }

    effect = Effect { origin: :reaction(id), this: @sighting_of(id.card, occurrence, board), cause }

    found.push(Trigger { id, owner: board.cards[id.card].owner, event, effect })
  }

  found
}

// How a reaction to the occurrence sees a card.
fn Batch.sighting_of(self, card: CardId, occurrence: Occurrence, board: Board) -> Sighting {
  claim result.is_of(:card(card))

  if occurrence.event.subject == :card(card) { return occurrence.subject }
  @timeline.lost_sighting(card, occurrence.moment) else sight(board, :card(card))
}

fn Batch.reacts(self, id: AbilityId, occurrence: Occurrence, board: Board) -> Bool {
  claim result == @sets_off(id, occurrence, board)

  event = occurrence.event
  id.ability(board).role is :reaction(pattern, _)
    and event.matches(pattern, board, id.card, occurrence.had)
    and (event.is_about_itself(pattern, id.card)
      or @timeline.is_in_play_to_react(id.card, occurrence.moment, board))
}

// Returns the order in which to make them pending, so that the named ones resolve first.
pub fn in_chosen_order(triggers: [Trigger], names: [AbilityName]) -> List<Trigger> {
  claim is_permutation(result, triggers)

  // Whatever resolves before a named reaction was named no later.
  claim every upper in 0..result.size {
    every lower in 0..upper {
      every place, name in names {
        if name.covers(result[lower].id) {
          any earlier in 0..=place { names[earlier].covers(result[upper].id) }
        }
      }
    }
  }

  triggers.sorted_by(
    trigger => -(names.find_where(name => name.covers(trigger.id)) else names.size)
  )
}

pub spec fn owned_by(triggers: [Trigger], owners: [PlayerId]) -> [Trigger] {
  triggers.filter(trigger => owners.has(trigger.owner))
}

// Taking the players in turn takes no trigger twice.
pub proof fn one_more_owner(triggers: [Trigger], earlier: [PlayerId], owner: PlayerId) {
  require not earlier.has(owner)
  claim every id: AbilityId {
    every event: Event {
      times_triggered(owned_by(triggers, earlier), id, event)
          + times_triggered(triggers.filter(trigger => trigger.owner == owner), id, event)
        == times_triggered(owned_by(triggers, earlier + [owner]), id, event)
    }
  }

  claim every id: AbilityId {
    every event: Event {
      times_triggered(owned_by(triggers, earlier + [owner]), id, event)
        <= times_triggered(triggers, id, event)
    }
  }
}
