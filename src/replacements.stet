// Decides whether an event stands or is replaced.
import ./board { Board, Thing }
import ./effects { AbilityId, ability_ids }
import ./events { CountersBefore, Event }
import ./in_play as timeline { Sweep }
import ./uses_left { UsesLeft }

// The replacements that led to an event. Whatever replaces an event inherits its history.
pub type History { pub readonly applied: List<AbilityId> = [] }
  // A replacement applies at most once to any one event.
  claim every id in @applied { @applied.count(each => each == id) == 1 }

pub fn History.new() -> History { History {} }

pub fn History.followed_by(self, id: AbilityId) -> History {
  proved require not @applied.has(id)
  claim result.applied == @applied + [id]

  History { applied: @applied + [id] }
}

// What an event is part of, which decides the replacements that may apply to it.
pub type Context { pub readonly history: History, sweep: Sweep }

// For events that no replacement has led to.
pub fn Context.new() -> Context { Context { history: History.new(), sweep: Sweep.empty() } }

// For the events of an effect that's about to begin.
pub fn Context.acting_on(self, subjects: [Thing], board: Board) -> Context {
  claim result.history.applied == @history.applied

  Context { history: @history, sweep: @sweep.including(board, subjects) }
}

// For the effects of a replacement that's about to begin.
pub fn Context.replaced_by(self, id: AbilityId, board: Board) -> Context {
  proved require not @history.applied.has(id)
  claim result.history.applied == @history.applied + [id]

  Context { history: @history.followed_by(id), sweep: @sweep.for_replacement(board) }
}

// An event in the form that nothing replaces. Only `judge` makes one, and only these are recorded
// for reactions.
pub type FinalEvent {
  pub readonly event: Event,
  pub readonly history: History,
  pub readonly had: CountersBefore,
}

pub type Verdict = stands(FinalEvent) | replaceable(List<AbilityId>)

// The two lists have the replacements that fit the event but aren't on offer, by the reason why.
pub data Judgment { verdict: Verdict, already_applied: List<AbilityId>, at_limit: List<AbilityId> }

spec fn replaces(
  id: AbilityId,
  event: Event,
  board: Board,
  had: CountersBefore,
  sweep: Sweep,
) -> Bool {
  id.role(board) is some(:replacement(pattern))
    and event.is_noticed(pattern, board, id.card, had, sweep.lets_replace(id.card, board))
}

pub fn judge(event: Event, context: Context, board: Board, uses_left: UsesLeft) -> Judgment {
  // Each replacement that fits the event is offered, unless it has already applied or has no uses
  // left. The event only stands if there's none.
  claim every id: AbilityId {
    (result.verdict is :replaceable(ids) and ids.has(id))
      == (replaces(id, event, board, event.counters_before(board), context.sweep)
        and not context.history.applied.has(id)
        and uses_left.counts.get(id) != 0)
  }

  claim if result.verdict is :stands(final) {
    final.event == event
      and final.history.applied == context.history.applied
      and final.had == event.counters_before(board)
  }

  claim if result.verdict is :replaceable(ids) {
    ids.size > 0
      and every id in ids { not context.history.applied.has(id) and uses_left.allows(id) }
  }

  var already_applied = List<AbilityId>(), at_limit = List<AbilityId>(), offered = List<AbilityId>()
  fitting = matching(event, board, context.sweep)
  for done, id in fitting {
    invariant offered == fitting[..done].filter(
      each => not context.history.applied.has(each) and uses_left.allows(each)
    )

    if context.history.applied.has(id) {
      already_applied.push(id)
    } else if not uses_left.allows(id) {
      at_limit.push(id)
    } else {
      offered.push(id)
    }
  }

  verdict: Verdict = if offered.is_empty() {
    :stands(FinalEvent { event, history: context.history, had: event.counters_before(board) })
  } else {
    :replaceable(offered)
  }

  Judgment { verdict, already_applied, at_limit }
}

// The replacements whose words fit the event, whether or not they've already applied to it.
fn matching(event: Event, board: Board, sweep: Sweep) -> List<AbilityId> {
  claim every id: AbilityId {
    result.has(id) == replaces(id, event, board, event.counters_before(board), sweep)
  }

  had = event.counters_before(board)
  ability_ids(board).filter(id => {
    id.ability(board).role is :replacement(pattern)
      and (sweep.is_in_play_to_replace(id.card, board) or event.is_about_itself(pattern, id.card))
      and event.matches(pattern, board, id.card, had)
  })
}
