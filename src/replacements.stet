// Decides whether an event stands or is replaced.
import ./board { Board, CardId, Thing }
import ./effects { AbilityId, ability_ids }
import ./events { CountersBefore, Event }
import ./in_play as timeline { Timeline }
import ./uses_left { UsesLeft }

// The replacements that led to an event. Whatever replaces an event inherits its history.
pub type History { pub readonly applied: List<AbilityId> = [] }
  // A replacement applies at most once to any one event.
  claim every id in @applied { @applied.count(each => each == id) == 1 }

pub fn History.new() -> History { History {} }

pub fn History.followed_by(self, id: AbilityId) -> History {
  proved require not @applied.has(id)
  claim result.applied == @applied + [id]

  History { applied: @applied + [id] }
}

// Where a card was as an instruction began. While one of that instruction's events is being
// replaced, `replaced_at` is the moment at which the replacement began.
data Start { is_in_play: Bool, replaced_at: Int? = none }

// The cards that are being acted on at once, by an instruction and by those that it stands in for.
// For each of its events they count as being where they began, until a replacement of that event
// takes them into or out of play.
pub type Sweep { starts: Map<CardId, Start> = Map() }

pub fn Sweep.empty() -> Sweep {
  claim result.starts.is_empty()

  Sweep {}
}

// Adds the subjects of an instruction that's about to begin.
pub fn Sweep.including(self, board: Board, subjects: [Thing]) -> Sweep {
  claim every id: CardId {
    result.starts.get(id)
      == if subjects.has(:card(id)) {
        Start { is_in_play: board.cards.get(Int(id))?.zone == :play }
      } else {
        @starts.get(id)
      }
  }

  var wider = copy self
  for subject in subjects {
    if subject is :card(id) {
      wider.starts[id] = Start { is_in_play: board.cards[id].zone is :play }
    }
  }

  wider
}

// The same cards, for a replacement that begins at `moment`.
pub fn Sweep.for_replacement(self, moment: Int) -> Sweep {
  var inner = copy self
  for _, edit start in inner.starts { start.replaced_at = start.replaced_at else moment }
  inner
}

// For each card, whether its replacements work.
pub fn Sweep.replacing_cards(self, board: Board, timeline: Timeline) -> List<Bool> {
  claim result.size == board.cards.size
  claim every id: CardId, card in board.cards {
    result[Int(id)]
      == if @starts.get(id) is some(start)
          and not (start.replaced_at is some(moment) and timeline.has_entered_or_left(id, moment)) {
            start.is_in_play
          } else {
            card.zone == :play
          }
  }

  board.card_ids().map(id => @counts_as_in_play(id, timeline) else (board.cards[id].zone is :play))
}

// This is none if the card counts as being where it really is.
fn Sweep.counts_as_in_play(self, id: CardId, timeline: Timeline) -> Bool? {
  start = try @starts.get(id)
  if start.replaced_at is some(moment) and timeline.has_entered_or_left(id, moment) { return none }
  start.is_in_play
}

// An event in the form that nothing replaces. Only `judge` makes one, and only these are recorded
// for reactions.
pub type FinalEvent {
  pub readonly event: Event,
  pub readonly history: History,
  pub readonly had: CountersBefore,
}

pub type Verdict = stands(FinalEvent) | replaceable(List<AbilityId>)

spec fn replaces(
  id: AbilityId,
  event: Event,
  board: Board,
  had: CountersBefore,
  in_play: [Bool],
) -> Bool {
  id.role(board) is some(:replacement(pattern))
    and event.is_noticed(pattern, board, id.card, had, in_play.get(Int(id.card)) == true)
}

// `in_play` says for each card whether it counts as being in play.
pub fn judge(
  event: Event,
  history: History,
  board: Board,
  in_play: [Bool],
  uses_left: UsesLeft,
) -> Verdict {
  // Each replacement that fits the event is offered, unless it has already applied or has no uses
  // left. The event only stands if there's none.
  claim every id: AbilityId {
    (result is :replaceable(ids) and ids.has(id))
      == (replaces(id, event, board, event.counters_before(board), in_play)
        and not history.applied.has(id)
        and uses_left.counts.get(id) != 0)
  }

  claim if result is :stands(final) {
    final.event == event
      and final.history.applied == history.applied
      and final.had == event.counters_before(board)
  }

  claim if result is :replaceable(ids) {
    ids.size > 0 and every id in ids { not history.applied.has(id) and uses_left.allows(id) }
  }

  offered = matching(event, board, in_play)
    .filter(id => not history.applied.has(id) and uses_left.allows(id))
  if not offered.is_empty() { return :replaceable(offered) }
  :stands(FinalEvent { event, history, had: event.counters_before(board) })
}

// The replacements whose words fit the event, whether or not they've already applied to it.
pub fn matching(event: Event, board: Board, in_play: [Bool]) -> List<AbilityId> {
  claim every id: AbilityId {
    result.has(id) == replaces(id, event, board, event.counters_before(board), in_play)
  }

  had = event.counters_before(board)
  ability_ids(board).filter(id => {
    id.ability(board).role is :replacement(pattern)
      and (in_play[Int(id.card)] or event.is_about_itself(pattern, id.card))
      and event.matches(pattern, board, id.card, had)
  })
}
