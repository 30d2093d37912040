// Which cards count as being in play while an effect is carried out. There are two rules:
// - `Sweep.is_in_play_to_replace` is asked before each event, so it goes by where the cards began.
// - `Timeline.is_in_play_to_react` is asked after the last, and also goes by where they ended up.
import ./board { Board, CardId, Thing }
import ./events { Event }
import ./targets { Sighting }

// Where a card was as an effect began. While one of that effect's events is being replaced,
// `replaced_at` is when the replacement began, by the board's clock.
data Start { is_in_play: Bool, replaced_at: Int? = none }

// The cards that are being acted on at once, by an effect and by those that it stands in for.
pub type Sweep { starts: Map<CardId, Start> = Map() }

pub fn Sweep.empty() -> Sweep {
  claim result.starts.is_empty()

  Sweep {}
}

// The claims use this in place of `is_in_play_to_replace`.
pub spec fn Sweep.lets_replace(self, id: CardId, board: Board) -> Bool {
  card = board.cards.get(Int(id)) else return false
  if @starts.get(id) is some(start)
      and not (start.replaced_at is some(time) and card.has_crossed_since(time)) {
    start.is_in_play
  } else {
    card.zone == :play
  }
}

// For each event of an effect, the cards that it acts on count as being where they began, until a
// replacement of that event takes them into or out of play. Any other card counts where it is.
pub fn Sweep.is_in_play_to_replace(self, id: CardId, board: Board) -> Bool {
  claim result == @lets_replace(id, board)

  card = board.cards[id]
  start = @starts.get(id) else return card.zone is :play
  is_moved_instead = start.replaced_at is some(time) and card.has_crossed_since(time)
  if is_moved_instead { card.zone is :play } else { start.is_in_play }
}

// Adds the subjects of an effect that's about to begin.
pub fn Sweep.including(self, board: Board, subjects: [Thing]) -> Sweep {
  claim every id: CardId {
    result.starts.get(id)
      == if subjects.has(:card(id)) {
        Start { is_in_play: board.cards.get(Int(id))?.zone == :play }
      } else {
        @starts.get(id)
      }
  }

  var wider = copy self
  for subject in subjects {
    if subject is :card(id) {
      wider.starts[id] = Start { is_in_play: board.cards[id].zone is :play }
    }
  }

  wider
}

// The same cards, for a replacement that's about to begin.
pub fn Sweep.for_replacement(self, board: Board) -> Sweep {
  var inner = copy self
  for _, edit start in inner.starts { start.replaced_at = start.replaced_at else board.clock }
  inner
}

// The events between two moments.
pub data Span { start: Int, end: Int }

// One effect of a replacement, on one occasion that it applied.
data Part { effect: Span, replacement: Span }

// One move of a card. `arrival` is the card's in the place that it left.
data Transfer { moment: Int, arrival: Int, leaves_play: Bool, enters_play: Bool }

// Where cards were while the events of one effect happened. A moment is how many of them had
// happened by then, and an event is known by the moment just before it.
pub type Timeline {
  was_in_play: List<Bool>,  // For each card, before the first event.
  transfers: Map<CardId, List<Transfer>> = Map(),
  parts: List<List<Part>> = [],  // For each event, all that it's part of, innermost first.
}

pub fn Timeline.new(board: Board) -> Timeline {
  Timeline { was_in_play: board.cards.map(card => card.zone is :play) }
}

pub spec fn Timeline.began_on(self, board: Board) -> Bool {
  @was_in_play == board.cards.map(card => card.zone == :play)
}

pub spec fn Timeline.begins_or_ends_in_play(self, card: CardId, end: Board) -> Bool {
  @was_in_play.get(Int(card)) == true or end.cards.get(Int(card))?.zone == :play
}

pub spec fn Timeline.now(self) -> Int { @parts.size }

pub spec fn Timeline.is_in_replacement(self, moment: Int) -> Bool {
  @parts.get(moment) is some(parts) and not parts.is_empty()
}

// The claims use this in place of `is_in_play_to_react`.
pub spec fn Timeline.lets_react(self, card: CardId, moment: Int, end: Board) -> Bool {
  effect = @deciding_effect(card, moment) else return @begins_or_ends_in_play(card, end)
  @is_in_play_at(effect.start, card) or @is_in_play_at(effect.end, card)
}

// A card counts for an event if it's in play just before or just after the whole effect, which left
// the table as `end`. But if the event is part of a replacement that took the card into or out of
// play, the card goes by just that effect of the replacement.
pub fn Timeline.is_in_play_to_react(self, card: CardId, moment: Int, end: Board) -> Bool {
  claim result == @lets_react(card, moment, end)

  if @deciding_effect(card, moment) is some(effect) {
    @is_in_play_at(effect.start, card) or @is_in_play_at(effect.end, card)
  } else {
    @was_in_play[Int(card)] or end.cards[card].zone is :play
  }
}

// The effect that an event is part of, in the innermost replacement that took the card into or out
// of play.
fn Timeline.deciding_effect(self, card: CardId, moment: Int) -> Span? {
  claim if not @is_in_replacement(moment) { result is none }

  @parts[moment].first_where(part => @enters_or_leaves_in(part.replacement, card))?.effect
}

// `moved` is the card that the event moved, as it was just before.
pub fn Timeline.add_event(edit self, event: Event, moved: Sighting?) {
  if moved is some(:card(card, arrival)) {
    @transfers.get_or_insert(card, []).push(Transfer {
      moment: @parts.size,
      arrival,
      leaves_play: event.from == :play,
      enters_play: event.verb.to == :play,
    })
  }

  @parts.push([])
}

// Call this as soon as a replacement has finished, with the span of each of its effects.
pub fn Timeline.add_replacement(edit self, effects: [Span]) {
  claim @now() == (old self).now()

  // It says nothing of an event from before it began.
  claim every moment: Int {
    if @is_in_replacement(moment) {
      (old self).is_in_replacement(moment) or any effect in effects { effect.start <= moment }
    }
  }

  first = effects.first() else return
  replacement = Span { start: first.start, end: @parts.size }
  for effect in effects {
    for moment in effect.start..effect.end { @parts[moment].push(Part { effect, replacement }) }
  }
}

fn Timeline.enters_or_leaves_in(self, span: Span, card: CardId) -> Bool {
  @transfers_in(span, card).any(transfer => transfer.leaves_play or transfer.enters_play)
}

// If an event is part of a replacement whose later effect moved a card, returns the card as it was
// before that.
pub fn Timeline.lost_sighting(self, card: CardId, moment: Int) -> Sighting? {
  claim if result is some(sighting) { sighting.is_of(:card(card)) }

  for part in @parts[moment] {
    later = Span { start: part.effect.end, end: part.replacement.end }
    if @transfers_in(later, card).first() is some(transfer) { return :card(card, transfer.arrival) }
  }

  none
}

// This is only known for a card that has moved.
fn Timeline.is_in_play_at(self, moment: Int, card: CardId) -> Bool {
  latest = @transfers_in(Span { start: 0, end: moment }, card).last()
  latest?.enters_play else @transfers[card][0].leaves_play
}

fn Timeline.transfers_in(self, span: Span, card: CardId) -> [Transfer] {
  all = @transfers.get(card) else return []
  first = all.partition_point(transfer => transfer.moment < span.start)
  all[first..all.partition_point(transfer => transfer.moment < span.end)]
}
