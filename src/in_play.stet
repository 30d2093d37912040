// Which cards count as being in play while an effect is carried out.
import ./board { Board, CardId }
import ./events { Event }
import ./targets { Sighting }

// The events between two moments.
data Span { start: Int, end: Int }

// One effect of a replacement, on one occasion that it applied.
data Part { effect: Span, replacement: Span }

// One move of a card. `arrival` is the card's in the place that it left.
data Transfer { moment: Int, arrival: Int, leaves_play: Bool, enters_play: Bool }

// Where cards were while the events of one effect happened. A moment is how many of them had
// happened by then, and an event is known by the moment just before it.
pub type Timeline {
  was_in_play: List<Bool>,  // For each card, before the first event.
  transfers: Map<CardId, List<Transfer>> = Map(),
  parts: List<List<Part>> = [],  // For each event, all that it's part of, innermost first.
}

pub fn Timeline.new(board: Board) -> Timeline {
  Timeline { was_in_play: board.cards.map(card => card.zone is :play) }
}

pub spec fn Timeline.began_on(self, board: Board) -> Bool {
  @was_in_play == board.cards.map(card => card.zone == :play)
}

pub spec fn Timeline.begins_or_ends_in_play(self, card: CardId, end: Board) -> Bool {
  @was_in_play.get(Int(card)) == true or end.cards.get(Int(card))?.zone == :play
}

pub spec fn Timeline.now(self) -> Int { @parts.size }

pub spec fn Timeline.is_in_replacement(self, moment: Int) -> Bool {
  @parts.get(moment) is some(parts) and not parts.is_empty()
}

// A card counts for an event if it's in play just before or just after the whole effect, which left
// the table as `end`. But if the event is part of a replacement that took the card into or out of
// play, the card goes by just that effect of the replacement.
pub fn Timeline.is_in_play_to_react(self, card: CardId, moment: Int, end: Board) -> Bool {
  claim if @deciding_effect(card, moment) is none { result == @begins_or_ends_in_play(card, end) }

  if @deciding_effect(card, moment) is some(effect) {
    @is_in_play_at(effect.start, card) or @is_in_play_at(effect.end, card)
  } else {
    @was_in_play[Int(card)] or end.cards[card].zone is :play
  }
}

// The effect that an event is part of, in the innermost replacement that took the card into or out
// of play.
fn Timeline.deciding_effect(self, card: CardId, moment: Int) -> Span? {
  claim if not @is_in_replacement(moment) { result is none }

  @parts[moment].first_where(part => @enters_or_leaves_in(part.replacement, card))?.effect
}

// `moved` is the card that the event moved, as it was just before.
pub fn Timeline.add_event(edit self, event: Event, moved: Sighting?) {
  if moved is some(:card(card, arrival)) {
    @transfers.get_or_insert(card, []).push(Transfer {
      moment: @parts.size,
      arrival,
      leaves_play: event.from == :play,
      enters_play: event.verb.to == :play,
    })
  }

  @parts.push([])
}

// Call this as soon as a replacement has finished. `moments` has when it began, and then when each
// of its effects ended.
pub fn Timeline.add_replacement(edit self, moments: [Int]) {
  claim @now() == (old self).now()

  // It says nothing of an event from before it began.
  claim every moment: Int {
    if @is_in_replacement(moment) {
      (old self).is_in_replacement(moment) or any start in moments { start <= moment }
    }
  }

  replacement = Span { start: moments[0], end: @parts.size }
  for index in 1..moments.size {
    effect = Span { start: moments[index - 1], end: moments[index] }
    for moment in effect.start..effect.end { @parts[moment].push(Part { effect, replacement }) }
  }
}

// Whether a card has entered or left play since a moment, even if it has gone back.
pub fn Timeline.has_entered_or_left(self, card: CardId, since: Int) -> Bool {
  @enters_or_leaves_in(Span { start: since, end: @parts.size }, card)
}

fn Timeline.enters_or_leaves_in(self, span: Span, card: CardId) -> Bool {
  @transfers_in(span, card).any(transfer => transfer.leaves_play or transfer.enters_play)
}

// If an event is part of a replacement whose later effect moved a card, returns the card as it was
// before that.
pub fn Timeline.lost_sighting(self, card: CardId, moment: Int) -> Sighting? {
  claim if result is some(sighting) { sighting.is_of(:card(card)) }

  for part in @parts[moment] {
    later = Span { start: part.effect.end, end: part.replacement.end }
    if @transfers_in(later, card).first() is some(transfer) { return :card(card, transfer.arrival) }
  }

  none
}

// This is only known for a card that has moved.
fn Timeline.is_in_play_at(self, moment: Int, card: CardId) -> Bool {
  latest = @transfers_in(Span { start: 0, end: moment }, card).last()
  latest?.enters_play else @transfers[card][0].leaves_play
}

fn Timeline.transfers_in(self, span: Span, card: CardId) -> [Transfer] {
  all = @transfers.get(card) else return []
  first = all.partition_point(transfer => transfer.moment < span.start)
  all[first..all.partition_point(transfer => transfer.moment < span.end)]
}
