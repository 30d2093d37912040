// Where cards were while a batch of events happened, so that they can see a replacement's effects
// one after another. A moment is how many of the batch's events had happened by then, and an event
// is known by the moment just before it.
import ./board { Board, Card, CardId }
import ./targets { Sighting }

// The events between two moments.
data Span { start: Int, end: Int }

// One effect of a replacement, on one occasion that it applied.
data Part { effect: Span, replacement: Span }

// One stay of a card in one place.
data Stay { arrival: Int, is_in_play: Bool }

fn Stay.new(card: Card) -> Stay {
  Stay { arrival: card.arrival, is_in_play: card.zone is :play }
}

data Transfer { moment: Int, from: Stay, to: Stay }

pub type Timeline {
  latest: List<Stay>,  // For each card.
  transfers: Map<CardId, List<Transfer>> = Map(),
  parts: List<List<Part>> = [],  // For each event, all that it's part of, innermost first.
}

pub fn Timeline.new(board: Board) -> Timeline {
  Timeline { latest: board.cards.map(card => Stay.new(card)) }
}

// Call this as soon as an event has happened.
pub fn Timeline.add_event(edit self, board: Board) {
  for id: CardId, card in board.cards {
    if card.arrival == @latest[Int(id)].arrival { continue }
    to = Stay.new(card)
    from = replace(edit @latest[Int(id)], to)
    @transfers.get_or_insert(id, []).push(Transfer { moment: @parts.size, from, to })
  }

  @parts.push([])
}

// Call this as soon as a replacement has finished. `moments` has when it began, and then when each
// of its effects ended.
pub fn Timeline.add_replacement(edit self, moments: [Int]) {
  replacement = Span { start: moments[0], end: @parts.size }
  for index in 1..moments.size {
    effect = Span { start: moments[index - 1], end: moments[index] }
    for moment in effect.start..effect.end { @parts[moment].push(Part { effect, replacement }) }
  }
}

// Whether a card counts as in play for an event. The innermost replacement that took it into or out
// of play decides, and this is none if there's no such replacement.
pub fn Timeline.counts_as_in_play(self, card: CardId, moment: Int) -> Bool? {
  part = try @parts[moment].first_where(each => {
    @transfers_in(each.replacement, card)
      .any(transfer => transfer.from.is_in_play != transfer.to.is_in_play)
  })

  @stay_at(part.effect.start, card).is_in_play or @stay_at(part.effect.end, card).is_in_play
}

// If an event is part of a replacement whose later effect moved a card, returns the card as it was
// before that.
pub fn Timeline.lost_sighting(self, card: CardId, moment: Int) -> Sighting? {
  claim if result is some(sighting) { sighting.is_of(:card(card)) }

  for part in @parts[moment] {
    later = Span { start: part.effect.end, end: part.replacement.end }
    if @transfers_in(later, card).first() is some(transfer) {
      return :card(card, transfer.from.arrival)
    }
  }

  none
}

fn Timeline.stay_at(self, moment: Int, card: CardId) -> Stay {
  since = Span { start: moment, end: @parts.size }
  @transfers_in(since, card).first()?.from else @latest[Int(card)]
}

fn Timeline.transfers_in(self, span: Span, card: CardId) -> [Transfer] {
  all = @transfers.get(card) else return []
  first = all.partition_point(transfer => transfer.moment < span.start)
  all[first..all.partition_point(transfer => transfer.moment < span.end)]
}
