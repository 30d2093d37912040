// Events: the single changes to the table that cards replace and react to.
import ./board { Board, CardId, NumberTooLarge, PlayerId, Thing }
import ./cards { Pattern, Verb, Zone }
import ./counters { Counters }
import ./targets { describes_with, fits_with }

// `source` is the card that causes it, and `from` is where the subject is beforehand, if it's a
// card.
pub data Event { verb: Verb, subject: Thing, amount: Int, source: CardId, from: Zone? }
  where amount >= 0

pub fn Event.new(board: Board, verb: Verb, subject: Thing, amount: Int, source: CardId) -> Event {
  claim result.verb == verb and result.subject == subject and result.source == source
  claim result.from == if subject is :card(id) { board.cards[id].zone } else { none }

  // Removing takes as many counters as were asked for, or else all that there are.
  claim if verb is :remove(name) { result.amount == min(amount, board.count(subject, name)) }

  // Only damage that's there can be healed, and only counters that are there can be removed.
  actual = match (verb, subject) {
    (:heal, :card(id)) => min(amount, board.cards[id].damage)
    (:remove(name), _) => min(amount, board.counters(subject).count(name))
    else => amount
  }

  from: Zone? = if subject is :card(id) { board.cards[id].zone } else { none }
  Event { verb, subject, amount: actual, source, from }
}

// An event that a replacement on the card `replacer` makes in place of this one.
pub fn Event.turned_into(
  self,
  board: Board,
  verb: Verb,
  subject: Thing,
  amount: Int,
  replacer: CardId,
) -> Event {
  claim result.verb == verb and result.subject == subject

  // Damage that's changed or redirected still comes from the same card.
  claim if @verb is :damage and result.verb is :damage { result.source == @source }

  source = if @verb is :damage and verb is :damage { @source } else { replacer }
  Event.new(board, verb, subject, amount, source)
}

// Whether a card that the event would move is still where the event says that it is.
pub spec fn Event.is_current(self, board: Board) -> Bool {
  if @subject is :card(id) and @verb.to is not none { @from == board.cards.get(Int(id))?.zone }
}

// Why an event can't happen. Such an event is neither replaced nor reacted to.
pub type Obstacle =
  | no_amount
  | is_player
  | is_card
  | is_spell
  | is_in(Zone)
  | no_health
  | is_tapped
  | is_untapped
  | empty_deck

pub fn Event.obstacle(self, board: Board) -> Obstacle? {
  match @subject {
    :player(id) => {
      if not @verb.on_players { return :is_player }
      if @verb is :draw and board.pile(id, :deck).is_empty() { return :empty_deck }
    }
    :card(id) => {
      card = board.cards[id]
      if not @verb.on_cards { return :is_card }
      if not @verb.works_in(card.zone) { return :is_in(card.zone) }
      if @verb is :to_play and card.design.is_spell() { return :is_spell }
      if @verb is :damage and card.design.health is none { return :no_health }
      if @verb is :tap and card.is_tapped { return :is_tapped }
      if @verb is :untap and not card.is_tapped { return :is_untapped }
    }
  }

  if @amount <= 0 { :no_amount } else { none }
}

// The card that the event is about to move, if any. The event has to be possible.
pub fn Event.card_to_move(self, board: Board) -> CardId? {
  match @subject {
    :player(id) if @verb is :draw => board.pile(id, :deck)[0]
    :card(id) if @verb.to is not none => id
    else => none
  }
}

// What an event left behind, for its ruling.
pub type Result = done | life(Int) | damage(Int, health: Int) | drew(CardId) | counters(Int)

// Whether the counters on `later` are those on `earlier`, changed by just this event, or by nothing
// if it didn't happen.
pub spec fn Event.explains_counters(
  self,
  earlier: Board,
  later: Board,
  has_happened: Bool,
) -> Bool {
  every holder: Thing {
    every name: Text {
      had = earlier.count(holder, name)
      later.count(holder, name) == match @verb {
        _ if not has_happened or holder != @subject => had
        :put(changed) if changed == name => had + @amount
        :remove(changed) if changed == name => had - @amount
        _ if @verb.to is not none => 0
        else => had
      }
    }
  }
}

pub fn Event.apply(self, edit board: Board) -> Result {
  require @obstacle(board) is none
  claim @explains_counters(old board, board, succeeds)

  // Only a card that's played goes onto the stack, and only one that's moved leaves it.
  claim every id: CardId {
    board.is_on_stack(id)
      == if succeeds and @subject == :card(id) and @verb.to is not none {
        @verb is :play
      } else {
        (old board).is_on_stack(id)
      }
  }

  if @verb is :put(name) | :remove(name) {
    board.change_counters(@subject, name, if @verb is :put(_) { @amount } else { -@amount })
    return :counters(board.counters(@subject).count(name))
  }

  match @subject {
    :player(id) => @apply_to_player(edit board, id)
    :card(id) => @apply_to_card(edit board, id)
  }
}

fn Event.apply_to_player(self, edit board: Board, id: PlayerId) -> Result {
  if @verb is :draw {
    top = board.pile(id, :deck)[0]
    board.move(top, :hand)
    return :drew(top)
  }

  board.change_life(id, if @verb is :gain { @amount } else { -@amount })
  :life(board.players[id].life)
}

fn Event.apply_to_card(self, edit board: Board, id: CardId) -> Result {
  if @verb.to is some(zone) {
    board.move(id, zone)
  } else if @verb is :tap | :untap {
    board.set_tapped(id, @verb is :tap)
  } else {
    change = if @verb is :damage { @amount } else { -@amount }
    damage = board.cards[id].damage.checked_add(change) else fail NumberTooLarge {}
    board.set_damage(id, damage)
    return :damage(
      damage,
      board.cards[id].design.health else panic("only a card with health is damaged"),
    )
  }

  :done
}

// What an event's subject and source had just before it, which is what a pattern goes by.
pub data CountersBefore { subject: Counters, source: Counters }

// Call this before the event happens.
pub fn Event.counters_before(self, board: Board) -> CountersBefore {
  claim board.held_by(@subject) == result.subject and board.held_by(:card(@source)) == result.source

  CountersBefore { subject: board.counters(@subject), source: board.cards[@source].counters }
}

// What a pattern means. The claims use this, so that they share nothing with `matches`.
pub spec fn Event.fits_pattern(
  self,
  pattern: Pattern,
  board: Board,
  holder: CardId,
  had: CountersBefore,
) -> Bool {
  stays_put =
    @verb is :damage | :heal | :gain | :lose | :put(_) | :remove(_) | :draw | :tap | :untap
  leaves_play = @from == :play and not stays_put
  (pattern.happening == :verb(@verb) or (pattern.happening is :leaving_play and leaves_play))
    and fits_with(pattern.subject, board, holder, @subject, had.subject)
    and (if pattern.source is some(filter) {
      fits_with(filter, board, holder, :card(@source), had.source)
    })
}

// Whether an ability with this pattern notices the event. Out of play, it only notices what happens
// to "this".
pub spec fn Event.is_noticed(
  self,
  pattern: Pattern,
  board: Board,
  holder: CardId,
  had: CountersBefore,
  is_in_play: Bool,
) -> Bool {
  @fits_pattern(pattern, board, holder, had)
    and (if not is_in_play {
      @subject == :card(holder) and pattern.subject.nouns.has(:this)
    })
}

// Whether the pattern, which is printed on `holder`, describes the event.
pub fn Event.matches(
  self,
  pattern: Pattern,
  board: Board,
  holder: CardId,
  had: CountersBefore,
) -> Bool {
  claim result == @fits_pattern(pattern, board, holder, had)

  is_that_happening = match pattern.happening {
    :verb(verb) => verb == @verb
    :leaving_play => @from == :play and @verb.to is not none
  }

  if pattern.source is some(filter)
      and not describes_with(filter, board, holder, :card(@source), had.source) {
    return false
  }

  is_that_happening and describes_with(pattern.subject, board, holder, @subject, had.subject)
}

// A card's abilities only work in play, except for those about what happens to "this".
pub fn Event.is_about_itself(self, pattern: Pattern, holder: CardId) -> Bool {
  @subject == :card(holder) and pattern.subject.nouns.has(:this)
}
