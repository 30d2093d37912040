// Puts the referee's rulings into words.
import ./board { Board, CardId, PlayerId, Thing }
import ./cards { Zone }
import ./choices { written }
import ./counters { Counters }
import ./effects { AbilityId, Pending, Skip }
import ./events { Event, Obstacle, Result }
import ./referee { Outcome }
import ./repeats { Repeat }
import ./rulings { Ruling, Step, Stop }

pub fn report(outcome: Outcome) -> Text {
  writer = Writer { board: outcome.game.board }
  var lines = List<Text>(), chain = 0
  for ruling in outcome.game.journal.rulings {
    if ruling is :step(_, :move(move)) and move.manner is not :responds {
      chain += 1
      lines.push("\nChain {chain}")
    }

    label: Text = match ruling {
      :step(number, _) => "{number}."
      :repeat(_) => "!!"
      else => ""
    }

    lines.push("{label.pad_start(4)} {writer.ruling(ruling)}")
  }

  lines.push(
    "\n{if outcome.stop is some(stop) { writer.stop(stop) } else { "Nothing is left pending." }}"
  )
  for spot in outcome.unreached {
    lines.push("The choice at {spot.file}:{spot.line} wasn't reached.")
  }

  if not outcome.game.stack.items.is_empty() {
    waiting = outcome.game.stack.items.reversed().map(pending => writer.pending(pending))
    lines.push("Still pending, newest first: {waiting.join(", ")}.")
  }

  lines.push("\nTable")
  lines.append(writer.table_lines())
  "{lines.join("\n").trim_start()}\n"
}

// Names never change, so the final board serves for every ruling.
type Writer { board: read Board }

fn Writer.ruling(self, ruling: Ruling) -> Text {
  match ruling {
    :step(_, step) => @step(step)
    :pending(pending) => {
      targets = pending.effect.targets.map(target => target.thing())
      "{@pending(pending)} is pending{if targets.is_empty() { "" } else { ", targeting {@names(targets)}" }}."
    }
    :target(thing, :legal) => "{@board.name(thing)} is still a legal target."
    :target(thing, :moved) =>
      "{@board.name(thing)} is no longer a legal target: it has moved since it was chosen."
    :target(thing, :unfit) =>
      "{@board.name(thing)} is no longer a legal target: it doesn't fit the description now."
    :fizzles => "With no legal target left, the effect does nothing."
    :skipped(skip) => "One part is skipped: {why_skipped(skip)}."
    :impossible(event, obstacle) => "{@would(event)}, but {why_not(obstacle)}."
    :contested(event, ids, is_chosen) => {
      chooser = @player(@board.owner(event.subject))
      choice = if is_chosen { "chooses" } else { "gave no choice, so it's the first listed" }
      "{@abilities(ids)} could each replace the next event. {chooser} {choice}."
    }
    :replaced(event, id, _) =>
      "{@would(event)}, but {@ability(id)} replaces that. Cards only react to what happens instead."
    :already_applied(ids) => "{@abilities(ids)} can't apply to the same event again."
    :happens(event, outcome) => "{@happened(event, outcome)}."
    :goes_to_discard(card) => "{@card(card)} goes to the discard."
    :ordered(player, true) => "{@player(player)} chooses the order of their own."
    :ordered(player, false) =>
      "{@player(player)} gave no order, so theirs become pending as they were triggered."
    :reacts(id, event) => "{@ability(id)} reacts because {@event(event)}."
    :no_target(id) => "{@ability(id)} has nothing to target, and is dropped."
    :at_limit(id) => "{@ability(id)} has reached its limit for this chain."
    :accepted(player, true) => "{@player(player)} accepts."
    :accepted(player, false) => "{@player(player)} declines."
    :repeat(repeat) => @repeat(repeat)
  }
}

fn Writer.step(self, step: Step) -> Text {
  match step {
    :move(move) => "{@player(move.player)} {move.manner.phrase} {@card(move.ability.card)}."
    :resolves(pending, 0) => "{@pending(pending)} resolves."
    :resolves(pending, older) =>
      "{@pending(pending)} resolves, as the newest of {older + 1} pending effects."
    :lethal_damage(cards) => "The damage on {@names(cards)} is lethal."
    :reactions(1, _) => "There is 1 reaction."
    :reactions(count, [_]) => "There are {count} reactions at once."
    :reactions(count, owners) => "There are {count} reactions at once. They become pending in turn order, so {@player(owners[0])}'s resolve last."
  }
}

fn Writer.repeat(self, repeat: Repeat) -> Text {
  var differences = List<Text>()
  for player, change in repeat.life_changes {
    name = @board.players[player].name
    if change > 0 { differences.push("{change} more life for {name}") }
    if change < 0 { differences.push("{-change} less life for {name}") }
  }

  for gain in repeat.gains {
    differences.push(
      "{counter_phrase(gain.count, "more {gain.name}")} on {@board.name(gain.holder)}"
    )
  }

  if repeat.piled_up > 0 {
    differences.push(repeat.piled_up.with_noun("more pending effect", "more pending effects"))
  }

  exceptions = if differences.is_empty() { "" } else { ", with {listing(differences)}" }
  outlook = match repeat.outlook {
    :repeatable => "The players' choices brought it back."
    :draining => "It will keep coming back until a player loses."
    :endless => "It will keep coming back."
  }

  "REPEAT of the position before step {repeat.earlier_step}{exceptions}. {outlook}"
}

fn Writer.stop(self, stop: Stop) -> Text {
  match stop {
    :lost(players) =>
      "The game ends, with no life left for {@names(players.map(id => Thing.player(id)))}."
    :endless(false) => "LOOP: this chain never ends, unless a response breaks it."
    :endless(true) => "LOOP: this chain goes on for as long as the players make the same choices."
    :bad_choice(mistake) => "STOPPED at {mistake.describe()}"
    :needs_targets(id, options, needs_always) => {
      blanks =
        options.map(things => "<{things.map(thing => written(@board.name(thing))).join(" | ")}>")
      verb = if needs_always { "always aims" } else { "aims" }
      "{@line_to_add(id, verb)} at {blanks.join(", ")}"
    }
    :needs_consent(id) => @line_to_add(id, "<accepts | declines>")
    :too_long(limit) => "UNDECIDED: the chain is still going after {limit.with_noun("ruling", "rulings")}. To follow it further, raise --max-rulings."
    :number_too_large => "UNDECIDED: a number has grown too large to count."
  }
}

fn Writer.line_to_add(self, id: AbilityId, verb: Str) -> Text {
  card = @board.cards[id.card]
  "STOPPED for a choice. Add: {written(@player(card.owner))} {verb} {written(card.name)}{@which_ability(id)}"
}

// How to say that the event happens, and how to say it after "would".
fn wording(event: Event) -> (Text, Text) {
  amount = event.amount
  match event.verb {
    :damage => ("takes {amount} damage", "take {amount} damage")
    :heal => ("is healed of {amount} damage", "be healed")
    :gain => ("gains {amount} life", "gain {amount} life")
    :lose => ("loses {amount} life", "lose {amount} life")
    :put(name) | :remove(name) => {
      verb = if event.verb is :put(_) { "get" } else { "lose" }
      phrase = counter_phrase(amount, name)
      ("{verb}s {phrase}", "{verb} {phrase}")
    }
    :draw => ("draws", "draw a card")
    :tap => ("is tapped", "be tapped")
    :untap => ("is untapped", "be untapped")
    :play => ("goes from hand to the stack", "be played")
    :cancel => ("is canceled", "be canceled")
    :destroy => ("dies", "die")
    :discard => ("is discarded", "be discarded")
    :exile => ("is exiled", "be exiled")
    :to_play => ("enters play", "enter play")
    :to_hand => ("returns to hand", "return to hand")
    :to_deck => ("returns to the bottom of the deck", "return to the deck")
  }
}

fn Writer.would(self, event: Event) -> Text {
  "{@board.name(event.subject)} would {wording(event).1}"
}

fn Writer.event(self, event: Event) -> Text { "{@board.name(event.subject)} {wording(event).0}" }

fn Writer.happened(self, event: Event, outcome: Result) -> Text {
  match outcome {
    :done => @event(event)
    :life(life) => "{@event(event)} (life {life})"
    :damage(damage, health) => "{@event(event)} (damage {damage}, health {health})"
    :drew(card) => "{@event(event)} {@card(card)}"
    :counters(count) => "{@event(event)} (now {count})"
  }
}

fn why_not(obstacle: Obstacle) -> Text {
  match obstacle {
    :no_amount => "that comes to nothing"
    :is_player => "that can't happen to a player"
    :is_card => "that can't happen to a card"
    :is_spell => "it's a spell"
    :is_in(zone) => "it's {zone.phrase}"
    :no_health => "it has no health"
    :is_tapped => "it's already tapped"
    :is_untapped => "it isn't tapped"
    :empty_deck => "the deck is empty"
  }
}

fn why_skipped(skip: Skip) -> Text {
  match skip {
    :lost_track(:this) => "its own card has moved"
    :lost_track(:subject) => "the card that it reacted to has moved"
    :lost_track(:source) => "the source has moved"
    :lost_track(:target(_)) => "its target isn't legal"
    :nothing_fits(filter) => "nothing fits 'each {filter.text}'"
    :this_does_not_fit(filter) => "nothing fits '{filter.text}'"
  }
}

fn Writer.player(self, id: PlayerId) -> Str { @board.players[id].name }
fn Writer.card(self, id: CardId) -> Str { @board.cards[id].name }

fn Writer.names(self, things: [Thing]) -> Text {
  listing(things.map(thing => "{@board.name(thing)}"))
}

fn listing(items: [Text]) -> Text {
  if items.size < 2 { return items.join("") }
  "{items[..items.size - 1].join(", ")} and {items[items.size - 1]}"
}

fn Writer.ability(self, id: AbilityId) -> Text { "{@card(id.card)}{@which_ability(id)}" }

// What follows a card's name to pick out one ability, as in a choice.
fn Writer.which_ability(self, id: AbilityId) -> Text {
  if @board.cards[id.card].design.abilities.size == 1 { "" } else { " (ability {id.index + 1})" }
}

fn Writer.abilities(self, ids: [AbilityId]) -> Text { listing(ids.map(id => @ability(id))) }

fn Writer.pending(self, pending: Pending) -> Text {
  match pending.effect.origin {
    :entering(card) => "#{pending.number} {@card(card)}"
    :spell(id) | :action(id) | :reaction(id) => "#{pending.number} {@ability(id)}"
  }
}

fn Writer.table_lines(self) -> List<Text> {
  var lines = List<Text>()
  for id in @board.player_ids() {
    player = @board.players[id]
    notes: List<Text> = ["life {player.life}"] + counter_notes(player.counters)
    lines.push("  {player.name} ({notes.join(", ")})")
    for zone in Zone.all {
      pile = @board.pile(id, zone).map(card => @card_with_condition(card))
      if not pile.is_empty() { lines.push("    {zone.name}: {pile.join(", ")}") }
    }
  }

  lines
}

fn Writer.card_with_condition(self, id: CardId) -> Text {
  card = @board.cards[id]
  var notes = List<Text>()
  if card.is_tapped { notes.push("tapped") }
  if card.damage > 0 { notes.push("damage {card.damage}") }
  notes.append(counter_notes(card.counters))
  if notes.is_empty() { card.name } else { "{card.name} ({notes.join(", ")})" }
}

fn counter_notes(held: Counters) -> List<Text> {
  held.names().map(name => counter_phrase(held.count(name), name))
}

fn counter_phrase(count: Int, name: Str) -> Text {
  "{count} {name} {if count == 1 { "counter" } else { "counters" }}"
}
