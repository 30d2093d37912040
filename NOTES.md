# Notes

## Open questions
There are none.

## Rules that must always hold
1. Pending effects resolve from newest to oldest.
2. A replacement applies at most once to any one event. What it makes is still the same event, so it can't apply to any of that, though other replacements can.
3. A replaced event never triggers reactions in its original form. Each reaction is to an event that happened.
4. Targets are checked again, once, as an effect begins to resolve. It skips any that's no longer legal, and does nothing at all only if none is left.
5. Every card is in exactly one place at all times. It's on the stack exactly while its cost is being paid, or the effect of playing it is pending or resolving.
6. A chain that repeats a position is flagged, also if a response brings it back. A chain that would end is never called endless, even if only its counters or a limit would end it.
7. A player is never told that they gave no order while one of their `always orders` lines in that chain names a reaction that's being ordered.
8. When a single event is replaced, cards react to the replacement's effects, and other replacements apply to them, just as they would if an action had caused the same events. When several events are replaced at once, each application is its own replacement, and this much still holds within it:
   - A card that it takes into or out of play reacts to each of its effects exactly when the card was in play just before or just after that effect.
   - From that move on, the card's replacements work just as they would in an action.
   - A reaction to one of its effects loses track of any card, including its own, that a later one moves.
9. No effect's amount is below 0, though a life total can be.
10. Nobody has fewer than 0 counters of any name, and a card that isn't in play has none. Counters change only by an event that's ruled to have happened, and by its amount, or because their card moves.
11. No ability is used more often in one chain than its limit allows.

## Other rules

### Writing cards
- An ability may only name a kind that some card has, which catches misspellings.
- Like any number in an effect, a written number of counters is at least 1. So `with 0 charge counters` is a mistake, and the way to say it is `with no charge counters`.
- A plain number, which can't be a counter's name, is one that's all digits. So `+1` and `two` are names.
- A limit of 1 may also be written `(1 times each chain)`. There's no `twice`.

### Descriptions and targets
- After `target` or `each`, a description means cards in play, except that `spell` and `cancel` look on the stack, and `discard` looks in hands.
- An event's description fits a card wherever it comes from, so `when a creature is exiled` includes one from the discard. The same goes for returning to hand or deck, and for replacements.
- An effect's plain `this` may end with `with`, as in `destroy this with 3 doom counters`. The effect skips the card if it doesn't have the counters, and still loses track of it if it has moved.
- Two targets of one effect may be the same. A card in play may target itself, and so may a reaction.
- If a card that's played from hand, also as a response, targets itself, that's reported after other problems with targets and before problems with costs. Nothing is paid or moved.

### Cards that move
- A card never changes owner. When it moves, it's untapped and healed, and goes to the bottom of its pile.
- A pending effect loses track of a card that moves, even if it comes back. So does a reaction, if its event's card moves again before it's pending. An effect still follows a card that it moves itself, or that a replacement of its own event has moved, and still resolves if its own card has left play.
- `the source` isn't lost if it moved before it dealt the damage. A reaction finds it wherever it is just after the damage, even in a hand or the discard.

### The stack and costs
- Only a played card can be canceled, and not a reaction or the action of a card in play.
- A spell is on the stack while it resolves, so `cancel each spell` includes the spell itself. `each other spell` leaves it out.
- A played card that leaves the stack before its turn doesn't resolve, wherever it goes. One that's still there after it resolves goes to the discard, even if it isn't a spell, and that isn't an event.
- Costs are events: paying life is losing it, and a sacrificed card dies. A cost that's replaced still counts as paid.
- A cost in counters is legal if there were enough beforehand, even if an earlier cost then moves the card. It takes as many as are still there.

### Events
- An event that can't happen, such as a draw from an empty deck or 0 damage, is neither replaced nor reacted to.
- Each card that's drawn is its own event, and doesn't count as returning to hand.
- Damage to a player and losing life are separate events.
- Damage that a replacement changes or redirects keeps its source. Damage that it makes from another kind of event comes from its own card.

### Counters
- When one effect causes several events, each one's description goes by the counters that the earlier ones left. So one shield counter stops only the first of two draws.
- Counters' names are sorted by their characters' codes, so `+1/+1` comes before `age`, and an accented letter after `z`.

### Which cards count as in play
Rule 8 covers the cards that a replacement takes into or out of play.
- A reaction or a replacement about what happens to `this` works wherever the card is.
- All that one effect between semicolons does happens at once. A card reacts to it if it was in play just before or just after.
- For a replacement's effects, a card that it doesn't take into or out of play counts as it does for the event that was replaced. So when `destroy each creature` is turned into exile, a creature reacts to another's exile, and still finds its own card, in exile, however they're listed.
- A replacement works from when its card enters play until it leaves. But for each event of an effect that acts on several cards at once, those cards count as being where they began. So cards that enter play together don't replace each other's arrival. If a replacement's effect acts on one of them too, then for that effect's events it counts as being where that effect found it.
- Where one replacement leads to another, what the second does is also part of that effect of the first. The innermost replacement that took a card into or out of play decides whether it reacts.

### Order and choices
- When several cards react at once, the active player's reactions become pending first, and then each other player's in turn, so the active player's resolve last.
- An `orders` line, plain or `always`, is used if all that it names have reacted at once. The `always orders` line that stands in when there's none has to cover at least one of the player's abilities that reacted. An ability that reacted several times counts once, and a tie goes to the earlier line. Names that didn't react are passed over.
- With no order given, a player's reactions become pending as they were triggered, and for one event as the cards are listed. So do several reactions of one ability, always.
- The player whom an event would happen to, or who owns the card that it would happen to, picks between two replacements. With no choice given, the first listed applies.
- A reaction with nothing to target is dropped, and one with a single option needs no choice. An `always aims` is passed over while its targets aren't legal.
- Plain `aims` lines go to an ability's reactions in turn, even to one with a single option, and come before any `always aims`. So if an earlier reaction went without one, the line to add says `always`.
- A choice without `always` that never comes up in its chain is a mistake.

### Limits and repeats
- A replacement that has already applied to an event is only ruled unable to apply again, even if that was its last use. One that had no uses left is ruled to have reached its limit for each form of the event that it fits.
- A position that has come back with more effects pending isn't flagged again as those resolve, unless it has gained counters. That holds even if they're responded to. Once they've resolved, a response that brings it back is flagged.

### Lethal damage, losing and stopping
- After each move and each resolved effect, a player with no life loses, then cards with lethal damage die together, and then reactions become pending.
- Lethal damage is cleared, with no ruling, before a replacement can save the card, so there's none left for the replacement to heal.
- Lethal damage is checked again until there's none, before any reaction or response. So `if this would die: deal 1 damage to this instead` is endless at health 1, even beside a card that would exile it for taking damage.
- The rulings stop at the first loss, even in a game of three. An empty deck doesn't lose the game.
- A number that outgrows 64 bits leaves the chain undecided.
