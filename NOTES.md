# Notes

## Open questions
SPEC.md doesn't give the game's own rules, so these were decided here. The designer should confirm them.

- **Whose reaction goes first when several cards react at once?** The active player's become pending first, and then each other player's in turn, so the active player's resolve last. Each player may order their own.
- **Who picks between two replacements?** The player whom the event would happen to, or who owns the card that it would happen to.
- **Is what a replacement makes still "the same event"?** Yes, so that replacement can't apply to any of it. Others can.
- **What if only some targets are still legal?** The effect skips the others. It does nothing at all only if none is left.
- **Does a position repeat if only life totals differ, or if older effects pile up underneath?** Yes, since those are the loops that a designer most needs to hear of.
- **Is damage to a player also "losing life"?** No, they're separate events. Paying life is losing it.
- **Does a game of three go on after one player loses?** No, the rulings stop at the first loss.
- **Do cards see a replacement's effects one after another?** No. A card reacts to all of them if it was in play just before or just after the effect that was replaced. So after `destroy each creature; gain 1 life instead`, a creature that died still reacts to the life, which it wouldn't if an action said the same.
- **Does `when a creature is exiled` mean only from play?** No. An event's description fits a card wherever it comes from, such as the discard. The same goes for returning to hand or deck, and for replacements.
- **Can a reaction break a loop of replaced deaths?** No. Lethal damage is checked again until there's none, before any reaction or response. So `if this would die: deal 1 damage to this instead` is endless at health 1, even beside a card that would exile it for taking damage.
- **Does `always orders A, B, C` apply when only A and B react?** No. An `orders` line is only used if all that it names have reacted, and otherwise the ruling says that no order was given.
- **May a spell target itself while it's in hand?** Yes, since targets are chosen before it's played. It has moved by the time that it resolves, so that target is skipped.
- **Is `the source` lost if it moved before it dealt the damage?** No. A reaction finds it wherever it is just after the damage, even in a hand or the discard.

## Rules that must always hold
1. Pending effects resolve from newest to oldest.
2. A replacement applies at most once to any one event.
3. A replaced event never triggers reactions in its original form. Each reaction is to an event that happened.
4. Targets are checked again when an effect resolves, and it skips any that's no longer legal.
5. Every card is in exactly one place at all times. It's on the stack exactly while its cost is being paid, or the effect of playing it is pending or resolving.
6. A chain that repeats a position is flagged, and a chain that would end is never called endless.

## Other rules
- A card never changes owner. When it moves, it's untapped and healed, and goes to the bottom of its pile.
- A pending effect loses track of a card that moves, even if it comes back. So does a reaction, if its event's card moves again before it's pending. An effect still follows a card that it moves itself, and still resolves if its own card has left play.
- Targets are checked once, as the effect begins to resolve. Two targets of one effect may be the same.
- After `target` or `each`, a description means cards in play, except that `spell` and `cancel` look on the stack, and `discard` looks in hands. Only a played card can be canceled, and not a reaction or the action of a card in play.
- An ability may only name a kind that some card has, which catches misspellings.
- A reaction or a replacement about what happens to `this` works wherever the card is.
- All that one effect between semicolons does happens at once. A card reacts to it if it was in play just before or just after.
- A replacement stops working as soon as its card leaves play, unless that card is one of those being acted on at once. Cards that enter play together don't replace each other's arrival.
- An event that can't happen, such as a draw from an empty deck or 0 damage, is neither replaced nor reacted to. An empty deck doesn't lose the game.
- Each card that's drawn is its own event, and doesn't count as returning to hand. A spell's going to the discard after it resolves isn't an event.
- Damage that a replacement changes or redirects keeps its source. Damage that it makes from another kind of event comes from its own card.
- A played card that leaves the stack before its turn doesn't resolve, wherever it goes. One that's still there after it resolves is discarded, even if it isn't a spell.
- Costs are events. One that's replaced still counts as paid. A sacrificed card dies.
- After each move and each resolved effect, a player with no life loses, then cards with lethal damage die together, and then reactions become pending. A card that's saved from lethal damage is healed.
- With no order given, a player's reactions become pending as they were triggered, and for one event as the cards are listed. So do several reactions of one ability, always. With no choice given, the first listed replacement applies.
- A reaction with nothing to target is dropped, and one with a single option needs no choice. An `always aims` is passed over while its targets aren't legal.
- Plain `aims` lines go to an ability's reactions in turn, even to one with a single option, and come before any `always aims`. So if an earlier reaction went without one, the line to add says `always`.
- A choice without `always` that never comes up in its chain is a mistake.
- A number that outgrows 64 bits leaves the chain undecided.
