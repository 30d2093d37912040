# Card Effects in Order

`rulings` settles what happens when cards set each other off. Give it your cards, a table position and the players' choices. It resolves the pending effects from newest to oldest, prints a ruling for each step, and flags chains that repeat a position.

    stet build -o tmp/rulings
    tmp/rulings examples/cards.txt examples/three-at-once.txt

examples/ also has `responses.txt`, `replacements.txt` and `loops.txt`. A situation can be in one file or several, and a file of cards by itself is just checked.

```
card Phoenix (creature, health 1)
  when this dies: return this to play
card Grave Seal (relic)
  if a creature would die: exile it instead
card Bolt (spell)
  action: deal 3 damage to target creature or player

player Ana (life 20)
  play: Grave Seal
  hand: Bolt
player Ben (life 20)
  play: Phoenix

choices
  Ana plays Bolt targeting Phoenix
```
That prints these rulings, and then the table as it ends up:
```
Chain 1
  1. Ana plays Bolt.
     Bolt goes from hand to the stack.
     #1 Bolt is pending, targeting Phoenix.
  2. #1 Bolt resolves.
     Phoenix is still a legal target.
     Phoenix takes 3 damage (damage 3, health 1).
     Bolt goes to the discard.
  3. The damage on Phoenix is lethal.
     Phoenix would die, but Grave Seal replaces that. Cards only react to what happens instead.
     Phoenix is exiled.
```
Case doesn't matter, and `#` begins a comment. Put a name in "quotes" if it has punctuation, or a word such as `with` or `at` that a choice would misread.

## Cards
A card's heading gives its kinds, which are yours to invent, and its health if it can take damage. A `spell` does its action and is discarded. Any other card enters play, and its abilities work there. Each indented line is one ability, with `;` between its effects.

| Ability | Write |
|-|-|
| Action | `action: EFFECTS`, or with costs, `action (tap this, pay 2 life, sacrifice a creature): EFFECTS` |
| Reaction | `when a creature dies: EFFECTS`, or to make it optional, `when a creature dies: you may EFFECTS` |
| Replacement | `if a creature would die: EFFECTS instead`, or `if a creature would die: nothing happens instead` |

| Part | Words |
|-|-|
| Events | `takes damage` (which may go on `from a spell`), `is healed`, `gains life`, `loses life`, `draws a card`, `is tapped`, `is untapped`, `is played`, `is canceled`, `dies`, `is discarded`, `is exiled`, `enters play`, `leaves play`, `returns to hand`, `returns to deck`. After `would`, write `take damage`, `be healed` and so on. Playing can't be replaced. |
| Effects | `deal N damage to WHO`, `heal N damage from WHO`, `WHO gains N life`, `WHO loses N life`, `WHO draws N cards`, `tap WHO`, `untap WHO`, `cancel WHO`, `destroy WHO`, `discard WHO`, `exile WHO`, `return WHO to play` (or `hand` or `deck`). `gain 1 life`, `lose 1 life` and `draw a card` mean you. |
| WHO | `this`, `you`, `target …` or `each …`. `it` and `its owner` mean the latest target, or else what the event happens to, which is always `that card` or `that player`. `the source` is what deals the event's damage. |
| Descriptions | `this`, `you`, `opponent`, `player`, `card` or a kind, joined by `or`. Before them can come `other` or `another`, `friendly` or `enemy`, and `tapped` or `untapped`, which go with the whole list. After `target` or `each`, they can end with `in hand`, `in deck`, `in discard`, `in exile` or `on the stack`. |
| N | A number, `that much`, `twice that much`, `half that much` (rounded down), `that much plus 1` or `that much minus 1`. |

## The table
List the players in turn order, beginning with the active one. Below each go any of `play:`, `hand:`, `deck:` (top card first), `discard:` and `exile:`. A card in play can be `Bear (tapped, damage 1)`. Copies of a card are numbered as they're listed, so choices say `Bear 1` and `Bear 2`.

## Choices
`plays` or `uses` begins a chain, and the lines after it belong to that chain. Where a card has several abilities, `Salve (ability 2)` names one.

| Write | To |
|-|-|
| `Ana plays Bolt targeting Bear` | play a card from hand. Commas separate targets. |
| `Ana uses Altar sacrificing Bear targeting Ben` | use the action of a card in play. |
| `Ben responds with Blink targeting Bear` | play or use a card before anything more resolves. |
| `Ben responds to Phoenix with Bolt targeting Ana` | wait until an effect of Phoenix is the newest, and respond then. |
| `Ben aims Mourner at Ana` | give a reaction its targets. |
| `Ben accepts Carrion Crow`, or `declines` | answer a `you may`. |
| `Ben orders Carrion Crow, Mourner` | say which of his simultaneous reactions resolve first. |
| `Ben applies Buckler` | pick the next replacement, when several could apply. |

Responses are made in the order that they're written. The last four wait until their question comes up, and are used once, or all through the chain if you write `Ben always aims …`. If a target or a `you may` needs an answer, the command stops and shows the line to add. If no order is given, it picks one and says so.

## Repeats
A position repeats when every card is as it was, and the same effect is about to resolve or nothing is pending. Life totals may differ, and more effects may have piled up. A `REPEAT` line says which of these it is:
- **Endless.** It comes back by itself and nobody is worse off for life, so the rulings stop with `LOOP`.
- **Draining.** It comes back by itself until a player loses, and is played out.
- **Repeatable.** The players' choices brought it back, as with a combination that costs no card.

A chain whose amounts keep growing never repeats. It's `UNDECIDED` after 10,000 rulings, or as many as `--max-rulings` says.

The exit code is 0 if all was settled, 1 if a repeat was flagged, 2 for a mistake in a file or a choice that's illegal or missing, 3 if a chain is undecided, and 4 if output was lost.

## What's proved, and what's tested
- **Order.** It's proved that the stack always gives up its newest effect for resolving. The order in which simultaneous reactions go onto it is only tested.
- **Replacements.** It's proved that none applies twice to an event, or to what it turned that event into, and that an event stands exactly when each replacement that was found for it has applied. Finding them is only tested.
- **Reactions.** It's proved that once an event is replaced, only the replacement's results are recorded for cards to react to. Matching reactions to those is only tested.
- **Targets.** It's proved that the check at resolution keeps exactly the targets that haven't moved and still fit their description, and that an effect's words for any other target stand for nothing. What fits a description, and that an effect with no target left does nothing, are only tested.
- **Places.** It's proved that each card is in exactly one pile, once, and that moving a card makes, loses and changes no other.
- **Only tested:** repeats, costs, reading the files and the wording of the rulings. The rulings of 500 random games are replayed against the five rules above, and their loops are checked by playing them out.

NOTES.md has the smaller rules, and the questions that SPEC.md left open.
