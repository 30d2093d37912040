# Card Effects in Order

`rulings` is a command for the designer of a card game, whose playtesters argue about what happens when cards set each other off. You write down your cards, where they are and what the players choose to do. It plays that out, prints a ruling for each step, and flags combinations that loop.

## Three words
- An effect is **pending** when it's waiting to be carried out, because a card was played, was used or has reacted. Players can respond while it waits. Pending effects are carried out, or *resolve*, from newest to oldest. A played card waits on *the stack* until its effect has resolved.
- A **chain** begins when a player plays or uses a card while nothing is pending. It takes in all the responses and reactions that follow, and ends when nothing is pending again.
- A **position** is how the game stands at one moment: where each card is, what state it's in, and which effect is about to resolve. A position that comes back is the sign of a loop.

## An example
A situation lists the cards, the players with their piles, and the players' choices. This one is examples/first-game.txt:

```
# Two cards react to one death. Does the Phoenix come back?
card Phoenix (creature, health 1)
  when this dies: return this to play
card Carrion Crow (creature, health 1)
  when another creature dies: you may exile it
card Bolt (spell)
  action: deal 3 damage to target creature or player

player Ana (life 20)
  play: Phoenix
  hand: Bolt
player Ben (life 20)
  play: Carrion Crow

choices
  Ana plays Bolt targeting Phoenix
  Ben accepts Carrion Crow
```

With Stet installed, build the command and run it from the top of this project:

    stet build -o tmp/rulings
    tmp/rulings examples/first-game.txt

It prints its rulings, and then the table as it ends up:

```
Chain 1
  1. Ana plays Bolt.
     Bolt goes from hand to the stack.
     #1 Bolt is pending, targeting Phoenix.
  2. #1 Bolt resolves.
     Phoenix is still a legal target.
     Phoenix takes 3 damage (damage 3, health 1).
     Bolt goes to the discard.
  3. The damage on Phoenix is lethal.
     Phoenix dies.
  4. There are 2 reactions at once. They become pending in turn order, so Ana's resolve last.
     Phoenix reacts because Phoenix dies.
     #2 Phoenix is pending.
     Carrion Crow reacts because Phoenix dies.
     #3 Carrion Crow is pending.
  5. #3 Carrion Crow resolves, as the newest of 2 pending effects.
     Ben accepts.
     Phoenix is exiled.
  6. #2 Phoenix resolves.
     One part is skipped: its own card has moved.

Nothing is left pending.

Table
  Ana (life 20)
    discard: Bolt
    exile: Phoenix
  Ben (life 20)
    play: Carrion Crow
```

The Crow's reaction is the newer one, so it resolves first, and the Phoenix doesn't come back.

A situation can be in one file or several, and a file of cards by itself is just checked. The other situations in examples/ take their cards from cards.txt, so run them like this:

    tmp/rulings examples/cards.txt examples/loops.txt

In these files, case doesn't matter, and `#` begins a comment. Put a name in "quotes" if it has punctuation, or a word such as `with` or `at` that a choice would misread.

## Cards
A card's heading gives its kinds, which are yours to invent, and its health if it can take damage. A `spell` does its action and is discarded. Any other card enters play, and its abilities work there. Each indented line is one ability, with `;` between its effects.

| Ability | Write |
|-|-|
| Action | `action: EFFECTS`, or with costs, `action (tap this, pay 2 life, sacrifice a creature, remove 2 charge counters from this): EFFECTS` |
| Reaction | `when a creature dies: EFFECTS`, or to make it optional, `when a creature dies: you may EFFECTS` |
| Replacement | `if a creature would die: EFFECTS instead`, or `if a creature would die: nothing happens instead` |

| Part | Words |
|-|-|
| Events | `takes damage` (which may go on `from a spell`), `is healed`, `gains life`, `loses life`, `gets charge counters`, `loses charge counters`, `draws a card`, `is tapped`, `is untapped`, `is played`, `is canceled`, `dies`, `is discarded`, `is exiled`, `enters play`, `leaves play`, `returns to hand`, `returns to deck`. After `would`, write `take damage`, `be healed` and so on. Playing can't be replaced. Only cards deal damage, so `you`, `opponent` or `player` after `from` is a mistake. Write `from an enemy card` or `from a friendly card`. |
| Effects | `deal N damage to WHO`, `heal N damage from WHO`, `WHO gains N life`, `WHO loses N life`, `WHO draws N cards`, `put N charge counters on WHO`, `remove N charge counters from WHO`, `tap WHO`, `untap WHO`, `cancel WHO`, `destroy WHO`, `discard WHO`, `exile WHO`, `return WHO to play` (or `hand` or `deck`). `gain 1 life`, `lose 1 life` and `draw a card` mean you. |
| WHO | `this`, `you`, `target …` or `each …`. A list such as `you or a creature` is a mistake without `target` or `each` before it. `it` and `its owner` mean the latest target, or else what the event happens to. `that card` or `that player` always means what the event happens to, and is refused if that can't be a card, or a player. `the source` is what deals the event's damage. |
| Descriptions | `this`, `you`, `opponent`, `player`, `card` or a kind, joined by `or`. Before them can come `other` or `another`, `friendly` or `enemy`, and `tapped` or `untapped`, which go with the whole list but don't narrow `this`, `you` or `opponent`. After `target` or `each`, they can end with `in hand`, `in deck`, `in discard`, `in exile` or `on the stack`. Last can come `with 2 charge counters`, which means at least 2, or `with no charge counters`. That narrows the whole list, including `this`, `you` and `opponent`. |
| N | A number, `that much`, `twice that much`, `half that much` (rounded down), `that much plus 1` or `that much minus 1`, which stops at 0. |

### Counters
Players and cards in play can have counters, whose name is one word, such as `charge` or `+1/+1`. It always has to be given, so `a`, `an`, `any`, `no` or a plain number in its place is a mistake. `counter` and `counters` are read alike, and `a` or `an` means 1.
- A card that moves loses them all, which isn't an event.
- Putting or removing them is one event for each card or player. Removing takes no more than there are, and that's the event's amount. The event can't happen if that's 0, or to a card that isn't in play.
- A cost removes them `from this` or `from you`. There have to be enough beforehand for all the costs together, or nothing is paid.
- An event's description, including its source, goes by the counters just before that event. So `when this with no ash counters dies: return this to play; put an ash counter on this` returns a card once.

### Limits
A reaction or a replacement may have `(once each chain)` or `(3 times each chain)` just before its colon, as in `if you would take damage (once each chain): nothing happens instead`. A number below 1, or a limit on an action, is a mistake.
- Each ability of each copy counts its own uses, and every chain starts afresh. Neither a response nor the card's moving gives a use back.
- A reaction is used when it becomes pending, even if it's later declined or loses its targets. One that's dropped for having nothing to target isn't used.
- With no uses left, a reaction is still counted, ordered and ruled to react. The next ruling is `Crow has reached its limit for this chain.` It looks for no target, takes no `aims` line and doesn't become pending.
- A replacement is used each time that it applies. With no uses left it isn't on offer, and gets that same ruling wherever it otherwise would have been.

## The table
List the players in turn order, beginning with the active one. Below each go any of `play:`, `hand:`, `deck:` (top card first), `discard:` and `exile:`. A card in play can be `Bear (tapped, damage 1, 2 growth counters)`, and a player `player Ana (life 20, 3 mana counters)`. A count is at least 1, and each name is given once. Copies of a card are numbered as they're listed, so choices say `Bear 1` and `Bear 2`.

## Choices
`plays` or `uses` begins a chain, and the lines after it belong to that chain. Where a card has several abilities, `Salve (ability 2)` names one.

| Write | To |
|-|-|
| `Ana plays Bolt targeting Bear` | play a card from hand. Commas separate targets, and the card can't be one of them. |
| `Ana uses Altar sacrificing Bear targeting Ben` | use the action of a card in play. |
| `Ben responds with Blink targeting Bear` | play or use a card before anything more resolves. |
| `Ben responds to Phoenix with Bolt targeting Ana` | wait until an effect of Phoenix is the newest, and respond then. |
| `Ben aims Mourner at Ana` | give a reaction its targets. |
| `Ben accepts Carrion Crow`, or `declines` | answer a `you may`. |
| `Ben orders Carrion Crow, Mourner` | say which of his simultaneous reactions resolve first. |
| `Ben applies Buckler` | pick the next replacement, when several could apply. |

Responses are made in the order that they're written. The last four wait until their question comes up, and are used once, or all through the chain if you write `Ben always aims …`. If no `orders` line has all its names reacting, the `always orders` line that covers the most is used. If a target or a `you may` needs an answer, the command stops and shows the line to add. If no order is given, it picks one and says so.

## Repeats
A position repeats when every card is as it was, and the same effect is about to resolve or nothing is pending. Life totals may differ, and more effects may have piled up. The position just before a response counts like any other, with the newest effect as the one that's about to resolve. If it's a repeat, it's flagged before the response's step.

Every card and player has to have the same counters too, except that they may have more, but never fewer, of a name that can't steer a chain. A name can steer one if any card on the table, in any pile, has it in a description or a `remove` effect. In a cost, only a name after `with no` counts, since more of it makes the cost impossible to pay. The name after `gets` or `loses` doesn't count.

Within a chain, each ability with a limit also has to have the same uses left. So a loop that a limit ends isn't a repeat, and one that goes on regardless is flagged once the uses have run out. When a chain has ended, all its uses are back, so a combination that works once in every chain is still flagged.

A `REPEAT` line names the latest position that's repeated, lists what has changed since, and says which of these it is:
- **Endless.** It comes back by itself and nobody is worse off for life, so the rulings stop with `LOOP`.
- **Draining.** It comes back by itself until a player loses, and is played out as far as `--max-rulings` allows.
- **Repeatable.** The players' choices brought it back, as with a combination that costs no card.

A chain whose amounts keep growing never repeats, and nor does one whose steering counters grow for ever, even if the card that asks about them is never played. It's `UNDECIDED` after 10,000 rulings, or as many as `--max-rulings` says. So is a loop that's still using up a large limit by then.

The exit code is 0 if all was settled, 1 if a repeat was flagged, 2 for a mistake in a file or a choice that's illegal or missing, 3 if a chain is undecided, and 4 if output was lost.

## What to watch for
The command gives no warning of these.
- **The listing can matter.** One effect's events are handled as the cards are listed. That decides which of them gets a limited replacement, so one that saves a creature once from `destroy each creature` saves the first. It also matters when a replacement for one card moves the others.
- **`aims` and `accepts` go in opposite orders.** One ability's simultaneous reactions take `aims` lines as they become pending, but `accepts` and `declines` as they resolve. So the first `accepts` or `declines` answers the reaction that took the last `aims`.
- **A combination that gains steering counters isn't flagged.** If it's spread over several chains, it isn't `UNDECIDED` either. That's so even if the card that makes the counters steer is never played.
- **A different cause can hide a repeat.** A reaction doesn't count as the same effect if a different card caused its event, as when Phoenix is sacrificed to Altar 1 and then to Altar 2.
- **Some abilities that can't work are accepted.** A misspelled counter's name isn't caught, nor is every event that can't happen, such as `when a spell dies`.

## What's proved, and what's tested
These rules are **proved**, so they hold for any cards and choices, as the command has read them:
- The effect that resolves is always the newest one that's pending.
- No replacement applies twice to one event, or to what it turned that event into.
- A card only reacts to an event that was ruled to have happened. When an event is replaced, cards can only react to what happened instead.
- An effect checks its targets again as it resolves, and skips any that has moved or no longer fits. If none is left, it does nothing.
- Every card is in exactly one pile. No card is made or lost, or changes its owner.
- Nobody has fewer than 0 counters, and a card that isn't in play has none. Counters change only by the amount of an event that's ruled to have happened, or because their card moves.
- No ability is used more often in one chain than its limit allows.

Those proofs rule out wrong steps, but they don't show that no step is left out. These things are **only tested**, though some of the steps within them have proofs:
- Every repeat is flagged, and a chain that would end never gets `LOOP`.
- Every reaction and replacement that's due takes its turn, in the right order, and the right cards count as being in play for it.
- Each effect does what its words say, and costs, lethal damage and losing follow the rules.
- Legal choices are accepted, and each is used at the right time.
- The files are read as you meant them, and the rulings are worded correctly.

Besides worked examples, the tests play 5,000 random games, and compare each with a second, simpler referee (src/model.tests). Both referees follow this page and NOTES.md, so they'd share a mistake in the rules themselves.

NOTES.md has the rules that must always hold, the smaller rules, and any question that is still open.
