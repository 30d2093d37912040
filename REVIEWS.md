# Reviews

## 2027-01-08, after limits were added
Two bugs. Neither is in the limits.

### Bugs
**1. A card that a replacement has just put into play can't use its own replacements yet.**
```
card Gate (relic)
  if a creature would enter play: return it to play; deal 2 damage to each player instead
card Guardian (creature, health 5)
  if you would take damage: nothing happens instead
player Ana (life 2)
  hand: Guardian
player Ben (life 20)
  play: Gate
choices
  Ana plays Guardian
```
- **Right answer:** Guardian stops the damage to Ana, who stays at 2 life. It's in play by then, and README.md says that a card's abilities work there, and that effects do the same in a replacement as in an action. The exception in NOTES.md, for cards that enter together, is only about their arrival.
- **What it did:** `Guardian enters play.`, then `Ana takes 2 damage (life 0).`, and Ana loses. It exits with 0, and no ruling says why Guardian didn't apply.
- **Compare:** Guardian does save Ana if Gate says `each player or creature`. It also does after a spell's `return each creature in hand to play; deal 2 damage to each player`. See also the first question below.

**2. `from an opponent` is accepted, and then never fits any damage.**
```
card Ward (relic)
  if you would take damage from an opponent: nothing happens instead
card Bolt (spell)
  action: deal 3 damage to target player
player Ana (life 20)
  hand: Bolt
player Ben (life 3)
  play: Ward
choices
  Ana plays Bolt targeting Ben
```
- **Right answer:** either Ward stops the damage from Ana's Bolt, or the card is a mistake in the file, as with other events that "can never happen". README.md lists `opponent` as a description, and doesn't say that only a card can follow `from`.
- **What it did:** `Ben takes 3 damage (life 0).`, and Ben loses. It exits with 0, and no ruling mentions Ward. Checked by itself, the card gets `Read 1 card with no mistakes.`
- **Compare:** the same goes for `from a player`, and for `when you take damage from an opponent`. `from an enemy card` works.

### For the owner to decide
1. **Should a card's replacements outlast it, when it's the only card being acted on?** Take `if a creature would die: exile it; deal 2 damage to its owner instead`, and destroy the Guardian above. It's exiled, and then stops that damage from exile. After a spell's `exile target creature; deal 2 damage to its owner`, it doesn't. NOTES.md can be read to allow this ("one of those being acted on at once"), but it's the mirror of bug 1.
2. **Who picks which of several events gets a limited replacement?** With `if a friendly creature would die (once each chain): nothing happens instead`, `destroy each creature` spares Bear from `play: Angel, Bear, Dragon`, and Dragon if those two are swapped. No choice can pick the other, and no ruling says that the listing decided it.
3. **Should the listing matter when a replacement moves the other cards in one effect?** Give Shepherd `if this would die: return each other friendly creature to hand; exile this instead`. After `destroy each creature`, Bear is in hand if it was listed after Shepherd, and dead if it was listed before.
4. **Should an unplayed card hide a combination?** Use the examples' Well and Key for endless mana, and it's flagged, with exit code 1. Put a spell with `remove 2 mana counters from target player` in the other player's deck, and the same choices get no flag or warning, and exit code 0. That follows the rule for steering counters, but README.md only warns of `UNDECIDED`, which a combination over several chains never gets.
5. **Is `UNDECIDED` enough for a plain loop?** A Phoenix that dies and returns for ever is never flagged if each death also adds a shield counter that some card asks about. Nor, at the default `--max-rulings`, is a loop that also sets off an ability with `(2000 times each chain)`. README.md gives both limits.

### What was tried
- The 24 given cases, which all match.
- 30,000 random games from a new generator, with limits, counters, responses and two chains, adding each line that the command asked for. None crashed, lost a card, went over a limit or stopped an ability that had uses left, and about 5,000 reached a limit. No added line changed an earlier ruling. The 341 that were called endless were still going after 6,000 rulings in a build that doesn't stop for loops.
- By hand: limits with lethal damage, with loops and across chains; bad limits, and limits on actions; replacements that move cards; and names with quotes, accents and the language's own words.
- Files that are empty, given twice, piped in, not UTF-8 or have CRLF line ends, the command's own output as input, and a full disk.
- 1,000 limited reactions, 1,000 nested replacements and the largest limit. Each took under a second.
