# Reviews
All that these two reviews found has since been settled. Each point was fixed, or is a warning in README.md or a rule in NOTES.md.

## 2027-01-08, after limits were added
Two bugs. Neither is in the limits.

### Bugs
**1. A card that a replacement has just put into play can't use its own replacements yet.**
```
card Gate (relic)
  if a creature would enter play: return it to play; deal 2 damage to each player instead
card Guardian (creature, health 5)
  if you would take damage: nothing happens instead
player Ana (life 2)
  hand: Guardian
player Ben (life 20)
  play: Gate
choices
  Ana plays Guardian
```
- **Right answer:** Guardian stops the damage to Ana, who stays at 2 life. It's in play by then, and README.md says that a card's abilities work there, and that effects do the same in a replacement as in an action. The exception in NOTES.md, for cards that enter together, is only about their arrival.
- **What it did:** `Guardian enters play.`, then `Ana takes 2 damage (life 0).`, and Ana loses. It exits with 0, and no ruling says why Guardian didn't apply.
- **Compare:** Guardian does save Ana if Gate says `each player or creature`. It also does after a spell's `return each creature in hand to play; deal 2 damage to each player`. See also the first question below.

**2. `from an opponent` is accepted, and then never fits any damage.**
```
card Ward (relic)
  if you would take damage from an opponent: nothing happens instead
card Bolt (spell)
  action: deal 3 damage to target player
player Ana (life 20)
  hand: Bolt
player Ben (life 3)
  play: Ward
choices
  Ana plays Bolt targeting Ben
```
- **Right answer:** either Ward stops the damage from Ana's Bolt, or the card is a mistake in the file, as with other events that "can never happen". README.md lists `opponent` as a description, and doesn't say that only a card can follow `from`.
- **What it did:** `Ben takes 3 damage (life 0).`, and Ben loses. It exits with 0, and no ruling mentions Ward. Checked by itself, the card gets `Read 1 card with no mistakes.`
- **Compare:** the same goes for `from a player`, and for `when you take damage from an opponent`. `from an enemy card` works.

### For the owner to decide
1. **Should a card's replacements outlast it, when it's the only card being acted on?** Take `if a creature would die: exile it; deal 2 damage to its owner instead`, and destroy the Guardian above. It's exiled, and then stops that damage from exile. After a spell's `exile target creature; deal 2 damage to its owner`, it doesn't. NOTES.md can be read to allow this ("one of those being acted on at once"), but it's the mirror of bug 1.
2. **Who picks which of several events gets a limited replacement?** With `if a friendly creature would die (once each chain): nothing happens instead`, `destroy each creature` spares Bear from `play: Angel, Bear, Dragon`, and Dragon if those two are swapped. No choice can pick the other, and no ruling says that the listing decided it.
3. **Should the listing matter when a replacement moves the other cards in one effect?** Give Shepherd `if this would die: return each other friendly creature to hand; exile this instead`. After `destroy each creature`, Bear is in hand if it was listed after Shepherd, and dead if it was listed before.
4. **Should an unplayed card hide a combination?** Use the examples' Well and Key for endless mana, and it's flagged, with exit code 1. Put a spell with `remove 2 mana counters from target player` in the other player's deck, and the same choices get no flag or warning, and exit code 0. That follows the rule for steering counters, but README.md only warns of `UNDECIDED`, which a combination over several chains never gets.
5. **Is `UNDECIDED` enough for a plain loop?** A Phoenix that dies and returns for ever is never flagged if each death also adds a shield counter that some card asks about. Nor, at the default `--max-rulings`, is a loop that also sets off an ability with `(2000 times each chain)`. README.md gives both limits.

### What was tried
- The 24 given cases, which all match.
- 30,000 random games from a new generator, with limits, counters, responses and two chains, adding each line that the command asked for. None crashed, lost a card, went over a limit or stopped an ability that had uses left, and about 5,000 reached a limit. No added line changed an earlier ruling. The 341 that were called endless were still going after 6,000 rulings in a build that doesn't stop for loops.
- By hand: limits with lethal damage, with loops and across chains; bad limits, and limits on actions; replacements that move cards; and names with quotes, accents and the language's own words.
- Files that are empty, given twice, piped in, not UTF-8 or have CRLF line ends, the command's own output as input, and a full disk.
- 1,000 limited reactions, 1,000 nested replacements and the largest limit. Each took under a second.

## 2027-01-08, a second look at the same code
Four more bugs: two repeats that aren't flagged, and two misread cards. The two bugs above are still open.

### Bugs
**1. A combination that's played in response isn't flagged.** With examples/cards.txt:
```
player Ana (life 20)
  play: Altar, Phoenix
player Ben (life 20)
  hand: Bolt
choices
  Ben plays Bolt targeting Ana
  Ana responds with Altar sacrificing Phoenix targeting Ben
```
- **Right answer:** a `REPEAT` of the position before step 2, with 1 less life for Ben, and exit code 1. Before step 2 and again before step 6, Bolt is next to resolve and every card is the same. That's README.md's repeatable "combination that costs no card", and rule 6 in NOTES.md says that it's flagged.
- **What it did:** no `REPEAT`, and exit code 0.
- **Compare:** with `Ana uses Altar …` as the last line, one go is flagged. So is a second go that's written `Ana responds to Bolt with Altar …`.
- **More goes don't always help.** Swap Phoenix for a creature with `if this would die: nothing happens instead`, and give Ben 3 life. Ana uses Altar on him, and then twice `responds with` it. The same effect piles up on the same cards and Ben loses, with no flag and exit code 0. As three chains, it exits with 1.

**2. `you or …` in an effect is read as `each`.**
```
card Pact (spell)
  action: deal 2 damage to you or a creature
card Bear (creature, health 2)
player Ana (life 2)
  hand: Pact
  play: Bear
player Ben (life 20)
  play: Bear
choices
  Ana plays Pact
```
- **Right answer:** a mistake in the file. README.md's WHO is `this`, `you`, `target …` or `each …`, and this is none of them. Nobody would read it as "you and every creature".
- **What it did:** Ana and both Bears take 2 damage, and Ana loses. It exits with 0.
- **Compare:** `this or a creature` and `a creature or you` are refused. `you or an opponent gains 2 life` and `put a shield counter on you or a creature` are accepted.

**3. `would get a counter` is accepted, and then doesn't fit a counter.**
```
card Seal (relic)
  if a creature would get a counter: nothing happens instead
card Bear (creature, health 2)
card Hex (spell)
  action: put a doom counter on target creature; destroy each creature with a doom counter
player Ana (life 20)
  hand: Hex
player Ben (life 20)
  play: Seal, Bear
choices
  Ana plays Hex targeting Bear
```
- **Right answer:** either Seal stops the counter, or the card is a mistake because it gives no name. README.md says of counters that "`a` or `an` means 1", so `a` isn't a name.
- **What it did:** Bear gets the counter and dies. It exits with 0, and no ruling mentions Seal.
- **Compare:** `would get doom counters` works. `put a counter on this` and `when this gets a doom counter` are refused. `when this gets a counter` and `when this loses 2 counters` are read "with no mistakes".

**4. A repeat is missed if a different copy caused the same event.** With examples/cards.txt:
```
player Ana (life 20)
  play: Altar, Altar, Phoenix
player Ben (life 2)
choices
  Ana uses Altar 1 sacrificing Phoenix targeting Ben
  Ana responds to Altar 1 with Altar 2 sacrificing Phoenix targeting Ben
```
- **Right answer:** a `REPEAT` of the position before step 3, with 1 more pending effect, and exit code 1. Both times Phoenix's reaction to its own death is about to resolve, and every card is the same. No ability can ask what caused a death.
- **What it did:** Ben loses, with no `REPEAT` and exit code 0.
- **Compare:** responding with `Altar 1` gets just that flag.

### For the owner to decide
1. **Should `accepts` and `declines` go with the `aims` line before them?** Sniper has `when a creature dies: you may deal 5 damage to target player`, and two creatures die at once. Ana writes `aims Sniper at Ben`, `accepts Sniper`, `aims Sniper at Ana`, `declines Sniper`. She shoots herself, since aims are used as reactions become pending, and answers as they resolve, in the opposite order. That follows README.md, which doesn't warn of it.
2. **Should being saved from lethal damage heal a card before its replacement does?** Bolt a Troll of health 3 that has `if this would die: heal 1 damage from this instead`. The ruling is `Troll would be healed, but that comes to nothing.`, and `when a creature is healed` doesn't react, yet all 3 damage is gone. NOTES.md says that it's healed, but no ruling does. If a damaged Troll is destroyed instead, it heals 1 and the reaction fires.
3. **Should an effect follow a target that a replacement has moved?** Imp has `if this would take damage: return this to hand instead`. After `deal 1 damage to target creature; exile it`, it's exiled from its owner's hand. NOTES.md says that an effect follows "a card that it moves itself", and doesn't say whether that covers this.
4. **Should `cancel each spell` cancel itself?** It does, which sets off `when a friendly spell is canceled`, and then its later effects still happen. `each other spell` is the way to leave it out.
5. **Should more abilities that can't work be refused?** A misspelled kind is caught, but `with no sheild counters` isn't, though nothing gives such counters. Nor are `when a spell dies` and `when a spell enters play`.

### What was tried
The last review looked most at limits, replacements, odd files and false `LOOP`s. This one looked at repeats that are missed, at responses and answers, and at wording that's accepted but misread.
- Read all of src/ but the tests, and tried by hand the cases above and their variations.
- 60,000 files made by changing words in the examples, with huge numbers and odd characters among them. About 4,700 got as far as rulings. None crashed or hung.
- Six kinds of long chain on a table with two decks of 60, at up to `--max-rulings 1000000`. The time grows in step with the rulings, and the worst took 4 seconds and 700 MB.
- 10,000 chains, and 10,000 responses in one chain. Each took under a second.
