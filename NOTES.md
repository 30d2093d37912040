# Notes

## Open questions
SPEC.md doesn't give the game's own rules, so these were decided here. The designer should confirm them.

- **Whose reaction goes first when several cards react at once?** The active player's become pending first, and then each other player's in turn, so the active player's resolve last. Each player may order their own.
- **Who picks between two replacements?** The player whom the event would happen to, or who owns the card that it would happen to.
- **Is what a replacement makes still "the same event"?** Yes, so that replacement can't apply to any of it. Others can.
- **What if only some targets are still legal?** The effect skips the others. It does nothing at all only if none is left.
- **Does a position repeat if only life totals differ, or if older effects pile up underneath?** Yes, since those are the loops that a designer most needs to hear of.

## Rules that must always hold
1. Pending effects resolve from newest to oldest.
2. A replacement applies at most once to any one event.
3. A replaced event never triggers reactions in its original form.
4. Targets are checked again when an effect resolves, and an effect never touches one that's no longer legal.
5. Every card is in exactly one place at all times.
6. A chain that repeats a position is flagged, and a chain that would end is never called endless.
