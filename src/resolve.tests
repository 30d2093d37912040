import ./samples { expect_rulings }

const designs = """
  card Bear (creature, health 2)
  card Gift (spell)
    action: gain 5 life
  card Pact (spell)
    action (pay 1 life): gain 5 life
  card Gate
    if a creature would enter play: nothing happens instead
  card Censor
    if a player would lose life: exile each spell instead
  card Snare
    action: cancel target card
    action: exile target card on the stack
    action: return target card on the stack to hand
    action: return target card on the stack to deck
    action: return target card on the stack to play
  card Boomerang (spell)
    action: return this to hand; gain 5 life
  """

fn duel(ana: Str, ben: Str, moves: [Str]) -> Text { samples.duel(designs, ana, ben, moves) }

test "a card that's taken off the stack doesn't resolve, wherever it goes" {
  card = each("Gift", "Bear")
  (ability, zone) = each((1, "discard"), (2, "exile"), (3, "hand"), (4, "deck"))
  printed = expect_rulings(
    duel("hand: {card}", "play: Snare", [
      "Ana plays {card}",
      "Ben responds with Snare (ability {ability}) targeting {card}",
    ]),
    ["Nothing is left pending", "Ana (life 3)\n    {zone}: {card}\n  Ben"],
  )
  expect not printed.contains("#1 {card} resolves")
}

test "a creature that's put into play from the stack only enters once" {
  printed = expect_rulings(
    duel("hand: Bear", "play: Snare", [
      "Ana plays Bear",
      "Ben responds with Snare (ability 5) targeting Bear",
    ]),
    ["Bear enters play", "play: Bear"],
  )
  expect not printed.contains("#1 Bear resolves")
}

test "a spell that's returned to hand and played again resolves once" {
  _ = expect_rulings(
    duel("hand: Bear, Gift", "play: Snare", [
      "Ana plays Bear",
      "Ana responds with Gift",
      "Ben responds with Snare (ability 3) targeting Gift",
      "Ana responds to Bear with Gift",
    ]),
    ["Gift returns to hand", "#4 Gift resolves, as the newest of 2", "Ana (life 8)"],
  )
}

test "a creature whose arrival is replaced by nothing is discarded" {
  _ = expect_rulings(duel("hand: Bear", "play: Gate", ["Ana plays Bear"]), [
    "Gate replaces",
    "Bear goes to the discard",
    "Ana (life 3)\n    discard: Bear\n  Ben",
  ])
}

test "a spell that leaves the stack while its cost is paid never becomes pending" {
  printed = expect_rulings(duel("hand: Pact", "play: Censor", ["Ana plays Pact"]), [
    "Pact is exiled",
    "Ana (life 3)\n    exile: Pact\n  Ben",
  ])
  expect not printed.contains("#1")
}

test "a spell that moves itself finishes resolving, and isn't discarded" {
  _ = expect_rulings(duel("hand: Boomerang", "hand:", ["Ana plays Boomerang"]), [
    "Ana (life 8)\n    hand: Boomerang\n  Ben",
  ])
}

test "a spell that cancels each spell cancels itself too, and finishes resolving" {
  hush = "card Hush (spell)\n  action: cancel each spell; gain 1 life"
  _ = expect_rulings(samples.duel(hush, "hand: Hush", "hand:", ["Ana plays Hush"]), [
    "Hush is canceled", "Ana gains 1 life",
  ])
}

test "an effect follows a card that a replacement of its own event has moved" {
  cards = """
    card Imp (creature, health 2)
      if this would take damage: return this to hand instead
    card Wand
      action: deal 1 damage to target creature; exile it
    """
  text = samples.duel(cards, "play: Wand", "play: Imp", ["Ana uses Wand targeting Imp"])
  _ = expect_rulings(text, ["Imp returns to hand", "Imp is exiled"])
}
