import ./samples { duel, expect_rulings, outcome_of }

// Ana uses a Wand with these abilities, beside a Leech that watches her gain life.
fn wand_game(abilities: [Str], creatures: Str = "Leech, Bear") -> Text {
  designs = """
    card Leech (creature, leech)
      when you gain life: return this to hand
    card Bear (creature, bear)
    card Wand
      {abilities.join("\n  ")}
    """
  duel(designs, "play: Wand, {creatures}", "hand:", ["Ana uses Wand"])
}

// The amount of each event that was reacted to.
fn amounts_seen(text: Str) -> List<Int> {
  rulings = outcome_of(text).game.journal.rulings
  rulings.filter_map(ruling => if ruling is :reacts(_, event) { event.amount } else { none })
}

const blink = "gain 1 life; exile each leech; gain 2 life; return each leech in exile to play"

test "a card that a replacement takes out and brings back misses what happens in between" {
  text = wand_game(["action: tap this", "if this would be tapped: {blink}; gain 3 life instead"])
  expect amounts_seen(text) == [1, 3]
}

test "a card that the replacement doesn't move counts as for the replaced event" {
  text = wand_game(
    ["action: destroy each creature", "if a bear would die: gain 1 life; gain 2 life instead"],
    each("Leech, Bear", "Bear, Leech"),
  )
  expect amounts_seen(text) == [1, 2]
  _ = expect_rulings(text, ["Leech returns to hand"])
}

test "what a second replacement does is part of that effect of the first" {
  text = wand_game([
    "action: tap this",
    "if this would be tapped: gain 1 life; destroy each bear; gain 4 life instead",
    "if a bear would die: gain 2 life; exile each leech; gain 3 life instead",
  ])
  expect amounts_seen(text) == [1, 2]
}

test "the first replacement decides for a card that the second takes neither in nor out" {
  text = wand_game(
    [
      "action: tap this",
      "if this would be tapped: destroy each creature; gain 2 life instead",
      "if a bear would die: exile each leech in discard; gain 1 life instead",
    ],
    each("Leech, Bear", "Bear, Leech"),
  )
  expect amounts_seen(text) == [1]
}

test "a reaction to a second replacement loses a card that the first goes on to move" {
  text = wand_game([
    "action: tap this",
    "if this would be tapped: destroy each bear; exile each leech instead",
    "if a bear would die: gain 1 life instead",
  ])
  _ = expect_rulings(text, ["Leech reacts", "its own card has moved", "exile: Leech"])
}

test "a reaction loses track of a card that a later effect draws" {
  text = wand_game([
    "action: tap this",
    "if this would be tapped: return each creature to deck; draw 2 cards instead",
  ]).replace("when you gain life: return this to hand", "when a bear leaves play: exile this")
  _ = expect_rulings(text, ["Ana draws Leech", "Leech reacts", "its own card has moved"])
}

test "a reaction loses the source if a later effect moves it, but not if an earlier one did" {
  (effects, ruling) = each(
    ("deal 1 damage to you; exile this", "the source has moved"),
    ("exile this; deal 1 damage to you", "Wand returns to hand"),
  )
  designs = """
    card Wand
      action: tap this
      if this would be tapped: {effects} instead
    card Avenger
      when you take damage: return the source to hand
    """
  _ = expect_rulings(duel(designs, "play: Wand, Avenger", "hand:", ["Ana uses Wand"]), [ruling])
}

test "a card that a replacement has taken out of play still reacts to what happens to it" {
  text = wand_game([
    "action: tap this",
    "if this would be tapped: destroy this; exile this instead",
    "when this is exiled: lose 1 life",
  ])
  _ = expect_rulings(text, ["reacts because Wand is exiled", "Ana loses 1 life"])
}

test "each application of a replacement is its own replacement" {
  text = wand_game(
    ["action: destroy each creature", "if a creature would die: exile it instead"],
    each("Leech, Bear", "Bear, Leech"),
  ).replace("when you gain life", "when a bear is exiled")
  _ = expect_rulings(text, ["Leech reacts because Bear is exiled", "Leech returns to hand"])
}
