import server/scenarios
import ./commands { expect_report }
import ./samples { duel, expect_rulings, outcome_of }

// Ana uses a Wand with these abilities, beside some creatures. A Leech watches her gain life, and a
// Miser stops her gaining it.
fn wand_game(abilities: [Str], creatures: Str = "Leech, Bear") -> Text {
  designs = """
    card Leech (creature, leech)
      when you gain life: return this to hand
    card Miser (creature, miser)
      if you would gain life: nothing happens instead
    card Bear (creature, bear)
    card Wand
      {abilities.join("\n  ")}
    """
  duel(designs, "play: Wand, {creatures}", "hand:", ["Ana uses Wand"])
}

// The amount of each event that was reacted to.
fn amounts_seen(text: Str) -> List<Int> {
  rulings = outcome_of(text).game.journal.rulings
  rulings.filter_map(ruling => if ruling is :reacts(_, event) { event.amount } else { none })
}

fn amounts_gained(text: Str) -> List<Int> {
  outcome_of(text).game.journal.rulings.filter_map(ruling => {
    if ruling is :happens(event, _) and event.verb is :gain { event.amount } else { none }
  })
}

const blink = "gain 1 life; exile each leech; gain 2 life; return each leech in exile to play"

test "a card that a replacement takes out and brings back misses what happens in between" {
  text = wand_game(["action: tap this", "if this would be tapped: {blink}; gain 3 life instead"])
  expect amounts_seen(text) == [1, 3]
}

test "a card that the replacement doesn't move counts as for the replaced event" {
  text = wand_game(
    ["action: destroy each creature", "if a bear would die: gain 1 life; gain 2 life instead"],
    each("Leech, Bear", "Bear, Leech"),
  )
  expect amounts_seen(text) == [1, 2]
  _ = expect_rulings(text, ["Leech returns to hand"])
}

test "what a second replacement does is part of that effect of the first" {
  text = wand_game([
    "action: tap this",
    "if this would be tapped: gain 1 life; destroy each bear; gain 4 life instead",
    "if a bear would die: gain 2 life; exile each leech; gain 3 life instead",
  ])
  expect amounts_seen(text) == [1, 2]
}

test "the first replacement decides for a card that the second takes neither in nor out" {
  text = wand_game(
    [
      "action: tap this",
      "if this would be tapped: destroy each creature; gain 2 life instead",
      "if a bear would die: exile each leech in discard; gain 1 life instead",
    ],
    each("Leech, Bear", "Bear, Leech"),
  )
  expect amounts_seen(text) == [1]
}

test "a reaction to a second replacement loses a card that the first goes on to move" {
  text = wand_game([
    "action: tap this",
    "if this would be tapped: destroy each bear; exile each leech instead",
    "if a bear would die: gain 1 life instead",
  ])
  _ = expect_rulings(text, ["Leech reacts", "its own card has moved", "exile: Leech"])
}

test "a reaction loses track of a card that a later effect draws" {
  text = wand_game([
    "action: tap this",
    "if this would be tapped: return each creature to deck; draw 2 cards instead",
  ]).replace("when you gain life: return this to hand", "when a bear leaves play: exile this")
  _ = expect_rulings(text, ["Ana draws Leech", "Leech reacts", "its own card has moved"])
}

test "a reaction loses the source if a later effect moves it, but not if an earlier one did" {
  (effects, ruling) = each(
    ("deal 1 damage to you; exile this", "the source has moved"),
    ("exile this; deal 1 damage to you", "Wand returns to hand"),
  )
  designs = """
    card Wand
      action: tap this
      if this would be tapped: {effects} instead
    card Avenger
      when you take damage: return the source to hand
    """
  _ = expect_rulings(duel(designs, "play: Wand, Avenger", "hand:", ["Ana uses Wand"]), [ruling])
}

test "a card that a replacement has taken out of play still reacts to what happens to it" {
  text = wand_game([
    "action: tap this",
    "if this would be tapped: destroy this; exile this instead",
    "when this is exiled: lose 1 life",
  ])
  _ = expect_rulings(text, ["reacts because Wand is exiled", "Ana loses 1 life"])
}

test "each application of a replacement is its own replacement" {
  text = wand_game(
    ["action: destroy each creature", "if a creature would die: exile it instead"],
    each("Leech, Bear", "Bear, Leech"),
  ).replace("when you gain life", "when a bear is exiled")
  _ = expect_rulings(text, ["Leech reacts because Bear is exiled", "Leech returns to hand"])
}

test "a card that a second replacement moves stays moved for the rest of the first" {
  abilities: List<Text> = [
    "action: destroy each creature",
    "if a miser would die: gain 1 life; tap each this or bear; gain 4 life instead",
    "if this would be tapped: exile each miser; gain 2 life instead",
    "if a bear would be tapped: gain 3 life instead",
    "if a bear would die: gain 5 life instead",
  ]
  expect amounts_gained(wand_game(abilities, each("Miser, Bear", "Bear, Miser"))) == [2, 3, 4]
}

test "a card counts as where it began until this application takes it into or out of play" {
  (effects, gains) = each(
    ("exile each miser in discard", 0),
    ("return each miser in discard to play", 0),
    ("return each miser in discard to play; destroy each miser", 1),
  )
  abilities: List<Text> = [
    "action: destroy each creature",
    "if a bear would die: {effects}; gain 1 life instead",
  ]
  expect amounts_gained(wand_game(abilities, "Miser, Bear")).size == gains
}

test "a card that a replacement destroys doesn't react to its next effect" with scenarios {
  game = """
    card Leech (creature, health 1)
      when an opponent gains life: that player loses 2 life
    card Last Stand (relic)
      if you would take damage: destroy each creature; gain 1 life instead
    card Bolt (spell)
      action: deal 3 damage to target player
    player Ben (life 20)
      play: Leech
      hand: Bolt
    player Ana (life 1)
      play: Last Stand
    choices
      Ben plays Bolt targeting Ana
    """
  expected = """
    Chain 1
      1. Ben plays Bolt.
         Bolt goes from hand to the stack.
         #1 Bolt is pending, targeting Ana.
      2. #1 Bolt resolves.
         Ana is still a legal target.
         Ana would take 3 damage, but Last Stand replaces that. Cards only react to what happens instead.
         Leech dies.
         Ana gains 1 life (life 2).
         Bolt goes to the discard.

    Nothing is left pending.

    Table
      Ben (life 20)
        discard: Leech, Bolt
      Ana (life 2)
        play: Last Stand
    """
  expect_report(game, expected)
}

test "a card that a replacement brings into play only reacts from then on" with scenarios {
  game = """
    card Leech (creature, health 1)
      when an opponent gains life: that player loses that much life
    card Second Dawn (relic)
      if you would take damage: gain 1 life; return each creature in discard to play; gain 2 life instead
    card Bolt (spell)
      action: deal 3 damage to target player
    player Ben (life 20)
      hand: Bolt
      discard: Leech
    player Ana (life 10)
      play: Second Dawn
    choices
      Ben plays Bolt targeting Ana
    """
  expected = """
    Chain 1
      1. Ben plays Bolt.
         Bolt goes from hand to the stack.
         #1 Bolt is pending, targeting Ana.
      2. #1 Bolt resolves.
         Ana is still a legal target.
         Ana would take 3 damage, but Second Dawn replaces that. Cards only react to what happens instead.
         Ana gains 1 life (life 11).
         Leech enters play.
         Ana gains 2 life (life 13).
         Bolt goes to the discard.
      3. There is 1 reaction.
         Leech reacts because Ana gains 2 life.
         #2 Leech is pending.
      4. #2 Leech resolves.
         Ana loses 2 life (life 11).

    Nothing is left pending.

    Table
      Ben (life 20)
        play: Leech
        discard: Bolt
      Ana (life 11)
        play: Second Dawn
    """
  expect_report(game, expected)
}

test "creatures whose deaths are all turned into exile see each other exiled" with scenarios {
  game = """
    card Bear (creature, health 2)
    card Witness (creature, health 1)
      when another creature is exiled: each opponent loses 1 life
    card Grave Seal (relic)
      if a creature would die: exile it; gain 1 life instead
    card Ruin (spell)
      action: destroy each creature
    player Ana (life 20)
      play: Grave Seal
      hand: Ruin
    player Ben (life 20)
      play: Bear, Witness, Bear
    choices
      Ana plays Ruin
    """
  expected = """
    Chain 1
      1. Ana plays Ruin.
         Ruin goes from hand to the stack.
         #1 Ruin is pending.
      2. #1 Ruin resolves.
         Bear 1 would die, but Grave Seal replaces that. Cards only react to what happens instead.
         Bear 1 is exiled.
         Ana gains 1 life (life 21).
         Witness would die, but Grave Seal replaces that. Cards only react to what happens instead.
         Witness is exiled.
         Ana gains 1 life (life 22).
         Bear 2 would die, but Grave Seal replaces that. Cards only react to what happens instead.
         Bear 2 is exiled.
         Ana gains 1 life (life 23).
         Ruin goes to the discard.
      3. There are 2 reactions at once.
         Witness reacts because Bear 1 is exiled.
         #2 Witness is pending.
         Witness reacts because Bear 2 is exiled.
         #3 Witness is pending.
      4. #3 Witness resolves, as the newest of 2 pending effects.
         Ana loses 1 life (life 22).
      5. #2 Witness resolves.
         Ana loses 1 life (life 21).

    Nothing is left pending.

    Table
      Ana (life 21)
        play: Grave Seal
        discard: Ruin
      Ben (life 20)
        exile: Bear 1, Witness, Bear 2
    """
  expect_report(game, expected)
}

test "a reaction loses track of its own card if a replacement's later effect moves it"
    with scenarios {
  game = """
    card Sprite (creature, health 1)
      when you gain life: return this to hand
    card Last Stand (relic)
      if you would take damage: gain 1 life; destroy each creature instead
    card Bolt (spell)
      action: deal 3 damage to target player
    player Ben (life 20)
      hand: Bolt
    player Ana (life 10)
      play: Last Stand, Sprite
    choices
      Ben plays Bolt targeting Ana
    """
  expected = """
    Chain 1
      1. Ben plays Bolt.
         Bolt goes from hand to the stack.
         #1 Bolt is pending, targeting Ana.
      2. #1 Bolt resolves.
         Ana is still a legal target.
         Ana would take 3 damage, but Last Stand replaces that. Cards only react to what happens instead.
         Ana gains 1 life (life 11).
         Sprite dies.
         Bolt goes to the discard.
      3. There is 1 reaction.
         Sprite reacts because Ana gains 1 life.
         #2 Sprite is pending.
      4. #2 Sprite resolves.
         One part is skipped: its own card has moved.

    Nothing is left pending.

    Table
      Ben (life 20)
        discard: Bolt
      Ana (life 11)
        play: Last Stand
        discard: Sprite
    """
  expect_report(game, expected)
}

test "a card that a replacement brings into play replaces its next effect" with scenarios {
  game = """
    card Gate (relic)
      if a creature would enter play: return it to play; deal 2 damage to each player instead
    card Guardian (creature, health 5)
      if you would take damage: nothing happens instead
    player Ana (life 2)
      hand: Guardian
    player Ben (life 20)
      play: Gate
    choices
      Ana plays Guardian
    """
  expected = """
    Chain 1
      1. Ana plays Guardian.
         Guardian goes from hand to the stack.
         #1 Guardian is pending.
      2. #1 Guardian resolves.
         Guardian would enter play, but Gate replaces that. Cards only react to what happens instead.
         Gate can't apply to the same event again.
         Guardian enters play.
         Ana would take 2 damage, but Guardian replaces that. Cards only react to what happens instead.
         Ben takes 2 damage (life 18).

    Nothing is left pending.

    Table
      Ana (life 2)
        play: Guardian
      Ben (life 18)
        play: Gate
    """
  expect_report(game, expected)
}

test "a card that a replacement exiles only goes on replacing for the other cards" with scenarios {
  game = """
    card Guardian (creature, health 5)
      if you would take damage: nothing happens instead
    card Bear (creature, health 2)
    card Pit (relic)
      if a creature would die: exile it; deal 2 damage to its owner instead
    card Wrath (spell)
      action: destroy each creature
    player Ana (life 20)
      play: Pit
      hand: Wrath
    player Ben (life 20)
      play: Bear, Guardian, Bear
    choices
      Ana plays Wrath
    """
  expected = """
    Chain 1
      1. Ana plays Wrath.
         Wrath goes from hand to the stack.
         #1 Wrath is pending.
      2. #1 Wrath resolves.
         Bear 1 would die, but Pit replaces that. Cards only react to what happens instead.
         Bear 1 is exiled.
         Ben would take 2 damage, but Guardian replaces that. Cards only react to what happens instead.
         Guardian would die, but Pit replaces that. Cards only react to what happens instead.
         Guardian is exiled.
         Ben takes 2 damage (life 18).
         Bear 2 would die, but Pit replaces that. Cards only react to what happens instead.
         Bear 2 is exiled.
         Ben would take 2 damage, but Guardian replaces that. Cards only react to what happens instead.
         Wrath goes to the discard.

    Nothing is left pending.

    Table
      Ana (life 20)
        play: Pit
        discard: Wrath
      Ben (life 18)
        exile: Bear 1, Guardian, Bear 2
    """
  expect_report(game, expected)
}

test "a card that a second replacement exiles neither replaces nor reacts after that"
    with scenarios {
  game = """
    card Miser (creature, miser, health 1)
      if you would gain life: nothing happens instead
      when an opponent loses life: put that many coin counters on you
    card Bear (creature, bear, health 2)
    card Urn (relic)
      if a bear would die: gain 1 life; each opponent loses 1 life; tap this; gain 2 life; each opponent loses 2 life instead
      if this would be tapped: exile each miser instead
    card Doom (spell)
      action: destroy target creature
    player Ana (life 20)
      play: Miser, Bear, Urn
      hand: Doom
    player Ben (life 20)
    choices
      Ana plays Doom targeting Bear
    """
  expected = """
    Chain 1
      1. Ana plays Doom.
         Doom goes from hand to the stack.
         #1 Doom is pending, targeting Bear.
      2. #1 Doom resolves.
         Bear is still a legal target.
         Bear would die, but Urn (ability 1) replaces that. Cards only react to what happens instead.
         Ana would gain 1 life, but Miser (ability 1) replaces that. Cards only react to what happens instead.
         Ben loses 1 life (life 19).
         Urn would be tapped, but Urn (ability 2) replaces that. Cards only react to what happens instead.
         Miser is exiled.
         Ana gains 2 life (life 22).
         Ben loses 2 life (life 17).
         Doom goes to the discard.
      3. There is 1 reaction.
         Miser (ability 2) reacts because Ben loses 1 life.
         #2 Miser (ability 2) is pending.
      4. #2 Miser (ability 2) resolves.
         Ana gets 1 coin counter (now 1).

    Nothing is left pending.

    Table
      Ana (life 22, 1 coin counter)
        play: Bear, Urn
        discard: Doom
        exile: Miser
      Ben (life 17)
    """
  expect_report(game, expected)
}
