import server/scenarios
import ./commands { expect_report }
import ./samples { expect_rulings }

const designs = """
  card Bear (creature, health 9)
  card Mourner
    when a creature dies: gain 1 life
  card Seer
    when a creature is exiled: gain 10 life
  card Reaper (creature, health 1)
    if a creature would die: exile it instead
  card Troll (creature, health 1)
    if this would die: nothing happens instead
  card Sloth (creature)
    if this would enter play: return this to play; tap this instead
  card Lens
    if you would gain life: gain twice that much life instead
  card Charm
    if you would gain life: gain that much plus 1 life instead
  card Tome
    if you would draw a card: draw 2 cards instead
  card Decoy
    if you would take damage: deal that much damage to each opponent instead
  card Ward
    if a creature would take damage from a spell: destroy this instead
  card Furnace
    if a player would take damage: deal twice that much damage to it instead
  card Buckler
    if a friendly creature would take damage: deal that much minus 3 damage to it instead
  card Curse
    if a player would gain life: deal that much damage to it instead
  card Spite
    when a player takes damage from a spell: gain 10 life
  card Avenger
    when a player takes damage: exile the source
  card Bomb
    if you would gain life: destroy each creature instead
  card Sling
    action: deal 1 damage to each opponent
  card Flood (spell)
    action: destroy each creature
  card Quake (spell)
    action: deal 1 damage to each creature
  card Gift (spell)
    action: gain 1 life
    action: draw a card
    action: deal 2 damage to each opponent
  """

fn duel(ana: Str, ben: Str, moves: [Str], life: Int = 3) -> Text {
  samples.duel(designs, ana, ben, moves, life)
}

test "cards react to the new event, and not to the one that was replaced" {
  printed = expect_rulings(
    duel("hand: Flood\n  play: Mourner, Seer", "play: Reaper, Bear", ["Ana plays Flood"]),
    ["Reaper is exiled", "Bear would die, but Reaper replaces", "Ana (life 23)"],
  )
  expect not printed.contains("Mourner reacts")
}

test "the affected player chooses which replacement applies first, and each applies once" {
  text = duel("hand: Gift\n  play: Lens, Charm", "hand:", ["Ana plays Gift (ability 1)"])
  _ = expect_rulings(text, ["Ana gave no choice", "Ana gains 3 life"])
  _ = expect_rulings("{text}\n  Ana applies Charm", ["Ana chooses", "Ana gains 4 life"])
  _ = expect_rulings("{text}\n  Ben applies Charm", ["Ana gains 3 life", "never came up"])
}

test "two copies of a card each apply, also to every event that the other makes" {
  _ = expect_rulings(
    duel("hand: Gift\n  play: Tome, Tome\n  deck: Bear, Bear, Bear, Bear, Bear", "hand:", [
      "Ana plays Gift (ability 2)",
    ]),
    ["hand: Bear 1, Bear 2, Bear 3, Bear 4\n"],
  )
}

test "two redirections don't pass the damage back and forth" {
  _ = expect_rulings(
    duel("hand: Gift\n  play: Decoy", "play: Decoy", ["Ana plays Gift (ability 3)"]),
    ["Decoy 2 replaces", "Decoy 1 replaces", "Decoy 2 can't apply", "Ben takes 2 damage"],
  )
}

test "damage that's changed or redirected keeps its source" {
  replacers = each("Furnace", "Decoy", "Furnace, Decoy")
  _ = expect_rulings(duel("play: Sling", "play: Avenger, {replacers}", ["Ana uses Sling"]), [
    "replaces that", "Sling is exiled",
  ])

  text = duel("hand: Gift", "play: Spite, {replacers}", ["Ana plays Gift (ability 3)"], life: 9)
  _ = expect_rulings(text, ["replaces that", "Spite reacts"])
}

test "damage that's made from another kind of event comes from the replacement's card" {
  _ = expect_rulings(duel("hand: Gift", "play: Avenger, Curse", ["Ana plays Gift (ability 1)"]), [
    "Ana takes 1 damage", "Curse is exiled",
  ])
}

test "a replacement that removes its own card is used up" {
  _ = expect_rulings(duel("hand: Quake", "play: Ward, Bear, Bear", ["Ana plays Quake"]), [
    "Ward dies",
    "play: Bear 1, Bear 2 (damage 1)",
  ])
}

test "a replacement acts on its cards at once, however they're listed" {
  listed = each("Reaper, Bear", "Bear, Reaper")
  _ = expect_rulings(
    duel("hand: Gift\n  play: Bomb", "play: {listed}", ["Ana plays Gift (ability 1)"]),
    ["Bomb replaces", "Bear would die, but Reaper replaces", "exile: {listed}"],
  )
}

test "a card that's saved from lethal damage is healed" {
  _ = expect_rulings(duel("hand: Quake", "play: Troll", ["Ana plays Quake"]), [
    "Troll would die", "play: Troll\n",
  ])
}

test "lethal damage is cleared before a replacement saves the card" {
  text = duel("hand: Quake", "play: Troll", ["Ana plays Quake"])
    .replace("die: nothing happens", "die: heal 1 damage from this")
  _ = expect_rulings(text, ["Troll would be healed, but that comes to nothing.", "play: Troll\n"])
}

test "a card can replace its own arrival" {
  _ = expect_rulings(duel("hand: Sloth", "hand:", ["Ana plays Sloth"]), ["play: Sloth (tapped)"])
}

test "damage that's reduced by more than there is comes to 0" {
  _ = expect_rulings(duel("hand: Quake", "play: Bear, Buckler", ["Ana plays Quake"]), [
    "Bear would take 1 damage, but Buckler replaces that.",
    "Bear would take 0 damage, but that comes to nothing.",
    "play: Bear, Buckler\n",
  ])
}

test "a ruling never speaks of negative damage" with scenarios {
  game = """
    card Bear (creature, health 2)
    card Buckler (relic)
      if a friendly creature would take damage: deal that much minus 3 damage to it instead
    card Spark (spell)
      action: deal 1 damage to target creature
    player Ana (life 20)
      hand: Spark
    player Ben (life 20)
      play: Bear, Buckler
    choices
      Ana plays Spark targeting Bear
    """
  expected = """
    Chain 1
      1. Ana plays Spark.
         Spark goes from hand to the stack.
         #1 Spark is pending, targeting Bear.
      2. #1 Spark resolves.
         Bear is still a legal target.
         Bear would take 1 damage, but Buckler replaces that. Cards only react to what happens instead.
         Bear would take 0 damage, but that comes to nothing.
         Spark goes to the discard.

    Nothing is left pending.

    Table
      Ana (life 20)
        discard: Spark
      Ben (life 20)
        play: Bear, Buckler
    """
  expect_report(game, expected)
}

test "a reaction to redirected damage finds the card that first dealt it" with scenarios {
  game = """
    card Sling (relic)
      action (tap this, remove a stone counter from this): deal 2 damage to target player
    card Bear (creature, health 9)
    card Decoy (relic)
      if you would take damage: deal twice that much damage to each friendly creature instead
    card Avenger (relic)
      when a friendly creature takes damage from an enemy card: heal half that much damage from it; return the source to deck
    player Ana (life 20)
      play: Sling (2 stone counters)
    player Ben (life 20)
      play: Bear, Decoy, Avenger
    choices
      Ana uses Sling targeting Ben
    """
  expected = """
    Chain 1
      1. Ana uses Sling.
         Sling is tapped.
         Sling loses 1 stone counter (now 1).
         #1 Sling is pending, targeting Ben.
      2. #1 Sling resolves.
         Ben is still a legal target.
         Ben would take 2 damage, but Decoy replaces that. Cards only react to what happens instead.
         Bear takes 4 damage (damage 4, health 9).
      3. There is 1 reaction.
         Avenger reacts because Bear takes 4 damage.
         #2 Avenger is pending.
      4. #2 Avenger resolves.
         Bear is healed of 2 damage (damage 2, health 9).
         Sling returns to the bottom of the deck.

    Nothing is left pending.

    Table
      Ana (life 20)
        deck: Sling
      Ben (life 20)
        play: Bear (damage 2), Decoy, Avenger
    """
  expect_report(game, expected)
}
