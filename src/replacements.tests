import ./samples { expect_rulings }

const designs = """
  card Bear (creature, health 9)
  card Mourner
    when a creature dies: gain 1 life
  card Seer
    when a creature is exiled: gain 10 life
  card Reaper (creature, health 1)
    if a creature would die: exile it instead
  card Troll (creature, health 1)
    if this would die: nothing happens instead
  card Sloth (creature)
    if this would enter play: return this to play; tap this instead
  card Lens
    if you would gain life: gain twice that much life instead
  card Charm
    if you would gain life: gain that much plus 1 life instead
  card Tome
    if you would draw a card: draw 2 cards instead
  card Decoy
    if you would take damage: deal that much damage to each opponent instead
  card Ward
    if a creature would take damage from a spell: destroy this instead
  card Furnace
    if a player would take damage: deal twice that much damage to it instead
  card Buckler
    if a friendly creature would take damage: deal that much minus 3 damage to it instead
  card Curse
    if a player would gain life: deal that much damage to it instead
  card Spite
    when a player takes damage from a spell: gain 10 life
  card Avenger
    when a player takes damage: exile the source
  card Bomb
    if you would gain life: destroy each creature instead
  card Sling
    action: deal 1 damage to each opponent
  card Flood (spell)
    action: destroy each creature
  card Quake (spell)
    action: deal 1 damage to each creature
  card Gift (spell)
    action: gain 1 life
    action: draw a card
    action: deal 2 damage to each opponent
  """

fn duel(ana: Str, ben: Str, moves: [Str]) -> Text { samples.duel(designs, ana, ben, moves) }

test "cards react to the new event, and not to the one that was replaced" {
  printed = expect_rulings(
    duel("hand: Flood\n  play: Mourner, Seer", "play: Reaper, Bear", ["Ana plays Flood"]),
    ["Reaper is exiled", "Bear would die, but Reaper replaces", "Ana (life 23)"],
  )
  expect not printed.contains("Mourner reacts")
}

test "the affected player chooses which replacement applies first, and each applies once" {
  text = duel("hand: Gift\n  play: Lens, Charm", "hand:", ["Ana plays Gift (ability 1)"])
  _ = expect_rulings(text, ["Ana gave no choice", "Ana gains 3 life"])
  _ = expect_rulings("{text}\n  Ana applies Charm", ["Ana chooses", "Ana gains 4 life"])
  _ = expect_rulings("{text}\n  Ben applies Charm", ["Ana gains 3 life", "never came up"])
}

test "two copies of a card each apply, also to every event that the other makes" {
  _ = expect_rulings(
    duel("hand: Gift\n  play: Tome, Tome\n  deck: Bear, Bear, Bear, Bear, Bear", "hand:", [
      "Ana plays Gift (ability 2)",
    ]),
    ["hand: Bear 1, Bear 2, Bear 3, Bear 4\n"],
  )
}

test "two redirections don't pass the damage back and forth" {
  _ = expect_rulings(
    duel("hand: Gift\n  play: Decoy", "play: Decoy", ["Ana plays Gift (ability 3)"]),
    ["Decoy 2 replaces", "Decoy 1 replaces", "Decoy 2 can't apply", "Ben takes 2 damage"],
  )
}

test "damage that's changed or redirected keeps its source" {
  replacers = each("Furnace", "Decoy", "Furnace, Decoy")
  _ = expect_rulings(duel("play: Sling", "play: Avenger, {replacers}", ["Ana uses Sling"]), [
    "replaces that", "Sling is exiled",
  ])

  text = duel("hand: Gift", "play: Spite, {replacers}", ["Ana plays Gift (ability 3)"])
  _ = expect_rulings(text.replace("life 3", "life 9"), ["replaces that", "Spite reacts"])
}

test "damage that's made from another kind of event comes from the replacement's card" {
  _ = expect_rulings(duel("hand: Gift", "play: Avenger, Curse", ["Ana plays Gift (ability 1)"]), [
    "Ana takes 1 damage", "Curse is exiled",
  ])
}

test "a replacement that removes its own card is used up" {
  _ = expect_rulings(duel("hand: Quake", "play: Ward, Bear, Bear", ["Ana plays Quake"]), [
    "Ward dies",
    "play: Bear 1, Bear 2 (damage 1)",
  ])
}

test "a replacement acts on its cards at once, however they're listed" {
  listed = each("Reaper, Bear", "Bear, Reaper")
  _ = expect_rulings(
    duel("hand: Gift\n  play: Bomb", "play: {listed}", ["Ana plays Gift (ability 1)"]),
    ["Bomb replaces", "Bear would die, but Reaper replaces", "exile: {listed}"],
  )
}

test "a card that's saved from lethal damage is healed" {
  _ = expect_rulings(duel("hand: Quake", "play: Troll", ["Ana plays Quake"]), [
    "Troll would die", "play: Troll\n",
  ])
}

test "a card can replace its own arrival" {
  _ = expect_rulings(duel("hand: Sloth", "hand:", ["Ana plays Sloth"]), ["play: Sloth (tapped)"])
}

test "damage that's reduced by more than there is comes to 0" {
  _ = expect_rulings(duel("hand: Quake", "play: Bear, Buckler", ["Ana plays Quake"]), [
    "Bear would take 1 damage, but Buckler replaces that.",
    "Bear would take 0 damage, but that comes to nothing.",
    "play: Bear, Buckler\n",
  ])
}
