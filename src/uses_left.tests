import ./samples { expect_rulings }

const designs = """
  card Rat (creature, health 1)
  card Well
    action: gain 1 life
  card Feast (spell)
    action: gain 1 life; gain 1 life
  card Blink (spell)
    action: exile target card; return it to play
  card Sentry
    when you gain life (once each chain): destroy target creature
  card Twin
    when you gain life (once each chain): put a sun counter on this
    when you gain life (2 times each chain): put a moon counter on this
  card Lens
    if you would gain life (once each chain): gain twice that much life instead
  card Charm
    if you would gain life: gain that much plus 1 life instead
  card Seal
    if a creature would die (2 times each chain): exile it instead
  card Flood (spell)
    action: destroy each creature
  """

fn duel(ana: Str, ben: Str, moves: [Str]) -> Text { samples.duel(designs, ana, ben, moves) }

test "each ability of each copy counts its own uses, and has them back in the next chain" {
  text = duel("hand: Feast\n  play: Well, Twin, Twin", "hand:", [
    "Ana plays Feast",
    "Ana responds with Well",
    "Ana uses Well",
  ])
  _ = expect_rulings(text, [
    "Twin 2 (ability 2) has reached its limit for this chain.",
    "Twin 1 (3 moon counters, 2 sun counters), Twin 2 (3 moon counters, 2 sun counters)",
  ])
}

test "a reaction that loses its target has been used" {
  text = duel("play: Well, Sentry", "hand: Blink\n  play: Rat", [
    "Ana uses Well",
    "Ana responds with Well",
    "Ben responds to Sentry with Blink targeting Rat",
  ])
  _ = expect_rulings(text, ["does nothing", "Sentry has reached its limit", "play: Rat"])
}

test "a reaction with no uses left looks for no target, and takes no 'aims' line" {
  text = duel("hand: Feast\n  play: Sentry", "play: Rat, Rat", [
    "Ana plays Feast",
    "Ana aims Sentry at Rat 1",
  ])
  _ = expect_rulings(text, ["Sentry has reached its limit", "Nothing is left pending"])
  _ = expect_rulings("{text}\n  Ana aims Sentry at Rat 2", ["its limit", "never came up"])

  lone = duel("play: Well, Sentry", "play: Rat", ["Ana uses Well", "Ana responds with Well"])
  expect not expect_rulings(lone, ["Rat dies", "its limit"]).contains("nothing to target")
}

test "a reaction with no uses left is still counted and ordered" {
  text = duel("play: Well, Twin", "hand:", [
    "Ana uses Well",
    "Ana responds with Well",
    "Ana orders Twin (ability 2)",
    "Ana orders Twin (ability 1)",
  ])
  _ = expect_rulings(text, [
    "#1 Well resolves",
    "There are 2 reactions at once.",
    "Ana chooses the order",
    "Twin (ability 2) is pending",
    "Twin (ability 1) reacts",
    "Twin (ability 1) has reached its limit",
    "Nothing is left pending",
  ])
}

test "a replacement is used for each of the events that happen at once" {
  text = duel("hand: Flood", "play: Seal, Rat, Rat, Rat", ["Ana plays Flood"])
  _ = expect_rulings(text, ["Rat 1 is exiled", "Rat 2 is exiled", "its limit", "Rat 3 dies"])
}

test "a replacement whose card moves gets no use back" {
  text = duel("hand: Blink\n  play: Well, Lens", "hand:", [
    "Ana uses Well",
    "Ana responds with Blink targeting Lens",
    "Ana responds with Well",
  ])
  _ = expect_rulings(text, ["gains 2 life", "Lens enters play", "its limit", "gains 1 life"])
}

test "a replacement with no uses left gets its ruling wherever it would have been on offer" {
  text = duel("hand: Feast\n  play: Lens, Charm, Charm", "hand:", ["Ana plays Feast"])
  rulings: List<Text> = [
    "Ana gains 4 life (life 7).",
    "Lens has reached its limit for this chain.",
    "Charm 1 and Charm 2 could each replace the next event. Ana gave no choice, so it's the first listed.",
    "Ana would gain 1 life, but Charm 1 replaces that. Cards only react to what happens instead.",
    "Charm 1 can't apply to the same event again.",
    "Lens has reached its limit for this chain.",
    "Ana would gain 2 life, but Charm 2 replaces that. Cards only react to what happens instead.",
    "Charm 1 and Charm 2 can't apply to the same event again.",
    "Lens has reached its limit for this chain.",
    "Ana gains 3 life (life 10).",
  ]
  expect expect_rulings(text, [rulings.join("\n     ")]).count("its limit") == 3
  _ = expect_rulings("{text}{"\n  Ana applies Lens".repeat(2)}", ["(life 10)", "never came up"])
}
