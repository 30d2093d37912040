import ./samples { expect_rulings }

const designs = """
  card Rat (creature, health 1)
  card Well
    action: gain 1 life
  card Feast (spell)
    action: gain 1 life; gain 1 life
  card Blink (spell)
    action: exile target card; return it to play
  card Sentry
    when you gain life (once each chain): destroy target creature
  card Twin
    when you gain life (once each chain): put a sun counter on this
    when you gain life (2 times each chain): put a moon counter on this
  """

fn duel(ana: Str, ben: Str, moves: [Str]) -> Text { samples.duel(designs, ana, ben, moves) }

test "each ability of each copy counts its own uses, and has them back in the next chain" {
  text = duel("hand: Feast\n  play: Well, Twin, Twin", "hand:", [
    "Ana plays Feast",
    "Ana responds with Well",
    "Ana uses Well",
  ])
  _ = expect_rulings(text, [
    "Twin 2 (ability 2) has reached its limit for this chain.",
    "Twin 1 (3 moon counters, 2 sun counters), Twin 2 (3 moon counters, 2 sun counters)",
  ])
}

test "a reaction that loses its target has been used" {
  text = duel("play: Well, Sentry", "hand: Blink\n  play: Rat", [
    "Ana uses Well",
    "Ana responds with Well",
    "Ben responds to Sentry with Blink targeting Rat",
  ])
  _ = expect_rulings(text, ["does nothing", "Sentry has reached its limit", "play: Rat"])
}

test "a reaction with no uses left looks for no target, and takes no 'aims' line" {
  text = duel("hand: Feast\n  play: Sentry", "play: Rat, Rat", [
    "Ana plays Feast",
    "Ana aims Sentry at Rat 1",
  ])
  _ = expect_rulings(text, ["Sentry has reached its limit", "Nothing is left pending"])
  _ = expect_rulings("{text}\n  Ana aims Sentry at Rat 2", ["its limit", "never came up"])

  lone = duel("play: Well, Sentry", "play: Rat", ["Ana uses Well", "Ana responds with Well"])
  expect not expect_rulings(lone, ["Rat dies", "its limit"]).contains("nothing to target")
}

test "a reaction with no uses left is still counted and ordered" {
  text = duel("play: Well, Twin", "hand:", [
    "Ana uses Well",
    "Ana responds with Well",
    "Ana orders Twin (ability 2)",
    "Ana orders Twin (ability 1)",
  ])
  _ = expect_rulings(text, [
    "#1 Well resolves",
    "There are 2 reactions at once.",
    "Ana chooses the order",
    "Twin (ability 2) is pending",
    "Twin (ability 1) reacts",
    "Twin (ability 1) has reached its limit",
    "Nothing is left pending",
  ])
}
