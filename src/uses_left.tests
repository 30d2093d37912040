import server/scenarios
import ./commands { expect_mistake, expect_report }
import ./samples { expect_rulings }

const designs = """
  card Rat (creature, health 1)
  card Well
    action: gain 1 life
  card Feast (spell)
    action: gain 1 life; gain 1 life
  card Blink (spell)
    action: exile target card; return it to play
  card Sentry
    when you gain life (once each chain): destroy target creature
  card Twin
    when you gain life (once each chain): put a sun counter on this
    when you gain life (2 times each chain): put a moon counter on this
  card Lens
    if you would gain life (once each chain): gain twice that much life instead
  card Charm
    if you would gain life: gain that much plus 1 life instead
  card Seal
    if a creature would die (2 times each chain): exile it instead
  card Flood (spell)
    action: destroy each creature
  """

fn duel(ana: Str, ben: Str, moves: [Str]) -> Text { samples.duel(designs, ana, ben, moves) }

test "each ability of each copy counts its own uses, and has them back in the next chain" {
  text = duel("hand: Feast\n  play: Well, Twin, Twin", "hand:", [
    "Ana plays Feast",
    "Ana responds with Well",
    "Ana uses Well",
  ])
  _ = expect_rulings(text, [
    "Twin 2 (ability 2) has reached its limit for this chain.",
    "Twin 1 (3 moon counters, 2 sun counters), Twin 2 (3 moon counters, 2 sun counters)",
  ])
}

test "a reaction that loses its target has been used" {
  text = duel("play: Well, Sentry", "hand: Blink\n  play: Rat", [
    "Ana uses Well",
    "Ana responds with Well",
    "Ben responds to Sentry with Blink targeting Rat",
  ])
  _ = expect_rulings(text, ["does nothing", "Sentry has reached its limit", "play: Rat"])
}

test "a reaction with no uses left looks for no target, and takes no 'aims' line" {
  text = duel("hand: Feast\n  play: Sentry", "play: Rat, Rat", [
    "Ana plays Feast",
    "Ana aims Sentry at Rat 1",
  ])
  _ = expect_rulings(text, ["Sentry has reached its limit", "Nothing is left pending"])
  _ = expect_rulings("{text}\n  Ana aims Sentry at Rat 2", ["its limit", "never came up"])

  lone = duel("play: Well, Sentry", "play: Rat", ["Ana uses Well", "Ana responds with Well"])
  expect not expect_rulings(lone, ["Rat dies", "its limit"]).contains("nothing to target")
}

test "a reaction with no uses left is still counted and ordered" {
  text = duel("play: Well, Twin", "hand:", [
    "Ana uses Well",
    "Ana responds with Well",
    "Ana orders Twin (ability 2)",
    "Ana orders Twin (ability 1)",
  ])
  _ = expect_rulings(text, [
    "#1 Well resolves",
    "There are 2 reactions at once.",
    "Ana chooses the order",
    "Twin (ability 2) is pending",
    "Twin (ability 1) reacts",
    "Twin (ability 1) has reached its limit",
    "Nothing is left pending",
  ])
}

test "a replacement is used for each of the events that happen at once" {
  text = duel("hand: Flood", "play: Seal, Rat, Rat, Rat", ["Ana plays Flood"])
  _ = expect_rulings(text, ["Rat 1 is exiled", "Rat 2 is exiled", "its limit", "Rat 3 dies"])
}

test "a replacement whose card moves gets no use back" {
  text = duel("hand: Blink\n  play: Well, Lens", "hand:", [
    "Ana uses Well",
    "Ana responds with Blink targeting Lens",
    "Ana responds with Well",
  ])
  _ = expect_rulings(text, ["gains 2 life", "Lens enters play", "its limit", "gains 1 life"])
}

test "a replacement with no uses left gets its ruling wherever it would have been on offer" {
  text = duel("hand: Feast\n  play: Lens, Charm, Charm", "hand:", ["Ana plays Feast"])
  rulings: List<Text> = [
    "Ana gains 4 life (life 7).",
    "Lens has reached its limit for this chain.",
    "Charm 1 and Charm 2 could each replace the next event. Ana gave no choice, so it's the first listed.",
    "Ana would gain 1 life, but Charm 1 replaces that. Cards only react to what happens instead.",
    "Charm 1 can't apply to the same event again.",
    "Lens has reached its limit for this chain.",
    "Ana would gain 2 life, but Charm 2 replaces that. Cards only react to what happens instead.",
    "Charm 1 and Charm 2 can't apply to the same event again.",
    "Lens has reached its limit for this chain.",
    "Ana gains 3 life (life 10).",
  ]
  expect expect_rulings(text, [rulings.join("\n     ")]).count("its limit") == 3
  _ = expect_rulings("{text}{"\n  Ana applies Lens".repeat(2)}", ["(life 10)", "never came up"])
}

test "a limit on an action is a mistake in the file" with scenarios {
  game = "card Well (relic)\n  action (once each chain): gain 1 life\n"
  expect_mistake(game, "game.txt:2: an action can't have a limit")
}

test "a reaction only becomes pending as often as its limit allows" with scenarios {
  game = """
    card Crow (creature, health 1)
      when another creature dies (2 times each chain): gain 1 life
    card Rat (creature, health 1)
    card Plague (spell)
      action: destroy each enemy creature
    player Ana (life 20)
      play: Crow
      hand: Plague
    player Ben (life 20)
      play: Rat, Rat, Rat
    choices
      Ana plays Plague
    """
  expected = """
    Chain 1
      1. Ana plays Plague.
         Plague goes from hand to the stack.
         #1 Plague is pending.
      2. #1 Plague resolves.
         Rat 1 dies.
         Rat 2 dies.
         Rat 3 dies.
         Plague goes to the discard.
      3. There are 3 reactions at once.
         Crow reacts because Rat 1 dies.
         #2 Crow is pending.
         Crow reacts because Rat 2 dies.
         #3 Crow is pending.
         Crow reacts because Rat 3 dies.
         Crow has reached its limit for this chain.
      4. #3 Crow resolves, as the newest of 2 pending effects.
         Ana gains 1 life (life 21).
      5. #2 Crow resolves.
         Ana gains 1 life (life 22).

    Nothing is left pending.

    Table
      Ana (life 22)
        play: Crow
        discard: Plague
      Ben (life 20)
        discard: Rat 1, Rat 2, Rat 3
    """
  expect_report(game, expected)
}

test "a card that moves gets no use back" with scenarios {
  game = """
    card Phoenix (creature, health 1)
      when this dies (once each chain): return this to play
    card Plague (spell)
      action: destroy each enemy creature
    player Ana (life 20)
      hand: Plague, Plague
    player Ben (life 20)
      play: Phoenix
    choices
      Ana plays Plague 1
      Ana responds with Plague 2
    """
  expected = """
    Chain 1
      1. Ana plays Plague 1.
         Plague 1 goes from hand to the stack.
         #1 Plague 1 is pending.
      2. Ana responds with Plague 2.
         Plague 2 goes from hand to the stack.
         #2 Plague 2 is pending.
      3. #2 Plague 2 resolves, as the newest of 2 pending effects.
         Phoenix dies.
         Plague 2 goes to the discard.
      4. There is 1 reaction.
         Phoenix reacts because Phoenix dies.
         #3 Phoenix is pending.
      5. #3 Phoenix resolves, as the newest of 2 pending effects.
         Phoenix enters play.
      6. #1 Plague 1 resolves.
         Phoenix dies.
         Plague 1 goes to the discard.
      7. There is 1 reaction.
         Phoenix reacts because Phoenix dies.
         Phoenix has reached its limit for this chain.

    Nothing is left pending.

    Table
      Ana (life 20)
        discard: Plague 2, Plague 1
      Ben (life 20)
        discard: Phoenix
    """
  expect_report(game, expected)
}

test "a reaction that's declined has been used" with scenarios {
  game = """
    card Sentry (relic)
      when an enemy card is played (once each chain): you may tap target enemy creature
    card Rat (creature, health 1)
    player Ana (life 20)
      play: Rat, Rat
      hand: Rat, Rat
    player Ben (life 20)
      play: Sentry
    choices
      Ana plays Rat 3
      Ben aims Sentry at Rat 1
      Ana responds to Rat 3 with Rat 4
      Ben declines Sentry
    """
  expected = """
    Chain 1
      1. Ana plays Rat 3.
         Rat 3 goes from hand to the stack.
         #1 Rat 3 is pending.
      2. There is 1 reaction.
         Sentry reacts because Rat 3 goes from hand to the stack.
         #2 Sentry is pending, targeting Rat 1.
      3. #2 Sentry resolves, as the newest of 2 pending effects.
         Rat 1 is still a legal target.
         Ben declines.
      4. Ana responds with Rat 4.
         Rat 4 goes from hand to the stack.
         #3 Rat 4 is pending.
      5. There is 1 reaction.
         Sentry reacts because Rat 4 goes from hand to the stack.
         Sentry has reached its limit for this chain.
      6. #3 Rat 4 resolves, as the newest of 2 pending effects.
         Rat 4 enters play.
      7. #1 Rat 3 resolves.
         Rat 3 enters play.

    Nothing is left pending.

    Table
      Ana (life 20)
        play: Rat 1, Rat 2, Rat 4, Rat 3
      Ben (life 20)
        play: Sentry
    """
  expect_report(game, expected)
}

test "a reaction with nothing to target isn't used" with scenarios {
  game = """
    card Sentry (relic)
      when an enemy spell is played (once each chain): tap target enemy creature
    card Rat (creature, health 1)
    card Salve (spell)
      action: gain 2 life
    player Ana (life 20)
      hand: Salve, Rat, Salve
    player Ben (life 20)
      play: Sentry
    choices
      Ana plays Salve 1
      Ana responds with Rat
      Ana responds to Salve 1 with Salve 2
    """
  expected = """
    Chain 1
      1. Ana plays Salve 1.
         Salve 1 goes from hand to the stack.
         #1 Salve 1 is pending.
      2. There is 1 reaction.
         Sentry reacts because Salve 1 goes from hand to the stack.
         Sentry has nothing to target, and is dropped.
      3. Ana responds with Rat.
         Rat goes from hand to the stack.
         #2 Rat is pending.
      4. #2 Rat resolves, as the newest of 2 pending effects.
         Rat enters play.
      5. Ana responds with Salve 2.
         Salve 2 goes from hand to the stack.
         #3 Salve 2 is pending.
      6. There is 1 reaction.
         Sentry reacts because Salve 2 goes from hand to the stack.
         #4 Sentry is pending, targeting Rat.
      7. #4 Sentry resolves, as the newest of 3 pending effects.
         Rat is still a legal target.
         Rat is tapped.
      8. #3 Salve 2 resolves, as the newest of 2 pending effects.
         Ana gains 2 life (life 22).
         Salve 2 goes to the discard.
      9. #1 Salve 1 resolves.
         Ana gains 2 life (life 24).
         Salve 1 goes to the discard.

    Nothing is left pending.

    Table
      Ana (life 24)
        play: Rat (tapped)
        discard: Salve 2, Salve 1
      Ben (life 20)
        play: Sentry
    """
  expect_report(game, expected)
}

test "a replacement gets its use back in the next chain, but not after a response" with scenarios {
  game = """
    card Ward (relic)
      if you would take damage (once each chain): nothing happens instead
    card Bolt (spell)
      action: deal 3 damage to target player
    player Ana (life 20)
      hand: Bolt, Bolt, Bolt
    player Ben (life 20)
      play: Ward
    choices
      Ana plays Bolt 1 targeting Ben
      Ana responds with Bolt 2 targeting Ben
      Ana plays Bolt 3 targeting Ben
    """
  expected = """
    Chain 1
      1. Ana plays Bolt 1.
         Bolt 1 goes from hand to the stack.
         #1 Bolt 1 is pending, targeting Ben.
      2. Ana responds with Bolt 2.
         Bolt 2 goes from hand to the stack.
         #2 Bolt 2 is pending, targeting Ben.
      3. #2 Bolt 2 resolves, as the newest of 2 pending effects.
         Ben is still a legal target.
         Ben would take 3 damage, but Ward replaces that. Cards only react to what happens instead.
         Bolt 2 goes to the discard.
      4. #1 Bolt 1 resolves.
         Ben is still a legal target.
         Ward has reached its limit for this chain.
         Ben takes 3 damage (life 17).
         Bolt 1 goes to the discard.

    Chain 2
      5. Ana plays Bolt 3.
         Bolt 3 goes from hand to the stack.
         #3 Bolt 3 is pending, targeting Ben.
      6. #3 Bolt 3 resolves.
         Ben is still a legal target.
         Ben would take 3 damage, but Ward replaces that. Cards only react to what happens instead.
         Bolt 3 goes to the discard.

    Nothing is left pending.

    Table
      Ana (life 20)
        discard: Bolt 2, Bolt 1, Bolt 3
      Ben (life 17)
        play: Ward
    """
  expect_report(game, expected)
}

test "each copy of a replacement has its own limit" with scenarios {
  game = """
    card Buckler (relic)
      if you would take damage (once each chain): deal that much minus 1 damage to you instead
    card Volley (spell)
      action: deal 3 damage to target player; deal 3 damage to it
    player Ana (life 20)
      hand: Volley
    player Ben (life 20)
      play: Buckler, Buckler
    choices
      Ana plays Volley targeting Ben
      Ben applies Buckler 2
    """
  expected = """
    Chain 1
      1. Ana plays Volley.
         Volley goes from hand to the stack.
         #1 Volley is pending, targeting Ben.
      2. #1 Volley resolves.
         Ben is still a legal target.
         Buckler 1 and Buckler 2 could each replace the next event. Ben chooses.
         Ben would take 3 damage, but Buckler 2 replaces that. Cards only react to what happens instead.
         Buckler 2 can't apply to the same event again.
         Ben would take 2 damage, but Buckler 1 replaces that. Cards only react to what happens instead.
         Buckler 1 and Buckler 2 can't apply to the same event again.
         Ben takes 1 damage (life 19).
         Buckler 1 has reached its limit for this chain.
         Buckler 2 has reached its limit for this chain.
         Ben takes 3 damage (life 16).
         Volley goes to the discard.

    Nothing is left pending.

    Table
      Ana (life 20)
        discard: Volley
      Ben (life 16)
        play: Buckler 1, Buckler 2
    """
  expect_report(game, expected)
}
