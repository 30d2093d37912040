import server/scenarios
import ./commands { expect_report }
import ./samples { expect_rulings }

const designs = """
  card Bear (creature, health 2)
  card Mourner (creature, health 1)
    when a creature dies: gain 1 life
  card Crow (creature, health 1)
    when another creature dies: exile it
  card Phoenix (creature, health 1)
    when this dies: you may return this to play
  card Archer (relic)
    when a creature dies: deal 1 damage to target creature
  card Priest
    when a creature dies: gain 1 life
    when a creature dies: target player loses 1 life
  card Pyre
    if a creature would die: destroy it; exile it instead
  card Halo
    if a creature would die: destroy it; return it to play instead
  card Murder (spell)
    action: destroy target creature
  card Flood (spell)
    action: destroy each creature
  card Herald (creature)
    when another creature enters play: gain 1 life
  card Dawn (spell)
    action: return each creature in discard to play
    action: return each friendly creature in discard to play; return each creature in discard to play
  """

fn duel(ana: Str, ben: Str, moves: [Str]) -> Text { samples.duel(designs, ana, ben, moves) }

test "the active player's reaction resolves last, and its card is gone by then" {
  _ = expect_rulings(
    duel("hand: Murder\n  play: Phoenix", "play: Crow", [
      "Ana plays Murder targeting Phoenix",
      "Ana accepts Phoenix",
    ]),
    ["Ana's resolve last", "Phoenix is exiled", "its own card has moved", "exile: Phoenix"],
  )
}

test "a player orders their own reactions" {
  (order, ending) = each(
    ("Phoenix, Crow", "play: Crow, Phoenix"),
    ("Phoenix", "play: Crow, Phoenix"),
    ("Crow", "exile: Phoenix"),
  )
  _ = expect_rulings(
    duel("hand: Murder", "play: Phoenix, Crow", [
      "Ana plays Murder targeting Phoenix",
      "Ben accepts Phoenix",
      "Ben orders {order}",
    ]),
    ["Ben chooses the order", "Nothing is left pending", ending],
  )
}

test "a line that has all reacted is used, or else the standing one that covers most abilities" {
  // Herald doesn't react. Priest has two abilities, Mourner reacts twice, and Phoenix once.
  (lines, first) = each(
    ("always orders Herald, Phoenix", "Phoenix"),
    ("always orders Herald; always orders Herald, Crow", "Crow"),
    ("always orders Herald, Phoenix, Priest; always orders Crow", "Crow"),
    ("always orders Herald, Phoenix, Priest; orders Crow", "Crow"),
    ("always orders Herald, Phoenix; always orders Crow, Herald, Phoenix", "Crow"),
    ("always orders Herald, Phoenix; always orders Herald, Priest", "Priest (ability 2)"),
    ("always orders Herald, Phoenix; always orders Herald, Priest (ability 2)", "Phoenix"),
    ("always orders Herald, Phoenix; always orders Herald, Mourner", "Phoenix"),
    ("always orders Herald, Phoenix; always orders Herald, Crow, Crow", "Phoenix"),
    ("orders Herald, Crow, Mourner; always orders Herald, Phoenix", "Phoenix"),
  )
  text = samples.duel(
    "{designs}\ncard Fork (spell)\n  action: destroy target creature; destroy target creature",
    "hand: Fork",
    "play: Bear, Phoenix, Crow, Priest, Mourner, Herald",
    [
      "Ana plays Fork targeting Phoenix, Bear",
      "Ben always aims Priest at Ben",
      "Ben {lines.replace(";", "\n  Ben")}",
    ],
  )
  _ = expect_rulings(text, ["Ben chooses the order", "{first} resolves, as the newest of 9"])
}

test "a standing order that names none of the reactions is no order" {
  moves = ["Ana plays Murder targeting Bear", "Ben always orders Herald"]
  _ = expect_rulings(duel("hand: Murder", "play: Bear, Crow, Mourner, Herald", moves), [
    "Ben gave no order",
  ])
}

test "cards that die together see each other die, and one in hand sees nothing" {
  _ = expect_rulings(
    duel("hand: Flood, Mourner", "play: Mourner, Bear, Bear", ["Ana plays Flood"]),
    ["There are 3 reactions at once.", "Ana (life 3)", "Ben (life 6)"],
  )
}

test "a chain stops as soon as it has more reactions than could be ruled on" {
  text = duel("hand: Flood", "play: Mourner{", Mourner".repeat(9)}", ["Ana plays Flood"])
  outcome = samples.outcome_of(text, 50)
  expect outcome.stop == :too_long(50)
  expect not outcome.game.journal.rulings.any(ruling => ruling is :reacts(_, _))
}

test "cards that enter together see each other, and a later one doesn't see an earlier" {
  (ability, bens_life) = each((1, 4), (2, 3))
  _ = expect_rulings(
    duel("hand: Dawn\n  discard: Herald", "discard: Herald", [
      "Ana plays Dawn (ability {ability})",
    ]),
    ["Ana (life 4)", "Ben (life {bens_life})"],
  )
}

test "a reaction loses track of a card that a replacement has moved again" {
  moves = ["Ana plays Murder targeting Phoenix", "Ben always accepts Phoenix"]
  _ = expect_rulings(duel("hand: Murder", "play: Pyre, Phoenix", moves), [
    "Phoenix dies",
    "Phoenix is exiled",
    "its own card has moved",
    "exile: Phoenix",
  ])
  _ = expect_rulings(
    duel("hand: Murder", "play: Halo, Crow, Bear", ["Ana plays Murder targeting Bear"]),
    ["Bear dies", "Bear enters play", "the card that it reacted to has moved", "Crow, Bear\n"],
  )
}

test "an optional reaction is asked about, and can be declined" {
  text = duel("hand: Flood", "play: Phoenix", ["Ana plays Flood"])
  _ = expect_rulings(text, ["Add: Ben <accepts | declines> Phoenix"])
  _ = expect_rulings("{text}\n  Ben declines Phoenix", ["Ben declines.", "discard: Phoenix"])
}

test "a reaction's target is only asked for if there's a choice" {
  moves = ["Ana plays Murder targeting Crow"]
  _ = expect_rulings(duel("hand: Murder", "play: Archer, Crow", moves), [
    "Archer has nothing to target",
  ])
  _ = expect_rulings(duel("hand: Murder", "play: Archer, Crow, Bear", moves), [
    "Bear takes 1 damage",
  ])

  text = duel("hand: Murder", "play: Archer, Crow, Bear, Bear", moves)
  _ = expect_rulings(text, ["Add: Ben aims Archer at <Bear 1 | Bear 2>"])
  _ = expect_rulings("{text}\n  Ben aims Archer at Bear 2", ["Bear 2 takes 1 damage"])
  _ = expect_rulings("{text}\n  Ben aims Archer at Crow", ["STOPPED", "Crow doesn't fit"])
  _ = expect_rulings(
    "{text}\n  Ben always aims Archer at Crow\n  Ben always aims Archer at Bear 1",
    ["Bear 1 takes 1 damage"],
  )
}

test "a reaction with no target leaves an aim for the one that has" {
  moves = ["Ana plays Murder targeting Bear", "Ben aims Priest at Ana"]
  _ = expect_rulings(duel("hand: Murder", "play: Priest, Bear", moves), [
    "Ana loses 1 life",
    "Ben gains 1 life",
    "Nothing is left pending",
  ])
}

test "the standing order that covers most is used, unless all of another have reacted"
    with scenarios {
  game = """
    card Bear (creature, health 2)
    card Priest (creature, health 1)
      when another creature dies: return it to hand
    card Crow (creature, health 1)
      when another creature dies: exile it
    card Scribe (creature, health 1)
      when you gain life: draw a card
    card Doom (spell)
      action: destroy target creature
    player Ana (life 20)
      hand: Doom, Doom
    player Ben (life 20)
      play: Bear, Bear, Priest, Crow, Scribe
    choices
      Ana plays Doom 1 targeting Bear 1
      Ben always orders Crow, Scribe
      Ben always orders Scribe, Priest, Crow
      Ben always orders Crow, Priest, Scribe
      Ana plays Doom 2 targeting Bear 2
      Ben always orders Scribe, Priest, Crow
      Ben always orders Crow
    """
  expected = """
    Chain 1
      1. Ana plays Doom 1.
         Doom 1 goes from hand to the stack.
         #1 Doom 1 is pending, targeting Bear 1.
      2. #1 Doom 1 resolves.
         Bear 1 is still a legal target.
         Bear 1 dies.
         Doom 1 goes to the discard.
      3. There are 2 reactions at once.
         Ben chooses the order of their own.
         Crow reacts because Bear 1 dies.
         #2 Crow is pending.
         Priest reacts because Bear 1 dies.
         #3 Priest is pending.
      4. #3 Priest resolves, as the newest of 2 pending effects.
         Bear 1 returns to hand.
      5. #2 Crow resolves.
         One part is skipped: the card that it reacted to has moved.

    Chain 2
      6. Ana plays Doom 2.
         Doom 2 goes from hand to the stack.
         #4 Doom 2 is pending, targeting Bear 2.
      7. #4 Doom 2 resolves.
         Bear 2 is still a legal target.
         Bear 2 dies.
         Doom 2 goes to the discard.
      8. There are 2 reactions at once.
         Ben chooses the order of their own.
         Priest reacts because Bear 2 dies.
         #5 Priest is pending.
         Crow reacts because Bear 2 dies.
         #6 Crow is pending.
      9. #6 Crow resolves, as the newest of 2 pending effects.
         Bear 2 is exiled.
     10. #5 Priest resolves.
         One part is skipped: the card that it reacted to has moved.

    Nothing is left pending.

    Table
      Ana (life 20)
        discard: Doom 1, Doom 2
      Ben (life 20)
        play: Priest, Crow, Scribe
        hand: Bear 1
        exile: Bear 2
    """
  expect_report(game, expected)
}

test "a plain order still waits until all that it names react at once" with scenarios {
  game = """
    card Bear (creature, health 2)
    card Priest (creature, health 1)
      when another creature dies: return it to hand
    card Crow (creature, health 1)
      when another creature dies: exile it
    card Scribe (creature, health 1)
      when you gain life: draw a card
    card Doom (spell)
      action: destroy target creature
    player Ana (life 20)
      hand: Doom
    player Ben (life 20)
      play: Bear, Priest, Crow, Scribe
    choices
      Ana plays Doom targeting Bear
      Ben orders Crow, Priest, Scribe
      Ben always orders Scribe, Priest
    """
  expected = """
    Chain 1
      1. Ana plays Doom.
         Doom goes from hand to the stack.
         #1 Doom is pending, targeting Bear.
      2. #1 Doom resolves.
         Bear is still a legal target.
         Bear dies.
         Doom goes to the discard.
      3. There are 2 reactions at once.
         Ben chooses the order of their own.
         Crow reacts because Bear dies.
         #2 Crow is pending.
         Priest reacts because Bear dies.
         #3 Priest is pending.
      4. #3 Priest resolves, as the newest of 2 pending effects.
         Bear returns to hand.
      5. #2 Crow resolves.
         One part is skipped: the card that it reacted to has moved.

    STOPPED at game.txt:16: the chain ended, and this choice never came up
    The choice at game.txt:16 wasn't reached.

    Table
      Ana (life 20)
        discard: Doom
      Ben (life 20)
        play: Priest, Crow, Scribe
        hand: Bear
    """
  expect_report(game, expected, exit_code: 2)
}

test "three players' reactions become pending in turn order" with scenarios {
  game = """
    card Bear (creature, health 2)
    card Phoenix (creature, health 1)
      when this dies: return this to play
    card Crow (creature, health 1)
      when another creature dies: you may exile it
    card Scribe (relic)
      when a creature dies: draw 2 cards
    card Bolt (spell)
      action: deal 3 damage to target creature
    player Ana (life 20)
      play: Scribe
      hand: Bolt
      deck: Bear
    player Ben (life 20)
      play: Phoenix
    player Cy (life 20)
      play: Crow
    choices
      Ana plays Bolt targeting Phoenix
      Cy accepts Crow
    """
  expected = """
    Chain 1
      1. Ana plays Bolt.
         Bolt goes from hand to the stack.
         #1 Bolt is pending, targeting Phoenix.
      2. #1 Bolt resolves.
         Phoenix is still a legal target.
         Phoenix takes 3 damage (damage 3, health 1).
         Bolt goes to the discard.
      3. The damage on Phoenix is lethal.
         Phoenix dies.
      4. There are 3 reactions at once. They become pending in turn order, so Ana's resolve last.
         Scribe reacts because Phoenix dies.
         #2 Scribe is pending.
         Phoenix reacts because Phoenix dies.
         #3 Phoenix is pending.
         Crow reacts because Phoenix dies.
         #4 Crow is pending.
      5. #4 Crow resolves, as the newest of 3 pending effects.
         Cy accepts.
         Phoenix is exiled.
      6. #3 Phoenix resolves, as the newest of 2 pending effects.
         One part is skipped: its own card has moved.
      7. #2 Scribe resolves.
         Ana draws Bear.
         Ana would draw a card, but the deck is empty.

    Nothing is left pending.

    Table
      Ana (life 20)
        play: Scribe
        hand: Bear
        discard: Bolt
      Ben (life 20)
        exile: Phoenix
      Cy (life 20)
        play: Crow
    """
  expect_report(game, expected)
}
