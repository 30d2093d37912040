// These tests run the real main on a simulated machine.
import server/scenarios { CommandResult, run_command, start_command, write_file }
import ./commands { expect_mistake, expect_report }
import ./random_games { random_game }

const card_file = """
  card Bear (creature, health 2)
  card Bolt (spell)
    action: deal 3 damage to target creature
  """

const table_file = """
  player Ana (life 20)
    hand: Bolt
  player Ben (life 20)
    play: Bear
  choices
    Ana plays Bolt targeting Bear
  """

fn with_tool(scene: fn()) {
  scenarios.run(main, autostart: false, files: [("cards", card_file), ("table", table_file)], scene)
}

test "the whole report" with scenarios {
  expected = """
    Chain 1
      1. Ana plays Bolt.
         Bolt goes from hand to the stack.
         #1 Bolt is pending, targeting Bear.
      2. #1 Bolt resolves.
         Bear is still a legal target.
         Bear takes 3 damage (damage 3, health 2).
         Bolt goes to the discard.
      3. The damage on Bear is lethal.
         Bear dies.

    Nothing is left pending.

    Table
      Ana (life 20)
        discard: Bolt
      Ben (life 20)
        discard: Bear
    """
  with_tool(() => {
    expect run_command("cards table") == CommandResult { stdout: "{expected}\n" }
  })
}

test "a file of cards can be checked by itself" with scenarios {
  with_tool(() => {
    expect run_command("cards") == CommandResult {
      stdout: "Read 2 cards with no mistakes. There are no choices to rule on.\n",
    }
  })
}

test "bad input exits with 2, and an undecided chain with 3" with scenarios {
  with_tool(() => {
    expect run_command("x")
      == CommandResult { exit_code: 2, stderr: "rulings: \"x\": no such file or folder\n" }
    expect run_command("table")
      == CommandResult { exit_code: 2, stderr: "rulings: table:2: no card is named Bolt\n" }
    expect run_command("").exit_code == 2
    expect run_command("cards table --max-rulings 0").exit_code == 2
    expect run_command("cards table --max-rulings 1").exit_code == 3
    expect run_command("cards table --max-rulings 3").exit_code == 3

    write_file("more", "choices\n  Ben plays Bolt")
    illegal = run_command("cards table more")
    expect illegal.exit_code == 2
    expect illegal.stdout.contains("Bear dies.\n\nSTOPPED at more:2: Bolt belongs to Ana\n")
  })
}

test "a repeat exits with 1" with scenarios {
  with_tool(() => {
    write_file(
      "well",
      "card Well\n  action: gain 1 life\nplayer Ana (life 1)\n  play: Well\nchoices\n  Ana uses Well",
    )
    expect run_command("well").exit_code == 1
  })
}

test "a reader that goes away ends the tool with 141" with scenarios {
  with_tool(() => {
    process = start_command("cards table")
    process.close_output()
    expect process.wait_for_exit(1m) == 141
  })
}

test "a damaged file is refused or ruled on, and never crashes" (
  seed: u8,
  edits: [(u16, u16?); 2],
) {
  var pieces = random_game(seed).split(' ').map(piece => "{piece}")
  for (at, from) in edits {
    index = Int(at) % pieces.size
    pieces[index] = if from is some(other) { pieces[Int(other) % pieces.size] } else { "" }
  }

  situation = read_situation(words.sections("f", pieces.join(" "))) catch _ { return }
  expect report(referee.rule(situation.board, situation.chains, 200)).contains("Table")
}

test "a ruling never speaks of negative damage" with scenarios {
  game = """
    card Bear (creature, health 2)
    card Buckler (relic)
      if a friendly creature would take damage: deal that much minus 3 damage to it instead
    card Spark (spell)
      action: deal 1 damage to target creature
    player Ana (life 20)
      hand: Spark
    player Ben (life 20)
      play: Bear, Buckler
    choices
      Ana plays Spark targeting Bear
    """
  expected = """
    Chain 1
      1. Ana plays Spark.
         Spark goes from hand to the stack.
         #1 Spark is pending, targeting Bear.
      2. #1 Spark resolves.
         Bear is still a legal target.
         Bear would take 1 damage, but Buckler replaces that. Cards only react to what happens instead.
         Bear would take 0 damage, but that comes to nothing.
         Spark goes to the discard.

    Nothing is left pending.

    Table
      Ana (life 20)
        discard: Spark
      Ben (life 20)
        play: Bear, Buckler
    """
  expect_report(game, expected)
}

test "the standing order that covers most is used, unless all of another have reacted"
    with scenarios {
  game = """
    card Bear (creature, health 2)
    card Priest (creature, health 1)
      when another creature dies: return it to hand
    card Crow (creature, health 1)
      when another creature dies: exile it
    card Scribe (creature, health 1)
      when you gain life: draw a card
    card Doom (spell)
      action: destroy target creature
    player Ana (life 20)
      hand: Doom, Doom
    player Ben (life 20)
      play: Bear, Bear, Priest, Crow, Scribe
    choices
      Ana plays Doom 1 targeting Bear 1
      Ben always orders Crow, Scribe
      Ben always orders Scribe, Priest, Crow
      Ben always orders Crow, Priest, Scribe
      Ana plays Doom 2 targeting Bear 2
      Ben always orders Scribe, Priest, Crow
      Ben always orders Crow
    """
  expected = """
    Chain 1
      1. Ana plays Doom 1.
         Doom 1 goes from hand to the stack.
         #1 Doom 1 is pending, targeting Bear 1.
      2. #1 Doom 1 resolves.
         Bear 1 is still a legal target.
         Bear 1 dies.
         Doom 1 goes to the discard.
      3. There are 2 reactions at once.
         Ben chooses the order of their own.
         Crow reacts because Bear 1 dies.
         #2 Crow is pending.
         Priest reacts because Bear 1 dies.
         #3 Priest is pending.
      4. #3 Priest resolves, as the newest of 2 pending effects.
         Bear 1 returns to hand.
      5. #2 Crow resolves.
         One part is skipped: the card that it reacted to has moved.

    Chain 2
      6. Ana plays Doom 2.
         Doom 2 goes from hand to the stack.
         #4 Doom 2 is pending, targeting Bear 2.
      7. #4 Doom 2 resolves.
         Bear 2 is still a legal target.
         Bear 2 dies.
         Doom 2 goes to the discard.
      8. There are 2 reactions at once.
         Ben chooses the order of their own.
         Priest reacts because Bear 2 dies.
         #5 Priest is pending.
         Crow reacts because Bear 2 dies.
         #6 Crow is pending.
      9. #6 Crow resolves, as the newest of 2 pending effects.
         Bear 2 is exiled.
     10. #5 Priest resolves.
         One part is skipped: the card that it reacted to has moved.

    Nothing is left pending.

    Table
      Ana (life 20)
        discard: Doom 1, Doom 2
      Ben (life 20)
        play: Priest, Crow, Scribe
        hand: Bear 1
        exile: Bear 2
    """
  expect_report(game, expected)
}

test "a plain order still waits until all that it names react at once" with scenarios {
  game = """
    card Bear (creature, health 2)
    card Priest (creature, health 1)
      when another creature dies: return it to hand
    card Crow (creature, health 1)
      when another creature dies: exile it
    card Scribe (creature, health 1)
      when you gain life: draw a card
    card Doom (spell)
      action: destroy target creature
    player Ana (life 20)
      hand: Doom
    player Ben (life 20)
      play: Bear, Priest, Crow, Scribe
    choices
      Ana plays Doom targeting Bear
      Ben orders Crow, Priest, Scribe
      Ben always orders Scribe, Priest
    """
  expected = """
    Chain 1
      1. Ana plays Doom.
         Doom goes from hand to the stack.
         #1 Doom is pending, targeting Bear.
      2. #1 Doom resolves.
         Bear is still a legal target.
         Bear dies.
         Doom goes to the discard.
      3. There are 2 reactions at once.
         Ben chooses the order of their own.
         Crow reacts because Bear dies.
         #2 Crow is pending.
         Priest reacts because Bear dies.
         #3 Priest is pending.
      4. #3 Priest resolves, as the newest of 2 pending effects.
         Bear returns to hand.
      5. #2 Crow resolves.
         One part is skipped: the card that it reacted to has moved.

    STOPPED at game.txt:16: the chain ended, and this choice never came up
    The choice at game.txt:16 wasn't reached.

    Table
      Ana (life 20)
        discard: Doom
      Ben (life 20)
        play: Priest, Crow, Scribe
        hand: Bear
    """
  expect_report(game, expected, exit_code: 2)
}

test "a spell that targets itself exits with 2" with scenarios {
  game = """
    card Bargain (spell)
      action: discard target friendly card; deal 5 damage to target player
    player Ana (life 20)
      hand: Bargain
    player Ben (life 20)
    choices
      Ana plays Bargain targeting Bargain, Ben
    """
  expected = """
    STOPPED at game.txt:7: Bargain can't target itself

    Table
      Ana (life 20)
        hand: Bargain
      Ben (life 20)
    """
  expect_report(game, expected, exit_code: 2)
}

test "damage from an opponent is a mistake in the file" with scenarios {
  game = """
    card Ward (relic)
      if you would take damage from an opponent: nothing happens instead
    card Bolt (spell)
      action: deal 3 damage to target player
    player Ana (life 20)
      hand: Bolt
    player Ben (life 3)
      play: Ward
    choices
      Ana plays Bolt targeting Ben
    """
  expect_mistake(
    game,
    "game.txt:2: only a card deals damage, so say 'from an enemy card' or 'from a friendly card'",
  )
}

test "an effect on 'you or a creature' is a mistake in the file" with scenarios {
  game = """
    card Pact (spell)
      action: deal 2 damage to you or a creature
    card Bear (creature, health 2)
    player Ana (life 2)
      hand: Pact
      play: Bear
    player Ben (life 20)
      play: Bear
    choices
      Ana plays Pact
    """
  expect_mistake(game, "game.txt:2: 'you or …' needs 'target' or 'each' before it")
}

test "the right ways to write a source, a counter's name and 'you' are read" with scenarios {
  game = """
    card Ward (relic)
      if you would take damage from an enemy card: nothing happens instead
    card Bear (creature, health 3)
      when this gets +1/+1 counters: you with a mana counter gain that much life
    card Pact (spell)
      action: deal 2 damage to each creature or you; deal 1 damage to each opponent; put a +1/+1 counter on each creature
    player Ana (life 20)
      hand: Pact
    player Ben (life 20, 1 mana counter)
      play: Ward, Bear
    choices
      Ana plays Pact
    """
  expected = """
    Chain 1
      1. Ana plays Pact.
         Pact goes from hand to the stack.
         #1 Pact is pending.
      2. #1 Pact resolves.
         Ana takes 2 damage (life 18).
         Bear takes 2 damage (damage 2, health 3).
         Ben would take 1 damage, but Ward replaces that. Cards only react to what happens instead.
         Bear gets 1 +1/+1 counter (now 1).
         Pact goes to the discard.
      3. There is 1 reaction.
         Bear reacts because Bear gets 1 +1/+1 counter.
         #2 Bear is pending.
      4. #2 Bear resolves.
         Ben gains 1 life (life 21).

    Nothing is left pending.

    Table
      Ana (life 18)
        discard: Pact
      Ben (life 21, 1 mana counter)
        play: Ward, Bear (damage 2, 1 +1/+1 counter)
    """
  expect_report(game, expected)
}
