// These tests run the real main on a simulated machine.
import server/scenarios { CommandResult, run_command, start_command, write_file }
import ./random_games { random_game }
import ./samples { situation_of }

const card_file = """
  card Bear (creature, health 2)
  card Bolt (spell)
    action: deal 3 damage to target creature
  """

const table_file = """
  player Ana (life 20)
    hand: Bolt
  player Ben (life 20)
    play: Bear
  choices
    Ana plays Bolt targeting Bear
  """

fn with_tool(scene: fn()) {
  scenarios.run(main, autostart: false, files: [("cards", card_file), ("table", table_file)], scene)
}

test "the whole report" with scenarios {
  expected = """
    Chain 1
      1. Ana plays Bolt.
         Bolt goes from hand to the stack.
         #1 Bolt is pending, targeting Bear.
      2. #1 Bolt resolves.
         Bear is still a legal target.
         Bear takes 3 damage (damage 3, health 2).
         Bolt goes to the discard.
      3. The damage on Bear is lethal.
         Bear dies.

    Nothing is left pending.

    Table
      Ana (life 20)
        discard: Bolt
      Ben (life 20)
        discard: Bear
    """
  with_tool(() => {
    expect run_command("cards table") == CommandResult { stdout: "{expected}\n" }
  })
}

test "a file of cards can be checked by itself" with scenarios {
  with_tool(() => {
    expect run_command("cards") == CommandResult {
      stdout: "Read 2 cards with no mistakes. There are no choices to rule on.\n",
    }
  })
}

test "bad input exits with 2, and an undecided chain with 3" with scenarios {
  with_tool(() => {
    expect run_command("x")
      == CommandResult { exit_code: 2, stderr: "rulings: \"x\": no such file or folder\n" }
    expect run_command("table")
      == CommandResult { exit_code: 2, stderr: "rulings: table:2: no card is named Bolt\n" }
    expect run_command("").exit_code == 2
    expect run_command("cards table --max-rulings 0").exit_code == 2
    expect run_command("cards table --max-rulings 1").exit_code == 3
    expect run_command("cards table --max-rulings 3").exit_code == 3

    write_file("more", "choices\n  Ben plays Bolt")
    illegal = run_command("cards table more")
    expect illegal.exit_code == 2
    expect illegal.stdout.contains("Bear dies.\n\nSTOPPED at more:2: Bolt belongs to Ana\n")
  })
}

test "a repeat exits with 1" with scenarios {
  with_tool(() => {
    write_file(
      "well",
      "card Well\n  action: gain 1 life\nplayer Ana (life 1)\n  play: Well\nchoices\n  Ana uses Well",
    )
    expect run_command("well").exit_code == 1
  })
}

test "a reader that goes away ends the tool with 141" with scenarios {
  with_tool(() => {
    process = start_command("cards table")
    process.close_output()
    expect process.wait_for_exit(1m) == 141
  })
}

test "a damaged file is refused or ruled on, and never crashes" (
  seed: u8,
  edits: [(u16, u16?); 2],
) {
  var pieces = random_game(seed).split(' ').map(piece => "{piece}")
  for (at, from) in edits {
    index = Int(at) % pieces.size
    pieces[index] = if from is some(other) { pieces[Int(other) % pieces.size] } else { "" }
  }

  situation = situation_of(pieces.join(" ")) catch _ { return }
  expect report(referee.rule(situation.board, situation.chains, 200)).contains("Table")
}
