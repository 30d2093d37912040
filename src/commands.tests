// Runs the real main on one situation, for tests that check all that the command prints.
import server/scenarios { CommandResult, run_command }
import ./main

pub fn expect_report(game: Str, expected: Str, exit_code: u8 = 0) {
  expect_result(game, CommandResult { exit_code, stdout: "{expected}\n" })
}

pub fn expect_mistake(game: Str, message: Str) {
  expect_result(game, CommandResult { exit_code: 2, stderr: "rulings: {message}\n" })
}

fn expect_result(game: Str, expected: CommandResult) {
  scenarios.run(main.main, autostart: false, files: [("game.txt", game)], () => {
    expect run_command("game.txt") == expected
  })
}
