// rulings FILE... [--max-rulings N]
import cli
import io
import system
import ./referee { Outcome }
import ./report { report }
import ./situation { Situation, read_situation }
import ./words { Mistake, Section }

// Resolves a playtest situation, and prints a ruling for each step. The files hold the cards, the
// table position and the players' choices.
data Options {
  files: Files,
  max_rulings: Limit = 10_000,  // give up on a chain after this many rulings
}

type Files = List<cli.File> where it.size > 0
type Limit = Int where it >= 1

Options is cli.Cli { files as "FILE", max_rulings as "--max-rulings N" }

table Exit    | code: u8 {
  settled     | 0
  repeats     | 1
  bad_input   | 2
  undecided   | 3
  output_lost | 4
}

fn exit_for(outcome: Outcome) -> Exit {
  match outcome.stop {
    none | some(:lost(_) | :endless(_)) => if outcome.game.journal.rulings.any(
      ruling => ruling is :repeat(_)
    ) {
      :repeats
    } else {
      :settled
    }
    some(:bad_choice(_) | :needs_targets(_, _, _) | :needs_consent(_)) => :bad_input
    some(:too_long(_) | :number_too_large) => :undecided
  }
}

fn read_files(files: [cli.File]) -> Situation {
  var sections = List<Section>()
  for file in files {
    sections.append(words.sections(file.text(), io.read_text(file.path())))
  }

  read_situation(sections)
}

fn complain(exit: Exit, message: Str) -> u8 {
  io.report(exit.code, "rulings: {system.unquoted_line(message)}")
}

fn print(text: Str, exit: Exit) -> u8 {
  io.with_stdout(add => add(text)) catch e {
    return complain(:output_lost, "the output is incomplete: {e}")
  }

  exit.code
}

pub fn main() -> u8 {
  options = cli.read<Options>("rulings") catch e { return cli.report(e) }
  situation = read_files(options.files) catch failure {
    return match failure {
      io.Error(e) => complain(:bad_input, "{e}")
      Mistake(mistake) => complain(:bad_input, mistake.describe())
    }
  }

  if situation.chains.is_empty() {
    count = situation.design_count.with_noun("card", "cards")
    return print("Read {count} with no mistakes. There are no choices to rule on.\n", :settled)
  }

  outcome = referee.rule(situation.board, situation.chains, options.max_rulings)
  print(report(outcome), exit_for(outcome))
}
