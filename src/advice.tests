// Follows the command's own advice about which line to add.
import server/scenarios
import ./commands { expect_report }
import ./random_games { random_game }
import ./report { report }
import ./samples { duel, expect_rulings, outcome_of }

// The line that the report asks for, with the last option in each blank.
fn advice_in(printed: Str) -> Text? {
  var line: Text = (try printed.cut_text("Add: ").1).cut('\n').0
  while line.cut('<') is (start, some(rest)) {
    (options, end) = rest.cut('>')
    line = "{start}{options.cut_last('|').1?.trim() else options}{end else panic("it's closed")}"
  }

  line
}

fn with_advice(text: Str) -> Text {
  "{text}\n  {advice_in(report(outcome_of(text))) else panic("it asks for a line")}"
}

const designs = """
  card Rat (creature, health 1)
  card Bear (creature, health 2)
  card Archer
    when a creature dies: deal 1 damage to target creature
  card Murder (spell)
    action: destroy target creature
  """

test "the line to add doesn't change a target that was already ruled on" {
  text = duel(designs, "hand: Murder\n  play: Rat, Rat, Rat, Rat", "play: Archer", [
    "Ana plays Murder targeting Rat 1",
    "Ben always aims Archer at Rat 2",
  ])
  _ = expect_rulings(with_advice(text), ["Rat 1 dies", "Rat 2 dies", "Rat 4 dies", "Rat 3 dies"])
}

test "a plain line is asked for unless the same ability has gone without one in this chain" {
  start = duel(designs, "hand: Murder, Murder\n  play: Rat, Rat, Rat, Rat, Bear", "play: Archer", [
    "Ana plays Murder 1 targeting Rat 1",
  ])
  (choices, advice) = each(
    ("Ben aims Archer at Rat 2", "Add: Ben aims"),
    ("Ben always aims Archer at Rat 2", "Add: Ben always aims"),
    ("Ben always aims Archer at Bear\n  Ana plays Murder 2 targeting Rat 2", "Add: Ben aims"),
  )
  _ = expect_rulings("{start}\n  {choices}", [advice])
}

test "in a random game, each line to add takes the rulings on from where they stopped" {
  // Each card keeps only its aims at two of the creatures, so that it soon has to be asked.
  var text = random_game(each(0..500))
    .lines()
    .filter(
      line => not ["accepts", "at A", "at B", "at C", "at F"].any(part => line.contains(part))
    )
    .join("\n")
  for _ in 0..10 {
    earlier = outcome_of(text)
    if earlier.stop is not some(:needs_targets(_, _, _) | :needs_consent(_)) { break }

    text = with_advice(text)
    (had, has) = (earlier.game.journal.rulings, outcome_of(text).game.journal.rulings)
    expect has.size > had.size and has[..had.size] == had
  }
}

test "the line to add has quotes where a name needs them" {
  text = duel(
    `card "Rex, the Bold" (creature, health 1)`
      + "\ncard Ambush at Dawn\n  action: gain 1 life\n  when you gain life: destroy target creature",
    "play: Ambush at Dawn",
    `play: "Rex, the Bold", "Rex, the Bold"`,
    ["Ana uses Ambush at Dawn"],
  )
  _ = expect_rulings(text, [
    `Add: Ana aims "Ambush at Dawn" (ability 2) at <"Rex, the Bold 1" | "Rex, the Bold 2">`,
  ])
}

// The example that a refusal gives, as in "say which, as in 'Rat 1'".
fn example_in(message: Str) -> Text {
  (message.cut_text("as in '").1 else panic("it gives an example")).trim_suffix("'")
}

test "every line or name that's suggested can be read back, whatever is in the names" {
  part = each(
    each("and", "7", "O'Neil", ",", ":", ";", "(", ")", "#", "\u{a0}", "AT", "to", "with"),
    each("plays", "uses", "responds", "aims", "accepts", "declines", "orders", "applies"),
    each("always", "sacrificing", "targeting"),
  )
  start = """
    card "X {part} Y"
      action: gain 1 life
      action: draw a card
      when you gain life: you may tap target card
    player "P {part} Q" (life 1)
      play: "X {part} Y"
      hand: "X {part} Y"
    player Ben (life 1)
      play: Rock
    card Rock
    choices
    """
  opening = "{start}\n  \"P {part} Q\" uses"

  var copy_name = ""
  _ = outcome_of("{opening} \"X {part} Y\"") catch mistake {
    copy_name = example_in(mistake.message)
  }

  some(:bad_choice(refusal)) =
    outcome_of("{opening} {copy_name}").stop else panic("there are two actions")
  text = "{opening} {example_in(refusal.message)}"
  expect outcome_of(with_advice(with_advice(text))).stop is none
}

test "a standing aim that has lapsed stops the command, which asks for another" with scenarios {
  game = """
    card Rat (creature, health 1)
    card Archer (relic)
      when a creature dies: deal 1 damage to target creature
    card Doom (spell)
      action: destroy target creature
    player Ana (life 20)
      play: Rat, Rat, Rat, Rat
      hand: Doom
    player Ben (life 20)
      play: Archer
    choices
      Ana plays Doom targeting Rat 1
      Ben always aims Archer at Rat 2
    """
  expected = """
    Chain 1
      1. Ana plays Doom.
         Doom goes from hand to the stack.
         #1 Doom is pending, targeting Rat 1.
      2. #1 Doom resolves.
         Rat 1 is still a legal target.
         Rat 1 dies.
         Doom goes to the discard.
      3. There is 1 reaction.
         Archer reacts because Rat 1 dies.
         #2 Archer is pending, targeting Rat 2.
      4. #2 Archer resolves.
         Rat 2 is still a legal target.
         Rat 2 takes 1 damage (damage 1, health 1).
      5. The damage on Rat 2 is lethal.
         Rat 2 dies.
      6. There is 1 reaction.
         Archer reacts because Rat 2 dies.

    STOPPED for a choice. Add: Ben always aims Archer at <Rat 3 | Rat 4>

    Table
      Ana (life 20)
        play: Rat 3, Rat 4
        discard: Rat 1, Doom, Rat 2
      Ben (life 20)
        play: Archer
    """
  expect_report(game, expected, exit_code: 2)
}
