import server/scenarios
import ./commands { expect_report }
import ./samples { duel, expect_rulings, situation_of }

const position = """
  card Rat (creature)
  card Bolt (spell)
    action: deal 1 damage to target creature
  card Altar
    action (tap this): gain 1 life
    action (pay 3 life, pay 3 life): draw a card
    action (sacrifice this, sacrifice a creature, sacrifice a creature, pay 5 life): draw a card
  player Ana (life 5)
    play: Altar (tapped), Rat, Rat
    hand: Bolt, Rat
  player Ben (life 5)
    play: Rat
  choices
  """

fn checked(choice: Str) -> LegalMove {
  situation = situation_of("{position}\n  {choice}")
  check_move(situation.chains[0].opening, situation.board)
}

fn reason_against(choice: Str) -> Text {
  _ = checked(choice) catch mistake { return mistake.message }
  "it's legal"
}

expect checked("Ana plays Rat 3").origin is :entering(_)
expect checked("Ana plays Bolt targeting Rat 4").origin is :spell(_)

expect checked("Ana uses Altar (ability 3) sacrificing Rat 1, Rat 2").payments
    .map(payment => payment.verb)
  == [:destroy, :destroy, :destroy, :lose]

test "an illegal move is refused, with the reason" {
  for (choice, reason) in [
    ("Ben plays Bolt targeting Rat 1", "Bolt belongs to Ana"),
    ("Ana plays Altar", "Altar is in play, but a card is played from hand or used in play"),
    ("Ana uses Bolt", "Bolt is in hand, but a card is played from hand or used in play"),
    ("Ana plays Bolt", "Bolt needs 1 target, not 0"),
    ("Ana plays Bolt targeting Rat 3", "Rat 3 doesn't fit Bolt's 'target creature'"),
    ("Ana uses Rat 1", "Rat 1 has no such action"),
    ("Ana uses Altar", "say which action, as in 'Altar (ability 1)'"),
    ("Ana uses Altar (ability 1)", "Altar has to be untapped and in play to pay its cost"),
    ("Ana uses Altar (ability 2)", "Altar costs more life than its owner has"),
    ("Ana uses Altar (ability 3)", "Altar needs 2 cards after 'sacrificing'"),
  ] {
    expect reason_against(choice) == reason
  }
}

test "a sacrifice can't be made twice, from hand, or of another player's card" {
  victim = each("Rat 1", "Rat 3", "Rat 4")
  expect reason_against("Ana uses Altar (ability 3) sacrificing Rat 1, {victim}")
    == "{victim} can't pay for 'sacrifice a creature'"
}

const self_seekers = """
  card Bargain (spell)
    action: deal 1 damage to target player; discard target friendly card
    action (pay 9 life): discard target friendly card; deal 1 damage to target player
    action (pay 1 life): discard target friendly card
  card Idol
    action: tap target card
    when this is tapped: untap target card
  card Imp
    when this is played: exile target card on the stack
  """

test "targeting itself is reported after a card's other target problems, and before its costs" {
  (choice, ruling) = each(
    ("(ability 1) targeting Ben, Bargain 1", "Bargain 1 can't target itself"),
    ("(ability 1) targeting Ben, Bargain 2", "Bargain 2 is discarded"),
    ("(ability 2) targeting Bargain 1", "Bargain 1 needs 2 targets, not 1"),
    ("(ability 2) targeting Bargain 1, Bargain 2", "Bargain 2 doesn't fit"),
    ("(ability 2) targeting Bargain 1, Ben", "Bargain 1 can't target itself"),
    ("(ability 2) targeting Bargain 2, Ben", "Bargain 1 costs more life"),
  )
  text = duel(self_seekers, "hand: Bargain, Bargain", "hand:", ["Ana plays Bargain 1 {choice}"])
  _ = expect_rulings(text, [ruling])
}

test "a response can't target itself either, and nothing is paid or moved" {
  text = duel(self_seekers, "hand: Idol", "hand: Bargain", [
    "Ana plays Idol",
    "Ben responds with Bargain (ability 3) targeting Bargain",
  ])
  _ = expect_rulings(text, ["Bargain can't target itself", "Ben (life 3)\n    hand: Bargain\n"])
}

test "a card in play may target itself, and so may a reaction" {
  text = duel(self_seekers, "hand: Imp", "play: Idol", [
    "Ana plays Imp",
    "Ana aims Imp at Imp",
    "Ben responds with Idol targeting Idol",
    "Ben aims Idol at Idol",
  ])
  _ = expect_rulings(text, [
    "Idol is tapped", "Idol is untapped", "Imp is exiled", "Nothing is left",
  ])
}

test "a spell that targets itself exits with 2" with scenarios {
  game = """
    card Bargain (spell)
      action: discard target friendly card; deal 5 damage to target player
    player Ana (life 20)
      hand: Bargain
    player Ben (life 20)
    choices
      Ana plays Bargain targeting Bargain, Ben
    """
  expected = """
    STOPPED at game.txt:7: Bargain can't target itself

    Table
      Ana (life 20)
        hand: Bargain
      Ben (life 20)
    """
  expect_report(game, expected, exit_code: 2)
}
