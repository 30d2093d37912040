import ./samples { board_of, card_named, duel, outcome_of, thing_named }
import ./targets { sight }

fn sample_board() -> Board {
  board_of(
    "card Urn\n  when a card takes damage: gain 1 life\ncard Bear",
    "player Ana (life 5)\n  play: Urn, Bear",
  )
}

test "a canceled card's effect leaves the stack, and its reaction stays" {
  board = sample_board()
  urn = card_named(board, "Urn")
  this = sight(board, :card(urn))
  var stack = Stack.new()
  _ = stack.push(Effect { origin: :reaction(AbilityId { card: urn, index: 0 }), this })
  _ = stack.push(Effect { origin: :entering(urn), this })
  _ = stack.push(Effect { origin: :entering(card_named(board, "Bear")), this })
  stack.withdraw(urn)
  expect stack.pop_newest()?.number == 3
  expect stack.pop_newest()?.number == 1
  expect stack.pop_newest() is none
}

test "a reaction loses a card that has moved, but still knows its owner and the amount" {
  var board = sample_board()
  (urn, bear) = (card_named(board, "Urn"), card_named(board, "Bear"))
  this = sight(board, :card(urn))
  effect = Effect {
    origin: :reaction(AbilityId { card: urn, index: 0 }),
    this,
    cause: Cause { subject: sight(board, :card(bear)), source: this, amount: 5 },
  }

  board.move(bear, :exile)
  scope = effect.scope(board)
  expect scope.subjects(board, :the(:subject)).is_empty()
  expect scope.subjects(board, :owner_of(:subject)) == [thing_named(board, "Ana")]
  expect [Amount.twice, Amount.half, Amount.plus(-1)].map(amount => scope.amount(amount))
    == [10, 2, 4]
}

test "'that much minus' leaves what's over, or else 0, in any effect that has an amount" {
  (had, less) = (each(1..=4), each(0..=4))
  effect = each(
    "deal * damage to this",
    "heal * damage from this",
    "gain * life",
    "lose * life",
    "draw * cards",
  ).replace("*", "that much minus {less}")
  ability = each(
    "if an opponent would gain life: {effect} instead",
    "when an opponent gains life: {effect}",
  )
  text = duel(
    "card Urn (health 9)\n  action: each opponent gains {had} life\n  {ability}",
    "play: Urn (damage 4)\n  deck: Urn, Urn, Urn, Urn",
    "hand:",
    ["Ana uses Urn 1"],
  )

  game = outcome_of(text).game
  ruled = game.journal.rulings.sum(ruling => match ruling {
    :happens(event, _) | :impossible(event, _) if game.board.name(event.subject) != "Ben" =>
      event.amount
    else => 0
  })

  expect ruled == if had > less { had - less } else { 0 }
}
