import ./samples { all_verbs, board_of, card_named, thing_named }

fn sample_board() -> Board {
  board_of(
    """
      card Bear (creature, health 3)
        when a creature leaves play: gain 1 life
        when you take damage from a spell: gain 1 life
      card Bolt (spell)
      card Urn
      """,
    "player Ana (life 5)\n  play: Bear (damage 1), Urn\n  deck: Bolt\nplayer Ben (life 5)",
  )
}

fn event_on(board: Board, verb: Verb, name: Str, amount: Int = 1, source: Str = "Bolt") -> Event {
  Event.new(board, verb, thing_named(board, name), amount, card_named(board, source))
}

fn Event.would_match(self, pattern: Pattern, board: Board, holder: CardId) -> Bool {
  @matches(pattern, board, holder, @counters_before(board))
}

test "events change life, damage and places" {
  var board = sample_board()
  expect event_on(board, :damage, "Ana", 2).apply(edit board) == :life(3)
  expect event_on(board, :gain, "Ana", 4).apply(edit board) == :life(7)
  expect event_on(board, :damage, "Bear").apply(edit board) == :damage(2, 3)
  expect event_on(board, :heal, "Bear", 9).apply(edit board) == :damage(0, 3)
  expect event_on(board, :draw, "Ana").apply(edit board) == :drew(card_named(board, "Bolt"))
  expect event_on(board, :destroy, "Urn").apply(edit board) == :done
  expect board.cards.map(card => card.zone) == [:play, :discard, :hand]
  expect event_on(board, :gain, "Ana", Int.max_value()).apply(edit board) fails NumberTooLarge {}
}

test "an impossible event says why" {
  board = sample_board()
  expect event_on(board, :draw, "Ben").obstacle(board) == :empty_deck
  expect event_on(board, :destroy, "Ben").obstacle(board) == :is_player
  expect event_on(board, :gain, "Bear").obstacle(board) == :is_card
  expect event_on(board, :destroy, "Bolt").obstacle(board) == :is_in(:deck)
  expect event_on(board, :to_play, "Bolt").obstacle(board) == :is_spell
  expect event_on(board, :damage, "Urn").obstacle(board) == :no_health
  expect event_on(board, :untap, "Urn").obstacle(board) == :is_untapped
  expect event_on(board, :damage, "Ana", 0).obstacle(board) == :no_amount
}

test "a pattern tests the happening, the subject and the source" {
  board = sample_board()
  bear = card_named(board, "Bear")
  patterns = board.cards[bear].design.abilities.filter_map(ability => ability.role.pattern())
  expect event_on(board, each(Verb.destroy, Verb.to_hand), "Bear")
    .would_match(patterns[0], board, bear)
  expect not event_on(board, :tap, "Bear").would_match(patterns[0], board, bear)
  expect not event_on(board, :destroy, "Urn").would_match(patterns[0], board, bear)
  expect event_on(board, :damage, "Ana").would_match(patterns[1], board, bear)
  expect not event_on(board, :damage, "Ana", source: "Urn").would_match(patterns[1], board, bear)
}

test "only a card that moves out of play leaves play" {
  (verb, zone) = (each(all_verbs), each(Zone.all))
  var board = sample_board()
  bear = card_named(board, "Bear")
  if zone is not :play { board.move(bear, zone) }
  event = event_on(board, verb, "Bear")
  if event.obstacle(board) is not none { return }

  pattern = board.cards[bear].design.abilities[0].role.pattern() else panic("it's a reaction")
  expect event.would_match(pattern, board, bear)
    == (zone is :play and verb is :destroy | :exile | :to_hand | :to_deck)
}
