import server/scenarios
import ./commands { expect_report }
import ./random_games { counter_game, random_game, with_limits }
import ./samples { expect_rulings, outcome_of, situation_of }

const designs = """
  card Bear (creature, health 2)
  card Pinger (creature, health 1)
    action (tap this): deal 1 damage to target creature or player
  card Bolt (spell)
    action: deal 3 damage to target creature or player; gain 1 life
  card Fork (spell)
    action: destroy target untapped creature; destroy target creature
  card Blink (spell)
    action: exile target creature; return it to play
  card Deny (spell)
    action: cancel target card
  card Study (spell)
    action: draw 1000000000000 cards
  card Gamble (spell)
    action: lose 9 life; gain 9 life
  """

fn duel(ana: Str, ben: Str, moves: [Str]) -> Text { samples.duel(designs, ana, ben, moves) }

test "responses resolve from newest to oldest" {
  _ = expect_rulings(
    duel("hand: Bolt, Deny", "hand: Deny\n  play: Bear", [
      "Ana plays Bolt targeting Bear",
      "Ben responds with Deny 2 targeting Bolt",
      "Ana responds with Deny 1 targeting Deny 2",
    ]),
    [
      "#3 Deny 1 resolves, as the newest of 3",
      "Deny 2 is canceled",
      "5. #1 Bolt resolves.",
      "Bear dies",
    ],
  )
}

test "a response can wait for an older effect" {
  _ = expect_rulings(
    duel("hand: Bear", "hand: Deny\n  play: Pinger", [
      "Ana plays Bear",
      "Ben responds with Pinger targeting Ana",
      "Ben responds to Bear with Deny targeting Bear",
    ]),
    [
      "Pinger is tapped",
      "Ana takes 1 damage",
      "Ben responds with Deny",
      "Bear is canceled",
      "discard: Bear",
    ],
  )
}

test "an effect whose only target left and came back does nothing at all" {
  _ = expect_rulings(
    duel("hand: Bolt", "hand: Blink\n  play: Bear", [
      "Ana plays Bolt targeting Bear",
      "Ben responds with Blink targeting Bear",
    ]),
    [
      "Bear enters play",
      "Bear is no longer a legal target",
      "does nothing",
      "Ana (life 3)",
      "play: Bear\n",
    ],
  )
}

test "an effect skips a target that no longer fits, and does the rest" {
  _ = expect_rulings(
    duel("hand: Fork", "play: Pinger, Bear", [
      "Ana plays Fork targeting Pinger, Bear",
      "Ben responds with Pinger targeting Ana",
    ]),
    ["Pinger is no longer a legal target: it doesn't fit", "Bear dies", "play: Pinger (tapped)"],
  )
}

test "a loss is only checked between effects, and ends the game" {
  _ = expect_rulings(
    duel("hand: Gamble, Bolt", "hand: Bear", [
      "Ana plays Gamble",
      "Ana plays Bolt targeting Ben",
      "Ben plays Bear",
    ]),
    ["(life -6)", "Chain 2", "Ana gains 1 life", "no life left for Ben.", "wasn't reached"],
  )
}

test "drawing stops when the deck is empty" {
  _ = expect_rulings(duel("hand: Study\n  deck: Bear, Bolt", "hand:", ["Ana plays Study"]), [
    "draws Bear",
    "draws Bolt",
    "the deck is empty",
    "Nothing is left pending.",
  ])
}

test "a draw of no cards draws none" {
  text = samples.duel(
    "card Well\n  action: gain 1 life\n  when you gain life: draw half that many cards",
    "play: Well\n  deck: Well",
    "hand:",
    ["Ana uses Well 1"],
  )
  _ = expect_rulings(text, ["would draw a card, but that comes to nothing", "deck: Well 2"])
}

test "the action of a creature in hand can't be used" {
  _ = expect_rulings(duel("hand: Pinger", "hand:", ["Ana plays Pinger (ability 1)"]), [
    "Pinger has to be in play to use an ability",
  ])
}

test "a response that never comes up is a mistake" {
  text =
    duel("hand: Bear", "hand: Deny, Bolt", ["Ana plays Bear", "Ben responds to Bolt with Deny"])
  expect outcome_of(text).stop is some(:bad_choice(_))
}

test "the limit on rulings is for each chain" {
  text = duel("hand: Bear", "hand: Pinger", ["Ana plays Bear", "Ben plays Pinger"])
  expect outcome_of(text, 5).stop is none
  expect outcome_of(text, 4).stop == :too_long(4)
}

test "a chain that's cut off has exactly as many rulings as the limit allows" {
  limit = each(1..=8)
  outcome = outcome_of(duel("hand: Bolt", "play: Bear", ["Ana plays Bolt targeting Bear"]), limit)
  expect outcome.stop == :too_long(limit) and outcome.game.journal.rulings.size == limit
}

// Plays a chain out without looking for repeats between effects.
fn Referee.run_blind(edit self, chain: Chain) {
  @game.script.begin(chain)
  @make_move(chain.opening)
  loop {
    @check_life_and_damage()
    @make_reactions_pending()
    newest = @game.stack.items.last()?.effect.origin else return
    if @game.script.take_response(newest) is some(move) {
      @make_move(move)
    } else {
      @game.resolve_newest()
    }
  }
}

fn blind_stop(text: Str, max_rulings: Int) -> Stop? {
  situation = situation_of(text)
  var blind = Referee {
    game: Game {
      board: situation.board,
      journal: Journal.new(max_rulings),
      uses_left: UsesLeft.new(situation.board),
    },
    watch: Watch.new(situation.board),
  }

  blind.run_blind(situation.chains[0]) catch Stop(stop) { return stop }
  none
}

// The referee has to call a chain endless if it's still going when it's played out blind, and
// otherwise to stop in the same way. `seed` is only for the report of a failure.
fn expect_same_end_as_blind(text: Str, seed: Int) -> (Outcome, Stop?) {
  outcome = outcome_of(text, 5000)
  played_out = blind_stop(text, 5000)
  if played_out is some(:too_long(_)) {
    expect (seed, outcome.stop is some(:endless(_))) == (seed, true)
  } else {
    expect (seed, outcome.stop) == (seed, played_out)
  }

  (outcome, played_out)
}

test "a random chain is called endless exactly when it doesn't end by being played out" {
  set_time_limit(120s)
  var endless = 0, draining = 0
  for seed in 0..500 {
    (outcome, played_out) = expect_same_end_as_blind(random_game(seed), seed)
    if played_out is some(:too_long(_)) { endless += 1 }
    if outcome.game.journal.rulings.any(
      ruling => ruling is :repeat(repeat) and repeat.outlook is :draining
    ) {
      expect (seed, played_out is some(:lost(_))) == (seed, true)
      draining += 1
    }
  }

  expect endless >= 25 and draining >= 5
}

test "a chain with counters is endless exactly when it doesn't end, unless steering ones pile up" {
  set_time_limit(120s)
  var growing = 0, undecided = 0, long = 0
  for seed in 0..500 {
    text = counter_game(seed)
    outcome = outcome_of(text, 2000)
    played_out = blind_stop(text, 2000)
    if played_out is not some(:too_long(_)) {
      expect (seed, outcome.stop) == (seed, played_out)
      if outcome.game.journal.step_number > 12 { long += 1 }
    } else if outcome.game.journal.rulings.last() is some(:repeat(repeat)) {
      expect (seed, repeat.outlook) == (seed, :endless)
      if repeat.gains.size > 0 { growing += 1 }
    } else {
      most = outcome.game.board.tallies().filter(tally => tally.count > 15).map(tally => tally.name)
      expect (seed, most.has("fuel") or (most.has("age") and text.contains("with 6 age")))
        == (seed, true)
      undecided += 1
    }
  }

  expect growing >= 25 and undecided >= 25 and long >= 10
}

test "a chain with limits is called endless exactly when it doesn't end by being played out" {
  set_time_limit(120s)
  var ended_by_limit = 0, outlasted_limit = 0
  for seed in 0..500 {
    (outcome, played_out) = expect_same_end_as_blind(with_limits(random_game(seed), seed), seed)
    if played_out is some(:too_long(_)) {
      if outcome.game.journal.rulings.any(ruling => ruling is :at_limit(_)) { outlasted_limit += 1 }
    } else if outcome_of(random_game(seed)).stop is some(:endless(_)) {
      ended_by_limit += 1
    }
  }

  expect ended_by_limit >= 10 and outlasted_limit >= 5
}

test "a canceled cancel lets a blink take a target away" with scenarios {
  game = """
    card Bear (creature, health 2)
    card Bolt (spell)
      action: deal 3 damage to target creature; gain 1 life
    card Blink (spell)
      action: exile target friendly creature; return it to play
    card Deny (spell)
      action (pay 2 life): cancel target spell
    player Ana (life 20)
      hand: Bolt, Deny
    player Ben (life 20)
      play: Bear (tapped, damage 1, 2 growth counters)
      hand: Blink, Deny
    choices
      Ana plays Bolt targeting Bear
      Ben responds with Blink targeting Bear
      Ana responds with Deny 1 targeting Blink
      Ben responds with Deny 2 targeting Deny 1
    """
  expected = """
    Chain 1
      1. Ana plays Bolt.
         Bolt goes from hand to the stack.
         #1 Bolt is pending, targeting Bear.
      2. Ben responds with Blink.
         Blink goes from hand to the stack.
         #2 Blink is pending, targeting Bear.
      3. Ana responds with Deny 1.
         Deny 1 goes from hand to the stack.
         Ana loses 2 life (life 18).
         #3 Deny 1 is pending, targeting Blink.
      4. Ben responds with Deny 2.
         Deny 2 goes from hand to the stack.
         Ben loses 2 life (life 18).
         #4 Deny 2 is pending, targeting Deny 1.
      5. #4 Deny 2 resolves, as the newest of 4 pending effects.
         Deny 1 is still a legal target.
         Deny 1 is canceled.
         Deny 2 goes to the discard.
      6. #2 Blink resolves, as the newest of 2 pending effects.
         Bear is still a legal target.
         Bear is exiled.
         Bear enters play.
         Blink goes to the discard.
      7. #1 Bolt resolves.
         Bear is no longer a legal target: it has moved since it was chosen.
         With no legal target left, the effect does nothing.
         Bolt goes to the discard.

    Nothing is left pending.

    Table
      Ana (life 18)
        discard: Deny 1, Bolt
      Ben (life 18)
        play: Bear
        discard: Deny 2, Blink
    """
  expect_report(game, expected)
}
