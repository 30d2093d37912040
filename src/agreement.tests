// Compares the referee with the plain one in model.tests, ruling by ruling.
import ./cards
import ./model { Ending, Entry, Model, Piece }
import ./random_games { counter_game, random_game, response_game, with_limits }
import ./referee
import ./rulings { Ruling, Stop }
import ./same_words { bomb_game, keg_game }
import ./samples { all_verbs, situation_of }
import ./situation { Situation }
import ./wide_games { wide_games }

fn entry_for(ruling: Ruling) -> Entry? {
  match ruling {
    :step(_, :move(move)) => :moves(move.ability.card)
    :step(_, :resolves(pending, _)) => :resolves(pending.effect.origin.card())
    :replaced(event, id, _) => :replaced(id, event.verb, event.subject)
    :happens(event, _) => :happens(
      event.verb,
      event.subject,
      event.amount,
      if event.verb is :damage { event.source } else { none },
    )
    :reacts(id, _) => :reacts(id)
    :at_limit(id) => :at_limit(id)
    else => none
  }
}

fn ending_for(stop: Stop?) -> Ending {
  match stop {
    none => :settled
    some(:lost(players)) => :lost(players)
    some(:bad_choice(mistake)) => :refused(mistake.spot.line)
    some(:needs_targets(id, _, _) | :needs_consent(id)) => :asks(id)
    some(:endless(_) | :too_long(_) | :number_too_large) => :goes_on
  }
}

// Wherever the model is back in a position from before a response, a repeat has to have been
// flagged since that response. One that was made with more pending doesn't count, since a position
// isn't flagged again as the effects that piled up resolve.
fn expect_flags(rulings: [Ruling], model: Model) {
  var logged = 0, flags = List<Int>()
  for ruling in rulings {
    if ruling is :repeat(_) { flags.push(logged) }
    if entry_for(ruling) is not none { logged += 1 }
  }

  for index, now in model.chances {
    response = model.chances[..index].last_where(
      each => each.is_taken and each.older.size <= now.older.size
    ) else continue
    is_back = model.chances.any(earlier => {
      earlier.logged <= response.logged
        and now.older.first_items(earlier.older.size) == earlier.older
        and earlier.position == now.position
    })

    if is_back and now.logged <= logged {
      expect flags.any(flag => response.logged < flag <= now.logged)
    }
  }
}

fn expect_agreement(situation: Situation) {
  outcome = referee.rule(situation.board, situation.chains, 5000)
  entries = outcome.game.journal.rulings.filter_map(ruling => entry_for(ruling))
  var model = Model.new(situation.board)
  ending = model.play(situation.chains)
  expect entries.first_items(model.log.size) == model.log.first_items(entries.size)
  expect_flags(outcome.game.journal.rulings, model)

  // Where the model gave up, the referee got at least as far, unless it saw a loop.
  if ending is :goes_on {
    expect entries.size >= model.log.size or outcome.stop is some(:endless(_))
    return
  }

  expect (ending_for(outcome.stop), entries.size) == (ending, model.log.size)
  board = outcome.game.board
  expect board.players.map(player => player.life) == model.lives.values()
  expect Map.of(board.tallies(), tally => ((tally.holder, tally.name), tally.count))
    == model.counters.filter((_, count) => count != 0)
  expect board.card_ids().sorted_by(id => board.cards[id].arrival) == model.order
  expect board.cards.map(card => Piece {
    zone: card.zone,
    damage: card.damage,
    is_tapped: card.is_tapped,
  }) == model.pieces.values()
}

test "the referee agrees with the model on games that often loop" {
  expect_agreement(situation_of(random_game(each(0..500))))
}

test "the referee agrees with the model on games that loop with counters" {
  expect_agreement(situation_of(counter_game(each(0..500))))
}

test "the referee agrees with the model on games that are full of replacements" {
  expect_agreement(situation_of(bomb_game(each(0..500), is_replaced: true)))
}

test "the referee agrees with the model on replacements that move each other's cards" {
  expect_agreement(situation_of(keg_game(each(0..500), is_replaced: true)))
}

test "the referee agrees with the model on games that use the whole language" {
  for situation in wide_games(each(0..500)) { expect_agreement(situation) }
}

test "the referee agrees with the model on such games with counters" {
  for situation in wide_games(each(0..500), has_counters: true) { expect_agreement(situation) }
}

test "those games have every kind of event, and each is also replaced and reacted to" {
  set_time_limit(120s)
  var seen = Set<(Text, cards.Verb)>(), settled = 0
  has_counters = each(false, true)
  for seed in 0..500 {
    situation = wide_games(seed, has_counters).last() else panic("there's at least one")
    outcome = referee.rule(situation.board, situation.chains, 1000)
    if outcome.stop is none and situation.chains.size > 1 { settled += 1 }
    for ruling in outcome.game.journal.rulings {
      if ruling is :replaced(event, _, _) { seen.add(("replaced", event.verb)) }
      if ruling is :reacts(_, event) { seen.add(("reacted to", event.verb)) }
    }
  }

  verbs = all_verbs.filter(verb => has_counters or verb is not :put(_) | :remove(_))
  expect verbs.filter(verb => not seen.has(("replaced", verb))) == [:play]
  expect verbs.all(verb => seen.has(("reacted to", verb)))
  expect settled >= 50
}

test "the referee agrees with the model on single chains with limits" {
  seed = each(0..200)
  text = each(random_game(seed), counter_game(seed), bomb_game(seed, is_replaced: true))
  expect_agreement(situation_of(with_limits(text, seed)))
}

test "the referee agrees with the model on limits over several chains" {
  for situation in wide_games(each(0..400), has_counters: true, has_limits: true) {
    expect_agreement(situation)
  }
}

test "the referee agrees with the model on games that are full of responses" {
  seed = each(0..500)
  text = each(response_game(seed), with_limits(response_game(seed), seed))
  expect_agreement(situation_of(text))
}
