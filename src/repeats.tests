import server/scenarios
import ./commands { expect_report }
import ./samples { expect_rulings, outcome_of }

const designs = """
  card Bear (creature, health 9)
  card Spark (spell)
    action: gain 1 life
  card Jab (spell)
    action: deal 1 damage to each creature
  card Feast (spell)
    action: gain 1 life; gain 1 life; gain 1 life
  card Toll
    when you gain life: lose 1 life
    when you lose life: draw a card
  card Banish (spell)
    action: exile target card
  card Ghost
    when this enters play: exile this; return this to play
  card Echo
    when you gain life: gain 1 life
  card Whim
    when you gain life: you may gain 1 life
  card Swell
    when you gain life: gain that much plus 1 life
  card Surge
    when you gain life: gain twice that much life
  card Leech
    when you gain life: each opponent loses 1 life; gain 1 life
  card Reader
    when you gain life: draw a card
    when you draw a card: gain 1 life
  card Thorn
    when a creature takes damage: deal 1 damage to it
  card Zombie (creature, health 1)
    if this would die: deal 1 damage to this instead
  card Phoenix (creature)
    when this dies: return this to play
  card Wheel (engine)
    when you gain life: gain 1 life; draw a card; discard each trap; return each card in hand to deck
  card Trap (trap)
    when this is discarded: destroy each engine
  card Latch
    action: gain 1 life
    when you gain life: destroy each tapped card; tap this; gain 1 life
  card Fade
    when you gain life: gain that much minus 1 life
  card Plenty (spell)
    action: gain 4 life
  card Well
    action: gain 1 life
  card Giver
    when you gain life: target player gains 1 life
  card Cap
    if you would gain life: gain 1 life instead
  card Altar
    action (sacrifice a creature): each opponent loses 1 life
  """

fn duel(ana: Str, ben: Str, moves: [Str], life: Int = 3) -> Text {
  samples.duel(designs, ana, ben, moves, life)
}

// Ana gains 1 life with these cards in play.
fn sparked(in_play: Str, life: Int = 3) -> Text {
  duel("hand: Spark\n  play: {in_play}", "hand: Banish", ["Ana plays Spark"], life)
}

test "an exact repeat is endless, though the card has moved in between" {
  _ = expect_rulings(duel("hand: Ghost", "hand:", ["Ana plays Ghost"]), [
    "4. #2 Ghost resolves",
    "REPEAT of the position before step 4. ",
    "never ends",
    "Still pending, newest first: #3 Ghost.",
  ])
}

test "a loop is caught though life rises or effects pile up" {
  _ = expect_rulings(sparked("Echo"), ["with 1 more life for Ana.", "never ends"])
  _ = expect_rulings(sparked("Echo, Echo"), ["and 1 more pending effect.", "LOOP"])
}

test "a loop that drains a player is flagged once, and played out" {
  printed = expect_rulings(sparked("Leech"), [
    "1 less life for Ben",
    "until a player loses",
    "no life left for Ben",
  ])
  expect printed.count("REPEAT") == 1
}

test "a long draining loop is still flagged just once" {
  printed = expect_rulings(sparked("Leech", life: 20), ["no life left for Ben"])
  expect printed.count("REPEAT") == 1
}

test "a position that a response brings back isn't endless" {
  again = "Ana responds to Bear with Well"
  _ = expect_rulings(duel("hand: Bear\n  play: Well", "hand:", ["Ana plays Bear", again, again]), [
    "choices brought it back",
    "Bear enters play",
    "Nothing is left pending",
  ])
}

test "a loop says whether a target, an order or a replacement was chosen in it" {
  text = each(
    "{sparked("Giver")}\n  Ana always aims Giver at Ana",
    sparked("Echo, Echo"),
    sparked("Echo, Cap, Cap"),
  )
  expect outcome_of(text).stop == :endless(true)
  expect outcome_of(sparked("Echo, Cap")).stop == :endless(false)
}

test "what a loop cuts off is listed" {
  text = "{sparked("Echo, Echo")}\n  Ben plays Banish targeting Echo 1"
  _ = expect_rulings(text, [
    "Still pending, newest first: #7 Echo 2, #6 Echo 1, #4 Echo 1, #2 Echo 1.",
  ])
  expect outcome_of(text).unreached.map(spot => spot.line) == [text.lines().size]
}

test "an optional loop lasts as long as its player wants" {
  _ = expect_rulings("{sparked("Whim")}\n  Ana always accepts Whim", ["LOOP", "the same choices"])
  _ = expect_rulings(
    "{sparked("Whim")}\n  Ana accepts Whim\n  Ana accepts Whim\n  Ana always declines Whim",
    ["choices brought it back", "Nothing is left pending", "Ana (life 6)"],
  )
}

test "a combination that ends where it began is flagged after one go" {
  _ = expect_rulings(
    duel("play: Phoenix, Altar", "hand:", ["Ana uses Altar sacrificing Phoenix"]),
    ["before step 1, with 1 less life for Ben. The players' choices", "Nothing is left pending"],
  )
}

test "chains that only look like loops aren't flagged" {
  text = each(
    // The same effect resolves on the same cards three times, but the stack is running down.
    duel("hand: Feast\n  play: Toll", "hand:", ["Ana plays Feast"]),
    // Here it also grows back in between, but from an older effect.
    duel("hand: Feast\n  play: Toll, Toll", "hand:", ["Ana plays Feast"], life: 9),
    duel("hand: Jab\n  play: Thorn, Bear", "hand:", ["Ana plays Jab"]),
    sparked("Reader\n  deck: Bear, Bear, Bear"),
    "{sparked("Echo")}\n  Ben responds to Echo with Banish targeting Echo",
  )
  expect not expect_rulings(text, ["Nothing is left pending"]).contains("REPEAT")
}

test "a chain isn't endless if all that changes is a deck's order, a tap or an amount" {
  (text, ending) = each(
    (sparked("Wheel\n  deck: Bear, Bear, Bear, Trap"), "Wheel dies"),
    (
      duel("hand:", "hand: Spark\n  play: Wheel\n  deck: Bear, Trap", ["Ben plays Spark"]),
      "Wheel dies",
    ),
    // The Latch sets itself off, so that the first round has the same source as the second.
    (duel("play: Latch", "hand:", ["Ana uses Latch"]), "Latch dies"),
    (duel("hand: Plenty\n  play: Fade", "hand:", ["Ana plays Plenty"]), "comes to nothing"),
  )
  expect not expect_rulings(text, [ending, "Nothing is left pending"]).contains("REPEAT")
}

test "a deck that goes round and round only repeats after a whole turn" {
  printed = expect_rulings(sparked("Wheel\n  deck: Bear, Bear, Bear"), [
    "3 more life for Ana",
    "never ends",
  ])

  // The first round isn't part of the loop, since it reacts to the Spark.
  expect printed.count("Ana draws") == 4
}

test "a loop of replaced deaths is caught" {
  expect outcome_of(duel("hand: Jab", "play: Zombie", ["Ana plays Jab"])).stop == :endless(false)
}

test "a chain whose amounts keep growing is undecided" {
  expect outcome_of(sparked("Swell")).stop == :too_long(1000)
  expect outcome_of(sparked("Surge")).stop == :number_too_large
}

// Ana starts an Engine that does these effects whenever she gains life.
fn engine_game(effects: Str, other: Str = "action: gain 1 life", pile: Str = "exile") -> Text {
  samples.duel(
    "card Engine\n  action: gain 1 life\n  when you gain life: {effects}\ncard Other\n  {other}",
    "play: Engine (3 fuel counters)",
    if pile.is_empty() { "hand:" } else { "{pile}: Other" },
    ["Ana uses Engine"],
  )
}

test "a description or a 'remove' effect on any card of the table lets a name steer a chain" {
  (ability, can_steer) = each(
    ("action: tap target card with an age counter", true),
    ("action: tap each card with no age counters", true),
    ("action: tap this with 2 age counters", true),
    ("action: remove an age counter from you", true),
    ("when a card with an age counter dies: tap this", true),
    ("if you would take damage from a card with an age counter: nothing happens instead", true),
    ("action (sacrifice a card with no age counters): tap this", true),
    ("action (pay 1 life, sacrifice this with no age counters): gain 1 life", true),
    ("action (sacrifice a card with no fuel counters): tap this", false),
    ("action: remove a fuel counter from each card with a fuel counter", false),
    ("action (remove an age counter from this): tap this", false),
    ("action (sacrifice a card with an age counter): tap this", false),
    ("when a card gets age counters: tap this", false),
    ("if a card would lose age counters: tap this instead", false),
  )
  pile = each("hand", "deck", "discard", "exile", "")
  text = engine_game("put an age counter on this; gain 1 life", ability, pile)
  expect outcome_of(text).stop
    == if can_steer and pile != "" { :too_long(1000) } else { :endless(false) }
}

test "a chain that runs out of counters isn't a repeat, but one that gets them back is" {
  burn = "remove a fuel counter from this"
  reward = "when a card loses fuel counters: its owner gains 1 life"
  printed = expect_rulings(engine_game(burn, reward, "play"), ["Nothing is left pending"])
  expect not printed.contains("REPEAT")
  _ = expect_rulings(engine_game("{burn}; put a fuel counter on this", reward, "play"), [
    "with 1 more life for Ana. It will keep coming back.",
  ])
}

test "gains are listed after life and before pending effects, players first and then by name" {
  effects = "put 2 zeal counters on each card or opponent; put an age counter on this; gain 1 life; gain 1 life"
  gained: List<Text> = [
    "with 2 more life for Ana",
    "2 more zeal counters on Ben",
    "1 more age counter on Engine",
    "2 more zeal counters on Engine",
    "2 more zeal counters on Other and 1 more pending effect.",
  ]
  _ = expect_rulings(engine_game(effects, pile: "play"), [gained.join(", ")])
}

test "a repeat names the latest position that had no more counters of any name" (
  actions: [Bool?; 12],
) {
  well = """
    card Well
      action: put 2 mana counters on this
      action (remove a mana counter from this): put an ore counter on this
      action (remove an ore counter from this): gain 1 life
    """

  // Before each step: the ability that's pending or else 0, the mana and the ore.
  var seen: List<(Int, Int, Int)> = [(0, 20, 20)], moves = List<Text>(), expected = List<Int>()
  for action in actions {
    (_, mana, ore) = seen[seen.size - 1]
    (paid, resolved) = match action {
      none => ((1, mana, ore), (0, mana + 2, ore))
      some(true) => ((2, mana - 1, ore), (0, mana - 1, ore + 1))
      some(false) => ((3, mana, ore - 1), (0, mana, ore - 1))
    }

    var repeated = List<Int>()
    for now in [paid, resolved] {
      latest = seen.find_last_where(had => had.0 == now.0 and had.1 <= now.1 and had.2 <= now.2)
      if latest is some(index) { repeated.push(index + 1) }
      seen.push(now)
    }

    expected.extend(repeated.first_items(1))  // Only the first after each choice is flagged.
    moves.push("Ana uses Well (ability {paid.0})")
  }

  start = "play: Well (20 mana counters, 20 ore counters)"
  var named = List<Int>()
  for ruling in outcome_of(samples.duel(well, start, "hand:", moves)).game.journal.rulings {
    if ruling is :repeat(repeat) { named.push(repeat.earlier_step) }
  }

  expect named == expected
}

test "a position that has come back with more pending isn't flagged again as that runs down" {
  start = engine_game("you may gain 1 life; gain 1 life; gain 1 life")
  text = "{start}\n  Ana accepts Engine{"\n  Ana declines Engine".repeat(3)}"
  printed = expect_rulings(text, ["and 2 more pending effects.", "Nothing is left pending"])
  expect not printed.contains("1 more pending effect")
}

// Ana burns some fuel, and then responds in these ways.
fn fuel_game(responses: [Str]) -> Text {
  cards = """
    card Tank
      action: remove a fuel counter from this
      action: put a fuel counter on this
    card Well
      action: gain 1 life
    """
  var moves: List<Text> = ["Ana uses Tank (ability 1)"]
  for response in responses { moves.push("Ana responds {response}") }
  samples.duel(cards, "play: Tank (2 fuel counters), Well", "hand:", moves)
}

test "a response doesn't make a position count again as what piled up on it resolves" {
  printed = expect_rulings(fuel_game(["with Tank (ability 1)", "with Tank (ability 2)"]), [
    "REPEAT of the position before step 2, with 1 more pending effect.",
    "Nothing is left pending",
  ])
  expect printed.count("REPEAT") == 1
}

test "once what piled up has resolved, a response that brings the position back is flagged" {
  text = fuel_game([
    "with Well",
    "with Tank (ability 1)",
    "to Well with Well",
    "to Tank with Tank (ability 2)",
  ])
  _ = expect_rulings(text, [
    "REPEAT of the position before step 2, with 2 more pending effects.",
    "Tank gets 1 fuel counter (now 2).\n  !! REPEAT of the position before step 2, with 2 more life",
    "#1 Tank (ability 1) resolves",
  ])
}

test "a loop of replaced deaths goes by the counters too" {
  (ability, ruling) = each(
    ("this would die: put an age counter on this", "1 more age counter on Lich. It will keep"),
    ("this with a soul counter would die: remove a soul counter from this", "Lich dies"),
  )
  lich = "card Lich (creature, health 1)\n  if {ability}; deal 1 damage to this instead"
  text = samples.duel("{designs}\n{lich}", "hand: Jab", "play: Lich (4 soul counters)", [
    "Ana plays Jab",
  ])
  _ = expect_rulings(text, [ruling])
}

// Gives a limit to each ability whose words before the colon end like this.
fn limited(text: Str, ending: Str, limit: Int) -> Text {
  text.replace("{ending}:", "{ending} ({limit} times each chain):")
}

test "a loop that a limit brings to an end is neither endless nor draining" {
  limit = each(1, 2, 3, 50)
  text = limited(sparked(each("Echo", "Leech"), life: 99), "you gain life", limit)
  printed = expect_rulings(text, ["its limit", "Nothing is left", "Ana (life {100 + limit})"])
  expect not printed.contains("REPEAT")
}

test "a loop of replaced deaths ends with its limit, though nothing is pending" {
  text = limited(duel("hand: Jab", "play: Zombie", ["Ana plays Jab"]), "would die", 4)
  printed = expect_rulings(text, ["its limit", "Zombie dies"])
  expect printed.count("Zombie replaces") == 4 and not printed.contains("REPEAT")
}

test "a loop that outlasts a limit is flagged once the uses have run out" {
  text = sparked("Echo, Cap")
  printed = expect_rulings(limited(text, "would gain life", 5), ["its limit", "REPEAT", "LOOP"])
  expect printed.count("Cap replaces") == 5
  expect outcome_of(limited(text, "would gain life", Int.max_value())).stop == :too_long(1000)
}

test "a combination that works once in every chain is flagged as the chain ends" {
  text = duel("play: Phoenix, Altar", "hand:", ["Ana uses Altar sacrificing Phoenix"])
  _ = expect_rulings(limited(text, "this dies", 1), [
    "before step 1, with 1 less life for Ben. The players' choices",
  ])
}

test "a chain that counts up to its end isn't a loop" with scenarios {
  game = """
    card Candle (relic)
      when a player with a faith counter gains life: put a wax counter on this; destroy each relic with 4 wax counters; gain 1 life
    card Salve (spell)
      action: gain 1 life
    player Ana (life 20, 1 faith counter)
      play: Candle
      hand: Salve
    player Ben (life 20)
    choices
      Ana plays Salve
    """
  expected = """
    Chain 1
      1. Ana plays Salve.
         Salve goes from hand to the stack.
         #1 Salve is pending.
      2. #1 Salve resolves.
         Ana gains 1 life (life 21).
         Salve goes to the discard.
      3. There is 1 reaction.
         Candle reacts because Ana gains 1 life.
         #2 Candle is pending.
      4. #2 Candle resolves.
         Candle gets 1 wax counter (now 1).
         One part is skipped: nothing fits 'each relic with 4 wax counters'.
         Ana gains 1 life (life 22).
      5. There is 1 reaction.
         Candle reacts because Ana gains 1 life.
         #3 Candle is pending.
      6. #3 Candle resolves.
         Candle gets 1 wax counter (now 2).
         One part is skipped: nothing fits 'each relic with 4 wax counters'.
         Ana gains 1 life (life 23).
      7. There is 1 reaction.
         Candle reacts because Ana gains 1 life.
         #4 Candle is pending.
      8. #4 Candle resolves.
         Candle gets 1 wax counter (now 3).
         One part is skipped: nothing fits 'each relic with 4 wax counters'.
         Ana gains 1 life (life 24).
      9. There is 1 reaction.
         Candle reacts because Ana gains 1 life.
         #5 Candle is pending.
     10. #5 Candle resolves.
         Candle gets 1 wax counter (now 4).
         Candle dies.
         Ana gains 1 life (life 25).

    Nothing is left pending.

    Table
      Ana (life 25, 1 faith counter)
        discard: Salve, Candle
      Ben (life 20)
    """
  expect_report(game, expected)
}

test "a combination that makes more mana than it spends is a repeat" with scenarios {
  game = """
    card Well (relic)
      action (tap this): put 2 mana counters on you
    card Key (relic)
      action (remove a mana counter from you): untap target relic
    player Ana (life 20)
      play: Well, Key
    player Ben (life 20)
    choices
      Ana uses Well
      Ana uses Key targeting Well
    """
  expected = """
    Chain 1
      1. Ana uses Well.
         Well is tapped.
         #1 Well is pending.
      2. #1 Well resolves.
         Ana gets 2 mana counters (now 2).

    Chain 2
      3. Ana uses Key.
         Ana loses 1 mana counter (now 1).
         #2 Key is pending, targeting Well.
      4. #2 Key resolves.
         Well is still a legal target.
         Well is untapped.
      !! REPEAT of the position before step 1, with 1 more mana counter on Ana. The players' choices brought it back.

    Nothing is left pending.

    Table
      Ana (life 20, 1 mana counter)
        play: Well, Key
      Ben (life 20)
    """
  expect_report(game, expected, exit_code: 1)
}

test "a loop is caught though its counters grow" with scenarios {
  game = """
    card Idol (relic)
      when an opponent gains life: gain that much life
    card Cub (creature, health 1)
      when an opponent gains life: put a growth counter on this; gain 1 life
    card Salve (spell)
      action: gain 1 life
    player Ana (life 20)
      play: Idol
      hand: Salve
    player Ben (life 20)
      play: Cub
    choices
      Ana plays Salve
    """
  expected = """
    Chain 1
      1. Ana plays Salve.
         Salve goes from hand to the stack.
         #1 Salve is pending.
      2. #1 Salve resolves.
         Ana gains 1 life (life 21).
         Salve goes to the discard.
      3. There is 1 reaction.
         Cub reacts because Ana gains 1 life.
         #2 Cub is pending.
      4. #2 Cub resolves.
         Cub gets 1 growth counter (now 1).
         Ben gains 1 life (life 21).
      5. There is 1 reaction.
         Idol reacts because Ben gains 1 life.
         #3 Idol is pending.
      6. #3 Idol resolves.
         Ana gains 1 life (life 22).
      7. There is 1 reaction.
         Cub reacts because Ana gains 1 life.
         #4 Cub is pending.
      8. #4 Cub resolves.
         Cub gets 1 growth counter (now 2).
         Ben gains 1 life (life 22).
      9. There is 1 reaction.
         Idol reacts because Ben gains 1 life.
         #5 Idol is pending.
      !! REPEAT of the position before step 6, with 1 more life for Ana, 1 more life for Ben and 1 more growth counter on Cub. It will keep coming back.

    LOOP: this chain never ends, unless a response breaks it.
    Still pending, newest first: #5 Idol.

    Table
      Ana (life 22)
        play: Idol
        discard: Salve
      Ben (life 22)
        play: Cub (2 growth counters)
    """
  expect_report(game, expected, exit_code: 1)
}

test "a combination that a cost's 'with no' stops isn't a repeat" with scenarios {
  game = """
    card Altar (relic)
      action (sacrifice a creature with no ash counters): deal 1 damage to target player
    card Phoenix (creature, health 1)
      when this dies: return this to play; put an ash counter on this
    player Ana (life 20)
      play: Altar, Phoenix
    player Ben (life 20)
    choices
      Ana uses Altar sacrificing Phoenix targeting Ben
    """
  expected = """
    Chain 1
      1. Ana uses Altar.
         Phoenix dies.
         #1 Altar is pending, targeting Ben.
      2. There is 1 reaction.
         Phoenix reacts because Phoenix dies.
         #2 Phoenix is pending.
      3. #2 Phoenix resolves, as the newest of 2 pending effects.
         Phoenix enters play.
         Phoenix gets 1 ash counter (now 1).
      4. #1 Altar resolves.
         Ben is still a legal target.
         Ben takes 1 damage (life 19).

    Nothing is left pending.

    Table
      Ana (life 20)
        play: Altar, Phoenix (1 ash counter)
      Ben (life 19)
    """
  expect_report(game, expected)
}

test "a combination that's played in response is flagged after one go" with scenarios {
  game = """
    card Altar (relic)
      action (sacrifice a creature): deal 1 damage to target player
    card Phoenix (creature, health 1)
      when this dies: return this to play
    card Bolt (spell)
      action: deal 3 damage to target creature or player
    player Ana (life 20)
      play: Altar, Phoenix
    player Ben (life 20)
      hand: Bolt
    choices
      Ben plays Bolt targeting Ana
      Ana responds with Altar sacrificing Phoenix targeting Ben
    """
  expected = """
    Chain 1
      1. Ben plays Bolt.
         Bolt goes from hand to the stack.
         #1 Bolt is pending, targeting Ana.
      2. Ana responds with Altar.
         Phoenix dies.
         #2 Altar is pending, targeting Ben.
      3. There is 1 reaction.
         Phoenix reacts because Phoenix dies.
         #3 Phoenix is pending.
      4. #3 Phoenix resolves, as the newest of 3 pending effects.
         Phoenix enters play.
      5. #2 Altar resolves, as the newest of 2 pending effects.
         Ben is still a legal target.
         Ben takes 1 damage (life 19).
      !! REPEAT of the position before step 2, with 1 less life for Ben. The players' choices brought it back.
      6. #1 Bolt resolves.
         Ana is still a legal target.
         Ana takes 3 damage (life 17).
         Bolt goes to the discard.

    Nothing is left pending.

    Table
      Ana (life 17)
        play: Altar, Phoenix
      Ben (life 19)
        discard: Bolt
    """
  expect_report(game, expected, exit_code: 1)
}

test "stacked responses are flagged before they win the game" with scenarios {
  game = """
    card Altar (relic)
      action (sacrifice a creature): deal 1 damage to target player
    card Ghost (creature, health 1)
      if this would die: nothing happens instead
    player Ana (life 20)
      play: Altar, Ghost
    player Ben (life 3)
    choices
      Ana uses Altar sacrificing Ghost targeting Ben
      Ana responds with Altar sacrificing Ghost targeting Ben
      Ana responds with Altar sacrificing Ghost targeting Ben
    """
  expected = """
    Chain 1
      1. Ana uses Altar.
         Ghost would die, but Ghost replaces that. Cards only react to what happens instead.
         #1 Altar is pending, targeting Ben.
      2. Ana responds with Altar.
         Ghost would die, but Ghost replaces that. Cards only react to what happens instead.
         #2 Altar is pending, targeting Ben.
      !! REPEAT of the position before step 2, with 1 more pending effect. The players' choices brought it back.
      3. Ana responds with Altar.
         Ghost would die, but Ghost replaces that. Cards only react to what happens instead.
         #3 Altar is pending, targeting Ben.
      !! REPEAT of the position before step 3, with 1 more pending effect. The players' choices brought it back.
      4. #3 Altar resolves, as the newest of 3 pending effects.
         Ben is still a legal target.
         Ben takes 1 damage (life 2).
      5. #2 Altar resolves, as the newest of 2 pending effects.
         Ben is still a legal target.
         Ben takes 1 damage (life 1).
      6. #1 Altar resolves.
         Ben is still a legal target.
         Ben takes 1 damage (life 0).

    The game ends, with no life left for Ben.

    Table
      Ana (life 20)
        play: Altar, Ghost
      Ben (life 0)
    """
  expect_report(game, expected, exit_code: 1)
}

test "a draining loop is flagged on its second round, and ends the game" with scenarios {
  game = """
    card Leech (relic)
      when you gain life: each opponent loses 1 life; gain 1 life
    card Salve (spell)
      action: gain 1 life
    player Ana (life 20)
      play: Leech
      hand: Salve
    player Ben (life 4)
    choices
      Ana plays Salve
    """
  expected = """
    Chain 1
      1. Ana plays Salve.
         Salve goes from hand to the stack.
         #1 Salve is pending.
      2. #1 Salve resolves.
         Ana gains 1 life (life 21).
         Salve goes to the discard.
      3. There is 1 reaction.
         Leech reacts because Ana gains 1 life.
         #2 Leech is pending.
      4. #2 Leech resolves.
         Ben loses 1 life (life 3).
         Ana gains 1 life (life 22).
      5. There is 1 reaction.
         Leech reacts because Ana gains 1 life.
         #3 Leech is pending.
      6. #3 Leech resolves.
         Ben loses 1 life (life 2).
         Ana gains 1 life (life 23).
      7. There is 1 reaction.
         Leech reacts because Ana gains 1 life.
         #4 Leech is pending.
      !! REPEAT of the position before step 6, with 1 more life for Ana and 1 less life for Ben. It will keep coming back until a player loses.
      8. #4 Leech resolves.
         Ben loses 1 life (life 1).
         Ana gains 1 life (life 24).
      9. There is 1 reaction.
         Leech reacts because Ana gains 1 life.
         #5 Leech is pending.
     10. #5 Leech resolves.
         Ben loses 1 life (life 0).
         Ana gains 1 life (life 25).

    The game ends, with no life left for Ben.

    Table
      Ana (life 25)
        play: Leech
        discard: Salve
      Ben (life 0)
    """
  expect_report(game, expected, exit_code: 1)
}

test "a loop of replaced deaths is caught though its counters grow" with scenarios {
  game = """
    card Lich (creature, health 1)
      if this would die: put an age counter on this; deal 1 damage to this instead
    card Jab (spell)
      action: deal 1 damage to each creature
    player Ana (life 20)
      hand: Jab
    player Ben (life 20)
      play: Lich
    choices
      Ana plays Jab
    """
  expected = """
    Chain 1
      1. Ana plays Jab.
         Jab goes from hand to the stack.
         #1 Jab is pending.
      2. #1 Jab resolves.
         Lich takes 1 damage (damage 1, health 1).
         Jab goes to the discard.
      3. The damage on Lich is lethal.
         Lich would die, but Lich replaces that. Cards only react to what happens instead.
         Lich gets 1 age counter (now 1).
         Lich takes 1 damage (damage 1, health 1).
      !! REPEAT of the position before step 3, with 1 more age counter on Lich. It will keep coming back.

    LOOP: this chain never ends, unless a response breaks it.

    Table
      Ana (life 20)
        discard: Jab
      Ben (life 20)
        play: Lich (damage 1, 1 age counter)
    """
  expect_report(game, expected, exit_code: 1)
}

test "responses are flagged as they pile up, and again when one brings the start back"
    with scenarios {
  game = """
    card Tank (relic)
      action: remove a fuel counter from this
      action: put a fuel counter on this
    card Well (relic)
      action: gain 1 life
    player Ana (life 20)
      play: Tank (2 fuel counters), Well
    player Ben (life 20)
    choices
      Ana uses Tank (ability 1)
      Ana responds with Well
      Ana responds with Tank (ability 1)
      Ana responds to Well with Well
      Ana responds to Tank with Tank (ability 2)
    """
  expected = """
    Chain 1
      1. Ana uses Tank.
         #1 Tank (ability 1) is pending.
      2. Ana responds with Well.
         #2 Well is pending.
      3. Ana responds with Tank.
         #3 Tank (ability 1) is pending.
      !! REPEAT of the position before step 2, with 2 more pending effects. The players' choices brought it back.
      4. #3 Tank (ability 1) resolves, as the newest of 3 pending effects.
         Tank loses 1 fuel counter (now 1).
      5. Ana responds with Well.
         #4 Well is pending.
      !! REPEAT of the position before step 5, with 1 more pending effect. The players' choices brought it back.
      6. #4 Well resolves, as the newest of 3 pending effects.
         Ana gains 1 life (life 21).
      7. #2 Well resolves, as the newest of 2 pending effects.
         Ana gains 1 life (life 22).
      8. Ana responds with Tank.
         #5 Tank (ability 2) is pending.
      9. #5 Tank (ability 2) resolves, as the newest of 2 pending effects.
         Tank gets 1 fuel counter (now 2).
      !! REPEAT of the position before step 2, with 2 more life for Ana. The players' choices brought it back.
     10. #1 Tank (ability 1) resolves.
         Tank loses 1 fuel counter (now 1).

    Nothing is left pending.

    Table
      Ana (life 22)
        play: Tank (1 fuel counter), Well
      Ben (life 20)
    """
  expect_report(game, expected, exit_code: 1)
}
