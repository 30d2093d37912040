import server/scenarios
import ./commands { expect_mistake, expect_report }
import ./samples { expect_rulings, outcome_of }

// Ana, who has 2 mana counters, uses the first of a Wand's abilities. Ben has a Bear in play.
fn charge_game(abilities: [Str], condition: Str = "3 charge counters") -> Text {
  """
    card Bear (creature, health 9)
    card Wand (relic)
      {abilities.join("\n  ")}
    player Ana (life 9, 2 mana counters)
      play: Wand ({condition})
    player Ben (life 9)
      play: Bear
    choices
      Ana uses Wand (ability 1)
    """
}

test "the final table lists counters last, alphabetically and in lower case" {
  condition = "1000 Zeal counter, an ÉLAN counters, tapped, 2 damage counters, 1 +1/+1 counters"
  _ = expect_rulings(charge_game(["action: tap each creature"], condition), [
    "Ana (life 9, 2 mana counters)\n",
    "Wand (tapped, 1 +1/+1 counter, 2 damage counters, 1000 zeal counters, 1 élan counter)\n",
    "Ben (life 9)\n",
  ])
}

test "a card that moves loses its counters, even if it comes back" {
  (effects, pile) = each(
    ("destroy this", "discard"),
    ("return this to hand", "hand"),
    ("exile this; return this to play", "play"),
  )
  _ = expect_rulings(charge_game(["action: {effects}"]), ["{pile}: Wand\n"])
}

test "counters are put on and removed from each card or player, and no more than there are" {
  effects =
    "put a Charge counters on each card or you; remove 2 charge counter from each card or player"
  _ = expect_rulings(charge_game(["action: {effects}"]), [
    "Ana gets 1 charge counter (now 1).",
    "Wand gets 1 charge counter (now 4).",
    "Ana loses 1 charge counter (now 0).",
    "Ben would lose 0 charge counters, but that comes to nothing.",
    "Wand loses 2 charge counters (now 2).",
    "Bear loses 1 charge counter (now 0).",
    "Ana (life 9, 2 mana counters)\n",
    "play: Bear\n",
  ])
}

test "a card out of play neither gets nor loses counters, and moving it isn't losing them" {
  text = charge_game([
    "action: exile this; put an ash counter on this; remove a charge counter from this",
    "when this loses charge counters: gain 1 life",
    "if this would get ash counters: gain 1 life instead",
  ])
  _ = expect_rulings(text, [
    "Wand would get 1 ash counter, but it's in exile.",
    "Wand would lose 0 charge counters, but it's in exile.",
    "Ana (life 9,",
  ])
}

test "every form of 'that many' goes by the counters that the event really takes or gives" {
  (amount, count) = each(
    ("that many", 3),
    ("that much", 3),
    ("twice that many", 6),
    ("half that many", 1),
    ("that many plus 1", 4),
    ("that much minus 1", 2),
  )
  name = each("ash", "plus", "minus", "counter", "on", "+1/+1")
  effect = "put {amount} {name} counters on you"
  (action, ability) = each(
    ("remove 5 charge counters from this", "when this loses charge counters: {effect}"),
    ("remove 5 charge counters from this", "if this would lose charge counters: {effect} instead"),
    ("put 3 mana counters on you", "when you get mana counters: {effect}"),
    ("put 3 mana counters on you", "if you would get mana counter: {effect} instead"),
  )
  _ = expect_rulings(charge_game(["action: {action}", ability]), [
    "Ana gets {count} {name} counter",
  ])
}

test "an event is only about counters of its own name, and life counters aren't life" {
  text = charge_game([
    "action: put 2 life counters on you; remove a life counter from you",
    "when you lose life counters: tap this",
    "when you lose life: exile this",
    "when you lose mana counters: exile this",
    "if you would get mana counters: exile this instead",
  ])
  _ = expect_rulings(text, [
    "There is 1 reaction.",
    "Wand (ability 2) reacts because Ana loses 1 life counter.",
    "Ana (life 9, 1 life counter, 2 mana counters)",
  ])
}

test "counters that outgrow 64 bits leave the chain undecided, and as many as they were" {
  most = "{Int.max_value()} charge counters"
  text = charge_game(["action: put a charge counter on this"], most)
  expect outcome_of(text).stop == :number_too_large
  _ = expect_rulings(text, ["Wand ({most})"])
}

test "there have to be enough counters beforehand for all the costs together" {
  (costs, ruling) = each(
    (
      "remove 2 charge counters from this, remove 2 charge counters from this",
      "charge counters than it has",
    ),
    ("remove a charge counter from you", "charge counters than its owner has"),
    ("remove a mana counter from this", "mana counters than it has"),
    (
      "remove a mana counter from you, remove {Int.max_value()} mana counters from you",
      "mana counters than its owner has",
    ),
  )
  _ = expect_rulings(charge_game(["action (tap this, pay 1 life, {costs}): gain 1 life"]), [
    "Wand costs more {ruling}",
    "Ana (life 9, 2 mana counters)\n    play: Wand (3 charge counters)",
  ])
}

test "costs are paid in the order written, and may take the last counter" {
  costs = "remove 2 mana counters from you, remove a charge counter from this, sacrifice this"
  _ = expect_rulings(
    charge_game(["action ({costs}, remove 2 charge counters from this): gain 1 life"]),
    [
      "Ana loses 2 mana counters (now 0).",
      "Wand loses 1 charge counter (now 2).",
      "Wand dies.",
      "Wand would lose 0 charge counters, but it's in discard.",
      "Ana gains 1 life",
    ],
  )
}

test "a cost in counters that's replaced still counts as paid" {
  text = charge_game([
    "action (remove 3 charge counters from this): tap this",
    "if this would lose charge counters: nothing happens instead",
  ])
  _ = expect_rulings(text, ["replaces that", "Wand (tapped, 3 charge counters)"])
}

test "'with' narrows every word of a description" {
  (who, marked) = each(
    ("each card or player with 3 charge counters", "Wand"),
    ("each card or player with 4 charge counters", ""),
    ("each this or you or opponent with a mana counter", "Ana"),
    ("each this or you or opponent with no mana counters", "Ben Wand"),
    ("each card in play with no charge counter", "Bear"),
    ("you with 2 mana counters", "Ana"),
    ("you with 3 mana counters", ""),
    ("this with 2 charge counters", "Wand"),
    ("this with no charge counters", ""),
  )
  board = outcome_of(charge_game(["action: put a mark counter on {who}"])).game.board
  marks = board.tallies().filter(tally => tally.name == "mark")
  expect marks.map(tally => board.name(tally.holder)).join(" ") == marked
}

test "an event's description goes by the counters just before that event" {
  (effect, event, reactions) = each(
    ("put an age counter on this", "this with no age counters gets age counters", 1),
    ("put an age counter on this", "this with an age counter gets age counters", 0),
    ("remove 2 mana counters from you", "you with 2 mana counters lose mana counters", 1),
    ("remove 2 mana counters from you", "you with no mana counters lose mana counters", 0),
    ("exile this", "a relic with 3 charge counters leaves play", 1),
    // Ana takes damage, then the replacement takes the counters, and then the Bear takes damage.
    (
      "deal 1 damage to each player or creature",
      "you take damage from this with a charge counter",
      1,
    ),
    (
      "deal 1 damage to each player or creature",
      "a card takes damage from this with a charge counter",
      0,
    ),
  )
  text = charge_game([
    "action: {effect}",
    "when {event}: gain 1 life",
    "if an opponent would take damage: remove 3 charge counters from this instead",
  ])
  expect expect_rulings(text, ["Nothing is left pending"]).count("reacts") == reactions
}

test "each draw looks at the counters again" {
  text = charge_game([
    "action: draw 3 cards",
    "if you with a mana counter would draw a card: remove a mana counter from you instead",
  ]).replace("player Ben", "  deck: Bear\nplayer Ben")
  _ = expect_rulings(text, ["(now 1)", "(now 0)", "Ana draws Bear 1"])
}

test "'this with' says whether its card has moved or just lacks the counters" {
  (effects, ruling) = each(
    ("gain 1 life", "Wand is tapped"),
    (
      "gain 1 life; remove 3 charge counters from this",
      "nothing fits 'this with a charge counter'",
    ),
    (
      "gain 1 life; exile this; return this to play; put a charge counter on this",
      "its own card has moved",
    ),
  )
  text = charge_game(["action: {effects}", "when you gain life: tap this with a charge counter"])
  _ = expect_rulings(text, [ruling])
}

// Each has stars for a number of counters and their name, or one star if only a name goes there.
const counter_places: List<Text> = [
  "  action: put ** on this",
  "  action: remove ** from you",
  "  action (remove ** from this): tap this",
  "  action (sacrifice a card with **): tap this",
  "  action: tap this with **",
  "  action: tap target card with **",
  "  action: tap each card with no *",
  "  when a card with ** dies: tap this",
  "  when you take damage from a card with **: tap this",
  "  when this gets *: tap this",
  "  when this loses *: tap this",
  "  if you would get *: nothing happens instead",
  "  if you would lose *: nothing happens instead",
  "  when you gain life: put that many * on you",
  "  when you gain life: put twice that many * on you",
  "player Ana (life 1, **)",
  "player Ana (life 1)\n  play: Wand (**)",
]

test "wherever counters are written, a word that says how many isn't taken for their name" {
  (word, is_name) = each(
    (each("a", "An", "any", "NO", "0", "2", "99999999999999999999"), false),
    (each("ash", "+1/+1", "2nd", "none", "counter"), true),
  )
  written = "{word} {each("counter", "counters")}"
  count = if is_name { each("a ", "2 ") } else { each("a ", "2 ", "") }
  line = each(counter_places).replace("**", "{count}*").replace("*", written)
  var verdict = "no mistake"
  _ = outcome_of("card Wand\n{line}") catch mistake { verdict = mistake.message }
  expect verdict
    == if is_name { "no mistake" } else { "the counters need a name, as in 'charge counters'" }
}

test "counters on a card in hand are a mistake in the file" with scenarios {
  game = """
    card Wand (relic)
    player Ana (life 20, 2 mana counters)
      play: Wand (1 charge counter)
      hand: Wand (2 charge counters)
    player Ben (life 20)
    choices
      Ana plays Wand 2
    """
  expect_mistake(game, "game.txt:4: only a card in play can have counters")
}

test "getting a counter with no name is a mistake in the file" with scenarios {
  game = """
    card Seal (relic)
      if a creature would get a counter: nothing happens instead
    card Bear (creature, health 2)
    card Hex (spell)
      action: put a doom counter on target creature; destroy each creature with a doom counter
    player Ana (life 20)
      hand: Hex
    player Ben (life 20)
      play: Seal, Bear
    choices
      Ana plays Hex targeting Bear
    """
  expect_mistake(game, "game.txt:2: the counters need a name, as in 'charge counters'")
}

test "counters are paid as events, and a choice that can't pay them all pays none" with scenarios {
  game = """
    card Wand (relic)
      action (remove a mana counter from you, remove 2 charge counters from this): deal 1 damage to target player
    card Leech (relic)
      when an enemy relic loses charge counters: gain that much life
    player Ana (life 20, 4 Mana counters)
      play: Wand (3 charge counters)
    player Ben (life 20)
      play: Leech
    choices
      Ana uses Wand targeting Ben
      Ana uses Wand targeting Ben
    """
  expected = """
    Chain 1
      1. Ana uses Wand.
         Ana loses 1 mana counter (now 3).
         Wand loses 2 charge counters (now 1).
         #1 Wand is pending, targeting Ben.
      2. There is 1 reaction.
         Leech reacts because Wand loses 2 charge counters.
         #2 Leech is pending.
      3. #2 Leech resolves, as the newest of 2 pending effects.
         Ben gains 2 life (life 22).
      4. #1 Wand resolves.
         Ben is still a legal target.
         Ben takes 1 damage (life 21).

    STOPPED at game.txt:11: Wand costs more charge counters than it has

    Table
      Ana (life 20, 3 mana counters)
        play: Wand (1 charge counter)
      Ben (life 21)
        play: Leech
    """
  expect_report(game, expected, exit_code: 2)
}

test "a card that asks for no ash counters returns once" with scenarios {
  game = """
    card Phoenix (creature, health 1)
      when this with no ash counters dies: return this to play; put an ash counter on this
    card Altar (relic)
      action (sacrifice a creature): deal 1 damage to target player
    player Ana (life 20)
      play: Altar, Phoenix (2 growth counters)
    player Ben (life 20)
    choices
      Ana uses Altar sacrificing Phoenix targeting Ben
      Ana uses Altar sacrificing Phoenix targeting Ben
    """
  expected = """
    Chain 1
      1. Ana uses Altar.
         Phoenix dies.
         #1 Altar is pending, targeting Ben.
      2. There is 1 reaction.
         Phoenix reacts because Phoenix dies.
         #2 Phoenix is pending.
      3. #2 Phoenix resolves, as the newest of 2 pending effects.
         Phoenix enters play.
         Phoenix gets 1 ash counter (now 1).
      4. #1 Altar resolves.
         Ben is still a legal target.
         Ben takes 1 damage (life 19).

    Chain 2
      5. Ana uses Altar.
         Phoenix dies.
         #3 Altar is pending, targeting Ben.
      6. #3 Altar resolves.
         Ben is still a legal target.
         Ben takes 1 damage (life 18).

    Nothing is left pending.

    Table
      Ana (life 20)
        play: Altar
        discard: Phoenix
      Ben (life 18)
    """
  expect_report(game, expected)
}

test "getting counters is replaced and reacted to, and a shield is used up" with scenarios {
  game = """
    card Knight (creature, health 2)
      if this with a shield counter would take damage: remove that many shield counters from this instead
    card Banner (relic)
      if a friendly creature would get shield counters: put twice that many shield counters on it instead
    card Squire (creature, health 2)
      when another creature gets shield counters: put that many zeal counters on this
    card Ward (spell)
      action: put a shield counter on target creature
    card Bolt (spell)
      action: deal 3 damage to target creature
    player Ana (life 20)
      hand: Bolt
    player Ben (life 20)
      play: Knight, Banner, Squire (a zeal counter, damage 1, 2 age counters, tapped)
      hand: Ward
    choices
      Ana plays Bolt targeting Knight
      Ben responds with Ward targeting Knight
    """
  expected = """
    Chain 1
      1. Ana plays Bolt.
         Bolt goes from hand to the stack.
         #1 Bolt is pending, targeting Knight.
      2. Ben responds with Ward.
         Ward goes from hand to the stack.
         #2 Ward is pending, targeting Knight.
      3. #2 Ward resolves, as the newest of 2 pending effects.
         Knight is still a legal target.
         Knight would get 1 shield counter, but Banner replaces that. Cards only react to what happens instead.
         Banner can't apply to the same event again.
         Knight gets 2 shield counters (now 2).
         Ward goes to the discard.
      4. There is 1 reaction.
         Squire reacts because Knight gets 2 shield counters.
         #3 Squire is pending.
      5. #3 Squire resolves, as the newest of 2 pending effects.
         Squire gets 2 zeal counters (now 3).
      6. #1 Bolt resolves.
         Knight is still a legal target.
         Knight would take 3 damage, but Knight replaces that. Cards only react to what happens instead.
         Knight loses 2 shield counters (now 0).
         Bolt goes to the discard.

    Nothing is left pending.

    Table
      Ana (life 20)
        discard: Bolt
      Ben (life 20)
        play: Knight, Banner, Squire (tapped, damage 1, 2 age counters, 3 zeal counters)
        discard: Ward
    """
  expect_report(game, expected)
}

test "a target that has lost its counters is no longer legal" with scenarios {
  game = """
    card Bear (creature, health 2)
    card Wolf (creature, health 2)
    card Reap (spell)
      action: destroy target creature with 2 doom counters
    card Cleanse (spell)
      action: remove 2 doom counters from each creature; put a doom counter on this
    player Ana (life 20)
      play: Wolf
      hand: Reap
    player Ben (life 20)
      play: Bear (3 doom counters)
      hand: Cleanse
    choices
      Ana plays Reap targeting Bear
      Ben responds with Cleanse
    """
  expected = """
    Chain 1
      1. Ana plays Reap.
         Reap goes from hand to the stack.
         #1 Reap is pending, targeting Bear.
      2. Ben responds with Cleanse.
         Cleanse goes from hand to the stack.
         #2 Cleanse is pending.
      3. #2 Cleanse resolves, as the newest of 2 pending effects.
         Wolf would lose 0 doom counters, but that comes to nothing.
         Bear loses 2 doom counters (now 1).
         Cleanse would get 1 doom counter, but it's on the stack.
         Cleanse goes to the discard.
      4. #1 Reap resolves.
         Bear is no longer a legal target: it doesn't fit the description now.
         With no legal target left, the effect does nothing.
         Reap goes to the discard.

    Nothing is left pending.

    Table
      Ana (life 20)
        play: Wolf
        discard: Reap
      Ben (life 20)
        play: Bear (1 doom counter)
        discard: Cleanse
    """
  expect_report(game, expected)
}
