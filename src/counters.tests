import ./samples { expect_rulings, outcome_of }

// Ana, who has 2 mana counters, uses the first of a Wand's abilities. Ben has a Bear in play.
fn wand_game(abilities: [Str], condition: Str = "3 charge counters") -> Text {
  """
    card Bear (creature, health 9)
    card Wand (relic)
      {abilities.join("\n  ")}
    player Ana (life 9, 2 mana counters)
      play: Wand ({condition})
    player Ben (life 9)
      play: Bear
    choices
      Ana uses Wand (ability 1)
    """
}

test "the final table lists counters last, alphabetically and in lower case" {
  condition = "1000 Zeal counter, an ÉLAN counters, tapped, 2 damage counters, 1 +1/+1 counters"
  _ = expect_rulings(wand_game(["action: tap each creature"], condition), [
    "Ana (life 9, 2 mana counters)\n",
    "Wand (tapped, 1 +1/+1 counter, 2 damage counters, 1000 zeal counters, 1 élan counter)\n",
    "Ben (life 9)\n",
  ])
}

test "a card that moves loses its counters, even if it comes back" {
  (effects, pile) = each(
    ("destroy this", "discard"),
    ("return this to hand", "hand"),
    ("exile this; return this to play", "play"),
  )
  _ = expect_rulings(wand_game(["action: {effects}"]), ["{pile}: Wand\n"])
}

test "counters are put on and removed from each card or player, and no more than there are" {
  effects =
    "put a Charge counters on each card or you; remove 2 charge counter from each card or player"
  _ = expect_rulings(wand_game(["action: {effects}"]), [
    "Ana gets 1 charge counter (now 1).",
    "Wand gets 1 charge counter (now 4).",
    "Ana loses 1 charge counter (now 0).",
    "Ben would lose 0 charge counters, but that comes to nothing.",
    "Wand loses 2 charge counters (now 2).",
    "Bear loses 1 charge counter (now 0).",
    "Ana (life 9, 2 mana counters)\n",
    "play: Bear\n",
  ])
}

test "a card out of play neither gets nor loses counters, and moving it isn't losing them" {
  text = wand_game([
    "action: exile this; put an ash counter on this; remove a charge counter from this",
    "when this loses charge counters: gain 1 life",
    "if this would get ash counters: gain 1 life instead",
  ])
  _ = expect_rulings(text, [
    "Wand would get 1 ash counter, but it's in exile.",
    "Wand would lose 0 charge counters, but it's in exile.",
    "Ana (life 9,",
  ])
}

test "every form of 'that many' goes by the counters that the event really takes or gives" {
  (amount, count) = each(
    ("that many", 3),
    ("that much", 3),
    ("twice that many", 6),
    ("half that many", 1),
    ("that many plus 1", 4),
    ("that much minus 1", 2),
  )
  name = each("ash", "plus", "minus", "counter", "on", "+1/+1")
  effect = "put {amount} {name} counters on you"
  (action, ability) = each(
    ("remove 5 charge counters from this", "when this loses charge counters: {effect}"),
    ("remove 5 charge counters from this", "if this would lose charge counters: {effect} instead"),
    ("put 3 mana counters on you", "when you get mana counters: {effect}"),
    ("put 3 mana counters on you", "if you would get mana counter: {effect} instead"),
  )
  _ = expect_rulings(wand_game(["action: {action}", ability]), ["Ana gets {count} {name} counter"])
}

test "an event is only about counters of its own name, and life counters aren't life" {
  text = wand_game([
    "action: put 2 life counters on you; remove a life counter from you",
    "when you lose life counters: tap this",
    "when you lose life: exile this",
    "when you lose mana counters: exile this",
    "if you would get mana counters: exile this instead",
  ])
  _ = expect_rulings(text, [
    "There is 1 reaction.",
    "Wand (ability 2) reacts because Ana loses 1 life counter.",
    "Ana (life 9, 1 life counter, 2 mana counters)",
  ])
}

test "counters that outgrow 64 bits leave the chain undecided, and as many as they were" {
  most = "{Int.max_value()} charge counters"
  text = wand_game(["action: put a charge counter on this"], most)
  expect outcome_of(text).stop == :number_too_large
  _ = expect_rulings(text, ["Wand ({most})"])
}

test "there have to be enough counters beforehand for all the costs together" {
  (costs, ruling) = each(
    (
      "remove 2 charge counters from this, remove 2 charge counters from this",
      "charge counters than it has",
    ),
    ("remove a charge counter from you", "charge counters than its owner has"),
    ("remove a mana counter from this", "mana counters than it has"),
    (
      "remove a mana counter from you, remove {Int.max_value()} mana counters from you",
      "mana counters than its owner has",
    ),
  )
  _ = expect_rulings(wand_game(["action (tap this, pay 1 life, {costs}): gain 1 life"]), [
    "Wand costs more {ruling}",
    "Ana (life 9, 2 mana counters)\n    play: Wand (3 charge counters)",
  ])
}

test "costs are paid in the order written, and may take the last counter" {
  costs = "remove 2 mana counters from you, remove a charge counter from this, sacrifice this"
  _ = expect_rulings(
    wand_game(["action ({costs}, remove 2 charge counters from this): gain 1 life"]),
    [
      "Ana loses 2 mana counters (now 0).",
      "Wand loses 1 charge counter (now 2).",
      "Wand dies.",
      "Wand would lose 0 charge counters, but it's in discard.",
      "Ana gains 1 life",
    ],
  )
}

test "a cost in counters that's replaced still counts as paid" {
  text = wand_game([
    "action (remove 3 charge counters from this): tap this",
    "if this would lose charge counters: nothing happens instead",
  ])
  _ = expect_rulings(text, ["replaces that", "Wand (tapped, 3 charge counters)"])
}

test "'with' narrows every word of a description" {
  (who, marked) = each(
    ("each card or player with 3 charge counters", "Wand"),
    ("each card or player with 4 charge counters", ""),
    ("each this or you or opponent with a mana counter", "Ana"),
    ("each this or you or opponent with no mana counters", "Ben Wand"),
    ("each card in play with no charge counter", "Bear"),
    ("you with 2 mana counters", "Ana"),
    ("you with 3 mana counters", ""),
    ("this with 2 charge counters", "Wand"),
    ("this with no charge counters", ""),
  )
  board = outcome_of(wand_game(["action: put a mark counter on {who}"])).game.board
  marks = board.tallies().filter(tally => tally.name == "mark")
  expect marks.map(tally => board.name(tally.holder)).join(" ") == marked
}

test "an event's description goes by the counters just before that event" {
  (effect, event, reactions) = each(
    ("put an age counter on this", "this with no age counters gets age counters", 1),
    ("put an age counter on this", "this with an age counter gets age counters", 0),
    ("remove 2 mana counters from you", "you with 2 mana counters lose mana counters", 1),
    ("remove 2 mana counters from you", "you with no mana counters lose mana counters", 0),
    ("exile this", "a relic with 3 charge counters leaves play", 1),
    // Ana takes damage, then the replacement takes the counters, and then the Bear takes damage.
    (
      "deal 1 damage to each player or creature",
      "you take damage from this with a charge counter",
      1,
    ),
    (
      "deal 1 damage to each player or creature",
      "a card takes damage from this with a charge counter",
      0,
    ),
  )
  text = wand_game([
    "action: {effect}",
    "when {event}: gain 1 life",
    "if an opponent would take damage: remove 3 charge counters from this instead",
  ])
  expect expect_rulings(text, ["Nothing is left pending"]).count("reacts") == reactions
}

test "each draw looks at the counters again" {
  text = wand_game([
    "action: draw 3 cards",
    "if you with a mana counter would draw a card: remove a mana counter from you instead",
  ]).replace("player Ben", "  deck: Bear\nplayer Ben")
  _ = expect_rulings(text, ["(now 1)", "(now 0)", "Ana draws Bear 1"])
}

test "'this with' says whether its card has moved or just lacks the counters" {
  (effects, ruling) = each(
    ("gain 1 life", "Wand is tapped"),
    (
      "gain 1 life; remove 3 charge counters from this",
      "nothing fits 'this with a charge counter'",
    ),
    (
      "gain 1 life; exile this; return this to play; put a charge counter on this",
      "its own card has moved",
    ),
  )
  text = wand_game(["action: {effects}", "when you gain life: tap this with a charge counter"])
  _ = expect_rulings(text, [ruling])
}

// Each has stars for a number of counters and their name, or one star if only a name goes there.
const counter_places: List<Text> = [
  "  action: put ** on this",
  "  action: remove ** from you",
  "  action (remove ** from this): tap this",
  "  action (sacrifice a card with **): tap this",
  "  action: tap this with **",
  "  action: tap target card with **",
  "  action: tap each card with no *",
  "  when a card with ** dies: tap this",
  "  when you take damage from a card with **: tap this",
  "  when this gets *: tap this",
  "  when this loses *: tap this",
  "  if you would get *: nothing happens instead",
  "  if you would lose *: nothing happens instead",
  "  when you gain life: put that many * on you",
  "  when you gain life: put twice that many * on you",
  "player Ana (life 1, **)",
  "player Ana (life 1)\n  play: Wand (**)",
]

test "wherever counters are written, a word that says how many isn't taken for their name" {
  (word, is_name) = each(
    (each("a", "An", "any", "NO", "0", "2", "99999999999999999999"), false),
    (each("ash", "+1/+1", "2nd", "none", "counter"), true),
  )
  written = "{word} {each("counter", "counters")}"
  count = if is_name { each("a ", "2 ") } else { each("a ", "2 ", "") }
  line = each(counter_places).replace("**", "{count}*").replace("*", written)
  var verdict = "no mistake"
  _ = outcome_of("card Wand\n{line}") catch mistake { verdict = mistake.message }
  expect verdict
    == if is_name { "no mistake" } else { "the counters need a name, as in 'charge counters'" }
}
