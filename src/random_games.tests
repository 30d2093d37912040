// Writes random situations, with few enough kinds of event that the cards keep setting each other
// off.
import random { Rng }
import ./samples

const event_wordings: List<(Text, Text)> = [
  ("a player gains life", "you would gain life"),
  ("an opponent loses life", "a player would lose life"),
  ("a player draws a card", "you would draw a card"),
  ("a creature takes damage", "a creature or player would take damage"),
  ("a creature dies", "another creature would die"),
  ("this dies", "this would die"),
  ("a friendly creature enters play", "this would enter play"),
  ("a creature leaves play", "an enemy creature would leave play"),
  ("a creature is tapped", "this would be tapped"),
  ("a creature is untapped", "a card would be exiled"),
  ("a spell is played", "a spell would be canceled"),
]

const plain_effects: List<Text> = [
  "gain 1 life",
  "gain 2 life",
  "each opponent loses 1 life",
  "draw a card",
  "deal 1 damage to each creature",
  "deal 2 damage to this",
  "destroy this",
  "destroy each enemy creature",
  "return this to play",
  "exile this; return this to play",
  "return each creature in discard to play",
  "return each card in hand to deck",
  "tap each creature",
  "untap this",
  "cancel each enemy spell",
]

const event_effects: List<Text> = ["its owner gains 1 life", "deal 1 damage to its owner"]

const targeted_effects: List<Text> = [
  "deal 1 damage to target creature",
  "destroy target creature",
  "tap target untapped creature",
  "exile target creature; return it to play",
]

pub fn pick<T: Copy>(edit rng: Rng, items: [T]) -> T { items[rng.below(items.size)] }

fn random_ability(edit rng: Rng) -> Text {
  (when, would) = pick(edit rng, event_wordings)
  var effect = pick(edit rng, plain_effects + event_effects)
  if rng.below(2) == 0 { effect += "; {pick(edit rng, plain_effects)}" }
  match rng.below(6) {
    0 | 1 => "if {would}: {effect} instead"
    2 => "when {when}: you may {effect}"
    3 => "when {when}: {pick(edit rng, targeted_effects)}"
    else => "when {when}: {effect}"
  }
}

pub fn random_game(seed: Int) -> Text {
  var rng = random.new(seed), designs = List<Text>()
  creatures: List<Text> = ["A", "B", "C", "D", "E", "F"]
  for name in creatures {
    designs.push("card {name} (creature, health 2)")
    for _ in 0..2 { designs.push("  {random_ability(edit rng)}") }
  }

  for name in ["X", "Y"] {
    designs.push("card {name} (spell)")
    designs.push("  action: {pick(edit rng, targeted_effects)}; {pick(edit rng, plain_effects)}")
  }

  var moves: List<Text> = [
    "Ana plays X targeting {pick(edit rng, creatures[1..5])}",
    "Ben responds with Y targeting {pick(edit rng, creatures[1..5])}",
  ]
  for index, name in creatures {
    owner = if index < 3 { "Ana" } else { "Ben" }
    moves.push("{owner} always {if rng.below(4) == 0 { "declines" } else { "accepts" }} {name}")
    moves.push("{owner} always applies {pick(edit rng, creatures)}")
    if rng.below(2) == 0 { moves.push("{owner} always orders {name}") }
    var preferences = copy creatures
    rng.shuffle(edit preferences)
    for target in preferences { moves.push("{owner} always aims {name} at {target}") }
  }

  samples.duel(
    designs.join("\n"),
    "hand: X\n  deck: A\n  play: B, C",
    "hand: Y\n  play: D, E\n  discard: F",
    moves,
    life: 12,
  )
}

const counter_events: List<(Text, Text)> = [
  ("a player gains life", "you would gain life"),
  ("a card gets age counters", "this would get age counters"),
  ("a card or player gets fuel counters", "a card would get fuel counters"),
  ("a card loses fuel counters", "this would lose fuel counters"),
  ("a player with a fuel counter gains life", "a card with 2 fuel counters would leave play"),
  (
    "a card with no fuel counters leaves play",
    "a card with no fuel counters would get age counters",
  ),
]

const counter_effects: List<Text> = [
  "gain 1 life",
  "gain 1 life",
  "put an age counter on this",
  "put an age counter on each card or you",
  "put a fuel counter on this",
  "remove a fuel counter from this",
  "remove a fuel counter from each other card or you",
  "exile this; return this to play",
  "destroy each card with 7 fuel counters",
  "destroy this with 6 age counters",
]

// A few cards that keep each other going, unless their counters run out or pile up.
pub fn counter_game(seed: Int) -> Text {
  var rng = random.new(seed), designs = ""
  for name in ["A", "B", "C"] {
    designs.add("card {name}\n  action: gain 1 life; put an age counter on this\n")
    for _ in 0..=rng.below(2) {
      (when, would) = pick(edit rng, counter_events)
      effects = "{pick(edit rng, counter_effects)}; {pick(edit rng, counter_effects)}"
      designs.add(
        if rng.below(4) == 0 {
          "  if {would}: {effects} instead\n"
        } else {
          "  when {when}: {effects}\n"
        }
      )
    }
  }

  samples.duel(
    designs,
    "play: A (3 fuel counters), B",
    "play: C (2 age counters)",
    ["Ana uses A"],
    counters: "4 fuel counters",
  )
}

// Most of these can be undone by another.
const reversible_effects: List<Text> = [
  "gain 1 life",
  "each opponent loses 1 life",
  "tap each creature",
  "untap each creature",
  "destroy each creature",
  "return each creature in discard to play",
  "put a fuel counter on you",
  "remove a fuel counter from you",
]

const reversible_events: List<Text> = [
  "you gain life",
  "a creature is tapped",
  "a creature dies",
  "you get fuel counters",
]

// Actions that cost nothing, used again and again in response to each other and to reactions.
pub fn response_game(seed: Int) -> Text {
  var rng = random.new(seed), designs = "card Bear (creature)"
  names: List<Text> = ["A", "B", "C"]
  for name in names {
    designs.add("\ncard {name}\n  action: {pick(edit rng, reversible_effects)}")
    if rng.below(2) == 0 { continue }
    designs.add(
      "\n  when {pick(edit rng, reversible_events)}: {pick(edit rng, reversible_effects)}"
    )
  }

  var moves: List<Text> = ["Ana uses A"]
  for _ in 0..=rng.below(6) {
    to = pick(edit rng, ["", "", "", "to A ", "to A ", "to B "])
    moves.push("Ana responds {to}with {pick(edit rng, names)}")
  }

  samples.duel(designs, "play: A, B, C, Bear", "hand:", moves, life: 9, counters: "2 fuel counters")
}

// Gives a limit of 1 to 3 to about half of a game's reactions and replacements.
pub fn with_limits(game: Str, seed: Int) -> Text {
  var rng = random.new(seed), lines = List<Text>()
  for line in game.lines() {
    is_limited = (line.starts_with("  when ") or line.starts_with("  if ")) and rng.below(2) == 0
    lines.push(
      if is_limited { line.replace(":", " ({1 + rng.below(3)} times each chain):") } else { line }
    )
  }

  lines.join("\n")
}
