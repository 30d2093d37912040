// The same effects have to do the same, whether an action or a replacement has them.
import random { Rng }
import ./random_games { pick }
import ./samples { duel, outcome_of }

const creatures: List<Text> = ["this", "a creature", "a creature", "another creature"]

// Each is an event's words after "when", and after "would".
const events: List<(Text, Text)> = [
  ("dies", "die"),
  ("is exiled", "be exiled"),
  ("enters play", "enter play"),
  ("leaves play", "leave play"),
  ("takes damage", "take damage"),
  ("is tapped", "be tapped"),
]

// Each is an effect, with a star for whom it acts on, and the creatures that it can act on.
const deeds: List<(Text, Text)> = [
  ("destroy *", "each creature"),
  ("exile *", "each creature"),
  ("exile *", "each creature in discard"),
  ("return * to hand", "each enemy creature"),
  ("return * to play", "each creature in discard"),
  ("return * to play", "each creature in exile"),
  ("deal 1 damage to *", "each creature"),
  ("tap *", "each creature"),
  ("return * to deck; draw a card", "each friendly creature"),
]

// With `who`, they may act on that in place of each creature.
fn random_effects(edit rng: Rng, who: Str?) -> Text {
  var effects = List<Text>()
  for _ in 0..=rng.below(2) {
    (deed, everyone) = pick(edit rng, deeds)
    effects.push(
      deed.replace("*", if who is some(one) and rng.below(3) > 0 { one } else { everyone })
    )
  }

  effects.join("; ")
}

// The Bomb's action has some effects, or else it gets the same ones from the Fuse's replacement.
pub fn bomb_game(seed: Int, is_replaced: Bool) -> Text {
  var rng = random.new(seed)
  effects = random_effects(edit rng, none)
  var designs = """
    card Bomb
      action: {if is_replaced { "discard each fuse" } else { effects }}
    card Fuse (fuse)
      if this would be discarded: {effects} instead
    """
  for name in ["A", "B", "C", "D"] {
    designs.add("\ncard {name} (creature, health 2)")
    threat = "{pick(edit rng, creatures)} would {pick(edit rng, events).1}"
    designs.add("\n  if {threat}: {random_effects(edit rng, "it")} instead")
    designs.add("\n  when this {pick(edit rng, events).0}: return this to deck")
    seen = pick(edit rng, ["another creature {pick(edit rng, events).0}", "you draw a card"])
    designs.add("\n  when {seen}: untap this")
  }

  // Nothing moves the Net, so it sees every event.
  designs.add("\ncard Net\n  when a creature {pick(edit rng, events).0}: return it to hand")
  designs.add("\n  when a creature takes damage from a creature: untap the source")
  duel(designs, "play: Bomb, Net, A, B\n  hand: Fuse", "play: C\n  discard: D", ["Ana uses Bomb"])
}

// Each is where the Keg begins, an event that only the Bomb's action causes, and that action.
const sparks: List<(Text, Text, Text)> = [
  ("play", "get spark counters", "put a spark counter on each keg"),
  ("hand", "be discarded", "discard each keg"),
]

// Effects that move a card into or out of play, or that show whether its replacements work.
const keg_effects: List<Text> = [
  "exile each keg",
  "destroy each creature",
  "return each keg in hand to play",
  "return each creature in exile to play",
  "return each creature in discard to play",
  "tap each creature",
  "each player gains 1 life",
  "draw 2 cards",
]

const keg_threats: List<Text> = [
  "a player would gain life",
  "a player would draw a card",
  "a creature would be tapped",
  "a creature would leave play",
  "a creature would enter play",
]

// Like `bomb_game`, but the replaced event is about the Keg, which has replacements of its own and
// is often moved by what happens instead.
pub fn keg_game(seed: Int, is_replaced: Bool) -> Text {
  var rng = random.new(seed)
  (pile, event, spark) = pick(edit rng, sparks)
  var effects = List<Text>()
  for _ in 0..4 { effects.push(pick(edit rng, keg_effects)) }
  var designs = """
    card Bomb
      action: {if is_replaced { spark } else { effects.join("; ") }}
      if a keg would {event}: {effects.join("; ")} instead
    card Filler
    """
  for heading in ["Keg (keg, creature)", "A (creature)", "B (creature)"] {
    designs.add("\ncard {heading}")
    for _ in 0..2 {
      instead = "{pick(edit rng, keg_effects)}; {pick(edit rng, keg_effects)}"
      designs.add("\n  if {pick(edit rng, keg_threats)} (3 times each chain): {instead} instead")
    }
  }

  ana = "play: Bomb, A\n  {pile}: Keg\n  deck: Filler, Filler, Filler"
  duel(designs, ana, "play: B", ["Ana uses Bomb"])
}

// What happened, who reacted to it, and which cards they lost track of.
fn story_of(text: Str) -> List<Text> {
  game = outcome_of(text).game
  game.journal.rulings.filter_map(ruling => match ruling {
    :happens(event, _) => "{event.verb} {game.board.name(event.subject)}"
    :reacts(id, event) => "{id} sees {event.verb} {game.board.name(event.subject)}"
    :skipped(:lost_track(mention)) => "loses {mention}"
    else => none
  })
}

test "effects do the same in a replacement as in an action, and cards react to them the same" {
  seed = each(0..500)
  expect story_of(bomb_game(seed, is_replaced: true))
    == story_of(bomb_game(seed, is_replaced: false))
}

// Each replacement that applied, and its event.
fn replacements_in(text: Str) -> List<Text> {
  game = outcome_of(text).game
  game.journal.rulings.filter_map(ruling => match ruling {
    :replaced(event, id, _) => "{id} replaces {event.verb} {game.board.name(event.subject)}"
    else => none
  })
}

test "replacements apply to what a replacement does as to an action, even if it moves their card" {
  seed = each(0..500)
  (replaced, direct) = (keg_game(seed, is_replaced: true), keg_game(seed, is_replaced: false))
  expect replacements_in(replaced)[1..] == replacements_in(direct)
  expect story_of(replaced) == story_of(direct)
}
