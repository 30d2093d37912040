import server/scenarios
import ./commands { expect_mistake, expect_report }
import ./words { Mistake }

fn design_of(text: Str) -> Frozen<Design> { read_cards(words.sections("f", text)).values()[0] }

fn ability_of(text: Str) -> Ability {
  design_of("card A\n  {text}\ncard B (creature)").abilities[0]
}

fn mistake_in(text: Str) -> Text {
  _ = design_of(text) catch mistake { return mistake.describe() }
  "no mistake"
}

expect design_of("card Old Bear (Creature, health 2, beast)").kinds == ["creature", "beast"]

test "an action has costs, targets and instructions" {
  ability = ability_of(
    "action (tap this, pay 2 life): deal 3 damage to target creature; its owner draws 2 cards"
  )
  expect ability.role == :action([:tap, :life(2)])
  expect ability.targets.map(filter => filter.text) == ["creature"]
  expect ability.instructions == [
    Instruction { verb: :damage, who: :the(:target(0)), amount: :fixed(3) },
    Instruction { verb: :draw, who: :owner_of(:target(0)), amount: :fixed(2) },
  ]
}

test "'it' is the event's card until there's a target" {
  ability =
    ability_of("when a creature dies: you may exile it; tap target card; untap it; exile that card")
  expect ability.role is :reaction(_, true)
  expect ability.instructions.map(instruction => instruction.who)
    == [:the(:subject), :the(:target(0)), :the(:target(0)), :the(:subject)]
}

test "a replacement can change the amount, or do nothing" {
  ability = ability_of(
    "if you would gain life: gain twice that much life; lose that much minus 1 life; draw half that many cards instead"
  )
  expect ability.instructions.map(instruction => instruction.amount) == [:twice, :plus(-1), :half]
  expect ability_of("if this would die: nothing happens instead").instructions.is_empty()
}

test "an ability can follow a target that it has moved" {
  expect ability_of("action: exile target creature; return it to play").instructions.size == 2
}

test "other wordings mean the same" {
  expect ability_of("whenever a player gains life: that player draws a card")
    == ability_of("when a player gains life: it draws 1 card")
}

test "a target that may be a player can go on to gain life" {
  expect ability_of(
    "action: deal 1 damage to target creature or player; it gains 1 life"
  ).instructions[1].who == :the(:target(0))
}

test "only an event with an amount has a 'that much'" {
  for event in [
    "takes damage", "is healed", "gains life", "loses life", "gets age counters",
    "loses age counters",
  ] {
    expect mistake_in("card A\n  when a card or player {event}: gain that much life")
      == "no mistake"
  }

  for event in [
    "draws a card", "is tapped", "is untapped", "is played", "is canceled", "is discarded",
    "is exiled", "enters play", "leaves play", "returns to hand", "returns to deck",
  ] {
    expect mistake_in("card A\n  when a card or player {event}: gain that much life")
      .contains("'that much' needs")
  }
}

test "'that card' needs an event that can happen to a card, and 'that player' to a player" {
  (event, happens_to) = each(
    ("takes damage", "card player"),
    (each("gains life", "loses life", "draws a card"), "player"),
    (each("is healed", "is tapped", "dies", "is exiled", "enters play", "leaves play"), "card"),
  )
  (subject, describes) = each(
    (each("this", "a card"), "card"),
    (each("you", "an opponent", "a player"), "player"),
    (each("a card or player", "this or you"), "card player"),
  )
  noun = each("card", "player")
  verdict = mistake_in("card A\n  when {subject} {event}: deal 1 damage to that {noun}")
  expect (verdict == "no mistake") == (happens_to.contains(noun) and describes.contains(noun))
}

test "a list in an effect needs 'target' or 'each' before it" {
  effect = each(
    each("deal 1 damage to *", "heal 1 damage from *", "put an age counter on *"),
    each("remove an age counter from *", "* gains 1 life", "* loses 1 life", "* draws a card"),
    each("tap *", "untap *", "cancel *", "destroy *", "discard *", "exile *", "return * to hand"),
  )
  ability = each("action: *", "when this dies: you may *", "if this would die: tap it; * instead")
  first =
    each("you", "YOU", "this", "it", "its owner", "that card", "opponent", "a player", "a card")
  text = "card A\n  {ability.replace("*", effect)}"
  listed = "{first} or a card or player"
  expect mistake_in(text.replace("*", listed)) != "no mistake"

  if first is "it" | "its owner" | "that card" { return }
  expect mistake_in(text.replace("*", "each {listed}")) == "no mistake"
  expect (mistake_in(text.replace("*", "target {listed}")) == "no mistake")
    != ability.starts_with("if")
}

test "the verb says where its target is" {
  expect ability_of("action: cancel target creature; discard target card").targets
      .map(filter => filter.nouns)
    == [[:card("creature", :stack)], [:card(none, :hand)]]
}

test "a reaction or a replacement may have a limit just before its colon" {
  (start, effects) = each(
    ("when this dies", "you may gain 1 life"),
    ("when a player loses life", "draw a card"),
    ("if you would take damage from a card with no ash counters", "nothing happens instead"),
  )
  (written, limit) = each(("once", 1), ("1 times", 1), ("30 Times", 30))
  plain = ability_of("{start}: {effects}")
  expect plain.limit is none
  expect ability_of("{start} ({written} each chain): {effects}") == Ability { ..plain, limit }
}

test "a limit is refused if it's below 1, misworded or on an action" {
  (start, reason) = each(
    ("when this dies (0 times each chain)", "expected a number that's at least 1, but found '0'"),
    (
      "if this would die (-1 times each chain)",
      "expected 'once' or a number that's at least 1, but found '-1'",
    ),
    ("when this dies (2 each chain)", "expected 'times', but found 'each'"),
    ("when this dies (once each turn)", "expected 'chain', but found 'turn'"),
    ("when this dies (once each chain) (once each chain)", "expected ':', but found '('"),
    ("action (once each chain)", "an action can't have a limit"),
    ("action (tap this, 2 times each chain)", "an action can't have a limit"),
    ("action (tap this) (2 times each chain)", "an action can't have a limit"),
  )
  expect mistake_in("card A\n  {start}: gain 1 life") == "f:2: {reason}"
}

test "an ability that makes no sense is refused, with the reason" {
  for (text, reason) in [
    ("deal 1 damage to you", "expected 'action', 'when' or 'if', but found 'deal'"),
    ("action: destroy you", "this effect can never happen to 'you'"),
    ("action: destroy it", "'it' needs an earlier target, a 'when' or an 'if'"),
    ("action: gain 1 life now", "expected the end of the line, but found 'now'"),
    (
      "when this dies: gain that much life",
      "'that much' needs a 'when' or an 'if' about damage or life, or counters",
    ),
    ("when this dies: tap the source", "'the source' needs a 'when' or an 'if' about damage"),
    ("if this would die: exile this", "expected 'instead', but the line ends"),
    ("if this would die: tap target card instead", "a replacement can't have a target"),
    ("action: exile that card", "'that' needs a 'when' or an 'if'"),
    (
      "when you take damage from a card: deal 2 damage to that card",
      "'that card' means what the event happens to, which is never a card here",
    ),
    ("action (tap this, tap this): gain 1 life", "a card can't be tapped twice"),
    ("action (sacrifice a card in hand): gain 1 life", "only a card in play can be sacrificed"),
    (
      "action (remove a mana counter from it): tap this",
      "expected 'this' or 'you', but found 'it'",
    ),
    ("action: put 0 mana counters on you", "expected a number that's at least 1, but found '0'"),
    ("action: put a counter on you", "the counters need a name, as in 'charge counters'"),
    ("action: put a charge on you", "expected a one-word name and then 'counters', but found 'on'"),
    ("action: put an age counter on each spell", "this effect can never happen to 'each spell'"),
    ("action: this gains 1 life", "this effect can never happen to 'this'"),
    ("action: target player gains 1 life; tap it", "this effect can never happen to 'it'"),
    ("action: tap target card; it gains 1 life", "this effect can never happen to 'it'"),
    ("action: each player sings", "expected 'gains', 'loses' or 'draws', but found 'sings'"),
    ("action: gain twice 2 life", "expected 'that much', but found '2'"),
  ] {
    expect mistake_in("card A\n  {text}") == "f:2: {reason}"
  }
}

expect mistake_in("card A\ncard a") == "f:2: there's already a card named a"
expect mistake_in("card A (enemy)") == "f:1: 'enemy' can't be a kind"
expect mistake_in("card A\n  action: return target card to play").contains("say where the card is")
expect mistake_in("card A (spell)\n  when a card dies: gain 1 life").contains("never in play")
expect mistake_in("card A (health 1, health 2)") == "f:1: health is given twice"
expect mistake_in("card A\n  when a player is played: gain 1 life").contains("can never happen")

test "an effect on 'you or a creature' is a mistake in the file" with scenarios {
  game = """
    card Pact (spell)
      action: deal 2 damage to you or a creature
    card Bear (creature, health 2)
    player Ana (life 2)
      hand: Pact
      play: Bear
    player Ben (life 20)
      play: Bear
    choices
      Ana plays Pact
    """
  expect_mistake(game, "game.txt:2: 'you or …' needs 'target' or 'each' before it")
}

test "the right ways to write a source, a counter's name and 'you' are read" with scenarios {
  game = """
    card Ward (relic)
      if you would take damage from an enemy card: nothing happens instead
    card Bear (creature, health 3)
      when this gets +1/+1 counters: you with a mana counter gain that much life
    card Pact (spell)
      action: deal 2 damage to each creature or you; deal 1 damage to each opponent; put a +1/+1 counter on each creature
    player Ana (life 20)
      hand: Pact
    player Ben (life 20, 1 mana counter)
      play: Ward, Bear
    choices
      Ana plays Pact
    """
  expected = """
    Chain 1
      1. Ana plays Pact.
         Pact goes from hand to the stack.
         #1 Pact is pending.
      2. #1 Pact resolves.
         Ana takes 2 damage (life 18).
         Bear takes 2 damage (damage 2, health 3).
         Ben would take 1 damage, but Ward replaces that. Cards only react to what happens instead.
         Bear gets 1 +1/+1 counter (now 1).
         Pact goes to the discard.
      3. There is 1 reaction.
         Bear reacts because Bear gets 1 +1/+1 counter.
         #2 Bear is pending.
      4. #2 Bear resolves.
         Ben gains 1 life (life 21).

    Nothing is left pending.

    Table
      Ana (life 18)
        discard: Pact
      Ben (life 21, 1 mana counter)
        play: Ward, Bear (damage 2, 1 +1/+1 counter)
    """
  expect_report(game, expected)
}
