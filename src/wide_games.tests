// Writes random situations from the whole language, with three players, costs and several chains.
// Those of random_games.tests use less of it, and loop more often.
import random { Rng }
import ./board { Board, CardId, Thing }
import ./cards { Filter }
import ./choices { AbilityName, Answer, Chain, Decision, Manner, Move, Response }
import ./effects { ability_ids }
import ./random_games { pick, with_limits }
import ./read_cards { read_cards }
import ./referee
import ./samples { situation_of }
import ./situation { Situation }
import ./targets { all_described }
import ./words { Spot }

// Each rule is a word in capitals, and what may take its place.
const grammar: List<(Text, Text)> = [
  ("ABILITY", "when TRIGGER: EFFECTS|when TRIGGER: EFFECTS|when TRIGGER: you may EFFECTS|REPLACER"),
  (
    "REPLACER",
    "if THREAT: EFFECTS instead|if THREAT: EFFECT instead|if THREAT: nothing happens instead",
  ),
  ("ACTION", "action: EFFECTS|action (COST): EFFECTS|action (COST, COST): EFFECTS"),
  ("COST", "tap this|pay 1 life|pay 3 life|sacrifice this|sacrifice a creature"),
  (
    "TRIGGER",
    "CARD MOVES|CARD CHANGES|PLAYER SCORES|PLAYER takes damage|CARD takes damage from CARD",
  ),
  ("MOVES", "dies|is exiled|enters play|leaves play|returns to PILE|is discarded|is canceled"),
  ("CHANGES", "is played|is tapped|is untapped|is healed|takes damage"),
  ("SCORES", "gains life|loses life|draws a card"),
  ("THREAT", "CARD would MOVE|CARD would CHANGE|PLAYER would SCORE"),
  ("MOVE", "die|be exiled|enter play|leave play|return to PILE|be discarded|be canceled"),
  ("CHANGE", "be tapped|be untapped|be healed|take damage|take damage from CARD"),
  ("SCORE", "gain life|lose life|draw a card|take damage"),
  ("CARD", "this|a card|a card|a creature|another friendly card|an enemy card|this or a spell"),
  ("PLAYER", "you|an opponent|a player|a player"),
  ("EFFECTS", "EFFECT|EFFECT; EFFECT|EFFECT; EFFECT; EFFECT"),
  ("EFFECT", "HURT|HURT|REWARD|REWARD|TURN|REMOVE|REMOVE|RETURN"),
  ("HURT", "deal AMOUNT damage to WHAT|deal AMOUNT damage to WHOM|heal AMOUNT damage from WHAT"),
  ("REWARD", "WHOM gains AMOUNT life|WHOM loses AMOUNT life|WHOM draws AMOUNT cards"),
  ("TURN", "tap WHAT|untap WHAT"),
  ("REMOVE", "destroy WHAT|exile WHAT|exile AWAY|cancel WHAT|cancel each card|discard WHAT"),
  ("RETURN", "return WHAT to PILE|return AWAY to PILE|return WHAT to play|return AWAY to play"),
  ("WHAT", "this|it|that card|the source|target KIND|each KIND|each KIND"),
  ("AWAY", "target KIND PLACE|each KIND PLACE"),
  ("WHOM", "you|its owner|that player|target player|each opponent|each player"),
  ("KIND", "card|creature|other creature|enemy card|friendly creature|tapped card|untapped card"),
  ("PLACE", "in hand|in deck|in discard|in exile|on the stack|on the stack"),
  ("PILE", "hand|deck"),
  ("AMOUNT", "1|1|2|that much|twice that much|half that much|that much plus 1|that much LESS"),
  ("LESS", "minus 1|minus 3"),
]

// What a game with counters adds to those rules.
const counter_grammar: List<(Text, Text)> = [
  ("TRIGGER", "HOLDER gets NAME counters|HOLDER loses NAME counters"),
  ("THREAT", "HOLDER would get NAME counters|HOLDER would lose NAME counters"),
  ("COST", "remove 2 NAME counters from this|remove a NAME counter from you|sacrifice this WITH"),
  ("HOLDER", "CARD|PLAYER|a card or player"),
  ("EFFECT", "COUNT|COUNT|COUNT|COUNT"),
  ("COUNT", "put AMOUNT NAME counters on ANYONE|remove AMOUNT NAME counters from ANYONE"),
  ("ANYONE", "WHAT|WHOM"),
  ("CARD", "this WITH|a card WITH|this or an enemy creature WITH"),
  ("PLAYER", "you WITH|a player WITH"),
  ("WHAT", "this WITH|target KIND WITH|each KIND WITH"),
  ("WHOM", "you WITH|each opponent WITH"),
  ("WITH", "with no NAME counters|with a NAME counter|with 2 NAME counters"),
  ("NAME", "charge|life"),
]

fn expand(edit rng: Rng, rules: [(Text, Text)], text: Str) -> Text {
  start = text.bytes.find_where(byte => byte is 'A'..='Z') else return text
  size = text.bytes[start..].find_where(byte => byte is not 'A'..='Z') else (text.size - start)
  options = rules
    .filter(rule => rule.0 == text[start..start + size])
    .flat_map(rule => rule.1.split('|').map(option => "{option}"))
  chosen = expand(edit rng, rules, pick(edit rng, options))
  "{text[..start]}{chosen}{expand(edit rng, rules, text[start + size..])}"
}

// Adds an ability to a card. The grammar also writes some that make no sense, which are refused.
fn add_ability(edit rng: Rng, rules: [(Text, Text)], edit card: Text, form: Str) {
  for _ in 0..100 {
    longer = "{card}\n  {expand(edit rng, rules, form)}"
    _ = read_cards(words.sections("f", "{longer}\ncard Other (creature)")) catch _ { continue }
    card = longer
    return
  }

  panic("every ability is refused")
}

const players: List<Text> = ["Ana", "Ben", "Cy"]

// Each player has a card of each letter, as in "A of Ben". S and T are spells, and R has no health.
const letters: List<Text> = ["A", "B", "R", "C", "S", "T", "D", "E", "F"]

fn cards_and_table(edit rng: Rng, player: Str, has_counters: Bool) -> Text {
  rules = if has_counters { grammar + counter_grammar } else { grammar }
  var text = ""
  for letter in letters {
    kind = match letter {
      "S" | "T" => "spell"
      "R" => "relic"
      else => "creature, health 3"
    }

    var card = "card {letter} of {player} ({kind})"
    add_ability(edit rng, rules, edit card, "ACTION")
    if kind != "spell" {
      for _ in 0..2 { add_ability(edit rng, rules, edit card, "ABILITY") }
    }

    text.add("{card}\n")
  }

  held = if has_counters { ", 2 charge counters, 1 life counter" } else { "" }
  position = """
    player * (life 12{held})
      play: A of * (damage 1{held}), B of * (tapped{held}), R of *
      hand: C of *, S of *, T of *
      deck: D of *, E of *
      discard: F of *
    """
  "{text}{position.replace("*", player)}\n"
}

// Writes choices that suit the starting table. Some are illegal by the time that they come up.
type Chooser { rng: Rng, board: Board, line: Int = 0, latest: CardId? = none }

fn Chooser.spot(edit self) -> Spot {
  @line += 1
  Spot { file: "f", line: @line }
}

// If nothing fits at the start, the card of the latest move may, since it's on the stack.
fn Chooser.targets(edit self, filters: [Filter], holder: CardId) -> List<Thing> {
  filters.map(filter => {
    options = all_described(filter, @board, holder)
    if options.is_empty() { Thing.card(@latest else holder) } else { pick(edit @rng, options) }
  })
}

fn Chooser.move(edit self) -> Move {
  id = pick(edit @rng, @board.card_ids().filter(each => @board.cards[each].zone is :hand | :play))
  card = copy @board.cards[id]
  manner: Manner = if card.zone is :hand { :plays } else { :uses }
  var move = Move {
    spot: @spot(),
    player: card.owner,
    manner,
    ability: AbilityName { card: id },
    sacrifices: [],
    targets: [],
  }

  action = card.design.abilities[0]
  if (manner is :uses or card.design.is_spell()) and action.role is :action(costs) {
    move.targets = @targets(action.targets, id)
    for _ in 0..costs.count(cost => cost is :sacrifice(filter) and filter.text != "this") {
      move.sacrifices.push(:card(pick(edit @rng, @board.pile(card.owner, :play))))
    }
  }

  @latest = id
  move
}

fn Chooser.answers(edit self) -> List<Answer> {
  var answers = List<Answer>()
  for id in ability_ids(@board) {
    name = AbilityName { card: id.card, index: if @rng.below(4) == 0 { none } else { id.index } }
    ability = copy id.ability(@board)
    var player = @board.cards[id.card].owner, decisions = List<Decision>()
    if ability.role is :reaction(_, is_optional) {
      other = AbilityName { card: pick(edit @rng, @board.pile(player, :play)) }
      if @rng.below(2) == 0 { decisions.push(:orders([name, other][..1 + @rng.below(2)])) }
      if is_optional { decisions.push(:accepts(name, @rng.below(4) > 0)) }
      for _ in 0..5 * ability.targets.size {
        decisions.push(:aims(name, @targets(ability.targets, id.card)))
      }
    } else if ability.role is :replacement(_) {
      player = pick(edit @rng, @board.player_ids())
      decisions.push(:applies(name))
    }

    for decision in decisions {
      answers.push(Answer { spot: @spot(), player, is_standing: true, decision })
      if @rng.below(20) > 0 { continue }
      single: Decision = if decision is :accepts(_, yes) {
        :accepts(name, not yes)
      } else {
        decision
      }

      answers.push(Answer { spot: @spot(), player, is_standing: false, decision: single })
    }
  }

  answers
}

fn Chooser.chain(edit self) -> Chain {
  var chain = Chain { opening: @move() }
  for _ in 0..@rng.below(4) {
    to: AbilityName? = if @rng.below(3) == 0 { chain.opening.ability } else { none }
    chain.responses.push(Response { to, move: Move { ..@move(), manner: :responds } })
  }

  chain.answers = @answers()
  chain
}

// Returns a situation, and then what it becomes as each choice that's refused is taken out.
pub fn wide_games(
  seed: Int,
  has_counters: Bool = false,
  has_limits: Bool = false,
) -> List<Situation> {
  var rng = random.new(seed)
  var text = players.map(player => cards_and_table(edit rng, player, has_counters)).join("")
  if has_limits { text = with_limits(text, seed) }
  var situation = situation_of(text), games = List<Situation>()
  var chooser = Chooser { rng, board: situation.board }
  for _ in 0..4 { situation.chains.push(chooser.chain()) }

  loop {
    games.push(situation)
    some(:bad_choice(refused)) =
      referee.rule(situation.board, situation.chains, 1000).stop else return games
    situation.chains.retain(chain => chain.opening.spot != refused.spot)
    for edit chain in situation.chains {
      chain.responses.retain(response => response.move.spot != refused.spot)
      chain.answers.retain(answer => answer.spot != refused.spot)
    }
  }
}
