// Reads the `choices` sections.
import ./board { Board, PlayerId, Thing }
import ./choices { AbilityName, Answer, Chain, Decision, Manner, Move, Response, choice_verbs }
import ./read_table { Names }
import ./words { Line, Section }

pub fn read_choices(sections: [Section], board: Board, names: Names) -> List<Chain> {
  var chains = List<Chain>()
  for section in sections {
    var heading = copy section.heading
    heading.need("choices")
    heading.finish()
    for line in section.body {
      var reader = ChoiceReader { line, board, names }
      reader.read_into(edit chains)
    }
  }

  chains
}

type ChoiceReader { line: Line, board: read Board, names: read Names }

fn ChoiceReader.read_into(edit self, edit chains: List<Chain>) {
  if not choice_verbs.any(verb => @line.has_word(verb)) {
    fail @line.mistake("expected a player, and then one of: {choice_verbs.join(", ")}")
  }

  :player(player) = @names.read_thing(edit @line, choice_verbs)
    else fail @line.mistake("a choice begins with a player")

  if @line.eat("plays") {
    chains.push(Chain { opening: @move(player, :plays) })
  } else if @line.eat("uses") {
    chains.push(Chain { opening: @move(player, :uses) })
  } else {
    edit chain =
      chains.last() else fail @line.mistake("the first choice has to be 'plays' or 'uses'")
    if @line.eat("responds") {
      chain.responses.push(@response(player))
    } else {
      is_standing = @line.eat("always")
      decision = @decision(player)
      chain.answers.push(Answer { spot: @line.spot, player, is_standing, decision })
    }
  }

  @line.finish()
}

fn ChoiceReader.decision(edit self, player: PlayerId) -> Decision {
  if @line.eat("aims") {
    name = @own_ability(player, ["at"])
    @line.need("at")
    :aims(name, @things([]))
  } else if @line.eat("accepts") {
    :accepts(@own_ability(player, []), true)
  } else if @line.eat("declines") {
    :accepts(@own_ability(player, []), false)
  } else if @line.eat("orders") {
    var order: List<AbilityName> = [@own_ability(player, [])]
    while @line.eat(",") { order.push(@own_ability(player, [])) }
    :orders(order)
  } else if @line.eat("applies") {
    :applies(@ability([]))
  } else {
    fail @line.expected("'aims', 'accepts', 'declines', 'orders' or 'applies'")
  }
}

fn ChoiceReader.own_ability(edit self, player: PlayerId, stops: [Str]) -> AbilityName {
  name = @ability(stops)
  card = @board.cards[name.card]
  if card.owner != player {
    fail @line.mistake("{card.name} belongs to {@board.players[card.owner].name}")
  }

  name
}

fn ChoiceReader.response(edit self, player: PlayerId) -> Response {
  to: AbilityName? = if @line.eat("to") { @ability(["with"]) } else { none }
  @line.need("with")
  Response { to, move: @move(player, :responds) }
}

fn ChoiceReader.move(edit self, player: PlayerId, manner: Manner) -> Move {
  ability = @ability(["sacrificing", "targeting"])
  sacrifices = if @line.eat("sacrificing") { @things(["targeting"]) } else { [] }
  targets = if @line.eat("targeting") { @things([]) } else { [] }
  Move { spot: @line.spot, player, manner, ability, sacrifices, targets }
}

fn ChoiceReader.things(edit self, stops: [Str]) -> List<Thing> {
  var things = List<Thing>()
  loop {
    things.push(@names.read_thing(edit @line, stops))
    if not @line.eat(",") { return things }
  }
}

// Reads "Altar" or "Altar (ability 2)".
fn ChoiceReader.ability(edit self, stops: [Str]) -> AbilityName {
  card = @names.read_card(edit @line, stops)
  if not @line.eat("( ability") { return AbilityName { card } }

  number = @line.number(least: 1)
  if number > @board.cards[card].design.abilities.size {
    fail @line.mistake("{@board.cards[card].name} has no ability {number}")
  }

  @line.need(")")
  AbilityName { card, index: number - 1 }
}
