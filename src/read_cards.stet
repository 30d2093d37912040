// Reads the `card` sections: each card's heading, and an ability on each line below it.
import ./cards {
  Ability, Amount, Cost, CounterName, Design, Filter, Instruction, Mention, Pattern, Payer, Role,
  UseLimit, Verb, Who,
}
import ./read_counters {
  is_at_counter_name, read_counter_name, read_counters, refuse_unnamed_counters,
}
import ./read_filters { read_filter, read_replaced, read_trigger }
import ./words { Line, Section }

// Returns each design under its name's key.
pub fn read_cards(sections: [Section]) -> Map<Text, Frozen<Design>> {
  // An ability may name a kind that only a later card has, so the headings are read first.
  headings = sections.map(section => read_heading(section.heading))
  kinds = Set.of(headings.flat_map(design => design.kinds)).keys()

  var designs = Map<Text, Frozen<Design>>()
  for index, section in sections {
    var design = headings[index]
    if designs.has(words.key(design.name)) {
      fail section.heading.mistake("there's already a card named {design.name}")
    }

    for line in section.body {
      ability = read_ability(line, kinds)
      if design.is_spell()
          and ability.role.pattern() is some(pattern)
          and not pattern.subject.nouns.has(:this) {
        fail line.mistake("a spell is never in play, so it can only watch what happens to 'this'")
      }

      design.abilities.push(ability)
    }

    designs[words.key(design.name)] = Frozen.of(design)
  }

  designs
}

// A filter would take these for its own words.
const reserved_words =
  "a an another other friendly enemy tapped untapped this you opponent player card or"

fn read_heading(take line: Line) -> Design {
  line.need("card")
  var design = Design { name: line.name("the card's name") }
  if line.eat("(") {
    loop {
      if line.eat("health") {
        if design.health is not none { fail line.mistake("health is given twice") }
        design.health = line.number(least: 1)
      } else {
        kind = words.key(line.word("a kind, such as 'creature', or 'health 2'"))
        if reserved_words.words().has(kind) { fail line.mistake("'{kind}' can't be a kind") }
        design.kinds.push(kind)
      }

      if not line.eat(",") { break }
    }

    line.need(")")
  }

  line.finish()
  design
}

fn read_ability(take line: Line, kinds: [Text]) -> Ability {
  (role, limit) = read_role(edit line, kinds)
  var reader = EffectReader { line, kinds, pattern: role.pattern() }
  var instructions = List<Instruction>()
  if not (role is :replacement(_) and reader.line.eat("nothing happens")) {
    loop {
      instructions.push(reader.instruction())
      if not reader.line.eat(";") { break }
    }
  }

  if role is :replacement(_) {
    reader.line.need("instead")
    if not reader.targets.is_empty() {
      fail reader.line.mistake("a replacement can't have a target")
    }
  }

  reader.line.finish()
  Ability { role, targets: reader.targets, instructions, limit }
}

// Reads all that comes before an ability's effects.
fn read_role(edit line: Line, kinds: [Text]) -> (Role, UseLimit?) {
  if line.eat("action") {
    costs = read_costs(edit line, kinds)
    if line.is_at("(") { refuse_limit(line, skipping: 1) }
    line.need(":")
    (:action(costs), none)
  } else if line.eat("when") or line.eat("whenever") {
    pattern = read_trigger(edit line, kinds)
    limit = read_limit(edit line)
    line.need(":")
    (:reaction(pattern, line.eat("you may")), limit)
  } else if line.eat("if") {
    pattern = read_replaced(edit line, kinds)
    limit = read_limit(edit line)
    line.need(":")
    (:replacement(pattern), limit)
  } else {
    fail line.expected("'action', 'when' or 'if'")
  }
}

// Reads "(once each chain)" or "(3 times each chain)", if there is one.
fn read_limit(edit line: Line) -> UseLimit? {
  if not line.eat("(") { return none }

  var limit: UseLimit = 1
  if not line.eat("once") {
    if not line.is_at_number() { fail line.expected("'once' or a number that's at least 1") }
    limit = line.number(least: 1)
    line.need("times")
  }

  for word in ["each", "chain", ")"] { line.need(word) }
  limit
}

fn refuse_limit(line: Line, skipping: Int = 0) {
  if line.is_at("once each chain", skipping) or line.is_at("times each chain", skipping + 1) {
    fail line.mistake("an action can't have a limit")
  }
}

fn read_costs(edit line: Line, kinds: [Text]) -> List<Cost> {
  var costs = List<Cost>()
  if not line.eat("(") { return costs }

  loop {
    if line.eat("tap this") {
      if costs.has(:tap) { fail line.mistake("a card can't be tapped twice") }
      costs.push(:tap)
    } else if line.eat("pay") {
      costs.push(:life(line.number(least: 1)))
      line.need("life")
    } else if line.eat("sacrifice") {
      filter = read_filter(edit line, kinds, :play)
      if not filter.suits(:destroy) { fail line.mistake("only a card in play can be sacrificed") }
      costs.push(:sacrifice(filter))
    } else if line.eat("remove") {
      (count, name) = read_counters(edit line)
      line.need("from")
      payer = Payer.all.first_where(each => line.is_at(each.name))
        else fail line.expected("'this' or 'you'")
      line.need(payer.name)
      costs.push(:counters(count, name, payer))
    } else {
      refuse_limit(line)
      fail line.expected("'tap this', 'pay', 'sacrifice' or 'remove'")
    }

    if not line.eat(",") { break }
  }

  line.need(")")
  costs
}

// Reads what follows an ability's colon, and collects its targets.
type EffectReader {
  line: Line,
  kinds: [Text],
  pattern: Pattern?,
  targets: List<Filter> = [],
  earlier_targets: Int = 0,  // How many of the targets belong to earlier instructions.
}

fn EffectReader.instruction(edit self) -> Instruction {
  @earlier_targets = @targets.size
  if @line.eat("deal") { return @damage_instruction(:damage, "damage to") }
  if @line.eat("heal") { return @damage_instruction(:heal, "damage from") }
  if @line.eat("put") { return @counter_instruction("on", name => :put(name)) }
  if @line.eat("remove") { return @counter_instruction("from", name => :remove(name)) }
  if @line.eat("return") { return @return_instruction() }
  for verb in [Verb.tap, Verb.untap, Verb.cancel, Verb.destroy, Verb.discard, Verb.exile] {
    if @line.eat(verb.name) { return Instruction { verb, who: @who_for(verb) } }
  }

  @player_instruction()
}

fn EffectReader.damage_instruction(edit self, verb: Verb, link: Str) -> Instruction {
  amount = @amount()
  @line.need(link)
  Instruction { verb, who: @who_for(verb), amount }
}

fn EffectReader.counter_instruction(
  edit self,
  link: Str,
  verb_for: fn(CounterName) -> Verb,
) -> Instruction {
  refuse_unnamed_counters(@line)
  amount: Amount = if @line.eat("a") or @line.eat("an") { :fixed(1) } else { @amount() }
  verb = verb_for(read_counter_name(edit @line))
  @line.need(link)
  Instruction { verb, who: @who_for(verb), amount }
}

fn EffectReader.return_instruction(edit self) -> Instruction {
  start = @line.position
  who = @who(:play) else fail @line.expected(who_hint)
  written = @line.text_since(start)
  for verb in [Verb.to_play, Verb.to_hand, Verb.to_deck] {
    if @line.eat(verb.name.replace("_", " ")) {
      @check_suits(who, verb, written)
      return Instruction { verb, who }
    }
  }

  fail @line.expected("'to play', 'to hand' or 'to deck'")
}

// Reads "target player draws 2 cards". With no player, as in "gain 1 life", it means you.
fn EffectReader.player_instruction(edit self) -> Instruction {
  start = @line.position
  named = @who(:play)
  who = named else Who.each(Filter { text: "you", nouns: [:you] })
  @check_suits(who, :gain, @line.text_since(start))

  for verb in [Verb.gain, Verb.lose, Verb.draw] {
    if not (@line.eat(verb.name) or @line.eat("{verb.name}s")) { continue }
    if verb is :draw and @line.eat("a card") { return Instruction { verb, who } }

    amount = @amount()
    if verb is not :draw {
      @line.need("life")
    } else if not @line.eat("card") {
      @line.need("cards")
    }

    return Instruction { verb, who, amount }
  }

  if named is not none { fail @line.expected("'gains', 'loses' or 'draws'") }
  fail @line.expected(
    "an effect (deal, heal, gain, lose, draw, tap, untap, cancel, destroy, discard, exile, return, put, remove)"
  )
}

fn EffectReader.amount(edit self) -> Amount {
  scaled: Amount? = if @line.eat("twice") {
    :twice
  } else if @line.eat("half") {
    :half
  } else {
    none
  }

  if not (@line.eat("that much") or @line.eat("that many")) {
    if scaled is not none { fail @line.expected("'that much'") }
    return :fixed(@line.number(least: 1))
  }

  if not (@pattern?.happening is some(:verb(verb)) and verb.has_amount) {
    fail @line.mistake("'that much' needs a 'when' or an 'if' about damage or life, or counters")
  }

  if scaled is some(amount) { return amount }
  if is_at_counter_name(@line) { return :plus(0) }
  if @line.eat("plus") { return :plus(@line.number()) }
  if @line.eat("minus") { return :plus(-@line.number()) }
  :plus(0)
}

const who_hint = "'this', 'you', 'it', 'target …' or 'each …'"

fn EffectReader.who_for(edit self, verb: Verb) -> Who {
  start = @line.position
  who = @who(verb.from else :play) else fail @line.expected(who_hint)
  @check_suits(who, verb, @line.text_since(start))
  who
}

// Returns none, and reads nothing, if the next words don't name anyone.
fn EffectReader.who(edit self, usual: cards.Zone) -> Who? {
  if @line.is_at("you or") {
    fail @line.mistake("'you or …' needs 'target' or 'each' before it")
  }

  if @line.is_at("you") or @line.eat("each") {
    return :each(read_filter(edit @line, @kinds, usual))
  }

  if @line.is_at("this with") { return :this_with(read_filter(edit @line, @kinds, usual)) }
  if @line.eat("this") { return :the(:this) }
  if @line.eat("it") { return :the(@antecedent()) }
  if @line.eat("its owner") { return :owner_of(@antecedent()) }
  if @line.eat("target") {
    @targets.push(read_filter(edit @line, @kinds, usual))
    return :the(@antecedent())
  }

  if @line.eat("that card") {
    return @event_subject("card", each => each.can_happen_to_card())
  }

  if @line.eat("that player") {
    return @event_subject("player", each => each.can_happen_to_player())
  }

  if @line.eat("the source") {
    if @pattern?.happening != :verb(:damage) {
      fail @line.mistake("'the source' needs a 'when' or an 'if' about damage")
    }

    return :the(:source)
  }

  none
}

fn EffectReader.event_subject(self, noun: Str, is_possible: fn(Pattern) -> Bool) -> Who {
  pattern = @pattern else fail @line.mistake("'that' needs a 'when' or an 'if'")
  if not is_possible(pattern) {
    fail @line.mistake(
      "'that {noun}' means what the event happens to, which is never a {noun} here"
    )
  }

  :the(:subject)
}

// "It" is the latest target, or else what the event happens to.
fn EffectReader.antecedent(self) -> Mention {
  if not @targets.is_empty() { return :target(@targets.size - 1) }
  if @pattern is none {
    fail @line.mistake("'it' needs an earlier target, a 'when' or an 'if'")
  }

  :subject
}

fn EffectReader.check_suits(self, who: Who, verb: Verb, written: Str) {
  suits = match who {
    :the(:this | :source) => verb.on_cards
    // An earlier instruction may have moved the target to any zone.
    :the(:target(index)) if index < @earlier_targets => (verb.on_cards
        and @targets[index].has_cards())
      or (verb.on_players and @targets[index].has_players())
    :the(:target(index)) => @targets[index].suits(verb)
    :the(:subject) => @pattern is some(pattern) and pattern.subject.suits(verb)
    :owner_of(_) => verb.on_players
    :each(filter) | :this_with(filter) => filter.suits(verb)
  }

  if not suits {
    hint = if verb is :to_play { " (say where the card is, as in 'in discard')" } else { "" }
    fail @line.mistake("this effect can never happen to '{written}'{hint}")
  }
}
