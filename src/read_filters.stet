// Reads the parts of an ability that describe cards, players and events.
import ./cards {
  CounterName, CounterTest, Filter, Happening, Noun, Pattern, Verb, Zone, spell_kind,
}
import ./read_counters { is_at_counter_name, read_counter_name, read_counters }
import ./words { Line }

// `kinds` has every kind that some card has. A card is looked for in `usual`, unless the filter
// says where. In a pattern `usual` is none, since the event itself says where the card is.
pub fn read_filter(edit line: Line, kinds: [Text], usual: Zone?) -> Filter {
  start = line.position
  var filter = Filter {}
  _ = line.eat("a") or line.eat("an")
  loop {
    if line.eat("another") or line.eat("other") {
      filter.is_other = true
    } else if filter.is_friendly is none
        and eat_either(edit line, "friendly", "enemy") is some(answer) {
      filter.is_friendly = answer
    } else if filter.is_tapped is none
        and eat_either(edit line, "tapped", "untapped") is some(answer) {
      if usual is none {
        fail line.mistake("only 'target', 'each' or a cost can ask whether a card is tapped")
      }

      filter.is_tapped = answer
    } else {
      break
    }
  }

  loop {
    filter.nouns.push(read_noun(edit line, kinds, usual))
    if not line.eat("or") { break }
    _ = line.eat("a") or line.eat("an")
  }

  if usual is not none and Zone.all.first_where(zone => line.is_at(zone.phrase)) is some(named) {
    line.need(named.phrase)
    filter.nouns =
      filter.nouns.map(noun => if noun is :card(kind, _) { Noun.card(kind, named) } else { noun })
  }

  if line.eat("with") { filter.counters = read_counter_test(edit line) }
  Filter { ..filter, text: line.text_since(start) }
}

fn read_counter_test(edit line: Line) -> CounterTest {
  if line.eat("no") {
    return CounterTest { name: read_counter_name(edit line), least: none }
  }

  (least, name) = read_counters(edit line)
  CounterTest { name, least }
}

fn eat_either(edit line: Line, yes: Str, no: Str) -> Bool? {
  if line.eat(yes) { true } else if line.eat(no) { false } else { none }
}

fn read_noun(edit line: Line, kinds: [Text], usual: Zone?) -> Noun {
  word = words.key(line.word("a kind of card, or 'player'"))
  match word {
    "this" => :this
    "you" => :you
    "opponent" => :opponent
    "player" => :player
    "card" => :card(none, usual)
    _ if word == spell_kind => :card(word, if usual == :play { :stack } else { usual })
    _ if kinds.has(word) => :card(word, usual)
    else => fail line.mistake("no card has the kind '{word}'")
  }
}

// Like `Happening`, except that the counters in `put` and `remove` have yet to be named.
type Meaning = put | remove | verb(Verb) | leaving_play

// How an event is worded after "when", and after "would". The dots stand for a counter's name.
table Wording | meaning: Meaning | when: Str          | would: Str? {
  put         | :put             | "gets … counters"  | "get … counters"
  remove      | :remove          | "loses … counters" | "lose … counters"
  damage      | :verb(:damage)   | "takes damage"     | "take damage"
  heal        | :verb(:heal)     | "is healed"        | "be healed"
  gain        | :verb(:gain)     | "gains life"       | "gain life"
  lose        | :verb(:lose)     | "loses life"       | "lose life"
  draw        | :verb(:draw)     | "draws a card"     | "draw a card"
  tap         | :verb(:tap)      | "is tapped"        | "be tapped"
  untap       | :verb(:untap)    | "is untapped"      | "be untapped"
  play        | :verb(:play)     | "is played"        | none
  cancel      | :verb(:cancel)   | "is canceled"      | "be canceled"
  destroy     | :verb(:destroy)  | "dies"             | "die"
  discard     | :verb(:discard)  | "is discarded"     | "be discarded"
  exile       | :verb(:exile)    | "is exiled"        | "be exiled"
  to_play     | :verb(:to_play)  | "enters play"      | "enter play"
  to_hand     | :verb(:to_hand)  | "returns to hand"  | "return to hand"
  to_deck     | :verb(:to_deck)  | "returns to deck"  | "return to deck"
  leave       | :leaving_play    | "leaves play"      | "leave play"
}

// Reads one of those phrases if it comes next. Those with a name are listed first, so that "loses
// life counters" isn't taken for "loses life".
fn eat_wording(edit line: Line, phrase: Str, meaning: Meaning) -> Happening? {
  match meaning {
    :put => :verb(:put(try eat_counter_wording(edit line, phrase)))
    :remove => :verb(:remove(try eat_counter_wording(edit line, phrase)))
    :verb(verb) => if line.eat(phrase) { :verb(verb) } else { none }
    :leaving_play => if line.eat(phrase) { :leaving_play } else { none }
  }
}

// Reads a phrase such as "gets … counters" if it comes next, and returns the name in it.
fn eat_counter_wording(edit line: Line, phrase: Str) -> CounterName? {
  verb = phrase.trim_suffix(" … counters")
  if not (is_at_counter_name(line, skipping: 1) and line.eat(verb)) { return none }
  read_counter_name(edit line)
}

// Reads "a creature dies".
pub fn read_trigger(edit line: Line, kinds: [Text]) -> Pattern {
  subject = read_filter(edit line, kinds, none)
  for wording in Wording.all {
    // The second form is for "you gain life".
    for phrase in [wording.when, wording.would else wording.when] {
      if eat_wording(edit line, phrase, wording.meaning) is some(happening) {
        return finish_pattern(edit line, kinds, wording, subject, happening)
      }
    }
  }

  fail line.expected("an event ({Wording.all.map(wording => wording.when).join(", ")})")
}

// Reads "a creature would die".
pub fn read_replaced(edit line: Line, kinds: [Text]) -> Pattern {
  subject = read_filter(edit line, kinds, none)
  line.need("would")
  for wording in Wording.all {
    if wording.would is some(phrase)
        and eat_wording(edit line, phrase, wording.meaning) is some(happening) {
      return finish_pattern(edit line, kinds, wording, subject, happening)
    }
  }

  fail line.expected("an event ({Wording.all.filter_map(wording => wording.would).join(", ")})")
}

fn finish_pattern(
  edit line: Line,
  kinds: [Text],
  wording: Wording,
  subject: Filter,
  happening: Happening,
) -> Pattern {
  can_happen = match happening {
    :verb(verb) => subject.suits(verb)
    :leaving_play => subject.has_cards()
  }

  if not can_happen {
    fail line.mistake("'{subject.text} {wording.when}' can never happen")
  }

  if not (happening == :verb(:damage) and line.eat("from")) {
    return Pattern { happening, subject }
  }

  source = read_filter(edit line, kinds, none)
  if source.has_players() {
    fail line.mistake(
      "only a card deals damage, so say 'from an enemy card' or 'from a friendly card'"
    )
  }

  Pattern { happening, subject, source }
}
