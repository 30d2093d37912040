// A second, plain referee, which follows the rules in README.md and NOTES.md. It's given the cards
// and choices as they were read, and calls none of the code that rules on them. It notes positions,
// but doesn't look for repeats. Keep it apart from that code, or one slip would change both.
import ./board { Board, CardId, PlayerId, Thing }
import ./cards { Ability, Amount, Cost, Filter, Mention, Pattern, Verb, Who, Zone }
import ./choices { AbilityName, Answer, Chain, Decision, Move }
import ./effects { AbilityId }

pub type Entry =
  | moves(CardId)
  | resolves(CardId)
  | replaced(AbilityId, Verb, Thing)
  | happens(Verb, Thing, amount: Int, damage_source: CardId?)
  | reacts(AbilityId)
  | at_limit(AbilityId)

pub type Ending = settled | lost(List<PlayerId>) | refused(line: Int) | asks(AbilityId) | goes_on

pub data Piece { zone: Zone, damage: Int = 0, is_tapped: Bool = false }

data Deed {
  verb: Verb,
  subject: Thing,
  amount: Int,
  source: CardId,
  was_in_play: Bool,
  counters: Map<(Thing, Text), Int> = Map(),  // All that there were just before.
}

// An effect. A card that moves is rubbed out of those that are waiting.
data Job {
  made_at: Int = 0,  // The size of the log, which tells one pending effect from another.
  card: CardId,
  index: Int? = none,  // This is none for a card that's entering play.
  is_played: Bool = false,
  named: Map<Mention, Thing> = Map(),
  deed: Deed? = none,
}

// All that has to be the same in a repeat, and more: no counters at all may differ.
pub data Position {
  pieces: Map<CardId, Piece>,
  decks: List<CardId>,
  counters: Map<(Thing, Text), Int>,
  limited_uses: Map<AbilityId, Int>,
  newest: (CardId, Int?),
  named: Map<Mention, Thing>,
  cause: (Thing, Int)?,
}

// A point at which a player may respond, or else the newest effect resolves.
pub data Chance {
  position: Position,
  older: List<Int>,  // The other pending effects.
  logged: Int,       // The size of the log.
  is_taken: Bool,
}

pub type Model {
  start: Board,  // For what never changes: each card's design and owner.
  pub readonly pieces: Map<CardId, Piece> = Map(),
  pub readonly order: List<CardId> = [],  // From the first to arrive to the last.
  pub readonly lives: Map<PlayerId, Int> = Map(),
  pub readonly counters: Map<(Thing, Text), Int> = Map(),
  pub readonly log: List<Entry> = [],
  pub readonly chances: List<Chance> = [],
  moved: List<Thing> = [],  // Each move so far, by its card.
  pending: List<Job> = [],
  triggered: List<Job> = [],
  answers: List<Answer> = [],
  used_in_chain: List<AbilityId> = [],
}

pub fn Model.new(start: Board) -> Model {
  var model = Model { start }
  for id: PlayerId, player in start.players {
    model.lives[id] = player.life
    for name, count in player.counters.counts { model.counters[(:player(id), name)] = count }
  }

  for id: CardId, card in start.cards {
    model.pieces[id] = Piece { zone: card.zone, damage: card.damage, is_tapped: card.is_tapped }
    model.order.push(id)
    for name, count in card.counters.counts { model.counters[(:card(id), name)] = count }
  }

  model
}

fn Model.note(edit self, entry: Entry) {
  if @log.size == 400 { fail Ending.goes_on }
  @log.push(entry)
}

fn Model.owner(self, thing: Thing) -> PlayerId {
  match thing {
    :player(id) => id
    :card(id) => @start.cards[id].owner
  }
}

fn Model.ability(self, id: AbilityId) -> Ability {
  @start.cards[id.card].design.abilities[id.index]
}

fn Model.is_at_limit(self, id: AbilityId) -> Bool {
  @ability(id).limit is some(limit) and @used_in_chain.count(each => each == id) >= limit
}

fn Model.is_in_play(self, card: CardId) -> Bool { @pieces[card].zone is :play }

fn Model.move(edit self, card: CardId, zone: Zone) {
  if @pieces[card].zone is :stack {
    @pending.retain(job => not (job.is_played and job.card == card))
  }

  for edit job in @pending { job.named.retain((_, thing) => thing != :card(card)) }
  for edit job in @triggered { job.named.retain((_, thing) => thing != :card(card)) }
  @pieces[card] = Piece { zone }
  @counters.retain((key, _) => key.0 != :card(card))
  @order.retain(each => each != card)
  @order.push(card)
  @moved.push(:card(card))
}

fn Model.fits(self, filter: Filter, holder: CardId, thing: Thing) -> Bool {
  @fitted(filter, holder, thing, @counters)
}

fn Model.fitted(
  self,
  filter: Filter,
  holder: CardId,
  thing: Thing,
  counters: Map<(Thing, Text), Int>,
) -> Bool {
  if filter.counters is some(wanted) {
    has_enough = (counters.get((thing, wanted.name)) else 0) >= (wanted.least else 1)
    if has_enough == (wanted.least is none) { return false }
  }

  is_mine = @owner(thing) == @owner(:card(holder))
  is_me = thing == :card(holder) or (thing is :player(_) and is_mine)
  passes = not (filter.is_other and is_me) and (filter.is_friendly else is_mine) == is_mine
  filter.nouns.any(noun => match (noun, thing) {
    (:this, :card(_)) | (:you, :player(_)) => is_me
    (:opponent, :player(_)) => not is_me
    (:player, :player(_)) => passes
    (:card(kind, zone), :card(id)) => passes
      and (kind is none or @start.cards[id].design.kinds.any(each => kind == each))
      and (zone is none or zone == @pieces[id].zone)
      and filter.is_tapped != (not @pieces[id].is_tapped)
    else => false
  })
}

fn Model.all_fitting(self, filter: Filter, holder: CardId) -> List<Thing> {
  things = @lives.keys().map(id => Thing.player(id)) + @pieces.keys().map(id => Thing.card(id))
  things.filter(thing => @fits(filter, holder, thing))
}

fn Model.can_target(self, filters: [Filter], holder: CardId, things: [Thing]) -> Bool {
  filters.size == things.size
    and every index, thing in things { @fits(filters[index], holder, thing) }
}

fn Model.notices(self, pattern: Pattern, holder: CardId, is_active: Bool, deed: Deed) -> Bool {
  is_that = match pattern.happening {
    :verb(verb) => verb == deed.verb
    :leaving_play => deed.was_in_play and deed.verb is :destroy | :exile | :to_hand | :to_deck
  }

  is_that
    and (is_active or (deed.subject == :card(holder) and pattern.subject.nouns.has(:this)))
    and @fitted(pattern.subject, holder, deed.subject, deed.counters)
    and not (pattern.source is some(filter)
      and not @fitted(filter, holder, :card(deed.source), deed.counters))
}

fn Model.top_card(self, player: Thing) -> CardId? {
  try @order.first_where(id => @pieces[id].zone is :deck and @owner(:card(id)) == @owner(player))
}

fn Model.is_possible(self, deed: Deed) -> Bool {
  if deed.amount <= 0 { return false }
  :card(id) = deed.subject
    else return deed.verb is :damage | :gain | :lose | :put(_) | :remove(_)
      or (deed.verb is :draw and @top_card(deed.subject) is not none)

  (piece, design) = (@pieces[id], @start.cards[id].design)
  match deed.verb {
    :gain | :lose | :draw => false
    :damage => piece.zone is :play and design.health is not none
    :heal | :destroy | :put(_) | :remove(_) => piece.zone is :play
    :tap => piece.zone is :play and not piece.is_tapped
    :untap => piece.is_tapped
    :play | :discard => piece.zone is :hand
    :cancel => piece.zone is :stack
    :exile => piece.zone is not :exile
    :to_play => piece.zone is not :play and not design.kinds.has("spell")
    :to_hand => piece.zone is not :hand
    :to_deck => piece.zone is not :deck
  }
}

fn Model.carry_out(edit self, deed: Deed) {
  @note(
    :happens(
      deed.verb,
      deed.subject,
      deed.amount,
      if deed.verb is :damage { deed.source } else { none },
    )
  )
  match (deed.verb, deed.subject) {
    (:draw, _) => @move(@top_card(deed.subject) else panic("the draw is possible"), :hand)
    (:put(name), _) => @counters.get_or_insert((deed.subject, name), 0) += deed.amount
    (:remove(name), _) => @counters[(deed.subject, name)] -= deed.amount
    (:gain, :player(id)) => @lives[id] += deed.amount
    (_, :player(id)) => @lives[id] -= deed.amount
    (:damage, :card(id)) => @pieces[id].damage += deed.amount
    (:heal, :card(id)) => @pieces[id].damage -= deed.amount
    (:tap | :untap, :card(id)) => @pieces[id].is_tapped = deed.verb is :tap
    (:play, :card(id)) => @move(id, :stack)
    (:exile, :card(id)) => @move(id, :exile)
    (:to_play, :card(id)) => @move(id, :play)
    (:to_hand, :card(id)) => @move(id, :hand)
    (:to_deck, :card(id)) => @move(id, :deck)
    (_, :card(id)) => @move(id, :discard)
  }
}

fn is_named(name: AbilityName, card: CardId, index: Int?) -> Bool {
  name.card == card and (name.index is none or name.index == index)
}

fn Model.ask(edit self, player: PlayerId, suits: fn(Answer) -> Bool) -> Answer? {
  mine = @answers.filter(answer => answer.player == player and suits(answer))
  given = try (mine.first_where(answer => not answer.is_standing) else mine.first())
  if not given.is_standing { @answers.retain(answer => answer.spot != given.spot) }
  given
}

fn Model.subjects(self, job: Job, who: Who) -> List<Thing> {
  if who is :owner_of(:subject) and job.deed is some(deed) {
    return [:player(@owner(deed.subject))]
  }

  match who {
    :each(filter) => @all_fitting(filter, job.card)
    :this_with(filter) =>
      @subjects(job, :the(:this)).filter(thing => @fits(filter, job.card, thing))
    :the(mention) => if job.named.get(mention) is some(thing) { [thing] } else { [] }
    :owner_of(mention) => if job.named.get(mention) is some(thing) {
      [:player(@owner(thing))]
    } else {
      []
    }
  }
}

fn Job.answering(id: AbilityId, deed: Deed) -> Job {
  var job = Job { card: id.card, index: id.index, deed }
  job.named[:this] = :card(id.card)
  job.named[:subject] = deed.subject
  job.named[:source] = :card(deed.source)
  job
}

fn Job.amount(self, amount: Amount) -> Int {
  that_much = @deed?.amount else 0
  if that_much > 1 << 40 { fail Ending.goes_on }
  match amount {
    :fixed(number) => number
    :plus(number) => if that_much + number < 0 { 0 } else { that_much + number }
    :twice => that_much * 2
    :half => that_much / 2
  }
}

data Done {
  deed: Deed,
  moves: Int,                           // How many had been made by its end.
  watchers: Map<CardId, Bool> = Map(),  // The cards that a replacement has decided for.
  lost: List<Thing> = [],               // The cards that a replacement's later effect has moved.
}

// What one instruction has done so far. `began_in_play` has a map for it and for each replacement's
// effect that's under way, with whether the cards that it acts on began in play. One that enters or
// leaves play is rubbed out of them all, and each map is put back for its effect's next event.
data Round { began_in_play: List<Map<CardId, Bool>> = [], deeds: List<Done> = [] }

fn Model.are_in_play(self, things: [Thing]) -> Map<CardId, Bool> {
  cards = things.filter_map(thing => if thing is :card(id) { id } else { none })
  Map.of(cards, id => (id, @is_in_play(id)))
}

// How things stand before or after one effect of a replacement.
data Pause { in_play: List<CardId>, deeds: Int, moves: Int }

fn Model.pause(self, round: Round) -> Pause {
  in_play = @pieces.keys().filter(card => @is_in_play(card))
  Pause { in_play, deeds: round.deeds.size, moves: @moved.size }
}

// An inner replacement finishes first, and what it has decided stands.
fn Model.finish_replacement(self, pauses: [Pause], edit round: Round) {
  taken = round.deeds[pauses[0].deeds..].filter_map(done => {
    leaves = done.deed.was_in_play and done.deed.verb is :destroy | :exile | :to_hand | :to_deck
    if done.deed.subject is :card(card) and (leaves or done.deed.verb is :to_play) {
      card
    } else {
      none
    }
  })

  for index in 1..pauses.size {
    (earlier, later) = (pauses[index - 1], pauses[index])
    for edit done in round.deeds[earlier.deeds..later.deeds] {
      done.lost.extend(@moved[later.moves..])
      for card in taken {
        if done.watchers.has(card) { continue }
        done.watchers[card] = earlier.in_play.has(card) or later.in_play.has(card)
      }
    }
  }
}

fn Model.replacer(edit self, deed: Deed, used: [AbilityId], round: Round) -> AbilityId? {
  var ids = List<AbilityId>()
  for card, _ in @pieces {
    for index, ability in @start.cards[card].design.abilities {
      is_active =
        round.began_in_play.filter_map(began => began.get(card)).last() else @is_in_play(card)
      if ability.role is :replacement(pattern) and @notices(pattern, card, is_active, deed) {
        ids.push(AbilityId { card, index })
      }
    }
  }

  ids.retain(id => not used.has(id))
  for id in ids.filter(each => @is_at_limit(each)) { @note(:at_limit(id)) }
  ids.retain(id => not @is_at_limit(id))
  if ids.size > 1 {
    answer = @ask(
      @owner(deed.subject),
      each => each.decision is :applies(name) and ids.any(id => is_named(name, id.card, id.index)),
    )
    if answer?.decision is some(:applies(name)) {
      ids.retain(id => is_named(name, id.card, id.index))
    }
  }

  try ids.first()
}

fn Model.attempt(
  edit self,
  verb: Verb,
  subject: Thing,
  amount: Int,
  source: CardId,
  used: [AbilityId],
  began: Map<CardId, Bool>,
  edit round: Round,
) {
  was_in_play = subject is :card(id) and @is_in_play(id)
  var deed = Deed {
    verb,
    subject,
    amount: if verb is :draw { 1 } else { amount },
    source,
    was_in_play,
  }

  if verb is :heal and subject is :card(id) { deed.amount = min(amount, @pieces[id].damage) }
  if verb is :remove(name) {
    deed.amount = min(amount, @counters.get((subject, name)) else 0)
  }

  times = if verb is :draw { amount } else { 1 }
  for _ in 0..times {
    if not @is_possible(deed) { return }
    deed.counters = @counters
    round.began_in_play.truncate(used.size)
    round.began_in_play.push(began)
    id = @replacer(deed, used, round) else {
      @carry_out(deed)
      if subject is :card(card) and @is_in_play(card) != was_in_play {
        for edit cards in round.began_in_play { cards.retain((each, _) => each != card) }
      }

      round.deeds.push(Done { deed, moves: @moved.size })
      continue
    }

    @note(:replaced(id, verb, subject))
    @used_in_chain.push(id)
    job = Job.answering(id, deed)
    var pauses: List<Pause> = [@pause(round)]
    for step in @ability(id).instructions {
      from = if verb is :damage and step.verb is :damage { source } else { id.card }
      things = @subjects(job, step.who)
      acted_on = @are_in_play(things)
      for thing in things {
        @attempt(step.verb, thing, job.amount(step.amount), from, used + [id], acted_on, edit round)
      }

      pauses.push(@pause(round))
    }

    @finish_replacement(pauses, edit round)
  }
}

fn Model.at_once(edit self, verb: Verb, subjects: [Thing], amount: Int, source: CardId) {
  earlier = copy @pieces
  began = @are_in_play(subjects)
  var round = Round {}
  for subject in subjects {
    @attempt(verb, subject, amount, source, [], began, edit round)
  }

  for done in round.deeds {
    deed = done.deed
    is_lost = @moved[done.moves..].has(deed.subject)
    for card, piece in earlier {
      is_active = done.watchers.get(card) else (piece.zone is :play or @is_in_play(card))
      for index, ability in @start.cards[card].design.abilities {
        if ability.role is :reaction(pattern, _) and @notices(pattern, card, is_active, deed) {
          var job = Job.answering(AbilityId { card, index }, deed)
          if is_lost { job.named.retain((_, thing) => thing != deed.subject) }
          job.named.retain((_, thing) => not done.lost.has(thing))
          @triggered.push(job)
        }
      }
    }
  }
}

// What an effect's words stand for, without the targets that no longer fit.
fn Model.still_named(self, job: Job) -> Map<Mention, Thing> {
  index = job.index else return job.named
  filters = @ability(AbilityId { card: job.card, index }).targets
  job.named.filter(
    (mention, thing) => not (mention is :target(at) and not @fits(filters[at], job.card, thing))
  )
}

fn Model.resolve(edit self, take job: Job) {
  @note(:resolves(job.card))
  index = job.index else return @at_once(:to_play, [:card(job.card)], 1, job.card)
  id = AbilityId { card: job.card, index }
  ability = @ability(id)
  job.named = @still_named(job)
  if ability.targets.size > 0 and not job.named.keys().any(mention => mention is :target(_)) {
    return
  }

  if ability.role is :reaction(_, true) {
    answer = @ask(
      @owner(:card(id.card)),
      each => each.decision is :accepts(name, _) and is_named(name, id.card, index),
    ) else fail Ending.asks(id)
    if answer.decision is :accepts(_, false) { return }
  }

  for step in ability.instructions {
    @at_once(step.verb, @subjects(job, step.who), job.amount(step.amount), job.card)
  }
}

// Returns none if the costs can't be paid.
fn Model.bill(self, move: Move, costs: [Cost]) -> List<(Verb, Thing, Int)>? {
  card = move.ability.card
  var bill = List<(Verb, Thing, Int)>(), offered = move.sacrifices.reversed()
  for cost in costs {
    match cost {
      :tap if @is_in_play(card) and not @pieces[card].is_tapped => bill.push((:tap, :card(card), 1))
      :tap => return none
      :life(amount) => bill.push((:lose, :player(move.player), amount))
      :counters(amount, name, :this) => bill.push((:remove(name), :card(card), amount))
      :counters(amount, name, :you) => bill.push((:remove(name), :player(move.player), amount))
      :sacrifice(filter) => {
        victim = if filter.nouns == [:this] { Thing.card(card) } else { try offered.pop() }
        is_mine = victim is :card(id) and @is_in_play(id) and @owner(victim) == move.player
        if not is_mine or not @fits(filter, card, victim) or bill.has((:destroy, victim, 1)) {
          return none
        }

        bill.push((:destroy, victim, 1))
      }
    }
  }

  var left = copy @counters
  for (verb, subject, amount) in bill {
    if verb is :remove(name) { left.get_or_insert((subject, name), 0) -= amount }
  }

  if left.any((_, count) => count < 0) { return none }
  life = bill.sum(((verb, _, amount)) => if verb is :lose { amount } else { 0 })
  if offered.is_empty() and life <= @lives[move.player] { bill } else { none }
}

// In the games that are tried, a player only names their own cards, and an action is listed first.
fn Model.make_move(edit self, move: Move) {
  card = move.ability.card
  refusal = Ending.refused(move.spot.line)
  is_played = @pieces[card].zone is :hand and move.manner is not :uses
  if not is_played and (move.manner is :plays or not @is_in_play(card)) { fail refusal }

  var job = Job { card, is_played }, filters = List<Filter>(), costs = List<Cost>()
  if not is_played or @start.cards[card].design.kinds.has("spell") {
    ability = @ability(AbilityId { card, index: 0 })
    :action(listed) = ability.role else fail refusal
    (job.index, filters, costs) = (0, ability.targets, listed)
  }

  if not @can_target(filters, card, move.targets) { fail refusal }
  if is_played and move.targets.any(thing => thing == :card(card)) { fail refusal }
  bill = @bill(move, costs) else fail refusal
  for index, thing in move.targets { job.named[:target(index)] = thing }

  @note(:moves(card))
  job.made_at = @log.size
  @pending.push(job)
  if is_played { @at_once(:play, [:card(card)], 1, card) }
  for (verb, subject, amount) in bill { @at_once(verb, [subject], amount, card) }
  if not is_played or @pieces[card].zone is :stack {
    @pending[@pending.size - 1].named[:this] = :card(card)
  }
}

fn Model.bury_the_dead(edit self) {
  loop {
    losers = @lives.keys().filter(player => @lives[player] <= 0)
    if losers.size > 0 { fail Ending.lost(losers) }
    dead = @pieces.keys()
      .filter(id => @start.cards[id].design.health is some(health) and @pieces[id].damage >= health)
    if dead.is_empty() { return }
    for id in dead { @pieces[id].damage = 0 }
    @at_once(:destroy, dead.map(id => Thing.card(id)), 1, dead[0])
  }
}

fn Model.aim(edit self, take job: Job) {
  id = AbilityId { card: job.card, index: job.index else panic("it's a reaction") }
  @note(:reacts(id))
  job.made_at = @log.size
  if @is_at_limit(id) { return @note(:at_limit(id)) }

  filters = @ability(id).targets
  options = filters.map(filter => @all_fitting(filter, id.card))
  if options.any(things => things.is_empty()) { return }

  @used_in_chain.push(id)
  if filters.is_empty() { return @pending.push(job) }

  var targets = options.map(things => things[0])
  answer = @ask(@owner(:card(id.card)), each => {
    each.decision is :aims(name, things)
      and is_named(name, id.card, id.index)
      and (not each.is_standing
        or (things.size == options.size and every at, thing in things { options[at].has(thing) }))
  })

  if answer is some(given) and given.decision is :aims(_, things) {
    if not @can_target(filters, id.card, things) { fail Ending.refused(given.spot.line) }
    targets = things
  } else if options.any(things => things.size > 1) {
    fail Ending.asks(id)
  }

  for index, thing in targets { job.named[:target(index)] = thing }
  @pending.push(job)
}

fn Model.partial_order(self, player: PlayerId, jobs: [Job]) -> Answer? {
  var best: Answer? = none, most = 0
  for answer in @answers {
    :orders(names) = answer.decision else continue
    var covered = Set<(CardId, Int?)>()
    for job in jobs {
      if names.any(name => is_named(name, job.card, job.index)) {
        covered.add((job.card, job.index))
      }
    }

    if answer.player == player and answer.is_standing and covered.size > most {
      (best, most) = (answer, covered.size)
    }
  }

  best
}

fn Model.react(edit self, player: PlayerId) {
  var unnamed = @triggered.filter(job => @owner(:card(job.card)) == player), named = List<Job>()
  if Set.of(unnamed.map(job => (job.card, job.index))).size > 1 {
    answer = @ask(
      player,
      each => each.decision is :orders(names)
        and names.all(name => unnamed.any(job => is_named(name, job.card, job.index))),
    ) else @partial_order(player, unnamed)
    if answer?.decision is some(:orders(names)) {
      for name in names {
        named = unnamed.filter(job => is_named(name, job.card, job.index)) + named
        unnamed.retain(job => not is_named(name, job.card, job.index))
      }
    }
  }

  for job in unnamed + named { @aim(job) }
}

fn Model.note_chance(edit self, newest: Job, is_taken: Bool) {
  var limited_uses = Map<AbilityId, Int>()
  for id in @used_in_chain {
    if @ability(id).limit is not none { limited_uses.increment(id) }
  }

  position = Position {
    pieces: @pieces,
    decks: @order.filter(id => @pieces[id].zone is :deck),
    counters: @counters.filter((_, count) => count != 0),
    limited_uses,
    newest: (newest.card, newest.index),
    named: @still_named(newest),
    cause: newest.deed.map(deed => (deed.subject, deed.amount)),
  }

  older = @pending[..@pending.size - 1].map(job => job.made_at)
  @chances.push(Chance { position, older, logged: @log.size, is_taken })
}

fn Model.run_chain(edit self, chain: Chain) {
  @answers = chain.answers
  @used_in_chain.clear()
  var responses = copy chain.responses
  @make_move(chain.opening)
  loop {
    @bury_the_dead()
    for player in @lives.keys() { @react(player) }
    @triggered.clear()

    newest = copy @pending.last() else break
    is_due = responses.first() is some(next)
      and not (next.to is some(name) and not is_named(name, newest.card, newest.index))
    @note_chance(newest, is_due)
    if is_due {
      @make_move(responses.remove(0).move)
      continue
    }

    _ = @pending.pop()
    @resolve(newest)
    if newest.is_played and @pieces[newest.card].zone is :stack { @move(newest.card, :discard) }
  }

  if responses.first() is some(unused) { fail Ending.refused(unused.move.spot.line) }
  if @answers.first_where(answer => not answer.is_standing) is some(unused) {
    fail Ending.refused(unused.spot.line)
  }
}

pub fn Model.play(edit self, chains: [Chain]) -> Ending {
  for chain in chains {
    @run_chain(chain) catch ending { return ending }
  }

  :settled
}
