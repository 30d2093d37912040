// Carries out effects and costs, one event at a time.
import ./board { Board, CardId, Thing }
import ./cards { Instruction, Verb }
import ./choices { Answer, Script }
import ./effects { AbilityId, Effect, EventScope, Origin, Scope, Stack }
import ./events { Event }
import ./in_play { Span }
import ./reactions { Batch, Occurrence, Trigger, times_triggered }
import ./replacements { Context, History, Judgment, judge }
import ./rulings { Journal, Stop, TargetCheck }
import ./targets { sight }
import ./uses_left { UsesLeft }

pub data Game {
  board: Board,
  journal: Journal,
  uses_left: UsesLeft,
  stack: Stack = Stack.new(),
  script: Script = Script.empty(),
  triggers: List<Trigger> = [],  // These become pending once the current effect has finished.
  decisions: Int = 0,            // How often a player has had more than one option.
}

// Between steps, a card is on the stack exactly while its effect is pending.
pub spec fn Game.is_in_step(self) -> Bool { @stack.agrees_with(@board, none) }

// Whether the stack still agrees with the table. If a card was played, it has to be the busy one.
spec fn stays_in_step(earlier: Game, later: Game, played: CardId?) -> Bool {
  every busy: CardId? {
    if (played is none or busy == played) and earlier.stack.agrees_with(earlier.board, busy) {
      later.stack.agrees_with(later.board, busy)
    }
  }
}

spec fn card_played_by(event: Event) -> CardId? {
  if event.verb is :play and event.subject is :card(card) { card } else { none }
}

// How many more times an event has happened than one ability has been triggered by it.
pub spec fn Game.unanswered(self, id: AbilityId, event: Event) -> Int {
  @journal.events().count_of(event)
    - @journal.reactions().count_of((id, event))
    - times_triggered(@triggers, id, event)
}

// Whether each reaction since `earlier` is to an event that has happened since then, and no ability
// has reacted twice to one event.
pub spec fn only_reacts_to_events(earlier: Game, later: Game) -> Bool {
  every id: AbilityId {
    every event: Event { later.unanswered(id, event) >= earlier.unanswered(id, event) }
  }
}

// Whether each ability that has a limit has lost one use for each time that it's ruled to have been
// used since `earlier`, and no other ability has been given a count.
pub spec fn counts_each_use(earlier: Game, later: Game) -> Bool {
  every id: AbilityId {
    times = later.journal.used().count_of(id) - earlier.journal.used().count_of(id)
    if earlier.uses_left.counts.get(id) is some(had) {
      later.uses_left.counts.get(id) is some(left) and left == had - times
    } else {
      not later.uses_left.counts.has(id)
    }
  }
}

pub fn Game.resolve_newest(edit self) {
  proved require @is_in_step()
  claim if succeeds { @is_in_step() }
  claim only_reacts_to_events(old self, self)
  claim counts_each_use(old self, self)

  // All that's done is an instruction of the newest effect, with its targets checked again.
  claim before Game.do_at_once(game, verb, subjects, _, _) {
    (old @stack).items.last() is some(newest)
      and any instruction in newest.effect.origin.ability(old @board).instructions {
        verb == instruction.verb
          and subjects == newest.effect.scope(old @board).subjects(game.board, instruction.who)
      }
  }

  // An effect that has lost all of its targets does nothing.
  claim if (old @stack).items.last() is some(newest)
      and newest.effect.has_lost_its_targets(old @board) {
    Game.do_at_once never called
  }

  pending = @stack.pop_newest() else panic("the referee only asks while an effect is pending")
  effect = pending.effect
  @journal.begin_step(:resolves(pending, @stack.items.size))

  scope = effect.scope(@board)
  @rule_on_targets(effect, scope)
  if scope.targets.size > 0 and scope.targets.all(target => target is none) {
    @journal.add(:fizzles)
  } else if @is_wanted(effect.origin) {
    ability = effect.origin.ability(@board)
    for instruction in ability.instructions {
      invariant @stack.agrees_with(
        @board,
        if effect.origin.is_played() { scope.holder } else { none },
      )

      subjects = @subjects_of(instruction, scope)
      amount = scope.amount(instruction.amount)
      @do_at_once(instruction.verb, subjects, amount, scope.holder)
    }
  }

  if effect.origin.is_played() and @board.cards[scope.holder].zone is :stack {
    @journal.add(:goes_to_discard(scope.holder))
    @board.move(scope.holder, :discard)
  }
}

fn Game.rule_on_targets(edit self, effect: Effect, scope: Scope) {
  claim @journal.is_quiet_since(old @journal)

  for index, target in effect.targets {
    verdict: TargetCheck = if scope.targets[index] is not none {
      :legal
    } else if target.find(@board) is none {
      :moved
    } else {
      :unfit
    }

    @journal.add(:target(target.thing(), verdict))
  }
}

// Asks the owner, if it's a reaction that says "you may".
fn Game.is_wanted(edit self, origin: Origin) -> Bool {
  :reaction(id) = origin else return true
  if id.ability(@board).role is not :reaction(_, true) { return true }

  owner = @board.cards[id.card].owner
  answer =
    @script.take_answer(owner, each => each.decision is :accepts(name, _) and name.covers(id))
  some(:accepts(_, is_accepted)) = answer?.decision else fail Stop.needs_consent(id)
  @decisions += 1
  @journal.add(:accepted(owner, is_accepted))
  is_accepted
}

fn Game.subjects_of(edit self, instruction: Instruction, scope: Scope) -> List<Thing> {
  subjects = scope.subjects(@board, instruction.who)
  if subjects.is_empty() { @journal.add(:skipped(scope.why_skipped(instruction.who))) }
  subjects
}

// Does one thing to several cards or players at the same time.
pub fn Game.do_at_once(edit self, verb: Verb, subjects: [Thing], amount: Int, source: CardId) {
  claim if verb is not :play { stays_in_step(old self, self, none) }
  claim if subjects is [:card(card)] { stays_in_step(old self, self, card) }
  claim only_reacts_to_events(old self, self)
  claim counts_each_use(old self, self)

  // Who reacts goes by the table just before this effect, and just after it.
  claim every Batch.triggers(events, _, board) returned _ {
    events.began_on(old @board) and identical(board, @board)
  }

  // Only what a replacement does is recorded as part of one.
  claim never uses History.followed_by except [Game.replace]

  var batch = Batch.new(@board)
  context = Context.new().acting_on(subjects, @board)
  for subject in subjects {
    invariant records_what_happens(old @journal, [], @journal, batch.happened)

    @attempt_each(Event.new(@board, verb, subject, amount, source), context, edit batch)
  }

  for done, occurrence in batch.happened {
    invariant every id: AbilityId {
      every event: Event {
        @unanswered(id, event) - (old self).unanswered(id, event)
          >= batch.happened[done..].count(each => each.event == event)
      }
    }

    found = batch.triggers(occurrence, @board)
    prove every id: AbilityId {
      every event: Event {
        times_triggered(found, id, event) <= if event == occurrence.event { 1 } else { 0 }
      }
    }

    prove batch.happened[done..].count(each => each.event == occurrence.event) >= 1
    @triggers.append(found)
    @journal.check_room(@triggers.size)  // Each will need a ruling, so don't fill memory with more.
  }
}

// Whether each of `ids` has applied to every event that was recorded since `earlier`.
spec fn only_adds_results_of(earlier: Batch, later: Batch, ids: [AbilityId]) -> Bool {
  later.happened.size >= earlier.happened.size and every index, occurrence in later.happened {
    if index < earlier.happened.size {
      identical(occurrence, earlier.happened[index])
    } else {
      every id in ids { occurrence.history.applied.has(id) }
    }
  }
}

// Whether the batch has recorded each event that has happened since `earlier`, and no other.
spec fn records_what_happens(
  earlier: Journal,
  had: [Occurrence],
  later: Journal,
  has: [Occurrence],
) -> Bool {
  later.reactions() == earlier.reactions() and every event: Event {
    later.events().count_of(event) - earlier.events().count_of(event)
      == has.count(each => each.event == event) - had.count(each => each.event == event)
  }
}

// Each card that's drawn is an event of its own.
fn Game.attempt_each(edit self, event: Event, context: Context, edit batch: Batch) {
  proved require event.is_current(@board)
  claim stays_in_step(old self, self, card_played_by(event))
  claim only_adds_results_of(old batch, batch, context.history.applied)
  claim records_what_happens(old @journal, old batch.happened, @journal, batch.happened)
  claim counts_each_use(old self, self)

  if event.verb is not :draw or event.amount <= 0 { return @attempt(event, context, edit batch) }

  single = Event { ..event, amount: 1 }
  for _ in 0..event.amount {
    is_last = single.obstacle(@board) is not none
    @attempt(single, context, edit batch)
    if is_last { break }
  }
}

fn Game.attempt(edit self, event: Event, context: Context, edit batch: Batch) {
  proved require event.is_current(@board)
  claim stays_in_step(old self, self, card_played_by(event))
  claim only_adds_results_of(old batch, batch, context.history.applied)
  claim records_what_happens(old @journal, old batch.happened, @journal, batch.happened)
  claim counts_each_use(old self, self)

  if event.obstacle(@board) is some(obstacle) { return @journal.add(:impossible(event, obstacle)) }

  Judgment { verdict, already_applied, at_limit } = judge(event, context, @board, @uses_left)
  @note_not_on_offer(already_applied, at_limit)
  match verdict {
    :stands(final) => {
      moved = event.card_to_move(@board).map(card => sight(@board, :card(card)))
      @happen(event)
      batch.record(final, moved, @board)
    }
    :replaceable(ids) => @replace(event, ids[@choose_replacement(event, ids)], context, edit batch)
  }
}

fn Game.note_not_on_offer(edit self, take already_applied: List<AbilityId>, at_limit: [AbilityId]) {
  claim @journal.is_quiet_since(old @journal)

  if not already_applied.is_empty() { @journal.add(:already_applied(already_applied)) }
  for id in at_limit { @journal.add(:at_limit(id)) }
}

// Returns a position in `ids`. It's the choice of whoever the event would happen to.
fn Game.choose_replacement(edit self, event: Event, ids: [AbilityId]) -> Int {
  claim @journal.is_quiet_since(old @journal)

  if ids.size == 1 { return 0 }

  answer =
    @script.take_answer(@board.owner(event.subject), each => preferred(each, ids) is not none)
  @decisions += 1
  @journal.add(:contested(event, ids, answer is not none))
  if answer is some(given) and preferred(given, ids) is some(index) { index } else { 0 }
}

fn preferred(answer: Answer, ids: [AbilityId]) -> Int? {
  :applies(name) = answer.decision else return none
  ids.find_where(id => name.covers(id))
}

fn Game.replace(edit self, event: Event, id: AbilityId, context: Context, edit batch: Batch) {
  // A replacement applies at most once to any one event.
  proved require not context.history.applied.has(id)
  proved require @uses_left.allows(id)

  // Reactions are only shown what the replacement made, and never the event as it was.
  claim only_adds_results_of(old batch, batch, context.history.applied + [id])
  claim records_what_happens(old @journal, old batch.happened, @journal, batch.happened)
  claim counts_each_use(old self, self)
  claim stays_in_step(old self, self, none)

  @journal.add(:replaced(event, id, depth: context.history.applied.size))
  @uses_left.spend(id)
  inherited = context.replaced_by(id, @board)
  scope = replacement_scope(event, id.card, @board)
  ability = copy id.ability(@board)
  var spans = List<Span>()
  for instruction in ability.instructions {
    // Its own use is counted before any that it leads to.
    invariant counts_each_use(old self, self)
    invariant only_adds_results_of(old batch, batch, inherited.history.applied)

    amount = scope.amount(instruction.amount)
    subjects = @subjects_of(instruction, scope)
    inner = inherited.acting_on(subjects, @board)
    start = batch.now()
    for subject in subjects {
      @attempt_each(
        event.turned_into(@board, instruction.verb, subject, amount, id.card),
        inner,
        edit batch,
      )
    }

    spans.push(Span { start, end: batch.now() })
  }

  batch.record_replacement(spans)
}

fn replacement_scope(event: Event, holder: CardId, board: Board) -> Scope {
  Scope {
    holder,
    this: :card(holder),
    event: EventScope {
      subject: event.subject,
      subject_owner: board.owner(event.subject),
      source: :card(event.source),
      amount: event.amount,
    },
  }
}

fn Game.happen(edit self, event: Event) {
  proved require event.is_current(@board)
  claim if succeeds {
    Event.apply(event) returned _ and @journal.events() == (old @journal).events() + [event]
  }

  // Counters only change if the event is ruled to have happened, and then as it says.
  claim event.explains_counters(old @board, @board, succeeds)
  claim stays_in_step(old self, self, card_played_by(event))

  @journal.check_room(1)  // The table mustn't change without a ruling.
  @journal.add(:happens(event, event.apply(edit @board)))
  if event.from == :stack and event.subject is :card(card) { @stack.withdraw(card) }
}
