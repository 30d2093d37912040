// Carries out effects and costs, one event at a time.
import ./board { Board, CardId, Thing }
import ./cards { Instruction, Verb }
import ./choices { Script }
import ./effects { Effect, Origin, Scope, Stack }
import ./events { Event }
import ./reactions { Batch, Trigger }
import ./rulings { Journal, Stop, TargetCheck }

pub data Game {
  board: Board,
  journal: Journal,
  stack: Stack = Stack.new(),
  script: Script = Script.empty(),
  triggers: List<Trigger> = [],  // These become pending once the current effect has finished.
}

pub fn Game.resolve_newest(edit self) {
  pending = @stack.pop_newest() else panic("the referee only asks while an effect is pending")
  effect = pending.effect
  @journal.begin_step(:resolves(pending, @stack.items.size))

  scope = effect.scope(@board)
  @rule_on_targets(effect, scope)
  if scope.targets.size > 0 and scope.targets.all(target => target is none) {
    @journal.add(:fizzles)
  } else if @is_wanted(effect.origin) {
    ability = effect.origin.ability(@board)
    for instruction in ability.instructions {
      subjects = @subjects_of(instruction, scope)
      @do_at_once(instruction.verb, subjects, scope.amount(instruction.amount), scope.holder)
    }
  }

  if effect.origin.is_played() and @board.cards[scope.holder].zone is :stack {
    @journal.add(:spent(scope.holder))
    @board.move(scope.holder, :discard)
  }
}

fn Game.rule_on_targets(edit self, effect: Effect, scope: Scope) {
  for index, target in effect.targets {
    verdict: TargetCheck = if scope.targets[index] is not none {
      :legal
    } else if target.find(@board) is none {
      :moved
    } else {
      :unfit
    }

    @journal.add(:target(target.thing(), verdict))
  }
}

// Asks the owner, if it's a reaction that says "you may".
fn Game.is_wanted(edit self, origin: Origin) -> Bool {
  :reaction(id) = origin else return true
  if id.ability(@board).role is not :reaction(_, true) { return true }

  owner = @board.cards[id.card].owner
  answer =
    @script.take_answer(owner, each => each.decision is :accepts(name, _) and name.covers(id))
  some(:accepts(_, is_accepted)) = answer?.decision else fail Stop.needs_consent(id)
  @journal.add(:accepted(owner, is_accepted))
  is_accepted
}

fn Game.subjects_of(edit self, instruction: Instruction, scope: Scope) -> List<Thing> {
  subjects = scope.subjects(@board, instruction.who)
  if subjects.is_empty() { @journal.add(:lost_track(instruction.who)) }
  subjects
}

// Does one thing to several cards or players at the same time.
pub fn Game.do_at_once(edit self, verb: Verb, subjects: [Thing], amount: Int, source: CardId) {
  var batch = Batch.new(@board)
  for subject in subjects {
    @attempt_each(Event.new(@board, verb, subject, amount, source), edit batch)
  }

  for event in batch.happened {
    @triggers.append(batch.triggers(event, @board))
    @journal.check_room(@triggers.size)  // Each will need a ruling, so don't fill memory with more.
  }
}

// Each card that's drawn is an event of its own.
fn Game.attempt_each(edit self, event: Event, edit batch: Batch) {
  if event.verb is not :draw or event.amount <= 0 { return @attempt(event, edit batch) }
  single = Event { ..event, amount: 1 }
  for _ in 0..event.amount {
    is_last = single.obstacle(@board) is not none
    @attempt(single, edit batch)
    if is_last { break }
  }
}

fn Game.attempt(edit self, event: Event, edit batch: Batch) {
  if event.obstacle(@board) is some(obstacle) { return @journal.add(:impossible(event, obstacle)) }
  @happen(event)
  batch.record(event)
}

fn Game.happen(edit self, event: Event) {
  @journal.check_room(1)  // The table mustn't change without a ruling.
  @journal.add(:happens(event, event.apply(edit @board)))
  if event.from == :stack and event.subject is :card(card) { @stack.withdraw(card) }
}
