// Runs each chain: takes the players' moves, and resolves what's pending until nothing is.
import ./board { Board, CardId, NumberTooLarge, PlayerId, Thing }
import ./choices { Chain, Move, Script }
import ./effects { AbilityId, Effect, Pending }
import ./events { Event }
import ./moves { check_move, check_targets }
import ./reactions {
  Trigger, in_chosen_order, is_reaction_to, one_more_owner, owned_by, times_triggered,
}
import ./repeats { Progress, Watch }
import ./resolve { Game, counts_each_use, only_reacts_to_events }
import ./rulings { Journal, Stop }
import ./targets { Sighting, all_described, sight }
import ./uses_left { UsesLeft }
import ./words { Mistake, Spot }

// `stop` is none if every chain settled. `unreached` has the choices that a stop cut off.
pub data Outcome { game: Game, stop: Stop? = none, unreached: List<Spot> = [] }

type Referee {
  game: Game,
  watch: Watch,
  // The abilities that have been aimed in this chain without using up a line.
  freely_aimed: Set<AbilityId> = Set(),
}

fn Referee.new(board: Board, max_rulings: Int) -> Referee {
  game = Game { board, journal: Journal.new(max_rulings), uses_left: UsesLeft.new(board) }
  var watch = Watch.new(board)
  watch.note_start(board, game.stack, game.uses_left, progress_of(game))
  Referee { game, watch }
}

pub fn rule(board: Board, chains: [Chain], max_rulings: Int) -> Outcome {
  proved require every card in board.cards { card.zone is not :stack }

  // When every chain has settled, nothing is pending and no card is left on the stack.
  claim if result.stop is none {
    result.game.stack.items.is_empty()
      and every id: CardId { not result.game.board.is_on_stack(id) }
  }

  // No ability reacts to an event more often than it happened, so none reacts to one that didn't.
  claim every id: AbilityId {
    every event: Event {
      result.game.journal.reactions().count_of((id, event))
        <= result.game.journal.events().count_of(event)
    }
  }

  // No card is made during a game, and there's one way for an effect to become pending.
  claim never uses Board.add_card
  claim never uses effects.Stack.push except [Referee.make_pending]

  // Unless their card moves, counters only change by an event, and each event gets its ruling.
  claim never uses Board.add_player
  claim never uses Board.change_counters except [Event.apply]
  claim never uses Event.apply except [Game.happen]

  var referee = Referee.new(board, max_rulings)
  for index, chain in chains {
    referee.run_chain(chain) catch failure {
      stop: Stop = match failure {
        Stop(reason) => reason
        Mistake(mistake) => :bad_choice(mistake)
        NumberTooLarge(_) => :number_too_large
      }

      unreached =
        referee.game.script.unused() + chains[index + 1..].flat_map(later => later.spots())
      return Outcome { game: referee.game, stop, unreached }
    }
  }

  Outcome { game: referee.game }
}

fn Referee.run_chain(edit self, chain: Chain) {
  proved require @game.is_in_step()
  claim only_reacts_to_events(old @game, @game)
  claim if succeeds { @game.is_in_step() and @game.stack.items.is_empty() }

  // No ability is used more often in one chain than its limit allows, even if the chain is cut off.
  claim every id: AbilityId {
    if id.limit(old @game.board) is some(limit) {
      @game.journal.used().count_of(id) - (old @game.journal).used().count_of(id) <= limit
    }
  }

  @game.script.begin(chain)
  full = UsesLeft.new(@game.board)
  @game.uses_left = full
  @freely_aimed.clear()
  @game.journal.begin_chain()
  spec start = @game
  @make_move(chain.opening)
  loop {
    invariant @game.is_in_step() and only_reacts_to_events(old @game, @game)
    invariant counts_each_use(start, @game)

    @check_life_and_damage()
    @make_reactions_pending()
    newest = @game.stack.items.last()?.effect.origin else break

    // This comes before a response is used up, or a position that the response brings back would
    // seem to come back by itself.
    flag_repeat(edit @game, edit @watch)
    if @game.script.take_response(newest) is some(move) {
      @watch.note_response(@game.stack, progress_of(@game))
      @make_move(move)
    } else {
      @game.resolve_newest()
    }
  }

  // The chain is over, so what it used up is no part of the position that it leaves.
  @game.uses_left = full
  flag_repeat(edit @game, edit @watch)
  if @game.script.unused().first() is some(spot) {
    fail Mistake { spot, message: "the chain ended, and this choice never came up" }
  }
}

fn progress_of(game: Game) -> Progress {
  Progress {
    next_step: game.journal.step_number + 1,
    choices_used: game.script.used,
    decisions: game.decisions,
  }
}

fn flag_repeat(edit game: Game, edit watch: Watch) {
  repeat = watch.visit(game.board, game.stack, game.uses_left, progress_of(game)) else return
  game.journal.add(:repeat(repeat))
  if repeat.outlook is :endless { fail Stop.endless(repeat.had_options) }
}

fn Referee.make_move(edit self, move: Move) {
  proved require @game.is_in_step()
  claim only_reacts_to_events(old @game, @game)
  claim counts_each_use(old @game, @game)
  claim if succeeds { @game.is_in_step() }

  legal = check_move(move, @game.board)
  card = move.ability.card
  @game.journal.begin_step(:move(move))
  if legal.origin.is_played() { @game.do_at_once(:play, [:card(card)], 1, card) }
  for payment in legal.payments {
    invariant @game.stack.agrees_with(
      @game.board,
      if legal.origin.is_played() { card } else { none },
    )

    @game.do_at_once(payment.verb, [payment.subject], payment.amount, card)
  }

  // Whatever replaced a cost may have taken the card off the stack.
  if legal.origin.is_played() and @game.board.cards[card].zone is not :stack { return }
  @make_pending(Effect {
    origin: legal.origin,
    this: sight(@game.board, :card(card)),
    targets: legal.targets,
  })
}

fn Referee.make_pending(edit self, effect: Effect) {
  // A reaction only becomes pending straight after the ruling that names its event.
  proved require if effect.origin is :reaction(_) {
    @game.journal.rulings.last() is some(:reacts(id, event)) and is_reaction_to(effect, id, event)
  }

  claim @game.journal.events() == (old @game.journal).events()
  claim @game.journal.reactions() == (old @game.journal).reactions()
  claim if effect.origin is not :reaction(_) { @game.journal.used() == (old @game.journal).used() }
  claim every card: CardId {
    @game.stack.plays_of(card) - (old @game.stack).plays_of(card)
      == if effect.plays(card) { 1 } else { 0 }
  }

  number = @game.stack.push(effect)
  @game.journal.add(:pending(Pending { number, effect }))
}

// Applies the rules that hold between one effect and the next.
fn Referee.check_life_and_damage(edit self) {
  proved require @game.is_in_step()
  claim only_reacts_to_events(old @game, @game)
  claim counts_each_use(old @game, @game)
  claim @game.is_in_step()

  // Replacements can turn deaths into more lethal damage, and so loop with no effect resolving.
  var death_watch = @watch.fresh()
  loop {
    losers = @game.board.player_ids().filter(id => @game.board.players[id].life <= 0)
    if not losers.is_empty() { fail Stop.lost(losers) }

    doomed = @game.board.card_ids().filter(id => @game.board.cards[id].has_lethal_damage())
    if doomed.is_empty() { break }

    flag_repeat(edit @game, edit death_watch)
    subjects = doomed.map(id => Thing.card(id))
    @game.journal.begin_step(:lethal_damage(subjects))

    // The damage is used up, or a card that's saved would have to be saved again at once.
    for id in doomed { @game.board.set_damage(id, 0) }

    // Cards can only ask about the source of damage, so any source will do for a death.
    @game.do_at_once(:destroy, subjects, 1, doomed[0])
  }
}

// The active player's reactions become pending first, and so resolve last.
fn Referee.make_reactions_pending(edit self) {
  proved require @game.is_in_step()
  claim only_reacts_to_events(old @game, @game)
  claim counts_each_use(old @game, @game)
  claim @game.is_in_step()

  triggers = replace(edit @game.triggers, [])
  if triggers.is_empty() { return }

  by_owner = triggers.group_by(trigger => trigger.owner)
  owners = by_owner.keys().sorted()
  @game.journal.begin_step(:reactions(triggers.size, owners))
  spec start = @game
  for turn, owner in owners {
    invariant @game.is_in_step()
    invariant only_reacts_by(owned_by(triggers, owners[..turn]), start, @game)

    prove by_owner[owner] == triggers.filter(trigger => trigger.owner == owner)
    prove owners[..turn + 1] == owners[..turn] + [owner]
    proof one_more_owner(triggers, owners[..turn], owner)
    ordered = @put_in_order(owner, by_owner[owner])
    @make_each_pending(ordered)
  }
}

// Whether each reaction since `earlier` is one of `triggers`.
spec fn only_reacts_by(triggers: [Trigger], earlier: Game, later: Game) -> Bool {
  every id: AbilityId {
    every event: Event {
      earlier.unanswered(id, event) - later.unanswered(id, event)
        <= times_triggered(triggers, id, event)
    }
  }
}

fn Referee.make_each_pending(edit self, triggers: [Trigger]) {
  proved require @game.is_in_step()
  claim @game.is_in_step()
  claim only_reacts_by(triggers, old @game, @game)
  claim counts_each_use(old @game, @game)

  for done, trigger in triggers {
    invariant only_reacts_by(triggers[..done], old @game, @game)

    @game.journal.add(:reacts(trigger.id, trigger.event))
    if not @game.uses_left.allows(trigger.id) {
      @game.journal.add(:at_limit(trigger.id))
    } else if @choose_targets(trigger.id) is some(targets) {
      @make_pending(Effect { ..trigger.effect, targets })
      @game.uses_left.spend(trigger.id)
    } else {
      @game.journal.add(:no_target(trigger.id))
    }
  }
}

fn Referee.put_in_order(edit self, owner: PlayerId, triggers: [Trigger]) -> List<Trigger> {
  claim if succeeds { is_permutation(result, triggers) }
  claim @game.journal.is_quiet_since(old @game.journal)

  // A player is never told that they gave no order if a standing one names one of these reactions.
  claim before Journal.add(_, ruling) {
    if ruling is :ordered(player, false) {
      every trigger in triggers { not (old @game.script).always_orders(player, trigger.id) }
    }
  }

  if triggers.all(trigger => trigger.id == triggers[0].id) { return triggers }

  complete = @game.script.take_answer(owner, each => {
    each.decision is :orders(names)
      and names.all(name => triggers.any(trigger => name.covers(trigger.id)))
  })

  answer =
    complete else @game.script.closest_order(owner, Set.of(triggers.map(trigger => trigger.id)))
  @game.decisions += 1
  @game.journal.add(:ordered(owner, answer is not none))
  if answer?.decision is some(:orders(names)) { in_chosen_order(triggers, names) } else { triggers }
}

// Returns none if there's nothing to choose for one of the reaction's targets.
fn Referee.choose_targets(edit self, id: AbilityId) -> List<Sighting>? {
  filters = id.ability(@game.board).targets
  if filters.is_empty() { return [] }

  options = filters.map(filter => all_described(filter, @game.board, id.card))
  if options.any(things => things.is_empty()) { return none }

  has_options = options.any(things => things.size > 1)
  if has_options { @game.decisions += 1 }

  // A standing answer lapses while its targets aren't legal, but a single one is a mistake.
  answer = @game.script.take_answer(@game.board.cards[id.card].owner, each => {
    each.decision is :aims(name, chosen)
      and name.covers(id)
      and (not each.is_standing or is_among(chosen, options))
  })

  // A single line that was added now would go to the first reaction that used up none.
  if answer is none and has_options {
    fail Stop.needs_targets(id, options, needs_always: @freely_aimed.has(id))
  }

  if answer?.is_standing != false { @freely_aimed.add(id) }
  if answer is some(given) and given.decision is :aims(_, chosen) {
    return check_targets(given.spot, filters, chosen, @game.board, id.card)
  }

  options.map(things => sight(@game.board, things[0]))
}

fn is_among(chosen: [Thing], options: [List<Thing>]) -> Bool {
  chosen.size == options.size and every index, thing in chosen { options[index].has(thing) }
}
