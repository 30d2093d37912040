// What the referee decided, as data. The report module puts it into words.
import ./board { CardId, PlayerId, Thing }
import ./choices { Move }
import ./effects { AbilityId, Pending, Skip }
import ./events { Event, Obstacle, Result }
import ./repeats { Repeat }
import ./words { Mistake }

// A numbered step.
pub type Step =
  | move(Move)
  | resolves(Pending, older: Int)
  | lethal_damage(List<Thing>)
  | reactions(count: Int, owners: List<PlayerId>)

pub type TargetCheck = legal | moved | unfit

// Each ruling belongs to the latest step.
pub type Ruling =
  | step(Int, Step)
  | pending(Pending)
  | target(Thing, TargetCheck)
  | fizzles
  | skipped(Skip)
  | impossible(Event, Obstacle)
  | contested(Event, List<AbilityId>, is_chosen: Bool)
  // `depth` is how many replacements led to this event. It isn't printed, but nothing else marks
  // where a replacement ends, which the audit in rulings.tests needs to see that none applies
  // twice.
  | replaced(Event, AbilityId, depth: Int)
  | already_applied(List<AbilityId>)
  | happens(Event, Result)
  | goes_to_discard(CardId)  // It was still on the stack after it resolved. This isn't an event.
  | ordered(PlayerId, is_chosen: Bool)
  | reacts(AbilityId, Event)
  | no_target(AbilityId)
  | at_limit(AbilityId)
  | accepted(PlayerId, Bool)
  | repeat(Repeat)

// Why the referee stopped before the last chain had settled.
pub type Stop =
  | lost(List<PlayerId>)
  | endless(had_options: Bool)
  | bad_choice(Mistake)
  | needs_targets(AbilityId, options: List<List<Thing>>, needs_always: Bool)
  | needs_consent(AbilityId)
  | too_long(limit: Int)
  | number_too_large

// The rulings so far. A chain may have `limit` of them, since one can run forever without
// repeating.
pub type Journal {
  limit: Int,
  pub readonly rulings: List<Ruling> = [],
  pub readonly step_number: Int = 0,
  chain_start: Int = 0,
}

// The events that have happened.
pub spec fn Journal.events(self) -> [Event] {
  opaque
  @rulings.flat_map(ruling => if ruling is :happens(event, _) { [event] } else { [] })
}

// The abilities that have reacted, each with its event.
pub spec fn Journal.reactions(self) -> [(AbilityId, Event)] {
  opaque
  @rulings.flat_map(ruling => if ruling is :reacts(id, event) { [(id, event)] } else { [] })
}

// Each use of an ability: a reaction that became pending, or a replacement that applied.
pub spec fn Journal.used(self) -> [AbilityId] {
  opaque
  @rulings.flat_map(ruling => ruling.used())
}

pub spec fn Ruling.used(self) -> [AbilityId] {
  match self {
    :pending(item) if item.effect.origin is :reaction(id) => [id]
    :replaced(_, id, _) => [id]
    else => []
  }
}

// Whether nothing has happened, reacted or been used since `earlier`.
pub spec fn Journal.is_quiet_since(self, earlier: Journal) -> Bool {
  @events() == earlier.events()
    and @reactions() == earlier.reactions()
    and @used() == earlier.used()
}

pub fn Journal.new(limit: Int) -> Journal {
  claim result.events().is_empty() and result.reactions().is_empty()

  Journal { limit }
}

pub fn Journal.begin_chain(edit self) {
  claim @is_quiet_since(old self)

  @chain_start = @rulings.size
}

pub fn Journal.begin_step(edit self, take step: Step) {
  claim @is_quiet_since(old self)

  @add(:step(@step_number + 1, step))
  @step_number += 1
}

pub fn Journal.add(edit self, take ruling: Ruling) {
  claim @events()
    == if succeeds and ruling is :happens(event, _) {
      (old self).events() + [event]
    } else {
      (old self).events()
    }

  claim @reactions()
    == if succeeds and ruling is :reacts(id, event) {
      (old self).reactions() + [(id, event)]
    } else {
      (old self).reactions()
    }

  claim @used() == if succeeds { (old self).used() + ruling.used() } else { (old self).used() }

  @check_room(1)
  @rulings.push(ruling)
}

pub fn Journal.check_room(self, count: Int) {
  if @rulings.size - @chain_start + count > @limit { fail Stop.too_long(@limit) }
}
