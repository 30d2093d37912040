// Notices when a position comes around again, and decides whether it will keep doing so.
//
// What an effect does depends only on the cards, on the effect itself and on the players' choices.
// No ability can read a life total or look at older pending effects. So if the same effect is about
// to resolve on the same cards, and nothing beneath it has resolved in between, the same steps will
// follow again. An ability that could read either would have to add it to `Position`.
//
// Counters that can steer a chain are part of the position. No effect can read the others, so like
// life they may have grown. The uses that abilities have left are part of it too, since a limit can
// bring a chain to an end.
import ./board { Board, CardId, PlayerId, Tally }
import ./cards { Zone }
import ./effects { Origin, Scope, Stack }
import ./steering { can_steer, steering_names }
import ./uses_left { UsesLeft }

data CardState { zone: Zone, damage: Int, is_tapped: Bool }

data Position {
  cards: List<CardState>,
  decks: List<List<CardId>>,
  steering: List<Tally>,
  uses_left: List<Int>,  // For each ability that has a limit.
  newest: (Origin, Scope)?,
}

// Whether it has all that can decide what happens next, apart from the players' choices.
spec fn Position.shows(
  self,
  board: Board,
  stack: Stack,
  uses_left: UsesLeft,
  steering: Set<Text>,
) -> Bool {
  opaque
  @cards.size == board.cards.size
    and (every index, card in board.cards {
      @cards[index].zone == card.zone
        and @cards[index].damage == card.damage
        and @cards[index].is_tapped == card.is_tapped
    })
    and @decks.size == board.players.size
    and (every player: PlayerId {
      if @decks.get(Int(player)) is some(deck) { deck == board.pile(player, :deck) }
    })
    and (every tally: Tally {
      @steering.has(tally) == (board.has_tally(tally) and steering.has(tally.name))
    })
    and @uses_left == uses_left.counts.values()
    and if stack.items.last() is some(item) {
      @newest == (item.effect.origin, item.effect.scope(board))
    } else {
      @newest is none
    }
}

fn Position.new(
  board: Board,
  stack: Stack,
  uses_left: UsesLeft,
  tallies: [Tally],
  steering: Set<Text>,
) -> Position {
  proved require every tally: Tally { tallies.has(tally) == board.has_tally(tally) }
  claim result.shows(board, stack, uses_left, steering)

  Position {
    cards: board.cards.map(card => CardState {
      zone: card.zone,
      damage: card.damage,
      is_tapped: card.is_tapped,
    }),
    decks: board.player_ids().map(player => board.pile(player, :deck)),
    steering: tallies.filter(tally => steering.has(tally.name)),
    uses_left: uses_left.counts.values(),
    newest: stack.items.last().map(item => (item.effect.origin, item.effect.scope(board))),
  }
}

// How far the game has got. `choices_used` counts the lines that have been used up, and `decisions`
// counts the times that a player had options, however they were answered.
pub data Progress { next_step: Int, choices_used: Int, decisions: Int }

pub type Outlook =
  | repeatable  // The players brought it back, by choices that are now used up.
  | draining    // It comes back by itself, until someone runs out of life.
  | endless

pub data Repeat {
  outlook: Outlook,
  earlier_step: Int,
  life_changes: List<i128>,  // For each player.
  gains: List<Tally>,        // How many more counters there are.
  piled_up: Int,             // How many more effects are pending.
  had_options: Bool,
}

// One occasion on which the game was in a position. `spare` has the counters that can't steer a
// chain, and `beneath` is the number of the pending effect just below the newest.
data Visit { progress: Progress, lives: List<Int>, spare: List<Tally>, depth: Int, beneath: Int? }

spec fn Visit.shows(
  self,
  board: Board,
  stack: Stack,
  progress: Progress,
  steering: Set<Text>,
) -> Bool {
  @progress == progress
    and @lives == board.players.map(player => player.life)
    and (every tally: Tally {
      @spare.has(tally) == (board.has_tally(tally) and not steering.has(tally.name))
    })
    and @depth == stack.items.size
    and @beneath == stack.items.get(stack.items.size - 2)?.number
}

// Whether nothing has resolved that was beneath the newest effect.
fn Visit.is_open(self, stack: Stack) -> Bool {
  stack.items.size >= @depth and number_beneath(stack, @depth) == @beneath
}

fn Visit.has_lost_no_counters(self, board: Board) -> Bool {
  @spare.all(tally => board.counters(tally.holder).count(tally.name) >= tally.count)
}

// The step at which a response was made, and how many effects were pending just before it.
data ResponseMade { step: Int, depth: Int }

// The responses so far, oldest first. One is dropped as soon as another is made with no more
// pending, so the depths rise.
type Responses { kept: List<ResponseMade> = [] }

fn Responses.add(edit self, response: ResponseMade) {
  @kept.truncate(@kept.partition_point(earlier => earlier.depth < response.depth))
  @kept.push(response)
}

// Whether every response since the visit was made with more than `depth` effects pending.
fn Responses.are_all_above(self, depth: Int, since: Visit) -> Bool {
  index = @kept.partition_point(response => response.step < since.progress.next_step)
  lowest = @kept.get(index) else return true
  lowest.depth > depth
}

// It keeps all of a position's open visits, oldest first, since the latest may have had more
// counters than there are now.
pub type Watch {
  steering: Frozen<Set<Text>>,
  visits: Map<Position, List<Visit>> = Map(),
  flagged: Set<(Outlook, Int)> = Set(),
  responses: Responses = Responses {},
}
  claim every method { identical(@steering, old @steering) }

pub fn Watch.new(board: Board) -> Watch {
  claim every name: Text { result.steering.has(name) == can_steer(board, name) }

  Watch { steering: Frozen.of(steering_names(board)) }
}

// Another watch on the same table, which has seen nothing yet.
pub fn Watch.fresh(self) -> Watch {
  claim identical(result.steering, @steering)

  Watch { steering: @steering }
}

// Call this before the first chain, so that a chain can come back to how the game began.
pub fn Watch.note_start(
  edit self,
  board: Board,
  stack: Stack,
  uses_left: UsesLeft,
  progress: Progress,
) {
  claim every position, seen in @visits {
    position.shows(board, stack, uses_left, @steering.value)
      and every visit in seen { visit.shows(board, stack, progress, @steering.value) }
  }

  (position, start) = @observe(board, stack, uses_left, progress)
  @visits = Map()
  @visits[position] = [start]
}

// Call this just before a response is made.
pub fn Watch.note_response(edit self, stack: Stack, progress: Progress) {
  @responses.add(ResponseMade { step: progress.next_step, depth: stack.items.size })
}

// Call this just before an effect resolves or is responded to, or with nothing pending. Every step
// of a loop is a repeat, so only the first since a player's last choice is returned.
pub fn Watch.visit(
  edit self,
  board: Board,
  stack: Stack,
  uses_left: UsesLeft,
  progress: Progress,
) -> Repeat? {
  // A chain is only called endless if it was in this position before. Since then no choice has been
  // used up, nobody has less life or fewer counters, and the effect beneath the newest is still
  // waiting.
  claim if result?.outlook == :endless {
    any position, seen in old @visits {
      position.shows(board, stack, uses_left, @steering.value) and any earlier in seen {
        progress.choices_used <= earlier.progress.choices_used
          and (every index, player in board.players {
            earlier.lives.get(index) is some(life) and life <= player.life
          })
          and (every tally in earlier.spare {
            tally.count <= board.count(tally.holder, tally.name)
          })
          and stack.items.size >= earlier.depth
          and stack.items.get(earlier.depth - 2)?.number == earlier.beneath
      }
    }
  }

  // It only remembers what it was shown.
  claim every position, seen in @visits {
    every visit in seen {
      ((old @visits).get(position) is some(earlier) and earlier.has(visit))
        or (position.shows(board, stack, uses_left, @steering.value)
          and visit.shows(board, stack, progress, @steering.value))
    }
  }

  (position, now) = @observe(board, stack, uses_left, progress)
  edit visits = @visits.get_or_insert(position, [])
  closed = forget_closed(edit visits, stack)
  latest = latest_repeated(visits, board, stack)
  visits.push(now)

  earlier = try latest
  if is_pile_resolving(earlier, closed, now, @responses) { return none }

  repeat = compare(earlier, now)
  flag = (repeat.outlook, progress.choices_used)
  if @flagged.has(flag) { return none }
  @flagged.add(flag)
  repeat
}

// Splits the game as it stands into what a repeat has to share, and what may differ.
fn Watch.observe(
  self,
  board: Board,
  stack: Stack,
  uses_left: UsesLeft,
  progress: Progress,
) -> (Position, Visit) {
  claim result.0.shows(board, stack, uses_left, @steering.value)
  claim result.1.shows(board, stack, progress, @steering.value)

  tallies = board.tallies()
  depth = stack.items.size
  visit = Visit {
    progress,
    lives: board.players.map(player => player.life),
    spare: tallies.filter(tally => not @steering.has(tally.name)),
    depth,
    beneath: number_beneath(stack, depth),
  }

  (Position.new(board, stack, uses_left, tallies, @steering.value), visit)
}

// Removes the visits at the end of the list that are no longer open, and returns them.
fn forget_closed(edit visits: List<Visit>, stack: Stack) -> List<Visit> {
  claim every visit in visits { (old visits).has(visit) }

  last_open = visits.find_last_where(visit => visit.is_open(stack))
  visits.split_off(if last_open is some(index) { index + 1 } else { 0 })
}

// Returns the latest of a position's visits that the game now repeats.
fn latest_repeated(visits: [Visit], board: Board, stack: Stack) -> Visit? {
  claim if result is some(latest) {
    visits.has(latest)
      and latest.is_open(stack)
      and every tally in latest.spare { tally.count <= board.count(tally.holder, tally.name) }
  }

  try visits.last_where(visit => visit.is_open(stack) and visit.has_lost_no_counters(board))
}

// A position that has come back with more effects pending isn't flagged again as those resolve,
// unless it has gained counters. That holds even if they're responded to, but not if a response
// brings it back once they've resolved. `closed` has the visits on which more was pending.
fn is_pile_resolving(earlier: Visit, closed: [Visit], now: Visit, responses: Responses) -> Bool {
  earlier.spare == now.spare and closed.any(piled => {
    piled.spare == now.spare and responses.are_all_above(now.depth, since: piled)
  })
}

fn number_beneath(stack: Stack, depth: Int) -> Int? { stack.items.get(depth - 2)?.number }

fn compare(earlier: Visit, now: Visit) -> Repeat {
  life_changes =
    List.filled_by(now.lives.size, player => i128(now.lives[player]) - earlier.lives[player])
  outlook: Outlook = if now.progress.choices_used > earlier.progress.choices_used {
    :repeatable
  } else if life_changes.any(change => change < 0) {
    :draining
  } else {
    :endless
  }

  Repeat {
    outlook,
    earlier_step: earlier.progress.next_step,
    life_changes,
    gains: gains(earlier.spare, now.spare),
    piled_up: now.depth - earlier.depth,
    had_options: now.progress.decisions > earlier.progress.decisions,
  }
}

fn gains(earlier: [Tally], now: [Tally]) -> List<Tally> {
  had = Map.of(earlier, tally => ((tally.holder, tally.name), tally.count))
  now
    .map(tally => Tally {
      ..tally,
      count: tally.count - (had.get((tally.holder, tally.name)) else 0),
    })
    .filter(gain => gain.count > 0)
}
