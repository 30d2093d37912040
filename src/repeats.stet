// Notices when a position comes around again, and decides whether it will keep doing so.
//
// What an effect does depends only on the cards, on the effect itself and on the players' choices.
// No ability can read a life total or look at older pending effects. So if the same effect is about
// to resolve on the same cards, and nothing beneath it has resolved in between, the same steps will
// follow again. An ability that could read either would have to add it to `Position`.
//
// Counters that can steer a chain are part of the position. No effect can read the others, so like
// life they may have grown. The uses that abilities have left are part of it too, since a limit can
// bring a chain to an end.
import ./board { Board, CardId, PlayerId, Tally }
import ./cards { Zone }
import ./effects { Origin, Scope, Stack }
import ./steering { can_steer, steering_names }
import ./uses_left { UsesLeft }

data CardState { zone: Zone, damage: Int, is_tapped: Bool }

data Position {
  cards: List<CardState>,
  decks: List<List<CardId>>,
  steering: List<Tally>,
  uses_left: List<Int>,  // For each ability that has a limit.
  newest: (Origin, Scope)?,
}

// Whether it has all that can decide what happens next, apart from the players' choices.
spec fn Position.shows(
  self,
  board: Board,
  stack: Stack,
  uses_left: UsesLeft,
  steering: Set<Text>,
) -> Bool {
  opaque
  @cards.size == board.cards.size
    and (every index, card in board.cards {
      @cards[index].zone == card.zone
        and @cards[index].damage == card.damage
        and @cards[index].is_tapped == card.is_tapped
    })
    and @decks.size == board.players.size
    and (every player: PlayerId {
      if @decks.get(Int(player)) is some(deck) { deck == board.pile(player, :deck) }
    })
    and (every tally: Tally {
      @steering.has(tally) == (board.has_tally(tally) and steering.has(tally.name))
    })
    and @uses_left == uses_left.counts.values()
    and if stack.items.last() is some(item) {
      @newest == (item.effect.origin, item.effect.scope(board))
    } else {
      @newest is none
    }
}

fn Position.new(
  board: Board,
  stack: Stack,
  uses_left: UsesLeft,
  tallies: [Tally],
  steering: Set<Text>,
) -> Position {
  proved require every tally: Tally { tallies.has(tally) == board.has_tally(tally) }
  claim result.shows(board, stack, uses_left, steering)

  Position {
    cards: board.cards.map(card => CardState {
      zone: card.zone,
      damage: card.damage,
      is_tapped: card.is_tapped,
    }),
    decks: board.player_ids().map(player => board.pile(player, :deck)),
    steering: tallies.filter(tally => steering.has(tally.name)),
    uses_left: uses_left.counts.values(),
    newest: stack.items.last().map(item => (item.effect.origin, item.effect.scope(board))),
  }
}

// How far the game has got. `choices_used` counts the lines that have been used up, and `decisions`
// counts the times that a player had options, however they were answered.
pub data Progress { next_step: Int, choices_used: Int, decisions: Int }

pub type Outlook =
  | repeatable  // The players brought it back, by choices that are now used up.
  | draining    // It comes back by itself, until someone runs out of life.
  | endless

pub data Repeat {
  outlook: Outlook,
  earlier_step: Int,
  life_changes: List<i128>,  // For each player.
  gains: List<Tally>,        // How many more counters there are.
  piled_up: Int,             // How many more effects are pending.
  had_options: Bool,
}

// `spare` has the counters that can't steer a chain, `beneath` is the number of the pending effect
// just below the newest, and `responses` is how many had been made.
data Visit {
  progress: Progress,
  lives: List<Int>,
  spare: List<Tally>,
  depth: Int,
  beneath: Int?,
  responses: Int,
}

// Whether nothing has resolved that was beneath the newest effect.
fn Visit.is_open(self, stack: Stack) -> Bool {
  stack.items.size >= @depth and number_beneath(stack, @depth) == @beneath
}

fn Visit.has_spent_nothing(self, board: Board) -> Bool {
  @spare.all(tally => board.counters(tally.holder).count(tally.name) >= tally.count)
}

// It keeps all of a position's open visits, oldest first, since the latest may have had more
// counters than there are now.
pub type Watch {
  steering: Frozen<Set<Text>>,
  visits: Map<Position, List<Visit>> = Map(),
  flagged: Set<(Outlook, Int)> = Set(),
  response_depths: List<Int> = [],  // For each response so far, how many effects were pending.
}
  claim every method { identical(@steering, old @steering) }

pub fn Watch.new(board: Board) -> Watch {
  claim every name: Text { result.steering.has(name) == can_steer(board, name) }

  Watch { steering: Frozen.of(steering_names(board)) }
}

// Another watch on the same table, which has seen nothing yet.
pub fn Watch.fresh(self) -> Watch {
  claim identical(result.steering, @steering)

  Watch { steering: @steering }
}

// Call this just before a response is made.
pub fn Watch.note_response(edit self, stack: Stack) { @response_depths.push(stack.items.size) }

// Call this just before an effect resolves or is responded to, or with nothing pending. Every step
// of a loop is a repeat, so only the first since a player's last choice is returned.
pub fn Watch.visit(
  edit self,
  board: Board,
  stack: Stack,
  uses_left: UsesLeft,
  progress: Progress,
) -> Repeat? {
  // A chain is only called endless if it was in this position before. Since then no choice has been
  // used up, nobody has less life or fewer counters, and the effect beneath the newest is still
  // waiting.
  claim if result?.outlook == :endless {
    any position, seen in old @visits {
      position.shows(board, stack, uses_left, @steering.value) and any earlier in seen {
        progress.choices_used <= earlier.progress.choices_used
          and (every index, player in board.players {
            earlier.lives.get(index) is some(life) and life <= player.life
          })
          and (every tally in earlier.spare {
            tally.count <= board.count(tally.holder, tally.name)
          })
          and stack.items.size >= earlier.depth
          and stack.items.get(earlier.depth - 2)?.number == earlier.beneath
      }
    }
  }

  // It only remembers what it was shown.
  claim every position, seen in @visits {
    every visit in seen {
      ((old @visits).get(position) is some(earlier) and earlier.has(visit))
        or (position.shows(board, stack, uses_left, @steering.value)
          and visit.progress == progress
          and visit.lives == board.players.map(player => player.life)
          and (every tally: Tally {
            visit.spare.has(tally) == (board.has_tally(tally) and not @steering.has(tally.name))
          })
          and visit.depth == stack.items.size
          and visit.beneath == stack.items.get(stack.items.size - 2)?.number)
    }
  }

  tallies = board.tallies()
  depth = stack.items.size
  now = Visit {
    progress,
    lives: board.players.map(player => player.life),
    spare: tallies.filter(tally => not @steering.has(tally.name)),
    depth,
    beneath: number_beneath(stack, depth),
    responses: @response_depths.size,
  }

  position = Position.new(board, stack, uses_left, tallies, @steering.value)
  edit visits = @visits.get_or_insert(position, [])
  latest = latest_repeated(edit visits, now, board, stack, @response_depths)
  visits.push(now)

  repeat = compare(try latest, now)
  flag = (repeat.outlook, progress.choices_used)
  if @flagged.has(flag) { return none }
  @flagged.add(flag)
  repeat
}

// Returns the latest of a position's visits that `now` repeats, and forgets those that are over.
fn latest_repeated(
  edit visits: List<Visit>,
  now: Visit,
  board: Board,
  stack: Stack,
  response_depths: [Int],
) -> Visit? {
  claim every visit in visits { (old visits).has(visit) }
  claim if result is some(latest) {
    (old visits).has(latest)
      and latest.is_open(stack)
      and every tally in latest.spare { tally.count <= board.count(tally.holder, tally.name) }
  }

  var is_running_down = false
  while visits.last() is some(last) and not last.is_open(stack) {
    is_running_down = is_running_down
      or (last.spare == now.spare
        and response_depths[last.responses..].all(depth => depth > now.depth))
    _ = visits.pop()
  }

  latest = try visits.last_where(visit => visit.is_open(stack) and visit.has_spent_nothing(board))

  // That visit has come back once already with just these counters, when more was pending. Any
  // response since then was to those other effects.
  if is_running_down and latest.spare == now.spare { none } else { latest }
}

fn number_beneath(stack: Stack, depth: Int) -> Int? { stack.items.get(depth - 2)?.number }

fn compare(earlier: Visit, now: Visit) -> Repeat {
  life_changes =
    List.filled_by(now.lives.size, player => i128(now.lives[player]) - earlier.lives[player])
  outlook: Outlook = if now.progress.choices_used > earlier.progress.choices_used {
    :repeatable
  } else if life_changes.any(change => change < 0) {
    :draining
  } else {
    :endless
  }

  Repeat {
    outlook,
    earlier_step: earlier.progress.next_step,
    life_changes,
    gains: gains(earlier.spare, now.spare),
    piled_up: now.depth - earlier.depth,
    had_options: now.progress.decisions > earlier.progress.decisions,
  }
}

fn gains(earlier: [Tally], now: [Tally]) -> List<Tally> {
  had = Map.of(earlier, tally => ((tally.holder, tally.name), tally.count))
  now
    .map(tally => Tally {
      ..tally,
      count: tally.count - (had.get((tally.holder, tally.name)) else 0),
    })
    .filter(gain => gain.count > 0)
}
