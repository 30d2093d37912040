// Notices when a position comes around again, and decides whether it will keep doing so.
//
// What an effect does depends only on the cards, on the effect itself and on the players' choices.
// No ability can read a life total or look at older pending effects. So if the same effect is about
// to resolve on the same cards, and nothing beneath it has resolved in between, the same steps will
// follow again. An ability that could read either would have to add it to `Position`.
import ./board { Board, CardId }
import ./cards { Zone }
import ./effects { Origin, Scope, Stack }

data CardState { zone: Zone, damage: Int, is_tapped: Bool }

data Position { cards: List<CardState>, decks: List<CardId>, newest: (Origin, Scope)? }

fn Position.new(board: Board, stack: Stack) -> Position {
  Position {
    cards: board.cards.map(card => CardState {
      zone: card.zone,
      damage: card.damage,
      is_tapped: card.is_tapped,
    }),
    decks: board.player_ids().flat_map(player => board.pile(player, :deck)),
    newest: stack.items.last().map(item => (item.effect.origin, item.effect.scope(board))),
  }
}

// How far the game has got. `choices_used` counts the lines that have been used up, and `decisions`
// counts the times that a player had options, however they were answered.
pub data Progress { next_step: Int, choices_used: Int, decisions: Int }

pub type Outlook =
  | repeatable  // The players brought it back, by choices that are now used up.
  | draining    // It comes back by itself, until someone runs out of life.
  | endless

pub data Repeat {
  outlook: Outlook,
  earlier_step: Int,
  life_changes: List<i128>,  // For each player.
  piled_up: Int,             // How many more effects are pending.
  had_options: Bool,
}

// `beneath` is the number of the pending effect just below the newest.
data Visit { progress: Progress, lives: List<Int>, depth: Int, beneath: Int? }

// The latest visit to each position is enough, since an earlier one that could still match has done
// so.
pub type Watch { visits: Map<Position, Visit> = Map(), flagged: Set<(Outlook, Int)> = Set() }

pub fn Watch.new() -> Watch { Watch {} }

// Call this just before an effect resolves, or with nothing pending. Every step of a loop is a
// repeat, so only the first since a player's last choice is returned.
pub fn Watch.visit(edit self, board: Board, stack: Stack, progress: Progress) -> Repeat? {
  depth = stack.items.size
  now = Visit {
    progress,
    lives: board.players.map(player => player.life),
    depth,
    beneath: number_beneath(stack, depth),
  }

  position = Position.new(board, stack)
  latest: Visit? = copy @visits.get(position)
  @visits[position] = now

  earlier = try latest
  if depth < earlier.depth or number_beneath(stack, earlier.depth) != earlier.beneath {
    return none
  }

  repeat = compare(earlier, now)
  flag = (repeat.outlook, progress.choices_used)
  if @flagged.has(flag) { return none }
  @flagged.add(flag)
  repeat
}

fn number_beneath(stack: Stack, depth: Int) -> Int? { stack.items.get(depth - 2)?.number }

fn compare(earlier: Visit, now: Visit) -> Repeat {
  life_changes =
    List.filled_by(now.lives.size, player => i128(now.lives[player]) - earlier.lives[player])
  outlook: Outlook = if now.progress.choices_used > earlier.progress.choices_used {
    :repeatable
  } else if life_changes.any(change => change < 0) {
    :draining
  } else {
    :endless
  }

  Repeat {
    outlook,
    earlier_step: earlier.progress.next_step,
    life_changes,
    piled_up: now.depth - earlier.depth,
    had_options: now.progress.decisions > earlier.progress.decisions,
  }
}
