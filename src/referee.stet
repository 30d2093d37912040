// Runs each chain: takes the players' moves, and resolves what's pending until nothing is.
import ./board { Board, NumberTooLarge, Thing }
import ./choices { Chain, Move, Script }
import ./effects { Effect, Pending }
import ./moves { check_move }
import ./resolve { Game }
import ./rulings { Journal, Stop }
import ./targets { sight }
import ./words { Mistake, Spot }

// `stop` is none if every chain settled. `unreached` has the choices that a stop cut off.
pub data Outcome { game: Game, stop: Stop? = none, unreached: List<Spot> = [] }

type Referee { game: Game, script: Script = Script.empty() }

pub fn rule(board: Board, chains: [Chain], max_rulings: Int) -> Outcome {
  var referee = Referee { game: Game { board, journal: Journal.new(max_rulings) } }
  for index, chain in chains {
    referee.run_chain(chain) catch failure {
      stop: Stop = match failure {
        Stop(reason) => reason
        Mistake(mistake) => :bad_choice(mistake)
        NumberTooLarge(_) => :number_too_large
      }

      unreached = referee.script.unused() + chains[index + 1..].flat_map(later => later.spots())
      return Outcome { game: referee.game, stop, unreached }
    }
  }

  Outcome { game: referee.game }
}

fn Referee.run_chain(edit self, chain: Chain) {
  @script = Script.new(chain)
  @game.journal.begin_chain()
  @make_move(chain.opening)
  loop {
    @settle()
    if @script.take_response(@game.stack.items.last()?.effect.origin) is some(move) {
      @make_move(move)
      continue
    }

    if @game.stack.items.is_empty() { break }
    @game.resolve_newest()
  }

  if @script.unused().first() is some(spot) {
    fail Mistake { spot, message: "the chain ended, and this choice never came up" }
  }
}

fn Referee.make_move(edit self, move: Move) {
  legal = check_move(move, @game.board)
  card = move.ability.card
  @game.journal.begin_step(:move(move))
  if legal.origin.is_played() { @game.do_at_once(:play, [:card(card)], 1, card) }
  for payment in legal.payments {
    @game.do_at_once(payment.verb, [payment.subject], payment.amount, card)
  }

  // Whatever replaced a cost may have taken the card off the stack.
  if legal.origin.is_played() and @game.board.cards[card].zone is not :stack { return }
  @make_pending(Effect {
    origin: legal.origin,
    this: sight(@game.board, :card(card)),
    targets: legal.targets,
  })
}

fn Referee.make_pending(edit self, effect: Effect) {
  number = @game.stack.push(effect)
  @game.journal.add(:pending(Pending { number, effect }))
}

// Applies the rules that hold between one effect and the next.
fn Referee.settle(edit self) {
  loop {
    losers = @game.board.player_ids().filter(id => @game.board.players[id].life <= 0)
    if not losers.is_empty() { fail Stop.lost(losers) }

    doomed = @game.board.card_ids().filter(id => @game.board.cards[id].has_lethal_damage())
    if doomed.is_empty() { break }

    subjects = doomed.map(id => Thing.card(id))
    @game.journal.begin_step(:lethal_damage(subjects))

    // The damage is used up, or a card that's saved would have to be saved again at once.
    for id in doomed { @game.board.set_damage(id, 0) }

    // Cards can only ask about the source of damage, so any source will do for a death.
    @game.do_at_once(:destroy, subjects, 1, doomed[0])
  }
}
