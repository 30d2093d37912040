// What the players chose to do.
import ./board { CardId, PlayerId, Thing }
import ./effects { AbilityId, Origin }
import ./words { Spot }

// One of these follows the player's name in each choice.
pub const choice_verbs: [Str; 9] = [
  "plays", "uses", "responds", "aims", "accepts", "declines", "orders", "applies", "always",
]

// A name as it can be written anywhere in a choice.
pub fn written(name: Str) -> Text {
  words.quote_if_needed(name, choice_verbs + ["at", "with", "sacrificing", "targeting"])
}

// A card, or with `index` just one of its abilities.
pub data AbilityName { card: CardId, index: Int? = none }

pub fn AbilityName.covers(self, id: AbilityId) -> Bool {
  @card == id.card and (@index is none or @index == id.index)
}

fn AbilityName.covers_origin(self, origin: Origin) -> Bool {
  match origin {
    :entering(card) => @card == card and @index is none
    :spell(id) | :action(id) | :reaction(id) => @covers(id)
  }
}

// A response may either play a card or use one.
pub table Manner | phrase: Str {
  plays          | "plays"
  uses           | "uses"
  responds       | "responds with"
}

pub data Move {
  spot: Spot,
  player: PlayerId,
  manner: Manner,
  ability: AbilityName,
  sacrifices: List<Thing>,
  targets: List<Thing>,
}

// With `to`, the response waits until an effect of that card is the newest.
pub data Response { to: AbilityName?, move: Move }

pub type Decision =
  | aims(AbilityName, List<Thing>)  // The targets of a reaction.
  | accepts(AbilityName, Bool)      // Whether to do what a reaction says "you may".
  | orders(List<AbilityName>)       // Which of several reactions resolve first.
  | applies(AbilityName)            // Which of several replacements applies.

// An answer waits until its question comes up. It's then used up, unless it says "always".
pub data Answer { spot: Spot, player: PlayerId, is_standing: Bool, decision: Decision }

fn Answer.orders(self, id: AbilityId) -> Bool {
  @decision is :orders(names) and names.any(name => name.covers(id))
}

// A move that's made with nothing pending, and the choices until nothing is pending again.
pub data Chain { opening: Move, responses: List<Response> = [], answers: List<Answer> = [] }

pub fn Chain.spots(self) -> List<Spot> { [@opening.spot] + Script.new(self).unused() }

// The choices of one chain that haven't been used yet.
pub type Script {
  responses: List<Response> = [],
  answers: List<Answer> = [],
  pub readonly used: Int = 0,  // How many lines have been used up, in this chain and earlier ones.
}

pub fn Script.empty() -> Script { Script {} }

pub fn Script.new(chain: Chain) -> Script {
  Script { responses: chain.responses, answers: chain.answers }
}

// Uses up the chain's opening move.
pub fn Script.begin(edit self, chain: Chain) {
  self = Script { ..Script.new(chain), used: @used + 1 }
}

pub fn Script.unused(self) -> List<Spot> {
  @responses.map(response => response.move.spot)
    + @answers.filter(answer => not answer.is_standing).map(answer => answer.spot)
}

// Returns the player's first answer that fits. A standing one is only used if no other fits.
pub fn Script.take_answer(edit self, player: PlayerId, fits: fn(Answer) -> Bool) -> Answer? {
  if @answers.find_where(
    answer => answer.player == player and not answer.is_standing and fits(answer)
  ) is some(index) {
    @used += 1
    return @answers.remove(index)
  }

  try @answers.first_where(answer => answer.player == player and fits(answer))
}

// Whether one of the player's `always orders` lines names this ability.
pub spec fn Script.always_orders(self, player: PlayerId, id: AbilityId) -> Bool {
  any answer in @answers {
    answer.player == player
      and answer.is_standing
      and answer.decision is :orders(names)
      and any name in names {
        name.card == id.card and (name.index else id.index) == id.index
      }
  }
}

// Returns the player's `always orders` line that covers the most of these abilities, and at least
// one. A tie goes to the earlier line.
pub fn Script.closest_order(self, player: PlayerId, reacted: Set<AbilityId>) -> Answer? {
  lines = @answers.filter(
    answer => answer.player == player
      and answer.is_standing
      and reacted.any(id => answer.orders(id))
  )
  try lines.max_by(answer => reacted.count(id => answer.orders(id)))
}

// Returns the next response, if it's due now that `newest` is about to resolve.
pub fn Script.take_response(edit self, newest: Origin) -> Move? {
  next = try @responses.first()
  if next.to is some(name) and not name.covers_origin(newest) { return none }
  @used += 1
  @responses.remove(0).move
}
