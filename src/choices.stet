// What the players chose to do.
import ./board { CardId, PlayerId, Thing }
import ./effects { AbilityId, Origin }
import ./words { Spot }

// A card, or with `index` just one of its abilities.
pub data AbilityName { card: CardId, index: Int? = none }

pub fn AbilityName.covers(self, id: AbilityId) -> Bool {
  @card == id.card and (@index is none or @index == id.index)
}

fn AbilityName.covers_origin(self, origin: Origin) -> Bool {
  match origin {
    :entering(card) => @card == card and @index is none
    :spell(id) | :action(id) | :reaction(id) => @covers(id)
  }
}

// A response may either play a card or use one.
pub table Manner | phrase: Str {
  plays          | "plays"
  uses           | "uses"
  responds       | "responds with"
}

pub data Move {
  spot: Spot,
  player: PlayerId,
  manner: Manner,
  ability: AbilityName,
  sacrifices: List<Thing>,
  targets: List<Thing>,
}

// With `to`, the response waits until an effect of that card is the newest.
pub data Response { to: AbilityName?, move: Move }

// A move that's made with nothing pending, and the choices until nothing is pending again.
pub data Chain { opening: Move, responses: List<Response> = [] }

pub fn Chain.spots(self) -> List<Spot> { [@opening.spot] + Script.new(self).unused() }

// The choices of one chain that haven't been used yet.
pub type Script { responses: List<Response> = [] }

pub fn Script.empty() -> Script { Script {} }
pub fn Script.new(chain: Chain) -> Script { Script { responses: chain.responses } }

pub fn Script.unused(self) -> List<Spot> { @responses.map(response => response.move.spot) }

// Returns the next response, if it's due now that `newest` is about to resolve.
pub fn Script.take_response(edit self, newest: Origin?) -> Move? {
  origin = try newest
  next = try @responses.first()
  if next.to is some(name) and not name.covers_origin(origin) { return none }
  @responses.remove(0).move
}
