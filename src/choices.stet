// What the players chose to do.
import ./board { CardId, PlayerId, Thing }
import ./effects { AbilityId }
import ./words { Spot }

// A card, or with `index` just one of its abilities.
pub data AbilityName { card: CardId, index: Int? = none }

pub fn AbilityName.covers(self, id: AbilityId) -> Bool {
  @card == id.card and (@index is none or @index == id.index)
}

// A response may either play a card or use one.
pub table Manner | phrase: Str {
  plays          | "plays"
  uses           | "uses"
  responds       | "responds with"
}

pub data Move {
  spot: Spot,
  player: PlayerId,
  manner: Manner,
  ability: AbilityName,
  sacrifices: List<Thing>,
  targets: List<Thing>,
}

// With `to`, the response waits until an effect of that card is the newest.
pub data Response { to: AbilityName?, move: Move }

// A move that's made with nothing pending, and the choices until nothing is pending again.
pub data Chain { opening: Move, responses: List<Response> = [] }
