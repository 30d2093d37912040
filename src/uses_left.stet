// How many more times each ability that has a limit can be used in this chain.
import ./board { Board }
import ./effects { AbilityId, ability_ids }

// An ability with no limit has no count.
pub type UsesLeft { pub readonly counts: Map<AbilityId, Int> }

// What every chain begins with.
pub fn UsesLeft.new(board: Board) -> UsesLeft {
  var counts = Map<AbilityId, Int>()
  for id in ability_ids(board) {
    if id.ability(board).limit is some(limit) { counts[id] = limit }
  }

  UsesLeft { counts }
}

pub fn UsesLeft.allows(self, id: AbilityId) -> Bool { @counts.get(id) != 0 }

pub fn UsesLeft.spend(edit self, id: AbilityId) {
  proved require @allows(id)

  if @counts.has(id) { @counts[id] -= 1 }
}
