// How many more times each ability that has a limit can be used in this chain.
import ./board { Board }
import ./effects { AbilityId, ability_ids }

// An ability with no limit has no count.
pub type UsesLeft { pub readonly counts: Map<AbilityId, Int> }
  claim every _, count in @counts { count >= 0 }

// What every chain begins with.
pub fn UsesLeft.new(board: Board) -> UsesLeft {
  claim every id: AbilityId { result.counts.get(id) == id.limit(board) }

  var counts = Map<AbilityId, Int>()
  ids = ability_ids(board)
  for done, id in ids {
    invariant every each: AbilityId {
      counts.get(each) == if ids[..done].count_of(each) > 0 { each.limit(board) } else { none }
    }

    if id.ability(board).limit is some(limit) { counts[id] = limit }
  }

  UsesLeft { counts }
}

pub fn UsesLeft.allows(self, id: AbilityId) -> Bool { @counts.get(id) != 0 }

pub fn UsesLeft.spend(edit self, id: AbilityId) {
  proved require @allows(id)

  if @counts.has(id) { @counts[id] -= 1 }
}
