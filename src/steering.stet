// Finds the counters that can steer a chain, which are those whose number can change what an effect
// does, or of which more can make a cost impossible to pay.
import ./board { Board }
import ./cards { Ability, Cost, Filter, Instruction }

// Whether any card on the table has the name in a description or a `remove` effect. In a cost, only
// a name after `with no` counts.
pub spec fn can_steer(board: Board, name: Str) -> Bool {
  any card in board.cards {
    any ability in card.design.abilities { reads(ability, name) }
  }
}

spec fn reads(ability: Ability, name: Str) -> Bool {
  (any filter in ability.targets { asks_for(filter, name) })
    or (ability.role is :reaction(pattern, _) | :replacement(pattern)
      and (asks_for(pattern.subject, name) or asks_for(pattern.source, name)))
    or (ability.role is :action(costs) and any cost in costs {
      cost is :sacrifice(filter) and asks_for(filter, name) and filter.counters?.least is none
    })
    or any instruction in ability.instructions {
      (instruction.verb is :remove(removed) and removed == name)
        or (instruction.who is :each(filter) | :this_with(filter) and asks_for(filter, name))
    }
}

spec fn asks_for(filter: Filter?, name: Str) -> Bool {
  filter?.counters is some(wanted) and wanted.name == name
}

pub fn steering_names(board: Board) -> Set<Text> {
  claim every name: Text { result.has(name) == can_steer(board, name) }

  Set.of(board.cards.flat_map(card => card.design.abilities.flat_map(ability => names_in(ability))))
}

fn names_in(ability: Ability) -> List<Text> {
  claim every name: Text { result.has(name) == reads(ability, name) }

  var names = ability.targets.flat_map(filter => name_in(filter))
  if ability.role.pattern() is some(pattern) {
    names += name_in(pattern.subject) + name_in(pattern.source)
  }

  if ability.role is :action(costs) { names += costs.flat_map(cost => name_in_cost(cost)) }
  names + ability.instructions.flat_map(instruction => names_in_effect(instruction))
}

fn name_in_cost(cost: Cost) -> List<Text> {
  if cost is :sacrifice(filter) and filter.counters?.least is none { name_in(filter) } else { [] }
}

fn names_in_effect(instruction: Instruction) -> List<Text> {
  var names = List<Text>()
  if instruction.who is :each(filter) | :this_with(filter) { names += name_in(filter) }
  if instruction.verb is :remove(name) { names.push(name) }
  names
}

fn name_in(filter: Filter?) -> List<Text> {
  if filter?.counters is some(wanted) { [wanted.name] } else { [] }
}
