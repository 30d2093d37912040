// Finds the counters that can steer a chain, which are those whose number can change what an effect
// does. A cost can't steer one, since it's only paid by a player's choice.
import ./board { Board }
import ./cards { Ability, Filter, Instruction }

// Whether any card on the table has the name in a description or a `remove` effect.
pub spec fn can_steer(board: Board, name: Str) -> Bool {
  any card in board.cards {
    any ability in card.design.abilities { reads(ability, name) }
  }
}

spec fn reads(ability: Ability, name: Str) -> Bool {
  (any filter in ability.targets { asks_for(filter, name) })
    or (ability.role is :reaction(pattern, _) | :replacement(pattern)
      and (asks_for(pattern.subject, name) or asks_for(pattern.source, name)))
    or any instruction in ability.instructions {
      (instruction.verb is :remove and instruction.counter == name)
        or (instruction.who is :each(filter) | :this_with(filter) and asks_for(filter, name))
    }
}

spec fn asks_for(filter: Filter?, name: Str) -> Bool {
  filter?.counters is some(wanted) and wanted.name == name
}

pub fn steering_names(board: Board) -> Set<Text> {
  claim every name: Text { result.has(name) == can_steer(board, name) }

  Set.of(board.cards.flat_map(card => card.design.abilities.flat_map(ability => names_in(ability))))
}

fn names_in(ability: Ability) -> List<Text> {
  claim every name: Text { result.has(name) == reads(ability, name) }

  var names = ability.targets.flat_map(filter => name_in(filter))
  if ability.role.pattern() is some(pattern) {
    names += name_in(pattern.subject) + name_in(pattern.source)
  }

  names + ability.instructions.flat_map(instruction => names_in_effect(instruction))
}

fn names_in_effect(instruction: Instruction) -> List<Text> {
  var names = List<Text>()
  if instruction.who is :each(filter) | :this_with(filter) { names += name_in(filter) }
  if instruction.verb is :remove { names.push(instruction.counter) }
  names
}

fn name_in(filter: Filter?) -> List<Text> {
  if filter?.counters is some(wanted) { [wanted.name] } else { [] }
}
