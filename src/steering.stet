// Finds the counters that can steer a chain, which are those whose number can change what an effect
// does. A cost can't steer one, since it's only paid by a player's choice.
import ./board { Board }
import ./cards { Ability }

pub fn steering_names(board: Board) -> Set<Text> {
  Set.of(board.cards.flat_map(card => card.design.abilities.flat_map(ability => names_in(ability))))
}

fn names_in(ability: Ability) -> List<Text> {
  var filters = copy ability.targets, removed = List<Text>()
  if ability.role.pattern() is some(pattern) {
    filters.push(pattern.subject)
    if pattern.source is some(source) { filters.push(source) }
  }

  for instruction in ability.instructions {
    if instruction.who is :each(filter) | :this_with(filter) { filters.push(filter) }
    if instruction.verb is :remove { removed.push(instruction.counter) }
  }

  removed + filters.filter_map(filter => filter.counters?.name)
}
