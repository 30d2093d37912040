// Reads a whole playtest situation: the cards, the table position and the players' choices.
import ./board { Board }
import ./choices { Chain }
import ./read_cards { read_cards }
import ./read_choices { read_choices }
import ./read_table { read_table }
import ./words { Section }

pub data Situation { design_count: Int, board: Board, chains: List<Chain> }

// The sections may come from several files, and cards, players and choices may be mixed.
pub fn read_situation(sections: [Section]) -> Situation {
  for section in sections {
    if not ["card", "player", "choices"].any(word => section.heading.is_at(word)) {
      fail section.heading.expected("'card', 'player', 'choices' or an indented line")
    }
  }

  designs = read_cards(headed(sections, "card"))
  (board, names) = read_table(headed(sections, "player"), designs)
  chains = read_choices(headed(sections, "choices"), board, names)
  Situation { design_count: designs.size, board, chains }
}

fn headed(sections: [Section], word: Str) -> List<Section> {
  sections.filter(section => section.heading.is_at(word))
}
