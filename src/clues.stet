// A puzzle's clues, and whether their numbers fit its grid.
import error
import json { Json }
import ./entries { Direction, entries_of, number_at, starts_answer }
import ./grid { Grid, Square }

pub type ClueText = Text
  where not it.is_blank() and it.char_count() <= 500, "must have 1 to 500 characters"

pub data Clue is Json { number: Int, direction: Direction, text: ClueText }

// Each clue needs an answer, so this also keeps out a grid that has none.
pub type Clues = List<Clue> where not it.is_empty(), "must have at least one clue"

// Whether every answer has exactly one clue with its number and direction, and there are no others.
pub spec fn are_numbered(grid: Grid, clues: [Clue]) -> Bool {
  has_no_stray(grid, clues) and every start: Square {
    every direction: Direction {
      if starts_answer(grid, start.row, start.column, direction) {
        clues.count(clue => is_for(grid, clue, start) and clue.direction == direction) == 1
      }
    }
  }
}

spec fn has_no_stray(grid: Grid, clues: [Clue]) -> Bool {
  every clue in clues {
    any start: Square {
      starts_answer(grid, start.row, start.column, clue.direction) and is_for(grid, clue, start)
    }
  }
}

spec fn is_for(grid: Grid, clue: Clue, start: Square) -> Bool {
  clue.number == number_at(grid, start.row, start.column)
}

pub type Mistake = no_clue | several_clues | no_answer
pub data Misnumbering { number: Int, direction: Direction, mistake: Mistake }

pub fn Misnumbering.reason(self) -> error.Sentence {
  match @mistake {
    :no_clue => "{@number} {@direction} has no clue"
    :several_clues => "{@number} {@direction} has more than one clue"
    :no_answer => "the grid has no {@number} {@direction}"
  }
}

// Returns the first mistake in the clues' numbers. The clues may come in any order.
pub fn misnumbering(grid: Grid, clues: [Clue]) -> Misnumbering? {
  claim (result is none) == are_numbered(grid, clues)

  in_grid = entries_of(grid)
  for entry in in_grid {
    (number, direction) = (entry.number, entry.direction)
    clue_count = clues.count(clue => clue.number == number and clue.direction == direction)
    if clue_count == 0 { return Misnumbering { number, direction, mistake: :no_clue } }
    if clue_count > 1 {
      return Misnumbering { number, direction, mistake: :several_clues }
    }
  }

  for clue in clues {
    (number, direction) = (clue.number, clue.direction)
    if not in_grid.any(entry => entry.number == number and entry.direction == direction) {
      return Misnumbering { number, direction, mistake: :no_answer }
    }
  }

  none
}
