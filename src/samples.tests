// Puzzles for the other tests to use.
import ./clues { Clue }
import ./entries { entries_of }
import ./grid { Grid, Rows }
import ./puzzle { Puzzle }

// A puzzle with a rightly numbered clue for each answer.
pub fn with_grid(rows: Rows) -> Puzzle {
  numbered = entries_of(Grid { rows })
    .map(entry => Clue { number: entry.number, direction: entry.direction, text: "A clue" })
  Puzzle { title: "Sample", grid: Grid { rows }, clues: numbered }
}

pub const ring_rows: Rows = ["CAT", "O#O", "WAY"]

pub fn ring() -> Puzzle { with_grid(ring_rows) }
pub fn bat() -> Puzzle { Puzzle { ..with_grid(["BAT", "O#O", "WAY"]), title: "Bat" } }
