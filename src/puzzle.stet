// A puzzle, as its constructor sends it, and the checks that it has to pass to get in.
import error
import ./clues { Clues, Misnumbering, are_numbered, misnumbering }
import ./connection
import ./grid { Grid, Square }

pub type Title = Text
  where not it.is_blank() and it.char_count() <= 200, "must have 1 to 200 characters"

pub data Puzzle { title: Title, grid: Grid, clues: Clues }

pub spec fn Puzzle.is_sound(self) -> Bool {
  @grid.is_symmetric() and connection.is_connected(@grid) and are_numbered(@grid, @clues)
}

pub type Fault = not_symmetric(Square) | not_connected(Square) | misnumbered(Misnumbering)

// Returns the first reason that the puzzle can't get in.
pub fn Puzzle.fault(self) -> Fault? {
  claim (result is none) == @is_sound()
  claim match result {
    some(:not_symmetric(_)) => not @grid.is_symmetric()
    some(:not_connected(_)) => not connection.is_connected(@grid)
    some(:misnumbered(_)) => not are_numbered(@grid, @clues)
    none => true
  }

  if @grid.asymmetry() is some(square) { return :not_symmetric(square) }
  if connection.cut_off_letter(@grid) is some(square) { return :not_connected(square) }
  if misnumbering(@grid, @clues) is some(found) { return :misnumbered(found) }
  none
}

pub fn Fault.refusal(self) -> error.Error {
  match self {
    :not_symmetric(square) => error.new(
      422,
      "a half turn changes the pattern of black squares at {square.place()}",
      code: "not_symmetric",
    )
    :not_connected(square) => error.new(
      422,
      "the letter at {square.place()} is cut off from the first one",
      code: "not_connected",
    )
    :misnumbered(found) => error.new(422, found.reason(), code: "misnumbered")
  }
}
