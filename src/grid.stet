// A grid of letters and black squares. It's written as a list of rows, such as ["CAT", "O#O",
// "WAY"].
import error

const max_side = 50  // A Sunday puzzle has 21.
const black: u8 = '#'

// There's one way to spell an answer, so two answers are the same exactly when their bytes are.
pub type Row = Text
  where 1 <= it.size <= max_side and it.bytes.all(square => square == black or square is 'A'..='Z'),
    "must have 1 to 50 squares, each a capital from A to Z, or # for black"

pub type Rows = List<Row>
  where 1 <= it.size <= max_side and it.all(row => row.size == it[0].size),
    "must have 1 to 50 rows, all of the same length"

pub data Grid { rows: Rows }

// Rows and columns count from 0, at the top left.
pub data Square { row: Int, column: Int }

// As a person would count.
pub fn Square.place(self) -> error.Sentence { "row {@row + 1}, column {@column + 1}" }

pub fn Grid.height(self) -> Int { @rows.size }
pub fn Grid.width(self) -> Int { @rows[0].size }

pub spec fn Grid.has_letter(self, row: Int, column: Int) -> Bool {
  0 <= row < @rows.size and 0 <= column < @rows[row].size and @rows[row][column] != '#'
}

// It's false outside the grid.
pub fn Grid.is_letter(self, row: Int, column: Int) -> Bool {
  claim result == @has_letter(row, column)

  0 <= row < @height() and 0 <= column < @width() and @rows[row][column] != black
}

// The squares that have letters, in reading order.
pub fn Grid.letters(self) -> List<Square> {
  claim every square: Square { result.has(square) == @has_letter(square.row, square.column) }

  var found = List<Square>()
  for row in 0..@height() {
    for column in 0..@width() {
      if @is_letter(row, column) { found.push(Square { row, column }) }
    }
  }

  found
}

// ## Symmetry

pub spec fn Grid.is_symmetric(self) -> Bool {
  every row in 0..@rows.size {
    every column in 0..@rows[row].size {
      @has_letter(row, column) == @has_letter(@rows.size - 1 - row, @rows[row].size - 1 - column)
    }
  }
}

// Returns the first square that a half turn would change from a letter to black, or the reverse.
pub fn Grid.asymmetry(self) -> Square? {
  claim (result is none) == @is_symmetric()

  for row in 0..@height() {
    for column in 0..@width() {
      opposite = @is_letter(@height() - 1 - row, @width() - 1 - column)
      if @is_letter(row, column) != opposite { return Square { row, column } }
    }
  }

  none
}
