// A grid's answers, and the numbers of the squares that start them.
import ./grid { Grid, Square }

pub type Direction = across | down

// One answer, and its place in the grid.
pub data Entry { number: Int, direction: Direction, start: Square, answer: Text }

// Whether a run of two or more letters starts at this square.
pub spec fn starts_answer(grid: Grid, row: Int, column: Int, direction: Direction) -> Bool {
  grid.has_letter(row, column) and match direction {
    :across => grid.has_letter(row, column + 1) and not grid.has_letter(row, column - 1)
    :down => grid.has_letter(row + 1, column) and not grid.has_letter(row - 1, column)
  }
}

// One more than the count of squares that start an answer and come earlier in reading order.
pub spec fn number_at(grid: Grid, row: Int, column: Int) -> Int {
  1
    + range_list(0, row).sum(above => starts_in_row(grid, above, grid.rows[0].size))
    + starts_in_row(grid, row, column)
}

spec fn starts_in_row(grid: Grid, row: Int, columns: Int) -> Int {
  range_list(0, columns).count(
    column => starts_answer(grid, row, column, :across) or starts_answer(grid, row, column, :down)
  )
}

// Whether `answer` is the letters from `start` up to the next black square or the edge.
pub spec fn reads(grid: Grid, start: Square, direction: Direction, answer: [u8]) -> Bool {
  begins_with(grid, start, direction, answer) and match direction {
    :across => not grid.has_letter(start.row, start.column + answer.size)
    :down => not grid.has_letter(start.row + answer.size, start.column)
  }
}

spec fn begins_with(grid: Grid, start: Square, direction: Direction, letters: [u8]) -> Bool {
  Square { row, column } = start
  every i, letter in letters {
    match direction {
      :across => grid.has_letter(row, column + i) and grid.rows[row][column + i] == letter
      :down => grid.has_letter(row + i, column) and grid.rows[row + i][column] == letter
    }
  }
}

pub spec fn is_entry(grid: Grid, entry: Entry) -> Bool {
  Square { row, column } = entry.start
  starts_answer(grid, row, column, entry.direction)
    and entry.number == number_at(grid, row, column)
    and reads(grid, entry.start, entry.direction, entry.answer.bytes)
}

pub spec fn times_listed(entries: [Entry], start: Square, direction: Direction) -> Int {
  entries.count(entry => entry.start == start and entry.direction == direction)
}

// Returns each of the grid's answers once, in the order of their numbers.
pub fn entries_of(grid: Grid) -> List<Entry> {
  claim every entry in result { is_entry(grid, entry) }
  claim every start: Square {
    every direction: Direction {
      times_listed(result, start, direction)
        == if starts_answer(grid, start.row, start.column, direction) { 1 } else { 0 }
    }
  }

  var entries = List<Entry>(), number = 1
  for row in 0..grid.height() {
    invariant number == number_at(grid, row, 0)

    for column in 0..grid.width() {
      invariant number == number_at(grid, row, column)
      invariant every start: Square {
        every direction: Direction {
          times_listed(entries, start, direction)
            == if (start.row, start.column) < (row, column)
                and starts_answer(grid, start.row, start.column, direction) {
                  1
                } else {
                  0
                }
        }
      }

      here = Square { row, column }
      (across, down) = (answer_from(grid, here, :across), answer_from(grid, here, :down))
      if across is some(answer) {
        entries.push(Entry { number, direction: :across, start: here, answer })
      }

      if down is some(answer) {
        entries.push(Entry { number, direction: :down, start: here, answer })
      }

      if across is not none or down is not none { number += 1 }
    }
  }

  entries
}

// Returns none unless an answer starts at that square.
fn answer_from(grid: Grid, start: Square, direction: Direction) -> Text? {
  claim (result is not none) == starts_answer(grid, start.row, start.column, direction)
  claim if result is some(answer) { reads(grid, start, direction, answer.bytes) }

  behind = step(start, direction, -1)
  if grid.is_letter(behind.row, behind.column) { return none }
  var answer = "", next = start
  while grid.is_letter(next.row, next.column) {
    invariant next == step(start, direction, answer.size)
    invariant begins_with(grid, start, direction, answer.bytes)

    answer.push(grid.rows[next.row][next.column])
    next = step(start, direction, answer.size)
  }

  if answer.size >= 2 { answer } else { none }
}

fn step(start: Square, direction: Direction, count: Int) -> Square {
  match direction {
    :across => Square { ..start, column: start.column + count }
    :down => Square { ..start, row: start.row + count }
  }
}
