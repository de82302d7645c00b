// Whether all of a grid's letters connect through shared sides.
part connection_lemmas

import ./grid { Grid, Square }

pub spec fn is_connected(grid: Grid) -> Bool {
  every start: Square {
    every end: Square {
      if grid.has_letter(start.row, start.column) and grid.has_letter(end.row, end.column) {
        connects(grid, start, end)
      }
    }
  }
}

spec data Steps { count: Int }

spec fn connects(grid: Grid, start: Square, end: Square) -> Bool {
  any steps: Steps { has_walk(grid, start, end.row, end.column, steps.count) }
}

// Whether there's a walk over letters from `start` to this square, of at most that many steps up,
// down, left or right.
spec fn has_walk(grid: Grid, start: Square, row: Int, column: Int, steps: Int) -> Bool {
  decreases steps

  if steps < 0 or not grid.has_letter(row, column) { return false }
  if row == start.row and column == start.column { return true }
  steps > 0
    and (has_walk(grid, start, row - 1, column, steps - 1)
      or has_walk(grid, start, row + 1, column, steps - 1)
      or has_walk(grid, start, row, column - 1, steps - 1)
      or has_walk(grid, start, row, column + 1, steps - 1))
}

// Returns a letter that can't be reached from the grid's first one, if there is any.
pub fn cut_off_letter(grid: Grid) -> Square? {
  claim (result is none) == is_connected(grid)

  letters = grid.letters()
  start = try letters.first()
  reached = flood(grid, start)
  stray = letters.first_where(letter => not reached.has(letter))
  prove if stray is some(end) { not connects(grid, start, end) } by {
    if stray is some(end) {
      prove every steps: Steps { not has_walk(grid, start, end.row, end.column, steps.count) } by {
        no_walk_leaves(grid, start, reached, end, steps.count)
      }
    }
  }

  prove if stray is none { is_connected(grid) } by { all_connect(grid, start, reached) }
  stray
}

// Returns the letters that can be reached from `start`, each with the length of a walk to it.
fn flood(grid: Grid, start: Square) -> Map<Square, Int> {
  require grid.is_letter(start.row, start.column)
  claim result.has(start) and has_walks(grid, start, result)
  claim every square, _ in result { is_surrounded(grid, result, square) }

  var reached = Map<Square, Int>(), frontier: List<Square> = [start]
  reached[start] = 0
  while not frontier.is_empty() {
    // Nothing is reached without a walk to it, and no letter's neighbors are left untried.
    invariant reached.has(start) and has_walks(grid, start, reached)
    invariant every square, _ in reached {
      frontier.has(square) or is_surrounded(grid, reached, square)
    }

    current = frontier.remove(frontier.size - 1)
    steps = reached[current] + 1
    beside = neighbors(current)
    for done, next in beside {
      invariant every seen in beside[..done] {
        if grid.has_letter(seen.row, seen.column) { reached.has(seen) }
      }

      invariant every square, _ in reached {
        square == current or frontier.has(square) or is_surrounded(grid, reached, square)
      }

      if grid.is_letter(next.row, next.column) and not reached.has(next) {
        reached[next] = steps
        frontier.push(next)
      }
    }
  }

  reached
}

fn neighbors(square: Square) -> [Square; 4] {
  Square { row, column } = square
  [
    Square { row: row - 1, column },
    Square { row: row + 1, column },
    Square { row, column: column - 1 },
    Square { row, column: column + 1 },
  ]
}
