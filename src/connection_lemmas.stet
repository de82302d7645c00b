// Why a flood from one letter settles whether every two letters connect.
part of connection

spec fn has_walks(grid: Grid, start: Square, reached: Map<Square, Int>) -> Bool {
  every square, steps in reached { has_walk(grid, start, square.row, square.column, steps) }
}

spec fn share_a_side(a: Square, b: Square) -> Bool {
  (a.row - b.row).abs() + (a.column - b.column).abs() == 1
}

// Whether every letter beside `square` has been reached.
spec fn is_surrounded(grid: Grid, reached: Map<Square, Int>, square: Square) -> Bool {
  every next: Square {
    if grid.has_letter(next.row, next.column) and share_a_side(square, next) { reached.has(next) }
  }
}

proof fn no_walk_leaves(
  grid: Grid,
  start: Square,
  reached: Map<Square, Int>,
  end: Square,
  steps: Int,
) {
  require reached.has(start), every square, _ in reached { is_surrounded(grid, reached, square) }
  claim if has_walk(grid, start, end.row, end.column, steps) { reached.has(end) }
  decreases steps

  if steps > 0 and grid.has_letter(end.row, end.column) {
    prove every previous in neighbors(end) {
      if has_walk(grid, start, previous.row, previous.column, steps - 1) { reached.has(previous) }
    } by {
      no_walk_leaves(grid, start, reached, previous, steps - 1)
    }
  }
}

// A walk can begin one square earlier.
proof fn extend_walk(
  grid: Grid,
  earlier: Square,
  start: Square,
  row: Int,
  column: Int,
  steps: Int,
) {
  require grid.has_letter(earlier.row, earlier.column), share_a_side(earlier, start)
  claim if has_walk(grid, start, row, column, steps) {
    has_walk(grid, earlier, row, column, steps + 1)
  }
}

proof fn spare_steps(grid: Grid, start: Square, row: Int, column: Int, steps: Int, more: Int) {
  require steps <= more
  claim if has_walk(grid, start, row, column, steps) { has_walk(grid, start, row, column, more) }
}

// To get from `a` to `b`, walk back to the hub and out again.
proof fn join_walks(grid: Grid, hub: Square, a: Square, to_a: Int, b: Square, to_b: Int) {
  require has_walk(grid, hub, b.row, b.column, to_b)
  claim if has_walk(grid, hub, a.row, a.column, to_a) {
    has_walk(grid, a, b.row, b.column, to_a + to_b)
  }

  decreases to_a

  if to_a >= 0 { spare_steps(grid, hub, b.row, b.column, to_b, to_a + to_b) }
  if to_a > 0 and grid.has_letter(a.row, a.column) {
    prove every previous in neighbors(a) {
      if has_walk(grid, hub, previous.row, previous.column, to_a - 1) {
        has_walk(grid, a, b.row, b.column, to_a + to_b)
      }
    } by {
      join_walks(grid, hub, previous, to_a - 1, b, to_b)
      extend_walk(grid, a, previous, b.row, b.column, to_a - 1 + to_b)
    }
  }
}

proof fn all_connect(grid: Grid, hub: Square, reached: Map<Square, Int>) {
  require has_walks(grid, hub, reached)
  require every square: Square {
    if grid.has_letter(square.row, square.column) { reached.has(square) }
  }

  claim is_connected(grid)

  prove every a, to_a in reached {
    every b, to_b in reached { connects(grid, a, b) }
  } by {
    join_walks(grid, hub, a, to_a, b, to_b)
  }
}
