import ./grid { Row, Rows }

fn cut_off(rows: Rows) -> Square? { cut_off_letter(Grid { rows }) }

test "letters connect around black squares, in every direction" {
  expect cut_off(["CAT", "O#O", "WAY"]) is none
  expect cut_off(["##A#B", "C#D#E", "FGHIJ"]) is none
}

test "letters that only touch at a corner don't connect" {
  expect cut_off(["AB##", "##CD"]) == Square { row: 1, column: 2 }
}

test "the grid doesn't wrap around" {
  expect cut_off(["A#B", "C#D"]) == Square { row: 0, column: 2 }
  expect cut_off(["AB", "##", "CD"]) == Square { row: 2, column: 0 }
}

test "an island in the middle is found" {
  expect cut_off(["AAAAA", "A###A", "A#B#A", "A###A", "AAAAA"]) == Square { row: 2, column: 2 }
}

test "one winding corridor can fill the largest grid" {
  (open, wall) = ("A".repeat(50), "#".repeat(49))
  var rows = List<Row>.filled_by(50, row => match row % 4 {
    1 => "{wall}A"
    3 => "A{wall}"
    else => open
  })

  expect cut_off(rows) is none
  rows[47] = "#{wall}"
  expect cut_off(rows) == Square { row: 48, column: 0 }
}
