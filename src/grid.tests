test "only the black squares have to match after a half turn" {
  expect Grid { rows: ["#AB", "CDE", "FG#"] }.asymmetry() is none
  expect Grid { rows: ["#ABC", "DEF#"] }.asymmetry() is none
  expect Grid { rows: ["ABC", "D#E", "FGH"] }.asymmetry() is none
}

test "a mirror image isn't a half turn" {
  expect Grid { rows: ["#A#", "BCD", "EFG"] }.asymmetry() == Square { row: 0, column: 0 }
  expect Grid { rows: ["#AB", "CDE", "#FG"] }.asymmetry() == Square { row: 0, column: 0 }
  expect Grid { rows: ["A#B", "#CD", "EFG"] }.asymmetry() == Square { row: 0, column: 1 }
}

test "the middle row has to match itself" {
  expect Grid { rows: ["ABC", "DE#", "FGH"] }.asymmetry() == Square { row: 1, column: 0 }
}
