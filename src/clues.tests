// Checks clues with these numbers against a grid that has 1 and 3 across, and 1 and 2 down.
fn check(across: [Int], down: [Int]) -> Misnumbering? {
  given = across.map(number => Clue { number, direction: :across, text: "A clue" })
    + down.map(number => Clue { number, direction: :down, text: "A clue" })
  misnumbering(Grid { rows: ["CAT", "O#O", "WAY"] }, given)
}

test "the right numbers pass in any order" {
  expect check([1, 3], [1, 2]) is none
  expect check([3, 1], [2, 1]) is none
}

test "each direction isn't numbered by itself" {
  expect check([1, 2], [1, 2]) == Misnumbering { number: 3, direction: :across, mistake: :no_clue }
}

test "a clue in the wrong direction doesn't count" {
  expect check([1, 2], [1, 3]) == Misnumbering { number: 2, direction: :down, mistake: :no_clue }
}

test "an answer can't have two clues" {
  expect check([1, 3], [1, 2, 1])
    == Misnumbering { number: 1, direction: :down, mistake: :several_clues }
}

test "a clue needs an answer" {
  number = each(-1, 0, 2, 4)
  expect check([1, 3, number], [1, 2])
    == Misnumbering { number, direction: :across, mistake: :no_answer }
}
