test "a grid's answers are its runs across and down" {
  expect answers_of(Grid { rows: ["CAT", "O#O", "WAY"] }).keys() == ["CAT", "COW", "TOY", "WAY"]
}

test "an answer is repeated even if it's once across and once down" {
  expect answers_of(Grid { rows: ["CAT", "A#O", "TOY"] })
    == Map.of_pairs([("CAT", true), ("TOY", true)])
  expect answers_of(Grid { rows: ["AB#ABC#AB"] }) == Map.of_pairs([("AB", true), ("ABC", false)])
}
