import ./grid { Rows }

fn listed(rows: Rows) -> Text {
  entries_of(Grid { rows })
    .map(entry => "{entry.number} {entry.direction.name} {entry.answer}")
    .join(", ")
}

test "a square that starts two answers has one number" {
  expect listed(["CAT", "O#O", "WAY"]) == "1 across CAT, 1 down COW, 2 down TOY, 3 across WAY"
}

test "numbers go in reading order, whatever the direction" {
  expect listed(["#AB", "CDE", "FG#"])
    == "1 across AB, 1 down ADG, 2 down BE, 3 across CDE, 3 down CF, 4 across FG"
}

test "a single letter isn't an answer, and takes no number" {
  expect listed(["A#BC#DE"]) == "1 across BC, 2 across DE"
  expect listed(["A", "#", "B", "C"]) == "1 down BC"
  expect listed(["A"]) == "" and listed(["##"]) == ""
}
