// Which answers a grid has, wherever they are in it.
import ./entries { Direction, Entry, entries_of, is_entry, reads, starts_answer, times_listed }
import ./grid { Grid, Square }

spec data Place { start: Square, direction: Direction }

spec fn is_at(grid: Grid, answer: Text, place: Place) -> Bool {
  starts_answer(grid, place.start.row, place.start.column, place.direction)
    and reads(grid, place.start, place.direction, answer.bytes)
}

pub spec fn has_answer(grid: Grid, answer: Text) -> Bool {
  any place: Place { is_at(grid, answer, place) }
}

pub spec fn has_answer_twice(grid: Grid, answer: Text) -> Bool {
  any first: Place {
    any second: Place {
      first != second and is_at(grid, answer, first) and is_at(grid, answer, second)
    }
  }
}

// Returns each of the grid's answers, and whether it's there more than once.
pub fn answers_of(grid: Grid) -> Map<Text, Bool> {
  claim every answer: Text { result.has(answer) == has_answer(grid, answer) }
  claim every answer, is_repeated in result { is_repeated == has_answer_twice(grid, answer) }

  in_grid = entries_of(grid)
  var found = Map<Text, Bool>()
  for done, entry in in_grid {
    invariant every answer: Text {
      found.has(answer) == (times_spelled(in_grid[..done], answer) > 0)
    }

    invariant every answer, is_repeated in found {
      is_repeated == (times_spelled(in_grid[..done], answer) > 1)
    }

    found[entry.answer] = found.has(entry.answer)
  }

  prove every answer: Text {
    (times_spelled(in_grid, answer) > 0) == has_answer(grid, answer)
      and (times_spelled(in_grid, answer) > 1) == has_answer_twice(grid, answer)
  } by {
    counts_agree(grid, in_grid, answer)
  }

  found
}

spec fn times_spelled(listed: [Entry], answer: Text) -> Int {
  listed.count(entry => entry.answer == answer)
}

spec fn place_of(entry: Entry) -> Place { Place { start: entry.start, direction: entry.direction } }

spec fn lists_each_once(grid: Grid, listed: [Entry]) -> Bool {
  listed.all(entry => is_entry(grid, entry)) and every start: Square {
    every direction: Direction {
      times_listed(listed, start, direction)
        == if starts_answer(grid, start.row, start.column, direction) { 1 } else { 0 }
    }
  }
}

proof fn is_listed(grid: Grid, listed: [Entry], answer: Text, place: Place) {
  require lists_each_once(grid, listed), is_at(grid, answer, place)
  claim any i in 0..listed.size { place_of(listed[i]) == place and listed[i].answer == answer }

  prove times_listed(listed, place.start, place.direction) == 1
  prove every entry in listed {
    if place_of(entry) == place { entry.answer == answer }
  }
}

proof fn counts_agree(grid: Grid, listed: [Entry], answer: Text) {
  require lists_each_once(grid, listed)
  claim (times_spelled(listed, answer) > 0) == has_answer(grid, answer)
  claim (times_spelled(listed, answer) > 1) == has_answer_twice(grid, answer)

  prove every entry in listed { is_at(grid, entry.answer, place_of(entry)) }
  prove every place: Place {
    if is_at(grid, answer, place) {
      any i in 0..listed.size { place_of(listed[i]) == place and listed[i].answer == answer }
    }
  } by {
    is_listed(grid, listed, answer, place)
  }

  prove every i in 0..listed.size {
    every j in 0..i { place_of(listed[i]) != place_of(listed[j]) }
  }
}
