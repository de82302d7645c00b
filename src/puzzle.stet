// A puzzle, as its constructor sends it.
import ./grid { Grid }

pub type Title = Text
  where not it.is_blank() and it.char_count() <= 200, "must have 1 to 200 characters"

pub data Puzzle { title: Title, grid: Grid }
