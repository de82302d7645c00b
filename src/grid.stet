// A grid of letters and black squares. It's written as a list of rows, such as ["CAT", "O#O",
// "WAY"].

const max_side = 50  // A Sunday puzzle has 21.
const black: u8 = '#'

// There's one way to spell an answer, so two answers are the same exactly when their bytes are.
pub type Row = Text
  where 1 <= it.size <= max_side and it.bytes.all(square => square == black or square is 'A'..='Z'),
    "must have 1 to 50 squares, each a capital from A to Z, or # for black"

pub type Rows = List<Row>
  where 1 <= it.size <= max_side and it.all(row => row.size == it[0].size),
    "must have 1 to 50 rows, all of the same length"

pub data Grid { rows: Rows }
