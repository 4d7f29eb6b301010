// Why a Pair's `vaguer_total` is the sum over its combinations.
part of inputs

// A Pair's combinations form a table, with a row for each summary on the left.
proof fn adds_rows<Left: Inputs + Owned, Right: Inputs + Owned>(
  pair: Pair<Left, Right>,
  rows: Int,
  width: Int,
) {
  require rows >= 0
    and width >= 0
    and pair.right.summary_count() returns _
    and pair.right.summary_count() == width
  decreases rows
  claim vaguer_before(pair, rows * width)
    == vaguer_before(pair.left, rows) * width + vaguer_before(pair.right, width) * rows

  if rows > 0 {
    adds_rows(pair, rows - 1, width)
    adds_columns(pair, rows - 1, width, width)
  }
}

proof fn adds_columns<Left: Inputs + Owned, Right: Inputs + Owned>(
  pair: Pair<Left, Right>,
  row: Int,
  columns: Int,
  width: Int,
) {
  require row >= 0
    and 0 <= columns <= width
    and pair.right.summary_count() returns _
    and pair.right.summary_count() == width
  decreases columns
  claim vaguer_before(pair, row * width + columns) - vaguer_before(pair, row * width)
    == pair.left.vaguer_inputs(row) * columns + vaguer_before(pair.right, columns)

  if columns > 0 { adds_columns(pair, row, columns - 1, width) }
}
