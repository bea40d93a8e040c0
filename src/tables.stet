// Terms for claims about a list of floats that's cut into equal rows. Nothing here runs.

// Row `row` of a table that has `width` floats in each.
pub spec fn table_row(table: [F32], width: Int, row: Int) -> [F32] {
  opaque

  (start, end) = (row * width, row * width + width)
  if 0 <= start <= end <= table.size { table[start..end] } else { [] }
}

// Whether only one row of a table differs.
pub spec fn is_only_change(was: [F32], table: [F32], width: Int, row: Int) -> Bool {
  table.size == was.size and every at in 0..table.size {
    row * width <= at < row * width + width or identical(table[at], was[at])
  }
}

pub proof fn other_row_is_kept(was: [F32], table: [F32], width: Int, row: Int, other: Int) {
  require is_only_change(was, table, width, row), other != row, width >= 0
  claim identical(table_row(table, width, other), table_row(was, width, other))
}

pub spec fn is_zeros(floats: [F32]) -> Bool {
  every found in floats { identical(found, F32(0)) }
}
