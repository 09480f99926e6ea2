// Why a block of subtotals reads back.
part of blocks

// Whether the header is followed by just these columns.
spec fn has_columns(body: [u8], count: Int, columns: List<List<u32>>) -> Bool {
  body.size >= 3 and are_columns(body[3..], count, columns)
}

spec fn are_columns(bytes: [u8], count: Int, columns: List<List<u32>>) -> Bool {
  opaque

  decreases columns.size

  if columns.size == 0 { return bytes.size == 0 }
  end = size_of(bytes, count)
  end <= bytes.size
    and columns[0].size == count
    and frames.holds(bytes[..end], columns[0])
    and are_columns(bytes[end..], count, columns[1..])
}

proof fn column_is_added(body: [u8], columns: List<List<u32>>, added: [u8], numbers: [u32]) {
  require has_columns(body, numbers.size, columns), frames.holds(added, numbers)

  claim has_columns(body + added, numbers.size, columns + [numbers])

  one_more_column(body[3..], columns, added, numbers)
}

proof fn one_more_column(bytes: [u8], columns: List<List<u32>>, added: [u8], numbers: [u32]) {
  spec count = numbers.size

  require are_columns(bytes, count, columns), frames.holds(added, numbers)
  decreases columns.size

  claim are_columns(bytes + added, count, columns + [numbers])

  if columns.size == 0 { return }

  end = size_of(bytes, count)
  frames.frames_join(bytes[..end], count, bytes[end..] + added, 0)
  one_more_column(bytes[end..], columns[1..], added, numbers)
}

proof fn columns_read_back(body: [u8], count: Int, columns: List<List<u32>>) {
  require has_columns(body, count, columns)

  claim columns_in(body[3..], count, columns.size) == columns

  columns_are_found(body[3..], count, columns)
}

proof fn columns_are_found(bytes: [u8], count: Int, columns: List<List<u32>>) {
  require are_columns(bytes, count, columns)
  decreases columns.size

  claim columns_in(bytes, count, columns.size) == columns

  if columns.size == 0 { return }
  end = size_of(bytes, count)
  frames.frames_join(bytes[..end], count, bytes[end..], 0)
  columns_are_found(bytes[end..], count, columns[1..])
}
