part of rows

proof fn rows_have_all_words(rows: [Row], whole_rows: [Record], marker: Marker) {
  require rows.size == whole_rows.size
  require every at in 0..rows.size { is_row_of(rows[at], whole_rows[at], marker) }
  claim rows.flat_map(cells_of) == as_cells(records.words_in(whole_rows), marker)
  decreases rows.size

  last = rows.size - 1
  if last >= 0 {
    rows_have_all_words(rows[..last], whole_rows[..last], marker)
  }
}
