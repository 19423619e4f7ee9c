// How rows are followed from the pieces into the columns.
part of dataset

spec fn rows_in(parts: [Part]) -> Int { parts.sum(part => part.blocks.sum(block => block.rows)) }

spec fn end_of(parts: [Part], start: Size) -> Size { parts.last()?.end else start }

// Whether a table whose first line is at `first` has `rows` rows before `end`, which is between
// two.
spec fn has_rows(input: [u8], first: Size, end: Size, rows: Int) -> Bool {
  (end == input.size or begins_line(input, first, end))
    and row_starts(input, first, end).size == rows
}

// Whether reading this part carries on from the rows before it, without a gap or an overlap.
spec fn Part.is_cut_from(self, input: [u8], first: Size) -> Bool {
  @start <= @end <= input.size
    and if @start == input.size or begins_line(input, first, @start) {
      has_rows(
        input,
        first,
        @end,
        row_starts(input, first, @start).size + @blocks.sum(block => block.rows),
      )
    }
}

spec fn Growing.has_rows(self, rows: Int) -> Bool {
  if self is :numeric(all) { all.size == rows } else { true }
}

spec fn Finished.is_of(self, name: Str, rows: Size) -> Bool {
  match self {
    :numeric(column) => column.name == name and column.rows == rows
    :text(column) => column.name == name
  }
}
