// Lays a request's entries out in rows, so that loops can visit them. Groups nest to any depth, so
// a recursion could run out of stack.

part of apportion

// The top entries come first, then the first row's members, then the second row's, and so on. So
// each list is in one piece, and comes after its group.
type Layout {
  rows: List<read Entry>,
  // The members of row i are the rows from starts[i] up to starts[i + 1].
  starts: List<Size>,
}
  claim @starts.size == @rows.size + 1
    and @starts[0] <= @rows.size
    and @starts[@rows.size] == @rows.size
  claim every row in 0..@rows.size { has_members_at(@rows, row, @starts[row], @starts[row + 1]) }
  claim count_in(@rows[..@starts[0]]) == @rows.size and @rows.size <= max_list_size
  claim every row in @rows { entry_count(row) <= @rows.size }

fn lay_out(entries: [Entry]) -> Layout {
  claim result.top_entries() == entries

  var rows = List<read Entry>()
  for entry in entries { rows.push(entry) }

  var starts: List<Size> = [rows.size]
  while starts.size <= rows.size {
    invariant is_partly_laid_out(entries, rows, starts)
    decreases count_in(entries) - starts.size

    proof next_row_is_laid_out(entries, rows, starts)
    members = rows[starts.size - 1].members()
    for member in members { rows.push(member) }
    starts.push(rows.size)
  }

  Layout { rows, starts }
}

// The rows of one list, from `start` up to but not including `end`.
type Span { start: Size, end: Size }

fn Layout.top(self) -> Span { Span { start: 0, end: @starts[0] } }

fn Layout.members(self, row: Size) -> Span {
  proved require row < @rows.size

  Span { start: @starts[row], end: @starts[row + 1] }
}

// This list's part of a column, which has an item for each row, such as the row's figures.
fn Span.of<T>(self, column: [T]) -> [T] {
  proved require @start <= @end <= column.size

  column[@start..@end]
}
