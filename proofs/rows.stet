// Ties the rows of a layout, and the figures for them, to the request's entries.

part of apportion

spec fn Layout.top_entries(self) -> [Entry] { @rows[..@starts[0]] }

spec fn has_members_at(rows: [Entry], row: Int, start: Int, end: Int) -> Bool {
  0 <= row < start <= end <= rows.size and rows[start..end] == members_of(rows[row])
}

// Whether the first `starts.size - 1` rows have had their members added. Each entry is either one
// of those, or is in or inside a later row.
spec fn is_partly_laid_out(entries: [Entry], rows: [Entry], starts: [Int]) -> Bool {
  opaque

  done = starts.size - 1
  0 <= done <= rows.size
    and starts[0] == entries.size
    and starts[done] == rows.size
    and entries.is_prefix_of(rows)
    and (every row in 0..done { has_members_at(rows, row, starts[row], starts[row + 1]) })
    and done + count_in(rows[done..]) == count_in(entries)
    and every row in rows { entry_count(row) <= count_in(entries) }
}

proof fn next_row_is_laid_out(entries: [Entry], rows: [Entry], starts: [Int]) {
  require is_partly_laid_out(entries, rows, starts), 1 <= starts.size <= rows.size

  spec longer = rows + members_of(rows[starts.size - 1])
  claim is_partly_laid_out(entries, longer, starts + [longer.size])
  claim starts.size <= count_in(entries)

  done = starts.size - 1
  members = members_of(rows[done])
  prove entry_count(rows[done]) == 1 + count_in(members)
  prove longer[done + 1..] == rows[done + 1..] + members
}

spec fn Figures.are_of(self, entry: Entry) -> Bool {
  @weight == weight_of(entry)
    and @minimum == working_minimum(entry)
    and @maximum == working_maximum(entry)
}

spec fn are_figures_of(list: [Figures], entries: [Entry]) -> Bool {
  list.size == entries.size and every at in 0..list.size { list[at].are_of(entries[at]) }
}

spec fn Figures.are_sums_of(self, entries: [Entry]) -> Bool {
  @weight == weight_in(entries) and @minimum == needed_by(entries) and @maximum == room_in(entries)
}

spec fn Fault.is_first_of(self, entry: Entry, stage: Stage) -> Bool {
  @stage() == stage and @is_true_of(entry) and @comes_first(entry)
}

// Whether the members of each of the first `count` rows have the one-at-a-time answer.
spec fn Layout.divides(self, count: Int, units: [Int], method: Method) -> Bool {
  0 <= count <= @rows.size and count <= units.size and every row in 0..count {
    @starts[row + 1] <= units.size
      and units[@starts[row]..@starts[row + 1]]
        == list_shares(units[row], members_of(@rows[row]), method)
  }
}
