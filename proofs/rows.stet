// Ties the rows of a layout, and the figures for them, to the request's entries.

part of apportion

spec fn Layout.top(self) -> [Entry] { @rows[..@starts[0]] }

spec fn has_members_at(rows: [Entry], row: Int, start: Int, end: Int) -> Bool {
  0 <= row < start <= end <= rows.size and rows[start..end] == members_of(rows[row])
}

spec fn Figures.are_of(self, entry: Entry) -> Bool {
  @weight == weight_of(entry)
    and @minimum == working_minimum(entry)
    and @maximum == working_maximum(entry)
}

spec fn are_figures_of(list: [Figures], entries: [Entry]) -> Bool {
  list.size == entries.size and every at in 0..list.size { list[at].are_of(entries[at]) }
}

spec fn Figures.are_sums_of(self, entries: [Entry]) -> Bool {
  @weight == entries.sum(entry => weight_of(entry))
    and @minimum == needed_by(entries)
    and @maximum == room_in(entries)
}

spec fn Fault.is_first_of(self, entry: Entry, stage: Stage) -> Bool {
  @stage() == stage and @is_true_of(entry) and @comes_first(entry)
}

// Whether the members of each of the first `count` rows have the one-at-a-time answer.
spec fn Layout.divides(self, count: Int, units: [Int], method: Method) -> Bool {
  0 <= count <= @rows.size and count <= units.size and every row in 0..count {
    @starts[row + 1] <= units.size
      and units[@starts[row]..@starts[row + 1]]
        == list_shares(units[row], members_of(@rows[row]), method)
  }
}
