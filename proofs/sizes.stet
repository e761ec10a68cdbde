// Shows that figures fit in an i128. Each is a sum of at most one Int for each entry, and there are
// no more entries than the rows that one list can hold.

part of apportion

// No figure is further from 0 than a full list of Ints can add up to. That's 2^111.
const max_figure: i128 = max_list_size * (1 << 63)

spec fn entry_count(entry: Entry) -> Int {
  claim result >= 1

  match entry {
    :claimant(_) => 1
    :group(group) => 1 + group.members.sum(member => entry_count(member))
  }
}

spec fn count_in(entries: [Entry]) -> Int { entries.sum(entry => entry_count(entry)) }

// Whether n is within what `count` Ints can add up to.
spec fn is_sum_of(count: Int, n: Int) -> Bool { -(count * (1 << 63)) <= n <= count * (1 << 63) }

spec fn has_small_figures(entry: Entry) -> Bool {
  count = entry_count(entry)
  is_sum_of(count, weight_of(entry))
    and is_sum_of(count, working_minimum(entry))
    and is_sum_of(count, working_maximum(entry) else 0)
}

proof fn figures_are_small(entry: Entry) {
  claim has_small_figures(entry)

  :group(group) = entry else return
  prove every member in group.members { has_small_figures(member) } by { figures_are_small(member) }
  small_figures_have_small_sums(group.members)
}

proof fn small_figures_have_small_sums(entries: [Entry]) {
  require every entry in entries { has_small_figures(entry) }
  claim is_sum_of(count_in(entries), weight_in(entries))
  claim is_sum_of(count_in(entries), needed_by(entries))
  claim is_sum_of(count_in(entries), entries.sum(entry => working_maximum(entry) else 0))

  if entries.size > 0 { small_figures_have_small_sums(entries[..entries.size - 1]) }
}

spec fn Figures.magnitude(self) -> Int {
  max(
    max(max(@weight, -@weight), max(@minimum, -@minimum)),
    max(@maximum else 0, -(@maximum else 0)),
  )
}

spec fn can_add_up(list: [Figures]) -> Bool {
  list.sum(figures => figures.magnitude()) <= max_figure
}

proof fn figures_can_add_up(list: [Figures], entries: [Entry]) {
  require are_figures_of(list, entries), count_in(entries) <= max_list_size
  claim can_add_up(list)
  claim list.sum(figures => figures.magnitude()) <= count_in(entries) * (1 << 63)

  if list.size == 0 { return }
  last = list.size - 1
  figures_are_small(entries[last])
  figures_can_add_up(list[..last], entries[..last])
}
