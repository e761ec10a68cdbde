// Decides whether a request with groups can be met.

part of apportion

// Faults are looked for in two stages, each of which covers the whole request.
type Stage = own_numbers | members_sums

// A request that can be met, with the layout and figures that were worked out to check it.
type CheckedRequest { total: Int, layout: Layout, figures: List<Figures> }
  claim are_figures_of(@figures, @layout.rows)
  claim can_be_met_nested(@total, @layout.top_entries())

fn check_nested_request(total: Int, entries: [Entry]) -> CheckedRequest fails NestedRefusal {
  claim succeeds == can_be_met_nested(total, entries)
  claim if fails reason { reason.is_true_of(total, entries) }
  claim if fails reason { reason.comes_first(total, entries) }
  claim if succeeds {
    result.total == total and result.layout.top_entries() == entries
  }

  if total < 0 { fail :negative_total }
  layout = lay_out(entries)
  figures = measure(layout)
  check_entries(:own_numbers, layout, figures)
  check_entries(:members_sums, layout, figures)

  top = layout.top().of(figures)
  proof figures_can_add_up(top, entries)
  prove every entry in entries { (working_maximum(entry) else 0) >= 0 } by {
    sound_figures_are_well_formed(entry)
  }

  sums = add_up(top)

  // Without this an importer can fail to prove that `room` fits in an Int.
  prove sums.are_sums_of(entries)
  if total < sums.minimum { fail :total_below_minimums(sums.minimum) }
  if total > 0 and top.is_empty() { fail :no_claimants }
  if sums.maximum is some(room) and total > room { fail :total_above_maximums(Int(room)) }
  CheckedRequest { total, layout, figures }
}

// Fails with the first fault of this stage, if there is one.
fn check_entries(stage: Stage, layout: Layout, figures: [Figures]) fails NestedRefusal {
  proved require are_figures_of(figures, layout.rows)
  claim succeeds == are_clear(layout.top_entries(), stage)
  claim if fails reason {
    reason is :faulty_entry(place, fault)
      and place == first_faulty(layout.top_entries(), stage)
      and entry_at(layout.top_entries(), place) is some(entry)
      and fault.is_first_of(entry, stage)
  }

  marks = mark_faults(stage, layout, figures)

  // Go down through the first entry of each list that holds a fault. The first faulty entry on the
  // way is the first in the request if groups come before their members, and otherwise the last is.
  var place = List<Size>(), found: Fault? = none
  var span = layout.top()
  while span.of(marks).find(true) is some(index) {
    spec list = layout.rows[span.start..span.end]

    invariant span.start <= span.end <= layout.rows.size
    invariant first_faulty(layout.top_entries(), stage) == place + first_faulty(list, stage)
    invariant if place.is_empty() {
      list == layout.top_entries() and found is none
    } else {
      entry_at(layout.top_entries(), place) is some(entry)
        and list == members_of(entry)
        and if found is some(fault) {
          fault.is_first_of(entry, stage)
        } else {
          not are_clear(list, stage)
        }
    }

    invariant place.is_empty() or not are_clear(layout.top_entries(), stage)
    decreases layout.rows.size - span.start

    place.push(index)
    row = span.start + index
    span = layout.members(row)
    found = layout.rows[row].fault(stage, span.of(figures))
    if found is not none and stage == :own_numbers { break }
  }

  if found is some(fault) { fail :faulty_entry(place, fault) }
}

// For each row, whether it or anything inside it has a fault of this stage.
fn mark_faults(stage: Stage, layout: Layout, figures: [Figures]) -> List<Bool> {
  proved require are_figures_of(figures, layout.rows)
  claim result.size == layout.rows.size
  claim every row in 0..result.size { result[row] == holds_fault(layout.rows[row], stage) }

  var marks = List.filled(layout.rows.size, false)
  for row in reverse 0..layout.rows.size {
    invariant marks.size == layout.rows.size
    invariant every done in row..marks.size { marks[done] == holds_fault(layout.rows[done], stage) }

    members = layout.members(row)
    marks[row] =
      members.of(marks).has(true) or layout.rows[row].fault(stage, members.of(figures)) is not none
  }

  marks
}

fn Entry.fault(self, stage: Stage, members: [Figures]) -> Fault? {
  proved require are_figures_of(members, members_of(self)) and entry_count(self) <= max_list_size
  claim (result is not none) == is_faulty(self, stage)
  claim if result is some(fault) { fault.is_first_of(self, stage) }

  proof figures_can_add_up(members, members_of(self))
  match (stage, self) {
    (:own_numbers, :claimant(claimant)) =>
      own_fault(claimant.weight, claimant.minimum, claimant.maximum)
    (:own_numbers, :group(group)) => {
      weight = if group.weight is :own(own) { own } else { 0 }
      own_fault(weight, group.minimum, group.maximum)
    }
    (:members_sums, :claimant(_)) => none
    (:members_sums, :group(group)) => group.fault_in_sums(add_up(members))
  }
}

fn own_fault(weight: Int, minimum: Int, maximum: Int?) -> Fault? {
  if weight < 0 { return :negative_weight }
  if minimum < 0 { return :negative_minimum }
  if maximum is some(most) and most < minimum { return :maximum_below_minimum }
  none
}

fn Group.fault_in_sums(self, sums: Figures) -> Fault? {
  if @weight == :pooled and sums.weight > Int.max_value() { return :pooled_weight_too_large }
  if @maximum is some(most) and sums.minimum > most { return :members_need_more(sums.minimum) }
  if sums.maximum is some(room) and room < @minimum { return :members_take_less(room) }
  none
}
