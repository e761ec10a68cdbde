// Decides whether a request with groups can be met.

part of apportion

// Faults are looked for in two stages, each of which covers the whole request.
type Stage = own_numbers | members_sums

fn check_nested_request(total: Int, layout: Layout, figures: [Figures]) fails NestedRefusal {
  proved require are_figures_of(figures, layout.rows)
  claim succeeds == can_be_met_nested(total, layout.top())
  claim if fails reason { reason.is_true_of(total, layout.top()) }
  claim if fails reason { reason.comes_first(total, layout.top()) }

  if total < 0 { fail :negative_total }
  check_entries(:own_numbers, layout, figures)
  check_entries(:members_sums, layout, figures)

  proof figures_can_add_up(figures[..layout.starts[0]], layout.top())
  prove every entry in layout.top() { (working_maximum(entry) else 0) >= 0 } by {
    sound_figures_are_well_formed(entry)
  }

  sums = add_up(figures[..layout.starts[0]])
  if total < sums.minimum { fail :total_below_minimums(sums.minimum) }
  if total > 0 and layout.starts[0] == 0 { fail :no_claimants }
  if sums.maximum is some(room) and total > room { fail :total_above_maximums(Int(room)) }
}

// Fails with the first fault of this stage, if there is one.
fn check_entries(stage: Stage, layout: Layout, figures: [Figures]) fails NestedRefusal {
  proved require are_figures_of(figures, layout.rows)
  claim succeeds == are_clear(layout.top(), stage)
  claim if fails reason {
    reason is :faulty_entry(place, fault)
      and place == first_faulty(layout.top(), stage)
      and entry_at(layout.top(), place) is some(entry)
      and fault.is_first_of(entry, stage)
  }

  marks = mark_faults(stage, layout, figures)

  // Go down through the first entry of each list that holds a fault. The first faulty entry on the
  // way is the first in the request if groups come before their members, and otherwise the last is.
  var place = List<Size>(), found: Fault? = none
  var start: Size = 0, end = layout.starts[0]
  while marks[start..end].find(true) is some(index) {
    spec list = layout.rows[start..end]

    invariant start <= end <= layout.rows.size
    invariant first_faulty(layout.top(), stage) == place + first_faulty(list, stage)
    invariant if place.is_empty() {
      list == layout.top() and found is none
    } else {
      entry_at(layout.top(), place) is some(entry)
        and list == members_of(entry)
        and if found is some(fault) {
          fault.is_first_of(entry, stage)
        } else {
          not are_clear(list, stage)
        }
    }

    invariant place.is_empty() or not are_clear(layout.top(), stage)
    decreases layout.rows.size - start

    place.push(index)
    row = start + index
    (start, end) = (layout.starts[row], layout.starts[row + 1])
    found = layout.rows[row].fault(stage, figures[start..end])
    if found is not none and stage == :own_numbers { break }
  }

  if found is some(fault) { fail :faulty_entry(place, fault) }
}

// For each row, whether it or anything inside it has a fault of this stage.
fn mark_faults(stage: Stage, layout: Layout, figures: [Figures]) -> List<Bool> {
  proved require are_figures_of(figures, layout.rows)
  claim result.size == layout.rows.size
  claim every row in 0..result.size { result[row] == holds_fault(layout.rows[row], stage) }

  var marks = List.filled(layout.rows.size, false)
  for row in reverse 0..layout.rows.size {
    invariant marks.size == layout.rows.size
    invariant every done in row..marks.size { marks[done] == holds_fault(layout.rows[done], stage) }

    (start, end) = (layout.starts[row], layout.starts[row + 1])
    marks[row] =
      marks[start..end].has(true) or layout.rows[row].fault(stage, figures[start..end]) is not none
  }

  marks
}

fn Entry.fault(self, stage: Stage, members: [Figures]) -> Fault? {
  proved require are_figures_of(members, members_of(self)) and entry_count(self) <= max_list_size
  claim (result is not none) == is_faulty(self, stage)
  claim if result is some(fault) { fault.is_first_of(self, stage) }

  proof figures_can_add_up(members, members_of(self))
  match (stage, self) {
    (:own_numbers, :claimant(claimant)) =>
      own_fault(claimant.weight, claimant.minimum, claimant.maximum)
    (:own_numbers, :group(group)) => {
      weight = if group.weight is :own(own) { own } else { 0 }
      own_fault(weight, group.minimum, group.maximum)
    }
    (:members_sums, :claimant(_)) => none
    (:members_sums, :group(group)) => group.fault_in_sums(add_up(members))
  }
}

fn own_fault(weight: Int, minimum: Int, maximum: Int?) -> Fault? {
  if weight < 0 { return :negative_weight }
  if minimum < 0 { return :negative_minimum }
  if maximum is some(most) and most < minimum { return :maximum_below_minimum }
  none
}

fn Group.fault_in_sums(self, sums: Figures) -> Fault? {
  if @weight == :pooled and sums.weight > Int.max_value() { return :pooled_weight_too_large }
  if @maximum is some(most) and sums.minimum > most { return :members_need_more(sums.minimum) }
  if sums.maximum is some(room) and room < @minimum { return :members_take_less(room) }
  none
}
