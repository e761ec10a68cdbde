// Decides whether a request with groups can be met.

part of apportion

// Faults are looked for in two stages, each of which covers the whole request.
type Stage = own_numbers | members_sums

fn check_nested_request(total: Int, layout: Layout, figures: [Figures]) fails NestedRefusal {
  if total < 0 { fail :negative_total }
  check_entries(:own_numbers, layout, figures)
  check_entries(:members_sums, layout, figures)

  sums = add_up(figures[..layout.starts[0]])
  if total < sums.minimum { fail :total_below_minimums(sums.minimum) }
  if total > 0 and layout.starts[0] == 0 { fail :no_claimants }
  if sums.maximum is some(room) and total > room { fail :total_above_maximums(Int(room)) }
}

// Fails with the first fault of this stage, if there is one.
fn check_entries(stage: Stage, layout: Layout, figures: [Figures]) fails NestedRefusal {
  holds_fault = mark_faults(stage, layout, figures)

  // Go down through the first entry of each list that holds a fault. The first faulty entry on the
  // way is the first in the request if groups come before their members, and otherwise the last is.
  var place = List<Size>(), found: Fault? = none
  var start: Size = 0, end = layout.starts[0]
  while holds_fault[start..end].find(true) is some(index) {
    place.push(index)
    row = start + index
    (start, end) = (layout.starts[row], layout.starts[row + 1])
    found = layout.rows[row].fault(stage, figures[start..end])
    if found is not none and stage == :own_numbers { break }
  }

  if found is some(fault) { fail :faulty_entry(place, fault) }
}

// For each row, whether it or anything inside it has a fault of this stage.
fn mark_faults(stage: Stage, layout: Layout, figures: [Figures]) -> List<Bool> {
  var holds_fault = List.filled(layout.rows.size, false)
  for row in reverse 0..layout.rows.size {
    (start, end) = (layout.starts[row], layout.starts[row + 1])
    holds_fault[row] = holds_fault[start..end].has(true)
      or layout.rows[row].fault(stage, figures[start..end]) is not none
  }

  holds_fault
}

fn Entry.fault(self, stage: Stage, members: [Figures]) -> Fault? {
  match (stage, self) {
    (:own_numbers, :claimant(claimant)) =>
      own_fault(claimant.weight, claimant.minimum, claimant.maximum)
    (:own_numbers, :group(group)) => {
      weight = if group.weight is :own(own) { own } else { 0 }
      own_fault(weight, group.minimum, group.maximum)
    }
    (:members_sums, :claimant(_)) => none
    (:members_sums, :group(group)) => group.fault_in_sums(add_up(members))
  }
}

fn own_fault(weight: Int, minimum: Int, maximum: Int?) -> Fault? {
  if weight < 0 { return :negative_weight }
  if minimum < 0 { return :negative_minimum }
  if maximum is some(most) and most < minimum { return :maximum_below_minimum }
  none
}

fn Group.fault_in_sums(self, sums: Figures) -> Fault? {
  if @weight == :pooled and sums.weight > Int.max_value() { return :pooled_weight_too_large }
  if @maximum is some(most) and sums.minimum > most { return :members_need_more(sums.minimum) }
  if sums.maximum is some(room) and room < @minimum { return :members_take_less(Int(room)) }
  none
}
