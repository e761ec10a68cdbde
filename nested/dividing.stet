// Divides the total from the top down, one list at a time.

part of apportion

// Returns each row's units, given those of the top rows.
fn divide_rows(
  take top: List<Int>,
  layout: Layout,
  figures: [Figures],
  method: Method,
) -> List<Int> {
  proved require are_figures_of(figures, layout.rows) and top.size == layout.top_entries().size
  proved require every at in 0..top.size { can_take(layout.rows[at], top[at]) }
  claim result.size == layout.rows.size and layout.divides(result.size, result, method)
  claim result[..layout.top_entries().size] == top

  var units = top
  for row, entry in layout.rows {
    invariant units.size == layout.starts[row]
      and layout.top_entries().size <= units.size
      and layout.divides(row, units, method)
    invariant every at in 0..units.size { can_take(layout.rows[at], units[at]) }

    if entry is :group(_) {
      proof members_can_be_met(entry, units[row])
      proof list_is_met(units[row], members_of(entry), method)
      members = layout.members(row).of(figures)
      units.append(divide_list(units[row], members, method, proof_only(members_of(entry))))
    }
  }

  units
}

fn divide_list(
  total: Int,
  list: [Figures],
  method: Method,
  entries: ProofOnly<List<Entry>>,
) -> List<Int> {
  proved require are_figures_of(list, entries) and can_be_met_nested(total, entries)
  claim result == list_shares(total, entries, method)

  claimants = list_claimants(proof_only(total), list, entries)
  allot(total, claimants, method) catch _ { panic("a share within working limits can be divided") }
}

// Each entry as one claimant. The figures fit in Ints, since the list can meet `total`.
fn list_claimants(
  total: ProofOnly<Int>,
  list: [Figures],
  entries: ProofOnly<List<Entry>>,
) -> List<Claimant> {
  proved require are_figures_of(list, entries)
    and can_be_met_nested(total, entries)
    and total < 1 << 63
  claim result == as_claimants(entries) and can_be_met(total, result)

  proof figures_fit_claimants(total, entries)
  proof claimants_can_be_met(total, entries)

  // A maximum that's too large for an Int is no limit, since no total reaches it.
  list.map(figures => Claimant {
    weight: Int(figures.weight),
    minimum: Int(figures.minimum),
    maximum: if figures.maximum is some(room) { Int.of(room) } else { none },
  })
}

// Gives the rows' units the shape of the request.
fn nest(units: [Int], layout: Layout) -> List<Share> {
  proved require units.size == layout.rows.size
  claim units_of(result) == units[..layout.top_entries().size]
  claim every method: Method {
    if layout.divides(units.size, units, method) {
      every row in 0..result.size { is_divided(layout.rows[row], result[row], method) }
    }
  }

  var shares = units.map(count => Share { units: count })

  // Going backward, a row's members are always the last of the shares that are left.
  for row in reverse 0..layout.rows.size {
    invariant shares.size == layout.starts[row] and shares.size <= units.size
    invariant every at in 0..shares.size { shares[at].units == units[at] }
    invariant every method: Method {
      if layout.divides(units.size, units, method) {
        every done in row..shares.size { is_divided(layout.rows[done], shares[done], method) }
      }
    }

    members = shares.split_off(layout.members(row).start)
    shares[row].members = members
  }

  shares
}
