// Divides the total from the top down, one list at a time.

part of apportion

// Each top entry as one claimant.
fn CheckedRequest.top_claimants(self) -> List<Claimant> {
  claim result == as_claimants(@layout.top_entries()) and can_be_met(@total, result)

  list_claimants(@layout.top().of(@figures), proof_only(@layout.top_entries()), proof_only(@total))
}

// Returns the whole answer, given the top entries' units.
fn CheckedRequest.divide_below(take self, take top: List<Int>, method: Method) -> List<Share> {
  spec entries = (old @layout).top_entries()

  proved require top.size == entries.size and top.sum() == @total
  proved require every at in 0..top.size { can_take(entries[at], top[at]) }
  claim units_of(result) == top and are_divided_below(entries, result, method)
  claim are_met_by(old @total, entries, result)

  // Taking the request apart frees the figures before the shares are built.
  CheckedRequest { total, layout, figures } = take self
  shares = nest(divide_rows(top, layout, figures, method), layout)
  proof divided_shares_are_met(total, entries, shares, method)
  shares
}

// Returns each row's units, given those of the top rows.
fn divide_rows(
  take top: List<Int>,
  layout: Layout,
  figures: [Figures],
  method: Method,
) -> List<Int> {
  proved require are_figures_of(figures, layout.rows) and top.size == layout.top_entries().size
  proved require every at in 0..top.size { can_take(layout.rows[at], top[at]) }
  claim result.size == layout.rows.size and layout.divides(result.size, result, method)
  claim result[..layout.top_entries().size] == top

  var units = top
  for row, entry in layout.rows {
    invariant units.size == layout.starts[row]
      and layout.top_entries().size <= units.size
      and layout.divides(row, units, method)
    invariant every at in 0..units.size { can_take(layout.rows[at], units[at]) }

    if entry is :group(_) {
      proof members_can_be_met(entry, units[row])
      proof list_is_met(units[row], members_of(entry), method)
      members = layout.members(row).of(figures)
      claimants = list_claimants(members, proof_only(members_of(entry)), proof_only(units[row]))
      units.append(divide_list(units[row], claimants, method))
    }
  }

  units
}

fn divide_list(total: Int, claimants: [Claimant], method: Method) -> List<Int> {
  proved require can_be_met(total, claimants)
  claim result == one_at_a_time(total, claimants, method)

  allot(total, claimants, method) catch _ { panic("a share within working limits can be divided") }
}

// Each entry of a list as one claimant.
//
// The code needs only the figures, but can't tell from them that they fit in Ints. That follows
// from their being the figures of `entries`, which can meet `total`. So those two are passed for
// the proof alone, and are never worked out.
fn list_claimants(
  list: [Figures],
  entries: ProofOnly<List<Entry>>,
  total: ProofOnly<Int>,
) -> List<Claimant> {
  proved require are_figures_of(list, entries)
    and can_be_met_nested(total, entries)
    and total < 1 << 63
  claim result == as_claimants(entries) and can_be_met(total, result)

  proof figures_fit_claimants(total, entries)
  proof claimants_can_be_met(total, entries)

  // A maximum that's too large for an Int is no limit, since no total reaches it.
  list.map(figures => Claimant {
    weight: Int(figures.weight),
    minimum: Int(figures.minimum),
    maximum: if figures.maximum is some(room) { Int.of(room) } else { none },
  })
}

// Gives the rows' units the shape of the request.
fn nest(units: [Int], layout: Layout) -> List<Share> {
  proved require units.size == layout.rows.size
  claim units_of(result) == units[..layout.top_entries().size]
  claim every method: Method {
    if layout.divides(units.size, units, method) {
      every row in 0..result.size { is_divided(layout.rows[row], result[row], method) }
    }
  }

  var shares = units.map(count => Share { units: count })

  // Going backward, a row's members are always the last of the shares that are left.
  for row in reverse 0..layout.rows.size {
    invariant shares.size == layout.starts[row] and shares.size <= units.size
    invariant every at in 0..shares.size { shares[at].units == units[at] }
    invariant every method: Method {
      if layout.divides(units.size, units, method) {
        every done in row..shares.size { is_divided(layout.rows[done], shares[done], method) }
      }
    }

    members = shares.split_off(layout.members(row).start)
    shares[row].members = members
  }

  shares
}
