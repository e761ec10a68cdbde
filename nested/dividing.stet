// Divides the total from the top down, one list at a time.

part of apportion

// Returns each row's units.
fn divide_rows(total: Int, layout: Layout, figures: [Figures], method: Method) -> List<Int> {
  var units = divide_list(total, figures[..layout.starts[0]], method)
  for row, entry in layout.rows {
    if entry is :group(_) {
      members = figures[layout.starts[row]..layout.starts[row + 1]]
      units.append(divide_list(units[row], members, method))
    }
  }

  units
}

fn divide_list(total: Int, list: [Figures], method: Method) -> List<Int> {
  // A maximum that's too large for an Int is no limit, since no total reaches it.
  claimants = list.map(figures => Claimant {
    weight: Int(figures.weight),
    minimum: Int(figures.minimum),
    maximum: if figures.maximum is some(room) { Int.of(room) } else { none },
  })

  allot(total, claimants, method) catch _ { panic("a share within working limits can be divided") }
}

// Gives the rows' units the shape of the request.
fn nest(units: [Int], layout: Layout) -> List<Share> {
  var shares = units.map(count => Share { units: count })

  // Going backward, a row's members are always the last of the shares that are left.
  for row in reverse 0..layout.rows.size {
    members = shares.split_off(layout.starts[row])
    shares[row].members = members
  }

  shares
}
