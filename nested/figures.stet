// Works out what each entry weighs, and its working limits.

part of apportion

// An entry's weight and working limits, or the sums of those for a list. They're exact, and so may
// be too large for an Int. A maximum of none is no limit.
type Figures { weight: i128, minimum: i128, maximum: i128? }

// Returns each row's figures.
fn measure(layout: Layout) -> List<Figures> {
  claim are_figures_of(result, layout.rows)

  var figures = List.filled(layout.rows.size, Figures { weight: 0, minimum: 0, maximum: 0 })

  // Members come after their group, so they're measured before it.
  for row in reverse 0..layout.rows.size {
    invariant every done in row..figures.size { figures[done].are_of(layout.rows[done]) }

    members = layout.members(row).of(figures)
    proof figures_can_add_up(members, members_of(layout.rows[row]))
    sums = add_up(members)
    figures[row] = layout.rows[row].figures(sums)
  }

  figures
}

fn add_up(list: [Figures]) -> Figures {
  proved require can_add_up(list)
  claim every entries: List<Entry> {
    if are_figures_of(list, entries) { result.are_sums_of(entries) }
  }

  var sums = Figures { weight: 0, minimum: 0, maximum: 0 }
  for at, figures in list {
    invariant sums.magnitude() <= list[..at].sum(seen => seen.magnitude())

    // Without this the proof only just passes here, and fails in an importer.
    invariant every entries: List<Entry> {
      if are_figures_of(list, entries) { sums.are_sums_of(entries[..at]) }
    }

    sums.weight += figures.weight
    sums.minimum += figures.minimum
    sums.maximum = if sums.maximum is some(room) and figures.maximum is some(more) {
      room + more
    } else {
      none
    }
  }

  sums
}

// `sums` is what this entry's members add up to.
fn Entry.figures(self, sums: Figures) -> Figures {
  claim if sums.are_sums_of(members_of(self)) { result.are_of(self) }

  match self {
    :claimant(Claimant { weight, minimum, maximum }) => Figures { weight, minimum, maximum }
    :group(group) => Figures {
      weight: if group.weight is :own(weight) { weight } else { sums.weight },
      minimum: max(group.minimum, sums.minimum),
      maximum: if group.maximum is some(most) {
        min(most, sums.maximum else most)
      } else {
        sums.maximum
      },
    }
  }
}
