// Divides the largest total among many entries, nested in different ways, against a limit on CPU
// time. Work that grew with the depth for each entry would be far over the limit.

import apportion { Entry, Share }
import tasks
import /tests/entries { one, pool }
import ./support/limit { entry_count, limits }

const total = Int.max_value()

// Each list but the last is a pool that holds the next, and then `width - 1` claimants.
fn ladder(width: Int, take innermost: Entry) -> List<Entry> {
  var entries: List<Entry> = [innermost]
  for _ in 0..entry_count / width {
    entries = [pool(entries)]
    for weight in 1..width { entries.push(one(weight)) }
  }

  entries
}

// Pools neighbors, and then those pools, until there's just one list of at most `width`.
fn tree(width: Int) -> List<Entry> {
  var entries = List.filled_by(entry_count - entry_count / width, at => one(at + 1))
  while entries.size > width {
    entries = entries.chunks(width).map(chunk => pool(copy chunk))
  }

  entries
}

fn check_divided(name: Str, entries: [Entry]) {
  started = Clock.monotonic()
  shares =
    tasks.isolated(limits: limits, () => apportion.allot_nested(total, entries, :huntington_hill))
  Console.print("{name}: {Clock.monotonic() - started}")

  var unchecked: List<(Int, [Share])> = [(total, shares)], seen = 0
  while unchecked.pop() is some((units, list)) {
    if list.sum(share => share.units) != units { panic("a list's shares don't add up") }
    seen += list.size
    for share in list {
      if not share.members.is_empty() { unchecked.push((share.units, share.members)) }
    }
  }

  if seen < entry_count - 2 { panic("some entries have no share") }
}

fn check_deep_refusal() {
  entries = ladder(1, one(-1))
  _ = tasks.isolated(
    limits: limits,
    () => apportion.allot_nested(total, entries, :dhondt),
  ) catch apportion.NestedRefusal(refusal) {
    if refusal is :faulty_entry(place, :negative_weight) and place.size == entry_count + 1 {
      return
    }

    panic("the refusal should name the innermost entry")
  }

  panic("a negative weight should be refused")
}

fn main() {
  check_divided("one list", List.filled_by(entry_count, at => one(at + 1)))
  check_divided("pools of 500", tree(500))
  check_divided("pools of 2", tree(2))
  check_divided("a chain", ladder(1, one(1)))
  check_divided("a ladder", ladder(2, one(1)))
  check_deep_refusal()
}
