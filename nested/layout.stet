// Lays a request's entries out in rows, so that loops can visit them. Groups nest to any depth, so
// a recursion could run out of stack.

part of apportion

// The top entries come first, then the first row's members, then the second row's, and so on. So
// each list is in one piece, and comes after its group.
type Layout {
  rows: List<read Entry>,
  // The members of row i are the rows from starts[i] up to starts[i + 1].
  starts: List<Size>,
}

fn lay_out(entries: [Entry]) -> Layout {
  var rows = List<read Entry>()
  for entry in entries { rows.push(entry) }

  var starts: List<Size> = [rows.size]
  while starts.size <= rows.size {
    members = rows[starts.size - 1].members()
    for member in members { rows.push(member) }
    starts.push(rows.size)
  }

  Layout { rows, starts }
}
