import /tests/entries { chain, group, one, pool }

test "the top entries come first, and then each row's members in turn" {
  inner = pool([one(4)])
  entries: List<Entry> = [pool([inner, one(3)]), one(1), group(9, []), group(2, [one(5)])]
  layout = lay_out(entries)
  expect layout.rows.map(row => copy row) == entries + [inner, one(3), one(5), one(4)]
  expect layout.starts == [4, 6, 6, 6, 7, 8, 8, 8, 8]
}

test "a span picks one list's items out of a column" {
  entries: List<Entry> = [pool([one(2), one(3)]), one(1), pool([one(4)])]
  layout = lay_out(entries)
  weights = [5, 1, 4, 2, 3, 4]
  expect layout.top().of(weights) == [5, 1, 4]
  expect layout.members(0).of(weights) == [2, 3]
  expect layout.members(1).of(weights).is_empty()
  expect layout.members(2).of(weights) == [4]
}

test "no entries make no rows" {
  layout = lay_out([])
  expect layout.rows.is_empty() and layout.starts == [0]
}

test "a request can be deeper than the stack" {
  entries = chain(200_000, one(1))
  expect lay_out(entries).rows.size == 200_001
}
