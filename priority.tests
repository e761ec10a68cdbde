// Each claim is a weight and the number of units held.
fn compare_claims(method: Method, ours: (Count, Count), theirs: (Count, Count)) -> Comparison {
  method.priority(ours.0, ours.1).compare(method.priority(theirs.0, theirs.1))
}

// Each method's divisors are pinned by a tie, and by the weights on either side of it.
test "claims tie exactly where the divisors say" {
  (method, weight, held, theirs) = each(
    (Method.dhondt, 30, 2, (10, 0)),           // 30 / 3 = 10 / 1
    (Method.sainte_lague, 50, 2, (10, 0)),     // 50 / 2.5 = 10 / 0.5
    (Method.huntington_hill, 60, 8, (10, 1)),  // 60 / √72 = 10 / √2
    (Method.dean, 18, 2, (10, 1)),             // 18 / (12/5) = 10 / (4/3)
    (Method.adams, 30, 3, (10, 1)),            // 30 / 3 = 10 / 1
  )

  expect compare_claims(method, (weight - 1, held), theirs) == :weaker
  expect compare_claims(method, (weight, held), theirs) == :tied
  expect compare_claims(method, (weight + 1, held), theirs) == :stronger
}

test "one part in 2^63 decides between two claims" {
  method = each(Method.all)
  most = Int.max_value()
  expect compare_claims(method, (most, most), (most - 1, most)) == :stronger
  expect compare_claims(method, (most, most), (most, most - 1)) == :weaker
  expect compare_claims(method, (most, most), (most, most)) == :tied
}

test "a divisor of 0 beats any other, and the heavier of two wins" {
  method = each(Method.huntington_hill, Method.dean, Method.adams)
  expect compare_claims(method, (1, 0), (Int.max_value(), 1)) == :stronger
  expect compare_claims(method, (1, 0), (2, 0)) == :weaker
  expect compare_claims(method, (2, 0), (2, 0)) == :tied
}

test "a weight of 0 is weaker than any other, whatever is held" {
  method = each(Method.all)
  held = each(0, 1, 7)
  expect compare_claims(method, (0, held), (1, Int.max_value())) == :weaker
  expect compare_claims(method, (0, held), (1, 0)) == :weaker
  expect compare_claims(method, (0, held), (0, 3)) == :tied
}
