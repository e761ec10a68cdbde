// Works out how strong a claim is, and compares two claims exactly.

part of apportion

type Count = Int where it >= 0

// A fraction, which is infinite if its denominator is 0. Only priorities from the same method can
// be compared, since some methods halve or square theirs to keep both parts whole.
type Priority { numerator: wide.Factor, denominator: wide.Factor }
  claim is_fraction(@numerator, @denominator)

// The strength of a claim to one more unit.
fn Method.priority(self, weight: Count, held: Count) -> Priority {
  claim result.numerator == numerator_of(self, weight, held)
  claim result.denominator == denominator_of(self, weight, held)

  // Without this, a first unit could have the priority 0 / 0.
  if weight == 0 { return Priority { numerator: 0, denominator: 1 } }

  w = i128(weight)
  n = i128(held)
  match self {
    :dhondt => Priority { numerator: w, denominator: n + 1 }
    :sainte_lague => Priority { numerator: w, denominator: 2 * n + 1 }
    :huntington_hill => Priority { numerator: w * w, denominator: n * (n + 1) }
    :dean => Priority { numerator: w * (2 * n + 1), denominator: n * (n + 1) }
    :adams => Priority { numerator: w, denominator: n }
  }
}

type Comparison = weaker | tied | stronger

fn Priority.compare(self, other: Priority) -> Comparison {
  claim (result == :stronger)
    == exceeds(@numerator, @denominator, other.numerator, other.denominator)
  claim (result == :weaker) == exceeds(other.numerator, other.denominator, @numerator, @denominator)

  if @denominator == 0 and other.denominator == 0 { return comparison(@numerator, other.numerator) }

  comparison(
    wide.product(@numerator, other.denominator),
    wide.product(other.numerator, @denominator),
  )
}

fn comparison<T: Ordered>(ours: T, theirs: T) -> Comparison {
  if ours < theirs { :weaker } else if theirs < ours { :stronger } else { :tied }
}

// Comparing two priorities gives the answer that exact arithmetic does.
pub proof fn priorities_are_exact(method: Method, w: Count, n: Count, v: Count, m: Count) {
  claim (method.priority(w, n).compare(method.priority(v, m)) == :stronger)
    == is_stronger(method, w, n, v, m)

  fractions_compare_strengths(method, w, n, v, m)
}
