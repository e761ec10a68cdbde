# apportion

A Stet package that divides a whole number of units, such as seats or machines, among weighted
claimants by a divisor method. Any claimant may have a minimum and a maximum.

Add it to your project with `stet add PATH/TO/THIS/FOLDER local/apportion`, and then:

```stet
import local/apportion { Claimant }

fn main() {
  teams = [
    Claimant { weight: 5, maximum: 40 },
    Claimant { weight: 1, minimum: 10 },
    Claimant { weight: 3 },
  ]

  shares = apportion.allot(100, teams, :sainte_lague) catch refusal {
    Console.print("refused: {refusal}")
    return
  }

  Console.print("{shares}")  // [40, 15, 45]
}
```

demo/main.stet also runs an election under each method.

## How units are shared

`allot(total, claimants, method)` returns one share for each claimant, in order. The shares are
those you'd get by starting everyone at their minimum, and giving each further unit to the strongest
claim that's below its maximum. A claim's strength is its weight over the method's divisor, and a
tie goes to whoever is listed first.

| Method | Also called | Divisor, with n units held |
|-|-|-|
| `:dhondt` | Jefferson | n + 1 |
| `:sainte_lague` | Webster | n + 1/2 |
| `:huntington_hill` | equal proportions | √(n(n + 1)) |
| `:dean` | harmonic mean | n(n + 1) / (n + 1/2) |
| `:adams` | smallest divisors | n |

- **A divisor of 0** beats any other, and of two such claims the heavier wins. So under the last
  three methods, if there aren't enough units for one each, the heaviest claimants get them.
- **A weight of 0** is the weakest claim. It gets its minimum, and then only units that nobody with
  weight has room for, which go in list order. To bar it from those, set its maximum to its minimum.
- **Numbers** may be anything from 0 to the largest Int, 2^63 - 1. Their sums needn't fit in an Int.
- **Large totals** skip the unit-by-unit work. For n claimants, the time grows as n log n whatever
  the total. A million claimants and the largest total took 1 to 3 seconds and 80 MB.

A request that can't be met fails with a `Refusal`, which you can print or match:

| Refusal | Why |
|-|-|
| `:negative_total` | The total is below 0. |
| `:negative_weight(index)`, `:negative_minimum(index)` | That claimant has a number below 0. |
| `:maximum_below_minimum(index)` | No share would fit that claimant's limits. |
| `:total_below_minimums(sum)` | The minimums add up to more than the total. |
| `:total_above_maximums(sum)` | Everyone has a maximum, and they add up to less than the total. |
| `:no_claimants` | There are units, and nobody to give them to. |

## What's proved

These hold for every request and every method. The claims are on `allot`, in laws.stet and in
divisors.stet, and rules.stet defines their terms.

- The shares add up to the total, and each is within its claimant's limits.
- They're exactly the one-at-a-time answer, with claims compared in exact arithmetic and ties going
  to whoever is listed first. That covers the shortcut for large totals.
- A claim's strength is its weight over the divisor in the table above, with the two rules for 0.
- Raising the total never shrinks anyone's share, if nothing else changes.
- Nobody gets less than a lighter claimant, or an equal one who is listed later, unless the one is
  at their maximum or the other at their minimum.
- A weight of 0 gets nothing past its minimum while anyone with weight has room.
- Gaining weight never shrinks a claimant's own share, if nothing else changes.
- If exactly proportional shares are whole numbers and within the limits, they're the ones given.
- Under Huntington-Hill, Dean and Adams, nobody gets a second unit, unless their minimum calls for
  it, while a claimant with weight and room has none.
- A request is refused only if it has a negative number or no shares could meet it, and the reason
  given is true.
- If several reasons are true, a negative total is given first, then the fault of the first claimant
  who has one, and then a total that the limits rule out. Of one claimant's faults, the weight comes
  first, then the minimum, and then the maximum.
- `allot` always ends, and never overflows or panics, as long as memory lasts.
- Whatever the total, weights and limits, the shortcut's search takes at most 126 passes, and what's
  left is handed out among n claimants in at most 2n rounds. These are invariants of the loops in
  head_start.stet and handing_out.stet. What a pass or a round costs is only tested.

The proofs assume the claims of Stet's standard library, such as its heap's. None of these rules is
left to a check at run time.

Your own program can rely on them. It can call `allot` under `must not panic`, and use `allot`'s
claims and the laws in its own proofs, as tests/relying/main.stet does.

## What's only tested

- That the divisors in the table are the textbook ones. The tests compare the package with textbook
  examples, and with a slow model that works out the divisors separately.
- That the time grows as n log n, and not as n². test/large.stet divides huge totals among 200,000
  random, equal or weightless claimants, against a limit on CPU time. The figures for a million
  were measured by hand.
- The wording of the messages.
- That the proofs also go through in a program that imports the package, where Stet searches for
  them again. test/importer.sh tries two such programs.
