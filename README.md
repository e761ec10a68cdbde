# apportion

This Stet package divides a whole number of units among weighted claimants by a divisor method, such
as D'Hondt or Sainte-Laguë. An election tool can allot seats to parties with it, and a scheduler can
divide machines among teams. Any claimant may have a minimum and a maximum. The shares always add up
to the total, and a request that can't be met is refused with the reason.

## Which function to call

Call `allot` unless you have groups or a threshold. A *group*, such as an alliance or a department,
wins a share that its members then divide. A *threshold* leaves out whoever has less than some
fraction of the weight, such as 5% of the votes.

| Your request has | Call |
|-|-|
| One list of claimants | `allot(total, claimants, method)` |
| Groups | `allot_nested(total, entries, method)` |
| One list and a threshold | `allot_with_threshold(total, claimants, method, threshold)` |
| Groups and a threshold | `allot_nested_with_threshold(total, entries, method, threshold)` |

## A first program

Make a project, and add this package to it:

```sh
stet new cluster tool empty
cd cluster
stet add PATH/TO/THIS/FOLDER local/apportion
```

This program divides 100 machines among three teams. Save it as src/main.stet, and run it with
`stet run`.

```stet
import local/apportion { Claimant }

fn main() {
  teams = [
    Claimant { weight: 5, maximum: 40 },
    Claimant { weight: 1, minimum: 10 },
    Claimant { weight: 3 },
  ]

  shares = apportion.allot(100, teams, :sainte_lague) catch refusal {
    Console.print("refused: {refusal}")
    return
  }

  Console.print("{shares}")
}
```

It prints:

```text
[40, 15, 45]
```

The first team stops at its maximum of 40, and the other two divide the rest by their weights. To
see an election under each method, run `stet run demo/main.stet` in this package's folder.

## How units are shared

`allot(total, claimants, method)` returns one share for each claimant, in order. The shares are
those you'd get by starting everyone at their minimum, and giving each further unit to the strongest
claim that's below its maximum. A claim's strength is its weight over the method's divisor, and a
tie goes to whoever is listed first. This page calls that the *one-at-a-time answer*.

| Method | Also called | Divisor, with n units held |
|-|-|-|
| `:dhondt` | Jefferson | n + 1 |
| `:sainte_lague` | Webster | n + 1/2 |
| `:huntington_hill` | equal proportions | √(n(n + 1)) |
| `:dean` | harmonic mean | n(n + 1) / (n + 1/2) |
| `:adams` | smallest divisors | n |

- **A divisor of 0** beats any other, and of two such claims the heavier wins. So under the last
  three methods, if there aren't enough units for one each, the heaviest claimants get them.
- **A weight of 0** is the weakest claim. It gets its minimum, and then only units that nobody with
  weight has room for, which go in list order. To bar it from those, set its maximum to its minimum.
- **Numbers** may be anything from 0 to the largest Int, 2^63 - 1. Their sums needn't fit in an Int.
- **Large totals** skip the unit-by-unit work. For n claimants, the time grows as n log n whatever
  the total. A million claimants and the largest total took 1 to 3 seconds and 80 MB.

A request that can't be met fails with a `Refusal`, which you can print or match. If several reasons
apply, a negative total is given first, then the fault of the first claimant who has one, and then a
total that the limits rule out. Of one claimant's faults, the weight comes first, then the minimum,
and then the maximum.

| Refusal | Why |
|-|-|
| `:negative_total` | The total is below 0. |
| `:negative_weight(index)`, `:negative_minimum(index)` | That claimant has a number below 0. |
| `:maximum_below_minimum(index)` | No share would fit that claimant's limits. |
| `:total_below_minimums(sum)` | The minimums add up to more than the total. |
| `:no_claimants` | There are units, and nobody to give them to. |
| `:total_above_maximums(sum)` | Everyone has a maximum, and they add up to less than the total. |

## Groups

`allot_nested(total, entries, method)` divides among groups, and then within them. An entry is a
claimant or a group, and a group's members are entries too, to any depth.

```stet
import local/apportion { Claimant, Entry, Group }

fn claimant(weight: Int, maximum: Int? = none) -> Entry { :claimant(Claimant { weight, maximum }) }

fn main() {
  // An alliance pools its parties' votes. Standing alone, they'd win 2, 1 and 0 seats.
  alliance = Group { weight: :pooled, members: [claimant(2400), claimant(1500), claimant(900)] }
  seats = apportion.allot_nested(8, [claimant(5200), :group(alliance)], :dhondt)
  Console.print("{seats[1].units} {seats[1].members.map(party => party.units)}")

  // A department has its own weight. This one's teams can take only 30, so the other gets the rest.
  small_teams: List<Entry> = [claimant(1, maximum: 10), claimant(1, maximum: 20)]
  departments: List<Entry> = [
    :group(Group { weight: :own(3), members: small_teams }),
    :group(Group { weight: :own(1), members: [claimant(2), claimant(1)], maximum: 80 }),
  ]

  machines = apportion.allot_nested(100, departments, :sainte_lague) catch refusal {
    Console.print("refused: {refusal}")
    return
  }

  for share in machines { Console.print("{share.units} {share.members.map(team => team.units)}") }
}
```

It prints:

```text
4 [2, 1, 1]
30 [10, 20]
70 [47, 23]
```

The answer has the request's shape. An entry's *place* is its index, from 0, in each list from the
top down, and the entry at place 1, 0 gets `shares[1].members[0].units`.

The total is divided among the top entries as `allot` would, with each group as one claimant. Each
group's share is then divided among its members in the same way.

- **A group's weight** is `:own(weight)`, or `:pooled` for the sum of its members' weights.
- **Its working minimum** is the larger of its own minimum and the sum of its members' working
  minimums. A claimant's working limits are its own.
- **Its working maximum** is the smaller of its own maximum and the sum of its members' working
  maximums, and that sum is no limit if any member has none. Dividing uses the working limits, so
  what a group can't take goes to others, and an empty group takes nothing.
- **The time** is at most about what `allot` takes for as many claimants and a large total. A million
  entries took up to 3 seconds and 210 MB, in one list, in pairs or in a chain a million deep.
- **Any depth** is safe here, but `==` on entries or shares recurses, and can run out of stack.

A request that can't be met fails with a `NestedRefusal`, which you can print or match. It's the
first of these that applies:

1. `:negative_total`.
2. `:faulty_entry(place, fault)` for the first entry, taking a group before its members, with a
   `:negative_weight`, a `:negative_minimum` or a `:maximum_below_minimum`, in that order.
3. `:faulty_entry(place, fault)` for the first group, taking members before their group, with one of
   these, in this order:
   - `:pooled_weight_too_large`: its pooled weight is above 2^63 - 1.
   - `:members_need_more(sum)`: its members' working minimums add up to more than its own maximum.
   - `:members_take_less(sum)`: their working maximums add up to less than its own minimum.
4. `:total_below_minimums(sum)`, `:no_claimants` or `:total_above_maximums(sum)`, as for `allot`,
   using the top entries' working limits.

### What holds only within one list

These rules compare the entries of one list, by their weights and working limits, for the share that
the list was given. They don't compare claimants in different lists.

- **Units go one at a time to the strongest claim, and ties go to whoever is listed first.** Each
  list does that separately, which is why an alliance can win a seat that its parties wouldn't.
- **Nobody gets less than a lighter claimant, and exact proportions are kept.** Of 10 units, a
  claimant of weight 1 who is alone in a group of weight 9 gets 9. One of weight 9 who is alone in a
  group of weight 1 gets 1.
- **A weight of 0 comes last.** It takes what its group's other members have no room for, even while
  a claimant with weight in another list has room.
- **First units come before second ones.** Under Adams, 3 seats for a party of 9 and an alliance of
  1 and 1 give the party two, and one of the allies none.

## Thresholds

`allot_with_threshold` and `allot_nested_with_threshold` take a `Threshold` as a fourth argument,
and leave out whoever falls short of it.

```stet
import local/apportion { Claimant, Entry, Group, Threshold }

fn party(votes: Int) -> Entry { :claimant(Claimant { weight: votes }) }

fn main() {
  five_percent = Threshold { numerator: 5, denominator: 100 }

  // Of 10,000 votes, 500 is just enough. With no threshold, the last party would win a seat too.
  parties = [4800, 3100, 1200, 500, 400].map(votes => Claimant { weight: votes })
  seats = apportion.allot_with_threshold(30, parties, :dhondt, five_percent) catch refusal {
    Console.print("refused: {refusal}")
    return
  }

  Console.print("{seats}")

  // A party with 4% is out, but two with 3% each get in as an alliance.
  alliance = Group { weight: :pooled, members: [party(3), party(3)] }
  entries: List<Entry> = [party(90), party(4), :group(alliance)]
  shares = apportion.allot_nested_with_threshold(50, entries, :sainte_lague, five_percent)
  Console.print("{shares.map(share => share.units)}")
}
```

It prints:

```text
[16, 10, 3, 1, 0]
[47, 0, 3]
```

- **An entry of the top list is under the threshold** if its weight is less than that fraction of
  the sum of all the top weights. Exactly reaching it is enough. It's judged once, in exact
  arithmetic, and not again after some are left out. If every weight is 0, nobody is under it.
- **It wins no units,** by any method, and keeps its place in the answer. **It still gets its
  minimum,** or for a group its working minimum, so leave that at 0 to shut it out entirely.
- **The others divide the rest** as they would with no threshold. So the one-at-a-time answer, exact
  proportions and first units apply among them.
- **A group is judged as one entry,** by its own or pooled weight. Its members aren't judged.
- **The time** is usually about the same. For a million entries, a threshold added about 0.05
  seconds with a small total, and about a tenth with a large one. With huge random weights and the
  largest total, it added about half.

These functions fail with a `Refusal` or a `NestedRefusal`, as the plain ones do, or else with a
`ThresholdRefusal`. One `catch` can print either type. To match a case, name its type, as in
`ThresholdRefusal.malformed_threshold`. The reason is the first of these that applies:

1. `:negative_total`.
2. `:malformed_threshold`: the denominator is below 1, or the numerator is below 0 or above the
   denominator.
3. Whatever reason the request would get with no threshold, even for an entry that's under it.
4. `:threshold_leaves_too_little_room(sum)`: those who reach the threshold can't take the rest of
   the total, or nobody reaches it. The sum is the largest total that could be met.

## Results that you might not expect

These examples are by D'Hondt with a threshold of 5%, unless they say otherwise.

- **Votes listed as one line of "others" count as one party, and can win seats.** If parties have
  600, 292 and 48 votes and the others have 60, the others win one of 20 seats. Give that line a
  maximum of 0, which keeps its votes in the sum and gives it no seats. If you leave the line out,
  the party with 48 gets in.
- **An entry that can take nothing still counts toward the threshold's sum.** Of 20 seats for 90 and
  5, the smaller party wins one. Add an empty group of weight 10, and it wins none.
- **Pooling can cost allies a seat,** under Sainte-Laguë as well as Adams. By Sainte-Laguë, with or
  without the threshold, 10 seats for 88, 6 and 6 give the small parties one each. If they pool,
  they win one between them.
- **Pooling can seat a party with no votes,** since it takes what its allies have no room for.
- **With a threshold, the sum in `:total_above_maximums` may still be more than can be met.** For 96
  with a maximum of 5, and 4 with a maximum of 3, that sum is 8. But the threshold leaves room for
  only 5, so a request for 8 is refused too.

## What's proved

These rules are proved for every request and every method. A rule about shares applies when the
request is met, and one that compares two requests applies when both are. That matters most with a
threshold, since adding one can turn a request that was met into one that's refused. So can gaining
weight, since it may push out the only rival with room.

**For all four functions:**

- The top shares add up to the total, each group's share is the sum of its members', and every
  claimant and group is within its own limits.
- Each list gets exactly the one-at-a-time answer for its entries' weights and working limits,
  leaving out any that are under a threshold. That covers the shortcut for large totals. In that
  answer, a claim's strength is its weight over the divisor in the table above, with the two rules
  for 0. Claims are compared in exact arithmetic, and ties go to whoever is listed first.
- Raising the total never shrinks the share of any claimant or group, if nothing else changes.
- A request is refused only if it has a negative number, too large a pooled weight or a malformed
  threshold, or if no shares could meet it. With a threshold, shares only meet it if they give those
  under the threshold just their working minimums.
- The reason for a refusal is true, with its place and its sum, and is the first that applies in the
  order given above.
- The function always ends, and never overflows, panics or runs out of stack, as long as memory
  lasts.

**For `allot_with_threshold` and `allot_nested_with_threshold`:**

- Who is under the threshold is decided in exact arithmetic, against the sum of all the top weights.
- An entry that's under it gets just its working minimum, which is 0 unless it or a member has a
  minimum.
- With a threshold of 0, a request is met just when it would be with none, and gets the same shares.

**For `allot` and `allot_with_threshold`:**

- Nobody gets less than a rival who is lighter, or who is equal and listed later, unless they're at
  their maximum or the rival has only its minimum.
- Gaining weight never shrinks a claimant's own share, if nothing else changes.
- If exactly proportional shares are whole numbers and within the limits, they're the ones given.
  With a threshold, those are the shares of the claimants who reach it, in what the others' minimums
  leave.

**For `allot` alone:**

- A weight of 0 gets nothing past its minimum while anyone with weight has room.
- Under Huntington-Hill, Dean and Adams, nobody gets a second unit, unless their minimum calls for
  it, while a claimant with weight and room has none.
- Whatever the total, weights and limits, the shortcut's search takes at most 126 passes, and what's
  left is handed out among n claimants in at most 2n rounds. What a pass or a round costs is only
  tested.

**For `allot_nested` alone:**

- A request with no groups is met just when `allot` meets it, and gets the same shares.

**For `allot_with_threshold` alone:**

- Nobody who reaches the threshold gets less than they would without it.

The rules are stated on the four functions, and as laws in laws.stet, nested/laws.stet and
threshold/laws.stet. The rules.stet beside each of those defines their terms. The law about divisors
is in proofs/divisors.stet, with its own copy of the table, and the limits on passes and rounds are
invariants of the loops in head_start.stet and handing_out.stet.

The proofs assume the claims of Stet's standard library, such as its heap's. None of these rules is
left to a check at run time.

Your own program can rely on them. It can use the four functions' claims and the laws in its own
proofs, as the programs in tests/relying/, tests/relying_nested/ and tests/relying_threshold/ do.
It can also call any of them under `must not panic`, as the one in tests/relying_all/ does.

## What's only tested

- The divisors in the table are the textbook ones. The tests compare the package with textbook
  examples, and with a slow model that works out the divisors separately.
- The time grows as n log n, and not as n². test/large.stet divides huge totals among 200,000
  random, equal or weightless claimants, against a limit on CPU time. The figures for a million
  were measured by hand.
- The time doesn't grow with the depth of nesting. test/large_nested.stet holds 200,000 entries to
  the same limit, in five shapes from one list to a chain.
- A threshold adds little to the time. test/large_threshold.stet holds 200,000 claimants to the same
  limit, which only rules out a large cost. The figure for a million was measured by hand.
- Gaining weight never shrinks a claimant's own share in a request with groups, with or without a
  threshold.
- Each refusal prints the right message.
- The proofs also go through in a program that imports the package, where Stet searches for them
  again. test/importer.sh tries that for `allot` and its laws, test/importer_all.sh for a program
  that calls all four functions, and slow/importer.sh for the laws about groups and thresholds. Each
  program gets a new project, an empty cache and an ordinary search, as a new user's would. The
  scripts also check that this page's three programs print what it shows.

## Working on the package

Before you commit a change, run `stet prove --thorough` and `stet test --thorough --scripts`. Those
don't run slow/importer.sh, so run it by hand after you change the code, a rule, a proof or an
example on this page. Even rewording a definition can lose a proof that only just passed. If an
importer misses one, add a step that gives the reason, since importers don't get proofs/found/.

NOTES.md lists the rules that a change must keep.
