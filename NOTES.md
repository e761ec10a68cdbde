# Notes

## Open questions
- **Does an entry under the threshold keep its minimum?** The ticket says that it wins no units, and
  rules 2 and 13 say that nobody gets less than their minimum. For now those rules win: it gets
  exactly its minimum, or for a group its working minimum. The other choices are to give it 0, or to
  refuse the request.
- **What if those who reach the threshold can't take the total?** Their maximums may be too low, or
  nobody may reach it. For now the request is refused, with a reason that names the threshold. The
  other choice is to give the spare units to those under it.

The owner has decided two earlier questions:
- **First units.** Of two first units that divide by 0, the heavier wins, and only equal weights
  tie.
- **Weights of 0.** Units that only weights of 0 have room for go in list order.

## Rules that must always hold
These are about one list of claimants. With groups, 5, 7 and 9 hold only within each list, where a
group counts as one claimant with its working limits, and 16 takes the place of 10.

1. The shares add up to the total.
2. Nobody gets less than their minimum or more than their maximum.
3. A request is refused only if it's malformed or can't be met, and the reason given is true.
4. Raising the total never shrinks anyone's share, if nothing else changes.
5. The shares are those you'd get by starting everyone at their minimum and handing out units one
   at a time to the strongest claim below its maximum, with ties going to whoever is listed first.
6. Rounding and overflow never pick a winner, however large the numbers are.
7. Nobody gets less than a lighter claimant, unless a minimum or a maximum forces it.
8. Gaining weight never shrinks a claimant's own share, if nothing else changes.
9. Shares that are exactly proportional, whole and within the limits are the ones given.
10. If several reasons for a refusal apply, a negative total is reported first, then the fault of
    the first claimant who has one, and then a total that the limits rule out. Of one claimant's
    faults, a negative weight comes first, then a negative minimum, and then a maximum below the
    minimum.
11. The work has a limit that depends only on the number of claimants.
12. A program that imports the package can rest its own claims on the package's and on the laws, and
    can say `must not panic`.

With groups, nested to any depth:

13. The top shares add up to the total, each group's share is the sum of its members', and every
    claimant and group stays within its own limits.
14. Each list is divided by rule 5, using working limits. A group's working minimum is the larger of
    its own and the sum of its members'. Its working maximum is the smaller of its own and the sum
    of its members', and that sum is no limit if any member has none. So an empty group takes
    nothing. A group weighs its own weight or, if it pools, the sum of its members' weights.
15. A request is refused only if it's malformed or no shares could meet it, and the reason given is
    true. A pooled weight above 2^63 - 1 counts as malformed.
16. A negative total is reported first. Next is the first entry, taking a group before its members,
    whose own numbers have one of rule 10's faults. Next is the first group, taking members before
    their group, whose pooled weight is too large, or else whose members need more than its maximum,
    or else can take less than its minimum. Last is a total that the top working limits rule out.
17. Raising the total never shrinks the share of any claimant or group, if nothing else changes.
18. A request with no groups gets the shares that `allot` gives.
19. The time doesn't grow with the total, and stays near `allot`'s for as many entries, however
    they're nested.

With a threshold, with or without groups, 5 and 9 hold among the top entries that reach it, for the
units that the others' minimums leave. In 3 and 15, shares only meet a request if they keep to 21.

20. A top entry is under the threshold just if its weight is less than that fraction of the sum of
    all the top entries' weights. That's judged once, and rounding and overflow never decide it. A
    group is judged by its own or pooled weight, and its members aren't judged.
21. An entry under the threshold keeps its place in the answer, and wins no units: it gets just its
    working minimum, by every method.
22. A threshold of 0 gives the same shares as no threshold.
23. A threshold is malformed if its denominator is below 1, or its numerator is below 0 or above its
    denominator. That's reported after a negative total, and before the rest of 10's or 16's
    reasons, which also cover entries under the threshold. Last of all is a total that only the
    threshold leaves no room for.
24. A threshold adds little to the time.

## Other rules
- A minimum counts toward a share. A claimant who starts with 3 units bids for a fourth.
