# Notes

## Open questions
- **Are two first units a tie under Huntington-Hill, Adams and Dean?** Those methods divide by 0
  for a claimant who has nothing yet, and SPEC.md doesn't say how two such claims compare. Calling
  them a tie would give a single seat to a party of 1 voter that's listed before a party of a
  million. So the heavier claimant goes first, and only equal weights tie. It shows only when there
  are too few units for everyone to get one.

## Rules that must always hold
1. The shares add up to the total.
2. Nobody gets less than their minimum or more than their maximum.
3. A request is refused only if it's malformed or can't be met, and the reason given is true.
4. Raising the total never shrinks anyone's share, if nothing else changes.
5. The shares are those you'd get by starting everyone at their minimum and handing out units one
   at a time to the strongest claim below its maximum, with ties going to whoever is listed first.
6. Rounding and overflow never pick a winner, however large the numbers are.
7. Nobody gets less than a lighter claimant, unless a minimum or a maximum forces it.
8. Gaining weight never shrinks a claimant's own share, if nothing else changes.
9. Shares that are exactly proportional, whole and within the limits are the ones given.
10. If several reasons for a refusal apply, a negative total is reported first, then the fault of
    the first claimant who has one, and then a total that the limits rule out. Of one claimant's
    faults, a negative weight comes first, then a negative minimum, and then a maximum below the
    minimum.
11. The work has a limit that depends only on the number of claimants.
12. A program that imports the package can rest its own claims on `allot`'s and on the laws, and
    can say `must not panic`.

## Other rules
- A minimum counts toward a share. A claimant who starts with 3 units bids for a fourth.
