# Notes

## Rules that must always hold
These cover all four functions. README.md defines working limits, and lists the reasons for a
refusal. A rule that compares two requests applies when both are met.

1. The top shares add up to the total, each group's share is the sum of its members', and every
   claimant and group stays within its own limits.
2. A request is refused only if it's malformed, or no shares could meet it while keeping rules 1
   and 9. The reason given is true. A pooled weight above 2^63 - 1 counts as malformed.
3. If several reasons for a refusal apply, the first of these is given:
   - a negative total
   - a malformed threshold
   - the first entry, taking a group before its members, that has a negative weight, or else a
     negative minimum, or else a maximum below its minimum
   - the first group, taking members before their group, whose pooled weight is too large, or else
     whose members need more than its maximum, or else can take less than its minimum
   - a total that the top working limits rule out
   - a total that only the threshold leaves no room for
4. Raising the total never shrinks the share of any claimant or group, if nothing else changes.
5. Gaining weight never shrinks a claimant's own share, if nothing else changes.
6. Each list gets the shares you'd get by starting every entry at its working minimum and handing
   out units one at a time to the strongest claim below its working maximum, with ties going to
   whoever is listed first. Entries under a threshold make no claim.
7. Within a list, nobody gets less than a lighter entry, unless a working limit forces it. Shares
   that are exactly proportional, whole and within the working limits are the ones given. With a
   threshold, those are the shares of the entries that reach it, in what the others' minimums leave.
8. Rounding and overflow never pick a winner, or decide who is under a threshold, however large the
   numbers are.
9. A top entry is under the threshold just if its weight is less than that fraction of the sum of
   all the top weights. It keeps its place in the answer and its working minimum, and gets no more.
   So if those who reach the threshold can't take the rest of the total, or nobody reaches it, the
   request is refused with the threshold's own reason.
10. The four functions agree. A request with no groups gets the shares that `allot` gives, and a
    threshold of 0 gives the same shares as no threshold.
11. The work has a limit that depends only on the number of entries. The time stays near `allot`'s
    for as many claimants however they're nested, and a threshold adds little to it.
12. A program that imports the package can rest its own claims on the package's and on the laws, and
    can say `must not panic`. An ordinary search is enough, even on a machine that has proved
    nothing yet.

## Other rules
- A minimum counts toward a share. A claimant who starts with 3 units bids for a fourth.
