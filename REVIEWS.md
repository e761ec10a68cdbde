# Reviews

## 2027-01-06, after thresholds (9bd27fd)

**No bug found.** These were tried from programs that import the package:

- The ticket's eight cases, which all match.
- 200,000 drawn requests to the four functions under all five methods, with many ties, numbers up to
  2^63 - 1, empty and nested groups, and thresholds on or one step from an entry's fraction. Every
  answer and every refusal's message agreed with a separate check in exact fractions.
- 40,000 pairs of requests with groups and a threshold, in which one entry gains weight. Where both
  were met, its share never shrank.
- A million entries in one list, in pairs, in a ladder and in a chain, with equal, zero, skewed and
  random weights. No call took over 5 seconds. Copying or comparing a chain that deep didn't crash.
- Proving the three importer scripts, and a program that calls all four functions under
  `must not panic` and `must terminate`. All pass.

### For the owner to decide

The shares here are by D'Hondt, at 5/100. The first two are NOTES.md's open questions.

1. **An entry under the threshold still gets its minimum,** though the ticket says that it wins no
   units. 10 seats for 96, 4 (minimum 3) give 7, 3, with no sign that the second fell short. A
   group's members' minimums count too: 10 seats for 90, 6, pool [2 (minimum 1), 2 (minimum 1)] give
   8, 0, 2 [1, 1]. So a pool with 4% is seated, and a party with 6% isn't.
2. **A threshold can leave a request with no answer.** 100 seats for 21 equal parties are refused,
   since nobody reaches 5%. Gaining weight can cause it too: 10 units for 95 (maximum 8), 5 give
   8, 2, but with 96 in place of 95 they're refused. A scheduler whose weights drift could meet this.
3. **An entry that can take nothing still raises the bar for the others.** 20 seats for 90, 5 give
   19, 1. Add an empty group of weight 10, and they give 20, 0, 0. The ticket does say to sum all the
   top weights.
4. **A threshold can add half to the time,** where the ticket asks for little. A million claimants
   with random weights below 2^63, the largest total and Huntington-Hill took 2.9 to 3.4 seconds,
   and 3.6 to 4.8 at 1/1,000,000, in five runs. One run as a list of entries took 2.5 and 4.4.
   README.md said about a tenth or less. The other inputs with a large total added at most about
   15%, and 5/100 over skewed weights halved the time.

## 2027-01-06, a second look (752c1b0)

**No bug found.** This review tried what the one above didn't, from programs that import the
package:

- Upgrading from before thresholds (87f7cbb). That version's two relying programs still prove, and
  a program under `must not panic` still releases. `allot` and `allot_nested` run the same number of
  instructions as they did, to within 0.1%.
- `stet release` of the package and of a program that uses a threshold, and `stet prove deps`.
- 30,000 requests built from a known answer, in which two claims to the last unit tie exactly or
  miss by a weight of 1. They cover all five methods, with weights up to 2^63 - 1, in a pool or
  beside a threshold that one of the two just reaches. All were right natively, from four threads at
  once, and when built as JavaScript and as Wasm.
- Matching and printing both types of refusal in one `catch`, and letting one end the program.
- A fault at the bottom of a million nested groups, on a thread with a 256 KB stack, and of 100,000
  in JavaScript and Wasm. Each was refused and printed in under a second.
- Repeated calls with 5 to 5,000 claimants. A threshold usually cost nothing that could be told from
  noise. At worst it doubled a call of 10 microseconds.

### For the owner to decide

These follow the four above. README.md allows each of them, but they could hurt a user.

5. **A party with no votes can be seated through a pool.** By D'Hondt at 5/100, 10 seats for 50,
   pool [50 (maximum 2), 0] give 5, 5 [2, 3]. Standing apart, the three get 8, 2, 0.
6. **Pooling can cost allies a seat.** By Sainte-Laguë, 10 seats for 88, 6, 6 give 8, 1, 1, but for
   88, pool [6, 6] they give 9, 1 [1, 0]. README.md shows such a loss only for first units under
   Adams, and a threshold gives small parties a reason to pool.
7. **A refusal's sum may not be a total that can be met.** By D'Hondt at 5/100, 10 units for
   96 (maximum 5), 4 (maximum 3) are refused because "the maximums add up to 8". A scheduler that
   then asks for 8 is refused again, because "the threshold leaves room for only 5".
8. **`==` on very deep entries can end the program,** as README.md warns. It did for a ladder of a
   million groups under `stet run`, but not after `stet build`, nor for 100,000 groups.
