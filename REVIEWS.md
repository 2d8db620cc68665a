# Reviews

## 2027-01-07, of 2860b19

**No bug found.**

### What was tried
- 8,000 random fields, against a throwaway exact model that finds a share's pieces without counting
  the fences' stretches. They were jagged or stepped, from 3 to ten million units wide, with one to
  six shares, and 3,225 had sites. The exit code, counts, winner, fence ends, who gets each site and
  every figure agreed, with and without `--decimal`. Shuffling the shares and directions changed no
  amount. Boundaries that meet themselves, and sites outside the field, were refused.
- Odd names and numbers, control characters, invalid UTF-8, odd options, a link, a folder, the
  example twice over and cut short at every byte, the report piped back in, and a full disk.
- A required frontage just below and just above an irrational one, to 76 places.
- Large inputs with six shares. 180 directions took 1 s, 20,000 corners 1.3 s and 5,000 wells in ten
  directions 3.6 s. The slowest was ten barns and ten directions on 2,000 corners, at 7 s.

### For the owner to decide
These all behave as README.md or NOTES.md says, but could hurt a grower. The first three use this
field:

    corner A 0 0
    corner B 100 0
    corner C 100 50
    corner D 0 50
    road A B
    direction 0 1

1. **A frontage can give "No valid division was found" when one is two steps away.** Add
   `share 9/10 Ann`, `share 1/10 Bo` and `frontage 12`. It exits with 1, though a fence at x = 88 is
   valid and leaves Ann 100 short of 4,500. You settled the one-step rule. Should the message say
   that only fences near their aims were tried?
2. **So can a site, when one share is small.** Add `share 1/2 Ann`, `share 9/20 Bo`,
   `share 1/20 Cy`, `site pump 1 10`, `site well 62 10`, `keep pump Ann` and `keep well Ann`. It
   exits with 1, and says that all six divisions leave a share no land. But fences at x = 63 and 99
   are valid, and give them 3,150, 1,800 and 50. With the well at `58 10` it finds a division, in
   which Cy gets 50 of an agreed 250. Should a small share bear the same shortage as a large one?
3. **A field and its mirror image can get different worst shortages,** since the lowest-numbered
   fence is pinned first. Add three shares of 1/3, `site a 30 10 40 10` and `site b 55 10 75 10`.
   The fences go to x = 29 and 54, and the worst shortage is 416.67, though 27 and 54 would give
   316.67. The mirror image, with the sites at 60 to 70 and 25 to 45, does get 316.67. Should the
   fences be pinned from both ends?
4. **With `--decimal`, an exact share can look short.** Take the corners (0, 0), (4, 0) and (0, 1),
   with the south edge on the road, `direction 0 1`, and shares of 7/16 and 9/16. The first row has
   an agreed area of 0.88, an area of 0.87 and `none`. The ticket's rounding gives 0.88, but then
   the areas add up to 2.01 of 2.00. This is the open question in NOTES.md.
5. **A name on a deed can be cut short without warning.** `share 1/2 Farm #2` prints as "Farm", and
   `keep well Farm #3` gives the well to that grower. You settled that `#` begins a comment. Should
   one that's directly followed by a digit be refused?
