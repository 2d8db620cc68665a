# Reviews

The owner has settled questions 1 to 11 below. The refusal in 1, 2 and 6 now says that it isn't
final, 4 and 10 are mended, and the rest stay as they're described.

## 2027-01-07, of 2860b19

**No bug found.**

### What was tried
- 8,000 random fields, against a throwaway exact model that finds a share's pieces without counting
  the fences' stretches. They were jagged or stepped, from 3 to ten million units wide, with one to
  six shares, and 3,225 had sites. The exit code, counts, winner, fence ends, who gets each site and
  every figure agreed, with and without `--decimal`. Shuffling the shares and directions changed no
  amount. Boundaries that meet themselves, and sites outside the field, were refused.
- Odd names and numbers, control characters, invalid UTF-8, odd options, a link, a folder, the
  example twice over and cut short at every byte, the report piped back in, and a full disk.
- A required frontage just below and just above an irrational one, to 76 places.
- Large inputs with six shares. 180 directions took 1 s, 20,000 corners 1.3 s and 5,000 wells in ten
  directions 3.6 s. The slowest was ten barns and ten directions on 2,000 corners, at 7 s.

### For the owner to decide
These all behave as README.md or NOTES.md says, but could hurt a grower. The first three use this
field:

    corner A 0 0
    corner B 100 0
    corner C 100 50
    corner D 0 50
    road A B
    direction 0 1

1. **A frontage can give "No valid division was found" when one is two steps away.** Add
   `share 9/10 Ann`, `share 1/10 Bo` and `frontage 12`. It exits with 1, though a fence at x = 88 is
   valid and leaves Ann 100 short of 4,500. You settled the one-step rule. Should the message say
   that only fences near their aims were tried?
2. **So can a site, when one share is small.** Add `share 1/2 Ann`, `share 9/20 Bo`,
   `share 1/20 Cy`, `site pump 1 10`, `site well 62 10`, `keep pump Ann` and `keep well Ann`. It
   exits with 1, and says that all six divisions leave a share no land. But fences at x = 63 and 99
   are valid, and give them 3,150, 1,800 and 50. With the well at `58 10` it finds a division, in
   which Cy gets 50 of an agreed 250. Should a small share bear the same shortage as a large one?
3. **A field and its mirror image can get different worst shortages,** since the lowest-numbered
   fence is pinned first. Add three shares of 1/3, `site a 30 10 40 10` and `site b 55 10 75 10`.
   The fences go to x = 29 and 54, and the worst shortage is 416.67, though 27 and 54 would give
   316.67. The mirror image, with the sites at 60 to 70 and 25 to 45, does get 316.67. Should the
   fences be pinned from both ends?
4. **With `--decimal`, an exact share can look short.** Take the corners (0, 0), (4, 0) and (0, 1),
   with the south edge on the road, `direction 0 1`, and shares of 7/16 and 9/16. The first row has
   an agreed area of 0.88, an area of 0.87 and `none`. The ticket's rounding gives 0.88, but then
   the areas add up to 2.01 of 2.00. This is the open question in NOTES.md.
5. **A name on a deed can be cut short without warning.** `share 1/2 Farm #2` prints as "Farm", and
   `keep well Farm #3` gives the well to that grower. You settled that `#` begins a comment. Should
   one that's directly followed by a digit be refused?

## 2027-01-07, a second review, of 3d78ea6

**No bug found.**

### What was tried
- 2,000 random fields, aimed at the big-number library's unproved parts. Their coordinates and
  shares lay around powers of two and ten, up to 617 digits, and their directions were ones with a
  hard common factor to find, such as neighbouring Fibonacci numbers. 1,774 had a winner, 940 of
  them with sites. A throwaway exact checker agreed with the printed areas, frontages, fence ends,
  lowest terms and who gets each site. It didn't check who should win.
- The same fields, described in other ways. Listing the corners backwards from another start, mixing
  the lines, repeating a road and adding corners along the edges left the report the same. Moving
  the field changed only the fences' coordinates. Without sites, turning or mirroring it changed no
  amount or count.
- Input that stalls for 70 s in a pipe, a named pipe or `<(…)`, and a reader of the output that
  does. A terminal, non-blocking pipes, closed streams, a file size limit, 150 MB of comments, UTF-16
  and odd file names.
- Growers and keepers in Turkish, German, Persian, Hebrew and Japanese, sites whose names look
  alike, signed zeros, and tiny and vast clearances.
- Many sites, corners and directions together. With six shares, 3,000 wells in ten directions took
  4 s, 100 wells in 180 directions 25 s, and 3,600 directions 28 s. See 11 for the slowest.

### For the owner to decide
These are numbered on from the first review's, which are still open. Unless one says otherwise, its
corners are A, B, C and so on, and it has `road A B`, `direction 0 1`, `share 1/2 Ann` and
`share 1/2 Bo`.

6. **A narrow notch can give "No valid division was found" when one is three steps away.** Take
   (0, 0), (100, 0), (100, 50), (54, 50), (47, 47), (53, 50) and (0, 50). It exits with 1, since a
   share would be in pieces. A fence at x = 53 is valid, and leaves Bo 149.46 short. It finds that
   one if you add `site s 48 10 52 10`, so adding a building can turn a refusal into a division.
   Should a fence go round a notch as it goes round a site?
7. **A share's frontage may be too narrow for a gate.** Take (0, 0), (52, 0), (100, 0), (100, 50),
   (52, 50) and (0, 50), and add `road E F` and `frontage 4`. Bo's frontage is printed as 4, and is
   two stretches of 2 on opposite sides of the field. With no `frontage` line, a sliver will do:
   (0, 0), (50, 0), (100, 0), (100, 50) and (0, 50), with `direction 1 1000` alone, gives Bo 0.03
   and exits with 0. Should the required length be in one stretch, and should it have to be given?
8. **"One piece" may be two halves joined by a thread.** Take (0, 0), (200, 0), (200, 100),
   (0, 100), (0, 51), (100, 50) and (0, 49), with `direction 1 100` alone. The fence passes 0.5 from
   corner F, and that gap is the only way from Ann's northern half to the road. The report doesn't
   mention it. Should there be a least width, or a warning?
9. **A site that's far from a fence can still move it.** Take (0, 0), (100, 0), (100, 50), (20, 50),
   (20, 150) and (0, 150). A fence from (30, 0) to (30, 50) is exact. Add `site well 19 140`,
   `keep well Ann` and `clearance 20`, and it moves to x = 39 and leaves Bo 450 short of 3,500. The
   well is over 90 from the exact fence, but 11 from its line, outside the field. Should the
   clearance be measured to the fence itself?
10. **Case does count for the Turkish ı.** NOTES.md says that it doesn't count in a grower's name,
    and the program follows Unicode's default pairs. So `share 1/2 Işık` and `share 1/2 IŞIK` are
    two growers, and `keep well IŞIK` is refused if only Işık has a share. With growers Sıla and
    Sila, `keep well SILA` gives the well to Sila. Should NOTES.md name the exception?
11. **Sites make a finely surveyed boundary about ten times slower.** Take a roundish field 400,000
    across with a road all the way round, six unequal shares and ten directions. With 5,000 corners
    it took 2 s and 63 MB, and ten scattered wells with `clearance 3000` made that 22 s and 450 MB.
    With 20,000 corners and ten wells it took 98 s and 1.8 GB. README.md only times sites on fifty
    corners. Will growers have boundaries as fine as that?
