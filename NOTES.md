# Notes

## Rules that must always hold
1. No land is lost or counted twice: the growers' areas add up exactly to the field's, and so do the
   areas that are printed, with or without `--decimal`.
2. My share is one piece of land, with the required road frontage. Two parts that only meet at a
   point are two pieces, and a single point is no frontage.
3. The fences are parallel, run in a direction that we listed, and stand on whole-number positions.
4. The area and the surplus or shortage printed for me are exactly what the printed fences give me.
5. `--decimal` only rounds the figures, each by less than 0.01, and never changes which division
   wins or who gets a site. If my share is exact, my agreed area is printed as the same figure as my
   area.
6. No valid division that was tried does better than the one printed, at the first place where their
   lists of shortages differ. A list has one for each grower, from the worst down, with an exact
   share as 0 and a surplus below zero.
7. We're only told that no division was found if every one that was tried was rejected. With two or
   more shares, we're also told that this doesn't prove that there is none.
8. Listing the shares or the directions in another order never changes the amounts of shortage and
   surplus that are printed.
9. Every site lies wholly in the plot of the grower printed for it, who is its keeper if it has one,
   and no fence comes nearer than the clearance.
10. Without sites, every order of the shares is tried with each fence at every whole position up to
    one step from its exact place, and nothing else is.
11. Two names that differ only in case, by Turkish rules or the usual ones, are never two growers,
    and either finds that grower in a `keep` line.

## Other rules

The input:
- A line ends at any of Unicode's line endings, including a lone carriage return.
- Growers need different names, in which the kind of space between words and invisible characters
  don't count. A name can't be blank, and is printed as its `share` line has it.
- İ may be typed as an I or an i and a separate dot above, so in a grower's name such a dot never
  counts on i, I, ı or İ. Any other accent on them does, and so does a dot on top of that accent.
- The name of a grower or a site can't have control characters.
- A second `keep` for a site is refused even if it names the same grower.
- Sites may overlap, and count as ordinary land. The field's own boundary needn't keep clear of
  them. `clearance 0` is the same as none.

The search:
- A direction that repeats another, or its opposite or a multiple, is only tried once.
- A slanting fence stands on any line of its direction through a point with whole coordinates. Such
  a line is `ax + by = k` for a whole `k`, where `a` and `b` have no common factor. The fence's ends
  needn't be whole.
- Plots and fences are counted from the west side, or from the south for fences that run east to
  west.
- A fence may be pinned outside the field.
- A road that lies along a fence's line counts for the share whose land it borders.
- A shortage is an area, and not a part of the grower's share, so 10 square metres count the same
  against a sixth as against a half.
- Shortages and frontages are compared exactly, and not as they're rounded for printing.

The report:
- A rejected division is counted once, under the first of: no land, separate pieces, no frontage.
- A division that's given up before all of its fences are placed counts as one that was tried and
  rejected. Either the aims left somebody an area of zero or less, which is no land, or a fence had
  no unbarred position on either side, which is no room.
- Without `--decimal`, a number that two decimal places can't hold is printed as a fraction, and
  then rounded after `≈`. An irrational frontage is only printed rounded. There's no `-0.00`.
- With `--decimal`, the shares stay fractions, and the fences' lines and the counts stay whole. Of
  two areas that are equally near to halfway, the one higher in the table is the first to be rounded
  the other way.
- When no division is valid, all of the refusal goes to standard output. A single share's is final,
  and ends with the counts.
