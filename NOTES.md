# Notes

## Rules that must always hold
1. No land is lost or counted twice: the growers' areas add up exactly to the field's, and so do the
   areas that are printed, with or without `--decimal`.
2. My share is one piece of land. Two parts that only meet at a point are two pieces.
3. My share has the required road frontage.
4. The fences are parallel, run in a direction that we listed, and stand on whole-number positions.
5. The area and the surplus or shortage printed for me are exactly what the printed fences give me.
   With `--decimal`, they and every other figure are less than 0.01 from the exact ones, and if my
   share is exact, my agreed area is printed as the same figure as my area.
6. No valid division that was tried has a smaller worst shortage than the one printed, and we're
   only told that none was found if every one that was tried was rejected. With two or more shares,
   we're also told that this doesn't prove that there is none.
7. Of the valid divisions tried that equal its worst shortage, none does better at the first place
   where their lists of shortages differ. A list has one for each grower, from the worst down, with
   an exact share as 0 and a surplus below zero.
8. Listing the shares or the directions in another order never changes the amounts of shortage and
   surplus that are printed, though it may change who gets which.
9. Every site lies wholly in the plot of the grower printed for it, who is its keeper if it has one,
   and no fence comes nearer than the clearance.
10. Without sites, every order of the shares is tried with each fence at every whole position up to
    one step from its exact place, and nothing else is.
11. `--decimal` never changes which division wins, or who gets a site.
12. Two names that differ only in case, by Turkish rules or the usual ones, are never two growers,
    and either finds that grower in a `keep` line.

## Other rules
- Of divisions whose shortages are the same all the way down, the direction listed first wins.
  Within one, the first plot that differs decides, counting from the west side (the south side, for
  fences that run east to west): the share listed first wins, and then the lower position.
- A slanting fence stands on any line of its direction through a point with whole coordinates. Such
  a line is `ax + by = k` for a whole `k`, where `a` and `b` have no common factor. The fence's ends
  needn't be whole.
- A shortage is an area, and not a part of the grower's share, so 10 square metres count the same
  against a sixth as against a half.
- One frontage applies to all, and a share's stretches of road are added up. If the growers give no
  length, any will do, but a single point never does.
- A fence stands at most one step from its aim, even if a valid or fairer division lies further
  away. Only a site moves it further: if all of those positions are barred, it's pinned at the
  nearest unbarred one on each side in turn, and the unpinned fences are aimed again so that the
  growers between two pins have the same shortage or surplus.
- The field's own boundary needn't keep clear of a site. `clearance 0` is the same as none, so a
  fence still can't touch one.
- A second `keep` for a site is refused even if it names the same grower.
- A site's name is printed, so like a grower's it can't have control characters.
- A `#` begins a comment, even in a grower's name, so `share 1/2 Farm #2` names the grower "Farm".
- A direction that repeats another, or its opposite or a multiple, is only tried once.
- A road that lies along a fence's line counts for the share whose land it borders.
- A rejected division is counted once, under the first of: no land, separate pieces, no frontage.
- A line of input ends at any of Unicode's line endings, including a lone carriage return.
- Growers need different names. The kind of space between words and invisible characters don't
  count. A name can't be blank or have control characters.
- İ may be typed as an I or an i and a separate dot above, so in a grower's name such a dot never
  counts on i, I, ı or İ. Any other accent on them does, and so does a dot on top of that accent.
- Corners' names are single words, in which case matters.
- Without `--decimal`, a number that two decimal places can't hold is printed as a fraction, and
  then rounded after `≈`. An irrational frontage is only printed rounded, but it's compared with the
  requirement exactly.
- With `--decimal`, the areas that are rounded the other way are those nearest to halfway, and of
  two that are equally near, the one higher in the table.
- When no division is valid, all of the refusal goes to standard output.
