# Notes

## Open questions about the spec
None.

## Rules that must always hold
1. No land is lost or counted twice: the growers' areas add up exactly to the field's.
2. My share is one piece of land. Two parts that only meet at a point are two pieces.
3. My share has the required road frontage.
4. The fences are parallel, run in a direction that we listed, and stand on whole-number positions.
5. The area and the surplus or shortage printed for me are exactly what the printed fences give me.
6. No valid division that was tried has a smaller worst shortage than the one printed, and we're
   only told that there's none if every one that was tried was rejected.
7. Of the valid divisions tried that equal its worst shortage, none does better at the first place
   where their lists of shortages differ. A list has one for each grower, from the worst down, with
   an exact share as 0 and a surplus below zero.
8. Listing the shares or the directions in another order never changes the amounts of shortage and
   surplus that are printed, though it may change who gets which.

## Other rules
- Only of divisions whose shortages are the same all the way down does the first tried win.
  Directions are tried in the order given. Within one, the first share listed is tried first on the
  west side (the south side, for fences that run east to west), with its fence at the lowest
  position, and so on across the field.
- A slanting fence stands on any line of its direction through a point with whole coordinates. Such
  a line is `ax + by = k` for a whole `k`, where `a` and `b` have no common factor. The fence's ends
  needn't be whole.
- A shortage is an area, and not a part of the grower's share, so 10 square metres count the same
  against a sixth as against a half.
- One frontage applies to all, and a share's stretches of road are added up. If the growers give no
  length, any will do, but a single point never does.
- A fence stands at most one step from its exact place, even if a valid or fairer division lies
  further away.
- A `#` begins a comment, even in a grower's name, so `share 1/2 Farm #2` names the grower "Farm".
- A direction that repeats another, or its opposite or a multiple, is only tried once.
- A road that lies along a fence's line counts for the share whose land it borders.
- A rejected division is counted once, under the first of: no land, separate pieces, no frontage.
- A line of input ends at any of Unicode's line endings, including a lone carriage return.
- Growers need different names. Case, the kind of space between words and invisible characters
  don't count. A name can't be blank or have control characters.
- Corners' names are single words, in which case matters.
- A number that two decimal places can't hold is printed as a fraction, and then rounded after `≈`.
  An irrational frontage is only printed rounded, but it's compared with the requirement exactly.
- When no division is valid, that and the counts go to standard output.
