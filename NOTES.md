# Notes

## Open questions about the spec
- **What is a whole-number position for a slanting fence?** We take it to be any line of that
  direction through a point with whole coordinates. Such a line is `ax + by = k` for a whole `k`,
  where `a` and `b` have no common factor. The fence's ends needn't be whole.
- **Is a shortage an area, or a part of the grower's share?** We take it to be an area, so 10 square
  metres count the same against a sixth as against a half.
- **How much frontage is required?** The growers say, with one length for all. A share's stretches
  of road are added up. If they give no length, any will do, but a single point never does.
- **How far may a fence move to make a division valid?** One whole-number step from where it would
  be exact. Further away a valid division may exist, but it isn't the one that was agreed. So may a
  fairer one, where a step moves far more land at one fence than at another. The alternative is to
  let a fence move as far as helps, which could print large shortages where it now finds nothing.
- **Which of two divisions with the same worst shortage wins?** The first tried. So a grower can be
  left a step short when an exact fence would have added to nobody's shortage. The alternative is to
  compare the second worst shortage, then the third, and so on.

## Rules that must always hold
1. No land is lost or counted twice: the growers' areas add up exactly to the field's.
2. My share is one piece of land. Two parts that only meet at a point are two pieces.
3. My share has the required road frontage.
4. The fences are parallel, run in a direction that we listed, and stand on whole-number positions.
5. The area and the surplus or shortage printed for me are exactly what the printed fences give me.
6. No valid division that was tried has a smaller worst shortage than the one printed, and we're
   only told that there's none if every one that was tried was rejected.

## Other rules
- Of divisions with the same worst shortage, the first tried wins. Directions are tried in the order
  given. Within one, the first share listed is tried first on the west side (the south side, for
  fences that run east to west), with its fence at the lowest position, and so on across the field.
- A direction that repeats another, or its opposite or a multiple, is only tried once.
- A road that lies along a fence's line counts for the share whose land it borders.
- A rejected division is counted once, under the first of: no land, separate pieces, no frontage.
- A line of input ends at any of Unicode's line endings, including a lone carriage return.
- Growers need different names. Case, the kind of space between words and invisible characters
  don't count. A name can't be blank or have control characters.
- Corners' names are single words, in which case matters.
- A number that two decimal places can't hold is printed as a fraction, and then rounded after `≈`.
  An irrational frontage is only printed rounded, but it's compared with the requirement exactly.
- When no division is valid, that and the counts go to standard output.
