# Field Share Divider

Divides an irregular field into up to six agreed shares with parallel fences on whole-number
positions, keeping every share in one piece with access to the road. Its arithmetic is exact.

    stet build
    tmp/main examples/meadow.txt

With no file it reads standard input. That example is:

    # The corners, in order round the field. x is east and y is north.
    corner A 0 0
    corner B 120 0
    corner C 130 70
    corner D 70 45
    corner E 10 80

    road A B
    road B C
    frontage 15

    direction 0 1    # north to south
    direction 1 0    # east to west
    direction 1 2

    share 1/2 Ann
    share 1/3 Bo
    share 1/6 Cy

and it prints:

    Field area: 7250

    Grower  Share  Agreed area       Area                Surplus or shortage     Road frontage
    Ann     1/2    3625              86873/24 ≈ 3619.71  shortage 127/24 ≈ 5.29  59
    Bo      1/3    7250/3 ≈ 2416.67  58087/24 ≈ 2420.29  surplus 29/8 ≈ 3.63     47
    Cy      1/6    3625/3 ≈ 1208.33  1210                surplus 5/3 ≈ 1.67      ≈ 84.71

    Fence 1, on the line x = 59
      between Ann to the west and Bo to the east
      from (59, 0) to (59, 617/12 ≈ 51.42)

    Fence 2, on the line x = 106
      between Bo to the west and Cy to the east
      from (106, 0) to (106, 60)

    Worst shortage: 127/24 ≈ 5.29
    Tried 72 divisions:
      48 valid
      8 rejected because a share falls into separate pieces
      16 rejected because a share lacks road frontage

It exits with 0 if it found a valid division, 1 if it found none, 2 if the input can't be used, and
3 if the output couldn't be written.

## The input

| Line | What it gives |
|-|-|
| `corner NAME X Y` | A corner, in whole numbers. List them in order, either way round. The boundary may not cross or touch itself. For finer fence positions, use a smaller unit. |
| `road CORNER CORNER` | An edge that faces a road. If only part of an edge does, add a corner there. |
| `direction X Y` | A way that the fences may run: X to the east for every Y to the north, in whole numbers. |
| `share FRACTION GROWER` | A share, such as `1/3` or `0.25`. The shares have to add up to exactly 1. |
| `frontage LENGTH` | The least road that each share needs, in total. Without it, any length above zero will do. |

A `#` begins a comment.

## What it tries

For each direction and each order of the shares, it finds where each fence would have to stand for
the shares to be exact, and tries every whole-number position up to one step from there. A slanting
fence's positions are the lines that pass through a point with whole coordinates. A division is
rejected if a share gets no land, falls into separate pieces or lacks frontage. Of the rest, the one
whose worst shortage is the smallest area wins. A valid division with fences further away isn't
found.

## What's proved, checked and tested

**Proved**
- The winner is one of the divisions tried, and breaks none of the rules by its measurements: each
  share has an area above zero, each fence is at most one stretch, and each share was found to have
  access, which it never is with a frontage of zero.
- If any division tried meets those rules there's a winner, and none that meets them has a smaller
  worst shortage.
- A share's area is exactly the difference between the areas measured behind its two fences, and
  its surplus or shortage is exactly the difference between that and the agreed area.

**Checked on every run**
- The agreed fractions add up to exactly 1.
- The winner's areas add up to exactly the field's area, which is worked out separately.

**Only tested**
- The measurements themselves: the area behind a fence, its stretches and ends, and the frontage and
  whether it's enough. So is the step from "each fence is one stretch" to "each share is one piece",
  and which divisions get tried. All are compared, on random fields, with a slow model that cuts the
  field into tiles and joins them up.
- Reading the input, refusing a boundary that meets itself, and printing the result.
- Large fields. With six shares, one with 5,000 corners or one with 1,000 teeth takes a few seconds.
