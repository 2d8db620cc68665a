# Field Share Divider

Divides an irregular field into up to six agreed shares with parallel fences on whole-number
positions, keeping every share in one piece with access to the road, and every well and building
clear of the fences. Its arithmetic is exact.

    stet build
    tmp/main examples/meadow.txt

With no file it reads standard input. That example is:

    # The corners, in order round the field. x is east and y is north.
    corner A 0 0
    corner B 120 0
    corner C 130 70
    corner D 70 45
    corner E 10 80

    road A B
    road B C
    frontage 15

    direction 0 1    # north to south
    direction 1 0    # east to west
    direction 1 2

    share 1/2 Ann
    share 1/3 Bo
    share 1/6 Cy

and it prints:

    Field area: 7250

    Grower  Share  Agreed area       Area                Surplus or shortage     Road frontage
    Ann     1/2    3625              86873/24 ≈ 3619.71  shortage 127/24 ≈ 5.29  59
    Bo      1/3    7250/3 ≈ 2416.67  58087/24 ≈ 2420.29  surplus 29/8 ≈ 3.63     47
    Cy      1/6    3625/3 ≈ 1208.33  1210                surplus 5/3 ≈ 1.67      ≈ 84.71

    Fence 1, on the line x = 59
      between Ann to the west and Bo to the east
      from (59, 0) to (59, 617/12 ≈ 51.42)

    Fence 2, on the line x = 106
      between Bo to the west and Cy to the east
      from (106, 0) to (106, 60)

    Worst shortage: 127/24 ≈ 5.29
    Tried 72 divisions:
      48 valid
      8 rejected because a share falls into separate pieces
      16 rejected because a share lacks road frontage

It exits with 0 if it found a valid division, 1 if it found none, 2 if the input can't be used, and
3 if the output couldn't be written.

## Plain decimals for the deeds

    tmp/main --decimal examples/meadow.txt

With `--decimal`, for a file or for standard input, it prints the same report with no `≈`, and with
every area, surplus, shortage, frontage and fence end to exactly two places:

    Field area: 7250.00

    Grower  Share  Agreed area  Area     Surplus or shortage  Road frontage
    Ann     1/2    3625.00      3619.71  shortage 5.29        59.00
    Bo      1/3    2416.67      2420.29  surplus 3.63         47.00
    Cy      1/6    1208.33      1210.00  surplus 1.67         84.71

The shares stay fractions, and the fences' lines and the counts stay whole numbers. The option never
changes which division wins, or who gets a site. For each figure in full, leave it off.

- Figures are rounded to the nearest hundredth, and a half away from zero. There's no `-0.00`.
- The growers' areas always add up to the field's. If their nearest hundredths wouldn't, the ones
  nearest to halfway are rounded the other way, so 0.875 and 1.125 of a field of 2 become 0.87 and
  1.13. Every figure is still less than 0.01 from the exact one.
- Only an exact share says `none`, and its agreed area is printed as the same figure as its area. A
  nearly exact one says `shortage 0.00` or `surplus 0.00`.
- The other figures are each rounded alone. So the agreed areas may not quite add up, and an area
  may be 0.01 from what its agreed area and its surplus or shortage make.

## The input

| Line | What it gives |
|-|-|
| `corner NAME X Y` | A corner, in whole numbers. List them in order, either way round. The boundary may not cross or touch itself. For finer fence positions, use a smaller unit. |
| `road CORNER CORNER` | An edge that faces a road. If only part of an edge does, add a corner there. |
| `direction X Y` | A way that the fences may run: X to the east for every Y to the north, in whole numbers. |
| `share FRACTION GROWER` | A share, such as `1/3` or `0.25`. The shares have to add up to exactly 1. |
| `frontage LENGTH` | The least road that each share needs, in total. Without it, any length above zero will do. |
| `site NAME X Y [X Y ...]` | A well as one point, or a building as its corners, in whole numbers. Each point has to be in the field or on its boundary. The name is one word, in which case matters. |
| `keep SITE GROWER` | Who must get a site. A site without a keeper may go to anyone. |
| `clearance LENGTH` | The least distance from any site's point to any fence's line, measured square to the line. Without it, any distance above zero will do. |

The lines may come in any order, and a `#` begins a comment.

Case doesn't count in a grower's name, which is printed as its `share` line has it. The input can't
say which language a name is in, so i, I, ı and İ all count as the same letter. `keep well IŞIK`
finds Işık, and `keep barn ipek` finds İpek. But Sıla and Sila are one name, so they can't both have
a share unless you tell them apart, as with a surname. Accents count, so Zoe and Zoé are two names.

## Sites

No fence touches a site, cuts it or comes nearer than the clearance, and a kept site goes to its
keeper. Sites may overlap, and count as ordinary land. With these lines added, the meadow's fences
move to x = 27 and x = 64:

    site well 100 20
    site barn 10 8 24 8 24 18 10 18
    keep well Ann
    keep barn Cy
    clearance 3

After the fences, it says who gets each site:

    Site well goes to Ann
    Site barn goes to Cy

Shortages are still counted from the agreed areas, so a site can leave a grower well short.

The clearance is measured to a fence's whole line, even outside the field, so a distant site can
move a fence.

Sites can make a boundary of thousands of corners about ten times slower.

Only a site's listed points have to be in the field, so a building's wall may pass outside it, as
across a notch. All of the site that's in the field goes to one grower.

## What it tries

For each direction and each order of the shares, it finds where each fence would have to stand for
the shares to be exact, and tries every whole-number position up to one step from there. A slanting
fence's positions are the lines that pass through a point with whole coordinates. A division is
rejected if a share gets no land, falls into separate pieces or lacks frontage. A share has no least
width, so its one piece may have a narrow neck.

A position is *barred* to a fence if its line touches a site's point, passes between a site's
points, breaks the clearance, or has a kept site on the opposite side from its keeper. A barred
fence has to move, however far, and its neighbours share the cost. So for each direction and order,
it begins with only the field's two ends pinned:

1. It aims the unpinned fences so that the growers between one pin and the next all have the same
   shortage or surplus. If that leaves somebody an area of zero or less, it counts one division as
   rejected because a share gets no land, and goes no further.
2. If each unpinned fence has an unbarred whole position up to one step from its aim, it tries every
   combination of those.
3. Otherwise it takes the lowest-numbered fence that has none, pins it at the nearest unbarred
   position on one side, even outside the field, and starts again from 1. Then it tries the other
   side. If neither side has one, it counts one division as rejected because the sites leave no room
   for a fence.

These divisions aren't tried, so they aren't found even if they're valid or fairer:
- One with an unpinned fence more than a step from its aim. Only a site moves a fence further, and
  never a lack of frontage or a share in pieces.
- One with a pinned fence past the nearest unbarred position, such as beyond a second building. A
  pin also stays where it is when the other fences move.
- One that pins the fences in another order, or shares out the cost unequally. So if equal
  shortages would leave a small share no land, it's given up there, though the larger shares might
  have borne more.

So with two or more shares, "No valid division was found" isn't final, and the counts are followed
by:

    Not every position of the fences was tried, so this doesn't prove that there is none.
    You could try other directions, or slightly different shares.

A single share has no fence, so its refusal is final and ends with the counts.

## Which division wins

Each valid division's shortages are listed from the worst down, as areas, with one for each grower.
An exact share counts as 0, and a surplus as a shortage below zero. The first place at which two
lists differ decides, and the smaller number wins. So the worst shortage comes first, then the
second worst, and so on. That holds between directions, as well as within one.

- 20, 0, -20 beats 20, 20, -40, which leaves a second grower short.
- 20, -10, -10 beats 20, 0, -20, since it spreads the spare land more evenly.
- The amounts are compared exactly, and not as they're rounded for printing. Neither their total nor
  the number of growers who are short counts.

If the lists are the same all the way down, the direction listed first wins. Within one direction
the first plot that differs decides: the share listed first, and then the lower position. So listing
the shares or the directions in another order may change who gets which amount, but never the
amounts.

## What's proved, checked and tested

The proofs begin once the input has been read, and end before the report is printed. They cover
every run that finishes.

They take the program's measurements of the land as given, and those are only tested. So it's proved
that the winner is the fairest valid division tried, *as measured*. It's only tested that a share
really is in one piece, and has the area and the road frontage that were measured for it.

**Proved**

The winner:
- Each share has exactly one plot, and each plot begins where the last one ends. The fences stand on
  whole positions, and all run in one of the listed directions.
- The growers' areas add up exactly to the area inside the boundary.
- A share's area is exactly the difference between the areas measured up to its two fences. Its
  agreed area is exactly its fraction of the field, and its surplus or shortage is the difference.
- No fence's line touches a site's point or comes nearer than the clearance. All of a site's points
  lie between the fences of the grower who gets it, who is its keeper if it has one.

Choosing it, from the divisions that were tried:
- A division is valid just when each share has some land, no fence is in separate stretches, and
  each share has some frontage and at least the required length. Lengths are compared exactly.
- There's a winner just when a division is valid. The winner is valid, and the count of valid
  divisions is right.
- No valid division has a smaller worst shortage, or beats the winner by the rules under "Which
  division wins", including those for a full tie.
- If another valid division leaves fewer growers short by some amount or more, it leaves more of
  them short by a larger amount.
- Listing the directions in another order changes neither whether there's a winner nor its amounts.

Which divisions are tried:
- Without sites, it tries every listed direction and every order of the shares, with every
  combination of the whole positions up to one step from the fences' exact places.
- With sites, it follows the three steps under "What it tries", for every direction and order. The
  sums in step 1 are only tested: where the fences are aimed, and whether that leaves somebody no
  land.
- A position counts as barred just when it is, with the clearance compared exactly.
- Each of those divisions is tried once, and no other is.

Rounding:
- A figure that's rounded alone goes to the nearest hundredth, and a half away from zero. That holds
  even for the frontage on a slanting road.
- With `--decimal`, the growers' rounded areas add up to the field's rounded area, and each is less
  than 0.01 from the exact one. If their nearest hundredths add up, those are what's used.

src/promises.stet says what the winner has to be, src/fairness.stet and src/precedence.stet how two
divisions are compared, src/candidates.stet and src/aiming_spec.stet which have to be tried, and
src/rounding.stet how figures are rounded.

**Checked on every run**
- The agreed fractions add up to exactly 1, no direction or spelling of a grower's name comes twice,
  each keeper has a share, and the field's area is above zero. The proofs start from these.
- Each square root that the big-number library works out, since the library doesn't prove those.

**Only tested**
- The measurements: the area up to a fence, the fence's stretches and ends, and how much road
  borders a plot.
- That every share is in one piece when no fence is in separate stretches.
- That the area only grows as a fence moves on, so that a fence has just one exact place.
- That the aims between two pins give the growers there the same shortage, and when that leaves
  somebody no land.
- That listing the shares in another order changes none of the amounts. The winner is proved to be
  the fairest of those tried, but that the same divisions are tried in either order is only tested.
- The counts of rejected divisions.
- Reading the input: turning its corners and roads into a boundary, refusing one that meets itself,
  refusing a site's point that's outside it, telling whether two names are one grower's, and turning
  `direction X Y` into numbered lines that run that way.
- Printing the result or the refusal. Fractions are put in lowest terms, as directions are, by the
  library's greatest common divisor, which is neither proved nor checked.
- That `--decimal` writes each rounded figure in its place and changes nothing else, such as the
  winner or who gets a site. So are the choice of which areas are rounded the other way, and that an
  exact share shows one area.
- That a run finishes, and how soon. With six shares, a round field of 5,000 corners takes about a
  second, and so does each direction whose fences cross 1,000 teeth. That time grows with the square
  of the number of teeth, and with the square of the number of digits in a coordinate. Ten sites and
  ten directions on fifty corners take about a second, or three if every fence crosses every tooth
  of a comb.

On random fields, with and without sites, the tests compare the counts, the winner and its
measurements with two models:
- One works in floating point on small, jagged fields, where corners and edges often lie on a fence.
- The other is exact, on fields up to ten million units wide and a billion from the origin, in
  directions such as `13 180`. Only an irrational frontage is rounded, to twenty places.

They also run the whole command on such fields, read the fences back from what it prints, and have
the exact model measure the land between them. Every printed number has to agree, and each site
has to lie in the plot of the grower printed for it. What `--decimal` prints is then compared with
that report, figure by figure.
