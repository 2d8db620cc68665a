# Field Share Divider

This command helps up to six growers split an irregular field into agreed shares with parallel
fences. It keeps every share in one piece with access to the road, and every well and building clear
of the fences. It says where the fences go, and exactly how much each grower gains or loses.

## Dividing a field

Describe your field in a text file. This one is examples/meadow.txt:

    # The corners, in order round the field. x is east and y is north.
    corner A 0 0
    corner B 120 0
    corner C 130 70
    corner D 70 45
    corner E 10 80

    road A B
    road B C
    frontage 15

    direction 0 1    # north to south
    direction 1 0    # east to west
    direction 1 2

    share 1/2 Ann
    share 1/3 Bo
    share 1/6 Cy

Build the command, and give it the file. With no file, it reads standard input.

    stet build
    tmp/main examples/meadow.txt

It prints the fairest valid division that it found:

    Field area: 7250

    Grower  Share  Agreed area       Area                Surplus or shortage     Road frontage
    Ann     1/2    3625              86873/24 ≈ 3619.71  shortage 127/24 ≈ 5.29  59
    Bo      1/3    7250/3 ≈ 2416.67  58087/24 ≈ 2420.29  surplus 29/8 ≈ 3.63     47
    Cy      1/6    3625/3 ≈ 1208.33  1210                surplus 5/3 ≈ 1.67      ≈ 84.71

    Fence 1, on the line x = 59
      between Ann to the west and Bo to the east
      from (59, 0) to (59, 617/12 ≈ 51.42)

    Fence 2, on the line x = 106
      between Bo to the west and Cy to the east
      from (106, 0) to (106, 60)

    Worst shortage: 127/24 ≈ 5.29
    Tried 72 divisions:
      48 valid
      8 rejected because a share falls into separate pieces
      16 rejected because a share lacks road frontage

It exits with 0 if it found a valid division, 1 if it found none, 2 if the input can't be used, and
3 if the output couldn't be written. Read the [limits](#limits) before you rely on an answer.

## Describing your field

The lines may come in any order, and a `#` begins a comment. Each X and Y is a whole number, so use
a smaller unit for finer fence positions.

| Line | What it gives |
|-|-|
| `corner NAME X Y` | A corner. List them in order, either way round. |
| `road CORNER CORNER` | An edge that faces a road. If only part of an edge does, add a corner there. |
| `direction X Y` | A way that the fences may run: X to the east for every Y to the north. |
| `share FRACTION GROWER` | A share, such as `1/3` or `0.25`. The shares have to add up to exactly 1. |
| `frontage LENGTH` | The least road that each share needs. Without it, any length above zero will do. |
| `site NAME X Y [X Y ...]` | A well as one point, or a building as its corners, in the field or on its boundary. |
| `keep SITE GROWER` | Who must get a site. A site without a keeper may go to anyone. |
| `clearance LENGTH` | The least distance from a site's point to a fence's line. Without it, any distance above zero will do. |

The name of a corner or a site is one word, in which case matters. In a grower's name, accents count
but case doesn't.

No fence touches or cuts a site, and the report says who gets each one. With these lines added, the
meadow's fences move to x = 27 and x = 64:

    site well 100 20
    site barn 10 8 24 8 24 18 10 18
    keep well Ann
    keep barn Cy
    clearance 3

## Plain decimals for the deeds

With `--decimal`, every area, surplus, shortage, frontage and fence end is printed to two places.

    tmp/main --decimal examples/meadow.txt

This is only the start of that report, which goes on to the fences and the counts:

    Field area: 7250.00

    Grower  Share  Agreed area  Area     Surplus or shortage  Road frontage
    Ann     1/2    3625.00      3619.71  shortage 5.29        59.00
    Bo      1/3    2416.67      2420.29  surplus 3.63         47.00
    Cy      1/6    1208.33      1210.00  surplus 1.67         84.71

Figures go to the nearest hundredth, and a half goes away from zero. But the growers' areas always
add up to the field's, so if necessary those nearest to halfway are rounded the other way. Only an
exact share says `none`, and a nearly exact one says `shortage 0.00` or `surplus 0.00`.

## How it chooses

It tries every direction and every order of the shares. It aims each fence at the place that would
make the shares exact, and tries every combination of the whole positions up to one step from those
aims. A division is rejected if a share gets no land, falls into pieces or lacks frontage.

A site *bars* a position if a fence there would touch it, cut it, break the clearance or part it
from its keeper. The lowest-numbered fence whose positions are all barred is *pinned* at the nearest
unbarred one, on each side in turn. The other fences are then aimed again, so that the growers
between one pin and the next have the same shortage or surplus, and more may be pinned in the same
way.

Of the valid divisions, the one with the smallest worst shortage wins. A tie goes by the second
worst, and so on, with a surplus as a shortage below zero. So 20, -10, -10 beats 20, 0, -20. If all
the amounts are the same, the direction listed first wins. Within one direction the first plot that
differs decides, by the share listed first and then by the lower position.

## Limits

**It doesn't try every division,** so it can miss a valid or fairer one. With two or more shares,
"No valid division was found" isn't final, and the report says so. You could try other directions,
or slightly different shares.
- Only a site moves a fence more than one step from its aim. A lack of frontage or a share in pieces
  never does.
- A pinned fence never goes past the nearest unbarred position, such as beyond a second building,
  and it stays there when the other fences move.
- Fences are pinned in only one order, so a field and its mirror image can get different answers.
- A pin's cost is shared equally. If that would leave a small share no land, the division is given
  up, though the larger shares might have borne more.

**A valid division may not suit you.**
- A share has no least width, so its one piece may have a narrow neck.
- A share's stretches of road are added up, so each may be too narrow for a gate.
- Shortages are counted from the agreed areas, so a site can leave a grower well short.
- The clearance is measured square to a fence's whole line, even outside the field, so a distant
  site can move a fence.
- Listing the shares or the directions in another order may change who gets which amount, though it
  never changes the amounts.
- With `--decimal`, the agreed areas may not quite add up, and an area may be 0.01 from what its
  agreed area and its surplus or shortage make.

**The input can't describe everything.**
- There can be at most six shares, and the boundary may not cross or touch itself.
- Only a site's listed points have to be in the field, so a wall may pass outside it, as across a
  notch. All of the site that's in the field goes to one grower.
- A name's language isn't known, so i, I, ı and İ count as one letter. `keep well IŞIK` finds Işık,
  but Sıla and Sila can't both have a share unless you tell them apart, as with a surname.
- A `#` begins a comment even in a name, so `share 1/2 Farm #2` names the grower "Farm".

**Large fields take longer.** These times are for six shares.
- A round field of 5,000 corners takes about a second. Sites can make a boundary of thousands of
  corners about ten times slower.
- Each direction whose fences cross 1,000 teeth takes about a second. That time grows with the
  square of the number of teeth, and with the square of the number of digits in a coordinate.
- Ten sites and ten directions on fifty corners take about a second, or three if every fence crosses
  every tooth of a comb.

## What's proved, and what's only tested

The proofs cover every run that finishes, from after the input is read until before the report is
printed. They take the program's measurements of the land as given. So it's proved that the winner
is the fairest valid division tried, *as measured*.

**These things are proved.**
- Each share has exactly one plot, and the plots' areas add up exactly to the field's. The fences
  stand on whole positions, and all run in one listed direction.
- Each area is exactly the difference between the areas measured up to the plot's two fences. Each
  agreed area, surplus and shortage is exact too.
- No fence touches a site's point or breaks the clearance. All of a site's points lie between the
  fences of the grower who gets it, who is its keeper if it has one.
- A division is valid just when each share has some land and the required frontage, and no fence is
  in separate stretches. The count of valid divisions is right, and there's a winner just when it's
  above zero.
- The winner is valid, and no valid division that was tried beats it under "How it chooses". If
  another leaves fewer growers short by some amount or more, it leaves more of them short by a
  larger amount.
- Listing the directions in another order changes neither whether there's a winner nor its amounts.
- Each division that aiming and pinning lead to is judged once, and no other is. A position counts
  as barred just when it is. Without sites, the fences are aimed at their exact places.
- A figure that's rounded alone goes to the nearest hundredth, even the frontage on a slanting road.
- With `--decimal`, the rounded areas add up to the field's rounded area, and each is less than 0.01
  from the exact one. If their nearest hundredths add up, those are what's used.

**These things are checked on every run.** The shares add up to 1, no direction or spelling of a
grower's name comes twice, each keeper has a share, and the field's area is above zero. Each square
root from the big-number library is checked too.

**These things are only tested.**
- The measurements are right: the area up to a fence, the fence's stretches and ends, and the road
  that borders a plot. The area only grows as a fence moves on.
- Every share is in one piece when no fence is in separate stretches.
- The aims between two pins give the growers there the same shortage, and a division is given up
  just when that leaves somebody no land.
- Listing the shares in another order changes none of the amounts.
- The counts of tried and rejected divisions are right.
- The input is read rightly, or refused. That includes the boundary, the directions, whether a site
  is in the field, and whether two names are one grower's.
- The report says what was worked out. Fractions and directions are put in lowest terms by the
  library's greatest common divisor, which is neither proved nor checked.
- `--decimal` changes nothing but the figures, rounds the right areas the other way, and shows one
  area for an exact share.
- A run finishes, and how soon.

On random fields, the tests compare the program with two separate models. One works in floating
point on small, jagged fields, and the other is exact on fields up to ten million units wide. The
exact one also measures the land between the printed fences, and every printed number has to agree.

## For programmers

[NOTES.md](NOTES.md) has the rules that must always hold, and the finer ones that this page leaves
out. Check a change with `stet prove --thorough` and `stet test --thorough --scripts`.

The claims begin at `divide` in src/search.stet. What the winner has to be is in src/promises.stet,
how divisions compare in src/fairness.stet and src/precedence.stet, which are tried in
src/candidates.stet and src/aiming_spec.stet, and how figures are rounded in src/rounding.stet.
