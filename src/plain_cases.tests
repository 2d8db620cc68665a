// Fields without sites, and all that's printed for each.
import ./cases { Case, meadow, slanting, triangle }

pub const plain_cases: List<Case> = [
  // The example in README.md.
  Case {
    input: meadow,
    output: """
      Field area: 7250

      Grower  Share  Agreed area       Area                Surplus or shortage     Road frontage
      Ann     1/2    3625              86873/24 ≈ 3619.71  shortage 127/24 ≈ 5.29  59
      Bo      1/3    7250/3 ≈ 2416.67  58087/24 ≈ 2420.29  surplus 29/8 ≈ 3.63     47
      Cy      1/6    3625/3 ≈ 1208.33  1210                surplus 5/3 ≈ 1.67      ≈ 84.71

      Fence 1, on the line x = 59
        between Ann to the west and Bo to the east
        from (59, 0) to (59, 617/12 ≈ 51.42)

      Fence 2, on the line x = 106
        between Bo to the west and Cy to the east
        from (106, 0) to (106, 60)

      Worst shortage: 127/24 ≈ 5.29
      Tried 72 divisions:
        48 valid
        8 rejected because a share falls into separate pieces
        16 rejected because a share lacks road frontage

      """,
  },
  // A single share needs no fence.
  Case {
    input: "{triangle}direction 0 1\nshare 1 Ann",
    output: """
      Field area: 9

      Grower  Share  Agreed area  Area  Surplus or shortage  Road frontage
      Ann     1      9            9     none                 6

      Worst shortage: 0
      Tried 1 division:
        1 valid

      """,
  },
  // Slanting fences, with every figure in full.
  Case {
    input: slanting,
    output: """
      Field area: 27352

      Grower  Share  Agreed area        Area                        Surplus or shortage          Road frontage
      Cy      1/6    13676/3 ≈ 4558.67  289719177/63550 ≈ 4558.92   surplus 47731/190650 ≈ 0.25  ≈ 92.55
      Bo      1/3    27352/3 ≈ 9117.33  115883163/12710 ≈ 9117.48   surplus 5569/38130 ≈ 0.15    ≈ 67.75
      Ann     1/2    13676              434542304/31775 ≈ 13675.60  shortage 12596/31775 ≈ 0.40  ≈ 95.83

      Fence 1, on the line 32x - y = 3056
        between Cy to the north-west and Bo to the south-east
        from (97891/1025 ≈ 95.50, 112/1025 ≈ 0.11) to (3056/31 ≈ 98.58, 3056/31 ≈ 98.58)

      Fence 2, on the line 32x - y = 5225
        between Bo to the north-west and Ann to the south-east
        from (167299/1025 ≈ 163.22, -2057/1025 ≈ -2.01) to (5225/31 ≈ 168.55, 5225/31 ≈ 168.55)

      Worst shortage: 12596/31775 ≈ 0.40
      Tried 48 divisions:
        48 valid

      """,
  },
  // A file from a Windows editor, with clockwise corners, decimal shares and a `#` in a name.
  Case {
    input: "\u{feff}# Clockwise, with the lane to the south\r\nroad A D\r\n"
      + "share 0.25 Ann Lee\r\nshare 0.75 Farm #2\r\n\r\n"
      + "corner A 0 0\r\ncorner B 0 40\r\ncorner C 80 60\r\ncorner D 80 0\r\n"
      + "direction 0 1  # north\r\nfrontage 12.5\r\n",
    output: """
      Field area: 4000

      Grower   Share  Agreed area  Area               Surplus or shortage     Road frontage
      Ann Lee  1/4    1000         7889/8 ≈ 986.13    shortage 111/8 ≈ 13.88  23
      Farm     3/4    3000         24111/8 ≈ 3013.88  surplus 111/8 ≈ 13.88   57

      Fence 1, on the line x = 23
        between Ann Lee to the west and Farm to the east
        from (23, 0) to (23, 45.75)

      Worst shortage: 111/8 ≈ 13.88
      Tried 4 divisions:
        4 valid

      """,
  },
  // In a U-shaped field, a level fence would leave a share in two pieces.
  Case {
    input: """
      corner A 0 0
      corner B 60 0
      corner C 60 60
      corner D 40 60
      corner E 40 20
      corner F 20 20
      corner G 20 60
      corner H 0 60
      road A B
      road B C
      direction 1 0
      direction 0 1
      share 1/2 Ann
      share 1/2 Bo
      """,
    output: """
      Field area: 2800

      Grower  Share  Agreed area  Area  Surplus or shortage  Road frontage
      Ann     1/2    1400         1400  none                 30
      Bo      1/2    1400         1400  none                 90

      Fence 1, on the line x = 30
        between Ann to the west and Bo to the east
        from (30, 0) to (30, 20)

      Worst shortage: 0
      Tried 12 divisions:
        6 valid
        6 rejected because a share falls into separate pieces

      """,
  },
  // The fence stands on a corner, and each share has just the required frontage.
  Case {
    input: """
      corner A 0 0
      corner B 60 0
      corner C 60 20
      corner D 20 20
      corner E 20 40
      corner F 0 40
      road B C
      road D E
      direction 0 1
      share 1/2 Ann
      share 1/2 Bo
      frontage 20
      """,
    output: """
      Field area: 1600

      Grower  Share  Agreed area  Area  Surplus or shortage  Road frontage
      Ann     1/2    800          800   none                 20
      Bo      1/2    800          800   none                 20

      Fence 1, on the line x = 20
        between Ann to the west and Bo to the east
        from (20, 0) to (20, 20)

      Worst shortage: 0
      Tried 6 divisions:
        4 valid
        2 rejected because a share lacks road frontage

      """,
  },
  // The second direction is a multiple of the first one's opposite, so it isn't tried again.
  Case {
    input: """
      corner A 0 0
      corner B 60 0
      corner C 0 60
      road A B
      direction 1 -1
      direction -3 3
      share 1/4 Ann
      share 3/4 Bo
      """,
    output: """
      Field area: 1800

      Grower  Share  Agreed area  Area  Surplus or shortage  Road frontage
      Ann     1/4    450          450   none                 30
      Bo      3/4    1350         1350  none                 30

      Fence 1, on the line x + y = 30
        between Ann to the south-west and Bo to the north-east
        from (30, 0) to (0, 30)

      Worst shortage: 0
      Tried 5 divisions:
        5 valid

      """,
  },
  // Six shares, whose counts are printed with commas.
  Case {
    input: """
      corner A 0 0
      corner B 210 0
      corner C 210 40
      corner D 0 40
      road A B
      direction 0 1
      share 2/7 Ann
      share 5/21 Bo
      share 4/21 Cy
      share 1/7 Di
      share 2/21 Ed
      share 1/21 Flo
      frontage 10
      """,
    output: """
      Field area: 8400

      Grower  Share  Agreed area  Area  Surplus or shortage  Road frontage
      Ann     2/7    2400         2400  none                 60
      Bo      5/21   2000         2000  none                 50
      Cy      4/21   1600         1600  none                 40
      Di      1/7    1200         1200  none                 30
      Ed      2/21   800          800   none                 20
      Flo     1/21   400          400   none                 10

      Fence 1, on the line x = 60
        between Ann to the west and Bo to the east
        from (60, 0) to (60, 40)

      Fence 2, on the line x = 110
        between Bo to the west and Cy to the east
        from (110, 0) to (110, 40)

      Fence 3, on the line x = 150
        between Cy to the west and Di to the east
        from (150, 0) to (150, 40)

      Fence 4, on the line x = 180
        between Di to the west and Ed to the east
        from (180, 0) to (180, 40)

      Fence 5, on the line x = 200
        between Ed to the west and Flo to the east
        from (200, 0) to (200, 40)

      Worst shortage: 0
      Tried 174,960 divisions:
        116,640 valid
        58,320 rejected because a share lacks road frontage

      """,
  },
]
