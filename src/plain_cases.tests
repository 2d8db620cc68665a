// Fields without sites, and all that's printed for each.
import ./cases { Case, meadow, slanting, triangle }

pub const plain_cases: List<Case> = [
  // The example in README.md.
  Case {
    input: meadow,
    output: """
      Field area: 7250

      Grower  Share  Agreed area       Area                Surplus or shortage     Road frontage
      Ann     1/2    3625              86873/24 ≈ 3619.71  shortage 127/24 ≈ 5.29  59
      Bo      1/3    7250/3 ≈ 2416.67  58087/24 ≈ 2420.29  surplus 29/8 ≈ 3.63     47
      Cy      1/6    3625/3 ≈ 1208.33  1210                surplus 5/3 ≈ 1.67      ≈ 84.71

      Fence 1, on the line x = 59
        between Ann to the west and Bo to the east
        from (59, 0) to (59, 617/12 ≈ 51.42)

      Fence 2, on the line x = 106
        between Bo to the west and Cy to the east
        from (106, 0) to (106, 60)

      Worst shortage: 127/24 ≈ 5.29
      Tried 72 divisions:
        48 valid
        8 rejected because a share falls into separate pieces
        16 rejected because a share lacks road frontage

      """,
  },
  // A single share needs no fence.
  Case {
    input: "{triangle}direction 0 1\nshare 1 Ann",
    output: """
      Field area: 9

      Grower  Share  Agreed area  Area  Surplus or shortage  Road frontage
      Ann     1      9            9     none                 6

      Worst shortage: 0
      Tried 1 division:
        1 valid

      """,
  },
  // Slanting fences, with every figure in full.
  Case {
    input: slanting,
    output: """
      Field area: 27352

      Grower  Share  Agreed area        Area                        Surplus or shortage          Road frontage
      Cy      1/6    13676/3 ≈ 4558.67  289719177/63550 ≈ 4558.92   surplus 47731/190650 ≈ 0.25  ≈ 92.55
      Bo      1/3    27352/3 ≈ 9117.33  115883163/12710 ≈ 9117.48   surplus 5569/38130 ≈ 0.15    ≈ 67.75
      Ann     1/2    13676              434542304/31775 ≈ 13675.60  shortage 12596/31775 ≈ 0.40  ≈ 95.83

      Fence 1, on the line 32x - y = 3056
        between Cy to the north-west and Bo to the south-east
        from (97891/1025 ≈ 95.50, 112/1025 ≈ 0.11) to (3056/31 ≈ 98.58, 3056/31 ≈ 98.58)

      Fence 2, on the line 32x - y = 5225
        between Bo to the north-west and Ann to the south-east
        from (167299/1025 ≈ 163.22, -2057/1025 ≈ -2.01) to (5225/31 ≈ 168.55, 5225/31 ≈ 168.55)

      Worst shortage: 12596/31775 ≈ 0.40
      Tried 48 divisions:
        48 valid

      """,
  },
]
