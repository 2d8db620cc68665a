// Fields, and all that's printed for each with `--decimal`.
import ./cases { Case, slanting }

pub const decimal_cases: List<Case> = [
  // Long fractions are rounded. plain_cases.tests has the same report in full.
  Case {
    input: slanting,
    output: """
      Field area: 27352.00

      Grower  Share  Agreed area  Area      Surplus or shortage  Road frontage
      Cy      1/6    4558.67      4558.92   surplus 0.25         92.55
      Bo      1/3    9117.33      9117.48   surplus 0.15         67.75
      Ann     1/2    13676.00     13675.60  shortage 0.40        95.83

      Fence 1, on the line 32x - y = 3056
        between Cy to the north-west and Bo to the south-east
        from (95.50, 0.11) to (98.58, 98.58)

      Fence 2, on the line 32x - y = 5225
        between Bo to the north-west and Ann to the south-east
        from (163.22, -2.01) to (168.55, 168.55)

      Worst shortage: 0.40
      Tried 48 divisions:
        48 valid

      """,
  },
  // Exact shares say `none`, and whole numbers still have two places.
  Case {
    input: """
      corner A 0 0
      corner B 120 0
      corner C 120 60
      corner D 0 60
      road A B
      direction 0 1
      share 1/2 Ann
      share 1/3 Bo
      share 1/6 Cy
      frontage 10
      """,
    output: """
      Field area: 7200.00

      Grower  Share  Agreed area  Area     Surplus or shortage  Road frontage
      Ann     1/2    3600.00      3600.00  none                 60.00
      Bo      1/3    2400.00      2400.00  none                 40.00
      Cy      1/6    1200.00      1200.00  none                 20.00

      Fence 1, on the line x = 60
        between Ann to the west and Bo to the east
        from (60.00, 0.00) to (60.00, 60.00)

      Fence 2, on the line x = 100
        between Bo to the west and Cy to the east
        from (100.00, 0.00) to (100.00, 60.00)

      Worst shortage: 0.00
      Tried 54 divisions:
        54 valid

      """,
  },
  // Sites, and rejected divisions.
  Case {
    input: """
      corner A -12 4
      corner B 180 -4
      corner C 227 78
      corner D 129 131
      corner E -11 62
      road A B
      direction 8 192
      direction 0 1
      share 3/10 Ann
      share 3/10 Bo
      share 1/5 Cy
      share 1/5 Di
      frontage 6
      site barn 88 27 108 27 108 39 88 39
      site well 134 54
      keep barn Ann
      keep well Cy
      clearance 2
      """,
    output: """
      Field area: 22045.00

      Grower  Share  Agreed area  Area     Surplus or shortage  Road frontage
      Bo      3/10   6613.50      6614.51  surplus 1.01         81.22
      Ann     3/10   6613.50      6615.40  surplus 1.90         55.91
      Cy      1/5    4409.00      4408.56  shortage 0.44        35.76
      Di      1/5    4409.00      4406.53  shortage 2.47        19.27

      Fence 1, on the line 24x - y = 1659
        between Bo to the north-west and Ann to the south-east
        from (69.15, 0.62) to (73.44, 103.62)

      Fence 2, on the line 24x - y = 3002
        between Ann to the north-west and Cy to the south-east
        from (125.01, -1.71) to (130.51, 130.18)

      Fence 3, on the line 24x - y = 3861
        between Cy to the north-west and Di to the south-east
        from (160.74, -3.20) to (165.51, 111.25)

      Site barn goes to Ann
      Site well goes to Cy

      Worst shortage: 2.47
      Tried 88 divisions:
        56 valid
        4 rejected because a share gets no land
        4 rejected because a share lacks road frontage
        24 rejected because the sites leave no room for a fence

      """,
  },
  // The fence ends at y = -1/8, and the half goes away from zero.
  Case {
    input: """
      corner A 0 0
      corner B 64 -1
      corner C 64 40
      corner D 0 40
      road A B
      direction 0 1
      share 1/8 Ann
      share 7/8 Bo
      """,
    output: """
      Field area: 2592.00

      Grower  Share  Agreed area  Area     Surplus or shortage  Road frontage
      Ann     1/8    324.00       320.50   shortage 3.50        8.00
      Bo      7/8    2268.00      2271.50  surplus 3.50         56.01

      Fence 1, on the line x = 8
        between Ann to the west and Bo to the east
        from (8.00, -0.13) to (8.00, 40.00)

      Worst shortage: 3.50
      Tried 4 divisions:
        4 valid

      """,
  },
  // The shares are only nearly exact, and the fence ends just below y = 0.
  Case {
    input: """
      corner A 0 0
      corner B 250 -1
      corner C 250 41
      corner D 0 40
      road A B
      direction 0 1
      share 4/1025 Ann
      share 1021/1025 Bo
      """,
    output: """
      Field area: 10250.00

      Grower  Share      Agreed area  Area      Surplus or shortage  Road frontage
      Ann     4/1025     40.00        40.00     surplus 0.00         1.00
      Bo      1021/1025  10210.00     10210.00  shortage 0.00        249.00

      Fence 1, on the line x = 1
        between Ann to the west and Bo to the east
        from (1.00, 0.00) to (1.00, 40.00)

      Worst shortage: 0.00
      Tried 4 divisions:
        2 valid
        2 rejected because a share gets no land

      """,
  },
  // The areas are exactly 0.875 and 1.125, so Ann's is rounded down, and her agreed area with it.
  Case {
    input: """
      corner A 0 0
      corner B 4 0
      corner C 0 1
      road A B
      direction 0 1
      share 7/16 Ann
      share 9/16 Bo
      """,
    output: """
      Field area: 2.00

      Grower  Share  Agreed area  Area  Surplus or shortage  Road frontage
      Ann     7/16   0.87         0.87  none                 1.00
      Bo      9/16   1.13         1.13  none                 3.00

      Fence 1, on the line x = 1
        between Ann to the west and Bo to the east
        from (1.00, 0.00) to (1.00, 0.75)

      Worst shortage: 0.00
      Tried 5 divisions:
        4 valid
        1 rejected because a share gets no land

      """,
  },
  // Only Bo's share is exact, so Ann's agreed area of 118.125 is still rounded alone.
  Case {
    input: """
      corner A 0 0
      corner B 12 0
      corner C 12 15
      corner D 0 30
      road A B
      direction 0 1
      share 7/16 Ann
      share 5/16 Bo
      share 1/4 Cy
      """,
    output: """
      Field area: 270.00

      Grower  Share  Agreed area  Area    Surplus or shortage  Road frontage
      Bo      5/16   84.37        84.37   none                 3.00
      Ann     7/16   118.13       115.63  shortage 2.50        5.00
      Cy      1/4    67.50        70.00   surplus 2.50         4.00

      Fence 1, on the line x = 3
        between Bo to the west and Ann to the east
        from (3.00, 0.00) to (3.00, 26.25)

      Fence 2, on the line x = 8
        between Ann to the west and Cy to the east
        from (8.00, 0.00) to (8.00, 20.00)

      Worst shortage: 2.50
      Tried 28 divisions:
        28 valid

      """,
  },
  // A single share has no fence to keep clear of a site, and its frontage is irrational.
  Case {
    input: """
      corner A 0 0
      corner B 30 0
      corner C 0 15
      road B C
      direction 0 1
      share 1 Ann
      site well 0 5
      clearance 100
      """,
    output: """
      Field area: 225.00

      Grower  Share  Agreed area  Area    Surplus or shortage  Road frontage
      Ann     1      225.00       225.00  none                 33.54

      Site well goes to Ann

      Worst shortage: 0.00
      Tried 1 division:
        1 valid

      """,
  },
]
