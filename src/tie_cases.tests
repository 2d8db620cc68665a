// Fields that try the rule for ties, and all that's printed for each.
import ./cases { Case, l_shape }

pub const tie_cases: List<Case> = [
  // An L-shaped field, where only one grower need be short.
  Case {
    input: l_shape + """
      share 1/2 Ann
      share 1/4 Bo
      share 1/4 Cy
      frontage 10
      """,
    output: """
      Field area: 4400

      Grower  Share  Agreed area  Area  Surplus or shortage  Road frontage
      Bo      1/4    1100         1100  none                 25
      Ann     1/2    2200         2220  surplus 20           37
      Cy      1/4    1100         1080  shortage 20          18

      Fence 1, on the line x = 25
        between Bo to the west and Ann to the east
        from (25, 0) to (25, 60)

      Fence 2, on the line x = 62
        between Ann to the west and Cy to the east
        from (62, 0) to (62, 60)

      Worst shortage: 20
      Tried 32 divisions:
        32 valid

      """,
  },
  // The first direction leaves two growers short, and the second only one.
  Case {
    input: """
      corner A 0 0
      corner B 60 0
      corner C 60 100
      corner D 30 100
      corner E 30 70
      corner F 0 70
      road A B
      road B C
      direction 1 0
      direction 0 1
      share 1/3 Ann
      share 1/3 Bo
      share 1/3 Cy
      frontage 10
      """,
    output: """
      Field area: 5100

      Grower  Share  Agreed area  Area  Surplus or shortage  Road frontage
      Ann     1/3    1700         1680  shortage 20          24
      Bo      1/3    1700         1720  surplus 20           19
      Cy      1/3    1700         1700  none                 117

      Fence 1, on the line x = 24
        between Ann to the west and Bo to the east
        from (24, 0) to (24, 70)

      Fence 2, on the line x = 43
        between Bo to the west and Cy to the east
        from (43, 0) to (43, 100)

      Worst shortage: 20
      Tried 60 divisions:
        60 valid

      """,
  },
  // Four equal shares, where the third worst shortage decides.
  Case {
    input: """
      corner A 0 0
      corner B 160 0
      corner C 160 100
      corner D 140 100
      corner E 140 60
      corner F 0 60
      road A B
      direction 0 1
      share 1/4 Ann
      share 1/4 Bo
      share 1/4 Cy
      share 1/4 Di
      frontage 10
      """,
    output: """
      Field area: 10400

      Grower  Share  Agreed area  Area  Surplus or shortage  Road frontage
      Ann     1/4    2600         2580  shortage 20          43
      Bo      1/4    2600         2580  shortage 20          43
      Cy      1/4    2600         2640  surplus 40           44
      Di      1/4    2600         2600  none                 30

      Fence 1, on the line x = 43
        between Ann to the west and Bo to the east
        from (43, 0) to (43, 60)

      Fence 2, on the line x = 86
        between Bo to the west and Cy to the east
        from (86, 0) to (86, 60)

      Fence 3, on the line x = 130
        between Cy to the west and Di to the east
        from (130, 0) to (130, 60)

      Worst shortage: 20
      Tried 288 divisions:
        288 valid

      """,
  },
  // Only one grower is short, and the spare land is spread evenly.
  Case {
    input: """
      corner A 0 0
      corner B 60 0
      corner C 60 70
      corner D 40 70
      corner E 40 40
      corner F 0 40
      road A B
      road B C
      direction 1 0
      direction 0 1
      share 1/2 Ann
      share 1/4 Bo
      share 1/4 Cy
      """,
    output: """
      Field area: 3000

      Grower  Share  Agreed area  Area  Surplus or shortage  Road frontage
      Bo      1/4    750          760   surplus 10           19
      Cy      1/4    750          760   surplus 10           19
      Ann     1/2    1500         1480  shortage 20          92

      Fence 1, on the line x = 19
        between Bo to the west and Cy to the east
        from (19, 0) to (19, 40)

      Fence 2, on the line x = 38
        between Cy to the west and Ann to the east
        from (38, 0) to (38, 40)

      Worst shortage: 20
      Tried 56 divisions:
        56 valid

      """,
  },
  // The second worst shortage decides, though more growers are short, and by more in total.
  Case {
    input: """
      corner A 0 0
      corner B 90 0
      corner C 90 70
      corner D 0 80
      road A B
      direction 0 1
      share 3/10 Ann
      share 3/10 Bo
      share 1/5 Cy
      share 1/5 Di
      """,
    output: """
      Field area: 6750

      Grower  Share  Agreed area  Area                Surplus or shortage     Road frontage
      Cy      1/5    1350         24191/18 ≈ 1343.94  shortage 109/18 ≈ 6.06  17
      Di      1/5    1350         1388                surplus 38              18
      Ann     3/10   2025         2014.5              shortage 10.5           27
      Bo      3/10   2025         18032/9 ≈ 2003.56   shortage 193/9 ≈ 21.44  28

      Fence 1, on the line x = 17
        between Cy to the west and Di to the east
        from (17, 0) to (17, 703/9 ≈ 78.11)

      Fence 2, on the line x = 35
        between Di to the west and Ann to the east
        from (35, 0) to (35, 685/9 ≈ 76.11)

      Fence 3, on the line x = 62
        between Ann to the west and Bo to the east
        from (62, 0) to (62, 658/9 ≈ 73.11)

      Worst shortage: 193/9 ≈ 21.44
      Tried 192 divisions:
        192 valid

      """,
  },
  // The worst shortage still comes first: 20, 15, -35 beats the other direction's 25, 0, -25.
  Case {
    input: """
      corner A 0 0
      corner B 90 0
      corner C 90 70
      corner D 70 70
      corner E 70 50
      corner F 0 50
      road A B
      road B C
      direction 0 1
      direction 1 0
      share 1/2 Ann
      share 1/4 Bo
      share 1/4 Cy
      frontage 10
      """,
    output: """
      Field area: 4900

      Grower  Share  Agreed area  Area  Surplus or shortage  Road frontage
      Ann     1/2    2450         2430  shortage 20          117
      Bo      1/4    1225         1260  surplus 35           14
      Cy      1/4    1225         1210  shortage 15          29

      Fence 1, on the line y = 27
        between Ann to the south and Bo to the north
        from (90, 27) to (0, 27)

      Fence 2, on the line y = 41
        between Bo to the south and Cy to the north
        from (90, 41) to (0, 41)

      Worst shortage: 20
      Tried 56 divisions:
        56 valid

      """,
  },
  // The lists are the same all the way down, so the direction listed first wins, and then the
  // share listed first and the lower position.
  Case {
    input: """
      corner A 0 0
      corner B 100 0
      corner C 100 100
      corner D 0 100
      road A B
      road B C
      direction 1 0
      direction 0 1
      share 1/3 Ann
      share 1/3 Bo
      share 1/3 Cy
      """,
    output: """
      Field area: 10000

      Grower  Share  Agreed area        Area  Surplus or shortage     Road frontage
      Ann     1/3    10000/3 ≈ 3333.33  3300  shortage 100/3 ≈ 33.33  133
      Bo      1/3    10000/3 ≈ 3333.33  3300  shortage 100/3 ≈ 33.33  33
      Cy      1/3    10000/3 ≈ 3333.33  3400  surplus 200/3 ≈ 66.67   34

      Fence 1, on the line y = 33
        between Ann to the south and Bo to the north
        from (100, 33) to (0, 33)

      Fence 2, on the line y = 66
        between Bo to the south and Cy to the north
        from (100, 66) to (0, 66)

      Worst shortage: 100/3 ≈ 33.33
      Tried 48 divisions:
        48 valid

      """,
  },
  // A fence at x = 14 would be fairer still, but it's more than a step from its exact place.
  Case {
    input: """
      corner A 0 0
      corner B 60 0
      corner C 60 50
      corner D 40 50
      corner E 40 2
      corner F 0 2
      road A B
      direction 0 1
      share 1/27 Ann
      share 113/216 Bo
      share 95/216 Cy
      """,
    output: """
      Field area: 1080

      Grower  Share    Agreed area  Area  Surplus or shortage  Road frontage
      Cy      95/216   475          480   surplus 5            48
      Ann     1/27     40           50    surplus 10           1
      Bo      113/216  565          550   shortage 15          11

      Fence 1, on the line x = 48
        between Cy to the west and Ann to the east
        from (48, 0) to (48, 50)

      Fence 2, on the line x = 49
        between Ann to the west and Bo to the east
        from (49, 0) to (49, 50)

      Worst shortage: 15
      Tried 28 divisions:
        22 valid
        6 rejected because a share gets no land

      """,
  },
]
