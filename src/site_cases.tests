// Fields with sites, and all that's printed for each.
import ./cases { Case, caveat, rectangle }

pub const site_cases: List<Case> = [
  // The barn moves fence 1 to 32 or 52, and fence 2 is aimed again.
  Case {
    input: """
      corner A 0 0
      corner B 120 0
      corner C 120 50
      corner D 0 50
      road A B
      direction 0 1
      share 1/3 Ann
      share 1/3 Bo
      share 1/3 Cy
      site barn 34 10 50 10 50 22 34 22
      clearance 2
      """,
    output: """
      Field area: 6000

      Grower  Share  Agreed area  Area  Surplus or shortage  Road frontage
      Ann     1/3    2000         2600  surplus 600          52
      Bo      1/3    2000         1700  shortage 300         34
      Cy      1/3    2000         1700  shortage 300         34

      Fence 1, on the line x = 52
        between Ann to the west and Bo to the east
        from (52, 0) to (52, 50)

      Fence 2, on the line x = 86
        between Bo to the west and Cy to the east
        from (86, 0) to (86, 50)

      Site barn goes to Ann

      Worst shortage: 300
      Tried 36 divisions:
        36 valid

      """,
  },
  // The meadow, with a kept well and a kept barn.
  Case {
    input: """
      corner A 0 0
      corner B 120 0
      corner C 130 70
      corner D 70 45
      corner E 10 80
      road A B
      road B C
      direction 0 1
      direction 1 0
      direction 1 2
      share 1/2 Ann
      share 1/3 Bo
      share 1/6 Cy
      frontage 15
      site well 100 20
      site barn 10 8 24 8 24 18 10 18
      keep well Ann
      keep barn Cy
      clearance 3
      """,
    output: """
      Field area: 7250

      Grower  Share  Agreed area       Area                Surplus or shortage       Road frontage
      Cy      1/6    3625/3 ≈ 1208.33  40217/24 ≈ 1675.71  surplus 3739/8 ≈ 467.38   27
      Bo      1/3    7250/3 ≈ 2416.67  52651/24 ≈ 2193.79  shortage 1783/8 ≈ 222.88  37
      Ann     1/2    3625              3380.5              shortage 244.5            ≈ 126.71

      Fence 1, on the line x = 27
        between Cy to the west and Bo to the east
        from (27, 0) to (27, 841/12 ≈ 70.08)

      Fence 2, on the line x = 64
        between Bo to the west and Ann to the east
        from (64, 0) to (64, 48.5)

      Site well goes to Ann
      Site barn goes to Cy

      Worst shortage: 244.5
      Tried 22 divisions:
        6 valid
        4 rejected because a share lacks road frontage
        12 rejected because the sites leave no room for a fence

      """,
  },
  // A keep comes before its site, and another spells the grower's name differently.
  Case {
    input: """
      keep well Di Lee
      corner A 0 0
      corner B 100 0
      corner C 100 40
      corner D 0 40
      road A B
      direction 0 1
      share 1/2 Ann
      share 1/2 Di Lee
      site well 45 30
      site gate 60 0
      keep gate DI  lee
      """,
    output: """
      Field area: 4000

      Grower  Share  Agreed area  Area  Surplus or shortage  Road frontage
      Ann     1/2    2000         1760  shortage 240         44
      Di Lee  1/2    2000         2240  surplus 240          56

      Fence 1, on the line x = 44
        between Ann to the west and Di Lee to the east
        from (44, 0) to (44, 40)

      Site well goes to Di Lee
      Site gate goes to Di Lee

      Worst shortage: 240
      Tried 2 divisions:
        2 valid

      """,
  },
  // A keeper's name may be in Turkish capitals, and is printed as the share has it.
  Case {
    input: rectangle(100) + """
      share 3/5 Işık
      share 2/5 İpek
      site well 90 10
      site barn 10 20 20 20 20 30 10 30
      keep well IŞIK
      keep barn ipek
      """,
    output: """
      Field area: 5000

      Grower  Share  Agreed area  Area  Surplus or shortage  Road frontage
      İpek    2/5    2000         2000  none                 40
      Işık    3/5    3000         3000  none                 60

      Fence 1, on the line x = 40
        between İpek to the west and Işık to the east
        from (40, 0) to (40, 50)

      Site well goes to Işık
      Site barn goes to İpek

      Worst shortage: 0
      Tried 4 divisions:
        3 valid
        1 rejected because the sites leave no room for a fence

      """,
  },
  // The clearance is measured square to a slanting fence.
  Case {
    input: """
      corner A 0 0
      corner B 60 0
      corner C 60 40
      corner D 0 40
      road A B
      road C D
      direction 1 1
      share 1/2 Ann
      share 1/2 Bo
      site oak 30 21
      clearance 2.5
      """,
    output: """
      Field area: 2400

      Grower  Share  Agreed area  Area  Surplus or shortage  Road frontage
      Ann     1/2    1200         1320  surplus 120          66
      Bo      1/2    1200         1080  shortage 120         54

      Fence 1, on the line x - y = 13
        between Ann to the north-west and Bo to the south-east
        from (13, 0) to (53, 40)

      Site oak goes to Ann

      Worst shortage: 120
      Tried 4 divisions:
        4 valid

      """,
  },
  // Two buildings leave no gap, and a second fence has to be pinned.
  Case {
    input: """
      corner A 0 0
      corner B 120 0
      corner C 120 10
      corner D 0 10
      road A B
      direction 0 1
      share 1/2 Ann
      share 5/12 Bo
      share 1/12 Cy
      site barn 50 2 64 2 64 8 50 8
      site shed 65 2 77 2 77 6 65 6
      site pump 104 5
      keep barn Bo
      keep pump Cy
      clearance 1
      """,
    output: """
      Field area: 1200

      Grower  Share  Agreed area  Area  Surplus or shortage  Road frontage
      Ann     1/2    600          490   shortage 110         49
      Bo      5/12   500          540   surplus 40           54
      Cy      1/12   100          170   surplus 70           17

      Fence 1, on the line x = 49
        between Ann to the west and Bo to the east
        from (49, 0) to (49, 10)

      Fence 2, on the line x = 103
        between Bo to the west and Cy to the east
        from (103, 0) to (103, 10)

      Site barn goes to Bo
      Site shed goes to Bo
      Site pump goes to Cy

      Worst shortage: 110
      Tried 6 divisions:
        1 valid
        2 rejected because a share gets no land
        3 rejected because the sites leave no room for a fence

      """,
  },
  // The kept sites overlap, so no fence can part them.
  Case {
    input: """
      corner A 0 0
      corner B 100 0
      corner C 100 40
      corner D 0 40
      road A B
      direction 0 1
      share 1/2 Ann
      share 1/2 Bo
      site well 30 10
      site pond 28 30 36 30 32 36
      keep well Ann
      keep pond Bo
      """,
    output: """
      No valid division was found.
      Tried 2 divisions:
        0 valid
        2 rejected because the sites leave no room for a fence

      """
      + caveat,
    exit_code: 1,
  },
]
