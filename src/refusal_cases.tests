// Fields for which no valid division is found. `--decimal` changes nothing that's printed for them.
import ./cases { Case, caveat, rectangle, triangle }

pub const refusal_cases: List<Case> = [
  // Each reason has its own count.
  Case {
    input: "{triangle}direction 1 0\nshare 1/2 Ann\nshare 1/2 Bo",
    output: """
      No valid division was found.
      Tried 4 divisions:
        0 valid
        2 rejected because a share gets no land
        2 rejected because a share lacks road frontage

      """
      + caveat,
    exit_code: 1,
  },
  // The road is too short for both shares.
  Case {
    input: """
      corner A 0 0
      corner B 120 0
      corner C 120 60
      corner D 0 60
      road A B
      direction 0 1
      share 1/2 Ann
      share 1/2 Bo
      frontage 70
      """,
    output: """
      No valid division was found.
      Tried 6 divisions:
        0 valid
        6 rejected because a share lacks road frontage

      """
      + caveat,
    exit_code: 1,
  },
  // A fence at x = 88 is valid, but isn't tried.
  Case {
    input: rectangle(100) + """
      share 9/10 Ann
      share 1/10 Bo
      frontage 12

      """,
    output: """
      No valid division was found.
      Tried 6 divisions:
        0 valid
        6 rejected because a share lacks road frontage

      """
      + caveat,
    exit_code: 1,
  },
  // Fences at x = 63 and 99 are valid, but aren't tried.
  Case {
    input: rectangle(100) + """
      share 1/2 Ann
      share 9/20 Bo
      share 1/20 Cy
      site pump 1 10
      site well 62 10
      keep pump Ann
      keep well Ann

      """,
    output: """
      No valid division was found.
      Tried 6 divisions:
        0 valid
        6 rejected because a share gets no land

      """
      + caveat,
    exit_code: 1,
  },
  // One share has no fence, so its refusal is final.
  Case {
    input: "{rectangle(100)}share 1 Ann\nfrontage 120\n",
    output: """
      No valid division was found.
      Tried 1 division:
        0 valid
        1 rejected because a share lacks road frontage

      """,
    exit_code: 1,
  },
]
