// What the files of cases have in common. main.tests runs them.

// An input, with all that the command prints for it.
pub data Case { input: Text, output: Text, exit_code: u8 = 0 }

pub const meadow: Str = embed "../examples/meadow.txt"

pub const triangle = "corner A 0 0\ncorner B 6 0\ncorner C 0 3\nroad A B\n"

// A field `width` by 50, with a road along its south edge and fences that run north.
pub fn rectangle(width: Int) -> Text {
  "corner A 0 0\ncorner B {width} 0\ncorner C {width} 50\ncorner D 0 50\nroad A B\ndirection 0 1\n"
}

// A field with its north-west corner cut out, a road along its south edge and fences that run
// north.
pub const l_shape = """
  corner A 0 0
  corner B 80 0
  corner C 80 60
  corner D 20 60
  corner E 20 40
  corner F 0 40
  road A B
  direction 0 1

  """

// A whole input whose fences slant, so that its exact figures are long fractions.
pub const slanting = """
  corner A 3 3
  corner B 259 -5
  corner C 249 113
  corner D 229 117
  corner E 194 194
  road A B
  direction 8 256
  direction 0 1
  share 1/2 Ann
  share 1/3 Bo
  share 1/6 Cy
  frontage 15
  """

// What follows the counts when two or more shares have no valid division.
pub const caveat = """

  Not every position of the fences was tried, so this doesn't prove that there is none.
  You could try other directions, or slightly different shares.

  """
