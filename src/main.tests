// These tests run the real main on a simulated machine.
import random
import server/scenarios { CommandResult, run_command, start_command, write_file }
import ./cases { Case, caveat, l_shape, meadow, rectangle, triangle }
import ./decimal_cases { decimal_cases }
import ./plain_cases { plain_cases }
import ./refusal_cases { refusal_cases }
import ./site_cases { site_cases }
import ./tie_cases { tie_cases }

// Runs `scene` on a machine that has the command, the meadow and a file that isn't text.
pub fn with_tool(scene: fn()) {
  files: [(Str, [u8])] = [("meadow.txt", meadow.bytes), ("binary", [0xff])]
  scenarios.run(main, autostart: false, files: files, scene)
}

// Runs each case from standard input, and from a file with `option` before it and after it.
fn check_cases(cases: [Case], option: Str = "") {
  with_tool(() => {
    for case in cases {
      expected = CommandResult { exit_code: case.exit_code, stdout: case.output }
      expect run_command(option, input: case.input) == expected
      expect run_command("{option} -".trim(), input: case.input) == expected

      write_file("field.txt", case.input)
      expect run_command("{option} field.txt".trim()) == expected
      expect run_command("field.txt {option}".trim()) == expected
    }
  })
}

test "a field is read from a file or from standard input, and divided" with scenarios {
  check_cases(plain_cases)
}

test "a tie is settled by the next worst shortage" with scenarios { check_cases(tie_cases) }

test "fences go round the sites, and the report says who gets each" with scenarios {
  check_cases(site_cases)
}

test "a site on the boundary goes to the plot that it borders, however wide the clearance"
    with scenarios {
  sites = "{triangle}direction 0 1\nsite east 6 0\nsite west 0 0 0 3\n"
  with_tool(() => {
    expect run_command("", input: "{sites}share 1/2 Ann\nshare 1/2 Bo\nclearance 3").stdout
      .contains("\n\nSite east goes to Bo\nSite west goes to Ann\n\nWorst shortage: 2.25\n")
    expect run_command("", input: "{sites}share 1 Ann\nclearance 100").stdout
      .contains(" 6\n\nSite east goes to Ann\nSite west goes to Ann\n\nWorst shortage: 0\n")
  })
}

test "a building whose wall crosses a notch is accepted, and goes whole to one grower"
    with scenarios {
  // The wall from (30, 55) to (10, 35) passes outside the corner E. With no barn, the fence would
  // stand at x = 43.
  field = "{l_shape}share 1/2 Ann\nshare 1/2 Bo\nsite barn 10 35 50 35 30 55"
  with_tool(() => {
    ran = run_command("", input: field)
    expect ran.exit_code == 0
    expect ran.stdout.contains("on the line x = 51\n  between Ann to the west and Bo to the east\n")
    expect ran.stdout.contains("\nSite barn goes to Ann\n")
  })
}

test "if no division is valid, the report says why, and whether that's final" with scenarios {
  check_cases(refusal_cases, each("", "--decimal"))
}

// This doesn't look at which divisions are tried. A rectangle has a valid one just when its road is
// long enough to give every share the frontage.
test "a refusal never sounds final while there's a valid division" (seed: u64) with scenarios {
  var rng = random.new(seed)
  weights = List.filled_by(1 + rng.below(4), _ => 1 + rng.below(20))
  (width, frontage) = (1 + rng.below(100), 1 + rng.below(30))
  var input = "{rectangle(width)}frontage {frontage}\n"
  for at, weight in weights { input.add("share {weight}/{weights.sum()} G{at}\n") }

  with_tool(() => {
    ran = run_command(each("", "--decimal"), input: input)
    if weights.size * frontage <= width {
      expect ran.exit_code == 0 or (ran.exit_code == 1 and ran.stdout.ends_with(caveat))
    } else {
      expect ran.exit_code == 1
    }
  })
}

fn refusal(message: Str) -> CommandResult {
  CommandResult { exit_code: 2, stderr: "field-share: {message}\n" }
}

test "input that can't be used exits with 2" with scenarios {
  with_tool(() => {
    expect run_command("", input: "\nroad A") == refusal("line 2: expected `road CORNER CORNER`")
    expect run_command("binary") == refusal("the input isn't UTF-8 text")
    expect run_command("missing") == refusal("missing: no such file or folder")
    expect run_command("meadow.txt meadow.txt").exit_code == 2
    help = run_command("--help").stdout
    for line in [
      "corner NAME X Y",
      "site NAME X Y [X Y ...]",
      "keep SITE GROWER",
      "clearance LENGTH",
      "--decimal",
      "to two places",
    ] {
      expect help.contains(line)
    }
  })
}

test "a site outside the field is refused, and so is a keeper who has no share" with scenarios {
  field = "{l_shape}share 1/2 Ann\nshare 1/2 Bo"
  with_tool(() => {
    expect run_command("", input: "{field}\nsite barn 15 35 25 35 25 45 15 45\n")
      == refusal("line 11: (15, 45) is outside the field")
    expect run_command("", input: "{field}\nkeep well Cy\nsite well 30 10\n")
      == refusal("line 11: there's no grower named Cy")
  })
}

test "a boundary that crosses itself is refused, and so are shares that only nearly add up"
    with scenarios {
  rest = "road A B\ndirection 0 1\n"
  crossed = "corner A 0 0\ncorner B 60 40\ncorner C 60 0\ncorner D 0 40\n{rest}"
  plain = "corner A 0 0\ncorner B 60 0\ncorner C 60 40\ncorner D 0 40\n{rest}"
  with_tool(() => {
    expect run_command("", input: "{crossed}share 1 Ann\n")
      == refusal("edges A-B and C-D cross or touch")
    expect run_command("", input: "{plain}share 0.33 Ann\nshare 0.33 Bo\nshare 0.33 Cy\n")
      == refusal("the shares add up to 99/100, not 1")
  })
}

test "names that are the same in capitals can't be two growers" with scenarios {
  with_tool(() => {
    expect run_command("", input: "{rectangle(100)}share 1/2 Işık\nshare 1/2 IŞIK\n")
      == refusal("line 8: IŞIK already has a share")
    expect run_command(
      "",
      input: "{rectangle(100)}share 1/2 Sıla\nshare 1/2 Sila\nsite well 10 10\nkeep well SILA\n",
    ) == refusal("line 8: Sila already has a share")
  })
}

test "--decimal prints plain decimals, for a file or for standard input" with scenarios {
  check_cases(decimal_cases, "--decimal")
}

test "--decimal changes no message about input that can't be used" with scenarios {
  with_tool(() => {
    for arguments in ["", "binary", "missing", "meadow.txt meadow.txt"] {
      ran = run_command("--decimal {arguments}".trim(), input: "road A")
      expect ran.exit_code == 2 and ran == run_command(arguments, input: "road A")
    }
  })
}

test "lost output exits with 3, whatever the command was going to say" with scenarios {
  with_tool(() => {
    write_file("landlocked.txt", "{triangle}direction 1 0\nshare 1/2 Ann\nshare 1/2 Bo")
    process =
      start_command(each("meadow.txt", "--decimal meadow.txt", "landlocked.txt", "--help", "-h"))
    process.close_output()
    expect process.wait_for_exit(1m) == 3
  })
}
