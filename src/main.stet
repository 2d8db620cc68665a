import cli
import io
import system
import ./input
import ./report
import ./search

// Divides a field into shares with parallel fences. FILE, or standard input if there's none, has
// these lines:
//
//   corner NAME X Y          each corner, in order round the field
//   road CORNER CORNER       each edge that faces a road
//   direction X Y            each way that the fences may run, such as 0 1 for north
//   share FRACTION GROWER    up to six shares, such as 1/3, that add up to 1
//   frontage LENGTH          the road that each share needs (optional)
//   site NAME X Y [X Y ...]  each well or building that the fences have to go round
//   keep SITE GROWER         who must get a site (optional)
//   clearance LENGTH         the least distance from a site to a fence (optional)
data Options {
  file: cli.FileOrDash?,
  decimal: Bool,  // print areas, frontages and fence ends to two places, in place of fractions
}

Options is cli.Cli { file as "FILE" }

const no_division: u8 = 1
const bad_input: u8 = 2
const output_lost: u8 = 3

fn complain(code: u8, message: Str) -> u8 {
  io.report(code, "field-share: {system.unquoted_line(message)}")
}

// Returns `code`, unless the text couldn't be written.
fn answer(code: u8, text: Str) -> u8 {
  io.write_stdout(text) catch e {
    return complain(output_lost, "the output is incomplete: {e}")
  }

  code
}

fn main() -> u8 {
  options = cli.read<Options>("field-share", prints_help: false) catch e {
    if e.reason is not :help { return cli.report(e) }
    return answer(0, e.help.map(line => line.unquoted() + "\n").join(""))
  }

  bytes = io.reader_or_stdin(options.file?.path()).read_all() catch e {
    return complain(bad_input, "{e.unquoted()}")
  }

  text = bytes.utf8() else return complain(bad_input, "the input isn't UTF-8 text")
  request = input.parse(text) catch mistake { return complain(bad_input, "{mistake}") }

  contest = search.divide(request)
  notation: report.Notation = if options.decimal { :decimal } else { :exact }
  code = if contest.winner is none { no_division } else { 0 }
  answer(code, report.write(request, contest, notation))
}
