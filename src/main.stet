// The command line, and the only module that touches files.
import cli
import file_changes
import io
import system
import ./choir { Choir, RingerCount, SwapTime }
import ./choir_file
import ./cues
import ./guide
import ./notation
import ./piece { Piece, Tempo }
import ./plan { Plan }
import ./retime
import ./search
import ./summary

// Shares out a piece's handbells among the ringers at a table.
data Options {
  piece: cli.File,        // the piece, as text
  ringers: RingerCount?,  // how many people stand along the table
  choir: cli.File?,       // each ringer's name and limits, in place of --ringers
  swap: SwapTime,         // the time to put one bell down and lift another, such as 1.5s
  tempo: Tempo?,          // ring the same parts at N beats a minute, from 1 to 10000
  out: cli.File?,         // where to save the animation, in place of guide.svg
} where (ringers is none) != (choir is none), "give either --ringers or --choir, but not both"

Options is cli.Cli {
  piece as "PIECE",
  ringers as "-r --ringers N",
  choir as "--choir FILE",
  swap as "-s --swap TIME",
  tempo as "--tempo N",
  out as "-o --out FILE"
}

// The ways that a run can fail. Each one holds the message for the user.
type Failure = bad_input(Text) | bad_option(Text) | read_failed(Text) | write_failed(Text)

fn read_piece(file: cli.File) -> Piece {
  text = io.read_text(file.path()) catch e { fail Failure.read_failed("{e}") }
  notation.read(text) catch e { fail Failure.bad_input("{file}: {e.message()}") }
}

fn read_choir(options: Options) -> Choir {
  if options.ringers is some(count) { return Choir.numbered(count, options.swap) }
  file = options.choir else panic("one of the two options is given")
  text = io.read_text(file.path()) catch e { fail Failure.read_failed("{e}") }
  choir_file.read(text, options.swap) catch e { fail Failure.bad_input("{file}: {e.message()}") }
}

// The parts are always chosen for the piece's own tempo, so that they're the same in every guide.
fn make_plan(tune: Piece, team: Choir, tempo: Tempo?) -> Plan {
  claim if succeeds { retime.have_same_parts(result, search.best_plan(tune, team)) }
  claim if succeeds { result.piece.tempo == (tempo else tune.tempo) }

  made = search.best_plan(tune, team)
  wanted = tempo else return made
  retime.at_tempo(made, wanted) catch e {
    fail Failure.bad_option("--tempo {wanted} is too fast: {e.message(made)}")
  }
}

// Fails if saving the animation to `out` would replace this input.
fn protect_input(input: cli.File, what: Str, out: Path) {
  is_replaced = io.is_same_file(input.path(), out) catch e { fail Failure.write_failed("{e}") }
  if is_replaced {
    fail Failure.bad_option("the animation would replace {what}: choose another --out")
  }
}

// Whether saving to this path would replace the file that the cue lists are printed to. A pipe or a
// device isn't replaced.
fn is_stdout_file(path: Path) -> Bool {
  io.stat(path)?.kind == :file and io.is_same_file(path, "/dev/stdout")
}

// A pipe is written to. A file is replaced, whole or not at all.
fn save_animation(out: Path, svg: Str) {
  if io.stat(out)?.kind != :pipe {
    io.save(out, svg)
  } else if io.is_same_file(out, "/dev/stdout") {
    io.write_stdout(svg)  // Opening the pipe again would wait forever if its reader has left.
  } else {
    file_changes.create(out).add(svg)
  }
}

fn run(options: Options) {
  tune = read_piece(options.piece)
  team = read_choir(options)
  out: Path = if options.out is some(file) { file.path() } else { "guide.svg" }
  protect_input(options.piece, "the piece", out)
  if options.choir is some(file) { protect_input(file, "the choir's file", out) }

  is_printed_to = is_stdout_file(out) catch e { fail Failure.write_failed("{e}") }
  if is_printed_to {
    fail Failure.bad_option("standard output goes to the animation's own file: choose another file")
  }

  made = make_plan(tune, team, options.tempo)
  save_animation(out, guide.svg(made)) catch e { fail Failure.write_failed("{e}") }

  pages = [summary.summary(made)] + cues.cue_lists(made)
  io.with_stdout(add => add(pages.join("\n"))) catch e {
    fail Failure.write_failed("the output is incomplete: {e.text()}")
  }
}

// Prints the message on standard error, with any control characters escaped, and returns the code.
fn report_error(exit_code: u8, message: Str) -> u8 {
  io.report(exit_code, "handbells: {system.unquoted_line(message)}")
}

fn main() -> u8 {
  options = cli.read<Options>("handbells") catch e { return cli.report(e) }
  run(options) catch failure {
    return match failure {
      :bad_input(message) => report_error(1, message)
      :bad_option(message) | :read_failed(message) => report_error(2, message)
      :write_failed(message) => report_error(3, message)
    }
  }

  0
}
