// The command line. Only this module and out_file touch files.
import cli
import io
import system
import ./choir { Choir, RingerCount, SwapTime }
import ./choir_file
import ./cues
import ./guide
import ./notation
import ./out_file { Clash, OutFile }
import ./piece { Piece, Tempo }
import ./plan { Plan }
import ./retime
import ./search
import ./summary

// Shares out a piece's handbells among the ringers at a table.
data Options {
  piece: cli.File,        // the piece, as text
  ringers: RingerCount?,  // how many people stand along the table
  choir: cli.File?,       // each ringer's name and limits, in place of --ringers
  swap: SwapTime,         // the time to put one bell down and lift another, such as 1.5s
  tempo: Tempo?,          // ring the same parts at N beats a minute, from 1 to 10000
  out: cli.File?,         // where to save the animation, in place of guide.svg
} where (ringers is none) != (choir is none), "give either --ringers or --choir, but not both"

Options is cli.Cli {
  piece as "PIECE",
  ringers as "-r --ringers N",
  choir as "--choir FILE",
  swap as "-s --swap TIME",
  tempo as "--tempo N",
  out as "-o --out FILE"
}

// Each one holds the message for the user. A run can also fail as an OutFile does.
type Failure = bad_input(Text) | bad_option(Text) | read_failed(Text) | write_failed(Text)

fn read_text(file: cli.File) -> Text {
  io.read_text(file.path()) catch e { fail Failure.read_failed("{e}") }
}

fn read_piece(file: cli.File) -> Piece {
  text = read_text(file)
  notation.read(text) catch e { fail Failure.bad_input("{file}: {e.message()}") }
}

fn read_choir(options: Options) -> Choir {
  if options.ringers is some(count) { return Choir.numbered(count, options.swap) }
  file = options.choir else panic("one of the two options is given")
  text = read_text(file)
  choir_file.read(text, options.swap) catch e { fail Failure.bad_input("{file}: {e.message()}") }
}

// The parts are always chosen for the piece's own tempo, so that they're the same in every guide.
fn make_plan(tune: Piece, team: Choir, tempo: Tempo?) -> Plan {
  claim if succeeds { retime.have_same_parts(result, search.best_plan(tune, team)) }
  claim if succeeds { result.piece.tempo == (tempo else tune.tempo) }

  made = search.best_plan(tune, team)
  wanted = tempo else return made
  retime.at_tempo(made, wanted) catch e {
    fail Failure.bad_option("--tempo {wanted} is too fast: {e.message(made)}")
  }
}

fn print_pages(made: Plan) {
  pages = [summary.summary(made)] + cues.cue_lists(made)
  io.with_stdout(add => add(pages.join("\n"))) catch e {
    fail Failure.write_failed("the output is incomplete: {e.text()}")
  }
}

fn run(options: Options) {
  tune = read_piece(options.piece)
  team = read_choir(options)
  out = OutFile(options.out, options.piece, options.choir)
  made = make_plan(tune, team, options.tempo)
  out.save(guide.svg(made))
  print_pages(made)
}

// Prints the message on standard error, with any control characters escaped, and returns the code.
fn report_error(exit_code: u8, message: Str) -> u8 {
  io.report(exit_code, "handbells: {system.unquoted_line(message)}")
}

fn main() -> u8 {
  options = cli.read<Options>("handbells") catch e { return cli.report(e) }
  run(options) catch failure {
    return match failure {
      Failure(:bad_input(message)) => report_error(1, message)
      Failure(:bad_option(message) | :read_failed(message)) => report_error(2, message)
      Clash(clash) => report_error(2, clash.message)
      Failure(:write_failed(message)) => report_error(3, message)
      io.Error(e) => report_error(3, "{e}")  // Only an OutFile lets one get this far.
    }
  }

  0
}
