// Runs the real main on a simulated machine, for the tests in command/, which has a file for each
// subject.
import server/scenarios { CommandResult, read_file, run_command, write_file }

pub const three_bells = "title: Three\ntempo: 60\nmelody: C5 D5 E5 C5 D5\n"

// Two ringers have to share a bell to ring these chords.
pub const full_chords =
  "tempo: 60\nmelody: C5+D5+E5+F5:2 r:2 | D5+E5+F5+G5:2 r:2 | C5+D5+F5+G5:4 |\n"

// To ring all of this piece, Ann has to pass C5 to Mary Jo in a rest of 2s.
pub const handover_piece = "tempo: 60\nmelody: C5+E5 r:2 C5:3 r:2 |\nbass: r:4 | G4:4 |\n"
pub const handover_choir = """
  // from left to right
  Ann: swap 3s, right hand only, range G4 to C5

  Mary Jo: range C5 to E5, left hand only
  """

// The machine starts with a good piece in the file tune, and a bad one in typo.
pub fn with_tool(scene: fn()) {
  scenarios.run(
    main,
    autostart: false,
    files: [("tune", three_bells), ("typo", "melody: C5 H5")],
    scene,
  )
}

// Runs the tool on a piece with these options, and expects it to print just `stdout`. The options
// can name the choir's file as choir.
pub fn expect_printed(piece: Str, options: Str, stdout: Str, choir: Str = "") {
  with_tool(() => {
    write_file("piece", piece)
    write_file("choir", choir)
    expect run_command("piece {options}") == CommandResult { stdout }
  })
}

// Runs the tool in the same way, and expects it to give just this message and to change no file.
pub fn expect_refused(piece: Str, options: Str, exit_code: Int, message: Str, choir: Str = "") {
  files: [(Str, Str); 3] = [("piece", piece), ("choir", choir), ("guide.svg", "the last animation")]
  with_tool(() => {
    for (name, text) in files { write_file(name, text) }
    expect run_command("piece {options}")
      == CommandResult { exit_code, stderr: "handbells: {message}\n" }
    for (name, text) in files { expect read_file(name) == text }
  })
}
