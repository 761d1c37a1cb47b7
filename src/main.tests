// These tests run the real main on a simulated machine.
import server/scenarios { CommandResult, check_all_or_nothing, read_file, run_command, write_file }

const three_bells = "title: Three\ntempo: 60\nmelody: C5 D5 E5 C5 D5\n"
const ode_to_joy: Str = embed "../examples/ode-to-joy.txt"

// The alto swaps C5 for E5 in a rest of four beats.
const two_chords =
  "title: Two Chords\ntempo: 72\nmelody: G5:4 | G5:4 |\nalto: C5:2 r:2 | r:2 E5:2 |\n"

// At this tempo, one hand has no time for the alto's note.
const quick_alto = "tempo: 120\nmelody: C5 r:3 | E5:4 |\nalto: r:2 G4 r | r:4 |\n"
const one_handed = "Ann: left hand only\n"

// To ring all of this piece, Ann has to pass C5 to Mary Jo in a rest of 2s.
const handover_piece = "tempo: 60\nmelody: C5+E5 r:2 C5:3 r:2 |\nbass: r:4 | G4:4 |\n"
const handover_choir = """
  // from left to right
  Ann: swap 3s, right hand only, range G4 to C5

  Mary Jo: range C5 to E5, left hand only
  """

// The machine starts with a good piece in the file tune, and a bad one in typo.
fn with_tool(scene: fn()) {
  scenarios.run(
    main,
    autostart: false,
    files: [("tune", three_bells), ("typo", "melody: C5 H5")],
    scene,
  )
}

// Runs the tool on a piece with these options, and expects it to print just `stdout`. The options
// can name the choir's file as choir.
fn expect_printed(piece: Str, options: Str, stdout: Str, choir: Str = "") {
  with_tool(() => {
    write_file("piece", piece)
    write_file("choir", choir)
    expect run_command("piece {options}") == CommandResult { stdout }
  })
}

// Runs the tool in the same way, and expects it to give just this message and to change no file.
fn expect_refused(piece: Str, options: Str, exit_code: Int, message: Str, choir: Str = "") {
  files: [(Str, Str); 3] = [("piece", piece), ("choir", choir), ("guide.svg", "the last animation")]
  with_tool(() => {
    for (name, text) in files { write_file(name, text) }
    expect run_command("piece {options}")
      == CommandResult { exit_code, stderr: "handbells: {message}\n" }
    for (name, text) in files { expect read_file(name) == text }
  })
}

test "prints a plan, and lists the notes that it can't cover" with scenarios {
  with_tool(() => {
    enough = run_command("tune --ringers 1 --swap 1s")
    expect enough.exit_code == 0 and enough.stdout.contains("5 of 5 notes rung")
    expect enough.stdout.contains("Cues for ringer 1")
    short = run_command("tune -r 1 -s 1.001s")
    expect short.exit_code == 0 and short.stdout.contains("bar 1 beat 3: E5 (melody)")
  })
}

test "an option that's missing or out of range exits with 2" with scenarios {
  with_tool(() => {
    options = each("-r 1", "-s 1s", "-r 0 -s 1s", "-r 121 -s 1s", "-r 1 -s -1s", "-r 1 -s 61m")
    expect run_command("tune {options}").exit_code == 2
  })
}

test "a mistake in the piece exits with 1, and a missing file with 2" with scenarios {
  with_tool(() => {
    typo = run_command("typo -r 1 -s 1s")
    expect typo.exit_code == 1
    expect typo.stderr.starts_with("handbells: typo: line 1, at 'H5': expected a bell")
    expect run_command("x -r 1 -s 1s")
      == CommandResult { exit_code: 2, stderr: "handbells: \"x\": no such file or folder\n" }
  })
}

test "saves the animation, but never over the piece" with scenarios {
  with_tool(() => {
    expect run_command("tune -r 1 -s 1s").exit_code == 0
    expect run_command("tune -r 1 -s 1s -o again.svg").exit_code == 0
    expect read_file("guide.svg") is some(picture) and picture.starts_with("<svg")
    expect read_file("again.svg") == read_file("guide.svg")

    expect run_command("tune -r 1 -s 1s -o ./tune").exit_code == 2
    expect read_file("tune") is some(text) and text.starts_with("title: Three")

    nowhere = run_command("tune -r 1 -s 1s -o missing/guide.svg")
    expect nowhere.exit_code == 3 and nowhere.stdout == ""
  })
}

test "whatever fails, the animation is saved whole or not at all" with scenarios {
  with_tool(() => check_all_or_nothing("tune -r 2 -s 1s"))
}

test "a piece whose voices end in different bars is refused" with scenarios {
  (text, counts) = each(
    (
      ode_to_joy.replace("bass:   G4:2", "base:   G4:2"),
      "melody has 16 bars, chords has 16 bars, bass has 12 bars, base has 4 bars",
    ),
    (
      "tempo: 60\nmelody: E5:4 |\nbass: C4:4 |\nmelody: D5:4 |\nbase: G4:4 |\n",
      "melody has 2 bars, bass has 1 bar, base has 1 bar",
    ),
    (
      "tempo: 60\nbeats: 3\nmelody: E5:3 | D5:3 |\ndescant: G5:3 | G5:3 | G5:1/2\n",
      "melody has 2 bars, descant has 3 bars",
    ),
  )
  message = "piece: the voices end in different bars ({counts}): check the labels, or add rests"
  expect_refused(text, "-r 2 -s 1s", 1, message)
}

test "voices may end on different beats of the last bar" with scenarios {
  piece = "tempo: 60\nmelody: E5:4 |\nmelody: | E5:4 |\nbass: C4:4 | r:1/2\n"
  stdout = """
    Untitled
    2 bells, 1 ringer, 60 beats a minute, 1s to swap
    3 of 3 notes rung

    The table, from left to right as the ringers see it:
      Ringer 1: C4 E5

    Cues for ringer 1
    In front of you: C4 E5
    bar  beat  hand   cue
      0  1     left   LIFT C4 (rings in 4.00s)
      0  1     right  LIFT E5 (rings in 4.00s)
      1  1     left   ring C4 for 4 beats
      1  1     right  ring E5 for 4 beats
      2  1     right  ring E5 for 4 beats
      3  1     left   PUT DOWN C4
      3  1     right  PUT DOWN E5

    """
  expect_printed(piece, "-r 1 -s 1s", stdout)
}

test "a piece with an empty bar is refused" with scenarios {
  piece = "tempo: 60\nmelody: C5:4 | | D5:4 |\n"
  expect_refused(piece, "-r 2 -s 1s", 1, "piece: line 2, at '|': an empty bar needs a rest")
}

test "the harmony can't cut a held melody note short to save notes of its own" with scenarios {
  piece = """
    tempo: 60
    melody: C5:4 |
    alto:   r C5:3 |
    tenor:  r:2 G4 G4 |
    bass:   E4 E4 E4 E4 |
    """
  stdout = """
    Untitled
    3 bells, 1 ringer, 60 beats a minute, 1s to swap
    6 of 8 notes rung, 2 uncovered

    The table, from left to right as the ringers see it:
      Ringer 1: E4 C5

    Uncovered notes:
      bar 1 beat 3: G4
      bar 1 beat 4: G4

    Cues for ringer 1
    In front of you: E4 C5
    bar  beat  hand   cue
      0  1     left   LIFT E4 (rings in 4.00s)
      0  1     right  LIFT C5 (rings in 4.00s)
      1  1     left   ring E4 for 1 beat
      1  1     right  ring C5 for 1 beat
      1  2     left   ring E4 for 1 beat
      1  2     right  ring C5 for 3 beats
      1  3     left   ring E4 for 1 beat
      1  4     left   ring E4 for 1 beat
      2  1     left   PUT DOWN E4
      2  1     right  PUT DOWN C5

    """
  expect_printed(piece, "-r 1 -s 1s", stdout)
}

test "an uncovered stroke is marked as melody until the melody's note ends" with scenarios {
  piece = """
    tempo: 60
    melody: C5+E5+G5:2 C5+E5 C5+E5 |
    alto: r G5:3 |
    tenor: r:2 G5:2 |
    """
  stdout = """
    Untitled
    3 bells, 1 ringer, 60 beats a minute, 2s to swap
    6 of 9 notes rung, 3 uncovered

    The table, from left to right as the ringers see it:
      Ringer 1: C5 E5

    Uncovered notes:
      bar 1 beat 1: G5 (melody)
      bar 1 beat 2: G5 (melody)
      bar 1 beat 3: G5

    Cues for ringer 1
    In front of you: C5 E5
    bar  beat  hand   cue
      0  1     left   LIFT C5 (rings in 4.00s)
      0  1     right  LIFT E5 (rings in 4.00s)
      1  1     left   ring C5 for 2 beats
      1  1     right  ring E5 for 2 beats
      1  3     left   ring C5 for 1 beat
      1  3     right  ring E5 for 1 beat
      1  4     left   ring C5 for 1 beat
      1  4     right  ring E5 for 1 beat
      2  1     left   PUT DOWN C5
      2  1     right  PUT DOWN E5

    """
  expect_printed(piece, "-r 1 -s 2s", stdout)
}

test "a bass that's written first doesn't cost the melody its notes" with scenarios {
  with_tool(() => {
    write_file("piece", "tempo: 60\nbass:   C4:4\nmelody: C5 D5 E5 F5\n")
    printed = run_command("piece -r 1 -s 1s").stdout
    expect printed.contains("\nUncovered notes:\n  bar 1 beat 1: C4\n\n")
  })
}

test "only the voice labeled melody is marked as melody, though it comes second" with scenarios {
  piece = "tempo: 60\ndescant: G5:2 G5:2 | r:4 |\nMelody:  C5:4 | D5 C5:3 |\n"
  stdout = """
    Untitled
    3 bells, 1 ringer, 60 beats a minute, 1s to swap
    2 of 5 notes rung, 3 uncovered

    The table, from left to right as the ringers see it:
      Swapna Granger: C5

    Uncovered notes:
      bar 1 beat 1: G5
      bar 1 beat 3: G5
      bar 2 beat 1: D5 (melody)

    Cues for Swapna Granger
    In front of you: C5
    bar  beat  hand  cue
      0  1     left  LIFT C5 (rings in 4.00s)
      1  1     left  ring C5 for 4 beats
      2  2     left  ring C5 for 3 beats
      3  1     left  PUT DOWN C5

    """
  expect_printed(piece, "--choir choir --swap 1s", stdout, "Swapna Granger: left hand only\n")
}

test "a handover gets half of each ringer's time" with scenarios {
  stdout = """
    Untitled
    3 bells, 2 ringers, 60 beats a minute, 1s to swap
    4 of 4 notes rung

    The table, from left to right as the ringers see it:
      Ann: G4
        between Ann and Mary Jo: C5
      Mary Jo: E5

    Cues for Ann
    Your time to swap: 3s
    In front of you: G4
    Shared with Mary Jo, on your right: C5
    bar  beat  hand   cue
      0  1     right  LIFT C5 (rings in 4.00s)
      1  1     right  ring C5 for 1 beat
      1  2     right  PUT DOWN C5 for Mary Jo, LIFT G4 (rings in 3.00s)
      2  1     right  ring G4 for 4 beats
      3  1     right  PUT DOWN G4

    Cues for Mary Jo
    In front of you: E5
    Shared with Ann, on your left: C5
    bar  beat  hand  cue
      0  1     left  LIFT E5 (rings in 4.00s)
      1  1     left  ring E5 for 1 beat
      1  2     left  PUT DOWN E5
      1  3.5   left  LIFT C5 from Ann (rings in 0.50s)
      1  4     left  ring C5 for 3 beats
      3  1     left  PUT DOWN C5

    """
  expect_printed(handover_piece, "--choir choir --swap 1s", stdout, handover_choir)
}

test "a handover that's short of the two halves isn't made" with scenarios {
  stdout = """
    Untitled
    3 bells, 2 ringers, 60 beats a minute, 1.1s to swap
    3 of 4 notes rung, 1 uncovered

    The table, from left to right as the ringers see it:
      Ann: C5
      Mary Jo: E5

    Uncovered notes:
      bar 2 beat 1: G4

    Cues for Ann
    Your time to swap: 3s
    In front of you: C5
    bar  beat  hand   cue
      0  1     right  LIFT C5 (rings in 4.00s)
      1  1     right  ring C5 for 1 beat
      1  4     right  ring C5 for 3 beats
      3  1     right  PUT DOWN C5

    Cues for Mary Jo
    In front of you: E5
    bar  beat  hand  cue
      0  1     left  LIFT E5 (rings in 4.00s)
      1  1     left  ring E5 for 1 beat
      3  1     left  PUT DOWN E5

    """
  expect_printed(handover_piece, "--choir choir --swap 1.1s", stdout, handover_choir)
}

test "a kept bell stays with its keeper, even if that leaves it uncovered" with scenarios {
  piece = "tempo: 60\nmelody: D6+F6:2 D6+F6:2 |\nalto: r:2 Bb5:2 |\nbass: F4:4 |\n"
  choir = """
    Ann: keeps F4 C3
    Ben: keeps A#5 D6 F6
    """
  stdout = """
    Untitled
    4 bells, 2 ringers, 60 beats a minute, 1s to swap
    5 of 6 notes rung, 1 uncovered

    The table, from left to right as the ringers see it:
      Ann: F4
      Ben: D6 F6

    Uncovered notes:
      bar 1 beat 3: Bb5

    Cues for Ann
    In front of you: F4
    bar  beat  hand  cue
      0  1     left  LIFT F4 (rings in 4.00s)
      1  1     left  ring F4 for 4 beats
      2  1     left  PUT DOWN F4

    Cues for Ben
    In front of you: D6 F6
    bar  beat  hand   cue
      0  1     left   LIFT D6 (rings in 4.00s)
      0  1     right  LIFT F6 (rings in 4.00s)
      1  1     left   ring D6 for 2 beats
      1  1     right  ring F6 for 2 beats
      1  3     left   ring D6 for 2 beats
      1  3     right  ring F6 for 2 beats
      2  1     left   PUT DOWN D6
      2  1     right  PUT DOWN F6

    """
  expect_printed(piece, "--choir choir --swap 1s", stdout, choir)
}

test "bells out of everyone's range are listed, and an idle ringer keeps their place"
    with scenarios {
  piece = "tempo: 60\nmelody: C5+E5 r:2 C5:3 r A6 |\nbass: C4:4 | G4:4 |\n"
  choir = """
    Ann: right hand only, range G4 to C5
    Ben: range C7 to C8
    Cy: left hand only, range C5 to E5
    """
  stdout = """
    Untitled
    5 bells, 3 ringers, 60 beats a minute, 1s to swap
    3 of 6 notes rung, 3 uncovered

    The table, from left to right as the ringers see it:
      Ann: C5
      Ben: no bells of their own
      Cy: E5
      Out of everyone's range: C4 A6

    Uncovered notes:
      bar 1 beat 1: C4
      bar 2 beat 1: G4
      bar 2 beat 4: A6 (melody)

    Cues for Ann
    In front of you: C5
    bar  beat  hand   cue
      0  1     right  LIFT C5 (rings in 4.00s)
      1  1     right  ring C5 for 1 beat
      1  4     right  ring C5 for 3 beats
      3  1     right  PUT DOWN C5

    Cues for Ben
    You have nothing to ring in this piece.

    Cues for Cy
    In front of you: E5
    bar  beat  hand  cue
      0  1     left  LIFT E5 (rings in 4.00s)
      1  1     left  ring E5 for 1 beat
      3  1     left  PUT DOWN E5

    """
  expect_printed(piece, "--choir choir --swap 1s", stdout, choir)
}

test "a ringer may be faster or slower than --swap, and the slowest sets the count-in"
    with scenarios {
  piece = "tempo: 60\nmelody: E6 r:1/2 G6:5/2 |\nbass: C4+G4:4 |\n"
  choir = """
    Ann: swap 10s
    Zoë: swap 500ms, left hand only  // a sprained wrist
    """
  stdout = """
    Untitled
    4 bells, 2 ringers, 60 beats a minute, 2s to swap
    4 of 4 notes rung

    The table, from left to right as the ringers see it:
      Ann: C4 G4
      Zoë: E6 G6

    Cues for Ann
    Your time to swap: 10s
    In front of you: C4 G4
    bar  beat  hand   cue
     -1  1     left   LIFT C4 (rings in 8.00s)
     -1  1     right  LIFT G4 (rings in 8.00s)
      1  1     left   ring C4 for 4 beats
      1  1     right  ring G4 for 4 beats
      2  1     left   PUT DOWN C4
      2  1     right  PUT DOWN G4

    Cues for Zoë
    Your time to swap: 500ms
    In front of you: E6 G6
    bar  beat  hand  cue
     -1  1     left  LIFT E6 (rings in 8.00s)
      1  1     left  ring E6 for 1 beat
      1  2     left  PUT DOWN E6, LIFT G6 (rings in 0.50s)
      1  2.5   left  ring G6 for 2.5 beats
      2  1     left  PUT DOWN G6

    """
  expect_printed(piece, "--choir choir --swap 2s", stdout, choir)
}

test "a choir with no limits gets the plan of --ringers" with scenarios {
  with_tool(() => {
    write_file("choir", "Ann\nBen\n")
    named = run_command("tune --choir choir -s 1.5s").stdout
    numbered = run_command("tune -r 2 -s 1.5s").stdout.replace("Ringer", "ringer")
    expect named.contains("Cues for Ben")
    expect named == numbered.replace("ringer 1", "Ann").replace("ringer 2", "Ben")
  })
}

test "giving both --ringers and --choir, or neither, exits with 2" with scenarios {
  with_tool(() => {
    write_file("choir", "Ann\nBen\n")
    refusal = run_command("tune --swap 1s{each("", " --choir choir --ringers 2")}")
    expect refusal.exit_code == 2 and refusal.stdout == ""
    expect refusal.stderr.contains("--ringers") and refusal.stderr.contains("--choir")
    expect run_command("tune --choir choir").exit_code == 2
  })
}

test "a mistake in the choir exits with 1, and leaves the last animation" with scenarios {
  (text, message) = each(
    (
      "// this term\nAnn: keeps C5 A#5\n\nBen: keeps Bb5\n",
      "line 4, at 'Bb5': another ringer keeps this bell",
    ),
    (
      "Ann\nBen: keeps C5, range D5 to G5\n",
      "line 2, at 'C5': this bell is outside its keeper's range",
    ),
    ("Ann\nBen\nA\u{200b}nn\n", "line 3, at 'A\u{200b}nn': another ringer has this name"),
    ("// nobody yet\n", "the choir has no ringers"),
  )
  expect_refused(three_bells, "--choir choir -s 1s", 1, "choir: {message}", text)
}

test "a limit with no colon, or a # comment, isn't taken for a name" with scenarios {
  (text, place) = each(
    ("Ben\nAnn, left hand only\n", "line 2, at 'Ann, left hand only'"),
    ("Ann Hand\nBen\nSwap 5s\n", "line 3, at 'Swap 5s'"),
    ("# this term\nAnn\n", "line 1, at '# this term'"),
    ("Ann swap 5s\n", "line 1, at 'Ann swap 5s'"),
    ("Ann\nleft hand only\n", "line 2, at 'left hand only'"),
    ("Ann (left hand only)\n", "line 1, at 'Ann (left hand only)'"),
    ("Mary Jo, right hand only\n", "line 1, at 'Mary Jo, right hand only'"),  // It's too long, too.
  )
  message = "choir: {place}: a name can't have a comma, a #, or the word swap, only, range or "
    + "keeps. Limits follow a colon, and comments begin with //"
  expect_refused("tempo: 60\nmelody: C5+E5:4 |\n", "--choir choir --swap 1s", 1, message, text)
}

test "a line with nothing to see isn't a ringer" with scenarios {
  piece = "tempo: 60\nmelody: C5+E5:4 |\nbass: G4:4 |\n"
  choir = "\u{feff}Ann: right hand only, keeps C5\n\u{feff}// high bells\n\u{200b}\n"
    + "Cy: left hand only, keeps E5\n"
  stdout = """
    Untitled
    3 bells, 2 ringers, 60 beats a minute, 1s to swap
    2 of 3 notes rung, 1 uncovered

    The table, from left to right as the ringers see it:
      Ann: C5
      Cy: E5

    Uncovered notes:
      bar 1 beat 1: G4

    Cues for Ann
    In front of you: C5
    bar  beat  hand   cue
      0  1     right  LIFT C5 (rings in 4.00s)
      1  1     right  ring C5 for 4 beats
      2  1     right  PUT DOWN C5

    Cues for Cy
    In front of you: E5
    bar  beat  hand  cue
      0  1     left  LIFT E5 (rings in 4.00s)
      1  1     left  ring E5 for 4 beats
      2  1     left  PUT DOWN E5

    """
  expect_printed(piece, "--choir choir --swap 1s", stdout, choir)
}

test "an invisible character in a label doesn't start a new voice" with scenarios {
  piece = "tempo: 60\nmelody: C5:4 |\n\u{feff}melody: D5:4 |\n"
  stdout = """
    Untitled
    2 bells, 1 ringer, 60 beats a minute, 1s to swap
    2 of 2 notes rung

    The table, from left to right as the ringers see it:
      Ringer 1: C5 D5

    Cues for ringer 1
    In front of you: C5 D5
    bar  beat  hand   cue
      0  1     left   LIFT C5 (rings in 4.00s)
      0  1     right  LIFT D5 (rings in 8.00s)
      1  1     left   ring C5 for 4 beats
      2  1     right  ring D5 for 4 beats
      3  1     left   PUT DOWN C5
      3  1     right  PUT DOWN D5

    """
  expect_printed(piece, "--ringers 1 --swap 1s", stdout)
}

test "the piece's mistakes come before the choir's" with scenarios {
  with_tool(() => {
    write_file("choir", "Ann: slow")
    refusal = run_command("typo --choir {each("choir", "missing")} -s 1s")
    expect refusal.exit_code == 1 and refusal.stderr.starts_with("handbells: typo: line 1")
  })
}

test "a choir's file that can't be read, or would be replaced, exits with 2" with scenarios {
  with_tool(() => {
    write_file("choir", "Ann")
    write_file("guide.svg", "Ben")
    write_file("latin", [u8('Z'), 'o', 0xeb])
    refusal =
      run_command("tune -s 1s --choir {each("missing", "latin", "choir -o ./choir", "guide.svg")}")
    expect refusal.exit_code == 2 and refusal.stdout == ""
    expect read_file("choir") == "Ann" and read_file("guide.svg") == "Ben"
  })
}

test "a note stays uncovered at a slower tempo, though there's now time for it" with scenarios {
  stdout = """
    Untitled
    3 bells, 1 ringer, 60 beats a minute (planned for 120), 1s to swap
    2 of 3 notes rung, 1 uncovered

    The table, from left to right as the ringers see it:
      Ann: C5 E5

    Uncovered notes:
      bar 1 beat 3: G4

    Cues for Ann
    In front of you: C5 E5
    bar  beat  hand  cue
      0  1     left  LIFT C5 (rings in 4.00s)
      1  1     left  ring C5 for 1 beat
      1  2     left  PUT DOWN C5, LIFT E5 (rings in 3.00s)
      2  1     left  ring E5 for 4 beats
      3  1     left  PUT DOWN E5

    """
  expect_printed(quick_alto, "--choir choir --swap 1s --tempo 60", stdout, one_handed)
}

test "at the written tempo, only that one is given" with scenarios {
  stdout = """
    Untitled
    3 bells, 1 ringer, 120 beats a minute, 1s to swap
    2 of 3 notes rung, 1 uncovered

    The table, from left to right as the ringers see it:
      Ann: C5 E5

    Uncovered notes:
      bar 1 beat 3: G4

    Cues for Ann
    In front of you: C5 E5
    bar  beat  hand  cue
      0  1     left  LIFT C5 (rings in 2.00s)
      1  1     left  ring C5 for 1 beat
      1  2     left  PUT DOWN C5, LIFT E5 (rings in 1.50s)
      2  1     left  ring E5 for 4 beats
      3  1     left  PUT DOWN E5

    """
  expect_printed(quick_alto, "--choir choir --swap 1s --tempo 120", stdout, one_handed)
}

test "a handover is lifted on the beat that suits the new tempo" with scenarios {
  stdout = """
    Untitled
    3 bells, 2 ringers, 30 beats a minute (planned for 60), 1s to swap
    4 of 4 notes rung

    The table, from left to right as the ringers see it:
      Ann: G4
        between Ann and Mary Jo: C5
      Mary Jo: E5

    Cues for Ann
    Your time to swap: 3s
    In front of you: G4
    Shared with Mary Jo, on your right: C5
    bar  beat  hand   cue
      0  1     right  LIFT C5 (rings in 8.00s)
      1  1     right  ring C5 for 1 beat
      1  2     right  PUT DOWN C5 for Mary Jo, LIFT G4 (rings in 6.00s)
      2  1     right  ring G4 for 4 beats
      3  1     right  PUT DOWN G4

    Cues for Mary Jo
    In front of you: E5
    Shared with Ann, on your left: C5
    bar  beat  hand  cue
      0  1     left  LIFT E5 (rings in 8.00s)
      1  1     left  ring E5 for 1 beat
      1  2     left  PUT DOWN E5
      1  3     left  LIFT C5 from Ann (rings in 2.00s)
      1  4     left  ring C5 for 3 beats
      3  1     left  PUT DOWN C5

    """
  expect_printed(handover_piece, "--choir choir --swap 1s --tempo 30", stdout, handover_choir)
}

test "a brisker tempo is fine while each swap has its time" with scenarios {
  stdout = """
    Two Chords
    3 bells, 1 ringer, 80 beats a minute (planned for 72), 1s to swap
    4 of 4 notes rung

    The table, from left to right as the ringers see it:
      Ringer 1: C5 E5 G5

    Cues for ringer 1
    In front of you: C5 E5 G5
    bar  beat  hand   cue
      0  1     left   LIFT C5 (rings in 3.00s)
      0  1     right  LIFT G5 (rings in 3.00s)
      1  1     left   ring C5 for 2 beats
      1  1     right  ring G5 for 4 beats
      1  3     left   PUT DOWN C5, LIFT E5 (rings in 3.00s)
      2  1     right  ring G5 for 4 beats
      2  3     left   ring E5 for 2 beats
      3  1     left   PUT DOWN E5
      3  1     right  PUT DOWN G5

    """
  expect_printed(two_chords, "--ringers 1 --swap 1s --tempo 80", stdout)
}

test "the count-in is worked out for the new tempo" with scenarios {
  piece = "tempo: 120\nbeats: 2\nmelody: C5 D5 |\n"
  stdout = """
    Untitled
    2 bells, 1 ringer, 50 beats a minute (planned for 120), 2s to swap
    2 of 2 notes rung

    The table, from left to right as the ringers see it:
      Ringer 1: C5 D5

    Cues for ringer 1
    In front of you: C5 D5
    bar  beat  hand   cue
      0  1     left   LIFT C5 (rings in 2.40s)
      0  1     right  LIFT D5 (rings in 3.60s)
      1  1     left   ring C5 for 1 beat
      1  2     right  ring D5 for 1 beat
      2  1     left   PUT DOWN C5
      2  1     right  PUT DOWN D5

    """
  expect_printed(piece, "--tempo 50 --ringers 1 --swap 2s", stdout)
}

test "the slowest tempo is 1 beat a minute" with scenarios {
  stdout = """
    Untitled
    1 bell, 1 ringer, 1 beat a minute (planned for 60), 1s to swap
    2 of 2 notes rung

    The table, from left to right as the ringers see it:
      Ann: C5

    Cues for Ann
    In front of you: C5
    bar  beat  hand  cue
      0  1     left  LIFT C5 (rings in 240.00s)
      1  1     left  ring C5 for 1 beat
      1  2     left  ring C5 for 3 beats
      2  1     left  PUT DOWN C5

    """
  options = "--choir choir --swap 1s --tempo 1"
  expect_printed("tempo: 60\nmelody: C5 C5:3 |\n", options, stdout, one_handed)
}

test "the written tempo gives just the cues and the animation of no --tempo" with scenarios {
  with_tool(() => {
    usual = run_command("tune -r 1 -s 1s")
    expect usual.exit_code == 0 and run_command("tune -r 1 -s 1s --tempo 60 -o same.svg") == usual
    expect read_file("same.svg") == read_file("guide.svg")
  })
}

test "a tempo that can't be used exits with 2, and leaves the last animation" with scenarios {
  (tempo, message) = each(
    ("0", "--tempo: must be from 1 to 10000 (see --help)"),
    ("10001", "--tempo: must be from 1 to 10000 (see --help)"),
    ("62.5", "--tempo has to be an integer (see --help)"),
    (
      "241",
      "--tempo 241 is too fast: ringer 1 can't swap C5 for E5 in time for bar 2 beat 3. "
        + "The fastest tempo for these parts is 240.",
    ),
  )
  expect_refused(two_chords, "--ringers 1 --swap 1s --tempo {tempo}", 2, message)
}

test "the piece still needs its own tempo line" with scenarios {
  message = "piece: the piece needs a tempo, as in 'tempo: 100'"
  expect_refused("melody: C5 D5 E5 C5 |\n", "--ringers 1 --swap 1s --tempo 60", 1, message)
}

test "the help has --tempo" with scenarios {
  with_tool(() => { expect run_command("--help").stdout.contains("--tempo N") })
}
