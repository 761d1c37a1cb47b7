// Ringing the same parts at another tempo.
import server/scenarios { read_file, run_command }
import ../main {
  expect_printed, expect_refused, full_chords, handover_choir, handover_piece, with_tool,
}

// The alto swaps C5 for E5 in a rest of four beats.
const two_chords =
  "title: Two Chords\ntempo: 72\nmelody: G5:4 | G5:4 |\nalto: C5:2 r:2 | r:2 E5:2 |\n"

// At this tempo, one hand has no time for the alto's note.
const quick_alto = "tempo: 120\nmelody: C5 r:3 | E5:4 |\nalto: r:2 G4 r | r:4 |\n"
const one_handed = "Ann: left hand only\n"

test "at the written tempo, only that one is given" with scenarios {
  stdout = """
    Untitled
    3 bells, 1 ringer, 120 beats a minute, 1s to swap
    2 of 3 notes rung, 1 uncovered

    The table, from left to right as the ringers see it:
      Ann: C5 E5

    Uncovered notes:
      bar 1 beat 3: G4

    Cues for Ann
    In front of you: C5 E5
    bar  beat  hand  cue
      0  1     left  LIFT C5 (rings in 2.00s)
      1  1     left  ring C5 for 1 beat
      1  2     left  PUT DOWN C5, LIFT E5 (rings in 1.50s)
      2  1     left  ring E5 for 4 beats
      3  1     left  PUT DOWN E5

    """
  expect_printed(quick_alto, "--choir choir --swap 1s --tempo 120", stdout, one_handed)
}

test "the written tempo gives just the cues and the animation of no --tempo" with scenarios {
  with_tool(() => {
    usual = run_command("tune -r 1 -s 1s")
    expect usual.exit_code == 0 and run_command("tune -r 1 -s 1s --tempo 60 -o same.svg") == usual
    expect read_file("same.svg") == read_file("guide.svg")
  })
}

test "a note stays uncovered at a slower tempo, though there's now time for it" with scenarios {
  stdout = """
    Untitled
    3 bells, 1 ringer, 60 beats a minute (planned for 120), 1s to swap
    2 of 3 notes rung, 1 uncovered

    The table, from left to right as the ringers see it:
      Ann: C5 E5

    Uncovered notes:
      bar 1 beat 3: G4

    Cues for Ann
    In front of you: C5 E5
    bar  beat  hand  cue
      0  1     left  LIFT C5 (rings in 4.00s)
      1  1     left  ring C5 for 1 beat
      1  2     left  PUT DOWN C5, LIFT E5 (rings in 3.00s)
      2  1     left  ring E5 for 4 beats
      3  1     left  PUT DOWN E5

    """
  expect_printed(quick_alto, "--choir choir --swap 1s --tempo 60", stdout, one_handed)
}

test "a handover is lifted on the beat that suits the new tempo" with scenarios {
  stdout = """
    Untitled
    3 bells, 2 ringers, 30 beats a minute (planned for 60), 1s to swap
    4 of 4 notes rung

    The table, from left to right as the ringers see it:
      Ann: G4
        between Ann and Mary Jo: C5
      Mary Jo: E5

    Cues for Ann
    Your time to swap: 3s
    In front of you: G4
    Shared with Mary Jo, on your right: C5
    bar  beat  hand   cue
      0  1     right  LIFT C5 (rings in 8.00s)
      1  1     right  ring C5 for 1 beat
      1  2     right  PUT DOWN C5 for Mary Jo, LIFT G4 (rings in 6.00s)
      2  1     right  ring G4 for 4 beats
      3  1     right  PUT DOWN G4

    Cues for Mary Jo
    In front of you: E5
    Shared with Ann, on your left: C5
    bar  beat  hand  cue
      0  1     left  LIFT E5 (rings in 8.00s)
      1  1     left  ring E5 for 1 beat
      1  2     left  PUT DOWN E5
      1  3     left  LIFT C5 from Ann (rings in 2.00s)
      1  4     left  ring C5 for 3 beats
      3  1     left  PUT DOWN C5

    """
  expect_printed(handover_piece, "--choir choir --swap 1s --tempo 30", stdout, handover_choir)
}

test "the count-in is worked out for the new tempo" with scenarios {
  piece = "tempo: 120\nbeats: 2\nmelody: C5 D5 |\n"
  stdout = """
    Untitled
    2 bells, 1 ringer, 50 beats a minute (planned for 120), 2s to swap
    2 of 2 notes rung

    The table, from left to right as the ringers see it:
      Ringer 1: C5 D5

    Cues for ringer 1
    In front of you: C5 D5
    bar  beat  hand   cue
      0  1     left   LIFT C5 (rings in 2.40s)
      0  1     right  LIFT D5 (rings in 3.60s)
      1  1     left   ring C5 for 1 beat
      1  2     right  ring D5 for 1 beat
      2  1     left   PUT DOWN C5
      2  1     right  PUT DOWN D5

    """
  expect_printed(piece, "--tempo 50 --ringers 1 --swap 2s", stdout)
}

test "the slowest tempo is 1 beat a minute" with scenarios {
  stdout = """
    Untitled
    1 bell, 1 ringer, 1 beat a minute (planned for 60), 1s to swap
    2 of 2 notes rung

    The table, from left to right as the ringers see it:
      Ann: C5

    Cues for Ann
    In front of you: C5
    bar  beat  hand  cue
      0  1     left  LIFT C5 (rings in 240.00s)
      1  1     left  ring C5 for 1 beat
      1  2     left  ring C5 for 3 beats
      2  1     left  PUT DOWN C5

    """
  options = "--choir choir --swap 1s --tempo 1"
  expect_printed("tempo: 60\nmelody: C5 C5:3 |\n", options, stdout, one_handed)
}

test "a brisker tempo is fine while each swap has its time" with scenarios {
  stdout = """
    Two Chords
    3 bells, 1 ringer, 80 beats a minute (planned for 72), 1s to swap
    4 of 4 notes rung

    The table, from left to right as the ringers see it:
      Ringer 1: C5 E5 G5

    Cues for ringer 1
    In front of you: C5 E5 G5
    bar  beat  hand   cue
      0  1     left   LIFT C5 (rings in 3.00s)
      0  1     right  LIFT G5 (rings in 3.00s)
      1  1     left   ring C5 for 2 beats
      1  1     right  ring G5 for 4 beats
      1  3     left   PUT DOWN C5, LIFT E5 (rings in 3.00s)
      2  1     right  ring G5 for 4 beats
      2  3     left   ring E5 for 2 beats
      3  1     left   PUT DOWN E5
      3  1     right  PUT DOWN G5

    """
  expect_printed(two_chords, "--ringers 1 --swap 1s --tempo 80", stdout)
}

test "a tempo that would rush a swap is refused, even by one beat a minute" with scenarios {
  message = "--tempo 121 is too fast: ringer 2 can't swap C5 for G5 in time for bar 2 beat 1. "
    + "The fastest tempo for these parts is 120."
  expect_refused(full_chords, "--ringers 2 --swap 1s --tempo 121", 2, message)
}

test "a tempo that can't be used exits with 2, and leaves the last animation" with scenarios {
  (tempo, message) = each(
    ("0", "--tempo: must be from 1 to 10000 (see --help)"),
    ("10001", "--tempo: must be from 1 to 10000 (see --help)"),
    ("62.5", "--tempo has to be an integer (see --help)"),
    (
      "241",
      "--tempo 241 is too fast: ringer 1 can't swap C5 for E5 in time for bar 2 beat 3. "
        + "The fastest tempo for these parts is 240.",
    ),
  )
  expect_refused(two_chords, "--ringers 1 --swap 1s --tempo {tempo}", 2, message)
}

test "the piece still needs its own tempo line" with scenarios {
  message = "piece: the piece needs a tempo, as in 'tempo: 100'"
  expect_refused("melody: C5 D5 E5 C5 |\n", "--ringers 1 --swap 1s --tempo 60", 1, message)
}

test "the help has --tempo" with scenarios {
  with_tool(() => { expect run_command("--help").stdout.contains("--tempo N") })
}
