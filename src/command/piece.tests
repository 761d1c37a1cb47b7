// How the command reads a piece, and which pieces it refuses.
import server/scenarios
import ../main { expect_printed, expect_refused }

const ode_to_joy: Str = embed "../../examples/ode-to-joy.txt"

test "a piece whose voices end in different bars is refused" with scenarios {
  (text, counts) = each(
    (
      ode_to_joy.replace("bass:   G4:2", "base:   G4:2"),
      "melody has 16 bars, chords has 16 bars, bass has 12 bars, base has 4 bars",
    ),
    (
      "tempo: 60\nmelody: E5:4 |\nbass: C4:4 |\nmelody: D5:4 |\nbase: G4:4 |\n",
      "melody has 2 bars, bass has 1 bar, base has 1 bar",
    ),
    (
      "tempo: 60\nbeats: 3\nmelody: E5:3 | D5:3 |\ndescant: G5:3 | G5:3 | G5:1/2\n",
      "melody has 2 bars, descant has 3 bars",
    ),
  )
  message = "piece: the voices end in different bars ({counts}): check the labels, or add rests"
  expect_refused(text, "-r 2 -s 1s", 1, message)
}

test "voices may end on different beats of the last bar" with scenarios {
  piece = "tempo: 60\nmelody: E5:4 |\nmelody: | E5:4 |\nbass: C4:4 | r:1/2\n"
  stdout = """
    Untitled
    2 bells, 1 ringer, 60 beats a minute, 1s to swap
    3 of 3 notes rung

    The table, from left to right as the ringers see it:
      Ringer 1: C4 E5

    Cues for ringer 1
    In front of you: C4 E5
    bar  beat  hand   cue
      0  1     left   LIFT C4 (rings in 4.00s)
      0  1     right  LIFT E5 (rings in 4.00s)
      1  1     left   ring C4 for 4 beats
      1  1     right  ring E5 for 4 beats
      2  1     right  ring E5 for 4 beats
      3  1     left   PUT DOWN C4
      3  1     right  PUT DOWN E5

    """
  expect_printed(piece, "-r 1 -s 1s", stdout)
}

test "a piece with an empty bar is refused" with scenarios {
  piece = "tempo: 60\nmelody: C5:4 | | D5:4 |\n"
  expect_refused(piece, "-r 2 -s 1s", 1, "piece: line 2, at '|': an empty bar needs a rest")
}

test "an invisible character in a label doesn't start a new voice" with scenarios {
  piece = "tempo: 60\nmelody: C5:4 |\n\u{feff}melody: D5:4 |\n"
  stdout = """
    Untitled
    2 bells, 1 ringer, 60 beats a minute, 1s to swap
    2 of 2 notes rung

    The table, from left to right as the ringers see it:
      Ringer 1: C5 D5

    Cues for ringer 1
    In front of you: C5 D5
    bar  beat  hand   cue
      0  1     left   LIFT C5 (rings in 4.00s)
      0  1     right  LIFT D5 (rings in 8.00s)
      1  1     left   ring C5 for 4 beats
      2  1     right  ring D5 for 4 beats
      3  1     left   PUT DOWN C5
      3  1     right  PUT DOWN D5

    """
  expect_printed(piece, "--ringers 1 --swap 1s", stdout)
}

test "a bell keeps its first spelling, and a beat is cut but a length is exact" with scenarios {
  piece = "tempo: 60\nbass: r Bb4:9/8\nmelody: A#4:1/3 A#4:1/3 A#4:1/3\n"
  choir = "Ann: right hand only\n"
  stdout = """
    Untitled
    1 bell, 1 ringer, 60 beats a minute, 1s to swap
    4 of 4 notes rung

    The table, from left to right as the ringers see it:
      Ann: Bb4

    Cues for Ann
    In front of you: Bb4
    bar  beat  hand   cue
      0  1     right  LIFT Bb4 (rings in 4.00s)
      1  1     right  ring Bb4 for 1/3 beats
      1  1.33  right  ring Bb4 for 1/3 beats
      1  1.66  right  ring Bb4 for 1/3 beats
      1  2     right  ring Bb4 for 9/8 beats
      1  3.12  right  PUT DOWN Bb4

    """
  expect_printed(piece, "--choir choir --swap 1s", stdout, choir)
}

test "a line with only a no-break space is a mistake in a piece" with scenarios {
  message = "piece: line 2, at '\u{a0}': expected a label and a colon, as in 'melody: C5 D5'"
  expect_refused("tempo: 60\n\u{a0}\nmelody: C5+E5:4 |\n", "--ringers 1 --swap 1s", 1, message)
}
