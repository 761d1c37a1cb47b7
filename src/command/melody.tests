// Which strokes the command treats as melody.
import server/scenarios { run_command, write_file }
import ../main { expect_printed, with_tool }

test "a bass that's written first doesn't cost the melody its notes" with scenarios {
  with_tool(() => {
    write_file("piece", "tempo: 60\nbass:   C4:4\nmelody: C5 D5 E5 F5\n")
    printed = run_command("piece -r 1 -s 1s").stdout
    expect printed.contains("\nUncovered notes:\n  bar 1 beat 1: C4\n\n")
  })
}

test "only the voice labeled melody is marked as melody, though it comes second" with scenarios {
  piece = "tempo: 60\ndescant: G5:2 G5:2 | r:4 |\nMelody:  C5:4 | D5 C5:3 |\n"
  stdout = """
    Untitled
    3 bells, 1 ringer, 60 beats a minute, 1s to swap
    2 of 5 notes rung, 3 uncovered

    The table, from left to right as the ringers see it:
      Swapna Granger: C5

    Uncovered notes:
      bar 1 beat 1: G5
      bar 1 beat 3: G5
      bar 2 beat 1: D5 (melody)

    Cues for Swapna Granger
    In front of you: C5
    bar  beat  hand  cue
      0  1     left  LIFT C5 (rings in 4.00s)
      1  1     left  ring C5 for 4 beats
      2  2     left  ring C5 for 3 beats
      3  1     left  PUT DOWN C5

    """
  expect_printed(piece, "--choir choir --swap 1s", stdout, "Swapna Granger: left hand only\n")
}

test "the harmony can't cut a held melody note short to save notes of its own" with scenarios {
  piece = """
    tempo: 60
    melody: C5:4 |
    alto:   r C5:3 |
    tenor:  r:2 G4 G4 |
    bass:   E4 E4 E4 E4 |
    """
  stdout = """
    Untitled
    3 bells, 1 ringer, 60 beats a minute, 1s to swap
    6 of 8 notes rung, 2 uncovered

    The table, from left to right as the ringers see it:
      Ringer 1: E4 C5

    Uncovered notes:
      bar 1 beat 3: G4
      bar 1 beat 4: G4

    Cues for ringer 1
    In front of you: E4 C5
    bar  beat  hand   cue
      0  1     left   LIFT E4 (rings in 4.00s)
      0  1     right  LIFT C5 (rings in 4.00s)
      1  1     left   ring E4 for 1 beat
      1  1     right  ring C5 for 1 beat
      1  2     left   ring E4 for 1 beat
      1  2     right  ring C5 for 3 beats
      1  3     left   ring E4 for 1 beat
      1  4     left   ring E4 for 1 beat
      2  1     left   PUT DOWN E4
      2  1     right  PUT DOWN C5

    """
  expect_printed(piece, "-r 1 -s 1s", stdout)
}

test "an uncovered stroke is marked as melody until the melody's note ends" with scenarios {
  piece = """
    tempo: 60
    melody: C5+E5+G5:2 C5+E5 C5+E5 |
    alto: r G5:3 |
    tenor: r:2 G5:2 |
    """
  stdout = """
    Untitled
    3 bells, 1 ringer, 60 beats a minute, 2s to swap
    6 of 9 notes rung, 3 uncovered

    The table, from left to right as the ringers see it:
      Ringer 1: C5 E5

    Uncovered notes:
      bar 1 beat 1: G5 (melody)
      bar 1 beat 2: G5 (melody)
      bar 1 beat 3: G5

    Cues for ringer 1
    In front of you: C5 E5
    bar  beat  hand   cue
      0  1     left   LIFT C5 (rings in 4.00s)
      0  1     right  LIFT E5 (rings in 4.00s)
      1  1     left   ring C5 for 2 beats
      1  1     right  ring E5 for 2 beats
      1  3     left   ring C5 for 1 beat
      1  3     right  ring E5 for 1 beat
      1  4     left   ring C5 for 1 beat
      1  4     right  ring E5 for 1 beat
      2  1     left   PUT DOWN C5
      2  1     right  PUT DOWN E5

    """
  expect_printed(piece, "-r 1 -s 2s", stdout)
}
