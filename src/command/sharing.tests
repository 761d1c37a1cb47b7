// Bells that pass from one hand to another.
import server/scenarios
import ../main { expect_printed, full_chords }

test "neighbors share a bell that lies between them" with scenarios {
  stdout = """
    Untitled
    5 bells, 2 ringers, 60 beats a minute, 1s to swap
    12 of 12 notes rung

    The table, from left to right as the ringers see it:
      Ringer 1: D5 E5
        between 1 and 2: C5
      Ringer 2: F5 G5

    Cues for ringer 1
    In front of you: D5 E5
    Shared with ringer 2, on your right: C5
    bar  beat  hand   cue
      0  1     left   LIFT D5 (rings in 4.00s)
      0  1     right  LIFT E5 (rings in 4.00s)
      1  1     left   ring D5 for 2 beats
      1  1     right  ring E5 for 2 beats
      2  1     left   ring D5 for 2 beats
      2  1     right  ring E5 for 2 beats
      2  3     right  PUT DOWN E5, LIFT C5 from ringer 2 (rings in 2.00s)
      3  1     left   ring D5 for 4 beats
      3  1     right  ring C5 for 4 beats
      4  1     left   PUT DOWN D5
      4  1     right  PUT DOWN C5

    Cues for ringer 2
    In front of you: F5 G5
    Shared with ringer 1, on your left: C5
    bar  beat  hand   cue
      0  1     left   LIFT F5 (rings in 4.00s)
      0  1     right  LIFT C5 (rings in 4.00s)
      1  1     left   ring F5 for 2 beats
      1  1     right  ring C5 for 2 beats
      1  3     right  PUT DOWN C5 for ringer 1, LIFT G5 (rings in 2.00s)
      2  1     left   ring F5 for 2 beats
      2  1     right  ring G5 for 2 beats
      3  1     left   ring F5 for 4 beats
      3  1     right  ring G5 for 4 beats
      4  1     left   PUT DOWN F5
      4  1     right  PUT DOWN G5

    """
  expect_printed(full_chords, "--ringers 2 --swap 1s", stdout)
}

test "a bell passes between one ringer's own hands" with scenarios {
  piece = "tempo: 60\nmelody: C5+E5:2 r:2 | E5+G5:2 r:2 | C5+G5:4 |\n"
  stdout = """
    Untitled
    3 bells, 1 ringer, 60 beats a minute, 1s to swap
    6 of 6 notes rung

    The table, from left to right as the ringers see it:
      Ringer 1: C5 E5 G5

    Cues for ringer 1
    In front of you: C5 E5 G5
    bar  beat  hand   cue
      0  1     left   LIFT E5 (rings in 4.00s)
      0  1     right  LIFT C5 (rings in 4.00s)
      1  1     left   ring E5 for 2 beats
      1  1     right  ring C5 for 2 beats
      1  3     right  PUT DOWN C5 for your other hand, LIFT G5 (rings in 2.00s)
      2  1     left   ring E5 for 2 beats
      2  1     right  ring G5 for 2 beats
      2  3     left   PUT DOWN E5, LIFT C5 from your other hand (rings in 2.00s)
      3  1     left   ring C5 for 4 beats
      3  1     right  ring G5 for 4 beats
      4  1     left   PUT DOWN C5
      4  1     right  PUT DOWN G5

    """
  expect_printed(piece, "-r 1 -s 1s", stdout)
}
