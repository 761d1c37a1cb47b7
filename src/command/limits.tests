// How the ringers' limits shape the plan.
import server/scenarios { run_command, write_file }
import ../main { expect_printed, handover_choir, handover_piece, with_tool }

test "a choir with no limits gets the plan of --ringers" with scenarios {
  with_tool(() => {
    write_file("choir", "Ann\nBen\n")
    named = run_command("tune --choir choir -s 1.5s").stdout
    numbered = run_command("tune -r 2 -s 1.5s").stdout.replace("Ringer", "ringer")
    expect named.contains("Cues for Ben")
    expect named == numbered.replace("ringer 1", "Ann").replace("ringer 2", "Ben")
  })
}

test "a handover gets half of each ringer's time" with scenarios {
  stdout = """
    Untitled
    3 bells, 2 ringers, 60 beats a minute, 1s to swap
    4 of 4 notes rung

    The table, from left to right as the ringers see it:
      Ann: G4
        between Ann and Mary Jo: C5
      Mary Jo: E5

    Cues for Ann
    Your time to swap: 3s
    In front of you: G4
    Shared with Mary Jo, on your right: C5
    bar  beat  hand   cue
      0  1     right  LIFT C5 (rings in 4.00s)
      1  1     right  ring C5 for 1 beat
      1  2     right  PUT DOWN C5 for Mary Jo, LIFT G4 (rings in 3.00s)
      2  1     right  ring G4 for 4 beats
      3  1     right  PUT DOWN G4

    Cues for Mary Jo
    In front of you: E5
    Shared with Ann, on your left: C5
    bar  beat  hand  cue
      0  1     left  LIFT E5 (rings in 4.00s)
      1  1     left  ring E5 for 1 beat
      1  2     left  PUT DOWN E5
      1  3.5   left  LIFT C5 from Ann (rings in 0.50s)
      1  4     left  ring C5 for 3 beats
      3  1     left  PUT DOWN C5

    """
  expect_printed(handover_piece, "--choir choir --swap 1s", stdout, handover_choir)
}

test "a handover that's short of the two halves isn't made" with scenarios {
  stdout = """
    Untitled
    3 bells, 2 ringers, 60 beats a minute, 1.1s to swap
    3 of 4 notes rung, 1 uncovered

    The table, from left to right as the ringers see it:
      Ann: C5
      Mary Jo: E5

    Uncovered notes:
      bar 2 beat 1: G4

    Cues for Ann
    Your time to swap: 3s
    In front of you: C5
    bar  beat  hand   cue
      0  1     right  LIFT C5 (rings in 4.00s)
      1  1     right  ring C5 for 1 beat
      1  4     right  ring C5 for 3 beats
      3  1     right  PUT DOWN C5

    Cues for Mary Jo
    In front of you: E5
    bar  beat  hand  cue
      0  1     left  LIFT E5 (rings in 4.00s)
      1  1     left  ring E5 for 1 beat
      3  1     left  PUT DOWN E5

    """
  expect_printed(handover_piece, "--choir choir --swap 1.1s", stdout, handover_choir)
}

test "a ringer may be faster or slower than --swap, and the slowest sets the count-in"
    with scenarios {
  piece = "tempo: 60\nmelody: E6 r:1/2 G6:5/2 |\nbass: C4+G4:4 |\n"
  choir = """
    Ann: swap 10s
    Zoë: swap 500ms, left hand only  // a sprained wrist
    """
  stdout = """
    Untitled
    4 bells, 2 ringers, 60 beats a minute, 2s to swap
    4 of 4 notes rung

    The table, from left to right as the ringers see it:
      Ann: C4 G4
      Zoë: E6 G6

    Cues for Ann
    Your time to swap: 10s
    In front of you: C4 G4
    bar  beat  hand   cue
     -1  1     left   LIFT C4 (rings in 8.00s)
     -1  1     right  LIFT G4 (rings in 8.00s)
      1  1     left   ring C4 for 4 beats
      1  1     right  ring G4 for 4 beats
      2  1     left   PUT DOWN C4
      2  1     right  PUT DOWN G4

    Cues for Zoë
    Your time to swap: 500ms
    In front of you: E6 G6
    bar  beat  hand  cue
     -1  1     left  LIFT E6 (rings in 8.00s)
      1  1     left  ring E6 for 1 beat
      1  2     left  PUT DOWN E6, LIFT G6 (rings in 0.50s)
      1  2.5   left  ring G6 for 2.5 beats
      2  1     left  PUT DOWN G6

    """
  expect_printed(piece, "--choir choir --swap 2s", stdout, choir)
}

test "a kept bell stays with its keeper, even if that leaves it uncovered" with scenarios {
  piece = "tempo: 60\nmelody: D6+F6:2 D6+F6:2 |\nalto: r:2 Bb5:2 |\nbass: F4:4 |\n"
  choir = """
    Ann: keeps F4 C3
    Ben: keeps A#5 D6 F6
    """
  stdout = """
    Untitled
    4 bells, 2 ringers, 60 beats a minute, 1s to swap
    5 of 6 notes rung, 1 uncovered

    The table, from left to right as the ringers see it:
      Ann: F4
      Ben: D6 F6

    Uncovered notes:
      bar 1 beat 3: Bb5

    Cues for Ann
    In front of you: F4
    bar  beat  hand  cue
      0  1     left  LIFT F4 (rings in 4.00s)
      1  1     left  ring F4 for 4 beats
      2  1     left  PUT DOWN F4

    Cues for Ben
    In front of you: D6 F6
    bar  beat  hand   cue
      0  1     left   LIFT D6 (rings in 4.00s)
      0  1     right  LIFT F6 (rings in 4.00s)
      1  1     left   ring D6 for 2 beats
      1  1     right  ring F6 for 2 beats
      1  3     left   ring D6 for 2 beats
      1  3     right  ring F6 for 2 beats
      2  1     left   PUT DOWN D6
      2  1     right  PUT DOWN F6

    """
  expect_printed(piece, "--choir choir --swap 1s", stdout, choir)
}

test "bells out of everyone's range are listed, and an idle ringer keeps their place"
    with scenarios {
  piece = "tempo: 60\nmelody: C5+E5 r:2 C5:3 r A6 |\nbass: C4:4 | G4:4 |\n"
  choir = """
    Ann: right hand only, range G4 to C5
    Ben: range C7 to C8
    Cy: left hand only, range C5 to E5
    """
  stdout = """
    Untitled
    5 bells, 3 ringers, 60 beats a minute, 1s to swap
    3 of 6 notes rung, 3 uncovered

    The table, from left to right as the ringers see it:
      Ann: C5
      Ben: no bells of their own
      Cy: E5
      Out of everyone's range: C4 A6

    Uncovered notes:
      bar 1 beat 1: C4
      bar 2 beat 1: G4
      bar 2 beat 4: A6 (melody)

    Cues for Ann
    In front of you: C5
    bar  beat  hand   cue
      0  1     right  LIFT C5 (rings in 4.00s)
      1  1     right  ring C5 for 1 beat
      1  4     right  ring C5 for 3 beats
      3  1     right  PUT DOWN C5

    Cues for Ben
    You have nothing to ring in this piece.

    Cues for Cy
    In front of you: E5
    bar  beat  hand  cue
      0  1     left  LIFT E5 (rings in 4.00s)
      1  1     left  ring E5 for 1 beat
      3  1     left  PUT DOWN E5

    """
  expect_printed(piece, "--choir choir --swap 1s", stdout, choir)
}

test "a plan is still printed if the limits rule out every note" with scenarios {
  piece = "tempo: 60\nbass: C4:2 G4:2 |\nmelody: r:4 |\n"
  choir = "Ann: range C5 to C6\n"
  stdout = """
    Untitled
    2 bells, 1 ringer, 60 beats a minute, 1s to swap
    0 of 2 notes rung, 2 uncovered

    The table, from left to right as the ringers see it:
      Ann: no bells of their own
      Out of everyone's range: C4 G4

    Uncovered notes:
      bar 1 beat 1: C4
      bar 1 beat 3: G4

    Cues for Ann
    You have nothing to ring in this piece.

    """
  expect_printed(piece, "--choir choir --swap 1s", stdout, choir)
}
