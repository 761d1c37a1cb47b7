// How the command reads a choir's file, and which ones it refuses.
import server/scenarios
import ../main { expect_printed, expect_refused, three_bells }

test "a mistake in the choir exits with 1, and leaves the last animation" with scenarios {
  (text, message) = each(
    (
      "// this term\nAnn: keeps C5 A#5\n\nBen: keeps Bb5\n",
      "line 4, at 'Bb5': another ringer keeps this bell",
    ),
    (
      "Ann\nBen: keeps C5, range D5 to G5\n",
      "line 2, at 'C5': this bell is outside its keeper's range",
    ),
    ("Ann\nBen\nA\u{200b}nn\n", "line 3, at 'A\u{200b}nn': another ringer has this name"),
    ("// nobody yet\n", "the choir has no ringers"),
  )
  expect_refused(three_bells, "--choir choir -s 1s", 1, "choir: {message}", text)
}

test "a limit with no colon, or a # comment, isn't taken for a name" with scenarios {
  (text, place) = each(
    ("Ben\nAnn, left hand only\n", "line 2, at 'Ann, left hand only'"),
    ("Ann Hand\nBen\nSwap 5s\n", "line 3, at 'Swap 5s'"),
    ("# this term\nAnn\n", "line 1, at '# this term'"),
    ("Ann swap 5s\n", "line 1, at 'Ann swap 5s'"),
    ("Ann\nleft hand only\n", "line 2, at 'left hand only'"),
    ("Ann (left hand only)\n", "line 1, at 'Ann (left hand only)'"),
    ("Mary Jo, right hand only\n", "line 1, at 'Mary Jo, right hand only'"),  // It's too long, too.
  )
  message = "choir: {place}: a name can't have a comma, a #, or the word swap, only, range or "
    + "keeps. Limits follow a colon, and comments begin with //"
  expect_refused("tempo: 60\nmelody: C5+E5:4 |\n", "--choir choir --swap 1s", 1, message, text)
}

test "a line with nothing to see isn't a ringer" with scenarios {
  piece = "tempo: 60\nmelody: C5+E5:4 |\nbass: G4:4 |\n"
  choir = "\u{feff}Ann: right hand only, keeps C5\n\u{feff}// high bells\n\u{200b}\n"
    + "Cy: left hand only, keeps E5\n"
  stdout = """
    Untitled
    3 bells, 2 ringers, 60 beats a minute, 1s to swap
    2 of 3 notes rung, 1 uncovered

    The table, from left to right as the ringers see it:
      Ann: C5
      Cy: E5

    Uncovered notes:
      bar 1 beat 1: G4

    Cues for Ann
    In front of you: C5
    bar  beat  hand   cue
      0  1     right  LIFT C5 (rings in 4.00s)
      1  1     right  ring C5 for 4 beats
      2  1     right  PUT DOWN C5

    Cues for Cy
    In front of you: E5
    bar  beat  hand  cue
      0  1     left  LIFT E5 (rings in 4.00s)
      1  1     left  ring E5 for 4 beats
      2  1     left  PUT DOWN E5

    """
  expect_printed(piece, "--choir choir --swap 1s", stdout, choir)
}

test "a line with only a no-break space is blank, and a name keeps its invisible mark"
    with scenarios {
  piece = "\u{feff}tempo: 60\r\n/\u{200b}/ alto: G5:4 |\r\nmelody: C5+E5:4 |\r\n"
  choir = "\u{feff}Ann: right hand only, keeps C5\r\n\u{a0}\r\n/\u{200b}/ high bells\r\n"
    + "\u{feff}Cy: left hand only, keeps E5\r\n"
  stdout = """
    Untitled
    2 bells, 2 ringers, 60 beats a minute, 1s to swap
    2 of 2 notes rung

    The table, from left to right as the ringers see it:
      Ann: C5
      \u{feff}Cy: E5

    Cues for Ann
    In front of you: C5
    bar  beat  hand   cue
      0  1     right  LIFT C5 (rings in 4.00s)
      1  1     right  ring C5 for 4 beats
      2  1     right  PUT DOWN C5

    Cues for \u{feff}Cy
    In front of you: E5
    bar  beat  hand  cue
      0  1     left  LIFT E5 (rings in 4.00s)
      1  1     left  ring E5 for 4 beats
      2  1     left  PUT DOWN E5

    """
  expect_printed(piece, "--choir choir --swap 1s", stdout, choir)
}
