// These tests run the real main on a simulated machine.
import server/scenarios { CommandResult, check_all_or_nothing, read_file, run_command, write_file }

fn with_tool(scene: fn()) {
  scenarios.run(
    main,
    autostart: false,
    files: [
      ("tune", "title: Three\ntempo: 60\nmelody: C5 D5 E5 C5 D5\n"),
      ("typo", "melody: C5 H5"),
    ],
    scene,
  )
}

test "prints a plan, and lists the notes that it can't cover" with scenarios {
  with_tool(() => {
    enough = run_command("tune --ringers 1 --swap 1s")
    expect enough.exit_code == 0 and enough.stdout.contains("5 of 5 notes rung")
    expect enough.stdout.contains("Cues for ringer 1")
    short = run_command("tune -r 1 -s 1.001s")
    expect short.exit_code == 0 and short.stdout.contains("bar 1 beat 3: E5 (melody)")
  })
}

test "an option that's missing or out of range exits with 2" with scenarios {
  with_tool(() => {
    options = each("-r 1", "-s 1s", "-r 0 -s 1s", "-r 121 -s 1s", "-r 1 -s -1s", "-r 1 -s 61m")
    expect run_command("tune {options}").exit_code == 2
  })
}

test "a mistake in the piece exits with 1, and a missing file with 2" with scenarios {
  with_tool(() => {
    typo = run_command("typo -r 1 -s 1s")
    expect typo.exit_code == 1
    expect typo.stderr.starts_with("handbells: typo: line 1, at 'H5': expected a bell")
    expect run_command("x -r 1 -s 1s")
      == CommandResult { exit_code: 2, stderr: "handbells: \"x\": no such file or folder\n" }
  })
}

test "saves the animation, but never over the piece" with scenarios {
  with_tool(() => {
    expect run_command("tune -r 1 -s 1s").exit_code == 0
    expect run_command("tune -r 1 -s 1s -o again.svg").exit_code == 0
    expect read_file("guide.svg") is some(picture) and picture.starts_with("<svg")
    expect read_file("again.svg") == read_file("guide.svg")

    expect run_command("tune -r 1 -s 1s -o ./tune").exit_code == 2
    expect read_file("tune") is some(text) and text.starts_with("title: Three")

    nowhere = run_command("tune -r 1 -s 1s -o missing/guide.svg")
    expect nowhere.exit_code == 3 and nowhere.stdout == ""
  })
}

test "whatever fails, the animation is saved whole or not at all" with scenarios {
  with_tool(() => check_all_or_nothing("tune -r 2 -s 1s"))
}

// Expects a piece to be refused with this message, and the last animation to be left as it was.
fn expect_refused(text: Str, message: Str) {
  write_file("piece", text)
  write_file("guide.svg", "the last animation")
  expect run_command("piece -r 2 -s 1s")
    == CommandResult { exit_code: 1, stderr: "handbells: piece: {message}\n" }
  expect read_file("guide.svg") == "the last animation"
}

const ode_to_joy: Str = embed "../examples/ode-to-joy.txt"

test "a piece whose voices end in different bars is refused" with scenarios {
  (text, counts) = each(
    (
      ode_to_joy.replace("bass:   G4:2", "base:   G4:2"),
      "melody has 16 bars, chords has 16 bars, bass has 12 bars, base has 4 bars",
    ),
    (
      "tempo: 60\nmelody: E5:4 |\nbass: C4:4 |\nmelody: D5:4 |\nbase: G4:4 |\n",
      "melody has 2 bars, bass has 1 bar, base has 1 bar",
    ),
    (
      "tempo: 60\nbeats: 3\nmelody: E5:3 | D5:3 |\ndescant: G5:3 | G5:3 | G5:1/2\n",
      "melody has 2 bars, descant has 3 bars",
    ),
  )
  with_tool(
    () => expect_refused(
      text,
      "the voices end in different bars ({counts}): check the labels, or add rests",
    )
  )
}

test "voices may end on different beats of the last bar" with scenarios {
  with_tool(() => {
    write_file("piece", "tempo: 60\nmelody: E5:4 |\nmelody: | E5:4 |\nbass: C4:4 | r:1/2\n")
    stdout = """
      Untitled
      2 bells, 1 ringer, 60 beats a minute, 1s to swap
      3 of 3 notes rung

      The table, from left to right as the ringers see it:
        Ringer 1: C4 E5

      Cues for ringer 1
      In front of you: C4 E5
      bar  beat  hand   cue
        0  1     left   LIFT C4 (rings in 4.00s)
        0  1     right  LIFT E5 (rings in 4.00s)
        1  1     left   ring C4 for 4 beats
        1  1     right  ring E5 for 4 beats
        2  1     right  ring E5 for 4 beats
        3  1     left   PUT DOWN C4
        3  1     right  PUT DOWN E5

      """
    expect run_command("piece -r 1 -s 1s") == CommandResult { stdout }
  })
}

test "a piece with an empty bar is refused" with scenarios {
  with_tool(
    () => expect_refused(
      "tempo: 60\nmelody: C5:4 | | D5:4 |\n",
      "line 2, at '|': an empty bar needs a rest",
    )
  )
}

test "the harmony can't cut a held melody note short to save notes of its own" with scenarios {
  with_tool(() => {
    write_file(
      "piece",
      """
        tempo: 60
        melody: C5:4 |
        alto:   r C5:3 |
        tenor:  r:2 G4 G4 |
        bass:   E4 E4 E4 E4 |
        """,
    )
    stdout = """
      Untitled
      3 bells, 1 ringer, 60 beats a minute, 1s to swap
      6 of 8 notes rung, 2 uncovered

      The table, from left to right as the ringers see it:
        Ringer 1: E4 C5

      Uncovered notes:
        bar 1 beat 3: G4
        bar 1 beat 4: G4

      Cues for ringer 1
      In front of you: E4 C5
      bar  beat  hand   cue
        0  1     left   LIFT E4 (rings in 4.00s)
        0  1     right  LIFT C5 (rings in 4.00s)
        1  1     left   ring E4 for 1 beat
        1  1     right  ring C5 for 1 beat
        1  2     left   ring E4 for 1 beat
        1  2     right  ring C5 for 3 beats
        1  3     left   ring E4 for 1 beat
        1  4     left   ring E4 for 1 beat
        2  1     left   PUT DOWN E4
        2  1     right  PUT DOWN C5

      """
    expect run_command("piece -r 1 -s 1s") == CommandResult { stdout }
  })
}

test "an uncovered stroke is marked as melody until the melody's note ends" with scenarios {
  with_tool(() => {
    write_file(
      "piece",
      """
        tempo: 60
        melody: C5+E5+G5:2 C5+E5 C5+E5 |
        alto: r G5:3 |
        tenor: r:2 G5:2 |
        """,
    )
    stdout = """
      Untitled
      3 bells, 1 ringer, 60 beats a minute, 2s to swap
      6 of 9 notes rung, 3 uncovered

      The table, from left to right as the ringers see it:
        Ringer 1: C5 E5

      Uncovered notes:
        bar 1 beat 1: G5 (melody)
        bar 1 beat 2: G5 (melody)
        bar 1 beat 3: G5

      Cues for ringer 1
      In front of you: C5 E5
      bar  beat  hand   cue
        0  1     left   LIFT C5 (rings in 4.00s)
        0  1     right  LIFT E5 (rings in 4.00s)
        1  1     left   ring C5 for 2 beats
        1  1     right  ring E5 for 2 beats
        1  3     left   ring C5 for 1 beat
        1  3     right  ring E5 for 1 beat
        1  4     left   ring C5 for 1 beat
        1  4     right  ring E5 for 1 beat
        2  1     left   PUT DOWN C5
        2  1     right  PUT DOWN E5

      """
    expect run_command("piece -r 1 -s 2s") == CommandResult { stdout }
  })
}
