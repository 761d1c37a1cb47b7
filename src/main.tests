// These tests run the real main on a simulated machine.
import server/scenarios { CommandResult, check_all_or_nothing, read_file, run_command }

fn with_tool(scene: fn()) {
  scenarios.run(
    main,
    autostart: false,
    files: [
      ("tune", "title: Three\ntempo: 60\nmelody: C5 D5 E5 C5 D5\n"),
      ("typo", "melody: C5 H5"),
    ],
    scene,
  )
}

test "prints a plan, and lists the notes that it can't cover" with scenarios {
  with_tool(() => {
    enough = run_command("tune --ringers 1 --swap 1s")
    expect enough.exit_code == 0 and enough.stdout.contains("5 of 5 notes rung")
    expect enough.stdout.contains("Cues for ringer 1")
    short = run_command("tune -r 1 -s 1.001s")
    expect short.exit_code == 0 and short.stdout.contains("bar 1 beat 3: E5 (melody)")
  })
}

test "an option that's missing or out of range exits with 2" with scenarios {
  with_tool(() => {
    options = each("-r 1", "-s 1s", "-r 0 -s 1s", "-r 121 -s 1s", "-r 1 -s -1s", "-r 1 -s 61m")
    expect run_command("tune {options}").exit_code == 2
  })
}

test "a mistake in the piece exits with 1, and a missing file with 2" with scenarios {
  with_tool(() => {
    typo = run_command("typo -r 1 -s 1s")
    expect typo.exit_code == 1
    expect typo.stderr.starts_with("handbells: typo: line 1, at 'H5': expected a bell")
    expect run_command("x -r 1 -s 1s")
      == CommandResult { exit_code: 2, stderr: "handbells: \"x\": no such file or folder\n" }
  })
}

test "saves the animation, but never over the piece" with scenarios {
  with_tool(() => {
    expect run_command("tune -r 1 -s 1s").exit_code == 0
    expect run_command("tune -r 1 -s 1s -o again.svg").exit_code == 0
    expect read_file("guide.svg") is some(picture) and picture.starts_with("<svg")
    expect read_file("again.svg") == read_file("guide.svg")

    expect run_command("tune -r 1 -s 1s -o ./tune").exit_code == 2
    expect read_file("tune") is some(text) and text.starts_with("title: Three")

    nowhere = run_command("tune -r 1 -s 1s -o missing/guide.svg")
    expect nowhere.exit_code == 3 and nowhere.stdout == ""
  })
}

test "whatever fails, the animation is saved whole or not at all" with scenarios {
  with_tool(() => check_all_or_nothing("tune -r 2 -s 1s"))
}
