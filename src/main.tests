// These tests run the real main on a simulated machine.
import server/scenarios { CommandResult, run_command }

fn with_tool(scene: fn()) {
  scenarios.run(
    main,
    autostart: false,
    files: [("tune", "title: Three\ntempo: 60\nmelody: C5 D5 E5 C5\n"), ("typo", "melody: C5 H5")],
    scene,
  )
}

test "lists a piece's bells" with scenarios {
  with_tool(() => {
    expect run_command("tune") == CommandResult { stdout: "Three: C5 D5 E5\n" }
  })
}

test "a mistake in the piece exits with 1, and a missing file with 2" with scenarios {
  with_tool(() => {
    typo = run_command("typo")
    expect typo.exit_code == 1
    expect typo.stderr.starts_with("handbells: typo: line 1, at 'H5': expected a bell")
    expect run_command("x")
      == CommandResult { exit_code: 2, stderr: "handbells: \"x\": no such file or folder\n" }
  })
}
