// The command line and the exit codes.
import server/scenarios { CommandResult, run_command, write_file }
import ../main { with_tool }

test "prints a plan, and lists the notes that it can't cover" with scenarios {
  with_tool(() => {
    enough = run_command("tune --ringers 1 --swap 1s")
    expect enough.exit_code == 0 and enough.stdout.contains("5 of 5 notes rung")
    expect enough.stdout.contains("Cues for ringer 1")
    short = run_command("tune -r 1 -s 1.001s")
    expect short.exit_code == 0 and short.stdout.contains("bar 1 beat 3: E5 (melody)")
  })
}

test "an option that's missing or out of range exits with 2" with scenarios {
  with_tool(() => {
    options = each("-r 1", "-s 1s", "-r 0 -s 1s", "-r 121 -s 1s", "-r 1 -s -1s", "-r 1 -s 61m")
    expect run_command("tune {options}").exit_code == 2
  })
}

test "giving both --ringers and --choir, or neither, exits with 2" with scenarios {
  with_tool(() => {
    write_file("choir", "Ann\nBen\n")
    refusal = run_command("tune --swap 1s{each("", " --choir choir --ringers 2")}")
    expect refusal.exit_code == 2 and refusal.stdout == ""
    expect refusal.stderr.contains("--ringers") and refusal.stderr.contains("--choir")
    expect run_command("tune --choir choir").exit_code == 2
  })
}

test "a mistake in the piece exits with 1, and a missing file with 2" with scenarios {
  with_tool(() => {
    typo = run_command("typo -r 1 -s 1s")
    expect typo.exit_code == 1
    expect typo.stderr.starts_with("handbells: typo: line 1, at 'H5': expected a bell")
    expect run_command("x -r 1 -s 1s")
      == CommandResult { exit_code: 2, stderr: "handbells: \"x\": no such file or folder\n" }
  })
}

test "the piece's mistakes come before the choir's" with scenarios {
  with_tool(() => {
    write_file("choir", "Ann: slow")
    refusal = run_command("typo --choir {each("choir", "missing")} -s 1s")
    expect refusal.exit_code == 1 and refusal.stderr.starts_with("handbells: typo: line 1")
  })
}
