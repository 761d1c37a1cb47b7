// Saving the animation. test/run.sh has the cases that need real pipes and links.
import server/scenarios { check_all_or_nothing, read_file, run_command, write_file }
import ../main { expect_refused, full_chords, with_tool }

test "saves the animation, but never over the piece" with scenarios {
  with_tool(() => {
    expect run_command("tune -r 1 -s 1s").exit_code == 0
    expect run_command("tune -r 1 -s 1s -o again.svg").exit_code == 0
    expect read_file("guide.svg") is some(picture) and picture.starts_with("<svg")
    expect read_file("again.svg") == read_file("guide.svg")

    expect run_command("tune -r 1 -s 1s -o ./tune").exit_code == 2
    expect read_file("tune") is some(text) and text.starts_with("title: Three")

    nowhere = run_command("tune -r 1 -s 1s -o missing/guide.svg")
    expect nowhere.exit_code == 3 and nowhere.stdout == ""
  })
}

test "a choir's file that can't be read, or would be replaced, exits with 2" with scenarios {
  with_tool(() => {
    write_file("choir", "Ann")
    write_file("guide.svg", "Ben")
    write_file("latin", [u8('Z'), 'o', 0xeb])
    refusal =
      run_command("tune -s 1s --choir {each("missing", "latin", "choir -o ./choir", "guide.svg")}")
    expect refusal.exit_code == 2 and refusal.stdout == ""
    expect read_file("choir") == "Ann" and read_file("guide.svg") == "Ben"
  })
}

test "whatever fails, the animation is saved whole or not at all" with scenarios {
  with_tool(() => check_all_or_nothing("tune -r 2 -s 1s"))
}

test "an --out that would replace the choir is reported before a tempo that's too fast"
    with scenarios {
  options = "--choir choir --swap 1s --tempo 10000 --out ./choir"
  message = "the animation would replace the choir's file: choose another --out"
  expect_refused(full_chords, options, 2, message, "Ann\nBen\n")
}
