// Reads the printed cue lists as a ringer would, with none of the code that writes them.

// Times are in hundredths of a beat from the start of bar 1.
pub data Step {
  start: Int,
  end: Int,
  row_time: Int,
  place: Text,  // its row's bar and beat, as they're printed
  ringer: Int,
  side: Text,
  verb: Verb,
  bell: Text,
  other_hand: Text? = none,  // who it's for or from
  rings_in: Int? = none,     // in hundredths of a second
}

// These are in the order that they happen if they're due at the same moment.
pub type Verb = put_down | lift | ring

// Returns everyone's steps, in the order that they're printed. A row that has two moves gives a
// step for each, and `move_times` says how long each ringer takes for one.
pub fn read_steps(lists: [Text], beats_per_bar: Int, move_times: [Int]) -> List<Step> {
  var steps = List<Step>()
  for index, list in lists {
    (heading, rows) = heading_and_rows(list)
    expect heading.starts_with("Cues for ringer {index + 1}\n")
    for row in rows.lines() {
      words = row.words().list()
      row_time = time_of(words[0], words[1], beats_per_bar)
      var start = row_time
      for instruction in words[3..].join(" ").split_text(", ") {
        blank = Step {
          start,
          end: start + move_times[index],
          row_time,
          place: "bar {words[0]} beat {words[1]}",
          ringer: index + 1,
          side: words[2],
          verb: :ring,
          bell: "",
        }

        steps.push(read_instruction(instruction.words().list(), blank))
        start += move_times[index]
      }
    }
  }

  steps
}

pub fn heading_and_rows(list: Str) -> (Str, Str) {
  (heading, rows) = list.cut_text(" cue\n")
  (heading, rows else "")
}

// Returns the lines of the director's page that list uncovered notes, as "bar 1 beat 3: C5".
pub fn read_uncovered(page: Str) -> List<Text> {
  (_, listed) = page.cut_text("Uncovered notes:\n")
  (listed else "").lines().map(line => line.trim().replace(" (melody)", ""))
}

fn read_instruction(words: [Str], step: Step) -> Step {
  match words {
    ["ring", bell, "for", length, "beat" | "beats"] => Step {
      ..step,
      verb: :ring,
      bell,
      end: step.start + hundredths(length),
    }
    ["PUT", "DOWN", bell] => Step { ..step, verb: :put_down, bell }
    ["PUT", "DOWN", bell, "for", ..] => Step {
      ..step,
      verb: :put_down,
      bell,
      other_hand: words[4..].join(" "),
    }
    ["LIFT", bell, "(rings", "in", wait] => Step {
      ..step,
      verb: :lift,
      bell,
      rings_in: hundredths(wait.trim_suffix("s)")),
    }
    ["LIFT", bell, "from", .., "(rings", "in", wait] => Step {
      ..step,
      verb: :lift,
      bell,
      other_hand: words[3..words.size - 3].join(" "),
      rings_in: hundredths(wait.trim_suffix("s)")),
    }
    else => panic("a ringer wouldn't understand '{words.join(" ")}'")
  }
}

pub fn time_of(bar: Str, beat: Str, beats_per_bar: Int) -> Int {
  expect 100 <= hundredths(beat) < 100 * (beats_per_bar + 1)
  (hundredths(bar) - 100) * beats_per_bar + hundredths(beat) - 100
}

fn hundredths(number: Str) -> Int {
  value = number.to_float() else panic("'{number}' isn't a number")
  (value * 100.0).round().to_int() else panic("'{number}' is too large")
}
