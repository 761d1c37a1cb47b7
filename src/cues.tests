import ./choir { Choir, Ringer }
import ./helpers { Few, Sample, any_playable_hands, choir_named, plan_with }
import ./notation
import ./piece { ticks_per_beat }
import ./reading { Step, heading_and_rows, read_steps, read_uncovered, time_of }
import ./search
import ./summary

fn lists_for(notes: Str, hand_of: [Size?]) -> List<Text> {
  tune = notation.read("tempo: 60\na: {notes}")
  cue_lists(plan_with(tune, Choir.numbered(3, 1s), hand_of))
}

test "both sides of a handover are cued, and so is a swap" {
  [first, second, third] = lists_for("C5 r:2 C5+D5:1/2", [1, 2, 1]) else panic("three ringers")
  expect first == """
    Cues for ringer 1
    In front of you: D5
    Shared with ringer 2, on your right: C5
    bar  beat  hand   cue
      0  1     right  LIFT C5 (rings in 4.00s)
      1  1     right  ring C5 for 1 beat
      1  2     right  PUT DOWN C5 for ringer 2, LIFT D5 (rings in 2.00s)
      1  4     right  ring D5 for 0.5 beats
      1  4.5   right  PUT DOWN D5

    """
  expect second == """
    Cues for ringer 2
    Shared with ringer 1, on your left: C5
    bar  beat  hand  cue
      1  3     left  LIFT C5 from ringer 1 (rings in 1.00s)
      1  4     left  ring C5 for 0.5 beats
      1  4.5   left  PUT DOWN C5

    """
  expect third == "Cues for ringer 3\nYou have nothing to ring in this piece.\n"
}

test "names take the place of numbers" {
  tune = notation.read("tempo: 60\na: C5 r C5")
  made = plan_with(tune, choir_named(["Ann", "Mary Jo"]), [1, 2])
  [ann, mary_jo] = cue_lists(made) else panic("two ringers")
  expect ann.starts_with("Cues for Ann\nShared with Mary Jo, on your right: C5\n")
  expect ann.contains("PUT DOWN C5 for Mary Jo\n")
  expect mary_jo.starts_with("Cues for Mary Jo\nShared with Ann, on your left: C5\n")
  expect mary_jo.contains("LIFT C5 from Ann (")
}

test "only a ringer with a time of their own is told it" {
  team = Choir { ringers: [Ringer {}, Ringer { swap: 800ms }], swap: 800ms }
  made = plan_with(notation.read("tempo: 60\na: C5"), team, [0])
  [first, second] = cue_lists(made) else panic("two ringers")
  expect not first.contains("Your time")
  expect second
    == "Cues for ringer 2\nYour time to swap: 800ms\nYou have nothing to ring in this piece.\n"
}

expect lists_for("C5 r C5", [0, 1])[0].contains("LIFT C5 from your other hand")

test "a length that two decimal places can't show is cued as a fraction" {
  (length, cued) = each(("1/120", "1/120"), ("121/120", "121/120"), ("2/6", "1/3"))
  expect lists_for("C5:{length}", [0])[0].contains("ring C5 for {cued} beats\n")
}

type Ticks = Int where 1 <= it <= 1_000 * ticks_per_beat

test "a stroke is cued for exactly its length" (ticks: Ticks) {
  list = lists_for("C5:{ticks}/{ticks_per_beat}", [0])[0]
  (_, some(row)) = list.cut_text("ring C5 for ") else panic("the note is cued")
  (above, below) = row.cut(' ').0.cut('/')
  (some(beats), some(divisions)) =
    (above.to_float(), (below else "1").to_float()) else panic("a length is a number or a fraction")

  // Division rounds to the nearest float, so equal fractions give the same one.
  expect beats / divisions == F64(ticks) / F64(ticks_per_beat)
}

fn steps_in(lists: [Text], made: Plan) -> List<Step> {
  (tune, team) = (made.piece, made.choir)
  move_times = team.ringers.map(ringer => (ringer.swap else team.swap).ms() * tune.tempo / 1200)
  read_steps(lists, tune.beats_per_bar, move_times)
}

// Reads the printed lists as a ringer would, and knows nothing of holds.
test "ringers who follow their lists ring all but the uncovered notes" (sample: Sample) {
  tune = sample.piece()
  made = search.best_plan(tune, sample.choir(), work_per_note: 20)
  lists = cue_lists(made)
  var rung = List<Text>()
  for own in by_hand(steps_in(lists, made)) {
    (heading, _) = heading_and_rows(lists[own[0].ringer - 1])
    var in_hand: Text? = none
    for step in own {
      match step.verb {
        :lift => {
          expect in_hand is none and heading.words().has(step.bell)
          in_hand = step.bell
        }
        :put_down => expect in_hand.take() == step.bell
        :ring => {
          expect in_hand == step.bell
          rung.push("{step.place}: {step.bell}")
        }
      }
    }

    expect in_hand is none
  }

  written = tune.notes.map(note => "{tune.place(note.start)}: {tune.name(note.bell)}")
  expect (rung + read_uncovered(summary.summary(made))).sorted() == written.sorted()
}

// At these tempos, every move of a sample's choir is a whole number of hundredths of a beat. So
// nothing that's printed is cut short, and the times below are compared exactly.
data Rehearsal { sample: Sample, tempo_step: Few, beats: Few }

// Returns a plan with any playable hands, and the steps on its printed lists.
fn Rehearsal.print(self) -> (Plan, List<Step>) {
  tune = @sample.piece(tempo: 30 * (@tempo_step + 1), beats: @beats + 1)
  team = @sample.choir()
  made = plan_with(tune, team, any_playable_hands(tune, team))
  (made, steps_in(cue_lists(made), made))
}

// Returns each bell's steps from all the lists, in order of time.
fn by_bell(steps: [Step]) -> List<List<Step>> {
  steps.sorted_by(step => (step.start, Int(step.verb))).group_by(step => copy step.bell).values()
}

// Returns each hand's steps, in the order that they're printed.
fn by_hand(steps: [Step]) -> List<List<Step>> {
  steps.group_by(step => (step.ringer, copy step.side)).values()
}

test "each hand and each bell has the time to finish one step before the next" (drawn: Rehearsal) {
  (_, steps) = drawn.print()
  for own in by_hand(steps) + by_bell(steps) {
    expect own.first()?.verb == :lift and own.last()?.verb == :put_down
    for at in 1..own.size {
      (last, next) = (own[at - 1], own[at])
      expect last.end <= next.start
      expect (last.verb is :put_down) == (next.verb is :lift)
      if next.verb is not :lift {
        expect (last.ringer, last.side, last.bell) == (next.ringer, next.side, next.bell)
      }
    }
  }

  for at in 1..steps.size {
    expect (steps[at - 1].ringer, steps[at - 1].row_time) <= (steps[at].ringer, steps[at].row_time)
  }
}

// What the ringer of `step` calls the hand of `other`.
fn name_of_hand(step: Step, other: Step?) -> Text? {
  theirs = try other
  if theirs.ringer != step.ringer { return "ringer {theirs.ringer}" }
  if theirs.side != step.side { "your other hand" } else { none }
}

test "a bell is for the hand that lifts it next, and from the one that had it last" (
  drawn: Rehearsal,
) {
  (_, steps) = drawn.print()
  for own in by_bell(steps) {
    for at, step in own {
      expect own.all(other => (other.ringer - step.ringer).abs() <= 1)
      match step.verb {
        :put_down => expect step.other_hand == name_of_hand(step, own.get(at + 1))
        :lift => expect step.other_hand == name_of_hand(step, own.get(at - 1))
        :ring => {}
      }
    }
  }
}

test "'rings in' is the time from its row to that hand's next stroke" (drawn: Rehearsal) {
  (made, steps) = drawn.print()
  for own in by_hand(steps) {
    for at, step in own {
      rings_in = step.rings_in else continue
      expect own[at + 1].verb is :ring

      // It's rounded to the nearest hundredth of a second.
      exact = F64(own[at + 1].start - step.row_time) * 60.0 / F64(made.piece.tempo)
      expect (F64(rings_in) - exact).abs() <= 0.5
    }
  }
}

test "a bell goes down as its last note ends, or stays up until the piece does" (drawn: Rehearsal) {
  (made, steps) = drawn.print()
  for own in by_hand(steps) {
    for at, step in own {
      if step.verb is not :put_down { continue }
      is_last = at == own.size - 1 and step.other_hand is none
      expect step.start
        == if is_last { made.piece.end * 100 / ticks_per_beat } else { own[at - 1].end }
    }
  }
}

test "each note is printed once, as a stroke of its full length or as uncovered" (
  drawn: Rehearsal,
) {
  (made, steps) = drawn.print()
  var rung = List<(Int, Int, Text)>(), missed = List<(Int, Text)>()
  for index, note in made.piece.notes {
    (start, end) = (note.start * 100 / ticks_per_beat, note.end * 100 / ticks_per_beat)
    name = made.piece.name(note.bell)
    if made.hand_for(index) is none {
      missed.push((start, name))
    } else {
      rung.push((start, end, name))
    }
  }

  strokes = steps.filter(step => step.verb is :ring)
  expect strokes.map(step => (step.start, step.end, copy step.bell)).sorted() == rung.sorted()

  expect missed == read_uncovered(summary.summary(made)).map(line => {
    words = line.replace(":", "").words().list()
    (time_of(words[1], words[3], made.piece.beats_per_bar), "{words[4]}")
  })
}
