import ./choir { Choir }
import ./helpers { Few, Stroke, choir_of, piece_of }
import ./notation
import ./schedule
import ./search

fn lists_for(notes: Str, hand_of: [Size?]) -> List<Text> {
  tune = notation.read("tempo: 60\na: {notes}")
  made = schedule.schedule(tune, Choir { ringers: 3, swap: 1s }, hand_of)
  cue_lists(made else panic("those hands can play it"))
}

test "both sides of a handover are cued, and so is a swap" {
  [first, second, third] = lists_for("C5 r:2 C5+D5:1/2", [1, 2, 1]) else panic("three ringers")
  expect first == """
    Cues for ringer 1
    In front of you: D5
    Shared with ringer 2, on your right: C5
    bar  beat  hand   cue
      0  1     right  LIFT C5 (rings in 4.00s)
      1  1     right  ring C5 for 1 beat
      1  2     right  PUT DOWN C5 for ringer 2, LIFT D5 (rings in 2.00s)
      1  4     right  ring D5 for 0.5 beats
      1  4.5   right  PUT DOWN D5

    """
  expect second == """
    Cues for ringer 2
    Shared with ringer 1, on your left: C5
    bar  beat  hand  cue
      1  3     left  LIFT C5 from ringer 1 (rings in 1.00s)
      1  4     left  ring C5 for 0.5 beats
      1  4.5   left  PUT DOWN C5

    """
  expect third == "Cues for ringer 3\nYou have nothing to ring in this piece.\n"
}

expect lists_for("C5 r C5", [0, 1])[0].contains("LIFT C5 from your other hand")

// Reads the printed lists as a ringer would, and knows nothing of holds.
test "ringers who follow their lists ring all but the uncovered notes" (
  strokes: List<Stroke>,
  ringers: Few,
  swap: Few,
) {
  (tune, team) = (piece_of(strokes), choir_of(ringers, swap))
  made = search.best_plan(tune, team, work_per_note: 20)
  var rung = List<Text>()
  for list in cue_lists(made) {
    (heading, rows) = list.cut_text(" cue\n")
    var in_hand = Map<Text, Text>()
    for row in (rows else "").lines() {
      words = row.replace(",", "").words().list()
      for at in 3..words.size - 1 {
        (hand, bell) = (words[2], words[at + 1])
        match words[at] {
          "LIFT" => {
            expect not in_hand.has(hand) and heading.words().has(bell)
            in_hand[hand] = bell
          }
          "DOWN" => expect in_hand.swap_remove(hand) == bell
          "ring" => {
            expect in_hand.get(hand) == bell
            rung.push("bar {words[0]} beat {words[1]}: {bell}")
          }
          else => {}
        }
      }
    }

    expect in_hand.is_empty()
  }

  (_, listed) = summary.summary(made).cut_text("Uncovered notes:\n")
  uncovered: List<Text> = (listed else "").lines().map(line => line.trim().replace(" (melody)", ""))
  written = tune.notes.map(note => "{tune.place(note.start)}: {tune.name(note.bell)}")
  expect (rung + uncovered).sorted() == written.sorted()
}
