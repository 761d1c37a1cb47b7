import ./helpers { Few, Stroke, choir_of, is_playable, piece_of }
import ./notation

fn hands_in(made: Plan) -> List<Size?> {
  List.filled_by(made.piece.notes.size, note => made.hand_for(note))
}

test "a plan is playable, and no uncovered note could just be added" (
  strokes: List<Stroke>,
  ringers: Few,
  swap: Few,
) {
  (tune, team) = (piece_of(strokes), choir_of(ringers, swap))
  made = best_plan(tune, team)
  expect is_playable(tune, team, hands_in(made))
  for note in made.uncovered() {
    for hand in 0..team.hands() {
      var more = hands_in(made)
      more[note] = hand
      expect not is_playable(tune, team, more)
    }
  }
}

test "with hands to spare, bells are dealt from low to high and nobody swaps" {
  made = best_plan(notation.read("tempo: 60\na: E5 C5 F5 D5 C5"), Choir { ringers: 2, swap: 1s })
  expect hands_in(made) == [2, 0, 3, 1, 0]
}

test "the melody is kept when a chord is too big" {
  made = best_plan(notation.read("tempo: 60\na: G5\nb: C5+E5"), Choir { ringers: 1, swap: 1s })
  expect made.uncovered().map(note => made.piece.notes[note].is_melody) == [false]
}
