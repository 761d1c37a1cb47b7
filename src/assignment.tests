import ./choir { BellRange, Ringer }
import ./notation

// The first ringer takes 3s and the second 1s, and a beat is a second.
fn effort_of(notes: Str, first_hand: Size, second_hand: Size) -> Int {
  team = Choir { ringers: [Ringer { swap: 3s }, Ringer {}], swap: 1s }
  var current = Assignment.new(notation.read("tempo: 60\na: {notes}"), team)
  current.restore([first_hand, second_hand])
  current.score.effort
}

// A handover counts 3 and a swap 2, with 1 more for less than twice what its own ringers need.
test effort_of {
  "C5 r:4 C5", 1, 2     => 3
  "C5 r:4 C5", 2, 1     => 3
  "C5 r:39/10 C5", 1, 2 => 4
  "C5 r:39/10 C5", 2, 1 => 4
  "C5 r:59/10 C5", 0, 1 => 4
  "C5 r:6 D5", 0, 0     => 2
  "C5 r:59/10 D5", 0, 0 => 3
  "C5 r:2 D5", 2, 2     => 2
}

test "limits affect a piece only if they keep a hand from one of its bells" {
  (first, is_affected) = each(
    (Ringer { swap: 3s, keeps: [62], range: BellRange { low: 60, high: 62 } }, false),
    (Ringer { keeps: [60] }, true),
    (Ringer { range: BellRange { low: 61, high: 62 } }, true),
    (Ringer { only_hand: :left }, true),
  )
  team = Choir { ringers: [first, Ringer {}], swap: 1s }
  expect Assignment.new(notation.read("tempo: 60\na: C5"), team).is_affected_by_limits
    == is_affected
}
