import sim
import ./choir { Ringer }
import ./helpers { Sample, any_playable_hands, hands_of, is_playable, plan_with }
import ./notation

// At this tempo, a beat is a second.
fn plan_for(notes: Str, hand_of: [Size?], swap: Duration = 1s) -> Plan? {
  schedule(notation.read("tempo: 60\na: {notes}"), Choir.numbered(3, swap), hand_of)
}

// Gives the beats on which each hold's two moves start.
fn moves(made: Plan?) -> List<Text> {
  some(checked) = made else return []
  checked.holds.map(hold => {
    up = F64(hold.lift.start) / F64(ticks_per_beat)
    down = F64(hold.put_down.start) / F64(ticks_per_beat)
    "hand {hold.hand}: {checked.piece.name(hold.bell)} {up} to {down}"
  })
}

test "a bell is lifted in the count-in and kept to the end" {
  expect moves(plan_for("C5 C5 r:2", [0, 0])) == ["hand 0: C5 -4 to 4"]
  expect moves(plan_for("C5", [0], swap: 10s)) == ["hand 0: C5 -8 to 1"]
}

test "a swap starts as soon as the note ends" {
  expect moves(plan_for("C5 r:2 D5", [0, 0])) == ["hand 0: C5 -4 to 1", "hand 0: D5 1.5 to 4"]
}

test "a handover is picked up on a beat if there's time" {
  expect moves(plan_for("C5 r:2 C5", [1, 2])) == ["hand 1: C5 -4 to 1", "hand 2: C5 2 to 4"]
  expect moves(plan_for("C5 r C5", [1, 2], swap: 500ms))[1] == "hand 2: C5 1.5 to 3"
  expect moves(plan_for("C5 r:1/2 C5", [1, 2], swap: 500ms))[1] == "hand 2: C5 1.25 to 2.5"
}

test "everyone shares the count-in of the slowest ringer, who may have nothing to ring" {
  tune = notation.read("tempo: 60\na: C5")
  slower = Choir { ringers: [Ringer {}, Ringer { swap: 10s }], swap: 1s }
  expect moves(schedule(tune, slower, [0])) == ["hand 0: C5 -8 to 1"]
  faster = Choir { ringers: [Ringer { swap: 1s }], swap: 10s }
  expect moves(schedule(tune, faster, [0])) == ["hand 0: C5 -4 to 1"]
}

// A tick is about 99 microseconds here, so these times are rounded in every way.
test "a change is planned just when it has the time, however its two moves are rounded" {
  changes: List<List<Size?>> = [
    [1, none, 2, none],
    [2, none, 1, none],
    [1, 2, 2, 1],
    [1, none, 2, 1],
  ]
  for rest in 1..=4 {
    tune = notation.read("tempo: 60\na: C5+D5 r:{rest}/{ticks_per_beat} C5+D5")
    for first in 0..450 by 25 {
      for second in 0..450 by 25 {
        team = Choir { ringers: [Ringer { swap: 1us * first }, Ringer {}], swap: 1us * second }
        for hand_of in changes {
          expect (schedule(tune, team, hand_of) is not none) == is_playable(tune, team, hand_of)
        }
      }
    }
  }
}

test "a bell that's lent is put down and lifted again" {
  expect moves(plan_for("C5 r C5 r C5", [1, 2, 1]))
    == ["hand 1: C5 -4 to 1", "hand 2: C5 1.5 to 3", "hand 1: C5 3.5 to 5"]
}

test "a shared bell lies between its ringers" {
  expect plan_for("C5+D5+E5 r C5", [4, 0, none, 3])?.homes
    == Map.of_pairs([(60, Home.between(1)), (62, Home.in_front_of(0))])
}

test "impossible hands give no plan" {
  expect plan_for("C5 D5", [0, 0]) is none
  expect plan_for("C5 C5", [0, 1]) is none
  expect plan_for("C5 r C5", [0, 4]) is none
  expect plan_for("C5 r C5 r C5", [0, 2, 4]) is none
}

test "hands get a plan just when people could play with them" (sample: Sample) {
  (tune, team) = (sample.piece(), sample.choir())
  var hand_of = any_playable_hands(tune, team)
  expect hands_of(plan_with(tune, team, hand_of)) == hand_of

  hand_of[Sim.below(hand_of.size)] = Sim.below(team.hands())
  expect (schedule(tune, team, hand_of) is not none) == is_playable(tune, team, hand_of)
}
