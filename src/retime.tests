import ./choir { Choir, Ringer }
import ./helpers { Sample, any_playable_hands, hands_of, is_playable, plan_with }
import ./notation

// Ann needs 3s to swap, and Ben 1s. The piece is written at a beat a second.
fn plan_for(notes: Str, hand_of: [Size?]) -> Plan {
  team = Choir { ringers: [Ringer { name: "Ann", swap: 3s }, Ringer { name: "Ben" }], swap: 1s }
  plan_with(notation.read("tempo: 60\na: {notes}"), team, hand_of)
}

fn refusal(made: Plan, tempo: Tempo) -> Text? {
  _ = at_tempo(made, tempo) catch e { return e.message(made) }
  none
}

test "each kind of change may have just its time, and a faster tempo is refused" {
  (made, fastest, change) = each(
    (plan_for("C5 r:4 D5", [2, 2]), 240, "Ben can't swap C5 for D5"),
    (plan_for("C5 r:4 C5", [0, 1]), 80, "Ann can't move C5 to the other hand"),
    (plan_for("C5 r:4 C5", [1, 2]), 120, "Ann can't pass C5 to Ben"),
    (plan_for("C5 r:4 C5", [3, 0]), 120, "Ben can't pass C5 to Ann"),
  )
  expect refusal(made, fastest) is none
  expect refusal(made, each(fastest + 1, 10_000))
    == "{change} in time for bar 2 beat 2. The fastest tempo for these parts is {fastest}."
}

test "a refusal names the tightest change, and the earliest of those that tie" {
  made = plan_for("C5 r:3 D5 r:2 E5 r:2 F5", [2, 2, 2, 2])
  expect refusal(made, 200)
    == "Ben can't swap D5 for E5 in time for bar 2 beat 4. The fastest tempo for these parts is 120."
}

test "an uncovered note stays uncovered, and is in nobody's way" {
  made = plan_for("C5 D5 E5", [2, none, 2])
  expect at_tempo(made, each(1, 60)).uncovered() == [1]
  expect at_tempo(made, 61) fails TooFast { first: 0, second: 2, fastest: 60 }
}

test "parts with no changes, or with very long rests for them, can be rung at any tempo" {
  made = each(
    plan_for("C5 C5 D5", [0, 0, 1]),
    plan_for("C5", [none]),
    plan_for("C5 {"r:1000 ".repeat(8_000)} D5", [0, 0]),
  )
  expect hands_of(at_tempo(made, each(1, 10_000))) == hands_of(made)
}

test "the parts and the table stay the same, at just the tempos that people could ring them at" (
  sample: Sample,
  drawn: Tempo,
) {
  (tune, team) = (sample.piece(), sample.choir())
  hand_of = any_playable_hands(tune, team)
  made = plan_with(tune, team, hand_of)
  tempo = each(drawn, 59, 61, 97)
  retimed = at_tempo(made, tempo) catch e {
    expect 60 <= e.fastest < tempo
    expect is_playable(sample.piece(e.fastest), team, hand_of)
    expect not is_playable(sample.piece(e.fastest + 1), team, hand_of)
    expect at_tempo(made, e.fastest).piece.tempo == e.fastest
    return
  }

  expect is_playable(sample.piece(tempo), team, hand_of)
  expect hands_of(retimed) == hand_of and retimed.homes == made.homes

  // The moves are those of a piece that's written at that tempo.
  expect schedule.schedule(sample.piece(tempo), team, hand_of)?.holds == retimed.holds
}
