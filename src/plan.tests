import ./choir { BellRange, Ringer }
import ./notation
import ./piece { ticks_per_beat }

const half = ticks_per_beat / 2
const c5 = 60
const d5 = 62

// The times are in half beats, and each move takes one.
fn hold(bell: Bell, hand: Size, lift_at: Int, put_down_at: Int) -> Hold {
  Hold {
    bell,
    hand,
    lift: Span { start: lift_at * half, end: (lift_at + 1) * half },
    put_down: Span { start: put_down_at * half, end: (put_down_at + 1) * half },
  }
}

// The first ringer swaps C5 for D5, and the second takes C5 over, both with no time to spare.
fn tight_draft() -> Draft {
  Draft {
    homes: Map.of_pairs([(c5, Home.between(0)), (d5, Home.in_front_of(0))]),
    holds: [hold(c5, 0, -1, 2), hold(d5, 0, 3, 6), hold(c5, 2, 3, 6)],
    rung_in: [0, 2, 1],
  }
}

fn check(take draft: Draft, swap: Duration = 1s) -> Plan? {
  Plan.check(notation.read("tempo: 60\na: C5 r C5+D5"), Choir.numbered(3, swap), draft)
}

test "a swap and a handover may take exactly the time allowed, and not a microsecond less" {
  plan = check(tight_draft()) else panic("the draft keeps the rules")
  expect [0, 1, 2].map(note => plan.hand_for(note)) == [0, 2, 0]
  expect plan.uncovered().is_empty()
  expect check(tight_draft(), swap: 1s + 1us) is none
}

test "a handover can't be a microsecond short, even if each move is right to the tick" {
  tune = notation.read("tempo: 60\na: C5 r C5+D5")
  (swap, is_enough) = each((1s - 1us, true), (1s + 1us, false))
  team = Choir { ringers: [Ringer {}, Ringer { swap }], swap: 1s }
  var draft = tight_draft()
  draft.holds[2].put_down.end = draft.holds[2].put_down.start + team.pace(1, 60).put_down
  expect (Plan.check(tune, team, draft) is not none) == is_enough
}

test "a note that nobody rings is listed" {
  plan = check(Draft { ..tight_draft(), rung_in: [0, none, 1] })
  expect plan?.uncovered() == [1]
}

test "a draft is refused just when it breaks someone's limits" {
  (first, third, is_allowed) = each(
    (
      Ringer { only_hand: :left, range: BellRange { low: c5, high: d5 }, keeps: [d5] },
      Ringer {},
      true,
    ),
    (Ringer { only_hand: :right }, Ringer {}, false),
    (Ringer { range: BellRange { low: c5 + 1, high: d5 } }, Ringer {}, false),
    (Ringer { range: BellRange { low: c5, high: d5 - 1 } }, Ringer {}, false),
    (Ringer { keeps: [c5] }, Ringer {}, false),
    (Ringer {}, Ringer { keeps: [d5] }, false),
  )
  team = Choir { ringers: [first, Ringer {}, third], swap: 1s }
  plan = Plan.check(notation.read("tempo: 60\na: C5 r C5+D5"), team, tight_draft())
  expect (plan is not none) == is_allowed
}

type Slip =
  | two_bells_in_a_hand
  | bell_in_two_hands
  | not_a_neighbor
  | no_such_hand
  | no_home
  | rushed_lift
  | rushed_put_down
  | slow_lift
  | slow_put_down
  | late
  | cut_short
  | wrong_bell
  | no_such_hold
  | forgotten_note

fn Span.shift(edit self, ticks: Int) { self = Span { start: @start + ticks, end: @end + ticks } }

// A slip in time is a single tick, and keeps every rule but the one that it's named for.
test "a draft that breaks any rule is refused" {
  var draft = tight_draft()
  match each(Slip.all) {
    :two_bells_in_a_hand => draft.holds[1].lift.shift(-1)
    :bell_in_two_hands => draft.holds[2].lift.shift(-1)
    :not_a_neighbor => draft.holds[2].hand = 4
    :no_such_hand => {
      draft.holds[1].hand = 6
      draft.homes[d5] = :between(2)
    }
    :no_home => _ = draft.homes.swap_remove(d5)
    :rushed_lift => draft.holds[1].lift.start += 1
    :rushed_put_down => draft.holds[0].put_down.end -= 1
    :slow_lift => draft.holds[0].lift.start -= 1
    :slow_put_down => draft.holds[1].put_down.end += 1
    :late => draft.holds[1].lift.shift(1)
    :cut_short => draft.holds[0].put_down.shift(-1)
    :wrong_bell => draft.rung_in = [0, 1, 2]
    :no_such_hold => draft.rung_in = [0, 2, 3]
    :forgotten_note => draft.rung_in = [0, 2]
  }

  expect check(draft) is none
}
