// What a plan is, and the rules that it has to keep. Everything that's printed or drawn comes from
// a Plan, and the only way to get one is through the check here, so the search needs no proof.
import ./choir { Choir, Home, Pace, lasts, ringer_of }
import ./piece { Bell, Note, Piece, bell_count }

pub data Span { start: Int, end: Int }

// One trip of a bell from its home to a hand and back.
pub data Hold { bell: Bell, hand: Size, lift: Span, put_down: Span }

// A plan that hasn't been checked.
pub data Draft {
  homes: Map<Bell, Home>,

  // The holds of any one hand, or of any one bell, are in the order that they happen.
  holds: List<Hold>,

  // For each of the piece's notes, the hold that rings it, or none if it's uncovered.
  rung_in: List<Size?>,
}

pub type Plan {
  pub readonly piece: Piece,
  pub readonly choir: Choir,
  pub readonly pace: Pace,
  pub readonly homes: Map<Bell, Home>,
  pub readonly holds: List<Hold>,
  pub readonly rung_in: List<Size?>,
}
  claim lasts(@pace.put_down + @pace.lift, @piece.tempo, @choir.swap)
  claim every hold in @holds { is_workable(hold, @choir, @pace, @homes) }
  claim take_turns(@holds)
  claim are_rung_on_time(@piece.notes, @holds, @rung_in)

// Returns none if the draft breaks a rule.
pub fn Plan.check(take tune: Piece, team: Choir, take draft: Draft) -> Plan? {
  claim if result is some(plan) {
    identical(plan.piece, old tune) and plan.choir == team and plan.rung_in == (old draft).rung_in
  }

  claim (result is not none)
    == keeps_the_rules(old draft, (old tune).notes, team, team.pace((old tune).tempo))

  pace = team.pace(tune.tempo)
  if not draft.holds.all(hold => is_workable(hold, team, pace, draft.homes)) { return none }
  if not check_turns(draft.holds, team.hands()) { return none }
  if not are_rung_on_time(tune.notes, draft.holds, draft.rung_in) { return none }

  Draft { homes, holds, rung_in } = take draft
  Plan { piece: tune, choir: team, pace, homes, holds, rung_in }
}

spec fn keeps_the_rules(draft: Draft, notes: [Note], team: Choir, pace: Pace) -> Bool {
  draft.holds.all(hold => is_workable(hold, team, pace, draft.homes))
    and take_turns(draft.holds)
    and are_rung_on_time(notes, draft.holds, draft.rung_in)
}

// The hand exists, it may ring the bell and can reach it, and each move takes just its share of the
// swap time. A cue only says when a move starts, so ringers would get ahead of a plan that had a
// slower one.
fn is_workable(hold: Hold, team: Choir, pace: Pace, homes: Map<Bell, Home>) -> Bool {
  hold.hand < team.hands()
    and team.permits(hold.hand, hold.bell)
    and homes.get(hold.bell) is some(home)
    and home.is_in_reach(ringer_of(hold.hand))
    and i128(hold.lift.start) + pace.lift == hold.lift.end
    and hold.lift.end <= hold.put_down.start
    and i128(hold.put_down.start) + pace.put_down == hold.put_down.end
}

// Of two holds with the same hand or the same bell, the first is over before the second begins.
spec fn take_turns(holds: [Hold]) -> Bool {
  every second in 0..holds.size {
    every first in 0..second {
      if holds[first].hand == holds[second].hand or holds[first].bell == holds[second].bell {
        holds[first].put_down.end <= holds[second].lift.start
      }
    }
  }
}

fn check_turns(holds: [Hold], hands: Size) -> Bool {
  require every hold in holds { hold.hand < hands }
  proved require every hold in holds { hold.lift.start <= hold.put_down.end }
  claim result == take_turns(holds)

  var hand_free_at = List.filled(hands, Int.min_value())
  var bell_free_at = List.filled(bell_count, Int.min_value())
  for at, hold in holds {
    invariant every done in 0..at {
      holds[done].put_down.end <= hand_free_at[holds[done].hand]
        and holds[done].put_down.end <= bell_free_at[holds[done].bell]
    }

    invariant every hand, time in hand_free_at {
      time == Int.min_value() or any done in 0..at {
        holds[done].hand == hand and holds[done].put_down.end == time
      }
    }

    invariant every bell, time in bell_free_at {
      time == Int.min_value() or any done in 0..at {
        holds[done].bell == bell and holds[done].put_down.end == time
      }
    }

    if hold.lift.start < max(hand_free_at[hold.hand], bell_free_at[hold.bell]) { return false }
    hand_free_at[hold.hand] = hold.put_down.end
    bell_free_at[hold.bell] = hold.put_down.end
  }

  true
}

fn are_rung_on_time(notes: [Note], holds: [Hold], rung_in: [Size?]) -> Bool {
  rung_in.size == notes.size
    and every at in 0..notes.size { is_uncovered_or_on_time(notes[at], holds, rung_in[at]) }
}

fn is_uncovered_or_on_time(note: Note, holds: [Hold], rung_in: Size?) -> Bool {
  index = rung_in else return true
  hold = holds.get(index) else return false
  hold.bell == note.bell and hold.lift.end <= note.start and note.end <= hold.put_down.start
}

// Returns the hand that rings the piece's note at this index.
pub fn Plan.hand_for(self, note: Size) -> Size? {
  require note < @piece.notes.size

  @holds[try @rung_in[note]].hand
}

// Returns the indexes of the notes that nobody rings.
pub fn Plan.uncovered(self) -> List<Int> {
  claim every note in 0..@piece.notes.size { result.has(note) == (@rung_in[note] is none) }

  var missed = List<Int>()
  for note, hold in @rung_in {
    if hold is none { missed.push(note) }
  }

  missed
}
