// What a plan is, and the rules that it has to keep. Everything that's printed or drawn comes from
// a Plan, and the only way to get one is through the check here, so the search needs no proof.
import ./choir { Choir, Home, Pace, lasts, ringer_of, subticks_per_tick }
import ./piece { Bell, Note, Piece, Tempo, bell_count }

pub data Span { start: Int, end: Int }

// One trip of a bell from its home to a hand and back.
pub data Hold { bell: Bell, hand: Size, lift: Span, put_down: Span }

// A plan that hasn't been checked.
pub data Draft {
  homes: Map<Bell, Home>,

  // The holds of any one hand, or of any one bell, are in the order that they happen.
  holds: List<Hold>,

  // For each of the piece's notes, the hold that rings it, or none if it's uncovered.
  rung_in: List<Size?>,
}

pub type Plan {
  pub readonly piece: Piece,
  pub readonly choir: Choir,
  pub readonly homes: Map<Bell, Home>,
  pub readonly holds: List<Hold>,
  pub readonly rung_in: List<Size?>,
}
  claim every hold in @holds { is_workable(hold, @choir, @piece.tempo, @homes) }
  claim take_turns(@holds)
  claim have_time_to_change(@holds, @choir, @piece.tempo)
  claim are_rung_on_time(@piece.notes, @holds, @rung_in)

// Returns none if the draft breaks a rule.
pub fn Plan.check(take tune: Piece, team: Choir, take draft: Draft) -> Plan? {
  claim if result is some(plan) {
    identical(plan.piece, old tune)
      and plan.choir == team
      and plan.holds == (old draft).holds
      and plan.rung_in == (old draft).rung_in
  }

  claim (result is not none) == keeps_the_rules(old draft, (old tune).notes, team, (old tune).tempo)

  if not draft.holds.all(hold => is_workable(hold, team, tune.tempo, draft.homes)) { return none }
  if not check_turns(draft.holds, team.hands()) { return none }
  if not check_changes(draft.holds, team, tune.tempo) { return none }
  if not are_rung_on_time(tune.notes, draft.holds, draft.rung_in) { return none }

  Draft { homes, holds, rung_in } = take draft
  Plan { piece: tune, choir: team, homes, holds, rung_in }
}

spec fn keeps_the_rules(draft: Draft, notes: [Note], team: Choir, tempo: Tempo) -> Bool {
  draft.holds.all(hold => is_workable(hold, team, tempo, draft.homes))
    and take_turns(draft.holds)
    and have_time_to_change(draft.holds, team, tempo)
    and are_rung_on_time(notes, draft.holds, draft.rung_in)
}

// The hand exists, it may ring the bell and can reach it, and each move takes just its share of its
// ringer's time. A cue only says when a move starts, so ringers would get ahead of a plan that had
// a slower one.
fn is_workable(hold: Hold, team: Choir, tempo: Tempo, homes: Map<Bell, Home>) -> Bool {
  if hold.hand >= team.hands() { return false }
  home = homes.get(hold.bell) else return false
  pace = team.pace(ringer_of(hold.hand), tempo)
  usual_lift_end = i128(hold.lift.start) + pace.lift
  leeway = lift_leeway(team, home)
  team.permits(hold.hand, hold.bell)
    and home.is_in_reach(ringer_of(hold.hand))
    and usual_lift_end - leeway <= hold.lift.end <= usual_lift_end + leeway
    and hold.lift.start <= hold.lift.end <= hold.put_down.start
    and usual_lift_end <= hold.put_down.start
    and i128(hold.put_down.start) + pace.put_down == hold.put_down.end
}

// Each ringer's moves are rounded to ticks. So if two who share a bell have different times, one's
// put-down and the other's lift can add up to a tick more or less than the handover needs. The lift
// makes up the difference.
fn lift_leeway(team: Choir, home: Home) -> Int {
  :between(first) = home else return 0
  if first + 1 < team.ringers.size and team.swap_of(first) != team.swap_of(first + 1) {
    1
  } else {
    0
  }
}

// Of two holds with the same hand or the same bell, the first is over before the second begins.
spec fn take_turns(holds: [Hold]) -> Bool {
  every second in 0..holds.size {
    every first in 0..second {
      if holds[first].hand == holds[second].hand or holds[first].bell == holds[second].bell {
        holds[first].put_down.end <= holds[second].lift.start
      }
    }
  }
}

// Between two holds with the same hand or the same bell, there's half of the first ringer's time to
// put a bell down, and half of the second's to lift one.
spec fn have_time_to_change(holds: [Hold], team: Choir, tempo: Tempo) -> Bool {
  every second in 0..holds.size {
    every first in 0..second {
      if holds[first].hand == holds[second].hand or holds[first].bell == holds[second].bell {
        lasts(
          holds[second].lift.end - holds[first].put_down.start,
          tempo,
          team.swap_of(ringer_of(holds[first].hand)),
          team.swap_of(ringer_of(holds[second].hand)),
        )
      }
    }
  }
}

fn check_turns(holds: [Hold], hands: Size) -> Bool {
  require every hold in holds { hold.hand < hands }
  proved require every hold in holds { hold.lift.start <= hold.put_down.end }
  claim result == take_turns(holds)

  are_apart(holds, hands, hold => hold.lift.start, hold => hold.put_down.end)
}

// This is the same check with nothing rounded, as if each move took exactly half its ringer's time.
fn check_changes(holds: [Hold], team: Choir, tempo: Tempo) -> Bool {
  require every hold in holds { hold.hand < team.hands() }
  proved require every hold in holds { hold.lift.end <= hold.put_down.start }
  claim result == have_time_to_change(holds, team, tempo)

  are_apart(
    holds,
    team.hands(),
    hold => i128(hold.lift.end) * subticks_per_tick
      - team.subticks_per_move(ringer_of(hold.hand), tempo),
    hold => i128(hold.put_down.start) * subticks_per_tick
      + team.subticks_per_move(ringer_of(hold.hand), tempo),
  )
}

// Whether each hold ends by the start of every later one with the same hand or the same bell.
fn are_apart(
  holds: [Hold],
  hands: Size,
  start: pure fn(Hold) -> i128,
  end: pure fn(Hold) -> i128,
) -> Bool {
  require every hold in holds { hold.hand < hands }
  proved require every hold in holds { start(hold) <= end(hold) }
  claim result == every second in 0..holds.size {
    every first in 0..second {
      if holds[first].hand == holds[second].hand or holds[first].bell == holds[second].bell {
        end(holds[first]) <= start(holds[second])
      }
    }
  }

  var hand_free_at = List.filled(hands, i128.min_value())
  var bell_free_at = List.filled(bell_count, i128.min_value())
  for at, hold in holds {
    invariant every done in 0..at {
      end(holds[done]) <= hand_free_at[holds[done].hand]
        and end(holds[done]) <= bell_free_at[holds[done].bell]
    }

    invariant every hand, time in hand_free_at {
      time == i128.min_value()
        or any done in 0..at { holds[done].hand == hand and end(holds[done]) == time }
    }

    invariant every bell, time in bell_free_at {
      time == i128.min_value()
        or any done in 0..at { holds[done].bell == bell and end(holds[done]) == time }
    }

    if start(hold) < max(hand_free_at[hold.hand], bell_free_at[hold.bell]) { return false }
    hand_free_at[hold.hand] = end(hold)
    bell_free_at[hold.bell] = end(hold)
  }

  true
}

fn are_rung_on_time(notes: [Note], holds: [Hold], rung_in: [Size?]) -> Bool {
  rung_in.size == notes.size
    and every at in 0..notes.size { is_uncovered_or_on_time(notes[at], holds, rung_in[at]) }
}

fn is_uncovered_or_on_time(note: Note, holds: [Hold], rung_in: Size?) -> Bool {
  index = rung_in else return true
  hold = holds.get(index) else return false
  hold.bell == note.bell and hold.lift.end <= note.start and note.end <= hold.put_down.start
}

pub fn Plan.pace(self, hand: Size) -> Pace {
  require hand < @choir.hands()

  @choir.pace(ringer_of(hand), @piece.tempo)
}

// Returns the bells that lie at one place on the table, from low to high.
pub fn Plan.bells_at(self, home: Home) -> List<Bell> {
  @piece.bells().filter(bell => @homes.get(bell) == home)
}

// Returns the hand that rings the piece's note at this index.
pub fn Plan.hand_for(self, note: Size) -> Size? {
  require note < @piece.notes.size

  @holds[try @rung_in[note]].hand
}

// Returns the indexes of the notes that nobody rings.
pub fn Plan.uncovered(self) -> List<Int> {
  claim every note in 0..@piece.notes.size { result.has(note) == (@rung_in[note] is none) }

  var missed = List<Int>()
  for note, hold in @rung_in {
    if hold is none { missed.push(note) }
  }

  missed
}
