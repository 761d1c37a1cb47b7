// Rings a plan's parts at another tempo. Every note keeps its hand, and the moves are timed afresh.
import ./choir { lasts, ringer_of, subticks_per_tick }
import ./piece { Tempo, bell_count }
import ./plan { Plan }
import ./schedule

// The swap or handover between these two notes is short of time at any tempo above `fastest`.
pub data TooFast { first: Size, second: Size, fastest: Int }

// The same people ring the same notes with the same hands, and the same notes are uncovered.
pub spec fn have_same_parts(a: Plan, b: Plan) -> Bool {
  a.choir == b.choir
    and a.piece.notes == b.piece.notes
    and every note in 0..a.piece.notes.size { a.hand_for(note) == b.hand_for(note) }
}

// There's a swap or a handover between two notes, and at this tempo it has less than its time.
spec fn is_rushed(made: Plan, first: Int, second: Int, tempo: Tempo) -> Bool {
  (a, b) = (made.piece.notes[first], made.piece.notes[second])
  made.hand_for(first) is some(giver)
    and made.hand_for(second) is some(taker)
    and (giver == taker) != (a.bell == b.bell)
    and not lasts(
      b.start - a.end,
      tempo,
      made.choir.swap_of(giver / 2),
      made.choir.swap_of(taker / 2),
    )
}

// Fails if someone would be rushed, since the only other way out is to change their part.
pub fn at_tempo(made: Plan, tempo: Tempo) -> Plan uses nothing {
  claim if succeeds {
    result.piece.tempo == tempo and have_same_parts(result, made)
  }

  claim if tempo <= made.piece.tempo { succeeds }
  claim if fails {
    any second in 0..made.piece.notes.size {
      any first in 0..second { is_rushed(made, first, second, tempo) }
    }
  }

  if tightest_change(made, tempo) is some(change) { fail change }

  hand_of = List.filled_by(made.piece.notes.size, note => made.hand_for(note))
  schedule.schedule(made.piece.at_tempo(tempo), made.choir, hand_of)
    else panic("every change has its time")
}

// Returns the first of the changes that allow the least tempo, if it's short of time at this one.
fn tightest_change(made: Plan, tempo: Tempo) -> TooFast? {
  claim if result is some(change) {
    change.first < change.second < made.piece.notes.size
      and is_rushed(made, change.first, change.second, tempo)
  }

  var latest_of_hand = List<Size?>.filled(made.choir.hands(), none)
  var latest_of_bell = List<Size?>.filled(bell_count, none)
  var tightest: TooFast? = none
  for at, note in made.piece.notes {
    hand = made.hand_for(at) else continue
    for latest in [latest_of_hand[hand], latest_of_bell[note.bell]] {
      before = latest else continue
      change = rushed_change(made, before, at, tempo) else continue
      if change.fastest < (tightest?.fastest else tempo) { tightest = change }
    }

    latest_of_hand[hand] = at
    latest_of_bell[note.bell] = at
  }

  tightest
}

// Returns none if there's no swap or handover between two notes, or if it has its time.
fn rushed_change(made: Plan, first: Size, second: Size, tempo: Tempo) -> TooFast? {
  require first < second < made.piece.notes.size
  claim (result is not none) == is_rushed(made, first, second, tempo)

  (a, b) = (made.piece.notes[first], made.piece.notes[second])
  (first_hand, second_hand) = (try made.hand_for(first), try made.hand_for(second))
  if (first_hand == second_hand) == (a.bell == b.bell) { return none }

  (team, giver, taker) = (made.choir, ringer_of(first_hand), ringer_of(second_hand))
  rest = b.start - a.end
  if rest >= team.change_time(giver, taker, tempo) { return none }

  // What a change needs is in proportion to the tempo.
  subticks_at_slowest = team.subticks_per_move(giver, 1) + team.subticks_per_move(taker, 1)
  TooFast { first, second, fastest: rest * subticks_per_tick / subticks_at_slowest }
}

// `made` is the plan that couldn't be rung so fast.
pub fn TooFast.message(self, made: Plan) -> Text {
  (some(first_hand), some(second_hand)) = (made.hand_for(@first), made.hand_for(@second))
    else panic("a change is between notes that are rung")
  tune = made.piece
  (before, next) = (tune.name(tune.notes[@first].bell), tune.name(tune.notes[@second].bell))
  change = if first_hand == second_hand {
    "swap {before} for {next}"
  } else if ringer_of(first_hand) == ringer_of(second_hand) {
    "move {next} to the other hand"
  } else {
    "pass {next} to {made.choir.name_of(ringer_of(second_hand))}"
  }

  giver = made.choir.name_of(ringer_of(first_hand))
  "{giver} can't {change} in time for {tune.place(tune.notes[@second].start)}. "
    + "The fastest tempo for these parts is {@fastest}."
}
