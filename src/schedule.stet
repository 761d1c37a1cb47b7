// Given the hand that rings each note, works out where the bells lie and when they move.
import ./choir { Choir, Home, Pace, ringer_of }
import ./piece { Bell, Piece, bell_count, ticks_per_beat }
import ./plan { Draft, Hold, Plan, Span }

// `hand_of` has an entry for each of the piece's notes. Returns none if it asks for the impossible.
pub fn schedule(tune: Piece, team: Choir, hand_of: [Size?]) -> Plan? {
  require hand_of.size == tune.notes.size
  claim if result is some(made) { identical(made.piece, tune) and made.choir == team }
  claim if result is some(made) {
    every note, hand in hand_of { made.hand_for(note) == hand }
  }

  paces = List.filled_by(team.ringers.size, ringer => team.pace(ringer, tune.tempo))
  slowest_lift = paces.map(pace => pace.lift).max() else panic("there's a ringer")
  count_in = (slowest_lift + ticks_per_beat).round_up(tune.ticks_per_bar())
  var holds = List<Hold>(), rung_in = List<Size?>()
  var latest_of_hand = List<Size?>.filled(team.hands(), none)
  var latest_of_bell = List<Size?>.filled(bell_count, none)

  for at, note in tune.notes {
    invariant rung_in.size == at and every done in 0..at {
      (rung_in[done] is none) == (hand_of[done] is none)
        and if rung_in[done] is some(index) {
          index < holds.size and holds[index].hand == hand_of[done]
        }
    }

    invariant every hand, latest in latest_of_hand {
      if latest is some(index) { index < holds.size and holds[index].hand == hand }
    }

    hand = hand_of[at] else {
      rung_in.push(none)
      continue
    }

    pace = paces[ringer_of(hand)]

    // A bell goes down as soon as its last note ends, which leaves the most time for what follows.
    put_down = Span { start: note.end, end: note.end + pace.put_down }
    if latest_of_hand[hand] is some(index) and latest_of_bell[note.bell] == index {
      holds[index].put_down = put_down
    } else {
      hand_free_at = latest_of_hand[hand].map(index => holds[index].put_down.end) else -count_in
      bell_free_at =
        latest_of_bell[note.bell].map(index => holds[index].put_down.end) else -count_in
      start = lift_start(hand_free_at, bell_free_at, latest: note.start - pace.lift)
      var lift = Span { start, end: start + pace.lift }

      // Between ringers with different times, rounding can make a lift a tick shorter or longer.
      if latest_of_bell[note.bell] is some(index) {
        needed = team.change_time(ringer_of(holds[index].hand), ringer_of(hand), tune.tempo)
        lift.end = min(max(lift.end, holds[index].put_down.start + needed), note.start)
      }

      latest_of_hand[hand] = holds.size
      latest_of_bell[note.bell] = holds.size
      holds.push(Hold { bell: note.bell, hand, lift, put_down })
    }

    rung_in.push(latest_of_hand[hand])
  }

  // Those who have nothing more to swap or hand over keep their bells up until the piece ends.
  for hand, latest in latest_of_hand {
    if latest is some(index) and latest_of_bell[holds[index].bell] == index {
      end = tune.end + paces[ringer_of(hand)].put_down
      holds[index].put_down = Span { start: tune.end, end }
    }
  }

  Plan.check(tune, team, Draft { homes: find_homes(holds), holds, rung_in })
}

// A hand goes straight from one bell to the next. If it has to wait for the bell, it lifts it on
// the next beat or half beat if there's time, since that's easier to count.
fn lift_start(hand_free_at: Int, bell_free_at: Int, latest: Int) -> Int {
  if bell_free_at <= hand_free_at { return hand_free_at }
  for step in [ticks_per_beat, ticks_per_beat / 2] {
    on_step = bell_free_at.ceil_div(step) * step
    if on_step <= latest { return on_step }
  }

  bell_free_at
}

fn find_homes(holds: [Hold]) -> Map<Bell, Home> {
  var homes = Map<Bell, Home>()
  for hold in holds {
    ringer = ringer_of(hold.hand)
    edit home = homes.get_or_insert(hold.bell, :in_front_of(ringer))
    if home is :in_front_of(owner) and owner != ringer { home = :between(min(owner, ringer)) }
  }

  homes
}
