// What it means for the cues to be right. This is only for the prover.
part of cues

// `found` is the first index in `start..end` that matches, or none if there isn't one.
spec fn is_first(found: Size?, start: Int, end: Int, matches: fn(Int) -> Bool) -> Bool {
  (if found is some(at) { start <= at < end and matches(at) })
    and every at in start..(found else end) { not matches(at) }
}

// `found` is the last index before `end` that matches, or none if there isn't one.
spec fn is_last(found: Size?, end: Int, matches: fn(Int) -> Bool) -> Bool {
  (if found is some(at) { at < end and matches(at) })
    and every at in (found else -1) + 1..end { not matches(at) }
}

// The first `end` holds are each linked to the nearest of them with the same bell or hand.
spec fn are_linked(links: [Links], holds: [Hold], end: Int) -> Bool {
  every index in 0..end {
    is_last(links[index].previous_of_bell, index, at => holds[at].bell == holds[index].bell)
      and is_first(
        links[index].next_of_bell,
        index + 1,
        end,
        at => holds[at].bell == holds[index].bell,
      )
      and is_first(
        links[index].next_of_hand,
        index + 1,
        end,
        at => holds[at].hand == holds[index].hand,
      )
  }
}

// Each hold has the first of its notes from `start` on.
spec fn have_first_notes(links: [Links], rung_in: [Size?], start: Int) -> Bool {
  every index, link in links {
    is_first(link.first_note, start, rung_in.size, note => rung_in[note] == index)
  }
}

spec fn are_links_of(links: [Links], made: Plan) -> Bool {
  links.size == made.holds.size
    and are_linked(links, made.holds, links.size)
    and have_first_notes(links, made.rung_in, 0)
}

// "From" and "for" name the holds that have the bell just before and just after this one. At every
// moment in between, it's on the table.
pub proof fn nobody_comes_between(made: Plan, hold: Size, other: Size) {
  require hold < made.holds.size and other < made.holds.size and other != hold
  require made.holds[hold].bell == made.holds[other].bell

  spec links = link_holds(made)[hold]
  claim if made.holds[other].put_down.end < made.holds[hold].put_down.start {
    links.previous_of_bell is some(giver)
      and made.holds[giver].bell == made.holds[hold].bell
      and made.holds[other].put_down.end
        <= made.holds[giver].put_down.end
        <= made.holds[hold].lift.start
  }

  claim if made.holds[other].lift.start > made.holds[hold].lift.end {
    links.next_of_bell is some(taker)
      and made.holds[taker].bell == made.holds[hold].bell
      and made.holds[hold].put_down.end
        <= made.holds[taker].lift.start
        <= made.holds[other].lift.start
  }
}

// "Rings in" counts to a note of the lifted bell, and none of its notes in that hold comes sooner.
pub proof fn no_note_comes_sooner_than_cued(made: Plan, note: Size) {
  require note < made.piece.notes.size
  claim if made.rung_in[note] is some(hold) {
    link_holds(made)[hold].first_note is some(first)
      and made.rung_in[first] == hold
      and made.piece.notes[first].start <= made.piece.notes[note].start
  }
}

spec fn rung_by(cue: Cue) -> Size? {
  if cue.action is :ring(note) { note } else { none }
}

spec fn times_rung(cues: [Cue], note: Int) -> Int { cues.count(cue => rung_by(cue) == note) }

spec fn rings_on_time(cue: Cue, made: Plan) -> Bool {
  if rung_by(cue) is some(index) {
    made.piece.notes.get(index) is some(note)
      and made.hand_for(index) == cue.hand
      and note.start == cue.time
  }
}

// Each covered note is cued exactly once, at its start and for its hand, and no other stroke is.
spec fn cue_every_note(cues: [Cue], made: Plan) -> Bool {
  (every cue in cues { rings_on_time(cue, made) }) and every note in 0..made.piece.notes.size {
    if made.hand_for(note) is not none { times_rung(cues, note) == 1 }
  }
}

spec fn lifted_by(cue: Cue) -> Size? {
  match cue.action {
    :lift(hold) | :swap(_, hold) => hold
    :put_down(_) | :ring(_) => none
  }
}

spec fn put_down_by(cue: Cue) -> Size? {
  match cue.action {
    :put_down(hold) | :swap(hold, _) => hold
    :lift(_) | :ring(_) => none
  }
}

spec fn times_lifted(cues: [Cue], hold: Int) -> Int { cues.count(cue => lifted_by(cue) == hold) }

spec fn times_put_down(cues: [Cue], hold: Int) -> Int {
  cues.count(cue => put_down_by(cue) == hold)
}

// When a ringer who follows a cue starts to lift. In a swap, the other bell goes down first.
spec fn lift_time(cue: Cue, made: Plan) -> Int {
  if put_down_by(cue) is none { cue.time } else { cue.time + made.pace(cue.hand).put_down }
}

// The cue's moves are the plan's, with the same hand and at the same time.
spec fn moves_on_time(cue: Cue, made: Plan) -> Bool {
  (if lifted_by(cue) is some(index) {
    made.holds.get(index) is some(hold)
      and hold.hand == cue.hand
      and hold.lift.start == lift_time(cue, made)
  })
    and if put_down_by(cue) is some(index) {
      made.holds.get(index) is some(hold)
        and hold.hand == cue.hand
        and hold.put_down.start == cue.time
    }
}

// Each of the plan's lifts and put-downs is cued exactly once, and no others are.
spec fn cue_every_move(cues: [Cue], made: Plan) -> Bool {
  (every cue in cues { moves_on_time(cue, made) }) and every hold in 0..made.holds.size {
    times_lifted(cues, hold) == 1 and times_put_down(cues, hold) == 1
  }
}

// Between two cues to lift with one hand, or to lift one bell, the first hand is cued to put its
// bell down, and has the time to do it.
pub proof fn nobody_is_cued_to_lift_too_soon(made: Plan, earlier: Size, later: Size) {
  require earlier < later < made.holds.size

  spec cues = all_cues(made, link_holds(made))
  spec is_same_bell = made.holds[earlier].bell == made.holds[later].bell
  claim every first in cues {
    every second in cues {
      if lifted_by(first) == earlier
          and lifted_by(second) == later
          and (first.hand == second.hand or is_same_bell) {
        any cue in cues {
          put_down_by(cue) == earlier
            and cue.hand == first.hand
            and lift_time(first, made) + made.pace(first.hand).lift <= cue.time
            and cue.time + made.pace(first.hand).put_down <= lift_time(second, made)
        }
      }
    }
  }

  prove times_put_down(cues, earlier) == 1
  prove any cue in cues { put_down_by(cue) == earlier }
}

// A cue to swap comes at least its ringer's time before any note of the new bell.
pub proof fn no_cued_swap_is_rushed(made: Plan, note: Size) {
  require note < made.piece.notes.size
  claim every cue in all_cues(made, link_holds(made)) {
    if cue.action is :swap(_, to) and made.rung_in[note] == to {
      (made.piece.notes[note].start - cue.time) * 60_000_000
        >= (made.choir.ringers[cue.hand / 2].swap else made.choir.swap).micros() * made.piece.tempo
          * piece.ticks_per_beat
    }
  } by {
    if cue.action is :swap(from, to) and made.rung_in[note] == to {
      a_swap_has_its_time(made, from, to, note)
    }
  }
}

proof fn a_swap_has_its_time(made: Plan, from: Size, to: Size, note: Size) {
  require from < to < made.holds.size and made.holds[from].hand == made.holds[to].hand
  require note < made.piece.notes.size and made.rung_in[note] == to
  claim (made.piece.notes[note].start - made.holds[from].put_down.start) * 60_000_000
    >= made.choir.swap_of(made.holds[to].hand / 2).micros() * made.piece.tempo
      * piece.ticks_per_beat
}
