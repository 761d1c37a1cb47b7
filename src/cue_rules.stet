// What it means for the cues to be right. This is only for the prover.
part of cues

// `found` is the first index in `start..end` that matches, or none if there isn't one.
spec fn is_first(found: Size?, start: Int, end: Int, matches: fn(Int) -> Bool) -> Bool {
  (if found is some(at) { start <= at < end and matches(at) })
    and every at in start..(found else end) { not matches(at) }
}

// `found` is the last index before `end` that matches, or none if there isn't one.
spec fn is_last(found: Size?, end: Int, matches: fn(Int) -> Bool) -> Bool {
  (if found is some(at) { at < end and matches(at) })
    and every at in (found else -1) + 1..end { not matches(at) }
}

// The first `end` holds are each linked to the nearest of them with the same bell or hand.
spec fn are_linked(links: [Links], holds: [Hold], end: Int) -> Bool {
  every index in 0..end {
    is_last(links[index].previous_of_bell, index, at => holds[at].bell == holds[index].bell)
      and is_first(
        links[index].next_of_bell,
        index + 1,
        end,
        at => holds[at].bell == holds[index].bell,
      )
      and is_first(
        links[index].next_of_hand,
        index + 1,
        end,
        at => holds[at].hand == holds[index].hand,
      )
  }
}

// Each hold has the first of its notes from `start` on.
spec fn have_first_notes(links: [Links], rung_in: [Size?], start: Int) -> Bool {
  every index, link in links {
    is_first(link.first_note, start, rung_in.size, note => rung_in[note] == index)
  }
}

spec fn are_links_of(links: [Links], made: Plan) -> Bool {
  links.size == made.holds.size
    and are_linked(links, made.holds, links.size)
    and have_first_notes(links, made.rung_in, 0)
}

// "From" and "for" name the holds that have the bell just before and just after this one. At every
// moment in between, it's on the table.
pub proof fn nobody_comes_between(made: Plan, hold: Size, other: Size) {
  require hold < made.holds.size and other < made.holds.size and other != hold
  require made.holds[hold].bell == made.holds[other].bell

  spec links = link_holds(made)[hold]
  claim if made.holds[other].put_down.end < made.holds[hold].put_down.start {
    links.previous_of_bell is some(giver)
      and made.holds[giver].bell == made.holds[hold].bell
      and made.holds[other].put_down.end
        <= made.holds[giver].put_down.end
        <= made.holds[hold].lift.start
  }

  claim if made.holds[other].lift.start > made.holds[hold].lift.end {
    links.next_of_bell is some(taker)
      and made.holds[taker].bell == made.holds[hold].bell
      and made.holds[hold].put_down.end
        <= made.holds[taker].lift.start
        <= made.holds[other].lift.start
  }
}

// "Rings in" counts to a note of the lifted bell, and none of its notes in that hold comes sooner.
pub proof fn no_note_comes_sooner_than_cued(made: Plan, note: Size) {
  require note < made.piece.notes.size
  claim if made.rung_in[note] is some(hold) {
    link_holds(made)[hold].first_note is some(first)
      and made.rung_in[first] == hold
      and made.piece.notes[first].start <= made.piece.notes[note].start
  }
}
