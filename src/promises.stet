// What every Plan promises its ringers, in their terms. These are only for the prover. They're
// about moments and notes, and don't use the helpers of the check in plan.stet.
import ./piece { Note, carries_the_melody, is_sounding_in_melody, ticks_per_beat }
import ./plan { Hold, Plan }

// A bell counts as held from the start of its lift until it's back on the table.
spec fn is_held_at(hold: Hold, time: Int) -> Bool { hold.lift.start <= time < hold.put_down.end }

pub proof fn a_hand_holds_one_bell(plan: Plan, time: Int, a: Size, b: Size) {
  require a < plan.holds.size and b < plan.holds.size and a != b
  require is_held_at(plan.holds[a], time) and is_held_at(plan.holds[b], time)
  claim plan.holds[a].hand != plan.holds[b].hand
}

pub proof fn a_bell_is_in_one_place(plan: Plan, time: Int, a: Size, b: Size) {
  require a < plan.holds.size and b < plan.holds.size and a != b
  require is_held_at(plan.holds[a], time) and is_held_at(plan.holds[b], time)
  claim plan.holds[a].bell != plan.holds[b].bell
}

pub proof fn a_note_is_rung_or_listed(plan: Plan, note: Size) {
  require note < plan.piece.notes.size
  claim plan.uncovered().has(note) == (plan.hand_for(note) is none)
  claim if plan.hand_for(note) is some(hand) {
    hand < 2 * plan.choir.ringers.size and any hold in plan.holds {
      hold.hand == hand
        and hold.bell == plan.piece.notes[note].bell
        and hold.lift.end <= plan.piece.notes[note].start
        and plan.piece.notes[note].end <= hold.put_down.start
    }
  }
}

// At each moment of a melody note as it's written, its bell is being rung, or a stroke that would
// be sounding is listed as uncovered melody. `Piece.new` proves the first `require`.
pub proof fn the_melody_is_heard_or_listed(plan: Plan, written: [Note], note: Note, time: Int) {
  require carries_the_melody(plan.piece.notes, written)
  require written.has(note) and note.is_melody and note.start <= time < note.end
  claim any at, stroke in plan.piece.notes {
    stroke.bell == note.bell
      and stroke.start <= time < stroke.end
      and (plan.hand_for(at) is not none or (plan.uncovered().has(at) and stroke.is_melody))
  }

  prove is_sounding_in_melody(written, note.bell, time)
}

// Two notes that sound at the same moment are on different bells, and in different hands.
pub proof fn a_hand_rings_one_note_at_a_time(plan: Plan, time: Int, a: Size, b: Size) {
  require a < plan.piece.notes.size and b < plan.piece.notes.size and a != b
  require plan.piece.notes[a].start <= time < plan.piece.notes[a].end
  require plan.piece.notes[b].start <= time < plan.piece.notes[b].end
  claim plan.piece.notes[a].bell != plan.piece.notes[b].bell
  claim plan.hand_for(a) is none or plan.hand_for(a) != plan.hand_for(b)
}

// The time on the line of this hand's ringer, or else the director's.
spec fn micros_to_swap(plan: Plan, hand: Size) -> Int {
  (plan.choir.ringers[hand / 2].swap else plan.choir.swap).micros()
}

// If a hand rings two different bells, or a bell is rung by two different hands, then the silence
// between the two notes lasts at least half of the first ringer's time and half of the second's.
// Both sides are in half microseconds, times the ticks in a minute.
pub proof fn no_swap_is_rushed(plan: Plan, a: Size, b: Size) {
  require a < plan.piece.notes.size and b < plan.piece.notes.size
  require plan.piece.notes[a].start <= plan.piece.notes[b].start
  claim if plan.hand_for(a) is some(first_hand)
      and plan.hand_for(b) is some(second_hand)
      and (first_hand == second_hand) != (plan.piece.notes[a].bell == plan.piece.notes[b].bell) {
    (plan.piece.notes[b].start - plan.piece.notes[a].end) * 120_000_000
      >= (micros_to_swap(plan, first_hand) + micros_to_swap(plan, second_hand)) * plan.piece.tempo
        * ticks_per_beat
  }
}

pub proof fn only_neighbors_share(plan: Plan, a: Size, b: Size) {
  require a < plan.holds.size and b < plan.holds.size
  require plan.holds[a].bell == plan.holds[b].bell
  claim -1 <= plan.holds[a].hand / 2 - plan.holds[b].hand / 2 <= 1
}

// Nobody even picks up a bell with a hand that their line rules out, or a bell that's outside their
// range or that someone else keeps.
pub proof fn nobody_is_given_what_is_ruled_out(plan: Plan, hold: Hold) {
  require plan.holds.has(hold)

  spec holder = plan.choir.ringers[hold.hand / 2]
  claim if holder.only_hand == :left { hold.hand % 2 == 0 }
  claim if holder.only_hand == :right { hold.hand % 2 == 1 }
  claim if holder.range is some(range) { range.low <= hold.bell <= range.high }
  claim every at, keeper in plan.choir.ringers {
    if keeper.keeps.has(hold.bell) { hold.hand / 2 == at }
  }
}
