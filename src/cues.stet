// Each ringer's cue list.
part cue_rules

import unicode
import ./choir { Side, ringer_of, side_of }
import ./piece { bell_count, length_text }
import ./plan { Hold, Plan }

// These name notes and holds by their indexes in the plan.
type Action =
  | put_down(hold: Size)
  | swap(from: Size, to: Size)
  | lift(hold: Size)
  | ring(note: Size)

data Cue { time: Int, hand: Size, action: Action }

// What comes before and after a hold.
data Links {
  previous_of_bell: Size? = none,
  next_of_bell: Size? = none,
  next_of_hand: Size? = none,
  first_note: Size? = none,
}

pub fn cue_lists(made: Plan) -> List<Text> uses nothing {
  links = link_holds(made)
  cues = all_cues(made, links)
  List.filled_by(made.choir.ringers.size, ringer => {
    own = cues.filter(cue => ringer_of(cue.hand) == ringer)
    heading(made, ringer) + cue_table(made, links, own)
  })
}

fn link_holds(made: Plan) -> List<Links> {
  claim are_links_of(result, made)

  var links = List.filled(made.holds.size, Links {})
  var latest_of_hand = List<Size?>.filled(made.choir.hands(), none)
  var latest_of_bell = List<Size?>.filled(bell_count, none)
  for index, hold in made.holds {
    invariant are_linked(links, made.holds, index)
    invariant every later in index..links.size { links[later] == Links {} }
    invariant every link in links { link.first_note is none }
    invariant every bell, latest in latest_of_bell {
      is_last(latest, index, at => made.holds[at].bell == bell)
    }

    invariant every hand, latest in latest_of_hand {
      is_last(latest, index, at => made.holds[at].hand == hand)
    }

    if latest_of_hand[hold.hand] is some(before) { links[before].next_of_hand = index }
    if latest_of_bell[hold.bell] is some(before) { links[before].next_of_bell = index }
    links[index].previous_of_bell = latest_of_bell[hold.bell]
    latest_of_hand[hold.hand] = index
    latest_of_bell[hold.bell] = index
  }

  for note, rung_in in reverse made.rung_in {
    invariant are_linked(links, made.holds, links.size)
      and have_first_notes(links, made.rung_in, note)

    if rung_in is some(index) { links[index].first_note = note }
  }

  links
}

// Returns everyone's cues in order of time. A bell goes down before one comes up, and then it
// rings.
fn all_cues(made: Plan, links: [Links]) -> List<Cue> {
  proved require are_links_of(links, made)
  claim cue_every_note(result, made)
  claim cue_every_move(result, made)
  claim every at in 1..result.size { result[at - 1].time <= result[at].time }

  cues = move_cues(made, links) + ring_cues(made)
  cues.sorted_by(cue => {
    rank = match cue.action {
      :put_down(_) => 0
      :swap(_, _) => 1
      :lift(_) => 2
      :ring(_) => 3
    }

    (cue.time, rank, cue.hand)
  })
}

fn ring_cues(made: Plan) -> List<Cue> {
  claim cue_every_note(result, made) and every cue in result { cue.action is :ring(_) }

  var cues = List<Cue>()
  for index, note in made.piece.notes {
    invariant every other in 0..made.piece.notes.size {
      times_rung(cues, other)
        == if other < index and made.hand_for(other) is not none { 1 } else { 0 }
    }

    if made.hand_for(index) is some(hand) {
      cues.push(Cue { time: note.start, hand, action: :ring(index) })
    }
  }

  cues
}

// A put-down and a lift with no pause between them are one cue.
fn move_cues(made: Plan, links: [Links]) -> List<Cue> {
  proved require are_links_of(links, made)
  claim cue_every_move(result, made) and every cue in result { cue.action is not :ring(_) }

  var cues = List<Cue>(), swapped_to = Set<Size>()
  for index, hold in made.holds {
    invariant every cue in cues { moves_on_time(cue, made) and cue.action is not :ring(_) }
    invariant every other: Size {
      times_put_down(cues, other) == if other < index { 1 } else { 0 }
    }

    invariant every other: Size {
      times_lifted(cues, other) == if other < index or swapped_to.has(other) { 1 } else { 0 }
    }

    invariant every next in swapped_to {
      any done in 0..index { links[done].next_of_hand == next }
    }

    if not swapped_to.has(index) {
      cues.push(Cue { time: hold.lift.start, hand: hold.hand, action: :lift(index) })
    }

    var action = Action.put_down(index)
    if links[index].next_of_hand is some(next)
        and made.holds[next].lift.start == hold.put_down.end {
      action = :swap(index, next)
      swapped_to.add(next)
    }

    cues.push(Cue { time: hold.put_down.start, hand: hold.hand, action })
  }

  cues
}

fn heading(made: Plan, ringer: Size) -> Text {
  var text = "Cues for {made.choir.name_of(ringer)}\n"
  if made.choir.ringers[ringer].swap is some(time) { text.add("Your time to swap: {time}\n") }
  own = made.bells_at(:in_front_of(ringer))
  if not own.is_empty() { text.add("In front of you: {made.piece.names(own)}\n") }
  for side in Side.all {
    neighbor = ringer + side.step
    if neighbor < 0 { continue }
    shared = made.bells_at(:between(min(ringer, neighbor)))
    if not shared.is_empty() {
      name = made.choir.name_of(neighbor)
      text.add("Shared with {name}, on your {side.name}: {made.piece.names(shared)}\n")
    }
  }

  text
}

fn cue_table(made: Plan, links: [Links], cues: [Cue]) -> Text {
  if cues.is_empty() { return "You have nothing to ring in this piece.\n" }

  var rows: List<List<Text>> = [["bar", "beat", "hand", "cue"]]
  for cue in cues {
    (bar, beat) = made.piece.bar_and_beat(cue.time)
    rows.push(["{bar}", beat, side_of(cue.hand).name, instruction(made, links, cue)])
  }

  unicode.format_table(rows, [:right, :left, :left, :left])
}

fn instruction(made: Plan, links: [Links], cue: Cue) -> Text {
  match cue.action {
    :ring(index) => {
      note = made.piece.notes[index]
      length = length_text(note.end - note.start)
      "ring {made.piece.name(note.bell)} for {length} {if length == "1" { "beat" } else { "beats" }}"
    }
    :put_down(hold) => put_down_text(made, links, hold)
    :lift(hold) => lift_text(made, links, hold, cue.time)
    :swap(from, to) => "{put_down_text(made, links, from)}, {lift_text(made, links, to, cue.time)}"
  }
}

fn put_down_text(made: Plan, links: [Links], hold: Size) -> Text {
  taker = other_hand(made, hold, links[hold].next_of_bell).map(who => " for {who}") else ""
  "PUT DOWN {made.piece.name(made.holds[hold].bell)}{taker}"
}

fn lift_text(made: Plan, links: [Links], hold: Size, now: Int) -> Text {
  giver = other_hand(made, hold, links[hold].previous_of_bell).map(who => " from {who}") else ""
  note = links[hold].first_note else panic("a bell is only lifted to be rung")
  wait = made.piece.seconds(made.piece.notes[note].start - now)
  "LIFT {made.piece.name(made.holds[hold].bell)}{giver} (rings in {wait.to_fixed(2)}s)"
}

// Says who has the bell in another of its holds, unless that's the same hand.
fn other_hand(made: Plan, hold: Size, other: Size?) -> Text? {
  (mine, theirs) = (made.holds[hold].hand, made.holds[try other].hand)
  if mine == theirs { return none }
  if ringer_of(mine) == ringer_of(theirs) { return "your other hand" }
  made.choir.name_of(ringer_of(theirs))
}
