// Random changes to an assignment. Each one leaves it playable.
import random { Rng }
import ./assignment { Assignment }

// How many notes on either side are offered a hand that has come free.
const refill_distance = 12

pub fn change_at_random(edit current: Assignment, edit rng: Rng) {
  if current.ringable.is_empty() { return }
  note = pick_note(current, edit rng)
  hand = pick_hand(current, note, edit rng)

  // A change covers a single note, a passage or the whole piece.
  distance = if rng.below(8) == 0 { current.notes.size } else { (1 << rng.below(8)) - 1 }
  (first, end) = (max(note - distance, 0), min(note + distance + 1, current.notes.size))
  var displaced = if current.hand_of[note] is some(other) and other != hand and rng.below(2) == 0 {
    trade_parts(edit current, hand, other, first, end)
  } else {
    give_bell(edit current, note, hand, first, end)
  }

  if rng.below(2) == 0 { displaced.reverse() }
  for (other, _) in displaced { current.cover_if_it_fits(other) }
  for (other, freed_hand) in displaced { refill(edit current, other, freed_hand) }
}

// Favors notes that are uncovered.
fn pick_note(current: Assignment, edit rng: Rng) -> Size {
  notes = current.ringable
  for _ in 0..6 {
    note = notes[rng.below(notes.size)]
    if current.hand_of[note] is none { return note }
  }

  notes[rng.below(notes.size)]
}

// Picks a hand that may ring the note, and favors those that are near the note's own.
fn pick_hand(current: Assignment, note: Size, edit rng: Rng) -> Size {
  hands = current.permitted_hands[current.notes[note].bell]
  if rng.below(3) == 0 { return hands[rng.below(hands.size)] }
  own = current.hand_of[note] else current.natural_hand(note)
  near = hands.partition_point(hand => hand < own)
  hands[rng.between(max(near - 3, 0), min(near + 3, hands.size - 1))]
}

// Gives a hand all the notes in `first..end` that have the same bell as `note`. Returns each note
// that lost its hand, with that hand.
fn give_bell(
  edit current: Assignment,
  note: Size,
  hand: Size,
  first: Size,
  end: Size,
) -> List<(Size, Size)> {
  var displaced = List<(Size, Size)>()
  for other in current.notes_of_bell(current.notes[note].bell, first, end) {
    if current.hand_of[other] == hand { continue }
    if current.hand_of[other] is not none { displaced.push((other, current.uncover(other))) }
    for obstacle in current.obstacles(other, hand) {
      displaced.push((obstacle, current.uncover(obstacle)))
    }

    current.cover(other, hand)
  }

  displaced
}

// Has two hands ring each other's notes in `first..end`, where they can. Returns as `give_bell`
// does.
pub fn trade_parts(
  edit current: Assignment,
  a: Size,
  b: Size,
  first: Size,
  end: Size,
) -> List<(Size, Size)> {
  traded = current.notes_of_hand(a, first, end) + current.notes_of_hand(b, first, end)
  var displaced = List<(Size, Size)>()
  for note in traded { displaced.push((note, current.uncover(note))) }
  for (note, hand) in displaced {
    other = if hand == a { b } else { a }
    if current.fits(note, other) { current.cover(note, other) }
  }

  displaced
}

fn refill(edit current: Assignment, around: Size, hand: Size) {
  if current.hand_of[around] == hand { return }
  for note in max(around - refill_distance, 0)..min(around + refill_distance, current.notes.size) {
    if current.hand_of[note] is none and current.fits(note, hand) { current.cover(note, hand) }
  }
}
