// Looks for the choice of hands that loses the fewest notes, and then takes the least effort.
import ./assignment { Assignment }
import ./choir { Choir }
import ./piece { Piece }
import ./plan { Plan }
import ./schedule

pub fn best_plan(tune: Piece, team: Choir) -> Plan {
  claim identical(result.piece, tune) and result.choir == team

  var current = Assignment.new(tune, team)
  cover_what_fits(edit current)
  schedule.schedule(tune, team, current.hand_of) else panic("the search broke a rule")
}

// Covers each note that still fits somewhere, with the melody first.
fn cover_what_fits(edit current: Assignment) {
  for is_melody in [true, false] {
    for note in 0..current.notes.size {
      if current.notes[note].is_melody == is_melody
          and current.hand_of[note] is none
          and current.easiest_hand(note) is some(hand) {
        current.cover(note, hand)
      }
    }
  }
}
