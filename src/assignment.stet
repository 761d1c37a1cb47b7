// Which hand rings each note, in a form that's quick to change and to score. It's always playable,
// since a note that doesn't fit is left uncovered. Notes are named by their indexes in the piece.
import ./choir { Choir, ringer_of }
import ./piece { Bell, Note, Piece, bell_count }

// What an uncovered note adds to the loss.
const melody_loss = 3
const harmony_loss = 1

// What each of these adds to the effort. A change is hurried if it has less than twice the time
// that it needs. A note also adds 1 for each hand between its own and its bell's place in the
// scale.
const swap_effort = 20
const handover_effort = 30
const hurry_effort = 10

// A lower loss is better, whatever the effort.
pub data Score { loss: Int, effort: Int }

pub Score is Ordered

pub type Assignment {
  pub readonly notes: List<Note>,
  pub readonly hands: Size,
  pub readonly hand_of: List<Size?>,
  pub readonly score: Score,
  swap: Int,

  // The notes that are covered, in order of time.
  by_hand: List<List<Size>>,
  by_bell: List<List<Size>>,

  // How many of each bell's notes each ringer has.
  shares: List<List<Int>>,

  // The hand that each bell would have if they were dealt out from low to high.
  natural_hands: List<Size>,
}

// Starts with every note uncovered.
pub fn Assignment.new(tune: Piece, team: Choir) -> Assignment {
  bells = tune.bells()
  var natural_hands = List<Size>.filled(bell_count, 0)
  for rank, bell in bells { natural_hands[bell] = rank * team.hands() / bells.size }

  Assignment {
    notes: tune.notes,
    hands: team.hands(),
    hand_of: List<Size?>.filled(tune.notes.size, none),
    score: Score { loss: tune.notes.sum(note => loss_of(note)), effort: 0 },
    swap: team.pace(tune.tempo).swap(),
    by_hand: List.filled(team.hands(), List<Size>()),
    by_bell: List.filled(bell_count, List<Size>()),
    shares: List.filled(bell_count, List.filled(team.ringers, 0)),
    natural_hands,
  }
}

fn loss_of(note: Note) -> Int {
  if note.is_melody { melody_loss } else { harmony_loss }
}

pub fn Assignment.natural_hand(self, note: Size) -> Size { @natural_hands[@notes[note].bell] }

// Gives an uncovered note to a hand that it fits.
pub fn Assignment.cover(edit self, note: Size, hand: Size) {
  require @hand_of[note] is none

  @score.effort += @added_effort(note, hand) else panic("the note fits the hand")
  @score.loss -= loss_of(@notes[note])
  bell = @notes[note].bell
  @by_hand[hand].insert(position(@by_hand[hand], note), note)
  @by_bell[bell].insert(position(@by_bell[bell], note), note)
  @shares[bell][ringer_of(hand)] += 1
  @hand_of[note] = hand
}

// Returns the hand that can take an uncovered note with the least effort, if any can.
pub fn Assignment.easiest_hand(self, note: Size) -> Size? {
  // Once a bell has a ringer, only that ringer and the two neighbors are worth trying.
  var low = 0, high = @hands
  if @by_bell[@notes[note].bell].first() is some(other) {
    left_hand = 2 * ringer_of(@hand_ringing(other))
    (low, high) = (max(left_hand - 2, 0), min(left_hand + 4, @hands))
  }

  var easiest: Size? = none, least = Int.max_value()
  for hand in low..high {
    if @added_effort(note, hand) is some(effort) and effort < least {
      (easiest, least) = (hand, effort)
    }
  }

  easiest
}

// Returns what it would cost a hand to ring an uncovered note too, or none if it doesn't fit. Only
// the notes just before and after it can be in the way, since the rest are clear of those.
fn Assignment.added_effort(self, note: Size, hand: Size) -> Int? {
  bell = @notes[note].bell
  if not @can_reach(bell, ringer_of(hand)) { return none }

  var effort = (hand - @natural_hands[bell]).abs()
  (last_in_hand, next_in_hand) = around(@by_hand[hand], note)
  effort += try @swap_between(last_in_hand, note)
  effort += try @swap_between(note, next_in_hand)

  (last_of_bell, next_of_bell) = around(@by_bell[bell], note)
  last_hand = last_of_bell.map(other => @hand_ringing(other))
  next_hand = next_of_bell.map(other => @hand_ringing(other))
  effort += try @change(last_of_bell, note, last_hand != hand, handover_effort)
  effort += try @change(note, next_of_bell, next_hand != hand, handover_effort)

  // The note comes between these pairs, so the changes between them no longer happen.
  replaced_swap = @swap_between(last_in_hand, next_in_hand) else panic("it was playable")
  replaced_handover = @change(last_of_bell, next_of_bell, last_hand != next_hand, handover_effort)
    else panic("it was playable")
  effort - replaced_swap - replaced_handover
}

fn Assignment.swap_between(self, first: Size?, second: Size?) -> Int? {
  (some(a), some(b)) = (first, second) else return 0
  @change(a, b, @notes[a].bell != @notes[b].bell, swap_effort)
}

// Returns the effort of a change between two notes, or none if there's no time for it.
fn Assignment.change(self, first: Size?, second: Size?, is_needed: Bool, effort: Int) -> Int? {
  (some(a), some(b), true) = (first, second, is_needed) else return 0
  rest = @notes[b].start - @notes[a].end
  if rest < @swap { none } else if rest < 2 * @swap { effort + hurry_effort } else { effort }
}

// Whether everyone else who rings the bell is one and the same neighbor of this ringer.
fn Assignment.can_reach(self, bell: Bell, ringer: Size) -> Bool {
  shares = @shares[bell]
  others = @by_bell[bell].size - shares[ringer]
  others == 0 or shares.get(ringer - 1) == others or shares.get(ringer + 1) == others
}

fn Assignment.hand_ringing(self, note: Size) -> Size {
  @hand_of[note] else panic("the note is covered")
}

fn position(notes: [Size], note: Size) -> Size { notes.partition_point(other => other < note) }

// Returns the notes on either side of where `note` would go.
fn around(notes: [Size], note: Size) -> (Size?, Size?) {
  at = position(notes, note)
  (notes.get(at - 1), notes.get(at))
}
