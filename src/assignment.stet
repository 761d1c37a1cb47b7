// Which hand rings each note, in a form that's quick to change and to score. It's always playable,
// since a note that doesn't fit is left uncovered. Notes are named by their indexes in the piece.
import ./choir { Choir, ringer_of }
import ./piece { Bell, Note, Piece, bell_count }

// What an uncovered note adds to the loss.
const melody_loss = 3
const harmony_loss = 1

// What each of these adds to the effort. A change is hurried if it has less than twice the time
// that it needs.
const swap_effort = 2
const handover_effort = 3
const hurry_effort = 1

// Lower is better, and each part only settles a tie in those before it. A note adds 1 to the
// disorder for each hand between its own and its bell's place in the scale.
pub data Score { loss: Int, effort: Int, disorder: Int }

pub Score is Ordered

pub type Assignment {
  pub readonly notes: List<Note>,
  pub readonly hands: Size,
  pub readonly hand_of: List<Size?>,
  pub readonly score: Score,

  // The time that a change needs, for each hand that puts a bell down and each that lifts one.
  change_times: List<List<Size>>,

  // The notes that some hand may ring. Nothing can be done for the rest, so they aren't scored.
  pub readonly ringable: List<Size>,

  // The hands that may ring each bell, from left to right, and the same as a flag for every hand.
  pub readonly permitted_hands: List<List<Size>>,
  is_permitted: List<List<Bool>>,

  // Whether the ringers' limits keep any hand from any of the piece's bells.
  pub readonly is_affected_by_limits: Bool,

  // Each change, as a note and the hand that it had before, so that it can be undone.
  history: List<(Size, Size?)> = [],

  // All of each bell's notes, in order of time.
  written: List<List<Size>>,

  // The notes that are covered, in order of time.
  by_hand: List<List<Size>>,
  by_bell: List<List<Size>>,

  // How many of each bell's notes each ringer has.
  shares: List<List<Int>>,

  // The hand that each bell would have if they were dealt out from low to high.
  natural_hands: List<Size>,
}

// Starts with every note uncovered.
pub fn Assignment.new(tune: Piece, team: Choir) -> Assignment {
  bells = tune.bells()
  var natural_hands = List<Size>.filled(bell_count, 0)
  for rank, bell in bells { natural_hands[bell] = rank * team.hands() / bells.size }
  hands = List.filled_by(team.hands(), hand => Size(hand))
  is_permitted = List.filled_by(bell_count, bell => hands.map(hand => team.permits(hand, bell)))
  permitted_hands = is_permitted.map(flags => hands.filter(hand => flags[hand]))
  var written = List.filled(bell_count, List<Size>()), ringable = List<Size>()
  for index, note in tune.notes {
    written[note.bell].push(index)
    if not permitted_hands[note.bell].is_empty() { ringable.push(index) }
  }

  Assignment {
    notes: tune.notes,
    hands: team.hands(),
    hand_of: List<Size?>.filled(tune.notes.size, none),
    score: Score { loss: ringable.sum(note => loss_of(tune.notes[note])), effort: 0, disorder: 0 },
    change_times: hands.map(from => {
      hands.map(to => team.change_time(ringer_of(from), ringer_of(to), tune.tempo))
    }),
    by_hand: List.filled(team.hands(), List<Size>()),
    by_bell: List.filled(bell_count, List<Size>()),
    shares: List.filled(bell_count, List.filled(team.ringers.size, 0)),
    is_affected_by_limits: bells.any(bell => permitted_hands[bell].size < hands.size),
    ringable,
    permitted_hands,
    is_permitted,
    natural_hands,
    written,
  }
}

fn loss_of(note: Note) -> Int {
  if note.is_melody { melody_loss } else { harmony_loss }
}

pub fn Assignment.natural_hand(self, note: Size) -> Size { @natural_hands[@notes[note].bell] }

// Returns a bell's notes in `first..end`, whether they're covered or not.
pub fn Assignment.notes_of_bell(self, bell: Bell, first: Size, end: Size) -> List<Size> {
  between(@written[bell], first, end)
}

pub fn Assignment.notes_of_hand(self, hand: Size, first: Size, end: Size) -> List<Size> {
  between(@by_hand[hand], first, end)
}

// Gives an uncovered note to a hand that it fits.
pub fn Assignment.cover(edit self, note: Size, hand: Size) {
  @history.push((note, none))
  @add(note, hand)
}

// Takes a note from its hand, and returns that hand.
pub fn Assignment.uncover(edit self, note: Size) -> Size {
  hand = @hand_ringing(note)
  @history.push((note, hand))
  @remove(note)
  hand
}

pub fn Assignment.cover_if_it_fits(edit self, note: Size) {
  if @hand_of[note] is none and @easiest_hand(note) is some(hand) { @cover(note, hand) }
}

// Forgets the history, so that `undo` comes back here.
pub fn Assignment.keep(edit self) { @history.clear() }

// The number of changes since the last `keep`.
pub fn Assignment.change_count(self) -> Size { @history.size }

pub fn Assignment.undo(edit self) {
  while @history.pop() is some((note, before)) {
    if before is some(hand) { @add(note, hand) } else { @remove(note) }
  }
}

// Goes back to an earlier `hand_of`.
pub fn Assignment.restore(edit self, earlier: [Size?]) {
  for note in reverse 0..@notes.size {
    if @hand_of[note] is not none { @remove(note) }
  }

  for note, hand in earlier {
    if hand is some(found) { @add(note, found) }
  }

  @keep()
}

fn Assignment.add(edit self, note: Size, hand: Size) {
  require @hand_of[note] is none

  @score.effort += @added_effort(note, hand) else panic("the note fits the hand")
  @score.loss -= loss_of(@notes[note])
  @score.disorder += @disorder_of(note, hand)
  bell = @notes[note].bell
  @by_hand[hand].insert(position(@by_hand[hand], note), note)
  @by_bell[bell].insert(position(@by_bell[bell], note), note)
  @shares[bell][ringer_of(hand)] += 1
  @hand_of[note] = hand
}

fn Assignment.remove(edit self, note: Size) {
  (hand, bell) = (@hand_ringing(note), @notes[note].bell)
  _ = @by_hand[hand].remove(position(@by_hand[hand], note))
  _ = @by_bell[bell].remove(position(@by_bell[bell], note))
  @shares[bell][ringer_of(hand)] -= 1
  @hand_of[note] = none
  @score.effort -= @added_effort(note, hand) else panic("the note was in that hand")
  @score.loss += loss_of(@notes[note])
  @score.disorder -= @disorder_of(note, hand)
}

fn Assignment.disorder_of(self, note: Size, hand: Size) -> Int {
  (hand - @natural_hand(note)).abs()
}

pub fn Assignment.fits(self, note: Size, hand: Size) -> Bool {
  @added_effort(note, hand) is not none
}

// Returns the notes that have to be uncovered before an uncovered note fits a permitted hand.
pub fn Assignment.obstacles(self, note: Size, hand: Size) -> List<Size> {
  (bell, ringer) = (@notes[note].bell, ringer_of(hand))
  var found = @too_close(@by_hand[hand], note, hand).filter(other => @notes[other].bell != bell)
  found.append(@too_close(@by_bell[bell], note, hand).filter(other => @hand_of[other] != hand))
  if @can_reach(bell, ringer) { return found }

  // A bell's ringers stand side by side, so this leaves it with one neighbor at most.
  for other in @by_bell[bell] {
    if (ringer_of(@hand_ringing(other)) - ringer).abs() > 1 { found.push(other) }
  }

  found.sort()
  found.dedup()
  found
}

// Returns those of one hand's or one bell's `notes` that leave no time for a change before or after
// `hand` rings `note`. They're all in a row, since a change is never quicker by way of a third
// hand.
fn Assignment.too_close(self, notes: [Size], note: Size, hand: Size) -> [Size] {
  times = @change_times[hand]
  first = notes.partition_point(
    other => @notes[other].end + times[@hand_ringing(other)] <= @notes[note].start
  )
  end = notes.partition_point(
    other => @notes[other].start < @notes[note].end + times[@hand_ringing(other)]
  )
  notes[first..end]
}

// Returns the hand that can take an uncovered note with the least effort, and then the least
// disorder, if any can.
fn Assignment.easiest_hand(self, note: Size) -> Size? {
  // Once a bell has a ringer, only that ringer and the two neighbors are worth trying.
  var low = 0, high = @hands
  if @by_bell[@notes[note].bell].first() is some(other) {
    left_hand = 2 * ringer_of(@hand_ringing(other))
    (low, high) = (max(left_hand - 2, 0), min(left_hand + 4, @hands))
  }

  var easiest: Size? = none, least = (Int.max_value(), 0)
  for hand in low..high {
    effort = @added_effort(note, hand) else continue
    cost = (effort, @disorder_of(note, hand))
    if cost < least { (easiest, least) = (hand, cost) }
  }

  easiest
}

// Returns what it would cost a hand to ring an uncovered note too, or none if it doesn't fit. Only
// the notes just before and after it can be in the way, since the rest are clear of those.
fn Assignment.added_effort(self, note: Size, hand: Size) -> Int? {
  bell = @notes[note].bell
  if not @is_permitted[bell][hand] or not @can_reach(bell, ringer_of(hand)) { return none }

  swap_time = @change_times[hand][hand]
  (last_in_hand, next_in_hand) = around(@by_hand[hand], note)
  var effort = try @swap_between(last_in_hand, note, swap_time)
  effort += try @swap_between(note, next_in_hand, swap_time)

  (last_of_bell, next_of_bell) = around(@by_bell[bell], note)
  last = last_of_bell.map(other => (other, @hand_ringing(other)))
  next = next_of_bell.map(other => (other, @hand_ringing(other)))
  effort += try @handover_between(last, (note, hand))
  effort += try @handover_between((note, hand), next)

  // The note comes between these pairs, so the changes between them no longer happen.
  replaced_swap = @swap_between(last_in_hand, next_in_hand, swap_time) else panic("it was playable")
  replaced_handover = @handover_between(last, next) else panic("it was playable")
  effort - replaced_swap - replaced_handover
}

fn Assignment.swap_between(self, first: Size?, second: Size?, time: Int) -> Int? {
  (some(a), some(b)) = (first, second) else return 0
  if @notes[a].bell == @notes[b].bell { 0 } else { @change(a, b, time, swap_effort) }
}

// Takes two notes of one bell, each with its hand.
fn Assignment.handover_between(self, first: (Size, Size)?, second: (Size, Size)?) -> Int? {
  (some((a, giver)), some((b, taker))) = (first, second) else return 0
  if giver == taker { 0 } else { @change(a, b, @change_times[giver][taker], handover_effort) }
}

// Returns the effort of a change between two notes, or none if it doesn't have the time it needs.
fn Assignment.change(self, first: Size, second: Size, time: Int, effort: Int) -> Int? {
  rest = @notes[second].start - @notes[first].end
  if rest < time { none } else if rest < 2 * time { effort + hurry_effort } else { effort }
}

// Whether everyone else who rings the bell is one and the same neighbor of this ringer.
fn Assignment.can_reach(self, bell: Bell, ringer: Size) -> Bool {
  shares = @shares[bell]
  others = @by_bell[bell].size - shares[ringer]
  others == 0 or shares.get(ringer - 1) == others or shares.get(ringer + 1) == others
}

fn Assignment.hand_ringing(self, note: Size) -> Size {
  @hand_of[note] else panic("the note is covered")
}

fn position(notes: [Size], note: Size) -> Size { notes.partition_point(other => other < note) }

// Returns the notes on either side of where `note` would go.
fn around(notes: [Size], note: Size) -> (Size?, Size?) {
  at = position(notes, note)
  (notes.get(at - 1), notes.get(at))
}

fn between(notes: [Size], first: Size, end: Size) -> List<Size> {
  copy notes[position(notes, first)..position(notes, end)]
}
