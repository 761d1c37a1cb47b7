import ./choir { Ringer }
import ./helpers { Limits, Pitch, Sample, Speed, Stroke, choir_of, hands_of, is_playable, piece_of }
import ./notation

test "a plan is playable, and no uncovered note could just be added" (sample: Sample) {
  (tune, team) = (sample.piece(), sample.choir())
  made = best_plan(tune, team, work_per_note: 50)
  expect is_playable(tune, team, hands_of(made))
  for note in made.uncovered() {
    for hand in 0..team.hands() {
      var more = hands_of(made)
      more[note] = hand
      expect not is_playable(tune, team, more)
    }
  }
}

test "with hands to spare, bells are dealt from low to high and nobody swaps" {
  made = best_plan(notation.read("tempo: 60\na: E5 C5 F5 D5 C5"), Choir.numbered(2, 1s))
  expect hands_of(made) == [2, 0, 3, 1, 0]
}

test "bells are still dealt from low to high around a hand that's ruled out" {
  tune = notation.read("tempo: 60\na: C5+D5+E5 D5+E5 D5+E5")
  made = best_plan(tune, choir_of(2, 800ms, [(0, :only(:right))]))
  expect hands_of(made)[..3] == [1, 2, 3]
}

test "ringers whose ranges are out of order each have their lower bell on the left" {
  tune = notation.read("tempo: 60\na: C5+D5+A5+B5 {each("D5+B5", "C5+A5")}")
  made = best_plan(tune, choir_of(2, 800ms, [(0, :range(:a, :b)), (1, :range(:c, :d))]))
  expect hands_of(made)[..4] == [2, 3, 0, 1]
}

test "the melody is kept when a chord is too big" {
  made = best_plan(notation.read("tempo: 60\na: G5\nb: C5+E5"), Choir.numbered(1, 1s))
  expect made.uncovered().map(note => made.piece.notes[note].is_melody) == [false]
}

test "limits outrank the melody, even if nothing is left to ring" {
  team = choir_of(1, 400ms, [(0, :range(:c, :d))])
  expect hands_of(best_plan(notation.read("tempo: 60\na: G5\nb: C5"), team)) == [0, none]
  expect hands_of(best_plan(notation.read("tempo: 60\na: G5"), team)) == [none]
}

test "a kept bell that the piece doesn't use changes nothing" (sample: Sample) {
  (tune, team) = (sample.piece(), choir_of(sample.ringers, sample.swap.choir_time))
  var keeping = copy team
  keeping.ringers[0].keeps = [0, 61, 119]
  expect best_plan(tune, keeping, work_per_note: 20).holds
    == best_plan(tune, team, work_per_note: 20).holds
}

// Tries every hand for every note after those in `chosen`, and returns the least loss below
// `limit`.
fn least_loss(tune: Piece, team: Choir, chosen: [Size?], limit: Int) -> Int {
  loss = loss_in(tune, chosen)
  if loss >= limit or not is_playable(tune, team, chosen) { return limit }
  if chosen.size == tune.notes.size { return loss }

  var least = limit
  for hand in 0..=team.hands() {
    var more = copy chosen
    more.push(if hand < team.hands() { hand } else { none })
    least = least_loss(tune, team, more, least)
  }

  least
}

fn loss_in(tune: Piece, hand_of: [Size?]) -> Int {
  var loss = 0
  for note, hand in hand_of {
    if hand is none {
      loss += if tune.notes[note].is_melody { 3 } else { 1 }
    }
  }

  loss
}

test "on a small piece, the search loses no more than trying everything does" (
  strokes: [Stroke; 7],
  is_alone: Bool,
  swap: Speed,
  limits: Limits,
) {
  tune = piece_of(strokes)
  team = choir_of(if is_alone { 1 } else { 2 }, swap.choir_time, each(limits, []))
  made = best_plan(tune, team, work_per_note: 500)
  expect loss_in(tune, hands_of(made)) == least_loss(tune, team, [], 99)
}

test "neighbors share a bell when nothing else covers the piece" {
  // Each chord needs all four hands and leaves out another bell, so nobody may own three.
  tune = notation.read("""
    tempo: 60
    a: C5+D5+E5+F5 r C5+D5+E5+G5 r C5+D5+F5+G5 r C5+E5+F5+G5 r D5+E5+F5+G5
    """)
  made = best_plan(tune, Choir.numbered(2, 1s))
  expect made.uncovered().is_empty()
  expect made.homes.count((_, home) => home == :between(0)) == 1
}

test "nobody swaps more often than the piece needs" {
  tune = notation.read("tempo: 60\na: C5 r D5 r C5 r D5 r E5 r D5 r E5 r D5")
  expect best_plan(tune, Choir.numbered(1, 1s)).holds.size == 3
}

test "nobody swaps just to keep the bells in scale order" {
  // With C5 and D5 in a hand each, the only swap is for the last note.
  phrase = "C5 ".repeat(30) + "r:2 " + "D5 ".repeat(30) + "r:2 "
  tune = notation.read("tempo: 60\na: {phrase}{phrase}E5")
  expect best_plan(tune, Choir.numbered(1, 1s), work_per_note: 2_000).holds.size == 3
}

test "a swap goes to the ringer who wouldn't have to hurry it" {
  tune = notation.read("tempo: 60\na: C5+D5 r:2 E5")
  (first, second, hand) = each((1s, 1.5s, 0), (1.5s, 1s, 2))
  ringers = [first, second].map(swap => Ringer { swap, only_hand: :left })
  expect best_plan(tune, Choir { ringers, swap: 0s }).hand_for(2) == hand
}

type Repeats = Int where 1 <= it <= 40

// A bell that's rung over and over, and then a rest of one swap's time, or of two.
data Phrase { pitch: Pitch, repeats: Repeats, is_hurried: Bool }

// Returns what NOTES.md says to avoid, if each phrase has this hand: first the swaps and handovers,
// and then how far the notes are from their places in the scale.
fn cost_of(phrases: [Phrase], hand_of: [Int], hands: Int) -> (Int, Int) {
  scale = Pitch.all.filter(pitch => phrases.any(phrase => phrase.pitch == pitch))
  var changes = 0, distance = 0
  for at, phrase in phrases {
    hurry = if at > 0 and phrases[at - 1].is_hurried { 1 } else { 0 }
    if hand_of[..at].find_last_where(hand => hand == hand_of[at]) is some(last)
        and phrases[last].pitch != phrase.pitch {
      changes += if last == at - 1 { 2 + hurry } else { 2 }
    }

    if phrases[..at].find_last_where(other => other.pitch == phrase.pitch) is some(last)
        and hand_of[last] != hand_of[at] {
      changes += if last == at - 1 { 3 + hurry } else { 3 }
    }

    rank = scale.count(pitch => Int(pitch) < Int(phrase.pitch))
    distance += phrase.repeats * (hand_of[at] - rank * hands / scale.size).abs()
  }

  (changes, distance)
}

fn least_cost(phrases: [Phrase], chosen: [Int], hands: Int) -> (Int, Int) {
  if chosen.size == phrases.size { return cost_of(phrases, chosen, hands) }
  List.filled_by(hands, hand => least_cost(phrases, chosen + [hand], hands)).min()
    else panic("there's a hand")
}

test "however often a bell rings, the plan is as easy as any, and then as near to scale order" (
  phrases: [Phrase; 6],
  is_alone: Bool,
) {
  set_time_limit(120s)
  var text = "tempo: 60\na: "
  for Phrase { pitch, repeats, is_hurried } in phrases {
    text.add("{pitch.word} ".repeat(repeats) + if is_hurried { "r " } else { "r:2 " })
  }

  team = Choir.numbered(if is_alone { 1 } else { 2 }, 1s)
  made = best_plan(notation.read(text), team)
  expect made.uncovered().is_empty()

  hand_of = List.filled_by(phrases.size, at => {
    Int(made.hand_for(phrases[..at].sum(phrase => phrase.repeats)) else panic("it's covered"))
  })

  expect cost_of(phrases, hand_of, team.hands()) == least_cost(phrases, [], team.hands())
}

const ode_to_joy: Str = embed "../examples/ode-to-joy.txt"

test "five ringers cover the example's twenty bells" {
  made = best_plan(notation.read(ode_to_joy), Choir.numbered(5, 1s), work_per_note: 2_000)
  expect made.uncovered().is_empty()
}
