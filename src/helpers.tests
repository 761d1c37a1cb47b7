// Small pieces for generated tests, and a slow model of the spec's rules.
import sim
import ./choir { BellRange, Choir, Ringer, RingerCount, Side, SwapTime }
import ./notation
import ./piece { BeatsPerBar, Bell, Piece, Tempo, ticks_per_beat }
import ./plan { Plan }
import ./schedule

pub type Few = Int where 0 <= it <= 3

pub table Pitch | word: Str | bell: Bell {
  c             | "C5"      | 60
  d             | "D5"      | 62
  e             | "E5"      | 64
  f             | "F5"      | 65
  g             | "G5"      | 67
  a             | "A5"      | 69
  b             | "B5"      | 71
}

// Each of these is a voice of its own, so they overlap in every way. The times are in half beats.
pub data Stroke { pitch: Pitch, start: Few, delay: Few, length: Few }

fn Stroke.onset(self) -> Int { @start + 3 * @delay }

fn Stroke.end(self) -> Int { @onset() + @length + 1 }

fn rest(half_beats: Int) -> Text {
  if half_beats > 0 { "r:{half_beats}/2" } else { "" }
}

pub fn piece_of(strokes: [Stroke], tempo: Tempo = 60, beats: BeatsPerBar = 4) -> Piece {
  end = max(strokes.map(stroke => stroke.end()).max() else 0, 2)
  var text = "tempo: {tempo}\nbeats: {beats}\nmelody: C5:1/2 D5:1/2 {rest(end - 2)}\n"
  for voice, stroke in strokes {
    note = "{stroke.pitch.word}:{stroke.length + 1}/2"
    text.add("v{voice}: {rest(stroke.onset())} {note} {rest(end - stroke.end())}\n")
  }

  notation.read(text)
}

// A few times for a choir to swap in, and twice as long for a ringer who has a time of their own.
pub table Speed | choir_time: Duration | own_time: Duration {
  instant       | 0s                   | 0s
  quick         | 400ms                | 800ms
  steady        | 800ms                | 1600ms
  slow          | 1200ms               | 2400ms
}

pub type Limit = swap(Speed) | only(Side) | range(Pitch, Pitch) | keeps(Pitch)

// Each limit comes with the place of the ringer who has it, counted from 0.
pub type Limits = List<(Few, Limit)> where it.size <= 5

pub fn choir_of(ringers: RingerCount, swap: SwapTime, limits: [(Few, Limit)] = []) -> Choir {
  var people = List.filled(ringers, Ringer {})
  for (place, limit) in limits {
    edit person = people[place % ringers]
    match limit {
      :swap(speed) => person.swap = speed.own_time
      :only(side) => person.only_hand = side
      :range(x, y) => person.range = BellRange {
        low: min(x.bell, y.bell),
        high: max(x.bell, y.bell),
      }
      :keeps(pitch) => person.keeps.push(pitch.bell)
    }
  }

  Choir { ringers: people, swap }
}

pub type FewRingers = Int where 1 <= it <= 4

// A small piece and a small choir to ring it.
pub data Sample { strokes: List<Stroke>, ringers: FewRingers, swap: Speed, limits: Limits }

pub fn Sample.piece(self, tempo: Tempo = 60, beats: BeatsPerBar = 4) -> Piece {
  piece_of(@strokes, tempo, beats)
}

// A test that calls this runs both with the limits and without them.
pub fn Sample.choir(self) -> Choir { choir_of(@ringers, @swap.choir_time, each(@limits, [])) }

pub fn choir_named(names: [Str]) -> Choir {
  Choir { ringers: names.map(name => Ringer { name: "{name}" }), swap: 1s }
}

// Returns the plan in which each note has this hand. The hands have to be able to play it.
pub fn plan_with(tune: Piece, team: Choir, hand_of: [Size?]) -> Plan {
  schedule.schedule(tune, team, hand_of) else panic("those hands can play it")
}

pub fn hands_of(made: Plan) -> List<Size?> {
  List.filled_by(made.piece.notes.size, note => made.hand_for(note))
}

fn is_ruled_out(team: Choir, hand: Size, bell: Bell) -> Bool {
  person = team.ringers[hand / 2]
  others = team.ringers[..hand / 2] + team.ringers[hand / 2 + 1..]
  person.only_hand == [Side.right, Side.left][hand % 2]
    or (person.range is some(range) and (bell < range.low or bell > range.high))
    or others.any(other => other.keeps.has(bell))
}

// Whether people could ring the first `hand_of.size` notes with these hands.
pub fn is_playable(tune: Piece, team: Choir, hand_of: [Size?]) -> Bool {
  for second, second_hand in hand_of {
    if second_hand is some(hand) and is_ruled_out(team, hand, tune.notes[second].bell) {
      return false
    }

    for first, first_hand in hand_of[..second] {
      (some(x), some(y)) = (first_hand, second_hand) else continue
      (a, b) = (tune.notes[first], tune.notes[second])
      if a.bell == b.bell and (x / 2 - y / 2).abs() > 1 { return false }

      both = (team.ringers[x / 2].swap else team.swap) + (team.ringers[y / 2].swap else team.swap)
      has_time = (b.start - a.end) * 120_000_000 >= both.micros() * tune.tempo * ticks_per_beat
      if (a.bell == b.bell) != (x == y) and not has_time { return false }
    }
  }

  true
}

// Gives each note to any hand that can ring it, or now and then to none. The search avoids
// handovers, so its plans would seldom have one.
pub fn any_playable_hands(tune: Piece, team: Choir) -> List<Size?> {
  var hand_of = List<Size?>()
  for _ in tune.notes {
    hands = List.filled_by(team.hands(), hand => Size(hand))
    free = hands.filter(hand => is_playable(tune, team, hand_of + [some(hand)]))
    hand_of.push(if free.is_empty() or Sim.below(8) == 7 { none } else { sim.one_of(free) })
  }

  hand_of
}

// The first and last of each run of characters that Unicode calls default ignorable.
const invisibles: Str = "\u{ad}\u{34f}\u{61c}\u{115f}\u{1160}\u{17b4}\u{17b5}\u{180b}\u{180f}"
  + "\u{200b}\u{200f}\u{202a}\u{202e}\u{2060}\u{206f}\u{3164}\u{fe00}\u{fe0f}\u{feff}\u{ffa0}"
  + "\u{fff0}\u{fff8}\u{1bca0}\u{1bca3}\u{1d173}\u{1d17a}\u{e0000}\u{e0fff}"

// Returns the text once for each invisible character, which takes the place of every ~.
pub fn with_invisibles_at_marks(text: Str) -> List<Text> {
  invisibles.char_list().map(invisible => text.replace("~", "{invisible}"))
}

// Returns every text that adding one invisible character to this ASCII text can make.
pub fn with_an_invisible_anywhere(text: Str) -> List<Text> {
  List
    .filled_by(text.size + 1, at => with_invisibles_at_marks("{text[..at]}~{text[at..]}"))
    .join([])
}
