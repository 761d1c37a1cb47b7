// A piece of music, and the clock that it's counted by.

// Time is counted in ticks from the start of bar 1, so that nothing is rounded. This many divide a
// beat evenly into 32nds, triplets, fifths, sevenths and ninths.
pub const ticks_per_beat = 10_080

// There's one bell for each semitone from C0 to B9.
pub const bell_count = 120

pub type Bell = Int where 0 <= it < bell_count
pub type Tempo = Int where 1 <= it <= 10_000, "must be from 1 to 10000"  // in beats a minute
pub type BeatsPerBar = Int where 1 <= it <= 100

// Reads a name such as C5, F#5 or Bb4.
pub fn parse_bell(name: Str) -> Bell? {
  (letter, accidental, digit) = match name.bytes {
    [letter, digit] => (letter, 0, digit)
    [letter, '#', digit] => (letter, 1, digit)
    [letter, 'b', digit] => (letter, -1, digit)
    else => return none
  }

  if letter is not 'A'..='G' { return none }
  semitone = try "C D EF G A B".bytes.find(letter)
  octave = try digit.to_digit(10)
  Bell.of(12 * Int(octave) + semitone + accidental)
}

// A stroke of a bell, which sounds from `start` until it's damped at `end`.
pub data Note { bell: Bell, start: Int, end: Int, is_melody: Bool = false } where start < end

pub type Piece {
  pub readonly title: Text,
  pub readonly beats_per_bar: BeatsPerBar,
  pub readonly notes: List<Note>,

  // The tempo that it's rung at, and the one on its tempo line, which the parts are chosen for.
  pub readonly tempo: Tempo,
  pub readonly written_tempo: Tempo,

  // Each bell is named as the piece first spells it, so a B flat isn't shown as an A sharp.
  pub readonly bell_names: Map<Bell, Text>,

  // Where the longest voice ends, with any rests.
  pub readonly end: Int,
}
  claim are_in_order(@notes)

// Notes are in order of their starts, and a bell's note is over before its next one begins.
spec fn are_in_order(notes: [Note]) -> Bool {
  every second in 0..notes.size {
    every first in 0..second {
      notes[first].start <= notes[second].start
        and if notes[first].bell == notes[second].bell { notes[first].end <= notes[second].start }
    }
  }
}

spec fn is_struck(notes: [Note], bell: Bell, time: Int) -> Bool {
  any note in notes { note.bell == bell and note.start == time }
}

spec fn is_struck_in_melody(notes: [Note], bell: Bell, time: Int) -> Bool {
  any note in notes { note.bell == bell and note.start == time and note.is_melody }
}

pub spec fn is_sounding(notes: [Note], bell: Bell, time: Int) -> Bool {
  any note in notes { note.bell == bell and note.start <= time < note.end }
}

pub spec fn is_sounding_in_melody(notes: [Note], bell: Bell, time: Int) -> Bool {
  any note in notes {
    note.bell == bell and note.start <= time < note.end and note.is_melody
  }
}

// Each bell is struck at the same moments in both, and sounds for the same stretches of time. A
// stroke counts as melody just when the written melody strikes that bell or is still holding it.
spec fn sound_alike(strokes: [Note], written: [Note]) -> Bool {
  every bell: Bell {
    every time: Int {
      is_struck(strokes, bell, time) == is_struck(written, bell, time)
        and is_sounding(strokes, bell, time) == is_sounding(written, bell, time)
        and is_struck_in_melody(strokes, bell, time)
          == (is_struck(written, bell, time) and is_sounding_in_melody(written, bell, time))
    }
  }
}

// Whenever the melody has a bell sounding, so does a stroke that counts as melody.
pub spec fn carries_the_melody(strokes: [Note], written: [Note]) -> Bool {
  every bell: Bell {
    every time: Int {
      if is_sounding_in_melody(written, bell, time) { is_sounding_in_melody(strokes, bell, time) }
    }
  }
}

// `written` has the notes of all the voices, which may overlap and be in any order.
pub fn Piece.new(
  take title: Text,
  tempo: Tempo,
  beats_per_bar: BeatsPerBar,
  written: [Note],
  take bell_names: Map<Bell, Text>,
  end: Int,
) -> Piece {
  claim sound_alike(result.notes, written)
  claim carries_the_melody(result.notes, written)
  claim result.tempo == tempo

  notes = merge_voices(written)
  Piece { title, beats_per_bar, notes, tempo, written_tempo: tempo, bell_names, end }
}

pub fn Piece.at_tempo(self, tempo: Tempo) -> Piece { Piece { ..self, tempo } }

// There's only one of each bell. So voices that strike it together share a stroke, and a voice that
// strikes it while it's sounding takes it over. Either way, it sounds until both have finished.
// A stroke that takes over a note of the melody counts as melody, since the rest of it is at stake.
fn merge_voices(written: [Note]) -> List<Note> {
  claim are_in_order(result) and sound_alike(result, written)
  claim carries_the_melody(result, written)

  var notes = List<Note>(), latest = Map<Bell, Int>()
  var melody_ends = List.filled(bell_count, Int.min_value())
  sorted = written.sorted_by(note => (note.start, note.bell))
  for at, note in sorted {
    invariant are_in_order(notes) and sound_alike(notes, sorted[..at])
    invariant carries_the_melody(notes, sorted[..at])
    invariant every merged in notes { at == sorted.size or merged.start <= sorted[at].start }
    invariant every bell, index in latest { 0 <= index < notes.size and notes[index].bell == bell }
    invariant every index, merged in notes {
      latest.get(merged.bell) is some(last) and index <= last
    }

    invariant every done in sorted[..at] {
      if done.is_melody { done.end <= melody_ends[done.bell] }
    }

    invariant every bell, time in melody_ends {
      time == Int.min_value()
        or any done in sorted[..at] { done.is_melody and done.bell == bell and done.end == time }
    }

    if note.is_melody {
      melody_ends[note.bell] = max(melody_ends[note.bell], note.end)
    }

    is_melody = note.start < melody_ends[note.bell]
    var end = note.end
    if latest.get(note.bell) is some(index) and notes[index].end > note.start {
      edit sounding = notes[index]
      end = max(end, sounding.end)
      if sounding.start == note.start {
        sounding = Note { ..sounding, end, is_melody }
        continue
      }

      sounding = Note { ..sounding, end: note.start }
    }

    latest[note.bell] = notes.size
    notes.push(Note { ..note, end, is_melody })
  }

  notes
}

// Returns the bells that the piece uses, from low to high.
pub fn Piece.bells(self) -> List<Bell> { @bell_names.keys().sorted() }

pub fn Piece.name(self, bell: Bell) -> Text {
  @bell_names.get(bell) else panic("each of a piece's bells has a name")
}

pub fn Piece.names(self, bells: [Bell]) -> Text { bells.map(bell => @name(bell)).join(" ") }

pub fn Piece.ticks_per_bar(self) -> Int { @beats_per_bar * ticks_per_beat }

pub fn Piece.bar_count(self) -> Int { @end.ceil_div(@ticks_per_bar()) }

// Returns the bar and the beat at a time, both counted from 1. The count-in ends with bar 0.
pub fn Piece.bar_and_beat(self, time: Int) -> (Int, Text) {
  bar = time.floor_div(@ticks_per_bar()) + 1
  (bar, beats_text(time.floor_mod(@ticks_per_bar()) + ticks_per_beat))
}

pub fn Piece.place(self, time: Int) -> Text {
  (bar, beat) = @bar_and_beat(time)
  "bar {bar} beat {beat}"
}

// This is cut to two places and not rounded, so that a time never seems to be on the next beat.
fn beats_text(ticks: Int) -> Text { "{F64(ticks * 100 / ticks_per_beat) / 100.0}" }

// A length is exact. If two places can't show it, it's a fraction, as it would be in a piece.
pub fn length_text(ticks: Int) -> Text {
  if ticks * 100 % ticks_per_beat == 0 { return beats_text(ticks) }
  common = ticks.gcd(ticks_per_beat)
  "{ticks / common}/{ticks_per_beat / common}"
}

pub fn Piece.seconds(self, ticks: Int) -> F64 { F64(ticks) * 60.0 / F64(@tempo * ticks_per_beat) }

expect beats_text(2 * ticks_per_beat) == "2" and beats_text(2 * ticks_per_beat - 1) == "1.99"
