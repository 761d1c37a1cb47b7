// Reads a piece from the text that README.md describes.
import unicode
import ./lines { BadLine, Mistake }
import ./piece {
  BeatsPerBar, Bell, Note, Piece, Tempo, is_sounding, is_sounding_in_melody, ticks_per_beat,
}
import ./spelling

const max_beats_per_note = 1_000

pub table Problem | message: Str {
  no_label        | "expected a label and a colon, as in 'melody: C5 D5'"
  repeated        | "this is set twice"
  bad_tempo       | "the tempo must be a whole number of beats a minute, from 1 to 10000"
  bad_beats       | "a bar must have a whole number of beats, from 1 to 100"
  late_beats      | "the beats in a bar must be set before any notes"
  bad_bell        | "expected a bell from C0 to B9, such as C5, F#5 or Bb4, or r for a rest"
  bad_length      | "expected a length above 0 and up to 1000 beats, such as 2, 1/2 or 3/2"
  uneven_length   | "a beat can't be divided that way"
  misplaced_bar   | "this bar line isn't at the end of a bar"
  empty_bar       | "an empty bar needs a rest"
}

pub type ReadError =
  | at(BadLine<Problem>)
  | no_tempo
  | no_notes
  | uneven_voices(bar_counts: List<(Text, Int)>)

pub fn ReadError.message(self) -> Text {
  match self {
    :at(bad) => bad.message(bad.problem.message)
    :no_tempo => "the piece needs a tempo, as in 'tempo: 100'"
    :no_notes => "the piece has no notes"
    :uneven_voices(bar_counts) => {
      counts = bar_counts.map(((label, bars)) => "{label} has {bars.with_noun("bar", "bars")}")
      "the voices end in different bars ({counts.join(", ")}): check the labels, or add rests"
    }
  }
}

// A voice's label as it was first written, and the time that its notes and rests have reached.
type Voice { label: Text, notes: List<Note> = [], end: Int = 0 }

type Reader {
  title: Text? = none,
  tempo: Tempo? = none,
  beats_per_bar: BeatsPerBar? = none,
  voices: Map<Text, Voice> = Map(),
  bell_names: Map<Bell, Text> = Map(),
}

pub fn read(text: Str) -> Piece uses nothing {
  var reader = Reader {}

  // Only ASCII spaces part a voice's words, and only those are trimmed. A choir's file allows any.
  lines.read_each(text, :ascii, line => reader.read_line(line)) catch bad { fail ReadError.at(bad) }

  notes = written_notes(reader.voices)
  if notes.is_empty() { fail ReadError.no_notes }
  tempo = reader.tempo else fail ReadError.no_tempo
  title = reader.title else "Untitled"
  end = common_end(reader.voices.values(), reader.bar_beats() * ticks_per_beat)
  Piece.new(title, tempo, reader.bar_beats(), notes, reader.bell_names, end)
}

// Returns the notes of all the voices, with the melody's marked.
fn written_notes(voices: Map<Text, Voice>) -> List<Note> {
  // The melody sounds just when the voice with that label does, or with none, the first voice.
  claim if not voices.is_empty() {
    every bell: Bell {
      every time: Int {
        is_sounding_in_melody(result, bell, time)
          == is_sounding((voices.get("melody") else voices.values()[0]).notes, bell, time)
      }
    }
  }

  melody = voices.position("melody") else 0
  var notes = List<Note>()
  for at, voice in voices.values() {
    invariant every bell: Bell {
      every time: Int {
        is_sounding_in_melody(notes, bell, time)
          == (melody < at and is_sounding(voices.values()[melody].notes, bell, time))
      }
    }

    notes.append(voice.notes.map(note => Note { ..note, is_melody: at == melody }))
  }

  notes
}

// Returns where the longest voice ends, and fails if another ends in an earlier bar. A misspelled
// label starts a new voice at bar 1, and this is usually the only sign of it.
fn common_end(voices: [Voice], bar_length: Size) -> Int {
  require not voices.is_empty() and bar_length > 0
  claim fails == any a in voices {
    any b in voices { a.end.ceil_div(bar_length) != b.end.ceil_div(bar_length) }
  }

  claim if succeeds {
    every voice in voices {
      voice.end <= result and voice.end.ceil_div(bar_length) == result.ceil_div(bar_length)
    }
  }

  end = voices.map(voice => voice.end).max() else panic("there's a voice")
  if voices.any(voice => voice.end.ceil_div(bar_length) != end.ceil_div(bar_length)) {
    counts = voices.map(voice => (copy voice.label, voice.end.ceil_div(bar_length)))
    fail ReadError.uneven_voices(counts)
  }

  end
}

fn Reader.bar_beats(self) -> BeatsPerBar { @beats_per_bar else 4 }

fn Reader.read_line(edit self, line: Str) {
  // A length has a colon too, so a line of notes with no label mustn't pass for a new voice.
  (before, some(after)) = line.cut(':') else fail Mistake(line, Problem.no_label)
  label = spelling.key(before)
  value = after.trim()
  if label.is_empty() or label.has(' ') { fail Mistake(before, Problem.no_label) }

  match label {
    "title" => {
      if @title is not none { fail Mistake(label, Problem.repeated) }
      @title = value
    }
    "tempo" => {
      if @tempo is not none { fail Mistake(label, Problem.repeated) }
      some(number) = value.to_int() else fail Mistake(value, Problem.bad_tempo)
      @tempo = Tempo.of(number) else fail Mistake(value, Problem.bad_tempo)
    }
    "beats" => {
      if @beats_per_bar is not none { fail Mistake(label, Problem.repeated) }
      if not @voices.is_empty() { fail Mistake(label, Problem.late_beats) }
      some(number) = value.to_int() else fail Mistake(value, Problem.bad_beats)
      @beats_per_bar = BeatsPerBar.of(number) else fail Mistake(value, Problem.bad_beats)
    }
    else => @read_voice(label, unicode.trim(before), value)
  }
}

fn Reader.read_voice(edit self, key: Str, label: Str, words: Str) {
  bar_length = @bar_beats() * ticks_per_beat
  edit voice = @voices.get_or_insert(key, Voice { label })
  var time = voice.end
  var last_bar_line: Int? = none  // on this line, since the next may open with the same one
  for word in words.words() {
    if word.contains("||") { fail Mistake(word, Problem.empty_bar) }
    if word == "|" {
      if last_bar_line == time { fail Mistake(word, Problem.empty_bar) }
      if time % bar_length != 0 { fail Mistake(word, Problem.misplaced_bar) }
      last_bar_line = time
      continue
    }

    (chord, length) = word.cut(':')
    end = time + (read_length(length else "1") catch problem { fail Mistake(word, problem) })
    if chord != "r" {
      for name in chord.split('+') {
        bell = piece.parse_bell(name) else fail Mistake(word, Problem.bad_bell)
        if not @bell_names.has(bell) { @bell_names[bell] = name }
        voice.notes.push(Note { bell, start: time, end })
      }
    }

    time = end
  }

  voice.end = time
}

// Reads a number of beats, such as 2 or 3/2, as ticks.
fn read_length(text: Str) -> Int {
  (above, below) = text.cut('/')
  beats = above.to_int() else fail Problem.bad_length
  divisions = (below else "1").to_int() else fail Problem.bad_length
  if beats <= 0 or divisions <= 0 { fail Problem.bad_length }
  if ticks_per_beat % divisions != 0 { fail Problem.uneven_length }
  if beats > max_beats_per_note * divisions { fail Problem.bad_length }
  beats * (ticks_per_beat / divisions)
}
