import ./helpers

const beat = ticks_per_beat

fn notes_of(voices: Str) -> List<Note> { read("tempo: 60\n{voices}").notes }

fn problem_in(text: Str) -> Problem? {
  _ = read(text) catch e {
    return if e is :at(bad) { bad.problem } else { none }
  }

  none
}

test "reads headers, chords, rests, lengths and comments" {
  tune = read("""
    title: A: B  // not part of the title
    Tempo: 90
    beats: 3
    melody: C5 r:1/2 F#5+Bb4:3/2 |
    bass: C4:3 | r
    melody: A#4 r:2 |
    """)
  expect (tune.title, tune.tempo, tune.beats_per_bar, tune.bar_count()) == ("A: B", 90, 3, 2)
  expect tune.names(tune.bells()) == "C4 Bb4 C5 F#5"
  expect tune.notes == [
    Note { bell: 48, start: 0, end: 3 * beat },
    Note { bell: 60, start: 0, end: beat, is_melody: true },
    Note { bell: 58, start: 3 * beat / 2, end: 3 * beat, is_melody: true },
    Note { bell: 66, start: 3 * beat / 2, end: 3 * beat, is_melody: true },
    Note { bell: 58, start: 3 * beat, end: 4 * beat, is_melody: true },
  ]
}

// Each semitone above C, with every way to write it that stays in its octave.
const spellings: List<Text> = [
  "C", "C# Db", "D", "D# Eb", "E Fb", "F E#", "F# Gb", "G", "G# Ab", "A", "A# Bb", "B",
]

test "every spelling of a pitch is the same bell" {
  for semitone, names in spellings {
    for name in names.words() {
      for octave in 0..10 {
        expect piece.parse_bell("{name}{octave}") == 12 * octave + semitone
      }
    }
  }
}

type VoiceNumber = Int where 0 <= it <= 2
type Semitone = Int where 0 <= it < 12
type Count = Int where 1 <= it <= 10

// A chord, or a rest if it's empty, that lasts `beats / divisions`.
data Word {
  voice: VoiceNumber,
  chord: Set<Semitone>,
  beats: Count,
  divisions: Count,
  starts_line: Bool,
}

// Each voice has an octave of its own, so that there's nothing to merge.
test "every note that's written is read, at the time that its voice has reached" (
  words: List<Word>,
) {
  var text = "tempo: 60\nv0: C0", last_voice = 0, reached = [beat, 0, 0]
  var written: List<Note> = [Note { bell: 0, start: 0, end: beat, is_melody: true }]
  for Word { voice, chord, beats, divisions, starts_line } in words {
    if starts_line or voice != last_voice { text.add("\nv{voice}:") }
    names = chord.map(semitone => "{spellings[semitone].cut(' ').0}{voice}")
    text.add(" {if names.is_empty() { "r" } else { names.join("+") }}:{beats}/{divisions}")

    (start, end) = (reached[voice], reached[voice] + beats * beat / divisions)
    for semitone in chord {
      written.push(Note { bell: 12 * voice + semitone, start, end, is_melody: voice == 0 })
    }

    (last_voice, reached[voice]) = (voice, end)
  }

  longest = reached.max() else panic("there are three voices")
  for voice, end in reached {
    text.add("\nv{voice}:" + " r".repeat((longest - end) / beat))
    if (longest - end) % beat > 0 { text.add(" r:{(longest - end) % beat}/{beat}") }
  }

  tune = read(text)
  expect tune.notes == written.sorted_by(note => (note.start, note.bell))
  expect tune.end == reached.max()
  expect Set.of(tune.bells()) == Set.of(written.map(note => note.bell))
  expect tune.bells().all(bell => piece.parse_bell(tune.name(bell)) == bell)
}

type HalfBeats = Int where 1 <= it <= 7
type Meter = Int where 2 <= it <= 4

// A line with one note or rest. With so few labels, lines often carry a voice on.
data Line { voice: VoiceNumber, half_beats: HalfBeats, is_rest: Bool }

test "a piece is read just when its voices end in the same bar, or else each count is given" (
  lines: List<Line>,
  beats: Meter,
) {
  var text = "tempo: 60\nbeats: {beats}\nV0: C5:1/2\n", lengths = Map.of_pairs([(0, 1)])
  for Line { voice, half_beats, is_rest } in lines {
    text.add("V{voice}: {if is_rest { "r" } else { "D5" }}:{half_beats}/2\n")
    lengths.get_or_insert(voice, 0) += half_beats
  }

  last_bars = lengths.map((voice, length) => (voice, (length - 1) / (2 * beats) + 1))
  tune = read(text) catch e {
    expect last_bars.any(((_, bar)) => bar != last_bars[0].1)
    expect last_bars.all(((voice, bar)) => e.message().contains("V{voice} has {bar} bar"))
    return
  }

  expect last_bars.all(((_, bar)) => bar == tune.bar_count())
}

// Every note is one bell's, so that the voices strike it together and take it over from each other.
test "the melody is the voice labeled so, in any order of the voices, or else the first" (
  drawn: List<Line>,
  labeled: VoiceNumber?,
) {
  var labels = ["bass", "melody2", "countermelody"]
  if labeled is some(voice) { labels[voice] = each("melody", "MeLody ") }
  lines = drawn + [Line { voice: labeled else 0, half_beats: 1, is_rest: false }]
  melody = labeled else lines[0].voice

  var text = "tempo: 60\n", reached = [0, 0, 0], melody_sounds = Set<Int>()
  for Line { voice, half_beats, is_rest } in lines {
    text.add("{labels[voice]}: {if is_rest { "r" } else { "D5" }}:{half_beats}/2\n")
    for _ in 0..half_beats {
      if voice == melody and not is_rest { melody_sounds.add(reached[voice] * beat / 2) }
      reached[voice] += 1
    }
  }

  longest = reached.max() else panic("there are three voices")
  for voice, end in reached {
    text.add("{labels[voice]}:{" r:1/2".repeat(longest - end)}\n")
  }

  for note in read(text).notes { expect note.is_melody == melody_sounds.has(note.start) }
}

test "a voice labeled melody is the melody even if it only rests" {
  expect notes_of("bass: C4\nmelody: r") == [Note { bell: 48, start: 0, end: beat }]
}

table Filling | words: Str {
  note        | "C5:4"
  rest        | "r:4"
  empty       | ""
  blank       | " \t "
}

// A line that a bar starts may open with a bar line. It has to if there's nothing else to show
// that the bar is there.
data Bar { filling: Filling, starts_line: Bool, opens_line: Bool }

test "each note is read in the bar that it's written in, or the first empty bar is refused" (
  bars: List<Bar>,
) {
  var text = "tempo: 60\na: C5:4 |", line = 2, starts: List<Int> = [0], empty_on: Int? = none
  for index, Bar { filling, starts_line, opens_line } in bars {
    is_empty = filling.words.is_blank()
    if starts_line {
      text.add(if opens_line or is_empty { "\na: |" } else { "\na:" })
      line += 1
    }

    text.add(" {filling.words} |")
    if filling is :note { starts.push((index + 1) * 4 * beat) }
    if is_empty and empty_on is none { empty_on = line }
  }

  tune = read(text) catch e {
    expect empty_on is some(first) and e.message().starts_with("line {first},")
    expect e.message().contains("empty bar")
    return
  }

  expect tune.notes.map(note => note.start) == starts and tune.bar_count() == bars.size + 1
}

test "any other mistake is reported before voices that end in different bars" {
  expect read("tempo: 60\na: C5\nb: C5:8\nc: H5") fails :at(BadLine {
    line: 4,
    words: "H5",
    problem: :bad_bell,
  })

  expect read("a: C5\nb: C5:8") fails :no_tempo
  expect read("tempo: 60\na: r\nb: r:8") fails :no_notes
}

expect read("tempo: 60\nAlto : C5\nalto: r:4\nbass:") fails :uneven_voices([
  ("Alto", 2),
  ("bass", 0),
])

test "voices that strike a bell together share one stroke" {
  expect notes_of("a: C5\nb: C5:2") == [Note { bell: 60, start: 0, end: 2 * beat, is_melody: true }]
}

test "a bell that's struck again while it sounds goes on to the later end" {
  expect notes_of("a: C5:4\nb: r C5") == [
    Note { bell: 60, start: 0, end: beat, is_melody: true },
    Note { bell: 60, start: beat, end: 4 * beat, is_melody: true },
  ]
}

test "a stroke counts as melody until the melody's note ends, however long the bell sounds" {
  notes = notes_of("a: C5:3\nb: r C5:3\nc: r:2 C5 C5")
  expect notes.map(note => note.is_melody) == [true, true, true, false]
}

test "a label carries its voice on, whatever its case and however its accents are typed" {
  (first, second) = each(
    ("Melody", "melody"),
    ("Мелодия", "мелодия"),
    ("m\u{e9}lodie", "me\u{301}lodie"),
    ("chant", "chant\u{a0}"),
  )
  expect notes_of("{first}: C5\n{second}: D5") == notes_of("a: C5 D5")
}

fn music_in(text: Str) -> (Tempo, BeatsPerBar, List<Note>)? {
  tune = read(text) catch _ { return none }
  (tune.tempo, tune.beats_per_bar, tune.notes)
}

// Each line is a bar long, so that a new voice wouldn't be refused for ending in another bar.
test "wherever an invisible character is, it adds no voice and changes no note" {
  seen = each(
    "title: C5\ntempo: 60\nbeats: 2\n\n//alto: G5\nbass: C4:2 // low\nmelody: C5 D5 |\n",
    "tempo: 60\na: C5:4 |\n A : D5:4 |",
    "tempo: 60\na: C5\n : D5",
  )
  for typed in helpers.with_an_invisible_anywhere(seen) {
    if music_in(typed) is some(music) { expect music == music_in(seen) }
  }
}

test "invisible characters are ignored in blank lines and in labels, but a title keeps them" {
  marked = """
    ~ti~tle~:~T~
    ~ tem~po ~: 90
    ~
     ~ ~// a comment
    ~be~ats: 2
    b\u{e9}: C4:2
    ~mel~ody~: C5:4
    Be~\u{301}: D4:2
    """
  for typed in helpers.with_invisibles_at_marks(marked) {
    expect read(typed).title == typed.lines()[0].cut(':').1
    expect music_in(typed) == music_in(marked.replace("~", ""))
  }
}

test "each mistake is named" {
  expect problem_in(each("C5 D5", "C5 D5:2", ": C5")) == :no_label
  expect problem_in(each("tempo: 1\ntempo: 1", "title: a\ntitle: a", "beats: 2\nbeats: 2"))
    == :repeated
  expect problem_in("tempo: {each("0", "10001", "fast", "")}") == :bad_tempo
  expect problem_in("beats: {each("0", "101", "3/4")}") == :bad_beats
  expect problem_in("a: C5\nbeats: 3") == :late_beats
  expect problem_in(each("a: X5", "a: C5+", "C5:2 D5")) == :bad_bell
}

expect problem_in("a: C5:{each("0", "-1", "1/0", "1001", "9223372036854775807", "0.5", "")}")
  == :bad_length

expect problem_in("a: C5:1/11") == :uneven_length

expect read("\na: C5 C5 C5 | C5") fails :at(BadLine {
  line: 2,
  words: "|",
  problem: :misplaced_bar,
})

expect problem_in(each("a: | | C5", "a: C5:4 | |", "a: C5:4 || D5", "a: C5\nb: r:8 | |"))
  == :empty_bar

expect read("a: C5") fails :no_tempo
expect read(each("", "tempo: 60\na: r")) fails :no_notes

test "damaged text is read or refused, without a panic" (position: u16, new_byte: u8?) {
  var input = copy "title: T\ntempo: 90\nbeats: 2\na: C5+Eb5:3/2 r:1/2 | // c\nb: F#4".bytes
  index = Int(position) % input.size
  if new_byte is some(byte) { input[index] = byte } else { input.truncate(index) }
  _ = read(input.utf8_lossy()) catch _ { return }
}
