// A piece of music, and the clock that it's counted by.

// Time is counted in ticks from the start of bar 1, so that nothing is rounded. This many divide a
// beat evenly into 32nds, triplets, fifths, sevenths and ninths.
pub const ticks_per_beat = 10_080

// There's one bell for each semitone from C0 to B9.
pub const bell_count = 120

pub type Bell = Int where 0 <= it < bell_count
pub type Tempo = Int where 1 <= it <= 10_000  // in beats a minute
pub type BeatsPerBar = Int where 1 <= it <= 100

// A stroke of a bell, which sounds from `start` until it's damped at `end`.
pub data Note { bell: Bell, start: Int, end: Int, is_melody: Bool = false } where start < end

pub data Piece {
  title: Text = "Untitled",
  tempo: Tempo,
  beats_per_bar: BeatsPerBar = 4,

  // These are in order of their starts, and no two notes of one bell overlap.
  notes: List<Note>,

  // Each bell is named as the piece first spells it, so a B flat isn't shown as an A sharp.
  bell_names: Map<Bell, Text>,

  // Where the longest voice ends, with any rests.
  end: Int,
}

// Returns the bells that the piece uses, from low to high.
pub fn Piece.bells(self) -> List<Bell> { @bell_names.keys().sorted() }

pub fn Piece.name(self, bell: Bell) -> Text {
  @bell_names.get(bell) else panic("each of a piece's bells has a name")
}

pub fn Piece.names(self, bells: [Bell]) -> Text { bells.map(bell => @name(bell)).join(" ") }

pub fn Piece.ticks_per_bar(self) -> Int { @beats_per_bar * ticks_per_beat }

pub fn Piece.bar_count(self) -> Int { @end.ceil_div(@ticks_per_bar()) }

// Returns the bar and the beat at a time, both counted from 1. The count-in ends with bar 0.
pub fn Piece.bar_and_beat(self, time: Int) -> (Int, Text) {
  bar = time.floor_div(@ticks_per_bar()) + 1
  (bar, beats_text(time.floor_mod(@ticks_per_bar()) + ticks_per_beat))
}

pub fn Piece.place(self, time: Int) -> Text {
  (bar, beat) = @bar_and_beat(time)
  "bar {bar} beat {beat}"
}

// This is cut to two places and not rounded, so that a time never seems to be on the next beat.
pub fn beats_text(ticks: Int) -> Text { "{F64(ticks * 100 / ticks_per_beat) / 100.0}" }

pub fn Piece.seconds(self, ticks: Int) -> F64 { F64(ticks) * 60.0 / F64(@tempo * ticks_per_beat) }

expect beats_text(2 * ticks_per_beat) == "2" and beats_text(2 * ticks_per_beat - 1) == "1.99"
