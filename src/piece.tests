import ./reading

type Small = Int where 0 <= it <= 3

test "merging voices keeps every stroke and every moment of sound" (drawn: List<[Small; 3]>) {
  written = drawn.map(n => Note { bell: n[0], start: n[1], end: n[1] + n[2] + 1 })
  merged = merge_voices(written)
  expect merged.map(note => note.start).is_sorted()
  for bell in 0..4 {
    for time in 0..8 {
      expect merged.any(note => note.bell == bell and note.start == time)
        == written.any(note => note.bell == bell and note.start == time)
      sounds = written.any(note => note.bell == bell and note.start <= time < note.end)
      expect merged.count(note => note.bell == bell and note.start <= time < note.end)
        == if sounds { 1 } else { 0 }
    }
  }
}

test "a printed bar and beat is never late, and less than a hundredth of a beat early" (
  time: i32,
  beats_per_bar: BeatsPerBar,
) {
  (bar, beat) = Piece.new("", 60, beats_per_bar, [], Map(), 0).bar_and_beat(time)
  printed = reading.time_of("{bar}", beat, beats_per_bar)
  expect printed * ticks_per_beat <= 100 * Int(time) < (printed + 1) * ticks_per_beat
}

expect parse_bell("C0") == 0 and parse_bell("B9") == 119 and parse_bell("Cb5") == parse_bell("B4")
expect parse_bell(each("Cb0", "B#9", "H5", "c5", "C", "C10", "C##5", " 5", "")) is none
