// Draws the score that scrolls below the table. It has a lane for each hand that may be used, so
// that ringers can see what's coming, and lanes for the notes that nobody rings.
import markup
import ./animation { Key, Timeline }
import ./choir { Choir, ringer_of, side_of }
import ./lettering { Label }
import ./palette { color_of }
import ./piece { Note, Piece, ticks_per_beat }
import ./plan { Hold, Plan }

const usual_beat_width = 56
const lane_height = 22.0
const ruler_height = 26.0
const legend_height = 36.0
const usual_label_width = 104.0
const label_x = 28.0
const label_size = 13.0

// How much of the score shows between the labels and the white line.
const past_width = 146.0

// A bell's name is drawn this wide for each of its characters, whatever font the viewer has, and
// keeps this far from both ends of its note.
const letter_width = 7
const name_margin = 3

// Every note that's at least this long shows its name.
const shortest_named = ticks_per_beat / 4

pub data Drawing { shapes: Html, height: F64 }

pub fn draw(made: Plan, timeline: Timeline, width: F64) -> Drawing {
  (tune, hands) = (made.piece, made.choir.usable_hands())
  missed = stack(made.uncovered().map(index => tune.notes[index]))
  bottom = top_of(hands.size + missed.size)
  beat_width = beat_width_of(tune)
  label_width = label_width_of(made.choir, hands)
  now_x = label_width + past_width

  var score = made.holds.map(hold => hold_shape(hold, beat_width, lane_of(hands, hold.hand)))
  for index, note in tune.notes {
    if made.hand_for(index) is some(hand) {
      lane = lane_of(hands, hand)
      score.push(note_shape(tune, note, beat_width, lane, color_of(note.bell), palette.note_ink))
    }
  }

  for row, notes in missed {
    for note in notes {
      score.push(
        note_shape(tune, note, beat_width, hands.size + row, palette.uncovered, palette.white)
      )
    }
  }

  pixels_per_second = beat_width / tune.seconds(ticks_per_beat)
  scroll = [timeline.start, timeline.end].map(time => Key {
    time,
    numbers: [now_x - time * pixels_per_second, 0.0],
  })

  // If the ringers' limits rule out every note, there's no count-in.
  first_lift = made.holds.map(hold => hold.lift.start).min() else 0
  shapes: Html = """
    <clipPath id="window"><rect x="{label_width}" width="{width - label_width - 20.0}" height="{bottom}"/></clipPath>
    <g clip-path="url(#window)">{stripes(hands, width)}
    <g transform="translate({now_x} 0)">{timeline.animate(:translate, scroll)}
    {ruler(tune, beat_width, first_lift, bottom)}{score}</g></g>
    {labels(made.choir, hands, missed.size, label_width)}
    <path d="M{now_x} {ruler_height - 6.0}V{bottom}" stroke="{palette.white}" stroke-width="2"/>
    <text x="{width / 2.0}" y="{bottom + 23.0}" font-size="12" fill="{palette.hint_text}">Ring as a note reaches the white line. A rising wedge lifts a bell, and a falling wedge puts it down.</text>

    """
  Drawing { shapes, height: bottom + legend_height }
}

// The score is spread out if its quick notes need that to fit their names, and no further, since
// ringers then see less of what's coming.
fn beat_width_of(tune: Piece) -> F64 {
  var width = usual_beat_width
  for note in tune.notes {
    length = note.end - note.start
    if length >= shortest_named {
      width = max(width, (room_for(tune.name(note.bell)) * ticks_per_beat).ceil_div(length))
    }
  }

  F64(width)
}

fn room_for(name: Str) -> Int { name.size * letter_width + 2 * name_margin }

fn x_of(ticks: Int, beat_width: F64) -> F64 {
  (F64(ticks) / F64(ticks_per_beat) * beat_width * 10.0).round() / 10.0
}

fn lane_of(hands: [Size], hand: Size) -> Size {
  hands.find(hand) else panic("a plan uses no hand that's ruled out")
}

fn top_of(lane: Int) -> F64 { ruler_height + F64(lane) * lane_height }

// Deals notes into rows in which none overlap.
fn stack(notes: [Note]) -> List<List<Note>> {
  var rows = List<List<Note>>()
  for note in notes {
    match rows.find_where(row => row[row.size - 1].end <= note.start) {
      some(free) => rows[free].push(note)
      none => rows.push([note])
    }
  }

  rows
}

fn stripes(hands: [Size], width: F64) -> List<Html> {
  hands.chunks_by(hand => ringer_of(hand)).map(own => {
    (top, color) = (top_of(lane_of(hands, own[0])), palette.shirt(ringer_of(own[0])))
    stripe: Html = """
      <rect y="{top}" width="{width}" height="{F64(own.size) * lane_height - 1.0}" fill="{color}" opacity="0.2"/>

      """
    stripe
  })
}

fn lane_name(team: Choir, hand: Size) -> Text {
  "{team.short_name_of(ringer_of(hand))} {side_of(hand).name}"
}

fn lane_label(team: Choir, words: Str) -> Label {
  Label(words, label_size, palette.white, lettering.spacing_for_ringers(team))
}

// Returns where the labels end and the score begins, which is further along if names need the room.
fn label_width_of(team: Choir, hands: [Size]) -> F64 {
  var width = usual_label_width
  for hand in hands {
    words_width = lane_label(team, lane_name(team, hand)).width()
    width = max(width, (label_x + words_width + 8.0).ceil())
  }

  width
}

fn labels(team: Choir, hands: [Size], missed_rows: Size, label_width: F64) -> List<Html> {
  List.filled_by(hands.size + min(missed_rows, 1), lane => {
    (words, color) = if hands.get(lane) is some(hand) {
      (lane_name(team, hand), palette.shirt(ringer_of(hand)))
    } else {
      ("uncovered", palette.uncovered)
    }

    label: Html = """
      <rect x="20" y="{top_of(lane)}" width="{label_width - 20.0}" height="{lane_height - 1.0}" fill="{color}"/>
      {lane_label(team, words).draw_from(label_x, top_of(lane) + 15.0)}

      """
    label
  })
}

// Draws a line for each beat from `start`, and numbers the bars.
fn ruler(tune: Piece, beat_width: F64, start: Int, bottom: F64) -> List<Html> {
  var marks = List<Html>()
  for bar in start.floor_div(tune.ticks_per_bar())..=tune.bar_count() {
    x = x_of(bar * tune.ticks_per_bar(), beat_width)
    var beats = ""
    if bar < tune.bar_count() {
      for beat in 1..tune.beats_per_bar {
        beats.add("M{x + F64(beat) * beat_width} {ruler_height}V{bottom}")
      }
    }

    name = if bar < 0 {
      "count in"
    } else if bar == tune.bar_count() {
      "end"
    } else {
      "bar {bar + 1}"
    }

    marks.push("""
      <path d="{beats}" stroke="#343852"/><path d="M{x} 6V{bottom}" stroke="#7d82a8"/>
      <text x="{x + 5.0}" y="18" text-anchor="start" font-size="13" fill="{palette.soft_text}">{name}</text>

      """)
  }

  marks
}

// A band shows the time that a bell is in the hand, and slopes while it's lifted and put down.
fn hold_shape(hold: Hold, beat_width: F64, lane: Int) -> Html {
  (top, bottom) = (top_of(lane) + 5.0, top_of(lane + 1) - 6.0)
  (start, up) = (x_of(hold.lift.start, beat_width), x_of(hold.lift.end, beat_width))
  (down, end) = (x_of(hold.put_down.start, beat_width), x_of(hold.put_down.end, beat_width))
  """
    <path d="M{start} {bottom}L{up} {top}H{down}L{end} {bottom}Z" fill="{color_of(hold.bell)}" opacity="0.33"/>

    """
}

fn note_shape(tune: Piece, note: Note, beat_width: F64, lane: Int, fill: Str, ink: Str) -> Html {
  (x, y) = (x_of(note.start, beat_width), top_of(lane))
  (width, name) = (x_of(note.end - note.start, beat_width), tune.name(note.bell))
  block: Html = """
    <rect x="{x}" y="{y + 2.0}" width="{width}" height="{lane_height - 5.0}" rx="4" fill="{fill}" stroke="{palette.note_ink}"/>

    """
  if width < F64(room_for(name)) { return block }

  """
    {block}<text x="{x + F64(name_margin)}" y="{y + 15.0}" textLength="{name.size * letter_width}" lengthAdjust="spacingAndGlyphs" text-anchor="start" font-size="11" font-weight="bold" fill="{ink}">{name}</text>

    """
}

test "uncovered notes that overlap get lanes of their own" {
  notes = [(0, 2), (1, 3), (2, 4)].map(((start, end)) => Note { bell: start, start, end })
  expect stack(notes) == [[notes[0], notes[2]], [notes[1]]]
}
