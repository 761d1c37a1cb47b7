// Draws the ringers, the table and the bells.
import markup
import ./animation { Effect, Key, Timeline }
import ./choir { Choir, Home, ringer_of, side_of }
import ./layout { Layout, Point, outward, table_top }
import ./lettering { Label }
import ./motion { Grip, Motion, Pose }
import ./palette { color_of }
import ./piece { Bell }
import ./plan { Plan }

// A bell, mouth up, around the middle of its casting.
const casting = "M-17-16Q-11-10-11 3Q-11 15 0 15Q11 15 11 3Q11-10 17-16Z"

// Words that belong to one ringer, or to one mat, keep clear of those of the next.
const room_for_names = layout.ringer_width - 16.0

pub fn draw(made: Plan, places: Layout, timeline: Timeline) -> Html {
  moving = Motion.new(made, places)
  var shapes = List.filled_by(made.choir.ringers.size, ringer => body(made.choir, places, ringer))
  shapes.push(table_and_mats(made, places))
  for hand, grips in moving.hands { shapes.push(arm(places, timeline, hand, grips)) }
  for bell, poses in moving.bells {
    shapes.push(moving_bell(made, places, timeline, bell, poses))
  }

  for hand, grips in moving.hands { shapes.push(glove(places, timeline, hand, grips)) }
  "{shapes}"
}

fn body(team: Choir, places: Layout, ringer: Size) -> Html {
  """
    <g transform="translate({places.ringer_x(ringer)} 0)">
    <path d="M-38 292L-35 205Q-34 184-12 182H12Q34 184 35 205L38 292Z" fill="{palette.shirt(ringer)}"/>
    <circle cy="148" r="28" fill="{palette.hair(ringer)}"/>
    <ellipse cy="158" rx="23" ry="24" fill="{palette.skin(ringer)}"/>
    <path d="M-8 153v3M8 153v3M-8 167Q0 174 8 167" fill="none" stroke="#33221c" stroke-width="2.5"/>
    {name_tag(team, ringer)}
    </g>

    """
}

// A number fits on a shirt. A name goes above the head, where no arm or bell passes in front of it.
fn name_tag(team: Choir, ringer: Size) -> Html {
  if team.ringers[ringer].name is some(name) {
    return Label(name, 16.0, palette.white).shrunk_to(room_for_names).draw(0.0, 115.0)
  }

  """
    <text y="250" font-size="30" font-weight="bold" fill="{palette.white}">{ringer + 1}</text>
    """
}

// Says who shares the mat on this ringer's right. Long names take a line each.
fn mat_label(team: Choir, ringer: Size, x: F64, y: F64) -> Html {
  (first, second) = ("{team.short_name_of(ringer)} and", "{team.short_name_of(ringer + 1)} share")
  (color, spacing) = ("#e9d5d9", lettering.spacing_for_ringers(team))
  whole = Label("{first} {second}", 12.0, color, spacing)
  if whole.width() <= room_for_names { return whole.draw(x, y) }

  upper = Label(first, 11.0, color, spacing).draw(x, y - 8.0)
  lower = Label(second, 11.0, color, spacing).draw(x, y + 6.0)
  "{upper}{lower}"
}

fn table_and_mats(made: Plan, places: Layout) -> Html {
  depth = places.table_bottom - table_top
  var shapes: List<Html> = [
    """
      <rect x="20" y="{table_top}" width="{places.width - 40.0}" height="{depth}" rx="8" fill="#6e1b30"/>
      <rect x="20" y="{places.table_bottom - 6.0}" width="{places.width - 40.0}" height="26" fill="#4a1120"/>

      """,
  ]
  for ringer in 0..made.choir.ringers.size {
    if made.bells_at(Home.between(ringer)).is_empty() { continue }
    x = places.ringer_x(ringer) + layout.ringer_width / 2.0
    shapes.push("""
      <rect x="{x - 44.0}" y="{table_top + 6.0}" width="88" height="{depth - 16.0}" rx="8" fill="#25506b"/>
      {mat_label(made.choir, ringer, x, places.table_bottom + 12.0)}

      """)
  }

  // An outline shows where a bell goes back to.
  for bell, _ in made.homes {
    spot = places.spot(bell)
    shapes.push("""
      <g transform="translate({spot.x} {spot.y})" opacity="0.45">
      <path d="{casting}" transform="rotate(180)" fill="none" stroke="{palette.white}" stroke-dasharray="2 3"/>
      <text y="7" font-size="10" fill="{palette.white}">{made.piece.name(bell)}</text></g>

      """)
  }

  "{shapes}"
}

fn arm(places: Layout, timeline: Timeline, hand: Size, grips: [Grip]) -> Html {
  keys = grips.map(grip => Key { time: grip.time, numbers: arm_curve(places, hand, grip.at) })
  at_rest = Effect.curve.value(arm_curve(places, hand, motion.resting_place(places, hand)))
  """
    <path d="{at_rest}" fill="none" stroke="{palette.sleeve(ringer_of(hand))}" stroke-width="15">{timeline.animate(:curve, keys)}</path>

    """
}

// The elbow hangs below the hand while the hand is up, and the arm straightens as it reaches down.
fn arm_curve(places: Layout, hand: Size, wrist: Point) -> List<F64> {
  shoulder = places.beside(hand, 28.0, 200.0)
  elbow_x = (shoulder.x + wrist.x) / 2.0 + 20.0 * outward(hand)
  [shoulder.x, shoulder.y, elbow_x, 272.0, wrist.x, wrist.y]
}

fn glove(places: Layout, timeline: Timeline, hand: Size, grips: [Grip]) -> Html {
  keys = grips.map(grip => Key { time: grip.time, numbers: [grip.at.x, grip.at.y] })
  rest = motion.resting_place(places, hand)
  letter = side_of(hand).letter
  """
    <g class="hand" transform="translate({rest.x} {rest.y})">{timeline.animate(:translate, keys)}
    <circle r="9" fill="{palette.white}"/><text y="4" font-size="10" fill="#556">{letter}</text></g>

    """
}

fn moving_bell(made: Plan, places: Layout, timeline: Timeline, bell: Bell, poses: [Pose]) -> Html {
  path = poses.map(pose => Key { time: pose.time, numbers: [pose.at.x, pose.at.y] })
  turns = poses.map(pose => Key { time: pose.time, numbers: [pose.angle] })
  spot = places.spot(bell)
  """
    <g class="bell" transform="translate({spot.x} {spot.y})">{timeline.animate(:translate, path)}
    {glow(made, timeline, bell)}
    <g transform="rotate(180)">{timeline.animate(:rotate, turns)}
    <rect x="-4" y="14" width="8" height="27" rx="4" fill="#17121a" stroke="#888"/>
    <path d="{casting}" fill="{palette.brass}" stroke="#8a6516"/>
    <path d="M-16-16H16" stroke="{color_of(bell)}" stroke-width="5"/></g>
    <text y="4" font-size="10.5" font-weight="bold" fill="#2b1d05">{made.piece.name(bell)}</text></g>

    """
}

// A ring of light spreads from a bell for as long as it sounds.
fn glow(made: Plan, timeline: Timeline, bell: Bell) -> Html {
  var brightness = List<Key>(), size = List<Key>()
  for index, note in made.piece.notes {
    if note.bell != bell or made.hand_for(index) is none { continue }
    (start, end) = (made.piece.seconds(note.start), made.piece.seconds(note.end))
    for (time, opacity) in [(start, 0.0), (start, 0.9), (end, 0.3), (end, 0.0)] {
      brightness.push(Key { time, numbers: [opacity] })
    }

    size.push(Key { time: start, numbers: [26.0] })
    size.push(Key { time: end, numbers: [44.0] })
  }

  """
    <circle r="26" opacity="0" fill="{color_of(bell)}" fill-opacity="0.5" stroke="{color_of(bell)}" stroke-width="3">
    {timeline.animate(:opacity, brightness)}{timeline.animate(:radius, size)}</circle>
    """
}
