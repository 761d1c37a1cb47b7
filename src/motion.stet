// How each bell and each hand moves, as poses at points in time.
import ./layout { Layout, Point, outward }
import ./piece { Bell }
import ./plan { Plan, Span }

const handle_length = 30.0

// The part of a lift that's spent reaching for the bell.
const reach_share = 0.3

// How long a stroke takes at most, and how long an empty hand takes to withdraw, in seconds.
const stroke_time = 0.07
const withdraw_time = 0.4

// The middle of a bell, and how far it's turned clockwise from mouth up, in degrees.
pub data Pose { time: F64, at: Point, angle: F64 }

pub data Grip { time: F64, at: Point }

pub data Motion { bells: Map<Bell, List<Pose>>, hands: List<List<Grip>> }

pub fn Motion.new(made: Plan, places: Layout) -> Motion {
  var notes_in = List.filled(made.holds.size, List<Span>())
  for index, note in made.piece.notes {
    if made.rung_in[index] is some(hold) {
      notes_in[hold].push(Span { start: note.start, end: note.end })
    }
  }

  var bells = Map<Bell, List<Pose>>(), hands = List.filled(made.choir.hands(), List<Grip>())
  for index, hold in made.holds {
    poses = trip(made, places, index, notes_in[index])
    edit grips = hands[hold.hand]
    (start, rest) = (made.piece.seconds(hold.lift.start), resting_place(places, hold.hand))

    // A hand with no time to withdraw waits where it left the last bell.
    var from = rest
    if grips.last() is some(last) {
      if last.time + withdraw_time <= start {
        grips.push(Grip { time: last.time + withdraw_time, at: rest })
      } else {
        from = last.at
      }
    }

    grips.push(Grip { time: start, at: from })
    grips.append(poses.map(pose => pose.grip()))

    // Left and right hands turn a bell over in opposite ways. So it keeps its last angle until it's
    // grasped, or it would spin on the table.
    edit so_far = bells.get_or_insert(hold.bell, [])
    if so_far.last() is some(last) { so_far.push(Pose { ..last, time: poses[0].time }) }
    so_far.append(poses)
  }

  for hand in 0..hands.size {
    if hands[hand].last() is some(last) {
      hands[hand].push(Grip { time: last.time + withdraw_time, at: resting_place(places, hand) })
    }
  }

  Motion { bells, hands }
}

pub fn resting_place(places: Layout, hand: Size) -> Point {
  places.beside(hand, 52.0, layout.table_top + 2.0)
}

// Returns a bell's poses from the moment that it leaves the table until it's back.
fn trip(made: Plan, places: Layout, index: Size, notes: [Span]) -> List<Pose> {
  (tune, hold) = (made.piece, made.holds[index])
  side = outward(hold.hand)
  lying = Pose { time: 0.0, at: places.spot(hold.bell), angle: 180.0 * side }
  ready = Pose { time: 0.0, at: places.beside(hold.hand, 60.0, 200.0), angle: 0.0 }
  struck = Pose { time: 0.0, at: places.beside(hold.hand, 88.0, 160.0), angle: 28.0 * side }

  raised_at = tune.seconds(hold.lift.end)
  grasped_at = mix(tune.seconds(hold.lift.start), raised_at, reach_share)
  var poses = swing(Pose { ..lying, time: grasped_at }, Pose { ..ready, time: raised_at })
  for note in notes {
    (start, end) = (tune.seconds(note.start), tune.seconds(note.end))
    poses.push(Pose { ..ready, time: start })
    poses.push(Pose { ..struck, time: start + min(stroke_time, (end - start) / 4.0) })
    poses.push(Pose { ..ready, time: end })
  }

  poses + swing(
    Pose { ..ready, time: tune.seconds(hold.put_down.start) },
    Pose { ..lying, time: tune.seconds(hold.put_down.end) },
  )
}

// A handle moves in an arc as its bell turns over, so the hand needs poses along the way.
fn swing(from: Pose, to: Pose) -> List<Pose> {
  [0.0, 0.25, 0.5, 0.75, 1.0].map(share => Pose {
    time: mix(from.time, to.time, share),
    at: Point { x: mix(from.at.x, to.at.x, share), y: mix(from.at.y, to.at.y, share) },
    angle: mix(from.angle, to.angle, share),
  })
}

// The ends are exact, so that rounding can't put a pose after the one that follows it.
fn mix(from: F64, to: F64, share: F64) -> F64 {
  if share == 1.0 { to } else { from + (to - from) * share }
}

fn Pose.grip(self) -> Grip {
  turn = @angle.to_radians()
  at = Point { x: @at.x - handle_length * turn.sin(), y: @at.y + handle_length * turn.cos() }
  Grip { time: @time, at }
}
