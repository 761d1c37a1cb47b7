import ./helpers { Sample }
import ./search

test "each bell starts and ends at its own spot, and goes only where a hand takes it" (
  sample: Sample,
) {
  made = search.best_plan(sample.piece(), sample.choir(), work_per_note: 20)
  places = Layout.new(made)
  moving = Motion.new(made, places)
  for bell, poses in moving.bells {
    spot = places.spot(bell)
    expect made.homes.count((other, _) => places.spot(other) == spot) == 1
    expect poses.first()?.at == spot and poses.last()?.at == spot
    for at in 1..poses.size {
      (from, to) = (poses[at - 1], poses[at])
      if from.time == to.time or (from.at, from.angle) == (to.at, to.angle) { continue }
      expect moving.hands.any(grips => grips.has(from.grip()) and grips.has(to.grip()))
    }
  }

  for index, note in made.piece.notes {
    hand = made.hand_for(index) else continue
    poses = moving.bells.get(note.bell) else panic("a bell that's rung moves")
    start = made.piece.seconds(note.start)
    expect poses.any(pose => {
      pose.time == start and pose.angle == 0.0 and moving.hands[hand].has(pose.grip())
    })
  }
}
