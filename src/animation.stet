// SVG's own animation elements, which play in a browser with no script.
import markup

// The stretch of time that the picture repeats, in seconds from the start of bar 1.
pub data Timeline { start: F64, end: F64 } where start < end

// The numbers that an effect has at one time. Between two keys, they change steadily.
pub data Key { time: F64, numbers: List<F64> }

pub table Effect | element: Str {
  translate      | "animateTransform attributeName='transform' type='translate'"
  rotate         | "animateTransform attributeName='transform' type='rotate'"
  opacity        | "animate attributeName='opacity'"
  radius         | "animate attributeName='r'"
  curve          | "animate attributeName='d'"
}

// Animates the element that this is put in. The first and last keys last to the timeline's ends.
pub fn Timeline.animate(self, effect: Effect, keys: [Key]) -> Html {
  // A browser ignores the whole animation if its times are out of order.
  require keys.all(key => @start <= key.time <= @end)
  require every at in 1..keys.size { keys[at - 1].time <= keys[at].time }

  first = keys.first() else return ""
  last = keys[keys.size - 1]
  length = @end - @start
  var times = "0", values = effect.value(first.numbers)
  for key in keys {
    times.add(";{((key.time - @start) / length).to_fixed(8)}")
    values.add(";{effect.value(key.numbers)}")
  }

  // Html accepts no data in these attributes. Only numbers and the table above go in.
  markup.any_html(
    "<{effect.element} dur='{length.to_fixed(6)}s' repeatCount='indefinite' keyTimes='{times};1' "
      + "values='{values};{effect.value(last.numbers)}'/>"
  )
}

// A curve's numbers are three points: its start, its control point and its end.
pub fn Effect.value(self, numbers: [F64]) -> Text {
  words = numbers.map(number => "{(number * 100.0).round() / 100.0}")
  if self is :curve { "M{words[..2].join(" ")}Q{words[2..].join(" ")}" } else { words.join(" ") }
}

test "keys are placed on the timeline, and the outer ones reach its ends" {
  keys = [Key { time: 0.0, numbers: [5.0] }, Key { time: 1.0, numbers: [1.0 / 3.0] }]
  expect Timeline { start: -1.0, end: 3.0 }.animate(:radius, keys).text()
    == "<animate attributeName='r' dur='4.000000s' repeatCount='indefinite' "
      + "keyTimes='0;0.25000000;0.50000000;1' values='5;5;0.33;0.33'/>"
}
