import ./choir { Choir }
import ./helpers { Few, Stroke, choir_of, piece_of }
import ./notation
import ./search

test "any plan can be drawn, with each hand and each bell that's rung" (
  strokes: List<Stroke>,
  ringers: Few,
  swap: Few,
) {
  made = search.best_plan(piece_of(strokes), choir_of(ringers, swap), work_per_note: 20)
  picture = svg(made)
  expect picture.count(`class="bell"`) == made.homes.size
  expect picture.count(`class="hand"`) == made.choir.hands()
}

test "the extremes of tempo and swap time can be drawn" {
  tune = notation.read("tempo: {each(1, 10_000)}\na: C0:1/10080 D5:1/10080 B9:1000 C0")
  team = Choir.numbered(each(1, 120), each(0s, 1us, 1h))
  expect svg(search.best_plan(tune, team, work_per_note: 20)).ends_with("</svg>\n")
}

test "a title can't add markup" {
  tune = notation.read("title: <script>&\ntempo: 60\na: C5")
  picture = svg(search.best_plan(tune, Choir.numbered(1, 1s)))
  expect picture.contains("&lt;script&gt;&amp;") and not picture.contains("<script")
}

test "uncovered notes are shown in the score" {
  tune = notation.read("tempo: 60\na: C5+D5\nb: F#5")
  short = svg(search.best_plan(tune, Choir.numbered(1, 1s)))
  expect short.contains(">uncovered<") and short.count(">F#5<") == 1
  expect not svg(search.best_plan(tune, Choir.numbered(2, 1s))).contains("uncovered")
}

type Sixtieths = Int where 1 <= it <= 60

test "a note of a quarter beat or more shows its name, covered or not" (
  length: Sixtieths,
  has_sharp: Bool,
) {
  name = if has_sharp { "G#6" } else { "G6" }
  tune = notation.read("tempo: 60\na: C5+D5\nb: {name}:{length}/60")
  picture = svg(search.best_plan(tune, Choir.numbered(each(1, 2), 1s), work_per_note: 20))
  (_, some(score)) = picture.cut_text("<clipPath") else panic("there's a score")
  expect length < 15 or score.contains(">{name}<")
}
