// The animated practice guide, as an SVG file.
import markup
import ./animation { Timeline }
import ./lanes
import ./layout { Layout }
import ./plan { Plan }
import ./stage
import ./summary

// The seconds of stillness before the first lift and after the last bell is down.
const pause = 1.0

pub fn svg(made: Plan) -> Text uses markup.any_html {
  places = Layout.new(made)
  timeline = timeline_of(made)
  score = lanes.draw(made, timeline, places.width)
  score_top = places.table_bottom + 34.0
  (width, height) = (places.width, score_top + score.height)

  // A long title is set smaller. A letter is a little over half as wide as its font's size.
  title_size = min(30.0, 1.7 * width / F64(made.piece.title.char_count() + 1))
  picture: Html = """
    <svg xmlns="http://www.w3.org/2000/svg" viewBox="0 0 {width} {height}" style="background:#191b2b"
      font-family="Helvetica, Arial, sans-serif" text-anchor="middle" stroke-linecap="round">
    <title>{made.piece.title}</title>
    <rect width="{width}" height="{height}" fill="#191b2b"/>
    <text x="{width / 2.0}" y="48" font-size="{title_size}" font-family="Georgia, serif" fill="#f0c75a">{made.piece.title}</text>
    <text x="{width / 2.0}" y="74" font-size="15" fill="#c5c8de">{summary.setting(made)}. {summary.coverage(made)}.</text>
    <text x="{width / 2.0}" y="95" font-size="12" fill="#8d91b0">Follow your number as you would in a mirror.</text>
    {stage.draw(made, places, timeline)}
    <g transform="translate(0 {score_top})">{score.shapes}</g>
    </svg>

    """
  picture.xml()
}

fn timeline_of(made: Plan) -> Timeline {
  var start = 0, end = copy made.piece.end
  for hold in made.holds {
    (start, end) = (min(start, hold.lift.start), max(end, hold.put_down.end))
  }

  Timeline { start: made.piece.seconds(start) - pause, end: made.piece.seconds(end) + pause }
}
