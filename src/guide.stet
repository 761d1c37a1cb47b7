// The animated practice guide, as an SVG file.
import markup
import ./animation { Timeline }
import ./lanes
import ./layout { Layout }
import ./lettering { Label, Spacing }
import ./palette
import ./plan { Plan }
import ./stage
import ./summary

// The seconds of stillness before the first lift and after the last bell is down.
const pause = 1.0

const usual_title_size = 30.0
const title_margin = 20.0
const title_baseline = 48.0

pub fn svg(made: Plan) -> Text uses markup.any_html {
  places = Layout.new(made)
  timeline = timeline_of(made)
  score = lanes.draw(made, timeline, places.width)
  score_top = places.table_bottom + 34.0
  (width, height) = (places.width, score_top + score.height)
  mark = if made.choir.has_names() { "name" } else { "number" }

  // Html accepts no text in a style, so palette.background is written out there.
  picture: Html = """
    <svg xmlns="http://www.w3.org/2000/svg" viewBox="0 0 {width} {height}" style="background:#191b2b"
      font-family="Helvetica, Arial, sans-serif" text-anchor="middle" stroke-linecap="round">
    <title>{made.piece.title}</title>
    <rect width="{width}" height="{height}" fill="{palette.background}"/>
    {heading(made.piece.title, width)}
    {subheading(made, width)}
    <text x="{width / 2.0}" y="95" font-size="12" fill="{palette.hint_text}">Follow your {mark} as you would in a mirror.</text>
    {stage.draw(made, places, timeline)}
    <g transform="translate(0 {score_top})">{score.shapes}</g>
    </svg>

    """
  picture.xml()
}

// A long title is set smaller.
fn heading(title: Str, picture_width: F64) -> Html {
  Label(title, usual_title_size, palette.brass)
    .shrunk_to(picture_width - 2.0 * title_margin, height: title_baseline)
    .draw_as_title(picture_width / 2.0, title_baseline)
}

// A second tempo can make this line too long for a narrow picture, and then it's set smaller.
fn subheading(made: Plan, picture_width: F64) -> Html {
  spacing: Spacing = if made.piece.tempo == made.piece.written_tempo { :natural } else { :fitted }
  Label("{summary.setting(made)}. {summary.coverage(made)}.", 15.0, palette.soft_text, spacing)
    .shrunk_to(picture_width - 2.0 * title_margin)
    .draw(picture_width / 2.0, 74.0)
}

fn timeline_of(made: Plan) -> Timeline {
  var start = 0, end = copy made.piece.end
  for hold in made.holds {
    (start, end) = (min(start, hold.lift.start), max(end, hold.put_down.end))
  }

  Timeline { start: made.piece.seconds(start) - pause, end: made.piece.seconds(end) + pause }
}
