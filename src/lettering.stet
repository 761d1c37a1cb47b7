// Fits other people's words into the picture. Their width in the viewer's font can only be guessed,
// so they're drawn at just the width that was guessed, and a wrong guess only makes their letters
// narrower or wider.
import markup
import unicode

// About how much room a line of words takes, as shares of its font's size.
pub data Extent { width: F64, height: F64 }

pub fn measure(words: Str) -> Extent {
  var width = 0.0, height = 1.0
  for letter in unicode.graphemes(words.words().list().join(" ")) {
    (width, height) = (width + width_of(letter), max(height, height_of(letter)))
  }

  Extent { width, height }
}

// Draws a line of words with its middle at `x`.
pub fn draw(words: Str, x: F64, y: F64, size: F64, color: Str) -> Html {
  width = measure(words).width * size
  """
    <text x="{x.to_fixed(1)}" y="{y}" font-size="{size.to_fixed(1)}" textLength="{width.to_fixed(1)}" lengthAdjust="spacingAndGlyphs" fill="{color}">{words}</text>
    """
}

fn width_of(letter: Str) -> F64 {
  if "MWmw".contains(letter) or unicode.display_width(letter) > 1 { return 1.0 }
  if " Ifijlrt.,:;!'()-".contains(letter) { return 0.32 }
  if unicode.lower(letter) != letter { 0.72 } else { 0.52 }
}

// Accents stack, and each is a character of its own.
fn height_of(letter: Str) -> F64 { 0.75 + 0.25 * F64(letter.char_count()) }
