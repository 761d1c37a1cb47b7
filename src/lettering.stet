// Measures and draws the words in the picture that vary from one plan to the next.
import markup
import unicode
import ./choir { Choir }

// The width of words in the viewer's font can only be guessed. `fitted` words are drawn at just the
// width that was guessed, so they keep to their place, and a wrong guess only makes their letters
// narrower or wider. `natural` words are left as the font has them, which looks better, and suits
// the program's own words where they have room to spare.
pub type Spacing = fitted | natural

// A name may be long and in any script. A number is at most three digits, which always have room.
pub fn spacing_for_ringers(team: Choir) -> Spacing {
  if team.has_names() { :fitted } else { :natural }
}

// About how much room a line of words takes, as shares of its font's size.
data Extent { width: F64, height: F64 }

// One line of words, as it will be drawn.
pub type Label { words: Text, size: F64, color: Text, spacing: Spacing, extent: Extent }

pub fn Label.new(words: Str, size: F64, color: Str, spacing: Spacing = :fitted) -> Label {
  Label { words, size, color, spacing, extent: measure(words) }
}

pub fn Label.width(self) -> F64 { @extent.width * @size }

// Sets fitted words smaller if they need more room than this.
pub fn Label.shrunk_to(take self, width: F64, height: F64 = F64.infinity()) -> Label {
  if @spacing is :natural { return self }
  largest = min(width / max(@extent.width, 1.0), height / @extent.height)
  Label { ..self, size: min(@size, largest) }
}

// Draws the words with their middle at `x`.
pub fn Label.draw(self, x: F64, y: F64) -> Html {
  match @spacing {
    :fitted => @fitted_text(x.to_fixed(1), y, @size.to_fixed(1), font: none)
    :natural => """
      <text x="{x}" y="{y}" font-size="{@size}" fill="{@color}">{@words}</text>
      """
  }
}

// Draws the words with their start at `x`.
pub fn Label.draw_from(self, x: F64, y: F64) -> Html {
  match @spacing {
    :fitted => @draw(x + @width() / 2.0, y)
    :natural => """
      <text x="{x}" y="{y}" text-anchor="start" font-size="{@size}" fill="{@color}">{@words}</text>
      """
  }
}

// A title has a font of its own. Its size isn't rounded, since a very long one is set very small.
pub fn Label.draw_as_title(self, x: F64, y: F64) -> Html {
  @fitted_text("{x}", y, "{@size}", font: "Georgia, serif")
}

fn Label.fitted_text(self, x: Str, y: F64, size: Str, font: Str?) -> Html {
  """
    <text x="{x}" y="{y}" font-size="{size}" textLength="{@width().to_fixed(1)}" lengthAdjust="spacingAndGlyphs" font-family="{font}" fill="{@color}">{@words}</text>
    """
}

fn measure(words: Str) -> Extent {
  var width = 0.0, height = 1.0
  for letter in unicode.graphemes(words.words().list().join(" ")) {
    (width, height) = (width + width_of(letter), max(height, height_of(letter)))
  }

  Extent { width, height }
}

fn width_of(letter: Str) -> F64 {
  if "MWmw".contains(letter) or unicode.display_width(letter) > 1 { return 1.0 }
  if " Ifijlrt.,:;!'()-".contains(letter) { return 0.32 }
  if unicode.lower(letter) != letter { 0.72 } else { 0.52 }
}

// Accents stack, and each is a character of its own.
fn height_of(letter: Str) -> F64 { 0.75 + 0.25 * F64(letter.char_count()) }
