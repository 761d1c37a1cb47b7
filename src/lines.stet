// What a piece and a choir's file have in common: blank lines, comments and the form of a mistake.
import unicode
import ./spelling

// Which characters a file counts as spaces at the ends of a line. So a line with only a no-break
// space is blank under `unicode`, but is read under `ascii`.
pub type Spaces = ascii | unicode

fn Spaces.trim(self, text: Str) -> Str {
  match self {
    :ascii => text.trim()
    :unicode => unicode.trim(text)
  }
}

// What's wrong with some of a line's words. Each kind of file has its own problems.
pub data Mistake<Problem> { words: Text, problem: Problem }

pub fn Mistake.new(words: Str, take problem: Problem) -> Mistake<Problem> {
  Mistake { words, problem }
}

pub data BadLine<Problem> { line: Int, words: Text, problem: Problem }

pub fn BadLine.message(self, explanation: Str) -> Text {
  "line {@line}, at '{@words}': {explanation}"
}

// Passes on each line that has something to read, without its comment or the spaces at its ends.
// Fails with a BadLine at the first mistake.
pub fn read_each<Problem: Owned>(
  text: Str,
  spaces: Spaces,
  read_line: fn(Str) fails Mistake<Problem>,
) {
  for index, line in text.trim_prefix("\u{feff}").lines() {
    content = spaces.trim(line.cut_text("//").0)
    if looks_empty(content, spaces) { continue }
    read_line(content) catch mistake {
      Mistake { words, problem } = take mistake
      fail BadLine { line: index + 1, words, problem }
    }
  }
}

// A line that's still a comment here has an invisible character between its slashes.
fn looks_empty(content: Str, spaces: Spaces) -> Bool {
  visible = spelling.visible(content)
  seen = spaces.trim(visible)
  seen.is_empty() or seen.starts_with("//")
}
