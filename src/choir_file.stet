// Reads the ringers and their limits from the text that README.md describes.
import cli
import printf
import unicode
import ./choir { BellRange, Choir, Ringer, Side, SwapTime }
import ./lines { BadLine, Mistake }
import ./piece { Bell, bell_count }
import ./spelling

const max_name_length = 20

// Each kind of limit has one of these words, so one that has lost its colon can't pass for a name.
const limit_words: List<Text> = ["swap", "only", "range", "keeps"]

pub table Problem   | message: Str {
  bad_name          | "a name must have 1 to 20 characters, with a colon before any limits"
  not_a_name        | "a name can't have a comma, a #, or the word swap, only, range or keeps. Limits follow a colon, and comments begin with //"
  repeated_name     | "another ringer has this name"
  too_many          | "a choir can't have more than 120 ringers"
  bad_limit         | "expected 'swap TIME', 'left hand only', 'right hand only', 'range LOW to HIGH' or 'keeps BELL ...'"
  repeated_limit    | "this ringer already has a limit of this kind"
  bad_time          | "expected a time from 0s to 1h, such as 2s or 500ms"
  no_hands          | "a ringer can't be both 'left hand only' and 'right hand only'"
  bad_bell          | "expected a bell from C0 to B9, such as C5, F#5 or Bb4"
  downward_range    | "a range must run from low to high"
  kept_out_of_range | "this bell is outside its keeper's range"
  kept_twice        | "another ringer keeps this bell"
}

pub type ReadError = at(BadLine<Problem>) | no_ringers

pub fn ReadError.message(self) -> Text {
  match self {
    :at(bad) => bad.message(bad.problem.message)
    :no_ringers => "the choir has no ringers"
  }
}

type Reader { ringers: List<Ringer> = [], name_keys: Set<Text> = Set() }

// `swap` is the time for those who have none of their own.
pub fn read(text: Str, swap: SwapTime) -> Choir uses nothing {
  var reader = Reader {}

  // Any Unicode space parts a limit's words, and is trimmed. A piece allows only ASCII ones.
  lines.read_each(text, :unicode, line => reader.read_line(line)) catch bad {
    fail ReadError.at(bad)
  }

  if reader.ringers.is_empty() { fail ReadError.no_ringers }
  Choir { ringers: reader.ringers, swap }
}

fn Reader.read_line(edit self, line: Str) {
  (before, after) = line.cut(':')
  name = unicode.trim(before)
  key = spelling.key(name)
  if key.is_empty() { fail Mistake(line, Problem.bad_name) }
  if looks_like_limit_or_comment(name) { fail Mistake(name, Problem.not_a_name) }
  if unicode.grapheme_count(name) > max_name_length { fail Mistake(name, Problem.bad_name) }

  if not @name_keys.add(key) { fail Mistake(name, Problem.repeated_name) }
  if @ringers.size == bell_count { fail Mistake(name, Problem.too_many) }

  var ringer = Ringer { name: printf.replace_control_chars(name) }, kept_names = List<Text>()
  if after is some(limits) and not limits.is_empty() {
    for limit in limits.split(',') {
      read_limit(unicode.trim(limit), edit ringer, edit kept_names)
    }
  }

  // These wait for the whole line, since the range may come after them.
  for words in kept_names {
    bell = read_bell(words)
    if not ringer.has_in_range(bell) { fail Mistake(words, Problem.kept_out_of_range) }
    if @ringers.any(other => other.keeps.has(bell)) { fail Mistake(words, Problem.kept_twice) }
    ringer.keeps.push_unique(bell)
  }

  @ringers.push(ringer)
}

fn looks_like_limit_or_comment(name: Str) -> Bool {
  // An invisible character may be inside a limit's word, or all that parts it from the name.
  both_readings = "{spelling.key(name)} {unicode.name_key(name)}"
  words = unicode.split_where(both_readings, c => not unicode.is_letter(c))
  name.has(',') or name.has('#') or words.any(word => limit_words.has(word))
}

fn read_limit(limit: Str, edit ringer: Ringer, edit kept_names: List<Text>) {
  repeated = Mistake(limit, Problem.repeated_limit)
  words = unicode.words(limit)
  match words {
    ["swap", _, ..] => {
      if ringer.swap is not none { fail repeated }
      ringer.swap = read_time(words[1..].join(" "))
    }
    [word, "hand", "only"] if Side.from_name(word) is some(side) => {
      if ringer.only_hand == side { fail repeated }
      if ringer.only_hand is not none { fail Mistake(limit, Problem.no_hands) }
      ringer.only_hand = side
    }
    ["range", first, "to", last] => {
      if ringer.range is not none { fail repeated }
      (low, high) = (read_bell(first), read_bell(last))
      if low > high { fail Mistake(limit, Problem.downward_range) }
      ringer.range = BellRange { low, high }
    }
    ["keeps", _, ..] => {
      if not kept_names.is_empty() { fail repeated }
      for name in words[1..] { kept_names.push(name) }
    }
    else => fail Mistake(limit, Problem.bad_limit)
  }
}

fn read_bell(name: Str) -> Bell {
  piece.parse_bell(name) else fail Mistake(name, Problem.bad_bell)
}

data SwapOption { swap: SwapTime }

SwapOption is cli.Cli

// A time is read as the option is, so that the two accept just the same spellings.
fn read_time(text: Str) -> SwapTime {
  option = cli.parse<SwapOption>("handbells", ["--swap={text}"]) catch _ {
    fail Mistake(text, Problem.bad_time)
  }

  option.swap
}
