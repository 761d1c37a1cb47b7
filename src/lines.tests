type Problem = unwanted

fn lines_in(text: Str, spaces: Spaces) -> List<Text> {
  var found = List<Text>()
  read_each(text, spaces, line => {
    if line == "no" { fail Mistake(line, Problem.unwanted) }
    found.push(line)
  })

  found
}

test lines_in {
  "\u{feff}a // b\r\n\r\n\t// c\n d ", :ascii   => ["a", "d"]
  "\u{200b}\n /\u{200b}/ a", :ascii             => []
  "\u{a0}\n\u{a0}a\n\u{a0}/\u{200b}/", :unicode => ["a"]
  "\u{a0}\n\u{a0}a", :ascii                     => ["\u{a0}", "\u{a0}a"]
}

test "a mistake has its line's number, which counts the lines that were skipped" {
  expect lines_in("a\n\n// b\nno\nno", each(Spaces.all)) fails BadLine { line: 4, words: "no", .. }
}
