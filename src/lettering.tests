test "fitted words are drawn at their guessed width, and natural ones at their own" {
  expect Label("WM", 10.0, "red").draw_from(5.0, 1.0).text()
    == `<text x="15.0" y="1" font-size="10.0" textLength="20.0" lengthAdjust="spacingAndGlyphs" `
      + `fill="red">WM</text>`
  expect Label("WM", 10.0, "red", :natural).draw_from(5.0, 1.0).text()
    == `<text x="5" y="1" text-anchor="start" font-size="10" fill="red">WM</text>`
}

test "only fitted words shrink, and only as far as they have to" {
  expect Label("WM", 10.0, "red").shrunk_to(each(20.0, 99.0)).size == 10.0
  expect Label("WM", 10.0, "red").shrunk_to(8.0).size == 4.0
  expect Label("WM", 10.0, "red").shrunk_to(8.0, height: 3.0).size == 3.0
  expect Label("WM", 10.0, "red", :natural).shrunk_to(8.0).size == 10.0
}
