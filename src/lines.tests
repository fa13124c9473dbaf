fn lines_of(file: [u8]) -> List<Text> {
  var found = List<Text>()
  each_numbered_line(file, (_, words) => found.push(words.join("|")))
  found
}

expect lines_of("a  b\n\n# note\n\tc # note\n#12 d") == ["a|b", "c", "#12|d"]
expect lines_of("\u{feff}a b\r\nc\r\n") == ["a|b", "c"]

test "a line that could hide others, or isn't text, is refused" {
  expect lines_of("a\n# note\rb c\r") fails Invalid {
    message: "line 2: the line has a control character",
  }

  expect lines_of([0xff, 0xfe]) fails Invalid { message: "line 1: the line isn't UTF-8" }
}
