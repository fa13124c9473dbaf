import ./plain_register { write_code }

pub fn palette_of(names: [Str]) -> Palette {
  var palette = Palette.new()
  for name in names { _ = palette.add(name) }
  palette
}

expect palette_of(["R", "b", "B"]).parse_code("B,R/b") == 0x03010000_02000000

test "a code is written as it was read" {
  palette = palette_of(["R", "grün"])
  text = each("R,grün/grün,R", "none/R", "R,R,R,grün/none", "none/none")
  var written = ""
  write_code(palette, palette.parse_code(text), edit written)
  expect written == text
}

test "a malformed code is refused" {
  text = each("R", "R/", "/R", "R/R/R", "R,/R", "R,none/R", "r/R", "R,?/R", "R/*", "R,R,R,R,R/R")
  expect palette_of(["R"]).parse_code(text) fails Invalid { .. }
}

test "a color name that couldn't be read back is refused" {
  expect palette_of(["R", each("R", "none", "a,b", "a/b", "?", "*")]) fails Invalid { .. }
}

test "there's room for 255 colors" {
  var palette = Palette.new()
  for n in 1..=255 { expect palette.add("c{n}") == n }
  expect palette.name(255) == "c255"
  expect palette.add("more") fails Invalid { message: "there can be at most 255 colors" }
}
