import ./palette { palette_of }

const padding = "\n# This leaves room to read ahead."

fn read_by(names: [Str], written: Str) -> Code? {
  Speller.new(palette_of(names), ["?"]).read_last_word(written + padding, 0).map(found => found.0)
}

test "codes are read whether the names are letters or words" {
  (a, b) = each(("R", "G"), ("R", "red"), ("12345678", "123456789"), ("grün", "123456789012345"))
  expect read_by([a, b], "{a},{b},{b},{a}/{b}") == 0x01020201_02000000
  expect read_by([a, b], "none/{a},?\r") == 0x00000000_01ff0000
}

test "a speller doesn't read a malformed code, or one with more after it" {
  names = each(["R", "G"], ["R", "Gr"])
  written =
    each("R", "R/", "/R", "R,/R", "R/R/R", "RR/R", "R,none/R", "R,R,R,R,R/R", "R/R ", "R/R\r\r")
  expect read_by(names.map(name => name[..]), written) is none
}

test "a color isn't mistaken for the wildcard that has its number" {
  names = List.filled_by(255, i => "c{i + 1}")
  expect read_by(names.map(name => name[..]), "c254/?") == 0xfe000000_ff000000
  expect read_by(names.map(name => name[..]), "c255/?") is none
}
