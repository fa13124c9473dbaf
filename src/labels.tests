import ./plan

test "a label of any size reads back, and so does the one after it" {
  name = "n".repeat(each(1, 15, 16, 17, 18, 49, 50, 249, 250, 251, 1000))
  file = "{name} R/G{each("\n", "\r\n\n# A comment.\n")}A17 R,G/G,R"
  palette = plan.parse("stock R G\nbands 1 1").palette
  (birds, wearers) = read(file, palette, each(0, 5000))
  [first, second] = wearers.flatten().map(wearer => wearer.bird) else panic("there are two")
  (first_code, second_code) = (u64(0x01000000_02000000), u64(0x01020000_02010000))
  expect wearers.flatten() == [wearer_of(first, first_code), wearer_of(second, second_code)]
  expect (birds.code_of(first), birds.code_of(second)) == (first_code, second_code)
  expect birds.name_of(first) == name.bytes and birds.text_of(first) == "{name}  R/G".bytes
  expect birds.text_of(second) == "A17  R,G/G,R".bytes
}
