fn Labels.list(self) -> List<Bird> {
  var birds = List<Bird>()
  @each((bird, _) => birds.push(bird))
  birds
}

test "a label of any size reads back, and so does the one after it" {
  name = "n".repeat(each(1, 15, 16, 17, 18, 49, 50, 249, 250, 251, 1000))
  var birds = Labels.new(0)
  added = [birds.add(name, "R/G", 7), birds.add("A17", "R,O/G,B", 8)]
  expect birds.list() == added and added.map(bird => birds.code_of(bird)) == [7, 8]
  expect birds.name_of(added[0]) == name.bytes and birds.text_of(added[0]) == "{name}  R/G".bytes
  expect birds.text_of(added[1]) == "A17  R,O/G,B".bytes
}
