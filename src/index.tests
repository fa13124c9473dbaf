import ./model { Noted, Study }
import ./plan

test "a sighting finds every form of every bird that fits, and no other" (
  study: Study,
  random: Noted,
) {
  parsed = plan.parse(study.plan_text())
  codes = study.birds.map(bird => parsed.palette.parse_code(bird.written()))
  index = Index.new(parsed.confusions, codes)
  looks = study.birds.map(bird => study.looks(bird))
  for noted in study.sightings(random) {
    var expected = Set<Match>()
    for bird, own_looks in looks {
      for look in own_looks.filter(look => noted.fits(look)) {
        expected.add(Match { bird: u32(bird), form: parsed.palette.parse_code(look.written()) })
      }
    }

    found = index.find(sighting.parse(noted.written(), parsed.palette))
    expect Set.of(found) == expected
    expect found.map(each_match => each_match.bird).is_sorted()
  }
}

test "colors with high numbers are found in any slot" {
  parsed = plan.parse("bands 1 1\nstock {List.filled_by(255, i => "c{i + 1}").join(" ")}")
  index = Index.new(parsed.confusions, [0x01020304_05060708, 0xff80ff80_ff80ffff])
  text = each("c255,c128,c255,c128/c255,c128,c255,c255", "?,?,?,c128/*,c255,c255", "c255,*/?,?,?,?")
  expect Set.of(index.find(sighting.parse(text, parsed.palette)).map(found => found.bird)).keys()
    == [1]
}
