import ./lines { Invalid }
import ./model { Hue, Notes }

fn hues() -> Palette {
  var names = Palette.new()
  for hue in Hue.all { _ = names.add(hue.name) }
  names
}

fn legs_up_to(bands: Int) -> List<List<Hue>> {
  var legs: List<List<Hue>> = [[]]
  if bands > 0 {
    legs += legs_up_to(bands - 1).flat_map(above => Hue.all.map(hue => above + [hue]))
  }

  legs
}

test "a pattern fits just the legs that the notes describe, and they're in its range" (
  notes: Notes,
) {
  pattern = parse_leg(model.notes_text(notes), hues())
  for leg in legs_up_to(4) {
    packed = code.pack_leg(leg.map(hue => u8(Int(hue) + 1)))
    expect pattern.fits(packed) == model.describes(notes, leg)
    if pattern.fits(packed) { expect pattern.low <= packed <= pattern.high }
  }
}

test "the bands that were read from the top narrow the search" {
  legs: List<Leg> = [0, 0x01000000, 0x01020000, 0x01020300, 0x01ff0000, 0x02000000]
  expect parse_leg("a,b", hues()).narrow(legs, leg => leg) == legs[2..3]
  expect parse_leg("a,*", hues()).narrow(legs, leg => leg) == legs[1..5]
}

test "a long run of stars doesn't multiply the shapes" {
  expect parse_leg("*,".repeat(1000) + "a,*", hues()).shapes.size == 10
}

test "a malformed sighting is refused" {
  text = each("a", "*", "a/", "a/x", "a,,b/a", "a,?,*,?,?,b/a", "a/none,*", "a?/b")
  expect parse(text, hues()) fails Invalid { .. }
}
