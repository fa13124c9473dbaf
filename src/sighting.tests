import ./lines { Invalid }
import ./model { Hue, Notes }
import ./palette { palette_of }

fn model_palette() -> Palette { palette_of(Hue.all.map(hue => hue.name)) }

fn legs_up_to(bands: Int) -> List<List<Hue>> {
  var legs: List<List<Hue>> = [[]]
  if bands > 0 {
    legs += legs_up_to(bands - 1).flat_map(above => Hue.all.map(hue => above + [hue]))
  }

  legs
}

test "the patterns fit just the legs that the notes describe" (notes: Notes) {
  patterns = parse("{model.notes_text(notes)}/{model.notes_text(notes)}", model_palette())
  fitting = legs_up_to(4).first_where(leg => model.describes(notes, leg)) else panic("one does")
  for leg in legs_up_to(4) {
    form = code.join(packed(leg), packed(fitting))
    expect patterns.any(seen => seen.fits(form)) == model.describes(notes, leg)
    expect patterns.any(seen => seen.fits(code.with_legs_swapped(form)))
      == model.describes(notes, leg)
  }
}

fn packed(leg: [Hue]) -> code.Leg { code.pack_leg(leg.map(hue => u8(Int(hue) + 1))) }

test "a long run of stars doesn't multiply the patterns" {
  expect parse("{"*,".repeat(1000)}a,*/*", model_palette()).size == 4
}

test "a malformed sighting is refused" {
  text = each("a", "*", "a/", "a/x", "a,,b/a", "a,?,*,?,?,b/a", "a/none,*", "a?/b")
  expect parse(text, model_palette()) fails Invalid { .. }
}
