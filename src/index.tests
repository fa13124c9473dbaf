import sim
import ./code { Code }
import ./model { Noted, Study }
import ./plan as plans
import ./random_study { index_of, position_of }

fn position_in(index: Index, found: Match) -> Int { position_of(matches.bird_of(found), index) }

// The forms that a match's reasons stand for. A misread band may have been read as any color that
// makes it fit.
fn forms_of(found: Match, index: Index, patterns: [Pattern]) -> List<Code> {
  (worn, fit) = (index.birds.code_of(matches.bird_of(found)), matches.fit_of(found))
  var forms = List<Code>()
  if fit & only(matches.as_banded) != 0 { forms.push(worn) }
  if fit & only(matches.swapped) != 0 { forms.push(code.with_legs_swapped(worn)) }
  for slot in 0..code.slot_count {
    if fit & only(matches.first_lost + slot) != 0 { forms.push(code.without_band(worn, slot)) }
    if fit & only(matches.first_misread + slot) != 0 {
      misreads = misreads_that_fit(index, worn, slot, patterns)
      expect not misreads.is_empty()
      forms.extend(misreads)
    }

    // The misreadings of a bird that fits as banded tell nothing more, so they aren't reasons.
    if fit & only(matches.as_banded) != 0 {
      forms.extend(misreads_that_fit(index, worn, slot, patterns))
    }
  }

  forms
}

fn misreads_that_fit(index: Index, worn: Code, slot: Int, patterns: [Pattern]) -> List<Code> {
  index.confusions.readings_of(code.color_at(worn, slot))
    .map(read => code.with_color(worn, slot, read))
    .filter(form => patterns.any(seen => seen.fits(form)))
}

test "a sighting finds every form of every bird that fits, and no other" (
  study: Study,
  random: Noted,
) {
  plan = plans.parse(study.plan_text())
  codes = study.birds.map(bird => plan.palette.parse_code(bird.written()))
  index = index_of(plan, codes)
  forms = study.birds.map(bird => study.forms(bird))
  for noted in study.sightings(random) {
    var expected = Set<(Int, Code)>()
    for bird, own_forms in forms {
      for form in own_forms.filter(form => noted.fits(form)) {
        expected.add((bird, plan.palette.parse_code(form.written())))
      }
    }

    patterns = sighting.parse(noted.written(), plan.palette)
    found = index.find(patterns)
    expect Set.of(
      found.flat_map(
        one => forms_of(one, index, patterns).map(form => (position_in(index, one), form))
      )
    ) == expected
    expect found.map(one => position_in(index, one)) == Set.of(expected.map(pair => pair.0)).keys()
  }
}

test "colors with high numbers are found in any slot" {
  plan = plans.parse("bands 1 1\nstock {List.filled_by(255, i => "c{i + 1}").join(" ")}")

  // The last bird's colors have the same digits as the one before it.
  worn: Code = 0xff80ff80_ff80ffff
  var twin = worn
  for slot in 0..code.slot_count {
    twin = code.with_color(twin, slot, verdicts.digit_of(code.color_at(worn, slot)))
  }

  codes: List<Code> = [0x01020304_05060708, worn, twin]
  index = index_of(plan, codes)
  text = each("c255,c128,c255,c128/c255,c128,c255,c255", "?,?,?,c128/*,c255,c255", "c255,*/?,?,?,?")
  expect index.find(sighting.parse(text, plan.palette)).map(found => position_in(index, found))
    == [1]
}

fn could_be(worn: Code, patterns: [Pattern], confusions: Confusions) -> Bool {
  var forms = List<Code>()
  confusions.list_forms(worn, edit forms)
  forms.any(form => patterns.any(seen => seen.fits(form)))
}

test "in a larger study, no bird that fits is missed, and no other is listed" (_seed: u8) {
  plan = random_study.any_study()
  codes = random_study.any_codes(plan, sim.one_of([1, 70, 300]))
  index = index_of(plan, codes)
  for _ in 0..8 {
    patterns = sighting.parse(random_study.any_sighting(plan, codes), plan.palette) catch _ {
      continue
    }  // It has too many bands.

    birds = List.filled_by(codes.size, bird => bird)
    expect index.find(patterns).map(found => position_in(index, found))
      == birds.filter(bird => could_be(codes[bird], patterns, plan.confusions))
  }
}
