import ./model { Legs, Study }
import ./plan as plans

fn pick_for(study: Study, wanted: Size) -> List<Legs> {
  parsed = plans.parse(study.plan_text())
  in_use = study.birds.map(bird => parsed.palette.parse_code(bird.written()))
  possible =
    Map.of(study.possible_codes(), legs => (parsed.palette.parse_code(legs.written()), legs))
  pick(parsed, in_use, wanted).map(picked => {
    possible.get(picked) else panic("the code isn't of the stock and layout")
  })
}

test "new codes can't be confused with any other, and none that would fit is left" (study: Study) {
  var birds = copy study.birds
  for picked in pick_for(study, 1000) {
    expect not birds.any(bird => study.can_confuse(bird, picked))
    birds.push(picked)
  }

  for left_over in study.possible_codes() {
    expect birds.any(bird => study.can_confuse(bird, left_over))
  }
}

test "picking stops when there are enough" (study: Study, wanted: u8) {
  expect pick_for(study, wanted) == pick_for(study, 1000).first_items(wanted)
}

test "an old code with more bands blocks the code that it becomes by losing one" {
  parsed = plans.parse("stock R\nother M\nbands 1 1")
  expect pick(parsed, [parsed.palette.parse_code("M,M/M")], 1).size == 1
  expect pick(parsed, [parsed.palette.parse_code("M,R/R")], 1).is_empty()
}

test "ten colors, two to a leg, give over 450 codes" {
  expect pick(plans.parse("stock a b c d e f g h i j\nbands 2 2"), [], 10_000).size > 450
}

test "a plan that's too large for the sieve still gives codes" {
  (colors, bands) = each((58, "1 1"), (16, "4 0"), (255, "4 4"))
  parsed = plans.parse("bands {bands}\nstock {List.filled_by(colors, i => "c{i}").join(" ")}")
  expect pick(parsed, [], 20).size == 20
}
