import ./code
import ./model { Legs, Study }
import ./plan as plans
import ./scheme_model

fn pick_for(study: Study, wanted: Size) -> List<Legs> {
  plan = plans.parse(study.plan_text())
  in_use = study.birds.map(bird => plan.palette.parse_code(bird.written()))
  possible = Map.of(study.possible_codes(), legs => (plan.palette.parse_code(legs.written()), legs))
  pick(plan, in_use, wanted).map(picked => {
    possible.get(picked) else panic("the code isn't of the stock and layout")
  })
}

test "new codes can't be confused with any other, and none that would fit is left" (study: Study) {
  var birds = copy study.birds
  for picked in pick_for(study, 1000) {
    expect not birds.any(bird => study.can_confuse(bird, picked))
    birds.push(picked)
  }

  for left_over in study.possible_codes() {
    expect birds.any(bird => study.can_confuse(bird, left_over))
  }
}

test "picking stops when there are enough" (study: Study, wanted: u8) {
  expect pick_for(study, wanted) == pick_for(study, 1000).first_items(wanted)
}

test "an old code with more bands blocks the code that it becomes by losing one" {
  plan = plans.parse("stock R\nother M\nbands 1 1")
  expect pick(plan, [plan.palette.parse_code("M,M/M")], 1).size == 1
  expect pick(plan, [plan.palette.parse_code("M,R/R")], 1).is_empty()
}

test "ten colors, two to a leg, give over 450 codes" {
  expect pick(plans.parse("stock a b c d e f g h i j\nbands 2 2"), [], 10_000).size > 450
}

test "a plan that's too large for the sieve still gives codes" {
  (colors, bands) = each((58, "1 1"), (16, "4 0"), (255, "4 4"))
  plan = plans.parse("bands {bands}\nstock {List.filled_by(colors, i => "c{i}").join(" ")}")
  expect pick(plan, [], 20).size == 20
}

test "new codes keep to the scheme and apart, and none that would fit is left" (study: Study) {
  rules = scheme_model.any_rules(study.stock_size, study.left, study.right).with_usable_patterns()
  plan = plans.parse(rules.plan_text(study.mixups))
  allowed = Map.of(rules.allowed_codes(), legs => (plan.palette.parse_code(legs.written()), legs))
  in_use = study.birds.map(bird => plan.palette.parse_code(bird.written()))
  var birds = copy study.birds
  for picked in pick(plan, in_use, 1000) {
    legs = allowed.get(picked) else panic("the scheme doesn't allow the code")
    expect not birds.any(bird => study.can_confuse(bird, legs))
    birds.push(legs)
  }

  for _, left_over in allowed { expect birds.any(bird => study.can_confuse(bird, left_over)) }
}

fn eight_colors_and_metal(more: Str) -> Plan {
  plans.parse("stock R O Y G B W K P\nmetal M\nconfuse R O\nfade B W\n{more}")
}

fn is_spread(codes: [Code], stock: [code.Color]) -> Bool {
  uses = stock.map(color => codes.sum(worn => worn.be_bytes().count(band => band == color)))
  uses.all(most => uses.all(least => most <= 2 * least))
}

test "eight colors and metal, two to a leg, give at least 105 codes" {
  expect pick(eight_colors_and_metal("bands 2 2"), [], 105).size == 105
}

test "a scheme's first hundred codes use no color more than twice as often as another" {
  plan = eight_colors_and_metal("bands 3 3\n{each("", "other X\npattern X,*/*,M")}")
  codes = pick(plan, [], 100)
  expect codes.size == 100 and is_spread(codes, plan.stock)
}

test "a scheme gives the same codes in two batches as in one" {
  plan = eight_colors_and_metal("bands 2 2")
  first = pick(plan, [], each(1, 7, 50))
  expect first + pick(plan, first, 1000) == pick(plan, [], 1000)
}

test "a scheme with the largest stock and layout still gives codes" {
  plan = plans.parse("bands 4 4\nstock {List.filled_by(254, i => "c{i}").join(" ")}\nmetal M")
  expect pick(plan, [], 20).size == 20
}

// A lost year band makes each code of one pattern look like a code of the other.
test "patterns that compete for room share it, in whatever order they're listed" {
  rules = "bands 2 2\nother X Z\npattern X,?/?,M\npattern Z,?/?,M"
  reordered = "bands 2 2\nother X Z\npattern Z,?/?,M\npattern X,?/?,M\npattern Z,?/?,M"
  plan = eight_colors_and_metal(rules)
  codes = pick(plan, [], 10)
  expect codes == pick(eight_colors_and_metal(reordered), [], 10)

  year = plan.palette.color(each("X", "Z"))
  expect codes.count(worn => code.color_at(worn, 0) == year) >= 4
}

test "the colors are spread even if each code has all but one of them" {
  plan = plans.parse("stock a b c d e f\nmetal M\nbands 3 3\npattern */*,M\nonce a b c d e f")
  codes = pick(plan, [], 30)
  expect codes.size == 30 and is_spread(codes, plan.stock)
}
