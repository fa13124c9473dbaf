import ./model { Noted, Study }
import ./plan as plans { Plan }
import ./random_study
import ./sighting

data Check { slot: Slot, outcomes: Map<Color, List<Int>> }

fn advise(plan: Plan, birds: [Text], seen: Str) -> Check? {
  codes = birds.map(written => plan.palette.parse_code(written))
  index = random_study.index_of(plan, codes)
  patterns = sighting.parse(seen, plan.palette)
  found = index.find(patterns)
  var adviser = Adviser.new(plan.palette.size())
  fading = Fading { patterns, confusions: index.confusions }
  slot = try adviser.best_slot(index.birds, found, fading)
  var outcomes = Map<Color, List<Int>>()
  count = adviser.list_outcomes(slot, found, fading, proof_only(index.birds))
  for outcome in adviser.outcomes[..count] {
    outcomes.get_or_insert(outcome.color, []).push(random_study.position_of(outcome.bird, index))
  }

  Check { slot, outcomes }
}

// For each color that a close look could find in this slot, the birds that could show it. The
// model's plan numbers the colors in order from 1.
fn plain_outcomes(study: Study, noted: Noted, slot: Int) -> Map<Color, List<Int>> {
  var outcomes = Map<Color, List<Int>>()
  for bird, legs in study.birds {
    for encounter in study.encounters(legs).filter(possible => noted.fits(possible.seen)) {
      band = encounter.up_close.band_in(slot)
      _ = outcomes.get_or_insert(band.map(hue => u8(Int(hue) + 1)) else 0, []).push_unique(bird)
    }
  }

  outcomes
}

fn worst_case(outcomes: Map<Color, List<Int>>) -> Int? {
  outcomes.map((_, birds) => birds.size).max()
}

test "the check keeps the real bird, and no other band does better" (study: Study, random: Noted) {
  plan = plans.parse(study.plan_text())
  for noted in study.sightings(random).first_items(11) {
    by_slot = List.filled_by(8, slot => plain_outcomes(study, noted, slot))
    fitting = study.birds.count(bird => study.forms(bird).any(form => noted.fits(form)))
    useful = by_slot.filter(outcomes => outcomes.any((_, birds) => birds.size < fitting))
    check = advise(plan, study.birds.map(bird => bird.written()), noted.written()) else {
      expect useful.is_empty()
      continue
    }

    outcomes = check.outcomes
    expect outcomes == by_slot[check.slot] and useful.has(outcomes)
    expect worst_case(outcomes) == useful.filter_map(other => worst_case(other)).min()
  }
}

test "of two bands with the same worst case, the one that splits the rest is chosen" {
  plan = plans.parse("stock a b c\nbands 1 1")
  expect advise(plan, ["a/a", "a/a", "b/b", "b/c"], "?/?")?.slot == 4
}

test "there's nothing to check for one bird, or for two that each lost what told them apart" {
  plan = plans.parse("stock a b c\nbands 2 1")
  expect advise(plan, ["a,b/c"], "*/*") is none
  expect advise(plan, ["a,b/c", "a,c/c"], "a/c") is none
}

test "more birds than a byte can count are counted right" {
  plan = plans.parse("stock a b c\nbands 1 1")
  count = each(255, 256, 600)
  birds = List<Text>.filled(count, "a/a") + ["a/b", "b/b", "b/b"]
  check = advise(plan, birds, "?/?") else panic("b can be told from a")
  expect check.slot == 4 and check.outcomes.map((_, own) => own.size) == [count, 3]
}
