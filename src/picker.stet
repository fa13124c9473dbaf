// Picks new codes whose forms overlap with no other bird's.
import ./candidates { Candidates }
import ./code { Code }
import ./fillings
import ./form_grid
import ./picks { Picks }
import ./plan { Plan, keeps_to }
import ./sieve
import ./templates

// Past this many bits of the sieve's grid for each bird, a set of the forms is smaller.
const max_bits_per_bird = 2048

// Takes each candidate that fits beside the codes in use and those picked so far. It returns fewer
// than are wanted only when the candidates run out.
pub fn pick(plan: Plan, in_use: [Code], wanted: Size) -> List<Code> {
  // A new code can't be mistaken for an old one, or for another new one.
  claim every picked in result {
    every worn in in_use { plan.confusions.are_distinguishable(picked, worn) }
  }

  claim every i in 0..result.size {
    every j in 0..i { plan.confusions.are_distinguishable(result[i], result[j]) }
  }

  // Whatever the confusions are, no two birds end up with the same code because of this call.
  claim every picked in result { not in_use.has(picked) }
  claim every i in 0..result.size {
    every j in 0..i { result[i] != result[j] }
  }

  // A new code keeps to the plan's scheme. With none, it has only stocked colors.
  claim every picked in result { plan.allows(picked) }
  claim if plan.scheme.is_empty() {
    every picked in result { keeps_to(picked, plan.stock, plan.layout) }
  }

  claim result.size <= wanted
  tested claim if plan.scheme.is_empty() { result == pick_one_by_one(plan, in_use, wanted) }

  if not plan.scheme.is_empty() {
    pick_for_scheme(plan, in_use, wanted)
  } else if form_grid.size_for(plan.stock, plan.layout) is some(bits)
      and bits / max_bits_per_bird <= in_use.size + wanted {
    sieve.pick(plan, in_use, wanted)
  } else {
    pick_one_by_one(plan, in_use, wanted)
  }
}

pub fn pick_one_by_one(plan: Plan, in_use: [Code], wanted: Size) -> List<Code> {
  claim plan.confusions.are_apart(result, in_use)
  claim every picked in result { keeps_to(picked, plan.stock, plan.layout) }
  claim result.size <= wanted

  var picks = Picks.new(plan.confusions, in_use)
  for candidate in Candidates.new(plan.stock, plan.layout) {
    if picks.codes.size == wanted { break }
    picks.add_if_free(candidate)
  }

  picks.codes
}

// The templates each offer a candidate in turn, so that none of them crowds the others out.
fn pick_for_scheme(plan: Plan, in_use: [Code], wanted: Size) -> List<Code> {
  var picks = Picks.new(plan.confusions, in_use), turn: Size = 0
  var sources =
    fillings.list(templates.list(plan.scheme, plan.layout), plan.stock, plan.scheme.once)
  while not sources.is_empty() {
    var has_one_run_out = false
    for source in sources {
      if picks.codes.size == wanted { return picks.codes }
      if source.at(turn, plan.stock) is some(candidate) {
        if plan.scheme.repeats_once_color(candidate) or picks.has_taken_loss(candidate) { continue }
        picks.add_if_free(candidate)
      } else {
        has_one_run_out = true
      }
    }

    if has_one_run_out {
      sources.retain(source => source.at(turn, plan.stock) is not none)
    }

    turn += 1
  }

  picks.codes
}
