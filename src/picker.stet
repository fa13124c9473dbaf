// Picks new codes whose forms overlap with no other bird's.
part proofs/picker

import ./candidates { Candidates }
import ./code { Code }
import ./fillings { Fillings }
import ./form_grid
import ./picks { Picks }
import ./plan as plans { Plan, keeps_to }
import ./sieve
import ./templates

// Past this many bits of the sieve's grid for each bird, a set of the forms is smaller.
const max_bits_per_bird = 2048

// Takes each candidate that fits beside the codes in use and those picked so far. It returns fewer
// than are wanted only when the candidates run out.
pub fn pick(plan: Plan, in_use: [Code], wanted: Size) -> List<Code> {
  // A new code can't be mistaken for an old one, or for another new one.
  claim every picked in result {
    every worn in in_use { plan.confusions.are_distinguishable(picked, worn) }
  }

  claim every i in 0..result.size {
    every j in 0..i { plan.confusions.are_distinguishable(result[i], result[j]) }
  }

  // A new code keeps to the plan's scheme. With none, it has only stocked colors.
  claim every picked in result { plan.allows(picked) }
  claim if plan.scheme.is_empty() {
    every picked in result { keeps_to(picked, plan.stock, plan.layout) }
  }

  claim result.size <= wanted

  // It only falls short of a scheme's codes if there's no room for another.
  claim if result.size < wanted and not plan.scheme.is_empty() {
    leave_no_room(plan, in_use, result)
  }

  tested claim if plan.scheme.is_empty() { result == pick_one_by_one(plan, in_use, wanted) }

  prove every worn: Code {
    if plan.scheme.is_empty() and keeps_to(worn, plan.stock, plan.layout) { plan.allows(worn) }
  } by {
    plans.without_scheme(plan, worn)
  }

  if not plan.scheme.is_empty() {
    pick_for_scheme(plan, in_use, wanted)
  } else if form_grid.size_for(plan.stock, plan.layout) is some(bits)
      and bits / max_bits_per_bird <= in_use.size + wanted {
    sieve.pick(plan, in_use, wanted)
  } else {
    pick_one_by_one(plan, in_use, wanted)
  }
}

// Every code that the plan allows could be mistaken for one of these.
pub spec fn leave_no_room(plan: Plan, in_use: [Code], picked: [Code]) -> Bool {
  every worn: Code {
    if plan.allows(worn) {
      plan.confusions.clashes(worn, in_use) or plan.confusions.clashes(worn, picked)
    }
  }
}

pub fn pick_one_by_one(plan: Plan, in_use: [Code], wanted: Size) -> List<Code> {
  claim plan.confusions.are_apart(result, in_use)
  claim every picked in result { keeps_to(picked, plan.stock, plan.layout) }
  claim result.size <= wanted

  var picks = Picks.new(plan.confusions, in_use)
  for candidate in Candidates.new(plan.stock, plan.layout) {
    if picks.codes.size == wanted { break }
    picks.add_if_free(candidate)
  }

  picks.codes
}

// The templates each offer a candidate in turn, so that none of them crowds the others out.
fn pick_for_scheme(plan: Plan, in_use: [Code], wanted: Size) -> List<Code> {
  claim plan.confusions.are_apart(result, in_use) and result.size <= wanted
  claim every picked in result { plan.allows(picked) }
  claim result.size == wanted or leave_no_room(plan, in_use, result)

  var picks = Picks.new(plan.confusions, in_use), turn: Size = 0
  var sources = fillings.list(
    templates.list(plan.scheme, proof_only(plan.stock), plan.layout),
    plan.stock,
    plan.scheme.once,
  )
  var unspent = List<Fillings>()
  while not sources.is_empty() {
    invariant every source in sources { suits(source, plan) }
    invariant leaves_none_out(plan, picks, sources, turn)

    unspent.clear()
    for done, source in sources {
      invariant picks.codes.size <= wanted and every picked in picks.codes { plan.allows(picked) }
      invariant leaves_none_out(plan, picks, sources, turn)
      invariant every i in 0..done { has_had_turn(plan, picks, sources[i], turn, unspent) }

      if picks.codes.size == wanted { return picks.codes }
      candidate = source.at(turn, plan.stock) else continue
      unspent.push(source)
      if plan.scheme.repeats_once_color(candidate) or picks.has_taken_loss(candidate) { continue }
      picks.add_if_free(candidate)
    }

    swap(edit sources, edit unspent)
    turn += 1
  }

  picks.codes
}
