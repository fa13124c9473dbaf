import sim
import ./picker
import ./plan as plans
import ./random_study

test "the sieve picks what trying each candidate does" (_seed: u8) {
  (colors, left, right) = sim.one_of([
    (1, 4, 4),
    (2, 4, 4),
    (3, 3, 3),
    (3, 2, 3),
    (4, 4, 1),
    (4, 1, 3),
    (5, 0, 4),
    (5, 2, 2),
    (9, 3, 0),
    (9, 2, 1),
    (20, 1, 1),
    (57, 0, 1),
  ])

  plan = random_study.any_plan(colors, Sim.below(3), left, right)
  in_use = random_study.any_codes(plan, sim.one_of([0, 1, 5, 40]))
  wanted = sim.one_of([0, 1, 7, 10_000])
  expect pick(plan, in_use, wanted) == picker.pick_one_by_one(plan, in_use, wanted)
}

test "the most colors that the sieve takes all get their turn" {
  plan = plans.parse("bands 1 1\nstock {List.filled_by(57, i => "c{i}").join(" ")}")
  in_use = pick(plan, [], each(0, 30))
  expect pick(plan, in_use, 100) == picker.pick_one_by_one(plan, in_use, 100)
  expect in_use.size + pick(plan, in_use, 100).size == 57
}

test "a register that's large enough to share between cores gives the same codes" {
  plan = plans.parse("stock a b c d e f g h i j k l m n\nbands 2 2\nconfuse a b c\nfade d e")
  in_use = pick(plan, [], 150).repeat(7) + pick(plan, [], 200)[150..]
  expect pick(plan, in_use, 30) == picker.pick_one_by_one(plan, in_use, 30)
}

test "a leg with more misreadings than its entry holds is still kept apart" {
  plan = plans.parse("stock a b c d e\nbands 2 2\nconfuse a b c d")
  in_use = pick(plan, [], each(0, 4))
  expect pick(plan, in_use, 1000) == picker.pick_one_by_one(plan, in_use, 1000)
}

// The blocker only meets the stock's one code in a form that has no place in the grid.
test "a stray form of any bird in a large register still blocks a code" {
  (rules, blocker) = each(("bands 1 1\nfade a x", "x,y/a"), ("bands 1 2", "a,a,y/a"))
  plan = plans.parse("stock a\nother x y\n{rules}")
  var in_use = List.filled(2000, plan.palette.parse_code("y,y,y,y/y,y,y,y"))
  expect pick(plan, in_use, 1).size == 1

  in_use[each(0, 999, 1000, 1999)] = plan.palette.parse_code(blocker)
  expect pick(plan, in_use, 1).is_empty()
}

test "a large register gives the same codes whether or not there are strays" (_seed: u8) {
  (left, right) = sim.one_of([(2, 2), (1, 3), (2, 1), (3, 0)])
  plan = random_study.any_plan(6, Sim.below(3), left, right)

  // Each half has few different birds, so that there's room left, and none of the other half's.
  in_use = random_study.any_codes(plan, 4).repeat(150) + random_study.any_codes(plan, 4).repeat(150)
  expect pick(plan, in_use, 1000) == picker.pick_one_by_one(plan, in_use, 1000)
}
