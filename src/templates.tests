import sim
import ./fillings
import ./plan as plans
import ./scheme_model

test "the templates give just the codes that the scheme allows" (_seed: u8) {
  (left, right) = sim.one_of([(1, 0), (0, 4), (1, 1), (2, 2), (4, 1), (2, 3)])
  rules = scheme_model.any_rules(Sim.below(4), left, right).with_usable_patterns()
  plan = plans.parse(rules.plan_text([]))
  var found = Set<Code>()
  for source in fillings.list(
    list(plan.scheme, proof_only(plan.stock), plan.layout),
    plan.stock,
    plan.scheme.once,
  ) {
    var turn: Size = 0
    while source.at(turn, plan.stock) is some(filled) {
      if not plan.scheme.repeats_once_color(filled) { found.add(filled) }
      turn += 1
    }
  }

  expect found == Set.of(rules.allowed_codes().map(legs => plan.palette.parse_code(legs.written())))
}
