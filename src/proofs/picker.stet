// What holds while a scheme's codes are tried.
part of picker

spec fn suits(source: Fillings, plan: Plan) -> Bool {
  source.is_valid(plan.stock) and every worn: Code {
    if source.template.gives(worn, plan.stock) and plan.scheme.keeps_once(worn) {
      plan.allows(worn)
    }
  }
}

// Each code that the plan allows is ruled out, or its turn is still to come.
spec fn leaves_none_out(plan: Plan, picks: Picks, sources: [Fillings], turn: Int) -> Bool {
  every worn: Code {
    if plan.allows(worn) and not picks.rule_out(worn) {
      any source in sources {
        source.template.gives(worn, plan.stock) and source.turn_of(worn, plan.stock) >= turn
      }
    }
  }
}

spec fn has_had_turn(
  plan: Plan,
  picks: Picks,
  source: Fillings,
  turn: Int,
  unspent: [Fillings],
) -> Bool {
  every worn: Code {
    if plan.allows(worn) and source.template.gives(worn, plan.stock) {
      (if source.turn_of(worn, plan.stock) == turn { picks.rule_out(worn) })
        and (if source.turn_of(worn, plan.stock) > turn { unspent.has(source) })
    }
  }
}
