// The codes that have been picked so far, and the forms that they and the older birds have taken.
import ./code { Code }
import ./code_set { CodeSet }
import ./mishaps { Confusions }

pub type Picks {
  pub readonly confusions: Confusions,
  pub readonly in_use: ProofOnly<List<Code>>,
  pub readonly codes: List<Code> = [],
  taken: CodeSet,
  forms: List<Code>,  // Scratch space.
}
  claim @confusions.are_apart(@codes, @in_use)
  claim every worn in @in_use { holds_forms(@taken, @confusions, worn) }
  claim every picked in @codes { holds_forms(@taken, @confusions, picked) }
  claim every form: Code {
    if @taken.has(form) {
      is_form_of_any(form, @in_use, @confusions) or is_form_of_any(form, @codes, @confusions)
    }
  }

spec fn is_form_of_any(form: Code, codes: [Code], confusions: Confusions) -> Bool {
  any worn in codes { confusions.is_form(form, worn) }
}

pub spec fn Picks.rule_out(self, candidate: Code) -> Bool {
  @confusions.clashes(candidate, @in_use) or @confusions.clashes(candidate, @codes)
}

spec fn holds_forms(taken: CodeSet, confusions: Confusions, worn: Code) -> Bool {
  every form: Code {
    if confusions.is_form(form, worn) { taken.has(form) }
  }
}

pub fn Picks.new(confusions: Confusions, in_use: [Code]) -> Picks {
  claim result.confusions == confusions and result.in_use == in_use and result.codes.is_empty()

  var taken = CodeSet.new(), forms = List<Code>()
  for at, worn in in_use {
    invariant every i in 0..at { holds_forms(taken, confusions, in_use[i]) }

    confusions.list_forms(worn, edit forms)
    taken.add_all(forms)
  }

  Picks { confusions, in_use: proof_only(in_use), taken, forms }
}

// Once the forms are crowded, this rules out nearly every code, in one or two lookups.
pub inline fn Picks.has_taken_loss(self, candidate: Code) -> Bool {
  claim if result { @rule_out(candidate) }

  for slot in 0..code.slot_count {
    if code.color_at(candidate, slot) == code.no_band { continue }
    if @taken.has(code.without_band(candidate, slot)) { return true }
  }

  false
}

pub inline fn Picks.add_if_free(edit self, candidate: Code) {
  claim @codes == old @codes or @codes == old @codes + [candidate]
  claim @rule_out(candidate)
  claim every other: Code {
    if (old self).rule_out(other) { @rule_out(other) }
  }

  @confusions.list_forms(candidate, edit @forms)
  if @forms.any(form => @taken.has(form)) { return }
  @taken.add_all(@forms)
  @codes.push(candidate)
}
