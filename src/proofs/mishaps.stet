// Lemmas about forms, for code that handles a leg at a time.
part of mishaps

pub proof fn forms_by_leg(confusions: Confusions, form: Code, worn: Code) {
  spec (form_left, form_right) = (code.left_leg(form), code.right_leg(form))
  spec (left, right) = (code.left_leg(worn), code.right_leg(worn))
  claim confusions.is_form(form, worn)
    == (form_left == left and form_right == right
      or form_left == right and form_right == left
      or form_right == right and confusions.is_damaged_leg(form_left, left)
      or form_left == left and confusions.is_damaged_leg(form_right, right))

  code.join_of_legs(form)
  code.join_of_legs(worn)
  code.legs_of_join(right, left)
  damage_by_leg(confusions, form, worn, 0)
  damage_by_leg(confusions, form, worn, 1)
  damage_by_leg(confusions, form, worn, 2)
  damage_by_leg(confusions, form, worn, 3)
}

proof fn damage_by_leg(confusions: Confusions, form: Code, worn: Code, at: Height) {
  spec (form_left, form_right) = (code.left_leg(form), code.right_leg(form))
  spec (left, right) = (code.left_leg(worn), code.right_leg(worn))
  claim confusions.is_damaged_at(form, worn, at)
    == (form_right == right and confusions.is_damaged_band(form_left, left, at))
  claim confusions.is_damaged_at(form, worn, at + 4)
    == (form_left == left and confusions.is_damaged_band(form_right, right, at))

  code.slots_by_leg(worn, at, 0)
  prove (form == code.without_band(worn, at))
    == (form_right == right and form_left == code.leg_without_band(left, at)) by bits
  prove (form == code.without_band(worn, at + 4))
    == (form_left == left and form_right == code.leg_without_band(right, at)) by bits
  prove every read: Color {
    (form == code.with_color(worn, at, read))
      == (form_right == right and form_left == code.leg_with_color(left, at, read))
  } by bits

  prove every read: Color {
    (form == code.with_color(worn, at + 4, read))
      == (form_left == left and form_right == code.leg_with_color(right, at, read))
  } by bits
}

pub proof fn two_kinds_of_form(confusions: Confusions, form: Code, worn: Code) {
  claim confusions.is_form(form, worn)
    == (confusions.is_reading(form, worn) or is_after_loss(form, worn))
}

pub proof fn forms_have_no_gaps(confusions: Confusions, form: Code, worn: Code) {
  require confusions.is_form(form, worn),
    code.is_gapless(code.left_leg(worn)),
    code.is_gapless(code.right_leg(worn))
  claim code.is_gapless(code.left_leg(form)) and code.is_gapless(code.right_leg(form))

  forms_by_leg(confusions, form, worn)
  damage_leaves_no_gap(code.left_leg(worn))
  damage_leaves_no_gap(code.right_leg(worn))
}

proof fn damage_leaves_no_gap(leg: Leg) {
  require code.is_gapless(leg)
  claim every at in 0..4 { code.is_gapless(code.leg_without_band(leg, at)) } by bits
  claim every at in 0..4 {
    every read: Color {
      band_at(leg, at) == no_band
        or read == no_band
        or code.is_gapless(code.leg_with_color(leg, at, read))
    }
  } by bits
}

// Mishaps treat both legs alike.
proof fn forms_mirror(confusions: Confusions, form: Code, worn: Code) {
  spec (mirrored_form, mirrored) = (code.with_legs_swapped(form), code.with_legs_swapped(worn))
  claim confusions.is_form(mirrored_form, mirrored) == confusions.is_form(form, worn)

  code.swap_by_leg(form)
  code.swap_by_leg(worn)
  forms_by_leg(confusions, mirrored_form, mirrored)
}

proof fn distinguishable_mirror(confusions: Confusions, a: Code, b: Code) {
  require confusions.are_distinguishable(code.with_legs_swapped(a), code.with_legs_swapped(b))
  claim confusions.are_distinguishable(a, b)

  prove every seen: Code {
    not (confusions.is_form(seen, a) and confusions.is_form(seen, b))
  } by {
    forms_mirror(confusions, seen, a)
  }
}

pub proof fn apart_mirror(
  confusions: Confusions,
  new_codes: [Code],
  in_use: [Code],
  new_mirrored: [Code],
  mirrored: [Code],
) {
  require new_mirrored.size == new_codes.size, mirrored.size == in_use.size
  require every at, picked in new_codes { new_mirrored[at] == code.with_legs_swapped(picked) }
  require every at, worn in in_use { mirrored[at] == code.with_legs_swapped(worn) }
  require confusions.are_apart(new_mirrored, mirrored)
  claim confusions.are_apart(new_codes, in_use)

  prove every i in 0..new_codes.size {
    every j in 0..in_use.size { confusions.are_distinguishable(new_codes[i], in_use[j]) }
  } by {
    distinguishable_mirror(confusions, new_codes[i], in_use[j])
  }
}
