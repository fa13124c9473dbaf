// Lemmas that take a code apart into its legs, and a leg into its bands.
part of code

pub proof fn legs_of_join(left: Leg, right: Leg) {
  claim left_leg(join(left, right)) == left and right_leg(join(left, right)) == right by bits
}

pub proof fn join_of_legs(worn: Code) {
  claim join(left_leg(worn), right_leg(worn)) == worn by bits
  claim with_legs_swapped(worn) == join(right_leg(worn), left_leg(worn)) by bits
}

pub proof fn swap_by_leg(worn: Code) {
  claim left_leg(with_legs_swapped(worn)) == right_leg(worn) by bits
  claim right_leg(with_legs_swapped(worn)) == left_leg(worn) by bits
  claim with_legs_swapped(with_legs_swapped(worn)) == worn by bits
}

pub proof fn same_bands(a: Leg, b: Leg) {
  claim (a == b) == every at in 0..4 { band_at(a, at) == band_at(b, at) } by bits
}

pub proof fn what_count_says(leg: Leg) {
  claim 0 <= band_count(leg) <= 4 and (band_count(leg) == 0) == (leg == 0) by bits
  claim every at in 0..4 {
    (at < band_count(leg) or band_at(leg, at) == no_band)
      and (at + 1 != band_count(leg) or band_at(leg, at) != no_band)
  } by bits
}

// What's done to a slot is done to just one leg.
pub proof fn slots_by_leg(worn: Code, at: Height, color: Color) {
  claim color_at(worn, at) == band_at(left_leg(worn), at) by bits
  claim color_at(worn, at + 4) == band_at(right_leg(worn), at) by bits
  claim without_band(worn, at)
    == join(leg_without_band(left_leg(worn), at), right_leg(worn)) by bits
  claim without_band(worn, at + 4)
    == join(left_leg(worn), leg_without_band(right_leg(worn), at)) by bits
  claim with_color(worn, at, color)
    == join(leg_with_color(left_leg(worn), at, color), right_leg(worn)) by bits
  claim with_color(worn, at + 4, color)
    == join(left_leg(worn), leg_with_color(right_leg(worn), at, color)) by bits
}

pub proof fn colors_by_leg(worn: Code) {
  claim every at in 0..4 {
    band_at(left_leg(worn), at) == color_at(worn, at)
      and band_at(right_leg(worn), at) == color_at(worn, at + 4)
  } by bits
}
