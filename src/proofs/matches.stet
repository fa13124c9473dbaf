// Lemmas about matches.
part of matches

pub spec fn gives_the_same(a: [Match], b: [Match]) -> Bool {
  every number: Int {
    every reason in 0..reason_count { gives(a, number, reason) == gives(b, number, reason) }
  }
}

pub proof fn gives_joins(a: [Match], b: [Match]) {
  claim every number: Int {
    every reason in 0..reason_count {
      gives(a + b, number, reason) == (gives(a, number, reason) or gives(b, number, reason))
    }
  }
}

pub proof fn reasons_are_in_fit(found: Match) {
  claim every reason in 0..reason_count {
    has_reason(found, reason) == has_reason(fit_of(found), reason)
  } by bits

  claim (fit_of(found) != 0) == any reason in 0..reason_count { has_reason(found, reason) } by bits
}

pub proof fn birds_differ(found: [Match]) {
  require is_in_order(found)
  claim every later in 0..found.size {
    every at in 0..later { number_in(found[at]) < number_in(found[later]) }
  }

  if found.size > 0 { birds_differ(found[..found.size - 1]) }
}

spec fn is_merged(merged: [Match], sorted: [Match]) -> Bool {
  merged.size > 0
    and sorted.size > 0
    and number_in(merged[merged.size - 1]) == number_in(sorted[sorted.size - 1])
    and is_in_order(merged)
    and gives_the_same(merged, sorted)
    and (not all_have_reasons(sorted) or all_have_reasons(merged))
}

proof fn merge_goes_on(done: [Match], last: Match, sorted: [Match], at: Int) {
  require 0 < at < sorted.size, sorted[at - 1] <= sorted[at], is_merged(done + [last], sorted[..at])
  claim if number_in(sorted[at]) != number_in(last) {
    is_merged(done + [last] + [sorted[at]], sorted[..at + 1])
  } else {
    is_merged(done + [sorted[at] | last], sorted[..at + 1])
  }

  spec found = sorted[at]
  prove sorted[..at + 1] == sorted[..at] + [found]
  gives_joins(sorted[..at], [found])
  if number_in(found) != number_in(last) {} else {
    gives_joins(done, [found | last])
    prove number_in(found | last) == number_in(last)
      and (fit_of(last) == 0 or fit_of(found | last) != 0) by bits
    prove every reason in 0..reason_count {
      has_reason(found | last, reason) == (has_reason(found, reason) or has_reason(last, reason))
    } by bits

    prove every number: Int {
      every reason in 0..reason_count {
        gives([found | last], number, reason)
          == (gives([found], number, reason) or gives([last], number, reason))
      }
    }
  }
}

pub proof fn one_reason_each() {
  claim every reason in 0..reason_count {
    not has_reason(0, reason) and 0 < only(reason) < 1 << reason_count
  } by bits

  claim every reason in 0..reason_count {
    every other in 0..reason_count { has_reason(only(reason), other) == (other == reason) }
  } by bits
}

pub spec fn is_whole(reason: Int) -> Bool { reason < first_lost or reason == as_banded }

// A fit that was found by digits calls for this reason to be checked.
pub spec fn suggests(rough: Fit, reason: Int) -> Bool {
  if is_whole(reason) { keeps_all_bands(rough) } else { has_reason(rough, reason) }
}

// Digits don't tell all colors apart, but they do tell a band from an empty slot.
pub spec fn has_right_bands(rough: Fit, worn: Code, seen: Pattern) -> Bool {
  (not keeps_all_bands(rough) or code.empty_slots(worn) & seen.unread == 0) and every slot in 0..8 {
    not has_reason(rough, first_lost + slot) or color_at(worn, slot) != no_band
  }
}

pub proof fn what_keeps_all_bands(fit: Fit) {
  claim keeps_all_bands(fit)
    == any reason in 0..reason_count { is_whole(reason) and has_reason(fit, reason) } by bits
}

proof fn what_differences_say(worn: Code, seen: Pattern, confusions: Confusions) {
  require seen.is_valid(255), code.empty_slots(worn) & seen.unread == 0

  spec differences = (worn & seen.known()) ^ seen.colors
  claim is_reason(as_banded, worn, seen, confusions) == (differences == 0)
  claim every slot in 0..8 {
    is_reason(slot, worn, seen, confusions)
      == (differences != 0
        and slot == differences.leading_zeros() / 8
        and code.with_color(differences, slot, 0) == 0
        and confusions.readings_of(color_at(worn, slot)).has(color_at(seen.colors, slot)))
  } by {
    prove every read in confusions.readings_of(color_at(worn, slot)) {
      differences == 0
        or seen.fits(code.with_color(worn, slot, read))
          == (slot == differences.leading_zeros() / 8
            and code.with_color(differences, slot, 0) == 0
            and read == color_at(seen.colors, slot))
    } by {
      one_difference(worn, seen, slot, read)
    }
  }
}

proof fn one_difference(worn: Code, seen: Pattern, slot: Slot, read: Color) {
  require seen.on(0).has_whole_masks(),
    seen.on(1).has_whole_masks(),
    code.empty_slots(worn) & seen.unread == 0,
    read != no_band

  spec differences = (worn & seen.known()) ^ seen.colors
  claim differences == 0
    or seen.fits(code.with_color(worn, slot, read))
      == (slot == differences.leading_zeros() / 8
        and code.with_color(differences, slot, 0) == 0
        and read == color_at(seen.colors, slot))

  spec form = code.with_color(worn, slot, read)
  fits_by_slot(form, seen)
  fits_by_slot(worn, seen)
  only_slot(differences, slot)
  prove every at in 0..8 {
    at == slot or is_same_at(form, seen, at) == is_same_at(worn, seen, at)
  }
}

spec fn is_same_at(form: Code, seen: Pattern, at: Slot) -> Bool {
  color_at(seen.unread, at) != 0
    or color_at(seen.hidden, at) != 0
    or color_at(form, at) == color_at(seen.colors, at)
}

proof fn fits_by_slot(form: Code, seen: Pattern) {
  require seen.on(0).has_whole_masks(), seen.on(1).has_whole_masks()

  spec differences = (form & seen.known()) ^ seen.colors
  claim every at in 0..8 {
    (color_at(differences, at) == 0) == is_same_at(form, seen, at)
  } by bits

  claim (code.empty_slots(form) & seen.unread == 0) == every at in 0..8 {
    color_at(seen.unread, at) == 0 or color_at(form, at) != no_band
  } by bits

  claim (form & seen.known() == seen.colors)
    == every at in 0..8 { is_same_at(form, seen, at) } by bits
}

proof fn only_slot(differences: u64, slot: Slot) {
  claim (code.with_color(differences, slot, 0) == 0)
    == every at in 0..8 { at == slot or color_at(differences, at) == 0 } by bits
  claim differences == 0
    or code.with_color(differences, slot, 0) != 0
    or (slot == differences.leading_zeros() / 8 and color_at(differences, slot) != 0) by bits
}

// A bird has some reason just if it has a form that fits.
pub proof fn reasons_are_forms(worn: Code, seen: Pattern, confusions: Confusions) {
  claim (any reason in 0..reason_count { is_reason(reason, worn, seen, confusions) })
    == any form: Code { confusions.is_form(form, worn) and seen.fits(form) }

  prove every form: Code {
    if confusions.is_form(form, worn) and seen.fits(form) {
      any reason in 0..reason_count { is_reason(reason, worn, seen, confusions) }
    }
  } by {
    prove every slot in 0..slot_count {
      if confusions.is_damaged_at(form, worn, slot) {
        is_reason(as_banded, worn, seen, confusions)
          or is_reason(slot, worn, seen, confusions)
          or is_reason(first_lost + slot, worn, seen, confusions)
      }
    }
  }

  prove every reason in 0..reason_count {
    if is_reason(reason, worn, seen, confusions) {
      any form: Code { confusions.is_form(form, worn) and seen.fits(form) }
    }
  } by {
    unfold is_reason(reason, worn, seen, confusions)
  }
}

// A form that fits has a reason of its own kind.
pub proof fn form_has_reason(form: Code, worn: Code, seen: Pattern, confusions: Confusions) {
  require seen.fits(form)
  claim if confusions.is_reading(form, worn) {
    any reason in 0..reason_count {
      (is_whole(reason) or reason == swapped) and is_reason(reason, worn, seen, confusions)
    }
  }

  claim if mishaps.is_after_loss(form, worn) {
    any reason in first_lost..swapped {
      form == code.without_band(worn, reason - first_lost)
        and is_reason(reason, worn, seen, confusions)
    }
  }

  prove every slot in 0..slot_count {
    if any read in confusions.readings_of(color_at(worn, slot)) {
      form == code.with_color(worn, slot, read)
    } {
      is_reason(as_banded, worn, seen, confusions) or is_reason(slot, worn, seen, confusions)
    }
  }
}

// And a reason has a form of its own kind that fits.
pub proof fn reason_has_form(reason: Reason, worn: Code, seen: Pattern, confusions: Confusions) {
  require is_reason(reason, worn, seen, confusions)
  claim if first_lost <= reason < swapped {
    mishaps.is_after_loss(close_up_for(reason, worn), worn)
      and seen.fits(close_up_for(reason, worn))
  } else {
    any form: Code { confusions.is_reading(form, worn) and seen.fits(form) }
  }
}

pub spec fn fits_if_lost(seen: LegPattern, leg: Leg, at: Height) -> Bool {
  band_at(leg, at) != no_band and seen.fits(code.leg_without_band(leg, at))
}

pub spec fn fits_if_misread(
  seen: LegPattern,
  leg: Leg,
  at: Height,
  confusions: Confusions,
) -> Bool {
  not seen.fits(leg) and any read in confusions.readings_of(band_at(leg, at)) {
    seen.fits(code.leg_with_color(leg, at, read))
  }
}

// Each reason, a leg at a time.
pub proof fn reasons_by_leg(worn: Code, seen: Pattern, confusions: Confusions, at: Height) {
  require seen.is_valid(255)

  spec (left, right) = (code.left_leg(worn), code.right_leg(worn))
  spec (on_left, on_right) = (seen.on(0), seen.on(1))
  claim is_reason(as_banded, worn, seen, confusions)
    == (on_left.fits(left) and on_right.fits(right))
  claim is_reason(swapped, worn, seen, confusions) == (on_left.fits(right) and on_right.fits(left))
  claim is_reason(first_lost + at, worn, seen, confusions)
    == (on_right.fits(right) and fits_if_lost(on_left, left, at))
  claim is_reason(first_lost + 4 + at, worn, seen, confusions)
    == (on_left.fits(left) and fits_if_lost(on_right, right, at))
  claim is_reason(at, worn, seen, confusions)
    == (on_right.fits(right) and fits_if_misread(on_left, left, at, confusions))
  claim is_reason(4 + at, worn, seen, confusions)
    == (on_left.fits(left) and fits_if_misread(on_right, right, at, confusions))

  unfold is_reason(as_banded, worn, seen, confusions)
  code.join_of_legs(worn)
  code.slots_by_leg(worn, at, 0)
  joined_legs_fit(seen, right, left)
  joined_legs_fit(seen, left, code.leg_without_band(right, at))
  prove every read: Color {
    seen.fits(code.with_color(worn, at, read))
        == (on_left.fits(code.leg_with_color(left, at, read)) and on_right.fits(right))
      and seen.fits(code.with_color(worn, at + 4, read))
        == (on_left.fits(left) and on_right.fits(code.leg_with_color(right, at, read)))
  } by {
    code.slots_by_leg(worn, at, read)
    joined_legs_fit(seen, left, code.leg_with_color(right, at, read))
  }
}

proof fn joined_legs_fit(seen: Pattern, left: Leg, right: Leg) {
  require seen.is_valid(255)
  claim seen.fits(code.join(left, right)) == (seen.on(0).fits(left) and seen.on(1).fits(right))
}

// Losing the first band changes what's in the second slot.
spec fn moves(lost: Slot, slot: Slot) -> Bool { lost <= slot and lost / 4 == slot / 4 }

spec fn are_moved_by(by_any: u64, by_all: u64, losses: u8) -> Bool {
  every slot in 0..8 {
    color_at(by_any, slot)
        == (if any lost in 0..8 { has_bit(losses, lost) and moves(lost, slot) } { 0xff } else { 0 })
      and color_at(by_all, slot)
        == (if every lost in 0..8 { not has_bit(losses, lost) or moves(lost, slot) } {
          0xff
        } else {
          0
        })
  }
}

proof fn moved_slots_are_right(losses: u8) {
  claim are_moved_by(moved_slots[losses].0, moved_slots[losses].1, losses)
}

proof fn one_mask_agrees(fit: Fit, by_any: u64, by_all: u64, slot: Slot, reason: Reason) {
  spec losses = u8.wrap(fit >> first_lost)

  require are_moved_by(by_any, by_all, losses), has_reason(fit, reason)

  spec by_every_reason = by_all & (u64(fit != u32(losses) << first_lost) -% 1)
  spec mask = if first_lost <= reason < swapped and moves(reason - first_lost, slot) {
    0xff
  } else {
    0
  }

  claim color_at(by_any, slot) == mask or color_at(by_every_reason, slot) == mask

  prove by_every_reason == if fit != u32(losses) << first_lost { 0 } else { by_all } by bits
}

// Some reason moves the slot just if the mask says so.
spec fn has_reason_for(fit: Fit, slots: u64, slot: Slot) -> Bool {
  any reason in 0..reason_count {
    has_reason(fit, reason)
      and color_at(slots, slot)
        == if first_lost <= reason < swapped and moves(reason - first_lost, slot) {
          0xff
        } else {
          0
        }
  }
}

proof fn both_masks_have_reasons(fit: Fit, by_any: u64, by_all: u64, slot: Slot) {
  spec losses = u8.wrap(fit >> first_lost)

  require are_moved_by(by_any, by_all, losses), 0 < fit < 1 << reason_count

  claim has_reason_for(fit, by_any, slot) by bits
  claim has_reason_for(fit, by_all & (u64(fit != u32(losses) << first_lost) -% 1), slot) by bits
}

proof fn masks_show_close_ups(worn: Code, fit: Fit, by_any: u64, by_all: u64) {
  spec losses = u8.wrap(fit >> first_lost)
  spec by_every_reason = by_all & (u64(fit != u32(losses) << first_lost) -% 1)

  require are_moved_by(by_any, by_all, losses), 0 < fit < 1 << reason_count

  claim every slot in 0..8 {
    may_show(worn, fit, slot, color_at(move_up(worn, by_any), slot))
      and may_show(worn, fit, slot, color_at(move_up(worn, by_every_reason), slot))
  } by {
    both_masks_have_reasons(fit, by_any, by_all, slot)
    reason_shows(worn, fit, by_any, slot)
    reason_shows(worn, fit, by_every_reason, slot)
  }
}

proof fn reason_shows(worn: Code, fit: Fit, slots: u64, slot: Slot) {
  require has_reason_for(fit, slots, slot)
  claim may_show(worn, fit, slot, color_at(move_up(worn, slots), slot))

  what_moves_up(worn, slots)
  prove every reason in 0..reason_count {
    if has_reason(fit, reason) { is_close_up(close_up_for(reason, worn), worn, fit) }
  }
}

proof fn what_moves_up(worn: Code, slots: u64) {
  claim every slot in 0..8 {
    spec below = if slot % 4 == 3 { no_band } else { color_at(worn, slot + 1) }
    (color_at(slots, slot) != 0 or color_at(move_up(worn, slots), slot) == color_at(worn, slot))
      and (color_at(slots, slot) != 0xff or color_at(move_up(worn, slots), slot) == below)
  } by bits
}
