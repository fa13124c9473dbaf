// A bird that fits a sighting, and the ways in which it does, packed into one integer.
part proofs/matches

import sorted/numbers
import ./code { Code, Color, Height, Leg, Slot, band_at, color_at, no_band, slot_count }
import ./labels { Bird }
import ./mishaps { Confusions }
import ./sighting { LegPattern, Pattern }

// A set of reasons why a bird fits, with a bit for each.
pub type Fit = u32

pub const first_misread = 0  // These two are followed by a reason for each other slot.
pub const first_lost = slot_count
pub const swapped = 2 * slot_count
pub const as_banded = swapped + 1
pub const reason_count = as_banded + 1

pub type Reason = Int where 0 <= it < reason_count

pub inline fn only(reason: Int) -> Fit { u32(1) << reason }

// What each reason means. A bird that fits as banded needs no misreading to explain it.
pub spec fn is_reason(reason: Int, worn: Code, seen: Pattern, confusions: Confusions) -> Bool {
  opaque
  if reason == as_banded { return seen.fits(worn) }
  if reason == swapped { return seen.fits(code.with_legs_swapped(worn)) }
  if reason < 0 or reason >= reason_count { return false }
  slot = reason % slot_count
  if color_at(worn, slot) == no_band { return false }
  if reason >= first_lost { return seen.fits(code.without_band(worn, slot)) }
  not seen.fits(worn) and any read in confusions.readings_of(color_at(worn, slot)) {
    seen.fits(code.with_color(worn, slot, read))
  }
}

// The bird is in the high bits, so that matches sort into the register's order.
pub type Match = u64

pub inline fn match_of(bird: u64, fit: Fit) -> Match {
  claim if fit < 1 << reason_count { number_in(result) == bird and fit_of(result) == fit } by bits

  (bird << reason_count) | fit
}

pub inline fn bird_of(found: Match) -> Bird { u32(found >> reason_count) }
pub inline fn fit_of(found: Match) -> Fit { u32(found & ((1 << reason_count) - 1)) }

pub spec fn has_reason(found: Match, reason: Int) -> Bool {
  0 <= reason < reason_count and has_bit(found, reason)
}

// What's in the bird's place, which before a search ends is an entry or a key.
pub spec fn number_in(found: Match) -> Int { found >> reason_count }

pub spec fn has_bird(found: Match) -> Bool { number_in(found) <= u32.max_value() }

pub spec fn has_number(found: [Match], number: Int) -> Bool {
  any one in found { number_in(one) == number }
}

// Some match in the list has this number and this reason.
pub spec fn gives(found: [Match], number: Int, reason: Int) -> Bool {
  any one in found { number_in(one) == number and has_reason(one, reason) }
}

pub spec fn all_have_reasons(found: [Match]) -> Bool {
  every one in found { fit_of(one) != 0 }
}

// No bird is listed twice, and they're in the register's order.
pub spec fn is_in_order(found: [Match]) -> Bool {
  every at in 1..found.size { number_in(found[at - 1]) < number_in(found[at]) }
}

// Sorts the matches, and makes one of all that have the same bird. Returns how many are left.
pub inline fn sort_and_merge(edit matches: [Match]) -> Size {
  claim result <= matches.size == old matches.size and is_in_order(matches[..result])
  claim gives_the_same(matches[..result], old matches)
  claim if all_have_reasons(old matches) { all_have_reasons(matches[..result]) }

  if matches.size < 2 { return matches.size }
  numbers.sort_u64s(edit matches)

  spec sorted = matches
  prove gives_the_same(sorted, old matches)
  var last = matches[0], count: Size = 0
  for at in 1..matches.size {
    invariant count < at and matches.size == sorted.size and matches[at..] == sorted[at..]
    invariant is_merged(matches[..count] + [last], sorted[..at])

    found = matches[at]
    spec (done, before) = (matches[..count], last)
    matches[count] = last
    is_new = (found ^ last) >> reason_count != 0
    count += Int(is_new)
    last = found | (last & (u64(is_new) -% 1))
    proof merge_goes_on(done, before, sorted, at)
    prove last == (if is_new { found } else { found | before })
      and is_new == (number_in(found) != number_in(before)) by bits
  }

  spec done = matches[..count]
  matches[count] = last
  prove matches[..count + 1] == done + [last]
  count + 1
}

// Takes the reasons that were found when some colors couldn't be told apart, and returns the real
// ones. A bird that seemed to fit as banded may turn out to have been misread.
pub fn recheck(rough: Fit, worn: Code, seen: Pattern, confusions: Confusions) -> Fit {
  claim result < 1 << reason_count
  claim if seen.is_valid(255) and has_right_bands(rough, worn, seen) {
    every reason in 0..reason_count {
      has_reason(result, reason)
        == (suggests(rough, reason) and is_reason(reason, worn, seen, confusions))
    }
  }

  whole = if keeps_all_bands(rough) { recheck_whole(worn, seen, confusions) } else { 0 }
  moved = recheck_moved(rough, worn, seen)

  whole | moved
}

// The bird fits as banded, or with a band misread.
pub inline fn keeps_all_bands(fit: Fit) -> Bool {
  fit & (only(as_banded) | (only(first_lost) - 1)) != 0
}

inline fn recheck_whole(worn: Code, seen: Pattern, confusions: Confusions) -> Fit {
  spec has_unread_bands = seen.is_valid(255) and code.empty_slots(worn) & seen.unread == 0
  claim result < 1 << reason_count
  claim if has_unread_bands {
    every reason in 0..reason_count {
      has_reason(result, reason) == (is_whole(reason) and is_reason(reason, worn, seen, confusions))
    }
  }

  differences = (worn & seen.known()) ^ seen.colors
  proof {
    if has_unread_bands { what_differences_say(worn, seen, confusions) }
  }

  if differences == 0 { return only(as_banded) }
  slot = differences.leading_zeros() / 8
  is_misread = code.with_color(differences, slot, 0) == 0
    and confusions.readings_of(color_at(worn, slot)).has(color_at(seen.colors, slot))
  if is_misread { only(first_misread + slot) } else { 0 }
}

// Keeps each loss, and the swap, if it fits.
inline fn recheck_moved(rough: Fit, worn: Code, seen: Pattern) -> Fit {
  claim result < 1 << reason_count
  claim every reason in 0..reason_count {
    has_reason(result, reason)
      == (has_reason(rough, reason)
        and if reason == swapped {
          seen.fits(code.with_legs_swapped(worn))
        } else {
          not is_whole(reason) and seen.fits(code.without_band(worn, reason - first_lost))
        })
  }

  var fit: Fit = 0
  for slot in 0..slot_count {
    invariant every reason in 0..reason_count {
      has_reason(fit, reason)
        == (first_lost <= reason < first_lost + slot
          and has_reason(rough, reason)
          and seen.fits(code.without_band(worn, reason - first_lost)))
    }

    if has(rough, first_lost + slot) and seen.fits(code.without_band(worn, slot)) {
      fit = with_reason(fit, first_lost + slot)
    }
  }

  if has(rough, swapped) and seen.fits(code.with_legs_swapped(worn)) {
    fit = with_reason(fit, swapped)
  }

  fit
}

inline fn has(fit: Fit, reason: Reason) -> Bool {
  claim result == has_reason(fit, reason) by bits

  fit & only(reason) != 0
}

inline fn with_reason(fit: Fit, reason: Reason) -> Fit {
  claim (result < 1 << reason_count) == (fit < 1 << reason_count) by bits
  claim every other in 0..reason_count {
    has_reason(result, other) == (has_reason(fit, other) or other == reason)
  } by bits

  fit | only(reason)
}

// A bird that fits as banded needs no other explanation.
pub inline fn reasons_to_show(found: Match) -> Fit {
  claim result == if has_reason(found, as_banded) { only(as_banded) } else { fit_of(found) } by bits

  // That reason has the highest bit, so a fit without it is always the smaller.
  min(fit_of(found), only(as_banded))
}

// Losing either of two equal bands in a row gives the same form. This blames the lower one.
pub inline fn without_repeats(fit: Fit, worn: Code) -> Fit {
  same_as_next = code.empty_slots(worn ^ move_up(worn, u64.max_value()))
  fit & ~(u32(code.slot_bits(same_as_next)) << first_lost)
}

// Given these reasons, the bird may really be wearing this, if no band has faded.
pub spec fn is_close_up(real: Code, worn: Code, fit: Fit) -> Bool {
  opaque
  any reason in 0..reason_count {
    has_reason(fit, reason) and real == close_up_for(reason, worn)
  }
}

pub spec fn close_up_for(reason: Int, worn: Code) -> Code {
  if first_lost <= reason < swapped { code.without_band(worn, reason - first_lost) } else { worn }
}

pub spec fn may_show(worn: Code, fit: Fit, slot: Slot, color: Color) -> Bool {
  any real: Code {
    is_close_up(real, worn, fit) and color_at(real, slot) == color
  }
}

// A closer look corrects a misread color or swapped legs, but a lost band is still gone. So each
// slot may show its own color, or the one below it. These two codes have, between them, every color
// that the bird could show in each slot, unless a band has faded.
pub inline fn close_ups(worn: Code, fit: Fit) -> (Code, Code) {
  claim every real: Code {
    every slot in 0..8 {
      if is_close_up(real, worn, fit) {
        color_at(real, slot) == color_at(result.0, slot)
          or color_at(real, slot) == color_at(result.1, slot)
      }
    }
  }

  // And they have no other color.
  claim if 0 < fit < 1 << reason_count {
    every slot in 0..8 {
      may_show(worn, fit, slot, color_at(result.0, slot))
        and may_show(worn, fit, slot, color_at(result.1, slot))
    }
  }

  losses = u8.wrap(fit >> first_lost)
  (by_any, by_all) = moved_slots[losses]
  proof moved_slots_are_right(losses)
  may_be_whole = fit != u32(losses) << first_lost
  by_every_reason = by_all & (u64(may_be_whole) -% 1)
  prove every slot in 0..8 {
    every reason in 0..reason_count {
      if has_reason(fit, reason) {
        spec is_moved = first_lost <= reason < swapped and moves(reason - first_lost, slot)
        color_at(by_any, slot) == (if is_moved { 0xff } else { 0 })
          or color_at(by_every_reason, slot) == (if is_moved { 0xff } else { 0 })
      }
    }
  } by {
    one_mask_agrees(fit, by_any, by_all, slot, reason)
  }

  proof what_moves_up(worn, by_any)
  proof what_moves_up(worn, by_every_reason)
  proof {
    if 0 < fit < 1 << reason_count { masks_show_close_ups(worn, fit, by_any, by_all) }
  }

  (move_up(worn, by_any), move_up(worn, by_every_reason))
}

inline fn move_up(worn: Code, slots: u64) -> Code {
  next_below = (worn <<% 8) & 0xffff_ff00_ffff_ff00
  worn ^ ((worn ^ next_below) & slots)
}

// For each set of losses, the slots that any of them changes, and those that all of them do.
const moved_slots: [(u64, u64); 256] = list_moved_slots()

fn list_moved_slots() -> [(u64, u64); 256] {
  claim every losses in 0..256 { are_moved_by(result[losses].0, result[losses].1, u8(losses)) }

  var moved = [(u64(0), u64(0)); 256]
  for losses in 0..256 { moved[losses] = slots_moved_by(u8(losses)) }
  moved
}

fn slots_moved_by(losses: u8) -> (u64, u64) {
  claim are_moved_by(result.0, result.1, losses) by bits

  var by_any: u64 = 0, by_all = u64.max_value()
  for slot in 0..slot_count {
    if (losses >> slot) & 1 != 0 {
      by_any |= from_slot_down(slot)
      by_all &= from_slot_down(slot)
    }
  }

  (by_any, by_all)
}

fn from_slot_down(slot: Slot) -> u64 {
  (u64(0xffff_ffff) >> (8 * (slot % code.leg_slots))) << (32 - 32 * (slot / code.leg_slots))
}
