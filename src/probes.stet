// Works out which keys' rows a search has to go through, from what was seen of one leg.
part of index

// What was seen of one leg.
data SeenLeg {
  marks: Marks,
  key: Key,          // It has 0 in the open slots.
  open: u32,         // A bit for each slot that could have any color.
  known_bands: Int,  // How many had their color made out.
}

inline fn Index.seen_leg(self, seen: Pattern, side: Side) -> SeenLeg {
  claim if seen.is_valid(@color_count) {
    result.is_valid(@max_bands) and result.marks == marks_for(seen.on(side))
  }

  leg = seen.on(side)
  digits = if @has_shared_digits { digits_of(leg.colors) } else { leg.colors.swap_bytes() }
  proof if seen.is_valid(@color_count) {
    verdicts.digits_are_right()
    seen_leg_is_valid(leg, digits, @max_bands)
  }

  SeenLeg.new(digits, leg.unread, leg.hidden, @max_bands)
}

// Multiplying by this puts a byte in every slot of the marks.
const each_slot: u32 = 0x0101_0101

// The bit just above each slot's digit. The marks for unread and hidden both have it.
const above_digits: u32 = each_slot * (verdicts.max_digit + 1)

inline fn SeenLeg.new(
  digits: Marks,
  unread_slots: Leg,
  hidden_slots: Leg,
  max_bands: code.BandCount,
) -> SeenLeg {
  // These turn each 0xff into its mark. Marks have their slots in the opposite order to a leg's.
  unread = unread_slots.swap_bytes() & (each_slot * verdicts.unread)
  hidden = hidden_slots.swap_bytes() & (each_slot * verdicts.hidden)

  // No bird has a band below these slots, so a hidden slot there can only be empty.
  worn_slots = u32((u64(1) << (8 * max_bands)) - 1)

  // Adding the highest digit to any but 0 carries into the bit above.
  known = (digits + each_slot * verdicts.max_digit) & above_digits
  SeenLeg {
    marks: digits | unread | hidden,
    key: pack(digits),
    open: (unread | (hidden & worn_slots)) & above_digits,
    known_bands: known.count_ones(),
  }
}

// A key whose rows are worth a search. It's packed like a match, with the key where the bird would
// be.
pub type Probe = Match

inline fn key_in(probe: Probe) -> Key { u16(probe >> reason_count) }

inline fn add_probe(edit probes: List<Probe>, key: Key, reason: Reason) {
  claim every other: Key {
    has_number(probes, other) == (has_number(old probes, other) or other == key)
  }

  claim every other: Key {
    every why in 0..reason_count {
      gives(probes, other, why) == (gives(old probes, other, why) or other == key and why == reason)
    }
  }

  claim if all_have_reasons(old probes) { all_have_reasons(probes) }

  probe = match_of(key, only(reason))
  probes.push(probe)
}

// Replaces the probes with the key of each worn leg that fits as it is. Some may have no row.
inline fn Index.list_keys(self, seen: SeenLeg, edit probes: List<Probe>) {
  proved require seen.is_valid(@max_bands)
  claim @are_whole_probes(probes, seen.marks)

  probes.clear()
  if seen.open == 0 {
    proof only_key(seen, @max_bands)
    add_probe(edit probes, seen.key, matches.as_banded)
  } else if seen.open.is_power_of_two() {
    @try_each_digit(seen, edit probes)
  } else {
    @scan_whole_keys(seen, edit probes)
  }
}

// There's only one open slot.
inline fn Index.try_each_digit(self, seen: SeenLeg, edit probes: List<Probe>) {
  proved require seen.is_valid(@max_bands) and seen.open.is_power_of_two() and probes.is_empty()
  claim @are_whole_probes(probes, seen.marks)

  slot = seen.open.trailing_zeros() / 8
  first = Int(mark_at(seen.marks, slot) == verdicts.unread)
  proof one_open_slot(seen, @max_bands, slot)
  for digit in first..@digit_count + 1 {
    invariant every key: Key {
      if has_number(probes, key) { key_fits(seen.marks, key) }
    }

    invariant every done in first..digit { has_number(probes, with_digit(seen.key, slot, done)) }

    key = with_digit(seen.key, slot, digit)
    @prefetch_rows(key)
    add_probe(edit probes, key, matches.as_banded)
  }
}

inline fn Index.scan_whole_keys(self, seen: SeenLeg, edit probes: List<Probe>) {
  proved require probes.is_empty()
  claim @are_whole_probes(probes, seen.marks)

  judge = @judges.judge_for(seen.marks)
  @scan_keys(judge, fits_unchanged, _ => only(matches.as_banded), edit probes)
  prove every key: Key {
    fits_unchanged(verdict_by(judge, key)) == key_fits(seen.marks, key)
  } by {
    verdicts.what_verdict_says(@judges, seen.marks, key)
  }
}

// Replaces the probes with the key of each worn leg that fits if it's damaged, and the reasons why.
inline fn Index.list_damaged_keys(
  self,
  seen: SeenLeg,
  side: Side,
  judge: Judge,
  edit probes: List<Probe>,
) {
  proved require seen.is_valid(@max_bands) and @judges.is_judge_for(judge, seen.marks)
  claim @are_damaged_probes(probes, seen.marks, side)

  probes.clear()
  if seen.open != 0 { return @scan_damaged_keys(seen, side, judge, edit probes) }
  @add_misread_keys(seen, side, edit probes)
  if seen.known_bands < @max_bands { @add_longer_keys(seen, side, edit probes) }
  proof damage_is_probed(self, probes, seen, side)
}

inline fn Index.scan_damaged_keys(
  self,
  seen: SeenLeg,
  side: Side,
  judge: Judge,
  edit probes: List<Probe>,
) {
  proved require probes.is_empty() and @judges.is_judge_for(judge, seen.marks)
  claim @are_damaged_probes(probes, seen.marks, side)

  @scan_keys(judge, fits_if_damaged, verdict => meaning(verdict, side), edit probes)
  proof only_damage_explains_more(side)
  prove every probe in probes {
    every reason in 0..reason_count {
      has_reason(probe, reason) == explains(verdict_by(judge, key_in(probe)), side, reason)
    }
  }
}

inline fn Index.add_misread_keys(self, seen: SeenLeg, side: Side, edit probes: List<Probe>) {
  proved require probes.is_empty()
  claim all_have_reasons(probes)
  claim every key: Key {
    every reason in 0..reason_count {
      gives(probes, key, reason) == @is_misread_key(key, seen.key, reason - leg_slots * side)
    }
  }

  // A bit for each digit in each slot that may have been misread.
  var misreads = @misread_digits(seen.key)
  while misreads != 0 {
    invariant every bit in 0..64 {
      if has_bit(misreads, bit) {
        verdicts.may_misread(@judges.misread_from, bit % 16, digit_at(seen.key, bit / 16))
      }
    }

    invariant every key: Key {
      every reason in 0..reason_count {
        spec at = reason - leg_slots * side
        gives(probes, key, reason)
          == (@is_misread_key(key, seen.key, at)
            and not has_bit(misreads, 16 * at + digit_at(key, at)))
      }
    }

    bit = masks.first_set_bit(misreads)
    misreads = masks.clear_first_set_bit(misreads)
    (slot, digit) = (bit / 16, bit % 16)
    add_probe(
      edit probes,
      with_digit(seen.key, slot, digit),
      matches.first_misread + leg_slots * side + slot,
    )
  }
}

inline fn Index.misread_digits(self, key: Key) -> u64 {
  claim every at in 0..4 {
    every digit in 0..16 {
      has_bit(result, 16 * at + digit)
        == verdicts.may_misread(@judges.misread_from, digit, digit_at(key, at))
    }
  }

  var misreads: u64 = 0
  for slot in 0..leg_slots {
    invariant every at in 0..4 {
      every digit in 0..16 {
        has_bit(misreads, 16 * at + digit)
          == (at < slot and verdicts.may_misread(@judges.misread_from, digit, digit_at(key, at)))
      }
    }

    digits = @judges.misread_from[(key >> (4 * slot)) & 15]
    misreads |= u64(digits) << (16 * slot)
  }

  misreads
}

// Adds each key that's the seen one with a band put back.
inline fn Index.add_longer_keys(self, seen: SeenLeg, side: Side, edit probes: List<Probe>) {
  proved require all_have_reasons(probes) and 0 <= seen.known_bands < leg_slots
  spec first_loss = matches.first_lost + leg_slots * side
  claim all_have_reasons(probes)
  claim every key: Key {
    every reason in 0..reason_count {
      gives(probes, key, reason)
        == (gives(old probes, key, reason)
          or reason - first_loss <= seen.known_bands
            and @is_longer_key(key, seen.key, reason - first_loss))
    }
  }

  for slot in 0..seen.known_bands + 1 {
    invariant all_have_reasons(probes)

    spec before = probes
    for digit in 1..@digit_count + 1 {
      invariant every key: Key {
        every reason in 0..reason_count {
          gives(probes, key, reason)
            == (gives(before, key, reason)
              or reason == first_loss + slot
                and @is_longer_key(key, seen.key, slot)
                and digit_at(key, slot) < digit)
        }
      }

      add_probe(
        edit probes,
        with_digit_inserted(seen.key, slot, digit),
        matches.first_lost + leg_slots * side + slot,
      )
    }
  }
}

inline fn with_digit(key: Key, slot: Height, digit: Int) -> Key {
  require 0 <= digit <= verdicts.max_digit
  claim digit_at(result, slot) == digit by bits

  key & ~u16(15 << (4 * slot)) | u16(digit << (4 * slot))
}

inline fn with_digit_inserted(key: Key, slot: Height, digit: Int) -> Key {
  require 0 <= digit <= verdicts.max_digit
  claim digit_at(result, slot) == digit by bits

  above = key & u16((1 << (4 * slot)) - 1)
  above | u16(digit << (4 * slot)) | ((key ^ above) <<% 4)
}

// Fills an empty list with a probe for each key whose verdict is wanted.
inline fn Index.scan_keys(
  self,
  judge: Judge,
  is_wanted: fn(u8) -> Bool,
  fit_for: fn(u8) -> Fit,
  edit probes: List<Probe>,
) {
  proved require probes.is_empty() and every verdict: u8 { fit_for(verdict) < 1 << reason_count }
  claim every probe in probes {
    number_in(probe) <= u16.max_value()
      and is_wanted(verdict_by(judge, key_in(probe)))
      and fit_of(probe) == fit_for(verdict_by(judge, key_in(probe)))
  }

  claim every key: Key {
    if has_key(@keys, @all_keys, key) and is_wanted(verdict_by(judge, key)) {
      has_number(probes, key)
    }
  }

  @keys.scan(@all_keys, judge, is_wanted, fit_for, _ => {}, edit probes)
  spec places = probes
  prove every one in places {
    spec verdict = verdict_by(judge, @keys.key_in(@all_keys, number_in(one)))
    is_wanted(verdict) and fit_of(one) == fit_for(verdict)
  }

  for at in 0..probes.size {
    invariant every done in 0..at {
      number_in(probes[done]) == @keys.key_in(@all_keys, number_in(places[done]))
        and fit_of(probes[done]) == fit_of(places[done])
    }

    place = probes[at]
    probes[at] = match_of(@keys.key_at(@all_keys, Int(place >> reason_count)), fit_of(place))
  }
}
