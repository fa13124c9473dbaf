// Why the probes for a leg miss no key that could fit it.
part of index

spec fn mark_for(seen: LegPattern, at: Height) -> u8 {
  if seen.is_hidden(at) {
    verdicts.hidden
  } else if seen.is_unread(at) {
    verdicts.unread
  } else {
    verdicts.digit_of(band_at(seen.colors, at))
  }
}

spec fn marks_for(seen: LegPattern) -> Marks {
  opaque

  claim every at in 0..4 { mark_at(result, at) == mark_for(seen, at) }

  marks_of(mark_for(seen, 0), mark_for(seen, 1), mark_for(seen, 2), mark_for(seen, 3))
}

spec fn marks_of(a: u8, b: u8, c: u8, d: u8) -> Marks {
  claim mark_at(result, 0) == a
    and mark_at(result, 1) == b
    and mark_at(result, 2) == c
    and mark_at(result, 3) == d by bits

  u32(a) | (u32(b) << 8) | (u32(c) << 16) | (u32(d) << 24)
}

// The marks are bands and then all empty or all hidden slots, and the other fields agree with them.
spec fn SeenLeg.is_valid(self, max_bands: Int) -> Bool {
  (every at in 0..4 {
    spec mark = mark_at(@marks, at)
    spec is_open = mark == verdicts.unread or mark == verdicts.hidden and at < max_bands
    mark <= verdicts.hidden
      and digit_at(@key, at) == (if mark <= verdicts.max_digit { mark } else { 0 })
      and mark_at(@open, at) == (if is_open { 0x10 } else { 0 })
      and (at == 3 or mark != 0 and mark != verdicts.hidden or mark_at(@marks, at + 1) == mark)
  })
    and @known_bands
      == Int(digit_at(@key, 0) != 0)
        + Int(digit_at(@key, 1) != 0)
        + Int(digit_at(@key, 2) != 0)
        + Int(digit_at(@key, 3) != 0)
}

proof fn seen_leg_is_valid(seen: LegPattern, digits: Marks, max_bands: code.BandCount) {
  require seen.is_valid(255),
    every at in 0..4 {
      mark_at(digits, at) == verdicts.digit_of(band_at(seen.colors, at))
    }

  spec leg = SeenLeg.new(digits, seen.unread, seen.hidden, max_bands)
  claim leg.is_valid(max_bands) and leg.marks == marks_for(seen)

  verdicts.digits_are_right()
  seen_leg_by_bits(seen, digits, max_bands)
  same_marks(leg.marks, marks_for(seen))
}

proof fn same_marks(a: Marks, b: Marks) {
  claim (a == b) == every at in 0..4 { mark_at(a, at) == mark_at(b, at) } by bits
}

proof fn seen_leg_by_bits(seen: LegPattern, digits: Marks, max_bands: code.BandCount) {
  require seen.is_valid(255)
  require every at in 0..4 {
    mark_at(digits, at) <= 15 and (mark_at(digits, at) == 0) == (band_at(seen.colors, at) == 0)
  }

  spec leg = SeenLeg.new(digits, seen.unread, seen.hidden, max_bands)
  claim leg.is_valid(max_bands) by bits
  claim every at in 0..4 {
    mark_at(leg.marks, at)
      == if seen.is_hidden(at) { 17 } else if seen.is_unread(at) { 16 } else { mark_at(digits, at) }
  } by bits
}

spec fn Index.is_worn_key(self, key: Key) -> Bool {
  is_worn(key, @digit_count, @max_bands, @keys, @all_keys)
}

spec fn Index.are_whole_probes(self, probes: [Probe], seen: Marks) -> Bool {
  every key: Key {
    if has_number(probes, key) {
      key_fits(seen, key)
    } else {
      not (@is_worn_key(key) and key_fits(seen, key))
    }
  }
}

// They may leave out that a leg fits as it is.
spec fn Index.are_damaged_probes(self, probes: [Probe], seen: Marks, side: Side) -> Bool {
  all_have_reasons(probes) and every key: Key {
    every reason in 0..reason_count {
      spec is_true = explains(@judges.verdict(seen, key), side, reason)
      if gives(probes, key, reason) {
        is_true
      } else {
        not (is_true and @is_worn_key(key) and reason != matches.as_banded)
      }
    }
  }
}

proof fn probes_find_whole_legs(index: Index, probes: [Probe], seen: Marks) {
  require index.are_whole_probes(probes, seen)
  claim every bird in index.birds.all {
    every side in 0..2 {
      has_number(probes, key_of(index.birds, bird, side))
        == fits_unchanged(index.verdict_on(seen, bird, side))
    }
  } by {
    verdicts.what_verdict_says(index.judges, seen, key_of(index.birds, bird, side))
  }
}

proof fn only_damage_explains_more(side: Side) {
  claim every verdict: u8 {
    every reason in 0..17 {
      not explains(verdict, side, reason) or fits_if_damaged(verdict)
    }
  } by bits
}

proof fn only_key(seen: SeenLeg, max_bands: code.BandCount) {
  require seen.is_valid(max_bands), seen.open == 0
  claim key_fits(seen.marks, seen.key) by bits
  claim every key: Key {
    if has_at_most(key, max_bands) and key_fits(seen.marks, key) { key == seen.key }
  } by bits
}

proof fn one_open_slot(seen: SeenLeg, max_bands: code.BandCount, slot: Height) {
  require seen.is_valid(max_bands),
    seen.open.is_power_of_two(),
    slot == seen.open.trailing_zeros() / 8

  spec first = Int(mark_at(seen.marks, slot) == verdicts.unread)
  claim every digit in 0..16 {
    digit < first or key_fits(seen.marks, with_digit(seen.key, slot, digit))
  } by bits

  claim every key: Key {
    if has_at_most(key, max_bands) and key_fits(seen.marks, key) {
      digit_at(key, slot) >= first and key == with_digit(seen.key, slot, digit_at(key, slot))
    }
  } by bits
}

spec fn Index.is_misread_key(self, key: Key, seen: Key, at: Int) -> Bool {
  0 <= at < leg_slots
    and verdicts.may_misread(@judges.misread_from, digit_at(key, at), digit_at(seen, at))
    and key == with_digit(seen, at, digit_at(key, at))
}

spec fn Index.is_longer_key(self, key: Key, seen: Key, at: Int) -> Bool {
  0 <= at < leg_slots
    and 1 <= digit_at(key, at) <= @digit_count
    and key == with_digit_inserted(seen, at, digit_at(key, at))
}

proof fn damage_is_probed(index: Index, probes: [Probe], seen: SeenLeg, side: Side) {
  spec first_loss = matches.first_lost + leg_slots * side

  require seen.is_valid(index.max_bands), seen.open == 0, all_have_reasons(probes)
  require every key: Key {
    every reason in 0..reason_count {
      gives(probes, key, reason)
        == (index.is_misread_key(key, seen.key, reason - leg_slots * side)
          or reason - first_loss <= seen.known_bands < index.max_bands
            and index.is_longer_key(key, seen.key, reason - first_loss))
    }
  }

  claim index.are_damaged_probes(probes, seen.marks, side)

  prove every key: Key {
    every reason in 0..reason_count {
      spec is_true = explains(index.judges.verdict(seen.marks, key), side, reason)
      if gives(probes, key, reason) {
        is_true
      } else {
        not (is_true and index.is_worn_key(key) and reason != matches.as_banded)
      }
    }
  } by {
    spec at = reason % leg_slots
    verdicts.what_verdict_says(index.judges, seen.marks, key)
    misreads_change_a_band(index)
    one_digit_differs(seen, index.max_bands, key, at)
    one_digit_more(seen, index.max_bands, key, at)
  }
}

proof fn misreads_change_a_band(index: Index) {
  claim every digit in 0..16 {
    every mark in 0..16 {
      if verdicts.may_misread(index.judges.misread_from, digit, mark) {
        digit != mark and digit != 0 and mark != 0
      }
    }
  }

  verdicts.digits_are_right()
}

proof fn one_digit_differs(seen: SeenLeg, max_bands: code.BandCount, key: Key, at: Height) {
  require seen.is_valid(max_bands), seen.open == 0

  spec is_same_elsewhere = key == with_digit(seen.key, at, digit_at(key, at))
  claim if is_same_elsewhere
      and digit_at(seen.key, at) != 0
      and digit_at(key, at) != digit_at(seen.key, at) {
    verdicts.fits_but_for(seen.marks, key, at)
      and not key_fits(seen.marks, key)
      and mark_at(seen.marks, at) == digit_at(seen.key, at)
  } by bits

  claim if has_at_most(key, max_bands)
      and verdicts.fits_but_for(seen.marks, key, at)
      and mark_at(seen.marks, at) <= 15 {
    is_same_elsewhere and mark_at(seen.marks, at) == digit_at(seen.key, at)
  } by bits
}

proof fn one_digit_more(seen: SeenLeg, max_bands: code.BandCount, key: Key, at: Height) {
  require seen.is_valid(max_bands), seen.open == 0

  spec is_longer = at <= seen.known_bands < max_bands
    and digit_at(key, at) != 0
    and key == with_digit_inserted(seen.key, at, digit_at(key, at))
  claim if is_longer { verdicts.fits_without(seen.marks, key, at) } by bits
  claim if has_at_most(key, max_bands)
      and has_no_gaps(key)
      and verdicts.fits_without(seen.marks, key, at) {
    is_longer
  } by bits
}
