// Why the birds whose digits fit include all those whose colors do, and how the rest are dropped.
part of index

spec fn Index.are_rough_matches(self, found: [Match], seen: Pattern) -> Bool {
  seen.is_valid(@color_count)
    and all_have_reasons(found)
    and (every one in found { number_in(one) <= u32.max_value() })
    and every bird: Bird {
      every reason in 0..reason_count {
        gives(found, bird, reason) == (@birds.all.has(bird) and @seems(bird, seen, reason))
      }
    }
}

proof fn mark_shows_color(seen: LegPattern, color_count: Int, at: Height, color: Color) {
  require seen.is_valid(color_count)

  spec digits_agree = verdicts.shows(mark_at(marks_for(seen), at), verdicts.digit_of(color))
  claim if seen.shows(at, color) { digits_agree }
  claim if digits_agree and (color == 0 or color <= color_count <= verdicts.max_digit) {
    seen.shows(at, color)
  }

  claim if digits_agree and seen.is_unread(at) { color != 0 }

  verdicts.digits_are_right()
}

// What a verdict says about the colors on a leg.
proof fn verdict_on_colors(index: Index, seen: LegPattern, leg: Leg, at: Height) {
  require seen.is_valid(index.color_count), has_colors(leg, index.color_count)

  spec verdict = index.judges.verdict(marks_for(seen), key_for(leg))
  spec is_misread = matches.fits_if_misread(seen, leg, at, index.confusions)
  claim if seen.fits(leg) { fits_unchanged(verdict) }
  claim if matches.fits_if_lost(seen, leg, at) { has_bit(verdict, at + 4) }
  claim if is_misread { has_bit(verdict, at) }
  claim if has_bit(verdict, at + 4) { band_at(leg, at) != 0 }
  claim if fits_unchanged(verdict) or has_bit(verdict, at) { has_unread_bands(seen, leg) }
  claim if not index.has_shared_digits {
    fits_unchanged(verdict) == seen.fits(leg)
      and has_bit(verdict, at + 4) == matches.fits_if_lost(seen, leg, at)
      and (has_bit(verdict, at) and not fits_unchanged(verdict)) == is_misread
  }

  verdicts.what_verdict_says(index.judges, marks_for(seen), key_for(leg))
  whole_leg_by_digits(seen, leg, index.color_count, at)
  lost_band_by_digits(seen, leg, index.color_count, at)
  misread_band_by_digits(index, seen, leg, at)
}

spec fn has_unread_bands(seen: LegPattern, leg: Leg) -> Bool {
  every at in 0..4 { not seen.is_unread(at) or band_at(leg, at) != 0 }
}

spec fn fits_apart_from(seen: LegPattern, leg: Leg, slot: Height) -> Bool {
  every at in 0..4 { at == slot or seen.shows(at, band_at(leg, at)) }
}

proof fn whole_leg_by_digits(seen: LegPattern, leg: Leg, color_count: Int, slot: Height) {
  require seen.is_valid(color_count), has_colors(leg, color_count)

  spec (marks, key) = (marks_for(seen), key_for(leg))
  claim if seen.fits(leg) { key_fits(marks, key) }
  claim if fits_apart_from(seen, leg, slot) { verdicts.fits_but_for(marks, key, slot) }
  claim if key_fits(marks, key)
      or verdicts.fits_but_for(marks, key, slot) and mark_at(marks, slot) <= verdicts.max_digit {
    has_unread_bands(seen, leg)
  }

  claim if color_count <= verdicts.max_digit {
    key_fits(marks, key) == seen.fits(leg)
      and verdicts.fits_but_for(marks, key, slot) == fits_apart_from(seen, leg, slot)
  }

  mark_shows_color(seen, color_count, 0, band_at(leg, 0))
  mark_shows_color(seen, color_count, 1, band_at(leg, 1))
  mark_shows_color(seen, color_count, 2, band_at(leg, 2))
  mark_shows_color(seen, color_count, 3, band_at(leg, 3))
}

proof fn lost_band_by_digits(seen: LegPattern, leg: Leg, color_count: Int, at: Height) {
  require seen.is_valid(color_count), has_colors(leg, color_count)

  spec digits_agree = verdicts.fits_without(marks_for(seen), key_for(leg), at)
  claim if matches.fits_if_lost(seen, leg, at) { digits_agree }
  claim if digits_agree { band_at(leg, at) != 0 }
  claim if digits_agree and color_count <= verdicts.max_digit {
    matches.fits_if_lost(seen, leg, at)
  }

  spec shorter = code.leg_without_band(leg, at)
  verdicts.digits_are_right()
  mark_shows_color(seen, color_count, 0, band_at(shorter, 0))
  mark_shows_color(seen, color_count, 1, band_at(shorter, 1))
  mark_shows_color(seen, color_count, 2, band_at(shorter, 2))
  mark_shows_color(seen, color_count, 3, 0)
}

proof fn misread_band_by_digits(index: Index, seen: LegPattern, leg: Leg, at: Height) {
  require seen.is_valid(index.color_count), has_colors(leg, index.color_count)

  spec (marks, key) = (marks_for(seen), key_for(leg))
  spec digits_agree = verdicts.fits_but_for(marks, key, at)
    and verdicts.may_misread(index.judges.misread_from, digit_at(key, at), mark_at(marks, at))
  spec is_misread = matches.fits_if_misread(seen, leg, at, index.confusions)
  claim if is_misread { digits_agree or key_fits(marks, key) }
  claim if digits_agree and not index.has_shared_digits { is_misread }

  spec (worn, shown) = (band_at(leg, at), band_at(seen.colors, at))
  spec readings = index.confusions.readings_of(worn)
  verdicts.digits_are_right()
  whole_leg_by_digits(seen, leg, index.color_count, at)
  prove every read: Color {
    seen.fits(code.leg_with_color(leg, at, read))
      == (fits_apart_from(seen, leg, at) and seen.shows(at, read))
  }

  prove is_misread
    == (fits_apart_from(seen, leg, at)
      and not seen.is_hidden(at)
      and not seen.is_unread(at)
      and shown != worn
      and readings.has(shown))
  if is_misread {
    prove 1 <= worn <= index.color_count and mark_at(marks, at) == verdicts.digit_of(shown)
    prove verdicts.digit_of(worn) == verdicts.digit_of(shown)
      or verdicts.may_misread(
        index.judges.misread_from,
        verdicts.digit_of(worn),
        verdicts.digit_of(shown),
      )
  }

  if digits_agree and not index.has_shared_digits {
    prove mark_at(marks, at) == shown and digit_at(key, at) == worn and shown != worn
    prove readings.has(shown)
  }
}

// What it says about the reasons for a bird.
proof fn seeming_and_real_reasons(index: Index, bird: Bird, seen: Pattern, reason: Reason) {
  require seen.is_valid(index.color_count), index.birds.all.has(bird)

  spec worn = index.birds.worn(bird)
  spec (seems, is_real) =
    (index.seems(bird, seen, reason), is_reason(reason, worn, seen, index.confusions))
  claim if not index.has_shared_digits { seems == is_real }
  claim if is_real {
    seems or matches.is_whole(reason) and index.seems(bird, seen, matches.as_banded)
  }

  claim if seems and matches.is_whole(reason) { code.empty_slots(worn) & seen.unread == 0 }
  claim if seems and matches.first_lost <= reason < matches.swapped {
    code.color_at(worn, reason - matches.first_lost) != 0
  }

  spec (left, right, at) = (code.left_leg(worn), code.right_leg(worn), reason % leg_slots)
  prove has_colors(leg_on(worn, 0), index.color_count)
    and has_colors(leg_on(worn, 1), index.color_count)
  matches.reasons_by_leg(worn, seen, index.confusions, at)
  unread_bands_by_leg(seen, worn)
  verdict_on_colors(index, seen.on(0), left, at)
  verdict_on_colors(index, seen.on(1), right, at)
  if reason == matches.swapped {
    verdict_on_colors(index, seen.on(0), right, at)
    verdict_on_colors(index, seen.on(1), left, at)
  }
}

proof fn unread_bands_by_leg(seen: Pattern, worn: Code) {
  claim if has_unread_bands(seen.on(0), code.left_leg(worn))
      and has_unread_bands(seen.on(1), code.right_leg(worn)) {
    code.empty_slots(worn) & seen.unread == 0
  } by bits
}

proof fn rough_matches_are_exact(index: Index, found: [Match], seen: Pattern) {
  require index.are_rough_matches(found, seen), not index.has_shared_digits
  claim index.are_matches_for(found, [seen])

  prove every number: Int {
    every reason in 0..reason_count {
      gives(found, number, reason) == index.fits_by(number, seen, reason)
    }
  } by {
    if 0 <= number <= u32.max_value() {
      if index.birds.all.has(u32(number)) {
        seeming_and_real_reasons(index, u32(number), seen, reason)
      }
    }
  }
}

proof fn rough_match_has_right_bands(index: Index, found: [Match], seen: Pattern, rough: Match) {
  require index.are_rough_matches(found, seen), found.has(rough)

  spec bird = matches.bird_of(rough)
  claim index.birds.all.has(bird)
    and matches.has_right_bands(fit_of(rough), index.birds.worn(bird), seen)

  matches.what_keeps_all_bands(fit_of(rough))
  prove every reason in 0..reason_count {
    if has_reason(rough, reason) {
      index.birds.all.has(bird)
        and (not matches.is_whole(reason)
          or code.empty_slots(index.birds.worn(bird)) & seen.unread == 0)
        and (reason < matches.first_lost
          or reason >= matches.swapped
          or code.color_at(index.birds.worn(bird), reason - matches.first_lost) != 0)
    }
  } by {
    seeming_and_real_reasons(index, bird, seen, reason)
  }
}

// The kept matches have the real reasons among those that the rough ones suggest.
spec fn Index.are_rechecked(self, kept: [Match], rough: [Match], seen: Pattern) -> Bool {
  all_have_reasons(kept) and every number: Int {
    every reason in 0..reason_count {
      gives(kept, number, reason)
        == (@fits_by(number, seen, reason) and are_suggesting(rough, number, reason))
    }
  }
}

spec fn are_suggesting(rough: [Match], number: Int, reason: Int) -> Bool {
  any one in rough {
    number_in(one) == number and matches.suggests(fit_of(one), reason)
  }
}

proof fn one_more_rechecked(
  index: Index,
  kept: [Match],
  done: [Match],
  seen: Pattern,
  rough: Match,
  real: Match,
) {
  require index.are_rechecked(kept, done, seen), number_in(real) == number_in(rough)
  require every reason in 0..reason_count {
    has_reason(fit_of(real), reason)
      == (matches.suggests(fit_of(rough), reason) and index.fits_by(number_in(rough), seen, reason))
  }

  claim index.are_rechecked(
    if fit_of(real) != 0 { kept + [real] } else { kept },
    done + [rough],
    seen,
  )

  prove every number: Int {
    every reason in 0..reason_count {
      are_suggesting(done + [rough], number, reason)
        == (are_suggesting(done, number, reason)
          or number == number_in(rough) and matches.suggests(fit_of(rough), reason))
    }
  }
}

proof fn rechecked_matches_are_exact(index: Index, kept: [Match], rough: [Match], seen: Pattern) {
  require index.are_rough_matches(rough, seen), index.are_rechecked(kept, rough, seen)
  claim index.are_matches_for(kept, [seen])

  prove every one in rough {
    every why in 0..reason_count {
      if has_reason(one, why) {
        has_reason(fit_of(one), why)
          and (not matches.is_whole(why) or matches.keeps_all_bands(fit_of(one)))
      }
    }
  }

  prove every number: Int {
    every reason in 0..reason_count {
      if index.fits_by(number, seen, reason) { are_suggesting(rough, number, reason) }
    }
  } by {
    seeming_and_real_reasons(index, u32(number), seen, reason)
  }
}
