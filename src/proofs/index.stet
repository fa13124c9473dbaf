// What the index holds, and why a search of it finds just the birds that fit.
part of index

spec fn key_of(birds: Labels, bird: Bird, side: Side) -> Key {
  key_for(leg_on(birds.worn(bird), side))
}

spec fn wearer_for(birds: Labels, bird: Bird) -> Wearer {
  Wearer { bird, left: key_of(birds, bird, 0), right: key_of(birds, bird, 1) }
}

spec fn are_rows_of(filled: Rows, birds: Labels) -> Bool {
  opaque
  (every start in filled.starts { start <= filled.wearers.size }) and every wearer: Wearer {
    every side in 0..2 {
      filled.has(wearer, side)
        == (birds.all.has(wearer.bird) and wearer == wearer_for(birds, wearer.bird))
    }
  }
}

// Each bird's legs have no gaps, and only the plan's colors.
pub spec fn have_colors(birds: Labels, color_count: Int) -> Bool {
  every bird in birds.all {
    every side in 0..2 { has_colors(leg_on(birds.worn(bird), side), color_count) }
  }
}

pub spec fn has_colors(leg: Leg, color_count: Int) -> Bool {
  code.is_gapless(leg) and every at in 0..4 { band_at(leg, at) <= color_count }
}

pub proof fn written_birds_have_colors(birds: Labels, file: [u8], palette: Palette) {
  require birds.are_of(file, palette)
  claim have_colors(birds, palette.size())

  prove every at, bird in birds.all {
    every side in 0..2 { has_colors(leg_on(birds.worn(bird), side), palette.size()) }
  } by {
    prove palette.words().can_write(birds.all.map(each_bird => birds.worn(each_bird))[at])
    prove palette.words().can_write_leg(leg_on(birds.worn(bird), side))
    code.what_count_says(leg_on(birds.worn(bird), side))
  }
}

spec fn has_at_most(key: Key, bands: Int) -> Bool {
  every at in 0..4 { at < bands or digit_at(key, at) == 0 }
}

spec fn has_no_gaps(key: Key) -> Bool {
  every at in 0..3 { digit_at(key, at) != 0 or digit_at(key, at + 1) == 0 }
}

spec fn has_key(keys: Legs, row: Row, key: Key) -> Bool {
  any at in row.start..row.end { keys.key_in(row, at) == key }
}

// All that a search takes for granted about the key of a leg that some bird wears.
spec fn is_worn(key: Key, digit_count: Int, max_bands: Int, keys: Legs, all_keys: Row) -> Bool {
  has_at_most(key, max_bands)
    and has_no_gaps(key)
    and has_key(keys, all_keys, key)
    and every at in 0..4 { digit_at(key, at) <= digit_count }
}

proof fn key_has_digits(leg: Leg, color_count: Int) {
  require has_colors(leg, color_count)
  claim has_no_gaps(key_for(leg)) and every at in 0..4 {
    digit_at(key_for(leg), at) <= min(color_count, verdicts.max_digit)
  }

  verdicts.digits_are_right()
}

proof fn row_has_its_birds(index: Index, key: Key, side: Side) {
  spec (filled, birds, row) = (index.rows, index.birds, index.rows.row(row_of(key, side)))
  claim every entry in row.start..row.end {
    entry < filled.wearers.size
      and birds.all.has(filled.wearers[entry])
      and key_of(birds, filled.wearers[entry], side) == key
      and key_of(birds, filled.wearers[entry], 1 - side) == filled.other_legs.key_in(row, entry)
  } by {
    spec (bird, other) = (filled.wearers[entry], filled.other_legs.key_in(row, entry))
    spec wearer = if side == 0 {
      Wearer { bird, left: key, right: other }
    } else {
      Wearer { bird, left: other, right: key }
    }

    prove filled.has_at(wearer, side, entry)
  }

  claim every bird in birds.all {
    if key_of(birds, bird, side) == key {
      any entry in row.start..row.end { filled.wearers.get(entry) == bird }
    }
  } by {
    unfold are_rows_of(filled, birds)
    prove filled.has(wearer_for(birds, bird), side)
  }
}

// One of these matches is for an entry of this bird, and has this reason.
spec fn Index.entries_give(self, found: [Match], bird: Bird, reason: Int) -> Bool {
  any one in found {
    @rows.wearers.get(number_in(one)) == bird and has_reason(one, reason)
  }
}

proof fn entries_join(index: Index, a: [Match], b: [Match]) {
  claim every bird: Bird {
    every reason in 0..reason_count {
      index.entries_give(a + b, bird, reason)
        == (index.entries_give(a, bird, reason) or index.entries_give(b, bird, reason))
    }
  }
}

spec fn Index.verdict_on(self, seen: Marks, bird: Bird, side: Side) -> u8 {
  @judges.verdict(seen, key_of(@birds, bird, side))
}

// The leg on this side fits as it is, and the other one gives the reason.
spec fn Index.seems_whole_on(
  self,
  bird: Bird,
  side: Side,
  own: Marks,
  other: Marks,
  reason: Int,
) -> Bool {
  fits_unchanged(@verdict_on(own, bird, side))
    and explains(@verdict_on(other, bird, 1 - side), 1 - side, reason)
}

spec fn Index.seems_swapped(self, bird: Bird, side: Side, own: Marks, other: Marks) -> Bool {
  fits_unchanged(@verdict_on(own, bird, 1 - side))
    and fits_unchanged(@verdict_on(other, bird, side))
}

// The bird has this reason to fit, as far as digits can tell.
spec fn Index.seems(self, bird: Bird, seen: Pattern, reason: Int) -> Bool {
  (left, right) = (marks_for(seen.on(0)), marks_for(seen.on(1)))
  @seems_whole_on(bird, 0, left, right, reason)
    or @seems_whole_on(bird, 1, right, left, reason)
    or reason == matches.swapped and @seems_swapped(bird, 0, left, right)
}

pub spec fn Index.are_entries_for(self, found: [Match], seen: Pattern) -> Bool {
  opaque
  seen.is_valid(@color_count) and all_have_reasons(found) and every bird: Bird {
    every reason in 0..reason_count {
      @entries_give(found, bird, reason) == (@birds.all.has(bird) and @seems(bird, seen, reason))
    }
  }
}

spec fn Index.has_whole_anchors(
  self,
  found: [Match],
  anchor: Marks,
  other: Marks,
  side: Side,
) -> Bool {
  all_have_reasons(found) and every bird: Bird {
    every reason in 0..reason_count {
      @entries_give(found, bird, reason)
        == (@birds.all.has(bird)
          and (@seems_whole_on(bird, side, anchor, other, reason)
            or reason == matches.swapped and @seems_swapped(bird, side, anchor, other)))
    }
  }
}

spec fn Index.has_damaged_anchors(
  self,
  found: [Match],
  anchor: Marks,
  other: Marks,
  side: Side,
) -> Bool {
  all_have_reasons(found) and every bird: Bird {
    every reason in 0..reason_count {
      spec is_true = @birds.all.has(bird) and @seems_whole_on(bird, 1 - side, other, anchor, reason)
      if @entries_give(found, bird, reason) {
        is_true
      } else {
        not is_true or reason == matches.as_banded
      }
    }
  }
}

proof fn both_searches_suffice(
  index: Index,
  seen: Pattern,
  side: Side,
  first: [Match],
  second: [Match],
) {
  spec (anchor, other) = (marks_for(seen.on(side)), marks_for(seen.on(1 - side)))

  require seen.is_valid(index.color_count)
  require index.has_whole_anchors(first, anchor, other, side),
    index.has_damaged_anchors(second, anchor, other, side)

  claim index.are_entries_for(first + second, seen)

  entries_join(index, first, second)
}

proof fn matches_join(index: Index, a: [Match], patterns: [Pattern], b: [Match], seen: Pattern) {
  require index.are_matches_for(a, patterns), index.are_matches_for(b, [seen])
  claim index.are_matches_for(a + b, patterns + [seen])
}
