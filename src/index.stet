// Finds the birds that a sighting could be, without looking at most of the others.
//
// Only the codes as they were banded are stored, in a row for each of their legs. A mishap leaves
// one leg as it was, so a search goes through a few rows, and judges the other legs in them.
part probes, proofs/digits, proofs/index, proofs/probes

import masks
import ./code { Code, Color, Height, Leg, Side, band_at, leg_on, leg_slots }
import ./labels { Bird, Labels }
import ./matches {
  Fit, Match, Reason, all_have_reasons, fit_of, gives, has_number, has_reason, is_reason, match_of,
  number_in, only, reason_count,
}
import ./mishaps { Confusions }
import ./palette { Palette }
import ./rows { Rows, Wearer, digits_of, key_for, pack, row_of }
import ./sighting { LegPattern, Pattern }
import ./verdicts {
  Judge, Judges, Key, Legs, Marks, Row, digit_at, explains, fits_if_damaged, fits_unchanged,
  key_fits, mark_at, meaning, verdict_by,
}

pub type Index {
  pub readonly birds: Labels,
  pub readonly confusions: Confusions,
  pub readonly color_count: Size,
  judges: Judges,
  digit_count: Int where 0 <= it <= verdicts.max_digit,
  has_shared_digits: Bool,
  max_bands: code.BandCount,
  rows: Rows,
  // Each key that has a row on either side.
  keys: Legs,
  all_keys: Row,
}
  claim @digit_count == min(@color_count, verdicts.max_digit)
    and @has_shared_digits == (@color_count > verdicts.max_digit)
  claim @confusions.are_within(@color_count)
    and verdicts.lists_misreads(@judges.misread_from, @color_count, @confusions)
  claim are_rows_of(@rows, @birds) and have_colors(@birds, @color_count)
  claim every bird in @birds.all {
    every side in 0..2 {
      is_worn(key_of(@birds, bird, side), @digit_count, @max_bands, @keys, @all_keys)
    }
  }

// The birds may be listed in any number of parts.
pub fn Index.new(
  color_count: Size,
  confusions: Confusions,
  take birds: Labels,
  parts: [List<Wearer>],
) -> Index {
  proved require confusions.are_within(color_count)
    and have_colors(birds, color_count)
    and birds.are_listed_in(parts)
  claim identical(result.birds, old birds)
    and result.confusions == confusions
    and result.color_count == color_count

  max_bands = most_bands(parts)
  filled = Rows.new(parts, 1 << (4 * max_bands))
  (keys, all_keys) = row_of_keys(filled.used_keys())
  prove every bird in birds.all {
    every side in 0..2 {
      is_worn(
        key_of(birds, bird, side),
        min(color_count, verdicts.max_digit),
        max_bands,
        keys,
        all_keys,
      )
    }
  } by {
    spec wearer = wearer_for(birds, bird)
    prove rows.is_among(wearer, parts)
      and filled.has(wearer, side)
      and wearer.key_on(side) == key_of(birds, bird, side)
    prove has_at_most(wearer.key_on(side), max_bands)
    key_has_digits(leg_on(birds.worn(bird), side), color_count)
  }

  Index {
    birds,
    confusions,
    color_count,
    judges: Judges.new(color_count, confusions),
    digit_count: min(color_count, verdicts.max_digit),
    has_shared_digits: color_count > verdicts.max_digit,
    max_bands,
    rows: filled,
    keys,
    all_keys,
  }
}

// The most bands on any leg.
fn most_bands(parts: [List<Wearer>]) -> code.BandCount {
  claim every part in parts {
    every wearer in part {
      has_at_most(wearer.left, result) and has_at_most(wearer.right, result)
    }
  }

  var highest: Key = 0
  for done, part in parts {
    invariant every earlier in parts[..done] {
      every wearer in earlier { max(wearer.left, wearer.right) <= highest }
    }

    for wearer in part { highest = max(highest, max(wearer.left, wearer.right)) }
  }

  (16 - highest.leading_zeros()).ceil_div(4)
}

fn row_of_keys(used: [Key]) -> (Legs, Row) {
  claim every key in used { has_key(result.0, result.1, key) }

  row = Row { start: 0, end: used.size }
  var keys = Legs.new(used.size)
  for at, key in used {
    invariant every done in 0..at { keys.key_in(row, done) == used[done] }

    keys.set(row, at, key)
  }

  (keys, row)
}

// The number is a bird's, and that bird has this reason to fit the pattern.
pub spec fn Index.fits_by(self, number: Int, seen: Pattern, reason: Int) -> Bool {
  0 <= number <= u32.max_value()
    and @birds.all.has(u32(number))
    and is_reason(reason, @birds.worn(u32(number)), seen, @confusions)
}

// These have each bird that fits any of the patterns, with all of its reasons, and nothing else.
pub spec fn Index.are_matches_for(self, found: [Match], patterns: [Pattern]) -> Bool {
  all_have_reasons(found) and every number: Int {
    every reason in 0..reason_count {
      gives(found, number, reason) == any seen in patterns { @fits_by(number, seen, reason) }
    }
  }
}

// Each of them is listed once, in the register's order.
pub spec fn Index.is_answer(self, found: [Match], patterns: [Pattern]) -> Bool {
  opaque
  matches.is_in_order(found) and @are_matches_for(found, patterns)
}

// Returns a match for each bird that fits any of the patterns, in the register's order.
pub fn Index.find(self, patterns: [Pattern]) -> List<Match> {
  proved require every seen in patterns { seen.is_valid(@color_count) }
  claim @is_answer(result, patterns)

  var found = List<Match>(), probes = List<Probe>()
  for done, seen in patterns {
    // A bird that fits several patterns has a match for each, until they're merged.
    invariant @are_matches_for(found, patterns[..done])

    spec before = found
    start = found.size
    @add_entries(seen, edit probes, edit found)
    count = @identify(seen, edit found[start..])
    spec added = found[start..][..count]
    found.truncate(start + count)
    proof matches_join(self, before, patterns[..done], added, seen)
  }

  count = @put_in_order(edit found, proof_only(patterns))
  found.truncate(count)
  found
}

// Returns how many matches are left.
pub inline fn Index.put_in_order(
  self,
  edit found: [Match],
  patterns: ProofOnly<List<Pattern>>,
) -> Size {
  proved require @are_matches_for(found, patterns)
  claim result <= found.size and @is_answer(found[..result], patterns)

  matches.sort_and_merge(edit found)
}

// Replaces each entry with its bird, and drops any that don't really fit. Returns how many are
// left.
pub inline fn Index.identify(self, seen: Pattern, edit found: [Match]) -> Size {
  proved require @are_entries_for(found, seen)
  claim result <= found.size and @are_matches_for(found[..result], [seen])

  @look_up_birds(edit found)
  if @has_shared_digits { return @recheck(seen, edit found) }
  proof rough_matches_are_exact(self, found, seen)
  found.size
}

inline fn Index.look_up_birds(self, edit found: [Match]) {
  claim every one in found { number_in(one) <= u32.max_value() }
  claim if all_have_reasons(old found) { all_have_reasons(found) }
  claim every bird: Bird {
    every reason in 0..reason_count {
      gives(found, bird, reason) == @entries_give(old found, bird, reason)
    }
  }

  for at in 0..found.size {
    invariant every done in 0..at {
      spec entry = (old found)[done]
      number_in(entry) < @rows.wearers.size
        and number_in(found[done]) == @rows.wearers[number_in(entry)]
        and fit_of(found[done]) == fit_of(entry)
    }

    entry = found[at]
    found[at] = match_of(@rows.wearers[Int(entry >> reason_count)], fit_of(entry))
  }

  prove every at, one in found {
    every reason in 0..reason_count {
      has_reason(one, reason) == has_reason((old found)[at], reason)
    }
  }
}

fn Index.recheck(self, seen: Pattern, edit found: [Match]) -> Size {
  proved require @are_rough_matches(found, seen)
  claim result <= found.size and @are_matches_for(found[..result], [seen])

  var count: Size = 0
  for at in 0..found.size {
    invariant count <= at and found[at..] == (old found)[at..]

    // Only the reasons that aren't real have been dropped.
    invariant @are_rechecked(found[..count], (old found)[..at], seen)

    spec kept = found[..count]
    rough = found[at]
    proof rough_match_has_right_bands(self, old found, seen, rough)
    bird = matches.bird_of(rough)
    fit = matches.recheck(fit_of(rough), @birds.code_of(bird), seen, @confusions)
    found[count] = match_of(bird, fit)
    count += Int(fit != 0)
    proof one_more_rechecked(self, kept, (old found)[..at], seen, rough, match_of(bird, fit))
  }

  proof rechecked_matches_are_exact(self, found[..count], old found, seen)
  count
}

// Adds matches in no order, which have an entry where the bird would be. A bird may have several.
// The probes are scratch space.
pub simd fn Index.add_entries(
  self,
  seen: Pattern,
  edit probes: List<Probe>,
  edit found: List<Match>,
) {
  proved require seen.is_valid(@color_count)
  claim (old found).is_prefix_of(found) and @are_entries_for(found[old found.size..], seen)

  (left, right) = (@seen_leg(seen, 0), @seen_leg(seen, 1))

  // The leg that more is known of has fewer birds in its rows.
  side = Int(right.known_bands > left.known_bands)
  (anchor, other) = if side == 0 { (left, right) } else { (right, left) }

  // First come the birds on which that leg was seen as it is. On the rest it's damaged.
  other_judge = @judges.judge_for(other.marks)
  @add_with_whole_anchor(anchor, other, side, other_judge, edit probes, edit found)
  spec (middle, first) = (found.size, found[old found.size..])
  @add_with_damaged_anchor(anchor, other, side, other_judge, edit probes, edit found)
  proof both_searches_suffice(self, seen, side, first, found[middle..])
}

inline fn Index.add_with_whole_anchor(
  self,
  anchor: SeenLeg,
  other: SeenLeg,
  side: Side,
  other_judge: Judge,
  edit probes: List<Probe>,
  edit found: List<Match>,
) {
  proved require anchor.is_valid(@max_bands) and @judges.is_judge_for(other_judge, other.marks)
  claim (old found).is_prefix_of(found)
    and @has_whole_anchors(found[old found.size..], anchor.marks, other.marks, side)

  @list_keys(anchor, edit probes)
  proof {
    probes_find_whole_legs(self, probes, anchor.marks)
    matches.one_reason_each()
  }

  @scan_rows(
    probes,
    side,
    other_judge,
    verdict => verdict != 0,
    (_, verdict) => meaning(verdict, 1 - side),
    edit found,
  )
  spec (middle, in_place) = (found.size, found[old found.size..])
  @scan_rows(
    probes,
    1 - side,
    other_judge,
    fits_unchanged,
    (_, _) => only(matches.swapped),
    edit found,
  )
  prove found[old found.size..] == in_place + found[middle..]
  proof entries_join(self, in_place, found[middle..])
}

// The other leg is as it was, so either one's rows would find these birds.
inline fn Index.add_with_damaged_anchor(
  self,
  anchor: SeenLeg,
  other: SeenLeg,
  side: Side,
  other_judge: Judge,
  edit probes: List<Probe>,
  edit found: List<Match>,
) {
  proved require anchor.is_valid(@max_bands)
    and other.is_valid(@max_bands)
    and @judges.is_judge_for(other_judge, other.marks)
  claim (old found).is_prefix_of(found)
    and @has_damaged_anchors(found[old found.size..], anchor.marks, other.marks, side)

  anchor_judge = @judges.judge_for(anchor.marks)
  if @is_other_leg_quicker(anchor, other) {
    @list_keys(other, edit probes)
    proof probes_find_whole_legs(self, probes, other.marks)
    @scan_rows(
      probes,
      1 - side,
      anchor_judge,
      fits_if_damaged,
      (_, verdict) => meaning(verdict, side),
      edit found,
    )
  } else {
    @list_damaged_keys(anchor, side, anchor_judge, edit probes)
    prove every probe in probes {
      every reason in 0..reason_count {
        has_reason(fit_of(probe), reason) == has_reason(probe, reason)
      }
    }

    @scan_rows(probes, side, other_judge, fits_unchanged, (probe, _) => fit_of(probe), edit found)
  }
}

// Guesses whether the other leg, as it is, has fewer rows than the anchor has with any damage. The
// same birds are found either way.
//
// A band that isn't known takes a row for each digit, and so does one that the anchor may have
// lost. So the other leg can afford one known band fewer than the anchor. But if the anchor is
// fully known and too long to have lost a band, it has just the few rows of its misreadings, and
// those beat any open slot.
inline fn Index.is_other_leg_quicker(self, anchor: SeenLeg, other: SeenLeg) -> Bool {
  other.known_bands + 1 >= anchor.known_bands
    and (other.open == 0 or anchor.open != 0 or anchor.known_bands < @max_bands)
}

// Fetches the rows that a search is most likely to need.
pub inline fn Index.prefetch(self, seen: Pattern) {
  @prefetch_rows(@seen_leg(seen, 0).key)
  @prefetch_rows(@seen_leg(seen, 1).key)
}

inline fn Index.prefetch_rows(self, key: Key) {
  if @rows.starts.get(row_of(key, 0)) is some(start) { @rows.other_legs.prefetch<4>(start) }
}

// Goes through each probe's row on this side, and judges the other legs in it.
inline fn Index.scan_rows(
  self,
  probes: [Probe],
  side: Side,
  judge: Judge,
  is_wanted: fn(u8) -> Bool,
  fit_for: fn(Probe, u8) -> Fit,
  edit found: List<Match>,
) {
  proved require every probe in probes {
    every verdict: u8 {
      fit_for(probe, verdict) < 1 << reason_count
        and (fit_for(probe, verdict) != 0 or not is_wanted(verdict))
    }
  }

  claim (old found).is_prefix_of(found) and all_have_reasons(found[old found.size..])
  claim every bird: Bird {
    spec verdict = verdict_by(judge, key_of(@birds, bird, 1 - side))
    every reason in 0..reason_count {
      @entries_give(found[old found.size..], bird, reason)
        == (@birds.all.has(bird) and is_wanted(verdict) and any probe in probes {
          number_in(probe) == key_of(@birds, bird, side)
            and has_reason(fit_for(probe, verdict), reason)
        })
    }
  }

  spec var added = List<Match>()
  for probe in probes {
    spec size = found.size
    @scan_row(key_in(probe), side, judge, is_wanted, verdict => fit_for(probe, verdict), edit found)
    spec added = added + found[size..]
  }
}

inline fn Index.scan_row(
  self,
  key: Key,
  side: Side,
  judge: Judge,
  is_wanted: fn(u8) -> Bool,
  fit_for: fn(u8) -> Fit,
  edit found: List<Match>,
) {
  proved require every verdict: u8 {
    fit_for(verdict) < 1 << reason_count and (fit_for(verdict) != 0 or not is_wanted(verdict))
  }

  claim (old found).is_prefix_of(found) and all_have_reasons(found[old found.size..])
  claim every bird: Bird {
    spec verdict = verdict_by(judge, key_of(@birds, bird, 1 - side))
    every reason in 0..reason_count {
      @entries_give(found[old found.size..], bird, reason)
        == (@birds.all.has(bird)
          and key_of(@birds, bird, side) == key
          and is_wanted(verdict)
          and has_reason(fit_for(verdict), reason))
    }
  }

  row = @rows.row(row_of(key, side))
  @rows.other_legs.scan(
    row,
    judge,
    is_wanted,
    fit_for,
    entry => @rows.wearers.prefetch(entry),
    edit found,
  )

  spec added = found[old found.size..]
  proof row_has_its_birds(self, key, side)
  prove every one in added {
    spec bird = @rows.wearers[number_in(one)]
    spec verdict = verdict_by(judge, key_of(@birds, bird, 1 - side))
    @birds.all.has(bird)
      and key_of(@birds, bird, side) == key
      and is_wanted(verdict)
      and fit_of(one) == fit_for(verdict)
      and every reason in 0..reason_count {
        has_reason(one, reason) == has_reason(fit_for(verdict), reason)
      }
  } by {
    prove added.has(one)
    matches.reasons_are_in_fit(one)
  }

  prove every entry in row.start..row.end {
    spec verdict = verdict_by(judge, @rows.other_legs.key_in(row, entry))
    if is_wanted(verdict) {
      any one in added { number_in(one) == entry }
    }
  }
}
