// Finds the birds that a sighting could be, without looking at most of the others.
//
// Only the codes as they were banded are stored, in a row for each of their legs. A mishap leaves
// one leg as it was, so a search goes through a few rows, and judges the other legs in them.
import ./code { leg_slots }
import ./labels { Labels }
import ./matches { Fit, Match, match_of, only }
import ./mishaps { Confusions }
import ./rows { Rows, Side, Wearer, digits_of, pack, row_of }
import ./sighting { Pattern }
import ./verdicts {
  Judge, Judges, Key, Legs, Marks, Row, fits_if_damaged, fits_unchanged, meanings,
}

pub type Index {
  pub readonly birds: Labels,
  pub readonly confusions: Confusions,
  judges: Judges,
  digit_count: Int where 0 <= it <= verdicts.max_digit,
  has_shared_digits: Bool,
  max_bands: code.BandCount,
  rows: Rows,
  // Each key that has a row on either side.
  keys: Legs,
  all_keys: Row,
}

// The birds may be listed in any number of parts.
pub fn Index.new(
  color_count: Size,
  confusions: Confusions,
  take birds: Labels,
  parts: [List<Wearer>],
) -> Index {
  var all_bands: Key = 0
  for part in parts {
    for wearer in part { all_bands |= wearer.left | wearer.right }
  }

  max_bands = (16 - all_bands.leading_zeros()).ceil_div(4)
  filled = Rows.new(parts, 1 << (4 * max_bands))
  used_keys = filled.used_keys()
  all_keys = Row { start: 0, end: used_keys.size }
  var keys = Legs.new(used_keys.size)
  for at, key in used_keys { keys.set(all_keys, at, key) }
  Index {
    birds,
    confusions,
    judges: Judges.new(color_count, confusions),
    digit_count: min(color_count, verdicts.max_digit),
    has_shared_digits: color_count > verdicts.max_digit,
    max_bands,
    rows: filled,
    keys,
    all_keys,
  }
}

// Returns a match for each bird that fits any of the patterns, in the register's order.
pub fn Index.find(self, patterns: [Pattern]) -> List<Match> {
  var found = List<Match>(), probes = List<Probe>()
  for seen in patterns {
    start = found.size
    @add_entries(seen, edit probes, edit found)
    count = @identify(seen, edit found[start..])
    found.truncate(start + count)
  }

  count = matches.sort_and_merge(edit found)
  found.truncate(count)
  found
}

// Replaces each entry with its bird, and drops any that don't really fit. Returns how many are
// left.
pub inline fn Index.identify(self, seen: Pattern, edit found: [Match]) -> Size {
  for edit entry in found {
    entry = match_of(@rows.wearers[Int(entry >> matches.reason_count)], matches.fit_of(entry))
  }

  if @has_shared_digits { @recheck(seen, edit found) } else { found.size }
}

fn Index.recheck(self, seen: Pattern, edit found: [Match]) -> Size {
  var count: Size = 0
  for at in 0..found.size {
    bird = matches.bird_of(found[at])
    fit = matches.recheck(matches.fit_of(found[at]), @birds.code_of(bird), seen, @confusions)
    found[count] = match_of(bird, fit)
    count += Int(fit != 0)
  }

  count
}

// What was seen of one leg.
data SeenLeg {
  marks: Marks,
  key: Key,   // It has 0 in the open slots.
  open: u32,  // A bit for each slot that could have any color.
  color_count: Int,
}

inline fn Index.seen_leg(self, seen: Pattern, side: Side) -> SeenLeg {
  shift = 32 - 32 * side
  colors = u32.wrap(seen.colors >> shift)
  digits = if @has_shared_digits { digits_of(colors) } else { colors.swap_bytes() }
  unread = u32.wrap(seen.unread >> shift).swap_bytes() & 0x1010_1010
  hidden = u32.wrap(seen.hidden >> shift).swap_bytes() & 0x1111_1111
  worn_slots = u32((u64(1) << (8 * @max_bands)) - 1)
  SeenLeg {
    marks: digits | unread | hidden,
    key: pack(digits),
    open: (unread | (hidden & worn_slots)) & 0x1010_1010,
    color_count: ((digits + 0x0f0f_0f0f) & 0x1010_1010).count_ones(),
  }
}

// A key whose rows are worth a search. It's packed like a match, with the key where the bird would
// be.
pub type Probe = Match

inline fn key_of(probe: Probe) -> Key { u16(probe >> matches.reason_count) }

// Adds matches in no order, which have an entry where the bird would be. A bird may have several.
// The probes are scratch space.
pub simd fn Index.add_entries(
  self,
  seen: Pattern,
  edit probes: List<Probe>,
  edit found: List<Match>,
) {
  (left, right) = (@seen_leg(seen, 0), @seen_leg(seen, 1))

  // The leg that more is known of has fewer birds in its rows.
  side = Int(right.color_count > left.color_count)
  (anchor, other) = if side == 0 { (left, right) } else { (right, left) }

  // First come the birds on which that leg was seen as it is.
  other_judge = @judges.judge_for(other.marks)
  @list_keys(anchor, edit probes)
  for probe in probes {
    @scan_row(
      key_of(probe),
      side,
      other_judge,
      verdict => verdict != 0,
      verdict => meanings[1 - side][verdict],
      edit found,
    )
    @scan_row(
      key_of(probe),
      1 - side,
      other_judge,
      fits_unchanged,
      _ => only(matches.swapped),
      edit found,
    )
  }

  // On the rest it's damaged, and the other leg is as it was. Either one's rows would find them.
  anchor_judge = @judges.judge_for(anchor.marks)
  if other.color_count + 1 >= anchor.color_count
      and (other.open == 0 or anchor.open != 0 or anchor.color_count < @max_bands) {
    @list_keys(other, edit probes)
    for probe in probes {
      @scan_row(
        key_of(probe),
        1 - side,
        anchor_judge,
        fits_if_damaged,
        verdict => meanings[side][verdict],
        edit found,
      )
    }
  } else {
    @list_damaged_keys(anchor, side, anchor_judge, edit probes)
    for probe in probes {
      @scan_row(
        key_of(probe),
        side,
        other_judge,
        fits_unchanged,
        _ => matches.fit_of(probe),
        edit found,
      )
    }
  }
}

// Fetches the rows that a search is most likely to need.
pub inline fn Index.prefetch(self, seen: Pattern) {
  @prefetch_rows(@seen_leg(seen, 0).key)
  @prefetch_rows(@seen_leg(seen, 1).key)
}

inline fn Index.prefetch_rows(self, key: Key) {
  if @rows.starts.get(row_of(key, 0)) is some(start) { @rows.other_legs.prefetch<4>(start) }
}

inline fn Index.scan_row(
  self,
  key: Key,
  side: Side,
  judge: Judge,
  is_wanted: fn(u8) -> Bool,
  fit_for: fn(u8) -> Fit,
  edit found: List<Match>,
) {
  row = @rows.row(row_of(key, side))
  @rows.other_legs.scan(
    row,
    judge,
    is_wanted,
    fit_for,
    entry => @rows.wearers.prefetch(entry),
    edit found,
  )
}

// Replaces the probes with the key of each worn leg that fits as it is. Some may have no row.
inline fn Index.list_keys(self, seen: SeenLeg, edit probes: List<Probe>) {
  probes.clear()
  if seen.open == 0 {
    probes.push(match_of(seen.key, only(matches.as_banded)))
  } else if seen.open.is_power_of_two() {
    slot = seen.open.trailing_zeros() / 8
    first = Int(verdicts.mark_at(seen.marks, slot) == verdicts.unread)
    for digit in first..@digit_count + 1 {
      key = seen.key | u16(digit << (4 * slot))
      @prefetch_rows(key)
      probes.push(match_of(key, only(matches.as_banded)))
    }
  } else {
    @scan_keys(
      @judges.judge_for(seen.marks),
      fits_unchanged,
      _ => only(matches.as_banded),
      edit probes,
    )
  }
}

// Replaces the probes with the key of each worn leg that fits if it's damaged, and the reasons why.
inline fn Index.list_damaged_keys(
  self,
  seen: SeenLeg,
  side: Side,
  judge: Judge,
  edit probes: List<Probe>,
) {
  probes.clear()
  if seen.open != 0 {
    return @scan_keys(judge, fits_if_damaged, verdict => meanings[side][verdict], edit probes)
  }

  // A bit for each digit in each slot that may have been misread.
  var misreads: u64 = 0
  for slot in 0..leg_slots {
    misreads |= u64(@judges.misread_from[(seen.key >> (4 * slot)) & 15]) << (16 * slot)
  }

  while misreads != 0 {
    (slot, digit) = (misreads.trailing_zeros() / 16, misreads.trailing_zeros() % 16)
    misreads &= misreads - 1
    key = seen.key & ~u16(15 << (4 * slot)) | u16(digit << (4 * slot))
    probes.push(match_of(key, only(matches.first_misread + leg_slots * side + slot)))
  }

  if seen.color_count >= @max_bands { return }
  for slot in 0..=seen.color_count {
    above = seen.key & u16((1 << (4 * slot)) - 1)
    for digit in 1..=@digit_count {
      key = above | u16(digit << (4 * slot)) | ((seen.key - above) << 4)
      probes.push(match_of(key, only(matches.first_lost + leg_slots * side + slot)))
    }
  }
}

// Fills an empty list with a probe for each key whose verdict is wanted.
inline fn Index.scan_keys(
  self,
  judge: Judge,
  is_wanted: fn(u8) -> Bool,
  fit_for: fn(u8) -> Fit,
  edit probes: List<Probe>,
) {
  @keys.scan(@all_keys, judge, is_wanted, fit_for, _ => {}, edit probes)
  for edit probe in probes {
    probe =
      match_of(@keys.key_at(@all_keys, Int(probe >> matches.reason_count)), matches.fit_of(probe))
  }
}
