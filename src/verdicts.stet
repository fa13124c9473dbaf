// Judges 64 worn legs at a time against what was seen of a leg, with or without a mishap.
//
// A color is cut down to a *digit* of four bits, so that a vector shuffle can look it up. Each slot
// has a table that says, for each digit, which explanations it leaves standing. A leg's *verdict*
// is those that all four slots leave: a low bit for each band that may have been misread, and a
// high bit for each that may have been lost. A band that was read right counts as one of the first,
// so a leg that fits as it is has all four low bits.
part proofs/verdicts

import masks
import ./code { Color, Height, Side, leg_slots, no_band }
import ./matches { Fit, Match, match_of, only }
import ./mishaps { Confusions }

// With more colors than this, some share a digit. An empty slot is 0.
pub const max_digit = 15
pub type Digit = u8 where it <= max_digit

pub inline fn digit_of(color: Color) -> Digit { digits[color] }

const digits: List<Digit> =
  List.filled_by(256, color => if color == no_band { 0 } else { shared_digit(color - 1) })

// Each round of colors is turned by another amount. The colors of issued codes have a fixed sum, so
// plain remainders would give many of those codes the same digits.
fn shared_digit(place: Int) -> Digit {
  round = place / max_digit
  u8((place + round * round * round % 17) % max_digit + 1)
}

// What was seen in a slot is a digit, or one of these.
pub const unread = 16
pub const hidden = 17
const mark_count = 18

// What was seen of a leg, with a byte for each slot. The top one is the low byte.
pub type Marks = u32

pub const lanes = 64
pub const unchanged: u8 = 0x0f

type Table = [u8; 16]
pub type Judge = [Table; leg_slots]

// A slot's table is made from what was seen there, and what was seen in the slot above, which is
// where its band would be after a loss.
pub type Judges {
  by_own: [[Table; mark_count]; leg_slots],
  by_above: [[Table; mark_count]; leg_slots],
  pub readonly misread_from: [u16; 16],  // A bit for each other digit that may be read as this one.
}
  claim every slot in 0..4 {
    every mark in 0..mark_count {
      every digit in 0..16 {
        @by_own[slot][mark][digit]
            == own_entry(slot, mark, digit, may_misread(@misread_from, digit, mark))
          and @by_above[slot][mark][digit] == above_entry(slot, mark, digit)
      }
    }
  }

pub fn Judges.new(color_count: Size, confusions: Confusions) -> Judges {
  claim lists_misreads(result.misread_from, color_count, confusions)

  misread_from = list_misreads(color_count, confusions)
  var by_own = [[[u8(0); 16]; mark_count]; leg_slots], by_above = by_own
  for slot in 0..leg_slots {
    for mark in 0..mark_count {
      for digit in 0..16 {
        by_own[slot][mark][digit] =
          own_entry(slot, mark, digit, may_misread(misread_from, digit, mark))
        by_above[slot][mark][digit] = above_entry(slot, mark, digit)
      }
    }
  }

  Judges { by_own, by_above, misread_from }
}

fn list_misreads(color_count: Size, confusions: Confusions) -> [u16; 16] {
  claim lists_misreads(result, color_count, confusions)

  var misread_from = [u16(0); 16]
  for color in 1..color_count + 1 {
    worn = digit_of(u8(color))
    readings = confusions.readings_of(u8(color))
    spec before = misread_from
    for done, read in readings {
      invariant every digit in 0..16 {
        every mark in 0..16 {
          may_misread(misread_from, digit, mark)
            == (may_misread(before, digit, mark)
              or digit == worn
                and mark != worn
                and any i in 0..done { digit_of(readings[i]) == mark })
        }
      }

      if digit_of(read) != worn { add_misread(edit misread_from, worn, digit_of(read)) }
    }
  }

  misread_from
}

inline fn add_misread(edit misread_from: [u16; 16], worn: Digit, read: Digit) {
  claim every digit in 0..16 {
    every mark in 0..16 {
      may_misread(misread_from, digit, mark)
        == (may_misread(old misread_from, digit, mark) or digit == worn and mark == read)
    }
  }

  misread_from[read] |= u16(1) << worn
}

pub fn may_misread(misread_from: [u16; 16], digit: Int, mark: Int) -> Bool {
  0 <= mark <= max_digit and 0 <= digit <= max_digit and (u64(misread_from[mark]) >> digit) & 1 == 1
}

fn own_entry(slot: Height, mark: Int, digit: Int, is_misread: Bool) -> u8 {
  (misread_here, lost_here) = (u8(0x01) << slot, u8(0x10) << slot)
  standing = if shows(mark, digit) {
    ~(lost_here | (lost_here - 0x10))
  } else if is_misread {
    misread_here
  } else {
    0
  }

  if digit == 0 { standing } else { standing | lost_here }
}

// A bit for the loss of each band above this slot.
fn above_entry(slot: Height, mark: Int, digit: Int) -> u8 {
  if shows(mark, digit) { (u8(0x10) << slot) - 0x10 } else { 0 }
}

pub fn shows(mark: Int, digit: Int) -> Bool {
  mark == digit or mark == hidden or (mark == unread and digit != 0)
}

pub inline fn Judges.judge_for(self, seen: Marks) -> Judge {
  claim @is_judge_for(result, seen)

  var judge = [[u8(0); 16]; leg_slots]
  for slot in 1..leg_slots {
    own = @by_own[slot][mark_at(seen, slot)]
    above = @by_above[slot][mark_at(seen, slot - 1)]
    for digit in 0..16 { judge[slot][digit] = own[digit] | above[digit] }
  }

  // Nothing is above the top slot. Its table rules out every loss if the leg was seen to be full.
  bottom = mark_at(seen, leg_slots - 1)
  possible = if (bottom == 0) | (bottom == hidden) { u8(0xff) } else { unchanged }
  top = @by_own[0][mark_at(seen, 0)]
  for digit in 0..16 { judge[0][digit] = top[digit] & possible }
  prove every digit in 0..16 { judge[0][digit] == @slot_verdict(seen, 0, digit) }
  prove every digit in 0..16 { judge[1][digit] == @slot_verdict(seen, 1, digit) }
  prove every digit in 0..16 { judge[2][digit] == @slot_verdict(seen, 2, digit) }
  prove every digit in 0..16 { judge[3][digit] == @slot_verdict(seen, 3, digit) }
  judge
}

pub inline fn mark_at(seen: Marks, slot: Int) -> u8 { u8.wrap(seen >> (8 * slot)) }

// A leg's digits, with the top one in the low bits.
pub type Key = u16

// Rows of legs, one after another. A row has the low byte of each of its keys and then the high
// byte of each, so that a vector can hold a byte of each of 64 legs.
pub type Legs { bytes: List<u8> }

// The legs from `start` up to `end`.
pub data Row { start: Size, end: Size }

pub fn Legs.new(count: Size) -> Legs { Legs { bytes: List.filled(2 * count + lanes, u8(0)) } }

pub inline fn Legs.set(edit self, row: Row, at: Size, key: Key) {
  claim if row.start <= at < row.end { @key_in(row, at) == key }
  claim every other: Row {
    every place in other.start..other.end {
      if row.start <= at < row.end
          and (other == row and place != at or other.end <= row.start or row.end <= other.start) {
        @key_in(other, place) == (old self).key_in(other, place)
      }
    }
  }

  (@bytes[row.start + at], @bytes[row.end + at]) = (u8.wrap(key), u8(key >> 8))
}

pub inline fn Legs.key_at(self, row: Row, at: Size) -> Key {
  claim result == @key_in(row, at)

  u16(@bytes[row.start + at]) | (u16(@bytes[row.end + at]) << 8)
}

// Fetches the first cache lines from this leg on.
pub inline fn Legs.prefetch<line_count>(self, start: Size) {
  for line in 0..line_count { @bytes.prefetch(2 * start + 64 * line) }
}

// Adds a match for each leg in the row whose verdict is wanted, with its position where the bird
// would be. Each position is also given to `fetch`.
pub inline fn Legs.scan(
  self,
  row: Row,
  judge: Judge,
  is_wanted: fn(u8) -> Bool,
  fit_for: fn(u8) -> Fit,
  fetch: fn(Size),
  edit found: List<Match>,
) {
  proved require every verdict: u8 { fit_for(verdict) < 1 << matches.reason_count }
  claim (old found).is_prefix_of(found)
  claim every place in row.start..row.end {
    if is_wanted(verdict_by(judge, @key_in(row, place))) {
      matches.has_number(found[old found.size..], place)
    }
  }

  claim every one: Match {
    spec verdict = verdict_by(judge, @key_in(row, matches.number_in(one)))
    found[old found.size..].has(one)
      == (row.start <= matches.number_in(one) < row.end
        and is_wanted(verdict)
        and matches.fit_of(one) == fit_for(verdict))
  }

  var at = row.start
  spec var added = List<Match>()
  while at < row.end {
    invariant every place in row.start..min(at, row.end) {
      if is_wanted(verdict_by(judge, @key_in(row, place))) { matches.has_number(added, place) }
    }

    invariant every one: Match {
      spec verdict = verdict_by(judge, @key_in(row, matches.number_in(one)))
      added.has(one)
        == (row.start <= matches.number_in(one) < min(at, row.end)
          and is_wanted(verdict)
          and matches.fit_of(one) == fit_for(verdict))
    }

    verdicts = @judge_block(row, at, judge)
    var wanted = masks.bitmask_x64(k => is_wanted(verdicts[k]))
    wanted &= u64.max_value() >> (lanes - min(row.end - at, lanes))
    while wanted != 0 {
      invariant found == old found + added
      invariant every place in row.start..min(at + lanes, row.end) {
        if is_wanted(verdict_by(judge, @key_in(row, place))) and not has_bit(wanted, place - at) {
          matches.has_number(added, place)
        }
      }

      invariant every k in 0..lanes {
        if has_bit(wanted, k) { at + k < row.end and is_wanted(verdicts[k]) }
      }

      invariant every one: Match {
        spec place = matches.number_in(one)
        spec verdict = verdict_by(judge, @key_in(row, place))
        added.has(one)
          == (row.start <= place < min(at + lanes, row.end)
            and not has_bit(wanted, place - at)
            and is_wanted(verdict)
            and matches.fit_of(one) == fit_for(verdict))
      }

      k = masks.first_set_bit(wanted)
      wanted = masks.clear_first_set_bit(wanted)
      fetch(at + k)
      found.push(match_of(u64(at + k), fit_for(verdicts[k])))
      spec added = added + [found[found.size - 1]]
    }

    at += lanes
  }
}

inline fn Legs.judge_block(self, row: Row, at: Size, judge: Judge) -> [u8; lanes] {
  claim every k in 0..lanes { result[k] == verdict_by(judge, @key_in(row, at + k)) }

  upper = @bytes[row.start + at..row.start + at + lanes]
  lower = @bytes[row.end + at..row.end + at + lanes]
  (first, second, third, fourth) = (judge[0], judge[1], judge[2], judge[3])
  var verdicts = [u8(0); lanes]
  for k in 0..lanes {
    proof digits_of_bytes(upper[k], lower[k])
    verdicts[k] =
      first[upper[k] & 15] & second[upper[k] >> 4] & third[lower[k] & 15] & fourth[lower[k] >> 4]
  }

  verdicts
}

pub inline fn fits_unchanged(verdict: u8) -> Bool { verdict & unchanged == unchanged }
pub inline fn fits_if_damaged(verdict: u8) -> Bool { (verdict != 0) & (verdict != unchanged) }

// What each verdict means on the left leg and on the right, if the other leg fits as it is.
const meanings: [[Fit; 256]; 2] = [list_meanings(0), list_meanings(1)]

pub inline fn meaning(verdict: u8, side: Side) -> Fit {
  claim result < 1 << matches.reason_count and (result != 0) == (verdict != 0)
  claim every reason in 0..matches.reason_count {
    matches.has_reason(result, reason) == explains(verdict, side, reason)
  }

  proof meanings_are_right(verdict, side)
  meanings[side][verdict]
}

fn list_meanings(side: Side) -> [Fit; 256] {
  claim every verdict in 0..256 { result[verdict] == meaning_of(u8(verdict), side) }

  var fits = [u32(0); 256]
  for verdict in 0..256 { fits[verdict] = meaning_of(u8(verdict), side) }
  fits
}

fn meaning_of(verdict: u8, side: Side) -> Fit {
  first_slot = leg_slots * side
  (misreads, losses) = (u32(verdict & 15), u32(verdict >> 4))
  whole = if fits_unchanged(verdict) {
    only(matches.as_banded)
  } else {
    misreads << (matches.first_misread + first_slot)
  }

  whole | (losses << (matches.first_lost + first_slot))
}
