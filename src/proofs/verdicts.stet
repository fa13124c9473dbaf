// What a verdict says about a leg's digits.
part of verdicts

pub spec fn digit_at(key: Key, at: Height) -> Int { Int((key >> (4 * at)) & 15) }

pub proof fn same_digits(a: Key, b: Key) {
  claim (a == b) == every at in 0..4 { digit_at(a, at) == digit_at(b, at) } by bits
}

// The leg looks as it was seen.
pub spec fn key_fits(seen: Marks, key: Key) -> Bool {
  every at in 0..4 { shows(mark_at(seen, at), digit_at(key, at)) }
}

// It does, apart from one slot.
pub spec fn fits_but_for(seen: Marks, key: Key, slot: Height) -> Bool {
  every at in 0..4 { at == slot or shows(mark_at(seen, at), digit_at(key, at)) }
}

// It would if it lost this band.
pub spec fn fits_without(seen: Marks, key: Key, slot: Height) -> Bool {
  digit_at(key, slot) != 0 and shows(mark_at(seen, 3), 0) and every at in 0..3 {
    shows(mark_at(seen, at), digit_at(key, if at < slot { at } else { at + 1 }))
  }
}

pub spec fn Judges.verdict(self, seen: Marks, key: Key) -> u8 {
  opaque
  @slot_verdict(seen, 0, digit_at(key, 0))
    & @slot_verdict(seen, 1, digit_at(key, 1))
    & @slot_verdict(seen, 2, digit_at(key, 2))
    & @slot_verdict(seen, 3, digit_at(key, 3))
}

spec fn Judges.slot_verdict(self, seen: Marks, slot: Height, digit: Int) -> u8 {
  entry_for(seen, slot, digit, may_misread(@misread_from, digit, mark_at(seen, slot)))
}

spec fn entry_for(seen: Marks, slot: Height, digit: Int, is_misread: Bool) -> u8 {
  own = own_entry(slot, mark_at(seen, slot), digit, is_misread)
  if slot > 0 {
    return own | above_entry(slot, mark_at(seen, slot - 1), digit)
  }

  if shows(mark_at(seen, 3), 0) { own } else { own & unchanged }
}

pub spec fn verdict_by(judge: Judge, key: Key) -> u8 {
  opaque
  judge[0][digit_at(key, 0)]
    & judge[1][digit_at(key, 1)]
    & judge[2][digit_at(key, 2)]
    & judge[3][digit_at(key, 3)]
}

pub spec fn Judges.is_judge_for(self, judge: Judge, seen: Marks) -> Bool {
  every key: Key { verdict_by(judge, key) == @verdict(seen, key) }
}

pub proof fn what_verdict_says(judges: Judges, seen: Marks, key: Key) {
  spec verdict = judges.verdict(seen, key)
  claim fits_unchanged(verdict) == key_fits(seen, key)
  claim every at in 0..4 {
    has_bit(verdict, at)
      == (key_fits(seen, key)
        or fits_but_for(seen, key, at)
          and may_misread(judges.misread_from, digit_at(key, at), mark_at(seen, at)))
  }

  claim every at in 0..4 { has_bit(verdict, at + 4) == fits_without(seen, key, at) }

  unfold judges.verdict(seen, key)
  what_entries_say(
    seen,
    key,
    may_misread(judges.misread_from, digit_at(key, 0), mark_at(seen, 0)),
    may_misread(judges.misread_from, digit_at(key, 1), mark_at(seen, 1)),
    may_misread(judges.misread_from, digit_at(key, 2), mark_at(seen, 2)),
    may_misread(judges.misread_from, digit_at(key, 3), mark_at(seen, 3)),
  )
}

proof fn what_entries_say(
  seen: Marks,
  key: Key,
  first: Bool,
  second: Bool,
  third: Bool,
  fourth: Bool,
) {
  spec verdict = entry_for(seen, 0, digit_at(key, 0), first)
    & entry_for(seen, 1, digit_at(key, 1), second)
    & entry_for(seen, 2, digit_at(key, 2), third)
    & entry_for(seen, 3, digit_at(key, 3), fourth)
  claim fits_unchanged(verdict) == key_fits(seen, key) by bits
  claim has_bit(verdict, 0) == (key_fits(seen, key) or fits_but_for(seen, key, 0) and first) by bits
  claim has_bit(verdict, 1)
    == (key_fits(seen, key) or fits_but_for(seen, key, 1) and second) by bits
  claim has_bit(verdict, 2) == (key_fits(seen, key) or fits_but_for(seen, key, 2) and third) by bits
  claim has_bit(verdict, 3)
    == (key_fits(seen, key) or fits_but_for(seen, key, 3) and fourth) by bits
  claim every at in 0..4 { has_bit(verdict, at + 4) == fits_without(seen, key, at) } by bits
}

// A digit may be misread as another just if one of its first colors may be read as one of the
// other's.
pub spec fn lists_misreads(
  misread_from: [u16; 16],
  color_count: Int,
  confusions: Confusions,
) -> Bool {
  color_count <= 255 and every digit in 0..16 {
    every mark in 0..16 {
      may_misread(misread_from, digit, mark)
        == (digit != mark and any color in 1..color_count + 1 {
          digit_of(u8(color)) == digit
            and any read in confusions.readings_of(u8(color)) { digit_of(read) == mark }
        })
    }
  }
}

const are_digits_right: Bool = digits.size == 256 and every color in 0..256 {
  if color <= max_digit { digits[color] == color } else { digits[color] != 0 }
}

// The first colors are their own digits, and only an empty slot is 0.
pub proof fn digits_are_right() {
  claim every color: Color {
    if color <= max_digit { digit_of(color) == color } else { digit_of(color) != 0 }
  }

  prove are_digits_right
}

// If the other leg fits as it is, a leg on this side with this verdict gives the bird this reason.
pub spec fn explains(verdict: u8, side: Side, reason: Int) -> Bool {
  at = reason % code.slot_count - leg_slots * side
  if reason == matches.as_banded { return fits_unchanged(verdict) }
  if reason < 0 or reason >= matches.swapped or at < 0 or at >= leg_slots { return false }
  if reason >= matches.first_lost {
    has_bit(verdict, at + 4)
  } else {
    has_bit(verdict, at) and not fits_unchanged(verdict)
  }
}

proof fn meanings_are_right(verdict: u8, side: Side) {
  spec fit = meaning_of(verdict, side)
  claim meanings[side][verdict] == fit
  claim fit < 1 << matches.reason_count and (fit != 0) == (verdict != 0) by bits
  claim every reason in 0..matches.reason_count {
    matches.has_reason(fit, reason) == explains(verdict, side, reason)
  } by bits
}

pub spec fn Legs.key_in(self, row: Row, at: Int) -> Key {
  u16(@bytes.get(row.start + at) else 0) | (u16(@bytes.get(row.end + at) else 0) << 8)
}

proof fn digits_of_bytes(upper: u8, lower: u8) {
  spec key = u16(upper) | (u16(lower) << 8)
  claim digit_at(key, 0) == upper & 15 and digit_at(key, 1) == upper >> 4 by bits
  claim digit_at(key, 2) == lower & 15 and digit_at(key, 3) == lower >> 4 by bits
}
