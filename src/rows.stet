// The index's storage. Each bird is in two rows: one for its left leg, which lists its right one,
// and one for its right leg, which lists its left.
part proofs/rows

import ./code { Code, Leg, Side, band_at, leg_slots }
import ./labels { Bird }
import ./verdicts { Key, Legs, Marks, Row, digit_at, digit_of, mark_at }

// A bird, and the key of each of its legs.
pub data Wearer { bird: Bird, left: Key, right: Key }

pub inline fn wearer_of(bird: Bird, worn: Code) -> Wearer {
  claim result.bird == bird and wears(result, worn)

  Wearer { bird, left: key_of(code.left_leg(worn)), right: key_of(code.right_leg(worn)) }
}

inline fn key_of(leg: Leg) -> Key {
  claim result == key_for(leg)

  key = pack(digits_of(leg))
  proof verdicts.same_digits(key, key_for(leg))
  key
}

pub inline fn digits_of(leg: Leg) -> Marks {
  claim every at in 0..4 { mark_at(result, at) == digit_of(band_at(leg, at)) }

  var marks: Marks = 0
  for slot in 0..leg_slots {
    invariant every at in 0..4 {
      mark_at(marks, at) == if at < slot { digit_of(band_at(leg, at)) } else { 0 }
    }

    digit = digit_of(band_at(leg, slot))
    prove every at in 0..4 {
      mark_at(marks | (u32(digit) << (8 * slot)), at)
        == if at == slot { mark_at(marks, at) | digit } else { mark_at(marks, at) }
    } by bits

    marks |= u32(digit) << (8 * slot)
  }

  marks
}

// Keeps the low four bits of each byte.
pub inline fn pack(marks: Marks) -> Key {
  claim every at in 0..4 { digit_at(result, at) == mark_at(marks, at) & 15 } by bits

  nibbles = marks & 0x0f0f_0f0f
  pairs = (nibbles | (nibbles >> 4)) & 0x00ff_00ff
  u16.wrap(pairs | (pairs >> 8))
}

pub spec fn wears(wearer: Wearer, worn: Code) -> Bool {
  wearer.left == key_for(code.left_leg(worn)) and wearer.right == key_for(code.right_leg(worn))
}

pub spec fn key_for(leg: Leg) -> Key {
  opaque

  claim every at in 0..4 { digit_at(result, at) == digit_of(band_at(leg, at)) }

  key_of_digits(
    digit_of(band_at(leg, 0)),
    digit_of(band_at(leg, 1)),
    digit_of(band_at(leg, 2)),
    digit_of(band_at(leg, 3)),
  )
}

pub inline fn Wearer.key_on(self, side: Side) -> Key {
  if side == 0 { @left } else { @right }
}

pub inline fn row_of(key: Key, side: Side) -> Int { 2 * Int(key) + side }

pub type Rows {
  // The entries in a leg's row on one side are from starts[2 * key + side] up to the next start.
  pub readonly starts: List<Size>,
  pub readonly other_legs: Legs,
  pub readonly wearers: List<Bird>,
}

pub spec fn is_among(wearer: Wearer, parts: [List<Wearer>]) -> Bool {
  any part in parts { part.has(wearer) }
}

// The row for the leg on this side has an entry for the bird, with its other leg.
pub spec fn Rows.has(self, wearer: Wearer, side: Side) -> Bool {
  row = @row(row_of(wearer.key_on(side), side))
  any entry in row.start..row.end { @has_at(wearer, side, entry) }
}

pub spec fn Rows.has_at(self, wearer: Wearer, side: Side, entry: Int) -> Bool {
  @wearers.get(entry) == wearer.bird
    and @other_legs.key_in(@row(row_of(wearer.key_on(side), side)), entry)
      == wearer.key_on(1 - side)
}

// There's an entry for each of these birds on each side, and no other.
pub spec fn Rows.are_for(self, parts: [List<Wearer>]) -> Bool {
  (every start in @starts { start <= @wearers.size }) and every wearer: Wearer {
    every side in 0..2 { @has(wearer, side) == is_among(wearer, parts) }
  }
}

// Each key has to be below `key_count`.
pub fn Rows.new(parts: [List<Wearer>], key_count: Size) -> Rows {
  claim result.are_for(parts)

  var filling = Filling.new(count_entries(parts, 2 * key_count))
  for done, part in parts {
    invariant filling.room.sum() + 2 * count_of(parts[..done]) == 2 * count_of(parts)

    for at, wearer in part {
      invariant filling.room.sum() + 2 * (count_of(parts[..done]) + at) == 2 * count_of(parts)
      invariant every other: Wearer {
        every side in 0..2 {
          filling.has(other, side) == (is_among(other, parts[..done]) or part[..at].has(other))
        }
      }

      filling.place(wearer, 0)
      filling.place(wearer, 1)
    }
  }

  take filling.rows
}

fn count_entries(parts: [List<Wearer>], row_count: Size) -> List<Size> {
  claim result.sum() == 2 * count_of(parts)

  var sizes = List<Size>.filled(row_count, 0)
  for done, part in parts {
    for at, wearer in part {
      invariant sizes.sum() == 2 * (count_of(parts[..done]) + at)

      sizes[row_of(wearer.left, 0)] += 1
      sizes[row_of(wearer.right, 1)] += 1
    }
  }

  sizes
}

// Rows that are being filled from their starts, and how much room each has left.
type Filling { rows: Rows, room: List<Size> }
  claim @rows.starts.size == @room.size + 1 and are_starts(@rows.starts, @rows.wearers.size)
  claim every number, left in @room { left <= @rows.starts[number + 1] - @rows.starts[number] }

fn Filling.new(take sizes: List<Size>) -> Filling {
  claim result.room == old sizes
  claim every wearer: Wearer {
    every side in 0..2 { not result.has(wearer, side) }
  }

  var starts = List<Size>.filled(sizes.size + 1, 0)
  for row in 0..sizes.size {
    invariant every done in 0..row { starts[done + 1] == starts[done] + sizes[done] }

    starts[row + 1] = starts[row] + sizes[row]
  }

  total = starts[sizes.size]
  Filling {
    rows: Rows { starts, other_legs: Legs.new(total), wearers: List.filled(total, u32(0)) },
    room: sizes,
  }
}

inline fn Filling.place(edit self, wearer: Wearer, side: Side) {
  claim @room.sum() == old @room.sum() - 1
  claim every other: Wearer {
    every on in 0..2 {
      @has(other, on) == ((old self).has(other, on) or other == wearer and on == side)
    }
  }

  number = row_of(wearer.key_on(side), side)
  row = Row { start: @rows.starts[number], end: @rows.starts[number + 1] }
  entry = row.end - @room[number]
  @room[number] -= 1
  @rows.other_legs.set(row, entry, wearer.key_on(1 - side))
  @rows.wearers[entry] = wearer.bird
}

// A key that's too large to have a row gets an empty one.
pub inline fn Rows.row(self, number: Int) -> Row {
  if 0 <= number < @starts.size - 1 {
    Row { start: @starts[number], end: @starts[number + 1] }
  } else {
    Row { start: 0, end: 0 }
  }
}

// Lists each key that has a row on either side.
pub fn Rows.used_keys(self) -> List<Key> {
  claim every wearer: Wearer {
    every side in 0..2 {
      if @has(wearer, side) { result.has(wearer.key_on(side)) }
    }
  }

  var keys = List<Key>()
  for key in 0..@starts.size / 2 {
    invariant every done: Key {
      every side in 0..2 {
        if done < key and @row(row_of(done, side)).start < @row(row_of(done, side)).end {
          keys.has(done)
        }
      }
    }

    (left, right) = (@row(row_of(u16(key), 0)), @row(row_of(u16(key), 1)))
    if left.start < left.end or right.start < right.end { keys.push(u16(key)) }
  }

  keys
}
