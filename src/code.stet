// The bands on a bird, packed into one integer, and the ways in which they can be damaged.
//
// Each band is a byte. The left leg is the high half of the word, and a leg's top band is its high
// byte, so codes that begin with the same bands sort together. A leg's empty slots are at its
// bottom, which gives each arrangement of bands exactly one integer.
part proofs/code

pub const leg_slots = 4
pub const slot_count = 2 * leg_slots

// A color's number in the plan, which counts from 1.
pub type Color = u8
pub const no_band: Color = 0

// A place for a band, from the top of the left leg to the bottom of the right one.
pub type Slot = Int where 0 <= it < slot_count

pub type BandCount = Int where 0 <= it <= leg_slots

// A place for a band on one leg, from the top down.
pub type Height = Int where 0 <= it < leg_slots

// 0 for the left leg, and 1 for the right.
pub type Side = Int where 0 <= it <= 1

pub type Leg = u32
pub type Code = u64

pub inline fn join(left: Leg, right: Leg) -> Code { (u64(left) << 32) | u64(right) }
pub inline fn left_leg(code: Code) -> Leg { u32(code >> 32) }
pub inline fn right_leg(code: Code) -> Leg { u32.wrap(code) }

pub inline fn leg_on(code: Code, side: Side) -> Leg {
  if side == 0 { left_leg(code) } else { right_leg(code) }
}

// Packs a leg's colors, which are listed from the top down.
pub fn pack_leg(colors: [Color]) -> Leg {
  require colors.size <= leg_slots
  claim every at in 0..4 { band_at(result, at) == (colors.get(at) else no_band) }

  var leg: Leg = 0
  for at, color in colors {
    invariant every k in 0..4 {
      band_at(leg, k) == if k < at { colors[k] } else { no_band }
    }

    leg = with_band_added(leg, at, color)
  }

  leg
}

pub inline fn with_band_added(leg: Leg, at: Height, color: Color) -> Leg {
  claim every k in 0..4 {
    band_at(result, k) == if k == at { band_at(leg, k) | color } else { band_at(leg, k) }
  } by bits

  leg | (u32(color) << (24 - 8 * at))
}

pub inline fn band_at(leg: Leg, at: Height) -> Color { u8.wrap(leg >> (24 - 8 * at)) }

// No empty slot is above a band.
pub spec fn is_gapless(leg: Leg) -> Bool {
  every at in 0..4 { at >= band_count(leg) or band_at(leg, at) != no_band }
}

// The leg has this many bands, and each is one of these colors.
pub spec fn is_made_of(leg: Leg, colors: [Color], count: Int) -> Bool {
  every at in 0..4 {
    if at < count { colors.has(band_at(leg, at)) } else { band_at(leg, at) == no_band }
  }
}

pub inline fn band_count(leg: Leg) -> Int { leg_slots - leg.trailing_zeros() / 8 }

// Returns 0xff in each slot that has no band, and 0 in the others.
pub inline fn empty_slots(code: Code) -> u64 {
  low_bits: u64 = 0x7f7f_7f7f_7f7f_7f7f
  (~(((code & low_bits) + low_bits) | code | low_bits) >> 7) * 0xff
}

// The number of bands of this color, over both legs.
pub spec fn bands_of(code: Code, color: Color) -> Int {
  Int(color_at(code, 0) == color)
    + Int(color_at(code, 1) == color)
    + Int(color_at(code, 2) == color)
    + Int(color_at(code, 3) == color)
    + Int(color_at(code, 4) == color)
    + Int(color_at(code, 5) == color)
    + Int(color_at(code, 6) == color)
    + Int(color_at(code, 7) == color)
}

pub inline fn count_of(code: Code, color: Color) -> Int {
  claim result == bands_of(code, color) by bits

  empty_slots(code ^ (u64(color) * 0x0101_0101_0101_0101)).count_ones() / 8
}

// Takes 0xff or 0 in each slot, and returns a bit for each, with the first slot's lowest.
pub inline fn slot_bits(slots: u64) -> u8 {
  claim every slot in 0..8 { has_bit(result, slot) == has_bit(color_at(slots, slot), 0) } by bits

  // The product gathers a bit from each slot into its top byte.
  u8(((slots & 0x0101_0101_0101_0101) *% 0x8040_2010_0804_0201) >> 56)
}

pub inline fn color_at(code: Code, slot: Slot) -> Color {
  claim result == code.be_bytes()[slot]

  u8.wrap(code >> shift_of(slot))
}

pub inline fn with_color(code: Code, slot: Slot, color: Color) -> Code {
  // Only that slot changes.
  claim every at in 0..8 {
    color_at(result, at) == if at == slot { color } else { color_at(code, at) }
  } by bits

  (code & ~(u64(0xff) << shift_of(slot))) | (u64(color) << shift_of(slot))
}

pub inline fn without_band(code: Code, slot: Slot) -> Code {
  // The bands below it on the same leg each move up a slot, and the others stay where they are.
  claim every at in 0..8 {
    color_at(result, at)
      == if at < slot or at / leg_slots != slot / leg_slots {
        color_at(code, at)
      } else if at % leg_slots == leg_slots - 1 {
        no_band
      } else {
        color_at(code, at + 1)
      }
  } by bits

  whole_leg = if slot < leg_slots { u64(0xffff_ffff) << 32 } else { u64(0xffff_ffff) }
  from_slot_down = (u64.max_value() >> (8 * slot)) & whole_leg
  (code & ~from_slot_down) | (((code & from_slot_down) <<% 8) & from_slot_down)
}

pub inline fn with_legs_swapped(code: Code) -> Code {
  // Each band moves to the same height on the other leg.
  claim every at in 0..8 {
    color_at(result, at) == color_at(code, (at + leg_slots) % slot_count)
  } by bits

  code.rotate_left(32)
}

// The same changes, to one leg.
pub inline fn leg_with_color(leg: Leg, at: Height, color: Color) -> Leg {
  claim every k in 0..4 {
    band_at(result, k) == if k == at { color } else { band_at(leg, k) }
  } by bits

  left_leg(with_color(join(leg, 0), at, color))
}

pub inline fn leg_without_band(leg: Leg, at: Height) -> Leg {
  claim every k in 0..4 {
    band_at(result, k)
      == if k < at { band_at(leg, k) } else if k == 3 { no_band } else { band_at(leg, k + 1) }
  } by bits

  left_leg(without_band(join(leg, 0), at))
}

inline fn shift_of(slot: Slot) -> Int { 56 - 8 * slot }
