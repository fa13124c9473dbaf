test "legs are packed from the top down, with the left one first" {
  code = join(pack_leg([1, 2]), pack_leg([3, 4, 5, 255]))
  expect code == 0x01020000_030405ff
  expect left_leg(code) == 0x01020000 and right_leg(code) == 0x030405ff
  expect color_at(code, 1) == 2 and color_at(code, 2) == no_band and color_at(code, 7) == 255
}

test "a leg's bands are counted" {
  count = each(0..=4)
  expect band_count(pack_leg(List.filled(count, each(u8(1), u8(128), u8(255))))) == count
}

test "the bands below a lost one slide up, and never onto the other leg" {
  code: Code = 0x01020304_05060708
  expect without_band(code, 0) == 0x02030400_05060708
  expect without_band(code, 3) == 0x01020300_05060708
  expect without_band(code, 4) == 0x01020304_06070800
  expect without_band(code, 6) == 0x01020304_05060800
}

expect with_color(0x01020000_03000000, 1, 9) == 0x01090000_03000000
expect with_legs_swapped(0x01020000_03000000) == 0x03000000_01020000

test "a slot is empty only if its whole byte is 0" (code: Code) {
  expect empty_slots(code).be_bytes()[..]
    == code.be_bytes().map(color => if color == no_band { u8(0xff) } else { 0 })
}

expect empty_slots(0x01800000_ff7f0100) == 0x0000ffff_000000ff
