// A set of codes that stays small as it fills up.
//
// Picking spends most of its time waiting for lookups here, and makes the most when nearly every
// form is taken. So up to 64 codes that differ only in the top band of each leg share an entry,
// with a bit for each, and a crowded set still fits in the processor's cache.
import ./code { Code }

// The low three bits of each leg's top band choose the bit, and the others choose the entry.
const bit_selectors: u64 = 0x07000000_07000000

pub type CodeSet { blocks: Map<u64, u64> }

pub fn CodeSet.new() -> CodeSet {
  claim every other: Code { not result.has(other) }

  CodeSet { blocks: Map() }
}

pub inline fn CodeSet.has(self, member: Code) -> Bool {
  @blocks.get(block_of(member)) is some(bits) and bits & bit_of(member) != 0
}

pub fn CodeSet.add(edit self, member: Code) {
  claim every other: Code { @has(other) == (other == member or (old self).has(other)) }

  // No two codes in a block share a bit.
  spec bits = @blocks.get(block_of(member)) else 0
  prove every other: Code {
    if block_of(other) == block_of(member) {
      ((bits | bit_of(member)) & bit_of(other) != 0)
        == (other == member or bits & bit_of(other) != 0)
    }
  }

  @blocks.get_or_insert(block_of(member), 0) |= bit_of(member)
}

pub fn CodeSet.add_all(edit self, members: [Code]) {
  claim every other: Code { @has(other) == (members.has(other) or (old self).has(other)) }

  for member in members { @add(member) }
}

inline fn block_of(member: Code) -> u64 { member & ~bit_selectors }
inline fn bit_of(member: Code) -> u64 { u64(1) << (((member >> 53) & 0x38) | ((member >> 24) & 7)) }
