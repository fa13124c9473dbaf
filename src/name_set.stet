// The birds' names that have been seen in a file. It keeps only where each one is, and a few bits
// of its hash, which spare most of the comparisons.
import ./speller { low_bytes, mixer }

const tag_bits = 7

// A slot is 0 if it's free.
pub type NameSet { file: [u8], slots: List<u64> }

pub fn NameSet.new(file: [u8], max_names: Size) -> NameSet {
  NameSet { file, slots: List.filled(max_names + max_names / 2 + 1, u64(0)) }
}

// Adds the name that's at this place in the file, and is followed by a space or a tab. Returns
// false if the set already has that name.
pub inline fn NameSet.add(edit self, start: Size, size: Size) -> Bool {
  hash = hash_of(@file[start..], size)
  tag = (hash >> 24) & ((1 << tag_bits) - 1)
  var at = Int(hash.mul_high(u64(@slots.size)))
  while @slots[at] != 0 {
    if @slots[at] & ((1 << tag_bits) - 1) == tag
        and @is_named(Int(@slots[at] >> tag_bits) - 1, @file[start..][..size]) {
      return false
    }

    at = if at + 1 == @slots.size { 0 } else { at + 1 }
  }

  @slots[at] = (u64(start + 1) << tag_bits) | tag
  true
}

fn NameSet.is_named(self, start: Int, name: [u8]) -> Bool {
  @file[start..].strip_prefix(name) is some(rest) and rest.first() is some(' ' | '\t')
}

// Hashes the first `size` bytes.
inline fn hash_of(text: [u8], size: Size) -> u64 {
  var hash: u64 = 0, at = 0
  while size - at > 8 {
    hash = mix(hash ^ text.load_le64(at))
    at += 8
  }

  mix(hash ^ (text[at..].load_le64_padded() & low_bytes(size - at))) *% mixer
}

inline fn mix(word: u64) -> u64 { word.mul_high(mixer) ^ (word *% mixer) }
