// Looks for a name that's used twice, by the names' hashes.
import sorted/numbers
import ./mixing { golden_fraction }
import ./speller { low_bytes }

// Hashes the first `size` bytes.
pub inline fn hash_of(text: [u8], size: Size) -> u64 {
  var hash: u64 = 0, at = 0
  while size - at > 8 {
    hash = mix(hash ^ text.load_le64(at))
    at += 8
  }

  mix(hash ^ (text[at..].load_le64_padded() & low_bytes(size - at))) *% golden_fraction
}

inline fn mix(word: u64) -> u64 { word.mul_high(golden_fraction) ^ (word *% golden_fraction) }

// Whether any hash is in these lists twice. Each hash hits a bit, and only those whose bit was
// hit twice have to be sorted.
pub simd fn has_repeat(lists: [List<u64>]) -> Bool {
  var hits = List.filled(lists.sum(list => list.size) / 4 + 1, Hits {})
  for list in lists {
    for hash in list {
      edit word = hits[word_of(hash, hits.size)]
      word.twice |= word.once & bit_of(hash)
      word.once |= bit_of(hash)
    }
  }

  var suspects = List<u64>()
  for list in lists {
    for hash in list {
      if hits[word_of(hash, hits.size)].twice & bit_of(hash) != 0 { suspects.push(hash) }
    }
  }

  numbers.sort_u64s(edit suspects)
  for at in 1..suspects.size {
    if suspects[at] == suspects[at - 1] { return true }
  }

  false
}

data Hits { once: u64 = 0, twice: u64 = 0 }

inline fn word_of(hash: u64, word_count: Size) -> Int { Int(hash.mul_high(u64(word_count))) }
inline fn bit_of(hash: u64) -> u64 { u64(1) << ((hash >> 24) & 63) }
