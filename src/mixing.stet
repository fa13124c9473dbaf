// The constant behind the program's hashes, and the order in which it tries codes.

// 2^64 over the golden ratio. Multiplying by it mixes a word into its high bits, and strides of
// this fraction of a range spread evenly over it. Changing it would change which codes are issued.
pub const golden_fraction: u64 = 0x9e37_79b9_7f4a_7c15
