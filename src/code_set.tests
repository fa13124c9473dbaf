test "codes that differ in any one or two bits are kept apart" {
  var set = CodeSet.new()
  member = u64(1) << each(0..64)
  set.add_all([member, member])
  expect set.has(member) and not set.has(0)
  for bit in 0..64 {
    expect not set.has(member ^ (u64(1) << bit))
    expect set.has(u64(1) << bit) == (member == u64(1) << bit)
  }
}
