test "a repeated hash is found within a list or between two" (lists: List<List<u8>>) {
  hashes = lists.map(list => list.map(byte => hash_of([byte], 1)))
  expect has_repeat(hashes) == (Set.of(lists.flatten()).size < lists.flatten().size)
}

test "a name's hash doesn't depend on what follows it" (name: List<u8>, rest: List<u8>) {
  expect hash_of(name + rest, name.size) == hash_of(name, name.size)
}
