import ./plain_report { explain }

fn forms_of(confusions: Confusions, worn: Code) -> Set<Code> {
  var forms: List<Code> = [99]
  confusions.list_forms(worn, edit forms)
  Set.of(forms)
}

test "a code may stay whole, be swapped, lose a band or have one misread" {
  var confusions = Confusions.new()
  confusions.add(2, 7)
  confusions.add(8, 3)  // This goes only one way, so 3 is never read as 8.
  expect forms_of(confusions, 0x01020000_03000000) == Set.of<Code>([
    0x01020000_03000000,
    0x03000000_01020000,
    0x02000000_03000000,
    0x01000000_03000000,
    0x01020000_00000000,
    0x01070000_03000000,
  ])
}

test "confusions don't chain, since that would take two mishaps" {
  var confusions = Confusions.new()
  confusions.add(1, 2)
  confusions.add(2, 3)
  expect not forms_of(confusions, 0x01000000_00000000).has(0x03000000_00000000)
}

test "each form is traced to its mishap" {
  worn: Code = 0x01020200_03000000
  expect explain(worn, worn) == :intact
  expect explain(worn, 0x03000000_01020200) == :swapped
  expect explain(worn, 0x02020000_03000000) == :lost(0)
  expect explain(worn, 0x01020000_03000000) == :lost(2)
  expect explain(worn, 0x01020200_00000000) == :lost(4)
  expect explain(worn, 0x02020200_03000000) == :misread(0)
}
