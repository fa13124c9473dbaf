import ./model { Study }
import ./plan as plans

fn small_plan() -> Plan { plans.parse("stock R G B\nother M\nbands 1 1") }

test "birds are read in order, and old codes may be equal" {
  register = parse("# 2026\nA1 M,R/G  # dead\n#2 M,R/G\n", small_plan().palette)
  expect register.names == ["A1", "#2"]
  expect register.codes == [0x04010000_02000000, 0x04010000_02000000]
}

test "a line that can't be understood stops the issue, since its code may be in use" {
  line = each("A2", "A2 R/G extra", "A2 R/X", "A2 R/?", "A1 B/B", "#A2 was R/G")
  expect issue(small_plan(), "A1 R/R\n{line}\n", 1, "new-") fails Invalid { .. }
}

test "new lines never run on from a last line that has no ending" {
  file = each("A1 R/R", "A1 R/R # note", "A1 R/R\r\n", "\u{feff}A1 R/R\n#")
  issued = issue(small_plan(), file, 1, "new-")
  expect parse(issued.new_file, small_plan().palette).names == ["A1", "new-1"]
}

test "a name that's in use is passed over" {
  issued = issue(small_plan(), "n1 M,M,M/M\nn3 M,M,M/M\n", 2, "n")
  expect parse(issued.new_lines, small_plan().palette).names == ["n2", "n4"]
}

test "asking for too many says how many there are" {
  // Any other code shares a band with one of these, so only B/B is left.
  expect issue(small_plan(), "A1 R/R\nA2 G/G", 2, "new-") fails TooFewCodes { available: 1 }
}

test "issuing one at a time gives the codes that issuing all at once does" (study: Study) {
  parsed = plans.parse(study.plan_text())
  var file = study.register_text().into_bytes()
  before = parse(file, parsed.palette).codes
  all_at_once = picker.pick(parsed, before, 1000)
  for _ in all_at_once { file = issue(parsed, file, 1, "new-").new_file }
  expect parse(file, parsed.palette).codes == before + all_at_once
  expect issue(parsed, file, 1, "new-") fails TooFewCodes { available: 0 }
}
