import sim
import ./lines { Invalid }
import ./model { Study }
import ./plain_register
import ./random_study
import ./register { parse, small_plan }

// The plain version of naming new birds.
fn plain_lines_for(codes: [Code], palette: Palette, prefix: Str, names_in_use: Set<Text>) -> Text {
  var text = "", number = 1
  for picked in codes {
    while names_in_use.has("{prefix}{number}") { number += 1 }
    text.add("{prefix}{number} ")
    plain_register.write_code(palette, picked, edit text)
    text.push('\n')
    number += 1
  }

  text
}

test "a line that can't be understood stops the issue, since its code may be in use" {
  line = each("A2", "A2 R/G extra", "A2 R/X", "A2 R/?", "A1 B/B", "#A2 was R/G")
  expect issue(small_plan(), "A1 R/R\n{line}\n", 1, "new-") fails Invalid { .. }
}

test "a comment that isn't UTF-8 stops the issue, even where it looks like a code" {
  expect issue(small_plan(), concat(["A1 R/R\n# G/", [u8(0xff)], "\n"]), 1, "new-") fails Invalid {
    message: "line 2: the line isn't UTF-8",
  }
}

test "new lines never run on from a last line that has no ending" {
  file = each("A1 R/R", "A1 R/R # note", "A1 R/R\r\n", "\u{feff}A1 R/R\n#")
  issued = issue(small_plan(), file, 1, "new-")
  expect parse(issued.new_file, small_plan().palette).names == ["A1", "new-1"]
}

test "a new bird isn't given a name that's in use" {
  issued = issue(small_plan(), "n1 M,M,M/M\nn3 M,M,M/M\n", 2, "n")
  expect parse(issued.new_lines, small_plan().palette).names == ["n2", "n4"]
}

test "asking for too many codes says how many there's room for" {
  // Any other code shares a band with one of these, so only B/B is left.
  expect issue(small_plan(), "A1 R/R\nA2 G/G", 2, "new-") fails TooFewCodes { available: 1 }
}

test "issuing one at a time gives the codes that issuing all at once does" (study: Study) {
  plan = plans.parse(study.plan_text())
  var file = study.register_text().into_bytes()
  before = parse(file, plan.palette).codes
  all_at_once = picker.pick(plan, before, 1000)
  for _ in all_at_once { file = issue(plan, file, 1, "new-").new_file }
  expect parse(file, plan.palette).codes == before + all_at_once
  expect issue(plan, file, 1, "new-") fails TooFewCodes { available: 0 }
}

test "a code is in use wherever in a comment it is, just as if it were a bird's" (study: Study) {
  plan = plans.parse(study.plan_text())
  var file: Text = sim.one_of(["", "\u{feff}"])
  for at, bird in study.birds {
    file += sim.one_of(["{at} ", "# ", "#\t#{at} ", " # a/? ", "#{at} d,d,d,d/d,d,d,d # nest 4C1 "])
    file += bird.written()
    file += sim.one_of(["\n", "\r\n", " # and/or a,e/a\n", " # (a/a) a/a,\n"])
  }

  expected = picker.pick(plan, parse(study.register_text(), plan.palette).codes, 1000)
  expect parse(issue(plan, file, expected.size, "new-").new_lines, plan.palette).codes == expected
  expect issue(plan, file, expected.size + 1, "new-") fails TooFewCodes { available: expected.size }
}

test "new birds are named and written as the plain version would" (_seed: u8) {
  plan = random_study.any_plan(30, 0, Sim.below(3), 2)
  prefix = sim.one_of(["", "n", "n1", "n0"])
  var names = Set<Text>()
  for _ in 0..Sim.below(20) {
    names.add("{prefix}{sim.one_of(["", "", "", "", "0", "+", "9".repeat(19)])}{Sim.below(14)}")
  }

  file = names.map(name => "{name} none/none\n").join("")
  codes = picker.pick(plan, parse(file, plan.palette).codes, 5)
  expect issue(plan, file, codes.size, prefix).new_lines
    == plain_lines_for(codes, plan.palette, prefix, names).bytes
}
