import sim
import ./model { Study }
import ./plain_report
import ./plan as plans
import ./random_study

// Bird i is names[i], and wears codes[i].
data Register { names: List<Text>, codes: List<Code> }

fn parse(file: [u8], palette: Palette, size: Size = part_size) -> Register {
  var birds = Register { names: [], codes: [] }, hashes = List<List<u64>?>()
  colors = Speller.new(palette)
  for part in split(file, size) {
    var reader = Reader.new(part)
    while reader.next(palette, colors) is some(entry) {
      birds.names.push(entry.name.utf8_lossy())
      birds.codes.push(entry.worn)
    }

    hashes.push(reader.finish())
  }

  check(file, palette, hashes)
  birds
}

fn small_plan() -> Plan { plans.parse("stock R G B\nother M\nbands 1 1") }

test "birds are read in order, and old codes may be equal" {
  register = parse("# 2026\nA1 M,R/G  # dead\n#2 M,R/G\n", small_plan().palette)
  expect register.names == ["A1", "#2"]
  expect register.codes == [0x04010000_02000000, 0x04010000_02000000]
}

test "a line that can't be understood stops the issue, since its code may be in use" {
  line = each("A2", "A2 R/G extra", "A2 R/X", "A2 R/?", "A1 B/B", "#A2 was R/G")
  expect issue(small_plan(), "A1 R/R\n{line}\n", 1, "new-") fails Invalid { .. }
}

test "new lines never run on from a last line that has no ending" {
  file = each("A1 R/R", "A1 R/R # note", "A1 R/R\r\n", "\u{feff}A1 R/R\n#")
  issued = issue(small_plan(), file, 1, "new-")
  expect parse(issued.new_file, small_plan().palette).names == ["A1", "new-1"]
}

test "a name that's in use is passed over" {
  issued = issue(small_plan(), "n1 M,M,M/M\nn3 M,M,M/M\n", 2, "n")
  expect parse(issued.new_lines, small_plan().palette).names == ["n2", "n4"]
}

test "asking for too many says how many there are" {
  // Any other code shares a band with one of these, so only B/B is left.
  expect issue(small_plan(), "A1 R/R\nA2 G/G", 2, "new-") fails TooFewCodes { available: 1 }
}

test "issuing one at a time gives the codes that issuing all at once does" (study: Study) {
  parsed = plans.parse(study.plan_text())
  var file = study.register_text().into_bytes()
  before = parse(file, parsed.palette).codes
  all_at_once = picker.pick(parsed, before, 1000)
  for _ in all_at_once { file = issue(parsed, file, 1, "new-").new_file }
  expect parse(file, parsed.palette).codes == before + all_at_once
  expect issue(parsed, file, 1, "new-") fails TooFewCodes { available: 0 }
}

// The plain versions of reading the register and naming new birds.
fn plain_parse(file: [u8], palette: Palette) -> Register {
  var names = Set<Text>(), codes = List<Code>()
  lines.each_line(file, words => {
    [name, written] = words
      else fail Invalid { message: "expected a bird's name and its code, as in: A17 R,O/G,B" }

    if not names.add(name) {
      fail Invalid { message: "there's already a bird named '{name}'" }
    }

    codes.push(palette.parse_code(written))
  })

  Register { names: names.keys(), codes }
}

fn plain_lines_for(codes: [Code], palette: Palette, prefix: Str, names_in_use: Set<Text>) -> Text {
  var text = "", number = 1
  for picked in codes {
    while names_in_use.has("{prefix}{number}") { number += 1 }
    text.add("{prefix}{number} ")
    plain_report.write_code(palette, picked, edit text)
    text.push('\n')
    number += 1
  }

  text
}

test "any register is read, or refused, as the plain version would" (_seed: u8) {
  study = random_study.any_plan(sim.one_of([1, 5, 30, 250]), Sim.below(6), 2, 3)
  var file = random_study.any_register(study, Sim.below(20)).into_bytes()
  size = sim.one_of([0, 100, part_size])
  for _ in 0..6 {
    expected = plain_parse(file, study.palette) catch problem {
      expect parse(file, study.palette, size) fails Invalid { message: problem.message }
      return
    }

    expect parse(file, study.palette, size) == expected
    random_study.damage(edit file)
  }
}

test "a name that's used twice is found, however its lines are laid out" {
  name = each("A", "12345678", "123456789", "a-name-of-more-than-16-bytes", "grün")
  (first, second) = (each("{name} ", "\t {name}\t"), each("{name} ", " {name}  "))
  file = "{name}x R/R\n{first}R/R\n{second}G/G\n# This leaves room to read ahead.\n"
  expect parse(file, small_plan().palette, each(0, part_size)) fails Invalid {
    message: "line 3: there's already a bird named '{name}'",
  }
}

test "new birds are named and written as the plain version would" (_seed: u8) {
  study = random_study.any_plan(30, 0, Sim.below(3), 2)
  prefix = sim.one_of(["", "n", "n1", "n0"])
  var names = Set<Text>()
  for _ in 0..Sim.below(20) {
    names.add("{prefix}{sim.one_of(["", "", "", "", "0", "+", "9".repeat(19)])}{Sim.below(14)}")
  }

  file = names.map(name => "{name} none/none\n").join("")
  codes = picker.pick(study, parse(file, study.palette).codes, 5)
  expect issue(study, file, codes.size, prefix).new_lines
    == plain_lines_for(codes, study.palette, prefix, names).bytes
}
