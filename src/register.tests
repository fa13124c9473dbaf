import sim
import ./model { Study }
import ./plain_register { Birds }
import ./plan as plans
import ./random_study { any_name }
import ./renaming { BadName, rename }

fn parse(file: [u8], palette: Palette, size: Size = part_size) -> Birds {
  var birds = Birds { names: [], codes: [] }, hashes = List<List<u64>?>()
  colors = Speller.new(palette)
  for part in split(file, size) {
    var reader = Reader.new(part)
    while reader.next(palette, colors) is some(entry) {
      birds.names.push(entry.name.utf8_lossy())
      birds.codes.push(entry.worn)
    }

    hashes.push(reader.finish())
  }

  check(file, palette, hashes)
  birds
}

pub fn small_plan() -> Plan { plans.parse("stock R G B\nother M\nbands 1 1") }

test "birds are read in order, and old codes may be equal" {
  register = parse("# 2026\nA1 M,R/G  # dead\n#2 M,R/G\n", small_plan().palette)
  expect register.names == ["A1", "#2"]
  expect register.codes == [0x04010000_02000000, 0x04010000_02000000]
}

test "a line that can't be understood stops the issue, since its code may be in use" {
  line = each("A2", "A2 R/G extra", "A2 R/X", "A2 R/?", "A1 B/B", "#A2 was R/G")
  expect issue(small_plan(), "A1 R/R\n{line}\n", 1, "new-") fails Invalid { .. }
}

test "new lines never run on from a last line that has no ending" {
  file = each("A1 R/R", "A1 R/R # note", "A1 R/R\r\n", "\u{feff}A1 R/R\n#")
  issued = issue(small_plan(), file, 1, "new-")
  expect parse(issued.new_file, small_plan().palette).names == ["A1", "new-1"]
}

test "a new bird isn't given a name that's in use" {
  issued = issue(small_plan(), "n1 M,M,M/M\nn3 M,M,M/M\n", 2, "n")
  expect parse(issued.new_lines, small_plan().palette).names == ["n2", "n4"]
}

test "asking for too many codes says how many there's room for" {
  // Any other code shares a band with one of these, so only B/B is left.
  expect issue(small_plan(), "A1 R/R\nA2 G/G", 2, "new-") fails TooFewCodes { available: 1 }
}

test "issuing one at a time gives the codes that issuing all at once does" (study: Study) {
  parsed = plans.parse(study.plan_text())
  var file = study.register_text().into_bytes()
  before = parse(file, parsed.palette).codes
  all_at_once = picker.pick(parsed, before, 1000)
  for _ in all_at_once { file = issue(parsed, file, 1, "new-").new_file }
  expect parse(file, parsed.palette).codes == before + all_at_once
  expect issue(parsed, file, 1, "new-") fails TooFewCodes { available: 0 }
}

test "a code is in use wherever in a comment it is, just as if it were a bird's" (study: Study) {
  parsed = plans.parse(study.plan_text())
  var file: Text = sim.one_of(["", "\u{feff}"])
  for at, bird in study.birds {
    file += sim.one_of(["{at} ", "# ", "#\t#{at} ", " # a/? ", "#{at} d,d,d,d/d,d,d,d # nest 4C1 "])
    file += bird.written()
    file += sim.one_of(["\n", "\r\n", " # and/or a,e/a\n", " # (a/a) a/a,\n"])
  }

  expected = picker.pick(parsed, parse(study.register_text(), parsed.palette).codes, 1000)
  expect parse(issue(parsed, file, expected.size, "new-").new_lines, parsed.palette).codes
    == expected
  expect issue(parsed, file, expected.size + 1, "new-") fails TooFewCodes {
    available: expected.size,
  }
}

// The plain version of naming new birds.
fn plain_lines_for(codes: [Code], palette: Palette, prefix: Str, names_in_use: Set<Text>) -> Text {
  var text = "", number = 1
  for picked in codes {
    while names_in_use.has("{prefix}{number}") { number += 1 }
    text.add("{prefix}{number} ")
    plain_register.write_code(palette, picked, edit text)
    text.push('\n')
    number += 1
  }

  text
}

test "any register is read, or refused, as the plain version would" (_seed: u8) {
  study = random_study.any_plan(sim.one_of([1, 5, 30, 250]), Sim.below(6), 2, 3)
  var file = random_study.any_register(study, Sim.below(20)).into_bytes()
  size = sim.one_of([0, 100, part_size])
  for _ in 0..6 {
    expected = plain_register.parse(file, study.palette) catch problem {
      expect parse(file, study.palette, size) fails Invalid { message: problem.message }
      return
    }

    expect parse(file, study.palette, size) == expected
    random_study.damage(edit file)
  }
}

test "a name that's used twice is found, however its lines are laid out" {
  name = each("A", "12345678", "123456789", "a-name-of-more-than-16-bytes", "grün")
  (first, second) = (each("{name} ", "\t {name}\t"), each("{name} ", " {name}  "))
  file = "{name}x R/R\n{first}R/R\n{second}G/G\n# This leaves room to read ahead.\n"
  expect parse(file, small_plan().palette, each(0, part_size)) fails Invalid {
    message: "line 3: there's already a bird named '{name}'",
  }
}

test "a line with a repeated name and a bad code is refused for its name" {
  expect parse("A1 R/R\nA1 R/X\n", small_plan().palette) fails Invalid {
    message: "line 2: there's already a bird named 'A1'",
  }
}

test "new birds are named and written as the plain version would" (_seed: u8) {
  study = random_study.any_plan(30, 0, Sim.below(3), 2)
  prefix = sim.one_of(["", "n", "n1", "n0"])
  var names = Set<Text>()
  for _ in 0..Sim.below(20) {
    names.add("{prefix}{sim.one_of(["", "", "", "", "0", "+", "9".repeat(19)])}{Sim.below(14)}")
  }

  file = names.map(name => "{name} none/none\n").join("")
  codes = picker.pick(study, parse(file, study.palette).codes, 5)
  expect issue(study, file, codes.size, prefix).new_lines
    == plain_lines_for(codes, study.palette, prefix, names).bytes
}

test "only one byte-order mark is skipped at the start of a file" {
  problem = "line 1: there's an invisible character, U+FEFF"
  expect parse("\u{feff}\u{feff}A R/R\n", small_plan().palette) fails Invalid { message: problem }
  expect plans.parse("\u{feff}\u{feff}bands 1 1\n") fails Invalid { message: problem }
}

// The owner's list, as messages give them.
const invisible = "U+00A0 U+00AD U+1680 U+2000 U+2001 U+2002 U+2003 U+2004 U+2005 U+2006 U+2007 "
  + "U+2008 U+2009 U+200A U+200B U+202F U+205F U+2060 U+3000 U+FEFF"

test "just the listed invisible characters are refused, wherever they are but in a comment" {
  palette = small_plan().palette
  (start, end) = each((0xa0, 0x3100), (0xfe00, 0x10000))
  for number in start..end {
    char = Char.of(u32(number)) else panic("these aren't surrogates")
    shown = "U+{number.hex(4).upper_ascii()}"
    if invisible.contains(shown) {
      expect_refused_outside_comments(char, shown)
    } else if not char.is_unsafe_to_print() {
      expect parse("{char}A{char} R/G", palette).names == ["{char}A{char}"]
      expect plans.parse("bands 1 1\nstock {char}").palette.names == ["{char}"]
      expect rename(palette, "A R/G", "A", "{char}").new_file == "{char} R/G".bytes
      expect Prefix.of("{char}") is not none
    }
  }
}

fn expect_refused_outside_comments(char: Char, shown: Str) {
  problem = "there's an invisible character, {shown}"
  for at in 0..="A12 R/G #".size {
    file = "\u{feff}B1 B/B\n{with_char("A12 R/G # x", at, char)}\n# This leaves room to read ahead."
    expect issue(small_plan(), file, 1, "new-") fails Invalid { message: "line 2: {problem}" }
    expect plans.parse("bands 1 1\n{with_char("stock R # x", at, char)}") fails Invalid {
      message: "line 2: {problem}",
    }
  }

  for at in 0..=2 {
    name = with_char("C1", at, char)
    expect rename(small_plan().palette, "A R/R\nB G/G\n", "B", name) fails BadName {
      message: "{problem}, in the name '{name}'",
    }

    expect Prefix.of(name) is none
  }

  expect parse("A R/G # {char}x{char}\n# {char}", small_plan().palette).names == ["A"]
  expect plans.parse("bands 1 1 # {char}\nstock R # x{char}").palette.names == ["R"]
}

fn with_char(text: Str, at: Int, char: Char) -> Text { "{text[..at]}{char}{text[at..]}" }

test "whatever is saved, the next run accepts it and finds the names that were printed" (
  drawn: Text,
) {
  study = random_study.any_plan(sim.one_of([3, 30]), Sim.below(3), 2, 3)
  var file = random_study.any_register(study, Sim.below(3)).into_bytes()
  if Sim.below(2) == 0 { _ = file.pop() }
  birds = plain_register.parse(file, study.palette) catch _ { return }
  var names = birds.names
  for _ in 0..6 {
    word = any_name(names + [drawn])
    if Sim.below(2) == 0 and not names.is_empty() {
      at = Sim.below(names.size)
      renamed = rename(study.palette, file, names[at], word) catch BadName(_) { continue }
      (file, names[at]) = (renamed.new_file, word)
    } else {
      prefix = Prefix.of(word) else continue
      issued = issue(study, file, 1, prefix) catch TooFewCodes(_) { continue }
      file = issued.new_file
      names.push(issued.new_lines.cut(' ').0.utf8_lossy())
    }

    expect parse(file, study.palette).names == names
  }
}
