import sim
import ./issuing { Prefix, TooFewCodes, issue }
import ./plain_register { Birds }
import ./plan as plans { Plan }
import ./random_study { any_name }
import ./renaming { BadName, rename }

// Reads the file in parts, as the commands do.
pub fn parse(file: [u8], palette: Palette, size: Size = part_size) -> Birds {
  speller = Speller.new(palette)
  unchecked = split(file, size).map(part => {
    var reader = Reader.new(part), birds = Birds { names: [], codes: [] }
    while reader.next(palette, speller) is some(entry) {
      birds.names.push(entry.name.utf8_lossy())
      birds.codes.push(entry.worn)
    }

    reader.finish(birds)
  })

  parts = check(file, palette, unchecked)
  Birds { names: parts.flat_map(part => part.names), codes: parts.flat_map(part => part.codes) }
}

pub fn small_plan() -> Plan { plans.parse("stock R G B\nother M\nbands 1 1") }

test "birds are read in order, and old codes may be equal" {
  register = parse("# 2026\nA1 M,R/G  # dead\n#2 M,R/G\n", small_plan().palette)
  expect register.names == ["A1", "#2"]
  expect register.codes == [0x04010000_02000000, 0x04010000_02000000]
}

test "any register is read, or refused, as the plain version would" (_seed: u8) {
  plan = random_study.any_plan(sim.one_of([1, 5, 30, 250]), Sim.below(6), 2, 3)
  var file = random_study.any_register(plan, Sim.below(20)).into_bytes()
  size = sim.one_of([0, 100, part_size])
  for _ in 0..6 {
    expected = plain_register.parse(file, plan.palette) catch problem {
      expect parse(file, plan.palette, size) fails Invalid { message: problem.message }
      return
    }

    expect parse(file, plan.palette, size) == expected
    random_study.damage(edit file)
  }
}

test "a name that's used twice is found, however its lines are laid out" {
  name = each("A", "12345678", "123456789", "a-name-of-more-than-16-bytes", "grün")
  (first, second) = (each("{name} ", "\t {name}\t"), each("{name} ", " {name}  "))
  file = "{name}x R/R\n{first}R/R\n{second}G/G\n# This leaves room to read ahead.\n"
  expect parse(file, small_plan().palette, each(0, part_size)) fails Invalid {
    message: "line 3: there's already a bird named '{name}'",
  }
}

test "a line with a repeated name and a bad code is refused for its name" {
  expect parse("A1 R/R\nA1 R/X\n", small_plan().palette) fails Invalid {
    message: "line 2: there's already a bird named 'A1'",
  }
}

test "only one byte-order mark is skipped at the start of a file" {
  problem = "line 1: there's an invisible character, U+FEFF"
  expect parse("\u{feff}\u{feff}A R/R\n", small_plan().palette) fails Invalid { message: problem }
  expect plans.parse("\u{feff}\u{feff}bands 1 1\n") fails Invalid { message: problem }
}

// The owner's list, as messages give them.
const invisible = "U+00A0 U+00AD U+1680 U+2000 U+2001 U+2002 U+2003 U+2004 U+2005 U+2006 U+2007 "
  + "U+2008 U+2009 U+200A U+200B U+202F U+205F U+2060 U+3000 U+FEFF"

test "just the listed invisible characters are refused, wherever they are but in a comment" {
  palette = small_plan().palette
  (start, end) = each((0xa0, 0x3100), (0xfe00, 0x10000))
  for number in start..end {
    char = Char.of(u32(number)) else panic("these aren't surrogates")
    shown = "U+{number.hex(4).upper_ascii()}"
    if invisible.contains(shown) {
      expect_refused_outside_comments(char, shown)
    } else if not char.is_unsafe_to_print() {
      expect parse("{char}A{char} R/G", palette).names == ["{char}A{char}"]
      expect plans.parse("bands 1 1\nstock {char}").palette.names == ["{char}"]
      expect rename(palette, "A R/G", "A", "{char}").new_file == "{char} R/G".bytes
      expect Prefix.of("{char}") is not none
    }
  }
}

fn expect_refused_outside_comments(char: Char, shown: Str) {
  problem = "there's an invisible character, {shown}"
  for at in 0..="A12 R/G #".size {
    file = "\u{feff}B1 B/B\n{with_char("A12 R/G # x", at, char)}\n# This leaves room to read ahead."
    expect issue(small_plan(), file, 1, "new-") fails Invalid { message: "line 2: {problem}" }
    expect plans.parse("bands 1 1\n{with_char("stock R # x", at, char)}") fails Invalid {
      message: "line 2: {problem}",
    }
  }

  for at in 0..=2 {
    name = with_char("C1", at, char)
    expect rename(small_plan().palette, "A R/R\nB G/G\n", "B", name) fails BadName {
      message: "{problem}, in the name '{name}'",
    }

    expect Prefix.of(name) is none
  }

  expect parse("A R/G # {char}x{char}\n# {char}", small_plan().palette).names == ["A"]
  expect plans.parse("bands 1 1 # {char}\nstock R # x{char}").palette.names == ["R"]
}

fn with_char(text: Str, at: Int, char: Char) -> Text { "{text[..at]}{char}{text[at..]}" }

test "whatever is saved, the next run accepts it and finds the names that were printed" (
  drawn: Text,
) {
  plan = random_study.any_plan(sim.one_of([3, 30]), Sim.below(3), 2, 3)
  var file = random_study.any_register(plan, Sim.below(3)).into_bytes()
  if Sim.below(2) == 0 { _ = file.pop() }
  birds = plain_register.parse(file, plan.palette) catch _ { return }
  var names = birds.names
  for _ in 0..6 {
    word = any_name(names + [drawn])
    if Sim.below(2) == 0 and not names.is_empty() {
      at = Sim.below(names.size)
      renamed = rename(plan.palette, file, names[at], word) catch BadName(_) { continue }
      (file, names[at]) = (renamed.new_file, word)
    } else {
      prefix = Prefix.of(word) else continue
      issued = issue(plan, file, 1, prefix) catch TooFewCodes(_) { continue }
      file = issued.new_file
      names.push(issued.new_lines.cut(' ').0.utf8_lossy())
    }

    expect parse(file, plan.palette).names == names
  }
}
