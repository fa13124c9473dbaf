// The register of codes in use: a text file with a line for each bird, such as `A17 R,O/G,B`.
import ./code { Code }
import ./lines { Invalid }
import ./palette { Palette }
import ./picker
import ./plan { Plan }

// Bird i is names[i], and wears codes[i]. Old codes may overlap, or even be equal.
pub data Register { names: List<Text>, codes: List<Code> }

pub fn parse(file: [u8], palette: Palette) -> Register {
  var names = Set<Text>(), codes = List<Code>()
  lines.each_line(file, words => {
    [name, written] = words
      else fail Invalid { message: "expected a bird's name and its code, as in: A17 R,O/G,B" }

    if not names.add(name) {
      fail Invalid { message: "there's already a bird named '{name}'" }
    }

    codes.push(palette.parse_code(written))
  })

  Register { names: names.keys(), codes }
}

// The start of new birds' names. It has to read back as part of one word.
pub type Prefix = Text where is_unbroken(it), "can't have a space or a control character"

fn is_unbroken(text: Str) -> Bool { text.chars.all(c => c != ' ' and not c.is_unsafe_to_print()) }

pub data TooFewCodes { available: Size }

pub data Issued { new_lines: Text, new_file: List<u8> }

// Adds a line to the register for each new code.
pub fn issue(plan: Plan, file: [u8], count: Size, prefix: Prefix) -> Issued {
  // All that was there is kept, byte for byte, and the lines to be printed come after it.
  claim if succeeds {
    result.new_file == file + result.new_lines.bytes
      or result.new_file == file + ['\n'] + result.new_lines.bytes
  }

  register = parse(file, plan.palette)
  codes = picker.pick(plan, register.codes, count)
  if codes.size < count { fail TooFewCodes { available: codes.size } }

  new_lines = lines_for(codes, plan.palette, prefix, Set.of(register.names))
  var new_file = copy file
  if file.last() is some(byte) and byte != '\n' { new_file.push('\n') }
  new_file.extend(new_lines)
  Issued { new_lines, new_file }
}

// Names each bird with the prefix and the lowest number that's free.
fn lines_for(codes: [Code], palette: Palette, prefix: Str, names_in_use: Set<Text>) -> Text {
  var text = "", number = 1
  for picked in codes {
    while names_in_use.has("{prefix}{number}") { number += 1 }
    text.add("{prefix}{number} ")
    palette.write_code(picked, edit text)
    text.push('\n')
    number += 1
  }

  text
}
