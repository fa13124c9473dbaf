// The plain version of reading a register, and of writing a code as it is there.
import ./code { Code, Leg }
import ./lines { Invalid }
import ./palette { Palette, bare_leg }

// Bird i is names[i], and wears codes[i].
pub data Birds { names: List<Text>, codes: List<Code> }

pub fn parse(file: [u8], palette: Palette) -> Birds {
  var names = Set<Text>(), codes = List<Code>()
  lines.each_numbered_line(file, (_, words) => {
    [name, written] = words
      else fail Invalid { message: "expected a bird's name and its code, as in: A17 R,O/G,B" }

    if not names.add(name) {
      fail Invalid { message: "there's already a bird named '{name}'" }
    }

    codes.push(palette.parse_code(written))
  })

  Birds { names: names.keys(), codes }
}

pub fn write_code(palette: Palette, worn: Code, edit out: Text) {
  write_leg(palette, code.left_leg(worn), edit out)
  out.push('/')
  write_leg(palette, code.right_leg(worn), edit out)
}

fn write_leg(palette: Palette, leg: Leg, edit out: Text) {
  if leg == 0 { out.add(bare_leg) }
  for at in 0..code.band_count(leg) {
    if at > 0 { out.push(',') }
    out.add(palette.name(leg.be_bytes()[at]))
  }
}
