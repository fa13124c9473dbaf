// The names of the colors, and how a code is written with them: R,O/G,B is red over orange on the
// left leg, and green over blue on the right.
import ./code { Code, Color, Leg, leg_slots, no_band }
import ./lines { Invalid }

// How a leg with no bands is written.
pub const bare_leg = "none"

const max_colors = 255
const punctuation = ascii_set(",/?*")

// Color n's name is names[n - 1].
pub type Palette { names: List<Text> = [], colors: Map<Text, Color> = Map() }

pub fn Palette.new() -> Palette { Palette {} }

pub fn Palette.add(edit self, name: Str) -> Color {
  if name == bare_leg or name.find_in(punctuation) is not none {
    fail Invalid {
      message: "a color can't be named {bare_leg}, or have any of , / ? * in its name",
    }
  }

  if @colors.has(name) {
    fail Invalid { message: "the color '{name}' is listed twice" }
  }

  if @names.size == max_colors {
    fail Invalid { message: "there can be at most {max_colors} colors" }
  }

  @names.push(name)
  color = u8(@names.size)
  @colors[name] = color
  color
}

pub fn Palette.color(self, name: Str) -> Color {
  @colors.get(name) else fail Invalid { message: "'{name}' isn't one of the plan's colors" }
}

pub fn Palette.size(self) -> Size { @names.size }

pub fn Palette.name(self, color: Color) -> Str { @names[Int(color) - 1] }

// Splits a code or a sighting into its left and right legs.
pub fn split_legs(text: Str) -> (Str, Str) {
  (left, rest) = text.cut('/')
  if rest is some(right) and not left.is_empty() and not right.is_empty() and not right.has('/') {
    return (left, right)
  }

  fail Invalid { message: "expected two legs, as in R,O/G,B or R,O/{bare_leg}, but got '{text}'" }
}

pub fn too_many_bands() -> Invalid {
  Invalid { message: "a leg can have at most {leg_slots} bands" }
}

pub fn Palette.parse_code(self, text: Str) -> Code {
  (left, right) = split_legs(text)
  code.join(@parse_leg(left), @parse_leg(right))
}

fn Palette.parse_leg(self, text: Str) -> Leg {
  var colors = [no_band; leg_slots], count = 0
  if text != bare_leg {
    for name in text.split(',') {
      if count == leg_slots { fail too_many_bands() }
      colors[count] = @color(name)
      count += 1
    }
  }

  code.pack_leg(colors)
}
