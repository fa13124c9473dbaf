// A sighting, which may be partial. It's written like a code, with ? for a band whose color wasn't
// made out, and * for a stretch of leg that wasn't seen and may have any number of bands.
import ./code { BandCount, Color, Leg, leg_slots }
import ./palette { Palette }

pub data Sighting { left: LegPattern, right: LegPattern }

// The legs that fit one side of a sighting. Each way to fill its hidden stretches is a Shape.
// Every leg that fits lies from `low` to `high`, which are equal if the whole leg was read.
pub type LegPattern { shapes: List<Shape>, pub readonly low: Leg, pub readonly high: Leg }
  claim every shape in @shapes { @low <= shape.lowest_leg() and shape.highest_leg() <= @high }

// The legs that have `size` bands, and have these colors in the bytes that `known` covers.
data Shape { size: BandCount, known: u32, colors: u32 }

pub fn parse(text: Str, names: Palette) -> Sighting {
  (left, right) = palette.split_legs(text)
  Sighting { left: parse_leg(left, names), right: parse_leg(right, names) }
}

fn parse_leg(text: Str, names: Palette) -> LegPattern {
  var shapes: List<Shape> = [Shape { size: 0, known: 0, colors: 0 }]
  if text != palette.bare_leg {
    for word in text.split(',') {
      shapes = match word {
        "*" => with_hidden_stretch(shapes)
        "?" => shapes.filter_map(shape => shape.with_band(none))
        else => {
          color = names.color(word)
          shapes.filter_map(shape => shape.with_band(color))
        }
      }
    }
  }

  low = shapes.map(shape => shape.lowest_leg()).min() else fail palette.too_many_bands()
  high = shapes.map(shape => shape.highest_leg()).max() else panic("there's a shape")
  LegPattern { shapes, low, high }
}

fn with_hidden_stretch(shapes: [Shape]) -> List<Shape> {
  var longer = List<Shape>()
  for shape in shapes {
    for size in shape.size..=leg_slots { _ = longer.push_unique(Shape { ..shape, size }) }
  }

  longer
}

// Adds a band at the bottom, or returns none if the leg is full.
fn Shape.with_band(self, seen: Color?) -> Shape? {
  if @size == leg_slots { return none }
  color = seen else return Shape { ..self, size: @size + 1 }
  shift = 24 - 8 * @size
  Shape {
    size: @size + 1,
    known: @known | (0xff << shift),
    colors: @colors | (u32(color) << shift),
  }
}

fn Shape.lowest_leg(self) -> Leg { @colors }

fn Shape.highest_leg(self) -> Leg {
  empty_slots = u32(u64(0xffff_ffff) >> (8 * @size))
  @colors | ~(@known | empty_slots)
}

inline fn Shape.fits(self, leg: Leg) -> Bool {
  claim if result { @lowest_leg() <= leg <= @highest_leg() } by bits

  leg & @known == @colors and code.band_count(leg) == @size
}

pub inline fn LegPattern.fits(self, leg: Leg) -> Bool {
  claim if result { @low <= leg <= @high }

  @shapes.any(shape => shape.fits(leg))
}

// Returns the part of a list that could fit, if the list is sorted by the leg that `leg_of` gives.
pub inline fn LegPattern.narrow<T>(self, items: [T], leg_of: fn(T) -> Leg) -> [T] {
  rest = items[items.partition_point(item => leg_of(item) < @low)..]
  rest[..rest.partition_point(item => leg_of(item) <= @high)]
}
