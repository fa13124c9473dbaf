// The plain version of resolving a sighting, which tries every form of every bird.
import ./code { BandCount, Code, Color, Leg, Slot, color_at, leg_slots, no_band, slot_count }
import ./mishaps { Confusions }
import ./palette { Palette, bare_leg, split_legs, too_many_bands }
import ./plain_register { Birds, write_code }
import ./plan { Plan }

// A bird, and a form of its code that fits the sighting.
data Match { bird: Int, form: Code }

data Resolver { palette: Palette, confusions: Confusions, birds: Birds }

// The text has a line ending after each line.
pub fn resolve(plan: Plan, birds: Birds, written: Str) -> Text {
  (left_text, right_text) = split_legs(written)
  (left, right) = (parse_leg(left_text, plan.palette), parse_leg(right_text, plan.palette))
  var matches = List<Match>(), forms = List<Code>()
  for bird, worn in birds.codes {
    plan.confusions.list_forms(worn, edit forms)
    for form in forms {
      if left.any(shape => shape.fits(code.left_leg(form)))
          and right.any(shape => shape.fits(code.right_leg(form))) {
        matches.push(Match { bird, form })
      }
    }
  }

  resolver = Resolver { palette: plan.palette, confusions: plan.confusions, birds }
  resolver.report(written, matches) + "\n"
}

fn Resolver.report(self, written: Str, matches: [Match]) -> Text {
  by_bird = matches.chunks_by(found => found.bird)
  var text = "{written} fits {by_bird.size.with_noun("bird", "birds")}"
  for own in by_bird { @write_bird(own, edit text) }

  if by_bird.size > 1 {
    if best_check(@birds.codes, matches, @confusions) is some(check) {
      @write_check(check, edit text)
    } else {
      text.add("\n  no single band would tell them apart")
    }
  }

  text
}

// Writes the line for one bird, given all of its matches.
fn Resolver.write_bird(self, own: [Match], edit out: Text) {
  worn = @birds.codes[own[0].bird]
  out.add("\n  {@birds.names[own[0].bird]}  ")
  write_code(@palette, worn, edit out)
  out.add("  ")

  var forms = own.map(found => found.form)
  forms.sort()
  forms.dedup()

  // A bird that fits as it is needs no other explanation.
  if forms.has(worn) { forms = [worn] }
  for at, form in forms {
    if at > 0 { out.add(", or ") }
    @write_mishap(worn, form, edit out)
  }
}

fn Resolver.write_mishap(self, worn: Code, form: Code, edit out: Text) {
  match explain(worn, form) {
    :intact => out.add("as banded")
    :swapped => out.add("if left and right were swapped")
    :lost(slot) => out.add("if {@band_name(worn, slot)} was lost")
    :misread(slot) => {
      out.add("if {@band_name(worn, slot)} was read as {@palette.name(color_at(form, slot))}")
    }
  }
}

fn Resolver.write_check(self, check: Check, edit out: Text) {
  out.add("\n  check {slot_name(check.slot)}:")
  for outcome in check.outcomes {
    out.add(
      "\n    {if outcome.color == no_band { bare_leg } else { @palette.name(outcome.color) }}:"
    )
    for bird in outcome.birds { out.add(" {@birds.names[bird]}") }
  }
}

fn Resolver.band_name(self, worn: Code, slot: Slot) -> Text {
  "{slot_name(slot)} ({@palette.name(color_at(worn, slot))})"
}

pub fn slot_name(slot: Slot) -> Text {
  "{if slot < leg_slots { "left" } else { "right" }} band {slot % leg_slots + 1}"
}

// What a closer look may find in the slot, and the birds that it could then still be.
data Outcome { color: Color, birds: List<Int> }

data Check { slot: Slot, outcomes: List<Outcome> }

// Picks the slot that leaves the fewest birds in the worst case, and then on the whole. Returns
// none if no slot could rule out any bird. The matches have to be in order of bird.
fn best_check(codes: [Code], matches: [Match], confusions: Confusions) -> Check? {
  bird_count = matches.chunks_by(found => found.bird).size
  if bird_count < 2 { return none }

  close_ups = matches.flat_map(found => {
    up_close(codes[found.bird], found.form, confusions).map(form => Match { ..found, form })
  })

  List
    .filled_by(slot_count, slot => check_at(slot, close_ups))
    .filter(check => check.outcomes.any(outcome => outcome.birds.size < bird_count))
    .min_by(check => check.birds_left())
}

// A closer look corrects a confused color or swapped legs. A lost band is still gone, and a faded
// one may show either color.
fn up_close(worn: Code, form: Code, confusions: Confusions) -> List<Code> {
  match explain(worn, form) {
    :lost(_) => [form]
    :misread(slot) if confusions.fades_of(color_at(worn, slot)).has(color_at(form, slot)) => [
      worn,
      form,
    ]
    else => [worn]
  }
}

// A bird whose band may have been lost or faded can be under several outcomes.
fn check_at(slot: Slot, close_ups: [Match]) -> Check {
  var outcomes = List<Outcome>()
  for close_up in close_ups {
    color = code.color_at(close_up.form, slot)
    if edit outcomes.first_where(outcome => outcome.color == color) is some(outcome) {
      if outcome.birds.last() != close_up.bird { outcome.birds.push(close_up.bird) }
    } else {
      outcomes.push(Outcome { color, birds: [close_up.bird] })
    }
  }

  outcomes.sort_by_int(outcome => outcome.color)
  Check { slot, outcomes }
}

// The most birds that an outcome leaves, and the sum over birds of how many are left with each.
fn Check.birds_left(self) -> (Int, Int) {
  var worst = 0, total = 0
  for outcome in @outcomes {
    worst = max(worst, outcome.birds.size)
    total += outcome.birds.size * outcome.birds.size
  }

  (worst, total)
}

// The legs that have `size` bands, and have these colors in the bytes that `known` covers.
data Shape { size: BandCount, known: u32, colors: u32 }

fn parse_leg(text: Str, palette: Palette) -> List<Shape> {
  var shapes: List<Shape> = [Shape { size: 0, known: 0, colors: 0 }]
  if text != bare_leg {
    for word in text.split(',') {
      shapes = match word {
        "*" => with_hidden_stretch(shapes)
        "?" => shapes.filter_map(shape => shape.with_band(none))
        else => {
          color = palette.color(word)
          shapes.filter_map(shape => shape.with_band(color))
        }
      }
    }
  }

  if shapes.is_empty() { fail too_many_bands() }
  shapes
}

fn with_hidden_stretch(shapes: [Shape]) -> List<Shape> {
  var longer = List<Shape>()
  for shape in shapes {
    for size in shape.size..=leg_slots { _ = longer.push_unique(Shape { ..shape, size }) }
  }

  longer
}

// Adds a band at the bottom, or returns none if the leg is full.
fn Shape.with_band(self, seen: Color?) -> Shape? {
  if @size == leg_slots { return none }
  color = seen else return Shape { ..self, size: @size + 1 }
  shift = 24 - 8 * @size
  Shape {
    size: @size + 1,
    known: @known | (0xff << shift),
    colors: @colors | (u32(color) << shift),
  }
}

fn Shape.fits(self, leg: Leg) -> Bool { leg & @known == @colors and code.band_count(leg) == @size }

pub type Mishap = intact | lost(Slot) | misread(Slot) | swapped

// Works out which mishap turned a code into one of its forms. A swap changes slots in pairs, and a
// loss changes the number of bands, so only one kind can fit.
pub fn explain(worn: Code, form: Code) -> Mishap {
  if form == worn { return :intact }
  if form == code.with_legs_swapped(worn) { return :swapped }

  // Of two equal bands in a row, this blames the lower one.
  slot = (worn ^ form).leading_zeros() / 8
  if form == code.without_band(worn, slot) { :lost(slot) } else { :misread(slot) }
}
