// A study's banding plan: the colors, which codes new birds may get, and the likely confusions.
import ./code { BandCount, Code, Color, Slot, leg_slots }
import ./lines { Invalid }
import ./mishaps { Confusions }
import ./palette { Palette }
import ./scheme { Scheme }
import ./sighting { Pattern }
import ./templates

// How many bands a new code has on each leg.
pub data Layout { left: BandCount, right: BandCount } where left + right > 0

pub spec fn Layout.has_band(self, slot: Slot) -> Bool {
  if slot < leg_slots { slot < @left } else { slot - leg_slots < @right }
}

pub spec fn Layout.fits(self, worn: Code) -> Bool {
  every slot in 0..8 {
    (code.color_at(worn, slot) != code.no_band) == @has_band(slot)
  }
}

// Returns 0xff in each slot that has a band, and 0 in the others.
pub fn Layout.banded_slots(self) -> u64 {
  claim every slot in 0..8 {
    code.color_at(result, slot) == if @has_band(slot) { 0xff } else { 0 }
  } by bits

  code.join(top_slots(@left), top_slots(@right))
}

fn top_slots(count: BandCount) -> u32 { ~u32(u64(0xffff_ffff) >> (8 * count)) }

pub type Plan {
  pub readonly palette: Palette,
  pub readonly stock: Stock,
  pub readonly layout: Layout,
  pub readonly scheme: Scheme,
  pub readonly confusions: Confusions,
}
  claim has_only_named_colors(@palette, @stock, @confusions)
  claim @scheme.is_valid(@stock) and @scheme.is_within(@palette.size())

spec fn has_only_named_colors(palette: Palette, stock: [Color], confusions: Confusions) -> Bool {
  confusions.are_within(palette.size()) and every color in stock { color <= palette.size() }
}

// Colors are numbered as they're listed, so none is in stock twice.
type Stock = List<Color>
  where not it.has(code.no_band) and every i in 1..it.size { it[i - 1] < it[i] }

// What the proofs need to know of a stock.
pub spec fn is_stock(colors: [Color]) -> Bool {
  not colors.has(code.no_band) and every at, color in colors { colors.find(color) == at }
}

pub spec fn Plan.allows(self, worn: Code) -> Bool { @scheme.allows(worn, @stock, @layout) }

pub proof fn new_code_can_be_written(plan: Plan, picked: Code) {
  require plan.allows(picked)
  claim plan.palette.words().can_write(picked)

  prove every pattern in plan.scheme.patterns {
    if pattern.fits(picked) {
      every slot in 0..8 {
        code.color_at(pattern.colors, slot) == code.no_band
          or code.color_at(picked, slot) <= plan.palette.size()
      }
    }
  } by {
    named_colors_are_within(pattern, picked, plan.palette.size())
  }

  prove every slot in 0..8 { code.color_at(picked, slot) <= plan.palette.size() }

  code.colors_by_leg(picked)
  code.what_count_says(code.left_leg(picked))
  code.what_count_says(code.right_leg(picked))
}

proof fn named_colors_are_within(pattern: Pattern, worn: Code, count: Size) {
  require pattern.is_valid(count), pattern.fits(worn)
  claim every slot in 0..8 {
    code.color_at(pattern.colors, slot) == code.no_band or code.color_at(worn, slot) <= count
  } by bits
}

pub proof fn without_scheme(plan: Plan, worn: Code) {
  claim if plan.scheme.is_empty() { plan.allows(worn) == keeps_to(worn, plan.stock, plan.layout) }

  code.colors_by_leg(worn)
}

// The code has only stocked colors, and the layout's number of bands on each leg.
pub spec fn keeps_to(worn: Code, stock: [Color], layout: Layout) -> Bool {
  code.is_made_of(code.left_leg(worn), stock, layout.left)
    and code.is_made_of(code.right_leg(worn), stock, layout.right)
}

pub fn parse(file: [u8]) -> Plan {
  var palette = Palette.new(), stock = List<Color>(), confusions = Confusions.new()
  var bands: Layout? = none, rules = Scheme {}, pattern_lines = List<PatternLine>()
  lines.each_numbered_line(file, (line_number, words) => {
    invariant has_only_named_colors(palette, stock, confusions)
    invariant rules.is_valid(stock) and rules.is_within(palette.size())

    rest = words[1..]
    match words[0] {
      "stock" => for name in rest {
        refuse_stray_comment(name)
        stock.push(palette.add(name))
      }
      "other" => for name in rest { _ = palette.add(name) }
      "bands" => {
        if bands is not none { fail Invalid { message: "there's already a bands line" } }
        bands = parse_layout(rest)
      }
      "metal" => {
        if rules.metal is not none { fail Invalid { message: "there's already a metal line" } }
        [name] = rest else fail Invalid { message: "metal takes one color" }
        refuse_stray_comment(name)
        rules.metal = palette.add(name)
      }
      "pattern" => {
        [written] = rest else fail Invalid { message: "pattern takes one word, as in Y,?/*,M" }
        patterns = sighting.parse(written, palette)
        rules.patterns.extend(patterns)
        pattern_lines.push(PatternLine { line_number, patterns })
      }
      "once" => {
        if rest.is_empty() { fail Invalid { message: "once needs at least one color" } }
        for name in rest { _ = rules.once.push_unique(palette.color(name)) }
      }
      "confuse" => {
        group = two_or_more_colors(palette, rest)
        for worn in group {
          for read in group { confusions.add(worn, read) }
        }
      }
      "fade" => {
        group = two_or_more_colors(palette, rest)
        for faded in group[1..] { confusions.add_fade(group[0], faded) }
      }
      else => fail Invalid {
        message: "expected stock, other, metal, bands, pattern, once, confuse or fade, but got '{words[0]}'",
      }
    }
  })

  layout = bands else fail Invalid { message: "the plan needs a line such as: bands 2 2" }
  for line in pattern_lines { line.refuse_if_unusable(rules, stock, layout) }
  Plan { palette, stock, layout, scheme: rules, confusions }
}

// A pattern can only be judged once the whole plan has been read.
data PatternLine { line_number: Int, patterns: List<Pattern> }

fn PatternLine.refuse_if_unusable(self, rules: Scheme, stock: [Color], layout: Layout) {
  if not @patterns.any(pattern => templates.can_fill(pattern, rules, stock, layout)) {
    problem = Invalid { message: "this pattern allows no code, given the rest of the plan" }
    fail problem.on_line(@line_number)
  }
}

// The words of a comment that lacks its space would be issued as colors. The other kinds of line
// refuse such words, or are unharmed by them.
fn refuse_stray_comment(stocked: Str) {
  if stocked.has('#') {
    fail Invalid {
      message: "can't stock '{stocked}'. To start a comment, put a space on each side of the #",
    }
  }
}

fn parse_layout(words: [Str]) -> Layout {
  if words is [first, second]
      and parse_band_count(first) is some(left)
      and parse_band_count(second) is some(right)
      and left + right > 0 {
    return Layout { left, right }
  }

  fail Invalid {
    message: "bands takes a count from 0 to {leg_slots} for each leg, and they can't both be 0",
  }
}

fn parse_band_count(word: Str) -> BandCount? { BandCount.of(try word.to_int()) }

fn two_or_more_colors(palette: Palette, names: [Str]) -> List<Color> {
  claim if succeeds {
    every color in result { color <= palette.size() }
  }

  if names.size < 2 {
    fail Invalid { message: "a confusion needs at least two colors" }
  }

  names.map(name => palette.color(name))
}
