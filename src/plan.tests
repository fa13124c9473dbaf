import sim
import ./code
import ./scheme_model

fn may_be_read_as(plan: Plan, worn: Str, read: Str) -> Bool {
  var forms = List<code.Code>()
  plan.confusions.list_forms(plan.palette.parse_code("{worn}/none"), edit forms)
  forms.has(plan.palette.parse_code("{read}/none"))
}

test "only the colors on stock lines are in stock" {
  plan = parse("stock R O\nother M\nstock B\nbands 3 0")
  expect plan.stock.map(color => plan.palette.name(color)) == ["R", "O", "B"]
  expect plan.layout == Layout { left: 3, right: 0 }
}

test "confuse goes every way, and fade only from its first color" {
  plan = parse("stock R O P B W G\nbands 1 1\nconfuse R O P\nfade B W G")
  expect may_be_read_as(plan, each("R", "O", "P"), each("R", "O", "P"))
  expect may_be_read_as(plan, "B", each("W", "G"))
  expect not may_be_read_as(plan, "W", each("B", "G", "R"))
}

test "a mistake in a plan is reported with its line" {
  expect parse("stock R\nconfuse R X") fails Invalid {
    message: "line 2: 'X' isn't one of the plan's colors",
  }

  expect parse("stock R\nother R") fails Invalid {
    message: "line 2: the color 'R' is listed twice",
  }

  expect parse("stock R") fails Invalid { message: "the plan needs a line such as: bands 2 2" }
}

test "a plan with a malformed line is refused" {
  expect parse(
    "stock R\n{each("bands 0 0", "bands 5 1", "bands -1 2", "bands 2", "bands a b")}"
  ) fails Invalid { .. }
  expect parse(
    "stock R\nbands 1 1\n{each("bands 1 1", "confuse R", "fade", "colors R")}"
  ) fails Invalid { .. }
}

test "the metal takes its place among the colors, and isn't in stock" {
  plan = parse("stock R\nmetal M\nstock B\nbands 1 1")
  expect plan.palette.names == ["R", "M", "B"]
  expect plan.stock == [1, 3] and plan.scheme.metal == 2
}

const no_code = "this pattern allows no code, given the rest of the plan"

test "a mistake in a scheme is reported with its line" {
  (two_lines, problem) = each(
    ("\nmetal", "metal takes one color"),
    ("\nmetal M N", "metal takes one color"),
    ("metal M\nmetal N", "there's already a metal line"),
    ("\nmetal R", "the color 'R' is listed twice"),
    ("other M\nmetal M", "the color 'M' is listed twice"),
    ("metal M\nstock M", "the color 'M' is listed twice"),
    ("\nmetal M?", "a color can't be named none, or have any of , / ? * in its name"),
    ("\nmetal M#", "can't stock 'M#'. To start a comment, put a space on each side of the #"),
    ("\npattern", "pattern takes one word, as in Y,?/*,M"),
    ("\npattern R,? /*", "pattern takes one word, as in Y,?/*,M"),
    ("\npattern R,?", "expected two legs, as in R,O/G,B or R,O/none, but got 'R,?'"),
    ("\npattern R,/*", "'' isn't one of the plan's colors"),
    ("\npattern ?,?,?,?,?/*", "a leg can have at most 4 bands"),
    ("\npattern M,?/*\nmetal M", "'M' isn't one of the plan's colors"),
    ("metal M\npattern M,?/*,M", no_code),
    ("pattern */*\npattern */none\npattern R/*", no_code),
    ("\npattern */*\nonce R", no_code),
    ("other Y\npattern Y,?/Y,?\nonce Y", no_code),
    ("\nonce", "once needs at least one color"),
    ("\nonce R G\nstock G", "'G' isn't one of the plan's colors"),
  )
  expect parse("stock R\n{two_lines}\nbands 2 2") fails Invalid { message: "line 3: {problem}" }
}

test "a scheme is refused just when a pattern allows no code, at the first of those" (_seed: u8) {
  (left, right) = sim.one_of([(1, 0), (0, 3), (1, 1), (2, 1), (2, 2), (4, 1)])
  rules = scheme_model.any_rules(Sim.below(4), left, right)
  if rules.patterns.find_where(pattern => not rules.is_usable(pattern)) is some(at) {
    line_number = scheme_model.first_pattern_line + at
    expect parse(rules.plan_text([])) fails Invalid { message: "line {line_number}: {no_code}" }
  } else {
    _ = parse(rules.plan_text([]))
  }
}

// What a researcher might put in a plan. With only six colors, the rules often overlap.
type Shade = a | b | c | d | e | f
type Group = List<Shade> where it.size >= 2
data Rule { is_one_way: Bool, group: Group }
data Draft { stocked: List<Shade>, layout: Layout, rules: List<Rule>, bands_line: u8 }

// A color is listed just before the first rule that needs it, or else at the end.
fn Draft.lines(self) -> List<Text> {
  var written = List<Text>(), listed = List<Shade>()
  for rule in @rules {
    written.extend(@list_new(rule.group, edit listed))
    written.push(line_of(if rule.is_one_way { "fade" } else { "confuse" }, rule.group))
  }

  written.extend(@list_new(Shade.all, edit listed))
  written.insert(@bands_line % (written.size + 1), "bands {@layout.left} {@layout.right}")
  written
}

fn Draft.list_new(self, shades: [Shade], edit listed: List<Shade>) -> List<Text> {
  first_new = listed.size
  for shade in shades { _ = listed.push_unique(shade) }
  listed[first_new..]
    .chunks_by(shade => @stocked.has(shade))
    .map(run => line_of(if @stocked.has(run[0]) { "stock" } else { "other" }, run))
}

fn line_of(keyword: Str, shades: [Shade]) -> Text {
  "{keyword} {shades.map(shade => shade.name).join(" ")}"
}

// All that decides the codes and the reports. Each pair is the color that's worn, and the one read.
data Meaning {
  stock: Set<Text>,
  layout: Layout,
  misreadings: Set<(Text, Text)>,
  fades: Set<(Text, Text)>,
}

fn Draft.meaning(self) -> Meaning {
  var misreadings = Set<(Text, Text)>(), fades = Set<(Text, Text)>()
  for worn in Shade.all {
    for read in Shade.all {
      for rule in @rules.filter(listed => worn != read and listed.allows(worn, read)) {
        misreadings.add((worn.name, read.name))
        if rule.is_one_way { fades.add((worn.name, read.name)) }
      }
    }
  }

  stock = Set.of(@stocked.map(shade => "{shade.name}"))
  Meaning { stock, layout: @layout, misreadings, fades }
}

fn Rule.allows(self, worn: Shade, read: Shade) -> Bool {
  @group.has(read) and if @is_one_way { @group[0] == worn } else { @group.has(worn) }
}

fn Plan.meaning(self) -> Meaning {
  var misreadings = Set<(Text, Text)>(), fades = Set<(Text, Text)>()
  for worn in @palette.names {
    for read in @confusions.readings_of(@palette.color(worn)) {
      misreadings.add((worn, @palette.name(read)))
    }

    for faded in @confusions.fades_of(@palette.color(worn)) {
      fades.add((worn, @palette.name(faded)))
    }
  }

  stock = Set.of(@stock.map(color => "{@palette.name(color)}"))
  Meaning { stock, layout: @layout, misreadings, fades }
}

test "a plan has just the stock, layout, confusions and fades that its lines say" (draft: Draft) {
  expect parse(draft.lines().join("\n")).meaning() == draft.meaning()
}

// Only a # with a space on each side has to be understood. The rest may be refused.
test "however a comment is typed, it never changes which codes are issued" (
  draft: Draft,
  position: u8,
  mentioned: List<Shade>,
) {
  mark = each(" # ", "\t#\t", " #", "# ", "#", " ## ", " #\u{a0}")
  var written = draft.lines()
  at = position % written.size
  written[at] += mark + line_of("was", mentioned)
  plan = parse(written.join("\n")) catch _ {
    expect mark != " # " and mark != "\t#\t"
    return
  }

  expect plan.meaning() == draft.meaning()
}
