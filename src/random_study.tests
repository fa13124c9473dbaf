// Generates plans and registers that are larger and more varied than the model's.
import sim
import ./code { Code, Color }
import ./index { Index }
import ./labels { Bird }
import ./plain_register { write_code }
import ./plan as plans { Plan }

// Names of one letter, of several, and of more than fit in any fixed space.
fn color_name(number: Int, is_varied: Bool) -> Text {
  match if is_varied { Sim.below(8) } else { 2 } {
    0 => "grün{number}"
    1 => "{"very-".repeat(Sim.below(12))}pale{number}"
    else => if number < 26 { "{Char(u8(65 + number))}" } else { "c{number}" }
  }
}

// The stocked colors are scattered among the others.
pub fn any_plan(stock_size: Int, other_count: Int, left: Int, right: Int) -> Plan {
  is_varied = Sim.below(2) == 0
  names = List.filled_by(stock_size + other_count, number => color_name(number, is_varied))
  var text = "bands {left} {right}\n", stock_left = stock_size
  for at, name in names {
    is_stocked = Sim.below(names.size - at) < stock_left
    stock_left -= Int(is_stocked)
    text += "{if is_stocked { "stock" } else { "other" }} {name}\n"
  }

  for _ in 0..Sim.below(5) {
    group = List.filled_by(2 + Sim.below(2), _ => names[Sim.below(names.size)])
    text += "{sim.one_of(["confuse", "fade"])} {group.join(" ")}\n"
  }

  plans.parse(text) catch e { panic("{e.message}") }
}

// Most legs are of the plan's stock and layout, and the rest may be anything.
pub fn any_codes(plan: Plan, count: Int) -> List<Code> {
  List.filled_by(count, _ => {
    code.join(any_leg(plan, plan.layout.left), any_leg(plan, plan.layout.right))
  })
}

pub fn any_color(plan: Plan) -> Color { u8(1 + Sim.below(plan.palette.size())) }

fn any_leg(plan: Plan, bands: Int) -> code.Leg {
  code.pack_leg(
    if Sim.below(4) == 0 {
      List.filled_by(Sim.below(5), _ => any_color(plan))
    } else {
      List.filled_by(bands, _ => plan.stock[Sim.below(plan.stock.size)])
    }
  )
}

// Most lines are laid out as `issue` would write them.
pub fn any_register(plan: Plan, count: Int) -> Text {
  var text: Text = sim.one_of(["", "\u{feff}"])
  for at, worn in any_codes(plan, count) {
    text += "{rarely([" ", "\n", "# A0 A/A\n"])}{rarely(["#", "é", "ring-".repeat(Sim.below(60))])}"
    text += "b{at}{rarely(["\t"])} "
    write_code(plan.palette, worn, edit text)
    text += "{rarely([" ", "\r", " # dead"])}\n"
  }

  text
}

pub fn rarely(choices: [Text]) -> Text {
  if Sim.below(6) == 0 { choices[Sim.below(choices.size)] } else { "" }
}

// Changes, adds or removes one byte.
pub fn damage(edit text: List<u8>) {
  if text.is_empty() { return }
  at = Sim.below(text.size)
  likely = " \t\r\n#,/?*AB01".bytes
  byte = if Sim.below(4) == 0 { u8(Sim.below(256)) } else { likely[Sim.below(likely.size)] }
  match Sim.below(3) {
    0 => text[at] = byte
    1 => text.insert(at, byte)
    else => _ = text.remove(at)
  }
}

pub fn any_study() -> Plan {
  (left, right) = sim.one_of([(3, 3), (2, 2), (4, 4), (1, 3), (0, 2), (2, 0)])
  any_plan(sim.one_of([2, 3, 5, 13, 14, 33, 253]), Sim.below(3), left, right)
}

// Some form of one of the codes, which may be partly hidden, or have too many bands.
pub fn any_sighting(plan: Plan, codes: [Code]) -> Text {
  var forms = List<Code>()
  plan.confusions.list_forms(codes[Sim.below(codes.size)], edit forms)
  form = forms[Sim.below(forms.size)]
  "{any_notes(plan, code.left_leg(form))}/{any_notes(plan, code.right_leg(form))}"
}

fn any_notes(plan: Plan, leg: code.Leg) -> Text {
  var words: List<Text> =
    List.filled_by(code.band_count(leg), at => "{plan.palette.name(leg.be_bytes()[at])}")
  for _ in 0..Sim.below(4) {
    at = Sim.below(words.size + 1)
    match Sim.below(8) {
      0 => words.insert(at, sim.one_of(["*", "*", "?"]))
      1 => words.replace_range(at, words.size, ["*"])
      2 => words.replace_range(0, at, ["*"])
      3 => if at < words.size { words[at] = plan.palette.name(any_color(plan)) }
      else => if at < words.size { words[at] = "?" }
    }
  }

  if words.is_empty() { "none" } else { words.join(",") }
}

// Each bird is named by its position.
pub fn index_of(plan: Plan, codes: [Code]) -> Index {
  var file = ""
  for at, worn in codes {
    file += "{at} "
    write_code(plan.palette, worn, edit file)
    file += "\n"
  }

  (birds, wearers) = labels.read(file, plan.palette)
  Index.new(plan.palette.size(), plan.confusions, birds, wearers)
}

pub fn position_of(bird: Bird, in_index: Index) -> Int {
  in_index.birds.name_of(bird).to_int() else panic("the index is from index_of")
}

// This is often a name that's in use, or nearly one.
pub fn any_name(in_use: [Text]) -> Text {
  extras: List<Text> = ["#", " ", "\t", "\n", "\r", "\u{feff}", "\u{a0}", "\u{200b}", "0"]
  stem = sim.one_of(in_use + ["", "#", "TX/4471", "dead", "A0"])
  "{rarely(extras)}{stem}{rarely(extras)}"
}
