// A slow, plain model of a banding scheme, from the owner's words. It calls none of the program's
// code.
import sim
import ./model { Hue, Legs, Mixup }

// The first hues are in stock, and any that's neither stocked nor the metal is an `other` color.
pub data Rules { stock_size: Int, left: Int, right: Int, metal: Hue? }

pub fn any_rules(stock_size: Int, left: Int, right: Int) -> Rules {
  Rules { stock_size, left, right, metal: if Sim.below(3) > 0 { Hue.d } else { none } }
}

// The metal is listed first, so that a color's number isn't its place in the stock.
pub fn Rules.plan_text(self, mixups: [Mixup]) -> Text {
  var text = ""
  for hue in Hue.all.reversed() {
    keyword = if @metal == hue { "metal" } else if @is_stocked(hue) { "stock" } else { "other" }
    text += "{keyword} {hue.name}\n"
  }

  for mixup in mixups {
    text += "{mixup.kind.name} {mixup.first.name} {mixup.second.name}\n"
  }

  text + "bands {@left} {@right}\n"
}

pub fn Rules.allowed_codes(self) -> List<Legs> {
  every_leg(@left)
    .flat_map(left => every_leg(@right).map(right => Legs { left, right }))
    .filter(bird => @allows(bird))
}

fn every_leg(bands: Int) -> List<List<Hue>> {
  if bands == 0 { return [[]] }
  every_leg(bands - 1).flat_map(above => Hue.all.map(hue => above + [hue]))
}

fn Rules.allows(self, bird: Legs) -> Bool {
  bands = bird.left + bird.right
  if @metal is some(metal) and bands.count(hue => hue == metal) != 1 { return false }
  bands.all(hue => @needs_no_naming(hue))
}

fn Rules.is_stocked(self, hue: Hue) -> Bool { Hue.all[..@stock_size].has(hue) }
fn Rules.needs_no_naming(self, hue: Hue) -> Bool { @is_stocked(hue) or @metal == hue }
