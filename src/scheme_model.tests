// A slow, plain model of a banding scheme, from the owner's words. It calls none of the program's
// code.
import sim
import ./model { Hue, Legs, Mixup, Note, Noted }

// The first hues are in stock, and any that's neither stocked nor the metal is an `other` color.
pub data Rules {
  stock_size: Int,
  left: Int,
  right: Int,
  metal: Hue?,
  patterns: List<Noted>,
  once: List<Hue>,
}

pub fn any_rules(stock_size: Int, left: Int, right: Int) -> Rules {
  Rules {
    stock_size,
    left,
    right,
    metal: if Sim.below(3) > 0 { Hue.d } else { none },
    once: List.filled_by(Sim.below(4), _ => sim.one_of(Hue.all)),
    patterns: List.filled_by(Sim.below(4), _ => Noted {
      left: any_notes(left),
      right: any_notes(right),
    }),
  }
}

// Most of these suit a leg with this many bands.
fn any_notes(bands: Int) -> List<Note> {
  count = if Sim.below(12) == 0 { Sim.below(5) } else { bands }
  var notes = List.filled_by(count, _ => {
    sim.one_of([Note.band(sim.one_of(Hue.all)), :unread_band, :hidden_stretch])
  })

  if Sim.below(3) == 0 { notes.insert(Sim.below(count + 1), :hidden_stretch) }
  notes
}

pub fn Rules.is_usable(self, pattern: Noted) -> Bool {
  not Rules { ..self, patterns: [pattern] }.allowed_codes().is_empty()
}

pub fn Rules.with_usable_patterns(self) -> Rules {
  Rules { ..self, patterns: @patterns.filter(pattern => @is_usable(pattern)) }
}

pub const first_pattern_line = 5

// The metal is listed first, so that a color's number isn't its place in the stock.
pub fn Rules.plan_text(self, mixups: [Mixup]) -> Text {
  var text = ""
  for hue in Hue.all.reversed() {
    keyword = if @metal == hue { "metal" } else if @is_stocked(hue) { "stock" } else { "other" }
    text += "{keyword} {hue.name}\n"
  }

  for pattern in @patterns { text += "pattern {pattern.written()}\n" }
  for hues in @once.chunks(2) { text += "once {hues.map(hue => hue.name).join(" ")}\n" }
  for mixup in mixups {
    text += "{mixup.kind.name} {mixup.first.name} {mixup.second.name}\n"
  }

  text + "bands {@left} {@right}\n"
}

pub fn Rules.allowed_codes(self) -> List<Legs> {
  every_leg(@left)
    .flat_map(left => every_leg(@right).map(right => Legs { left, right }))
    .filter(bird => @allows(bird))
}

fn every_leg(bands: Int) -> List<List<Hue>> {
  if bands == 0 { return [[]] }
  every_leg(bands - 1).flat_map(above => Hue.all.map(hue => above + [hue]))
}

fn Rules.allows(self, bird: Legs) -> Bool {
  bands = bird.left + bird.right
  if @metal is some(metal) and bands.count(hue => hue == metal) != 1 { return false }
  if @once.any(single => bands.count(hue => hue == single) > 1) { return false }
  if @patterns.is_empty() { return bands.all(hue => @needs_no_naming(hue)) }
  @patterns.any(pattern => @fits(pattern.left, bird.left) and @fits(pattern.right, bird.right))
}

fn Rules.fits(self, notes: [Note], leg: [Hue]) -> Bool {
  first = notes.first() else return leg.is_empty()
  is_wild = leg.first() is some(top) and @needs_no_naming(top)
  match first {
    :band(hue) => leg.first() == hue and @fits(notes[1..], leg[1..])
    :unread_band => is_wild and @fits(notes[1..], leg[1..])
    :hidden_stretch => @fits(notes[1..], leg) or (is_wild and @fits(notes, leg[1..]))
  }
}

fn Rules.is_stocked(self, hue: Hue) -> Bool { Hue.all[..@stock_size].has(hue) }
fn Rules.needs_no_naming(self, hue: Hue) -> Bool { @is_stocked(hue) or @metal == hue }
