// A slow, plain model of the spec, on lists of colors. It calls none of the program's code.

// With only four colors, random birds often look alike.
pub type Hue = a | b | c | d
pub type Bands = List<Hue> where it.size <= 4
pub data Legs { left: Bands, right: Bands }

type StockSize = Int where 0 <= it <= 3
type BandCount = Int where 0 <= it <= 2

// A line of the plan. Only `confuse` goes both ways.
pub data Mixup { kind: MixupKind, first: Hue, second: Hue }
pub type MixupKind = fade | confuse

pub data Study {
  stock_size: StockSize,
  left: BandCount,
  right: BandCount,
  mixups: List<Mixup>,
  birds: List<Legs>,
} where left + right > 0

pub fn Study.plan_text(self) -> Text {
  var text = "bands {@left} {@right}\n"
  for at, hue in Hue.all {
    text += "{if at < @stock_size { "stock" } else { "other" }} {hue.name}\n"
  }

  for mixup in @mixups {
    text += "{mixup.kind.name} {mixup.first.name} {mixup.second.name}\n"
  }

  text
}

// Each bird is named by its position.
pub fn Study.register_text(self) -> Text {
  var text = ""
  for at, bird in @birds { text += "{at} {bird.written()}\n" }
  text
}

pub fn Legs.written(self) -> Text { "{leg_text(@left)}/{leg_text(@right)}" }

fn leg_text(leg: [Hue]) -> Text {
  if leg.is_empty() { "none" } else { leg.map(hue => hue.name).join(",") }
}

// Every code that the study could issue.
pub fn Study.possible_codes(self) -> List<Legs> {
  @possible_legs(@left).flat_map(left => @possible_legs(@right).map(right => Legs { left, right }))
}

fn Study.possible_legs(self, bands: Int) -> List<List<Hue>> {
  if bands == 0 { return [[]] }
  @possible_legs(bands - 1).flat_map(above => Hue.all[..@stock_size].map(hue => above + [hue]))
}

// The bird as it is after losing each of its bands.
fn Legs.after_losses(self) -> List<Legs> {
  shorter_legs(@left).map(left => Legs { left, right: @right })
    + shorter_legs(@right).map(right => Legs { left: @left, right })
}

fn shorter_legs(leg: [Hue]) -> List<List<Hue>> {
  List.filled_by(leg.size, at => leg[..at] + leg[at + 1..])
}

pub fn Study.can_fade(self, hue: Hue) -> Bool {
  @mixups.any(mixup => mixup.kind is :fade and mixup.first == hue and mixup.second != hue)
}

// The bird as it is after one of its bands has faded.
fn Study.after_fading(self, bird: Legs) -> List<Legs> {
  bird.recolored(@mixups.filter(mixup => mixup.kind is :fade))
}

// What an observer could report of a bird that has all its bands.
fn Study.readings(self, bird: Legs) -> List<Legs> {
  backward = @mixups
    .filter(mixup => mixup.kind is :confuse)
    .map(mixup => Mixup { ..mixup, first: mixup.second, second: mixup.first })
  [bird, Legs { left: bird.right, right: bird.left }] + bird.recolored(@mixups + backward)
}

// Each way to turn one band from a mixup's first color to its second.
fn Legs.recolored(self, mixups: [Mixup]) -> List<Legs> {
  recolored_legs(@left, mixups).map(left => Legs { left, right: @right })
    + recolored_legs(@right, mixups).map(right => Legs { left: @left, right })
}

fn recolored_legs(leg: [Hue], mixups: [Mixup]) -> List<List<Hue>> {
  var legs = List<List<Hue>>()
  for at, hue in leg {
    for mixup in mixups {
      if hue == mixup.first { legs.push(leg[..at] + [mixup.second] + leg[at + 1..]) }
    }
  }

  legs
}

// What an observer could report of a bird, and what a closer look would then find.
pub data Encounter { seen: Legs, up_close: Legs }

// A slip is corrected up close, and a faded band may still show its original color.
pub fn Study.encounters(self, bird: Legs) -> List<Encounter> {
  changed = bird.after_losses() + @after_fading(bird)
  @readings(bird).map(seen => Encounter { seen, up_close: bird })
    + changed.map(real => Encounter { seen: real, up_close: real })
}

// Slots 0 to 3 are on the left leg.
pub fn Legs.band_in(self, slot: Int) -> Hue? {
  if slot < 4 { @left.get(slot) } else { @right.get(slot - 4) }
}

// What an observer could report of the bird after at most one mishap.
pub fn Study.forms(self, bird: Legs) -> List<Legs> { @readings(bird) + bird.after_losses() }

pub fn Study.can_confuse(self, one: Legs, other: Legs) -> Bool {
  Set.of(@forms(one)).has_any(Set.of(@forms(other)))
}

// What an observer noted of one leg, from the top down.
pub type Note = band(Hue) | unread_band | hidden_stretch

pub type Notes = List<Note>
  where it.count(note => note is not :hidden_stretch) <= 4 and it.size <= 7

pub fn notes_text(notes: [Note]) -> Text {
  if notes.is_empty() { return "none" }
  notes
    .map(note => match note {
      :band(hue) => hue.name
      :unread_band => "?"
      :hidden_stretch => "*"
    })
    .join(",")
}

pub fn describes(notes: [Note], leg: [Hue]) -> Bool {
  first = notes.first() else return leg.is_empty()
  match first {
    :band(hue) => leg.first() == hue and describes(notes[1..], leg[1..])
    :unread_band => not leg.is_empty() and describes(notes[1..], leg[1..])
    :hidden_stretch =>
      describes(notes[1..], leg) or (not leg.is_empty() and describes(notes, leg[1..]))
  }
}

pub data Noted { left: Notes, right: Notes }

pub fn Noted.written(self) -> Text { "{notes_text(@left)}/{notes_text(@right)}" }

pub fn Noted.fits(self, form: Legs) -> Bool {
  describes(@left, form.left) and describes(@right, form.right)
}

// Random notes seldom fit a bird, so this also gives each way to see the first few.
pub fn Study.sightings(self, random: Noted) -> List<Noted> {
  var sightings: List<Noted> = [random]
  for form in @birds.first_items(2).flat_map(bird => @forms(bird)) {
    sightings.extend(form.notings())
  }

  sightings.first_items(75)
}

// Ways to note these legs: in full, with a band unread on each, with either one hidden, and with
// just a glimpse of one band.
pub fn Legs.notings(self) -> List<Noted> {
  hidden: List<Note> = [:hidden_stretch]
  [
    Noted { left: notes_of(@left), right: notes_of(@right) },
    Noted { left: notes_of(@left, unread: 0), right: notes_of(@right, unread: 1) },
    Noted { left: notes_of(@left), right: hidden },
    Noted { left: hidden, right: notes_of(@right) },
    Noted { left: hidden + notes_of(@left.first_items(1)) + hidden, right: hidden },
  ]
}

fn notes_of(leg: [Hue], unread: Int? = none) -> List<Note> {
  List.filled_by(leg.size, at => if unread == at { Note.unread_band } else { Note.band(leg[at]) })
}
