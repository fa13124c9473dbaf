// A slow, plain model of the spec, on lists of colors. It calls none of the program's code.

// With only four colors, random birds often look alike.
pub type Hue = a | b | c | d
pub type Bands = List<Hue> where it.size <= 4
pub data Legs { left: Bands, right: Bands }

type StockSize = Int where 0 <= it <= 3
type BandCount = Int where 0 <= it <= 2

pub data Study {
  stock_size: StockSize,
  left: BandCount,
  right: BandCount,
  fades: List<(Hue, Hue)>,
  birds: List<Legs>,
} where left + right > 0

pub fn Study.plan_text(self) -> Text {
  var text = "bands {@left} {@right}\n"
  for at, hue in Hue.all {
    text += "{if at < @stock_size { "stock" } else { "other" }} {hue.name}\n"
  }

  for (worn, read) in @fades { text += "fade {worn.name} {read.name}\n" }
  text
}

// Each bird is named by its position.
pub fn Study.register_text(self) -> Text {
  var text = ""
  for at, bird in @birds { text += "{at} {bird.written()}\n" }
  text
}

pub fn Legs.written(self) -> Text { "{leg_text(@left)}/{leg_text(@right)}" }

fn leg_text(leg: [Hue]) -> Text {
  if leg.is_empty() { "none" } else { leg.map(hue => hue.name).join(",") }
}

// Every code that the study could issue.
pub fn Study.possible_codes(self) -> List<Legs> {
  @possible_legs(@left).flat_map(left => @possible_legs(@right).map(right => Legs { left, right }))
}

fn Study.possible_legs(self, bands: Int) -> List<List<Hue>> {
  if bands == 0 { return [[]] }
  @possible_legs(bands - 1).flat_map(above => Hue.all[..@stock_size].map(hue => above + [hue]))
}

// The bird as it is after losing each of its bands.
pub fn Legs.after_losses(self) -> List<Legs> {
  shorter_legs(@left).map(left => Legs { left, right: @right })
    + shorter_legs(@right).map(right => Legs { left: @left, right })
}

fn shorter_legs(leg: [Hue]) -> List<List<Hue>> {
  List.filled_by(leg.size, at => leg[..at] + leg[at + 1..])
}

// What an observer could report of a bird that has all its bands.
pub fn Study.readings(self, bird: Legs) -> List<Legs> {
  [bird, Legs { left: bird.right, right: bird.left }]
    + @misread_legs(bird.left).map(left => Legs { left, right: bird.right })
    + @misread_legs(bird.right).map(right => Legs { left: bird.left, right })
}

fn Study.misread_legs(self, leg: [Hue]) -> List<List<Hue>> {
  var legs = List<List<Hue>>()
  for at, hue in leg {
    for (worn, read) in @fades {
      if hue == worn { legs.push(leg[..at] + [read] + leg[at + 1..]) }
    }
  }

  legs
}

pub fn Study.looks(self, bird: Legs) -> List<Legs> { @readings(bird) + bird.after_losses() }

pub fn Study.can_confuse(self, one: Legs, other: Legs) -> Bool {
  Set.of(@looks(one)).has_any(Set.of(@looks(other)))
}

// What an observer noted of one leg, from the top down.
pub type Note = band(Hue) | unread_band | hidden_stretch

pub type Notes = List<Note>
  where it.count(note => note is not :hidden_stretch) <= 4 and it.size <= 7

pub fn notes_text(notes: [Note]) -> Text {
  if notes.is_empty() { return "none" }
  notes
    .map(note => match note {
      :band(hue) => hue.name
      :unread_band => "?"
      :hidden_stretch => "*"
    })
    .join(",")
}

pub fn describes(notes: [Note], leg: [Hue]) -> Bool {
  first = notes.first() else return leg.is_empty()
  match first {
    :band(hue) => leg.first() == hue and describes(notes[1..], leg[1..])
    :unread_band => not leg.is_empty() and describes(notes[1..], leg[1..])
    :hidden_stretch =>
      describes(notes[1..], leg) or (not leg.is_empty() and describes(notes, leg[1..]))
  }
}

pub data Noted { left: Notes, right: Notes }

pub fn Noted.written(self) -> Text { "{notes_text(@left)}/{notes_text(@right)}" }

pub fn Noted.fits(self, look: Legs) -> Bool {
  describes(@left, look.left) and describes(@right, look.right)
}

// Random notes seldom fit a bird, so this also gives each way to see the first few: in full, with a
// band unread on each leg, and with either leg hidden.
pub fn Study.sightings(self, random: Noted) -> List<Noted> {
  var sightings: List<Noted> = [random]
  for look in @birds.first_items(2).flat_map(bird => @looks(bird)) {
    sightings.extend([
      Noted { left: notes_of(look.left), right: notes_of(look.right) },
      Noted { left: notes_of(look.left, unread: 0), right: notes_of(look.right, unread: 1) },
      Noted { left: notes_of(look.left), right: [:hidden_stretch] },
      Noted { left: [:hidden_stretch], right: notes_of(look.right) },
    ])
  }

  sightings.first_items(60)
}

fn notes_of(leg: [Hue], unread: Int? = none) -> List<Note> {
  List.filled_by(leg.size, at => if unread == at { Note.unread_band } else { Note.band(leg[at]) })
}
