// Every leg that the stock can make with a given number of bands, and what a mishap does to each.
//
// A leg's number has a digit for each band, which is its color's place in the stock. The bottom
// band is the lowest digit, so legs that differ only there have consecutive numbers. The legs that
// have lost a band are numbered in the same way, after the whole ones.
import ./code { BandCount, Color, Leg, leg_slots, no_band }
import ./mishaps { Confusions }

pub type LegNumber = u16
pub const max_legs = 1 << 16

// A fixed number of forms can be visited with no branch. The leg itself fills any spare places.
pub type Forms = [LegNumber; 4]

pub data Entry {
  leg: Leg,
  losses: Forms,  // From the bottom band up.
  misreads: Forms,
  has_more_misreads: Bool,
}

pub type LegTable {
  pub readonly entries: List<Entry>,  // For the whole legs.
  pub readonly leg_count: Int where 0 <= it <= max_legs,
  // Leg i's other misreads are from more_starts[i] up to more_starts[i + 1].
  more_starts: List<u32>,
  more_misreads: List<LegNumber>,
  whole: Numbering,
  short: Numbering,
}

// The number of whole legs and short ones.
pub fn count_legs(color_count: Int, bands: BandCount) -> Int {
  if bands == 0 { 1 } else { (color_count + 1) * color_count.pow(bands - 1) }
}

pub fn LegTable.new(stock: [Color], bands: BandCount, confusions: Confusions) -> LegTable {
  whole_count = stock.size.pow(bands)
  var table = LegTable {
    entries: [],
    leg_count: count_legs(stock.size, bands),
    more_starts: [0],
    more_misreads: [],
    whole: Numbering.new(stock, bands, 0),
    short: Numbering.new(stock, max(bands - 1, 0), whole_count),
  }

  var legs: List<Leg> = [0]
  for band in 0..bands {
    legs = legs.flat_map(top => stock.map(color => top | (u32(color) << (24 - 8 * band))))
  }

  table.entries.reserve_exact(legs.size)
  for leg in legs { table.add_entry(leg, confusions) }
  table
}

fn LegTable.add_entry(edit self, leg: Leg, confusions: Confusions) {
  itself = [u16(@entries.size); 4]
  worn = code.join(leg, 0)
  bands = code.band_count(leg)
  var losses = itself, misreads = itself, count = 0
  for band in 0..bands {
    losses[bands - 1 - band] = @short.number_of(code.left_leg(code.without_band(worn, band)))
      else panic("the other bands are in stock")

    for read in confusions.readings_of(code.color_at(worn, band)) {
      misread = @whole.number_of(code.left_leg(code.with_color(worn, band, read))) else continue
      if count < misreads.size { misreads[count] = misread } else { @more_misreads.push(misread) }
      count += 1
    }
  }

  @entries.push(Entry { leg, losses, misreads, has_more_misreads: count > misreads.size })
  @more_starts.push(u32(@more_misreads.size))
}

pub inline fn LegTable.more_misreads_of(self, number: LegNumber) -> [LegNumber] {
  @more_misreads[@more_starts[number]..@more_starts[number + 1]]
}

// These return none if the leg has another number of bands, or a color that isn't in stock.
pub inline fn LegTable.whole_number_of(self, leg: Leg) -> LegNumber? { @whole.number_of(leg) }

pub inline fn LegTable.number_of(self, leg: Leg) -> LegNumber? {
  @whole.number_of(leg) else @short.number_of(leg)
}

// What each color adds to a leg's number in each slot, or max_legs if it can't be there.
type Numbering { first: u32, worth: [[u32; 256]; leg_slots] }

fn Numbering.new(stock: [Color], bands: BandCount, first: Int) -> Numbering {
  var worth = [[u32(max_legs); 256]; leg_slots]
  for band in bands..leg_slots { worth[band][no_band] = 0 }
  for band in 0..bands {
    place = stock.size.pow(bands - 1 - band)
    for digit, color in stock { worth[band][color] = u32(digit * place) }
  }

  Numbering { first: u32(first), worth }
}

inline fn Numbering.number_of(self, leg: Leg) -> LegNumber? {
  var number = Int(@first)
  for band in 0..leg_slots { number += @worth[band][u8.wrap(leg >> (24 - 8 * band))] }
  LegNumber.of(number)
}
