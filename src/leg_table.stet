// Every leg that the stock can make with a given number of bands, and what a mishap does to each.
//
// A leg's number has a digit for each band, which is its color's place in the stock. The bottom
// band is the lowest digit, so legs that differ only there have consecutive numbers. The legs that
// have lost a band are numbered in the same way, after the whole ones.
part proofs/leg_table

import ./code { BandCount, Color, Height, Leg, band_at, is_made_of, leg_slots, no_band }
import ./mishaps { Confusions }
import ./plan { is_stock }

pub type LegNumber = u16
pub const max_legs = 1 << 16

// A fixed number of forms can be visited with no branch. The leg itself fills any spare places.
pub type Forms = [LegNumber; 4]

pub data Entry {
  leg: Leg,
  losses: Forms,  // From the bottom band up.
  misreads: Forms,
  has_more_misreads: Bool,
}

pub type LegTable {
  pub readonly entries: List<Entry>,  // For the whole legs.
  pub readonly leg_count: Int where 0 <= it <= max_legs,
  // Leg i's other misreads are from more_starts[i] up to more_starts[i + 1].
  more_starts: List<u32>,
  more_misreads: List<LegNumber>,
  whole: Numbering,
  short: Numbering,
}

// The number of whole legs and short ones.
pub fn count_legs(color_count: Int, bands: BandCount) -> Int {
  if bands == 0 { 1 } else { (color_count + 1) * color_count.pow(bands - 1) }
}

pub fn LegTable.new(stock: [Color], bands: BandCount, confusions: Confusions) -> LegTable {
  proved require is_stock(stock)
  claim result.is_for(stock, bands, confusions)

  whole_count = stock.size.pow(bands)
  var table = LegTable {
    entries: [],
    leg_count: count_legs(stock.size, bands),
    more_starts: [0],
    more_misreads: [],
    whole: Numbering.new(stock, bands, 0),
    short: Numbering.new(stock, max(bands - 1, 0), whole_count),
  }

  legs = list_legs(stock, bands)
  table.entries.reserve_exact(legs.size)
  for done, leg in legs {
    invariant table.entries.size == done and table.has_forms(confusions)
    invariant every number in 0..done { table.entries[number].leg == legs[number] }

    table.add_entry(leg, confusions)
  }

  table
}

// Lists the whole legs in order of number.
fn list_legs(stock: [Color], bands: BandCount) -> List<Leg> {
  proved require is_stock(stock)
  claim is_every_leg(result, stock, bands)

  var legs: List<Leg> = [0]
  for band in 0..bands {
    // Adding a band to each leg adds a digit to its number.
    invariant is_every_leg(legs, stock, band)

    longer = List.filled_by(legs.size * stock.size, number => {
      code.leg_with_color(legs[number / stock.size], band, stock[number % stock.size])
    })

    proof one_more_band(legs, longer, stock, band)
    legs = longer
  }

  legs
}

fn LegTable.add_entry(edit self, leg: Leg, confusions: Confusions) {
  proved require @has_forms(confusions)
  claim @has_forms(confusions)
  claim @entries.size == old @entries.size + 1 and @entries[old @entries.size].leg == leg
  claim every number in 0..old @entries.size { @entries[number] == (old @entries)[number] }

  itself = [u16(@entries.size); 4]
  losses = list_losses(leg, @short, itself)
  (misreads, has_more_misreads) =
    list_misreads(leg, @whole, confusions, itself, edit @more_misreads)
  @entries.push(Entry { leg, losses, misreads, has_more_misreads })
  @more_starts.push(u32(@more_misreads.size))
}

inline fn list_losses(leg: Leg, short: Numbering, itself: Forms) -> Forms {
  claim has_losses(leg, result, short)

  bands = code.band_count(leg)
  prove every at in 0..4 { at < bands or band_at(leg, at) == no_band } by bits
  var losses = itself
  for band in 0..bands {
    invariant every at in 0..band {
      short.number_of(code.leg_without_band(leg, at)) == losses[bands - 1 - at]
    }

    losses[bands - 1 - band] =
      short.number_of(code.leg_without_band(leg, band)) else panic("the other bands are in stock")
  }

  losses
}

// Any that don't fit are added to `more`, and this also returns whether there were any.
inline fn list_misreads(
  leg: Leg,
  whole: Numbering,
  confusions: Confusions,
  itself: Forms,
  edit more: List<LegNumber>,
) -> (Forms, Bool) {
  claim (old more).is_prefix_of(more)
  claim has_misreads(leg, result.0, result.1, more[old more.size..], whole, confusions)

  var misreads = itself, count: Size = 0
  spec var listed = List<LegNumber>()
  for band in 0..leg_slots {
    invariant listed.size == count and more == old more + listed[min(count, 4)..]
    invariant every k in 0..min(count, 4) { misreads[k] == listed[k] }

    if band_at(leg, band) == no_band { continue }
    readings = confusions.readings_of(band_at(leg, band))
    for done, read in readings {
      invariant every at in 0..band {
        has_misreads_at(leg, at, confusions.readings_of(band_at(leg, at)), listed, whole)
      }

      invariant has_misreads_at(leg, band, readings[..done], listed, whole)

      misread = whole.number_of(code.leg_with_color(leg, band, read)) else continue
      if count < misreads.size { misreads[count] = misread } else { more.push(misread) }
      count += 1
      spec listed = listed + [misread]
    }
  }

  prove every number in listed {
    misreads.has(number) or count > 4 and more[old more.size..].has(number)
  }

  (misreads, count > misreads.size)
}

pub inline fn LegTable.more_misreads_of(self, number: LegNumber) -> [LegNumber] {
  claim result == @more_of(number)

  @more_misreads[@more_starts[number]..@more_starts[number + 1]]
}

// These return none if the leg has another number of bands, or a color that isn't in stock.
pub inline fn LegTable.whole_number_of(self, leg: Leg) -> LegNumber? { @whole.number_of(leg) }

pub inline fn LegTable.number_of(self, leg: Leg) -> LegNumber? {
  @whole.number_of(leg) else @short.number_of(leg)
}

// What each color adds to a leg's number in each slot, or max_legs if it can't be there.
type Numbering { first: u32, worth: [[u32; 256]; leg_slots] }

fn Numbering.new(stock: [Color], bands: BandCount, first: Int) -> Numbering {
  proved require is_stock(stock)
  claim result.is_for(stock, bands, first)

  var worth = [[u32(max_legs); 256]; leg_slots]
  for band in 0..leg_slots { worth[band] = list_worths(stock, bands, band) }

  numbering = Numbering { first: u32(first), worth }
  prove every leg: Leg { numbering.numbers(leg, stock, bands, first) } by {
    worths_add_up(numbering, leg, stock, bands)
  }

  numbering
}

fn list_worths(stock: [Color], bands: BandCount, band: Height) -> [u32; 256] {
  proved require is_stock(stock)
  claim has_worths(result, stock, bands, band)

  var worths = [u32(max_legs); 256]
  if band >= bands {
    worths[no_band] = 0
    return worths
  }

  place = stock.size.pow(bands - 1 - band)
  for digit, color in stock {
    invariant every other in 0..256 {
      worths[other]
        == if stock.find(u8(other)) is some(at) and at < digit { at * place } else { max_legs }
    }

    worths[color] = u32(digit * place)
  }

  worths
}

inline fn Numbering.number_of(self, leg: Leg) -> LegNumber? {
  var number = Int(@first)
  for band in 0..leg_slots { number += @worth[band][band_at(leg, band)] }
  LegNumber.of(number)
}
