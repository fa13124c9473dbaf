// What a leg table holds, and why its numbers are right.
part of leg_table

// The table has just the whole legs, each under its own number and with all of its forms.
pub spec fn LegTable.is_for(
  self,
  stock: [Color],
  bands: BandCount,
  confusions: Confusions,
) -> Bool {
  opaque
  is_stock(stock)
    and @whole.is_for(stock, bands, 0)
    and @short.is_for(stock, max(bands - 1, 0), stock.size.power(bands))
    and is_every_leg(@entries.map(entry => entry.leg), stock, bands)
    and @has_forms(confusions)
}

// This form of a whole leg is among its losses or its misreads.
pub spec fn LegTable.lists(self, number: LegNumber, form: LegNumber) -> Bool {
  @entries.get(number) is some(entry)
    and (entry.losses.has(form)
      or entry.misreads.has(form)
      or entry.has_more_misreads and @more_of(number).has(form))
}

pub spec fn LegTable.more_of(self, number: Int) -> [LegNumber] {
  if 0 <= number < @more_starts.size - 1
      and @more_starts[number] <= @more_starts[number + 1] <= @more_misreads.size {
    @more_misreads[@more_starts[number]..@more_starts[number + 1]]
  } else {
    []
  }
}

// No stocked color may be read as one that isn't.
pub spec fn is_closed(stock: [Color], confusions: Confusions) -> Bool {
  every color in stock {
    every read in confusions.readings_of(color) { stock.has(read) }
  }
}

pub proof fn entry_is_numbered(
  table: LegTable,
  stock: [Color],
  bands: BandCount,
  confusions: Confusions,
  number: LegNumber,
) {
  require table.is_for(stock, bands, confusions), number < table.entries.size
  claim is_stock(stock) and is_made_of(table.entries[number].leg, stock, bands)
  claim table.number_of(table.entries[number].leg) == number
}

pub proof fn number_has_entry(
  table: LegTable,
  stock: [Color],
  bands: BandCount,
  confusions: Confusions,
  leg: Leg,
) {
  require table.is_for(stock, bands, confusions)
  claim if table.whole_number_of(leg) is some(number) {
    number < table.entries.size and table.entries[number].leg == leg
  }
}

// A leg with too many bands has no number.
pub proof fn long_leg_is_stray(
  table: LegTable,
  stock: [Color],
  bands: BandCount,
  confusions: Confusions,
  leg: Leg,
) {
  require table.is_for(stock, bands, confusions), bands < 4, band_at(leg, bands) != no_band
  claim table.number_of(leg) is none
}

// Each damaged form of a whole leg is listed, unless it has a color that isn't in stock.
pub proof fn damage_is_listed(
  table: LegTable,
  stock: [Color],
  bands: BandCount,
  confusions: Confusions,
  number: LegNumber,
  form: Leg,
) {
  require table.is_for(stock, bands, confusions), number < table.entries.size
  claim if confusions.is_damaged_leg(form, table.entries[number].leg) {
    if table.number_of(form) is some(found) {
      table.lists(number, found)
    } else {
      not is_closed(stock, confusions)
    }
  }

  entry_is_numbered(table, stock, bands, confusions, number)
  spec entry = table.entries[number]
  prove table.whole.numbers(form, stock, bands, 0)
  prove every at in 0..4 {
    if band_at(entry.leg, at) != no_band and form == code.leg_without_band(entry.leg, at) {
      table.number_of(form) is some(found) and entry.losses.has(found)
    }
  }
}

spec fn LegTable.has_forms(self, confusions: Confusions) -> Bool {
  @entries.size <= max_legs
    and @more_starts.size == @entries.size + 1
    and @more_starts[@entries.size] == @more_misreads.size
    and (every start in @more_starts { start <= @more_misreads.size })
    and every number, entry in @entries {
      has_losses(entry.leg, entry.losses, @short)
        and has_misreads(
          entry.leg,
          entry.misreads,
          entry.has_more_misreads,
          @more_of(number),
          @whole,
          confusions,
        )
    }
}

spec fn has_losses(leg: Leg, losses: Forms, short: Numbering) -> Bool {
  every at in 0..4 {
    if band_at(leg, at) != no_band {
      short.number_of(code.leg_without_band(leg, at)) is some(number) and losses.has(number)
    }
  }
}

spec fn has_misreads(
  leg: Leg,
  misreads: Forms,
  has_more: Bool,
  more: [LegNumber],
  whole: Numbering,
  confusions: Confusions,
) -> Bool {
  every at in 0..4 {
    every read in confusions.readings_of(band_at(leg, at)) {
      if band_at(leg, at) != no_band
          and whole.number_of(code.leg_with_color(leg, at, read)) is some(number) {
        misreads.has(number) or has_more and more.has(number)
      }
    }
  }
}

spec fn has_misreads_at(
  leg: Leg,
  at: Height,
  readings: [Color],
  listed: [LegNumber],
  whole: Numbering,
) -> Bool {
  every read in readings {
    if band_at(leg, at) != no_band
        and whole.number_of(code.leg_with_color(leg, at, read)) is some(number) {
      listed.has(number)
    }
  }
}

// The number that a leg's top bands spell, with each color's place in the stock as its digit.
spec fn value_of(leg: Leg, stock: [Color], bands: BandCount) -> Int {
  claim result >= 0

  if bands == 0 { return 0 }
  value_of(leg, stock, bands - 1) * stock.size + digit_of(band_at(leg, bands - 1), stock)
}

spec fn digit_of(color: Color, stock: [Color]) -> Int { stock.find(color) else 0 }

spec fn is_every_leg(legs: [Leg], stock: [Color], bands: BandCount) -> Bool {
  (every number, leg in legs {
    is_made_of(leg, stock, bands) and value_of(leg, stock, bands) == number
  })
    and every leg: Leg {
      if is_made_of(leg, stock, bands) { legs.get(value_of(leg, stock, bands)) == leg }
    }
}

proof fn value_ignores_lower_bands(a: Leg, b: Leg, stock: [Color], bands: BandCount) {
  require every at in 0..bands { band_at(a, at) == band_at(b, at) }
  claim value_of(a, stock, bands) == value_of(b, stock, bands)

  if bands > 0 { value_ignores_lower_bands(a, b, stock, bands - 1) }
}

proof fn one_more_band(legs: [Leg], longer: [Leg], stock: [Color], band: Height) {
  require is_stock(stock), is_every_leg(legs, stock, band), longer.size == legs.size * stock.size
  require every number, leg in longer {
    stock.size > 0
      and number / stock.size < legs.size
      and leg == code.leg_with_color(legs[number / stock.size], band, stock[number % stock.size])
  }

  claim is_every_leg(longer, stock, band + 1)

  prove every number, leg in longer {
    is_made_of(leg, stock, band + 1) and value_of(leg, stock, band + 1) == number
  } by {
    prove is_made_of(legs[number / stock.size], stock, band)
    value_ignores_lower_bands(leg, legs[number / stock.size], stock, band)
    prove digit_of(band_at(leg, band), stock) == number % stock.size
  }

  prove every leg: Leg {
    if is_made_of(leg, stock, band + 1) { longer.get(value_of(leg, stock, band + 1)) == leg }
  } by {
    spec top = code.leg_with_color(leg, band, no_band)
    spec digit = digit_of(band_at(leg, band), stock)
    spec number = value_of(leg, stock, band + 1)
    prove is_made_of(top, stock, band)
    value_ignores_lower_bands(leg, top, stock, band)
    prove 0 <= digit < stock.size and stock[digit] == band_at(leg, band)
    code.same_bands(longer[number], leg)
  }
}

spec fn Numbering.is_for(self, stock: [Color], bands: BandCount, first: Int) -> Bool {
  every leg: Leg { @numbers(leg, stock, bands, first) }
}

spec fn Numbering.numbers(self, leg: Leg, stock: [Color], bands: BandCount, first: Int) -> Bool {
  if @number_of(leg) is some(number) {
    is_made_of(leg, stock, bands) and number == first + value_of(leg, stock, bands)
  } else {
    not is_made_of(leg, stock, bands) or first + value_of(leg, stock, bands) >= max_legs
  }
}

spec fn worth_of(color: Color, stock: [Color], bands: BandCount, band: Height) -> Int {
  claim result >= 0

  if band >= bands {
    return if color == no_band { 0 } else { max_legs }
  }

  if stock.has(color) {
    digit_of(color, stock) * stock.size.power(bands - 1 - band)
  } else {
    max_legs
  }
}

spec fn has_worths(worths: [u32; 256], stock: [Color], bands: BandCount, band: Height) -> Bool {
  every color: Color { worths[color] == worth_of(color, stock, bands, band) }
}

proof fn worths_add_up(numbering: Numbering, leg: Leg, stock: [Color], bands: BandCount) {
  require every at in 0..4 { has_worths(numbering.worth[at], stock, bands, at) }
  claim numbering.numbers(leg, stock, bands, numbering.first)

  spec total = worth_of(band_at(leg, 0), stock, bands, 0)
    + worth_of(band_at(leg, 1), stock, bands, 1)
    + worth_of(band_at(leg, 2), stock, bands, 2)
    + worth_of(band_at(leg, 3), stock, bands, 3)
  prove if is_made_of(leg, stock, bands) { total == value_of(leg, stock, bands) }
}
