// A banding scheme: what a plan asks of a new code, beyond its number of bands.
import ./code { Code, Color, bands_of, color_at, count_of, no_band }
import ./plan { Layout }
import ./sighting { Pattern }

// One `pattern` line may give several patterns, as a sighting does.
pub data Scheme { metal: Color? = none, patterns: List<Pattern> = [], once: List<Color> = [] }

pub fn Scheme.is_empty(self) -> Bool {
  @metal is none and @patterns.is_empty() and @once.is_empty()
}

pub inline fn Scheme.repeats_once_color(self, worn: Code) -> Bool {
  claim result == not @keeps_once(worn)

  @once.any(color => count_of(worn, color) > 1)
}

// The rule for a new code.
pub spec fn Scheme.allows(self, worn: Code, stock: [Color], layout: Layout) -> Bool {
  layout.fits(worn)
    and @keeps_metal(worn)
    and @keeps_once(worn)
    and if @patterns.is_empty() {
      @is_stocked_except(worn, 0, stock)
    } else {
      any pattern in @patterns {
        pattern.fits(worn) and @is_stocked_except(worn, pattern.colors, stock)
      }
    }
}

pub spec fn Scheme.keeps_once(self, worn: Code) -> Bool {
  every color in @once { bands_of(worn, color) <= 1 }
}

pub spec fn Scheme.keeps_metal(self, worn: Code) -> Bool {
  if @metal is some(metal) { bands_of(worn, metal) == 1 } else { true }
}

// Each band is a stocked color or the metal, except in the slots where a color is named.
pub spec fn Scheme.is_stocked_except(self, worn: Code, named: Code, stock: [Color]) -> Bool {
  every slot in 0..8 {
    spec color = color_at(worn, slot)
    color == no_band or color_at(named, slot) != no_band or stock.has(color) or @metal == color
  }
}

// What the proofs need to know of a scheme that has been read.
pub spec fn Scheme.is_valid(self, stock: [Color]) -> Bool {
  not stock.has(no_band)
    and (if @metal is some(metal) { metal != no_band and not stock.has(metal) })
    and every pattern in @patterns {
      pattern.on(0).has_whole_masks() and pattern.on(1).has_whole_masks()
    }
}

// It can only issue the first `count` colors, apart from the stock.
pub spec fn Scheme.is_within(self, count: Int) -> Bool {
  (if @metal is some(metal) { metal <= count })
    and every pattern in @patterns { pattern.is_valid(count) }
}
