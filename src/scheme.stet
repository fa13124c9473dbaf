// A banding scheme: what a plan asks of a new code, beyond its number of bands.
import ./code { Code, Color, color_at, count_of, no_band }
import ./plan { Layout }
import ./sighting { Pattern }

// One `pattern` line may give several patterns, as a sighting does.
pub data Scheme { metal: Color? = none, patterns: List<Pattern> = [], once: List<Color> = [] }

pub fn Scheme.is_empty(self) -> Bool {
  @metal is none and @patterns.is_empty() and @once.is_empty()
}

pub inline fn Scheme.repeats_once_color(self, worn: Code) -> Bool {
  @once.any(color => count_of(worn, color) > 1)
}

// The rule for a new code.
pub spec fn Scheme.allows(self, worn: Code, stock: [Color], layout: Layout) -> Bool {
  (every slot in 0..8 { (color_at(worn, slot) != no_band) == layout.has_band(slot) })
    and (if @metal is some(metal) { count_of(worn, metal) == 1 })
    and (every color in @once { count_of(worn, color) <= 1 })
    and if @patterns.is_empty() {
      @is_stocked_except(worn, 0, stock)
    } else {
      any pattern in @patterns {
        pattern.fits(worn) and @is_stocked_except(worn, pattern.colors, stock)
      }
    }
}

// Each band is a stocked color or the metal, except in the slots where a color is named.
pub spec fn Scheme.is_stocked_except(self, worn: Code, named: Code, stock: [Color]) -> Bool {
  every slot in 0..8 {
    spec color = color_at(worn, slot)
    color == no_band or color_at(named, slot) != no_band or stock.has(color) or @metal == color
  }
}
