// A banding scheme: what a plan asks of a new code, beyond its number of bands.
import ./code { Code, Color, color_at, count_of, no_band }
import ./plan { Layout }

pub data Scheme { metal: Color? = none }

pub fn Scheme.is_empty(self) -> Bool { @metal is none }

// The rule for a new code.
pub spec fn Scheme.allows(self, worn: Code, stock: [Color], layout: Layout) -> Bool {
  (every slot in 0..8 { (color_at(worn, slot) != no_band) == layout.has_band(slot) })
    and (if @metal is some(metal) { count_of(worn, metal) == 1 })
    and every slot in 0..8 {
      spec color = color_at(worn, slot)
      color == no_band or stock.has(color) or @metal == color
    }
}
