// Works out where a scheme's fixed bands can go, so that only the other places have to be searched.
import ./code { Code, Color, Slot, color_at, no_band, slot_count }
import ./plan { Layout }
import ./scheme { Scheme }

// A slot whose byte is set in `open` takes any stocked color. The others have what's in `fixed`.
pub data Template { fixed: Code, open: u64 }

pub inline fn Template.is_open(self, slot: Slot) -> Bool { color_at(@open, slot) != no_band }

pub fn list(scheme: Scheme, layout: Layout) -> List<Template> {
  template = Template { fixed: 0, open: layout.banded_slots() }
  if scheme.metal is some(metal) { template.with_metal(metal) } else { [template] }
}

// Returns a template for each place where the metal ring could go.
fn Template.with_metal(self, metal: Color) -> List<Template> {
  var placed = List<Template>()
  for slot in 0..slot_count {
    if @is_open(slot) { placed.push(@with_color(slot, metal)) }
  }

  placed
}

pub inline fn Template.with_color(self, slot: Slot, color: Color) -> Template {
  Template { fixed: code.with_color(@fixed, slot, color), open: code.with_color(@open, slot, 0) }
}
