// Works out where a scheme's fixed bands can go, so that only the other places have to be searched.
import ./code { Code, Color, Slot, color_at, no_band, slot_count }
import ./plan { Layout }
import ./scheme { Scheme }
import ./sighting { Pattern }

// A slot whose byte is set in `open` takes any stocked color. The others have what's in `fixed`.
pub data Template { fixed: Code, open: u64 }

pub inline fn Template.is_open(self, slot: Slot) -> Bool { color_at(@open, slot) != no_band }

pub inline fn Template.open_count(self) -> Int { @open.count_ones() / 8 }

// They're sorted, so that the order of the plan's patterns makes no difference.
pub fn list(scheme: Scheme, layout: Layout) -> List<Template> {
  if scheme.patterns.is_empty() { return list_for(any_code, scheme, layout) }

  var templates = scheme.patterns.flat_map(pattern => list_for(pattern, scheme, layout))
  templates.sort_by(template => template.fixed)
  templates.dedup()
  templates
}

const any_code = Pattern { hidden: u64.max_value() }

// Whether the pattern allows any code, given the rest of the plan.
pub fn can_fill(pattern: Pattern, scheme: Scheme, stock: [Color], layout: Layout) -> Bool {
  list_for(pattern, scheme, layout).any(template => {
    // This is how many open slots the stock could fill.
    supply = stock.sum(color => {
      if scheme.once.has(color) { 1 - code.count_of(template.fixed, color) } else { slot_count }
    })

    not scheme.repeats_once_color(template.fixed) and template.open_count() <= supply
  })
}

fn list_for(pattern: Pattern, scheme: Scheme, layout: Layout) -> List<Template> {
  template = template_of(pattern, layout) else return []
  if scheme.metal is some(metal) { template.with_metal(metal) } else { [template] }
}

// Returns none if the pattern needs another number of bands on a leg.
fn template_of(pattern: Pattern, layout: Layout) -> Template? {
  banded = layout.banded_slots()
  open = banded & ~pattern.known()
  fits_layout = code.empty_slots(pattern.colors | pattern.unread | open) == ~banded
  if fits_layout { Template { fixed: pattern.colors, open } } else { none }
}

// Returns a template for each place where the metal ring could go.
fn Template.with_metal(self, metal: Color) -> List<Template> {
  named = code.count_of(@fixed, metal)
  if named > 0 {
    return if named == 1 { [self] } else { [] }
  }

  var placed = List<Template>()
  for slot in 0..slot_count {
    if @is_open(slot) { placed.push(@with_color(slot, metal)) }
  }

  placed
}

pub inline fn Template.with_color(self, slot: Slot, color: Color) -> Template {
  Template { fixed: code.with_color(@fixed, slot, color), open: code.with_color(@open, slot, 0) }
}
