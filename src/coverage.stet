// How much of the roof the panels cover, seen from above.
import ./areas
import ./layout { Layout, Panel }

pub type Tenths = Decimal(1)
pub type Percent = Tenths where 0 <= it <= 100

// More than a float's error in a cosine, and in a product with it.
const cosine_doubt = 1e-14

pub fn of(site: Layout) -> Percent {
  if site.panels.is_empty() { return 0 }
  panels = site.panels.sum(panel => i128(shadow(site, panel)))
  share(2 * panels, areas.doubled(site.faces.map(face => face.plan)))
}

// The panel's area seen from above, in square micrometers, rounded up. A level one's is exact.
fn shadow(site: Layout, panel: Panel) -> Int {
  size = layout.extent(site.models[panel.model], panel.orientation)
  shortening = min(panel.slope.tilt.to_radians().cos() + cosine_doubt, 1.0)
  (F64(size.across * size.up) * shortening).ceil().to_int() else panic("a model's size is bounded")
}

fn share(covered: i128, whole: i128) -> Percent {
  require covered >= 0

  // It's never understated, and it's the least such tenth.
  claim result == 100 or result.units * whole >= 1000 * covered
  claim if whole > 0 { (result.units - 1) * whole < 1000 * covered }

  if covered >= whole { return 100 }
  Tenths.units(Int((1000 * covered + whole - 1) / whole))
}
