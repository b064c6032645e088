// Checks a layout against the town's fire access rules.
import json { Json }
import ./clearances { Unit }
import ./coverage
import ./layout { Layout }
import ./rules { Rules }

// The percentages are floats, so that they're printed without a final ".0".
pub data Report {
  units: Unit,
  covered_percent: F64,
  crowded: Bool,
  above: F64? = none,  // the limit that a crowded roof is past
}

pub Report is Json { skip above }

pub fn report(site: Layout, town: Rules) -> Report {
  covered = coverage.of(site)
  above = town.crowding(covered).map(crowded => F64(crowded.above))
  Report { units: town.units, covered_percent: F64(covered), crowded: above is not none, above }
}
