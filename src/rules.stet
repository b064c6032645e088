// The town's fire access rules, and how they're read.
import json { Node }
import ./clearances { Unit }
import ./coverage { Percent, Tenths }
import ./design { EdgeKind }

// In the rules' units.
pub type Distance = Int where 1 <= it <= 10_000

// What applies once the panels cover more of the roof than `above`.
pub data Crowded { above: Percent, setbacks: Map<Subject, Distance> }

pub data Rules {
  units: Unit,
  setbacks: Map<Subject, Distance> = Map(),
  crowded: Crowded? = none,
  pathway: Distance? = none,
}

// What a rule keeps panels away from, in the order that a face's checks are listed.
pub table Subject | edge: EdgeKind? {
  eave            | :eave
  ridge           | :ridge
  hip             | :hip
  valley          | :valley
  rake            | :rake
  wall            | :wall
  parapet         | :parapet
  obstruction     | none
  pathway         | none
}

// An unknown name or a null is refused, since it would quietly drop a check. `decode_strict` isn't
// used, as it takes a percentage in quotes, and doesn't always say which name is unknown.
pub fn read(source: [u8]) -> Rules {
  file = json.parse(source)
  file.deny_unknown_names(["units", "setbacks", "crowded", "pathway"])
  var given = Rules { units: file.at("units").decode<Unit>() }
  if file.root().get("setbacks") is some(node) { given.setbacks = read_setbacks(node) }
  if file.root().get("crowded") is some(node) { given.crowded = read_crowded(node) }
  if file.root().get("pathway") is some(node) { given.pathway = node.decode<Distance>() }
  given
}

fn read_crowded(node: Node) -> Crowded {
  node.deny_unknown_names(["above", "setbacks"])
  above = Tenths.units(node.at("above").decimal(0, 1000, 1))
  Crowded { above, setbacks: read_setbacks(node.at("setbacks")) }
}

fn read_setbacks(node: Node) -> Map<Subject, Distance> {
  subjects = Subject.all.filter(subject => subject is not :pathway)
  node.deny_unknown_names(subjects.map(subject => subject.name))
  var setbacks = Map<Subject, Distance>()
  for subject in subjects {
    if node.get(subject.name) is some(distance) { setbacks[subject] = distance.decode<Distance>() }
  }

  setbacks
}

// The crowded part, if it applies.
pub fn Rules.crowding(self, covered: Percent) -> Crowded? {
  crowded = try @crowded
  if covered > crowded.above { crowded } else { none }
}

// It's none if there's no such rule.
pub fn Rules.needs(self, subject: Subject, covered: Percent) -> Distance? {
  if subject is :pathway { return @pathway }
  if @crowding(covered) is some(crowded) and crowded.setbacks.get(subject) is some(distance) {
    return distance
  }

  @setbacks.get(subject)
}
