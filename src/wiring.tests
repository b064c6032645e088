import random
import ./samples { on_flat_roof, pictured, wired }
import ./lists

// The groups of a row of panels that's wired like this, or why it's refused.
fn outcome(picture: Str, wires: Str) -> Text {
  panels = layout.of(on_flat_roof(wired(pictured(picture), wires))).panels
  found = trace_all(panels) catch e { return e.reason }
  var parts = List<Text>()
  for group in found.groups {
    strings = group.strings.map(string => string.map(at => panels[at].id).join("-"))
    parts.push("{group.input else "nothing"}: {strings.join(" ")}")
  }

  for at in found.unwired { parts.push("loose: {panels[at].id}") }
  parts.join(", ")
}

test "strings share a group only if their input, length and models are the same" {
  expect outcome("####", "a4>a3>X a1>a2>X") == "X: a1-a2 a4-a3"
  expect outcome("####", "a1>a2>Y a3>a4>X") == "X: a3-a4, Y: a1-a2"
  expect outcome("####", "a1>a2>a3>X a4>X") == "X: a1-a2-a3, X: a4"
  expect outcome("###o", "a1>a2>X a3>a4>X") == "X: a1-a2, X: a3-a4"
  expect outcome("o##o", "a1>a2>X a3>a4>X") == "X: a1-a2 a3-a4"
}

test "unfinished wiring is kept" {
  expect outcome("####", "a1>a2 a4>X") == "X: a4, nothing: a1-a2, loose: a3"
}

test "wiring that isn't a set of chains is refused" {
  expect outcome("###", "a1>a3 a2>a3") == "panels a1 and a2 are both wired to a3"
  expect outcome("###", "a2>a3>a2") == "panel a2 is wired in a loop"
  expect outcome("#", "a1>a1") == "panel a1 is wired in a loop"
  expect outcome("###", "a1>a2>a3>a2") == "panels a1 and a3 are both wired to a2"
  expect outcome("#", "a1>a9") == "panel a1 is wired to a9, which isn't a panel"
  expect outcome("##", "a1>a2 a1>X") == "panel a1 is wired to both a2 and the input X"
}

test "the chains that were wired are the ones that are found" (seed: u32) {
  var rng = random.new(seed), panels = pictured("##o#/#oo#/####"), chains = List<String>()
  var order: List<Size> = List.filled_by(panels.size, at => at)
  rng.shuffle(edit order)
  while not order.is_empty() {
    chain = order.split_off(max(order.size - rng.between(1, 4), 0))
    for i in 1..chain.size { panels[chain[i - 1]].next = panels[chain[i]].id }
    if rng.chance(0.7) { panels[chain[chain.size - 1]].input = "input {rng.below(2)}" }
    chains.push(chain)
  }

  found = trace_all(layout.of(on_flat_roof(panels)).panels)
  var traced = found.groups.flat_map(group => group.strings)
  for at in found.unwired { traced.push([at]) }
  expect traced.sorted() == chains.sorted()
}

test "the check refuses a panel that's lost or repeated, and a string that isn't the design's" {
  panels = layout.of(on_flat_roof(wired(pictured("#o#o#"), "a1>a2>X a3>a4>X"))).panels
  var found = trace_all(panels)
  expect obeys_rules(found, panels)
  edit group = found.groups[0]
  match each(0..10) {
    0 => found.unwired = []
    1 => found.unwired = [4, 4]
    2 => group.strings = [[0, 1], [0, 1]]
    3 => group.strings = [[1, 0], [2, 3]]
    4 => group.strings = [[0, 3], [2, 1]]
    5 => group.input = "Y"
    6 => group.makeup = [(0, 1)]
    7 => group.makeup = [(0, 1), (1, 2)]
    8 => group.makeup = [(0, 1), (0, 1), (1, 1)]
    else => {
      group.strings = [[0, 1]]
      found.unwired = [2, 3, 4]
    }
  }

  expect not obeys_rules(found, panels)
}

// Any panel may lead to any other, so there are loops and forks too.
test "any wiring is traced, unless it has a loop or a fork" (wires: [u8; 5]) {
  var panels = pictured("#o##o"), targets = List<Int>()
  for at, wire in wires {
    target = Int(wire) % 9
    if target < 5 { panels[at].next = panels[target].id }
    if target is 5 | 6 { panels[at].input = "input {target}" }
    targets.push(target)
  }

  var is_sound = true
  for start in 0..5 {
    var at = start
    for _ in 0..5 {
      if at < 5 { at = targets[at] }
    }

    if at < 5 or targets.count(target => target == start) > 1 { is_sound = false }
  }

  placed = layout.of(on_flat_roof(panels)).panels
  if not is_sound {
    expect trace_all(placed) fails Refusal { .. }
    return
  }

  loose = lists.positions(5).filter(at => targets[at] > 6 and not targets.has(at))
  expect trace_all(placed).unwired == loose
}
