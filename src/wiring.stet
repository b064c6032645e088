// Follows the wires from panel to panel, and groups the strings that they make.
import ./arrays
import ./design { Id, Refusal }
import ./layout { Panel }
import ./lists

// Positions in the layout's panels, in the order that they're wired.
pub type String = List<Size>

// Strings that end at the same inverter input, and have as many panels of each model.
pub data Group {
  input: Id?,
  makeup: List<(Size, Int)>,  // each model, with its count in one string
  strings: List<String>,
}

pub data Wiring { groups: List<Group>, unwired: List<Size> }

// What the permit calls the group at this position in the list.
pub fn name(at: Size) -> Text { "W{at + 1}" }

// Every panel is in exactly one string, or else among the unwired.
pub spec fn holds_each_once(wired: Wiring, panel_count: Int) -> Bool {
  is_permutation(
    wired.groups.flat_map(group => group.strings.flat_map(string => string)) + wired.unwired,
    range_list(0, panel_count),
  )
}

// The chain goes from panel to panel as the wires do, as far as they go, and then to `input`.
pub spec fn follows_wires(chain: [Size], input: Id?, panels: [Panel]) -> Bool {
  chain.size >= 1
    and (every at in chain { at < panels.size })
    and (every i in 1..chain.size { panels[chain[i - 1]].next == panels[chain[i]].id })
    and panels[chain[chain.size - 1]].next is none
    and panels[chain[chain.size - 1]].input == input
}

// Each string is real, is as long as the others, and has the models that the group says.
pub spec fn is_true_group(group: Group, panels: [Panel]) -> Bool {
  group.strings.size >= 1 and every string in group.strings {
    follows_wires(string, group.input, panels)
      and string.size == group.strings[0].size
      and (every at in string {
        group.makeup.count(share => share.0 == panels[at].model) == 1
      })
      and every share in group.makeup { string.count(at => panels[at].model == share.0) == share.1 }
  }
}

// The groups come in order of their inputs' names, and those with no input come last.
pub fn trace_all(panels: [Panel]) -> Wiring {
  claim if succeeds { is_traced(result, panels) }

  wired = search(panels)
  if not obeys_rules(wired, panels) { panic("the strings that were found aren't the design's") }
  wired
}

pub spec fn is_traced(wired: Wiring, panels: [Panel]) -> Bool {
  holds_each_once(wired, panels.size)
    and (every group in wired.groups { is_true_group(group, panels) })
    and every at in wired.unwired { follows_wires([at], none, panels) }
}

fn obeys_rules(wired: Wiring, panels: [Panel]) -> Bool {
  claim if result { is_traced(wired, panels) }

  listed = wired.groups.flat_map(group => group.strings.flat_map(string => string)) + wired.unwired
  listed.sorted() == lists.positions(panels.size)
    and wired.groups.all(group => check_group(group, panels))
    and wired.unwired.all(at => panels[at].next is none and panels[at].input is none)
}

fn check_group(group: Group, panels: [Panel]) -> Bool {
  claim if result { is_true_group(group, panels) }

  group.strings.size >= 1 and group.strings.all(string => {
    check_chain(string, group.input, panels)
      and string.size == group.strings[0].size
      and string.all(at => group.makeup.count(share => share.0 == panels[at].model) == 1)
      and group.makeup.all(share => string.count(at => panels[at].model == share.0) == share.1)
  })
}

fn check_chain(chain: [Size], input: Id?, panels: [Panel]) -> Bool {
  claim if result { follows_wires(chain, input, panels) }

  last = chain.last() else return false
  for i in 1..chain.size {
    if panels[chain[i - 1]].next != panels[chain[i]].id { return false }
  }

  panels[last].next is none and panels[last].input == input
}

fn search(panels: [Panel]) -> Wiring {
  var chains = chains_of(panels)
  chains.sort_by(chain => {
    input = input_of(panels, chain)
    (input is none, input else "", panels[chain[0]].id)
  })

  var strings = List<String>(), unwired = List<Size>()
  for chain in chains {
    if chain.size == 1 and input_of(panels, chain) is none {
      unwired.push(chain[0])
    } else {
      strings.push(chain)
    }
  }

  alike = strings.group_by(string => (input_of(panels, string), makeup_of(panels, string)))
  groups = alike.map((key, members) => Group { input: key.0, makeup: key.1, strings: members })
  Wiring { groups, unwired }
}

fn input_of(panels: [Panel], chain: [Size]) -> Id? { panels[chain[chain.size - 1]].input }

fn makeup_of(panels: [Panel], chain: [Size]) -> List<(Size, Int)> {
  models = chain.map(at => panels[at].model).sorted()
  models.chunks_by(model => model).map(run => (run[0], run.size))
}

// Puts each panel in one chain, which may be of that panel alone.
fn chains_of(panels: [Panel]) -> List<String> {
  next = links(panels)
  var previous: List<Size?> = List.filled(panels.size, none)
  for from, link in next {
    to = link else continue
    if previous[to] is some(other) {
      fail Refusal {
        reason: "panels {panels[other].id} and {panels[from].id} are both wired to {panels[to].id}",
      }
    }

    previous[to] = from
  }

  // No two wires lead to one panel, so a walk from a chain's start can't enter a loop.
  var chains = List<String>(), is_reached = List.filled(panels.size, false)
  for start in 0..panels.size {
    if previous[start] is not none { continue }
    var chain: String = [start]
    while next[chain[chain.size - 1]] is some(to) { chain.push(to) }
    for at in chain { is_reached[at] = true }
    chains.push(chain)
  }

  if is_reached.find(false) is some(at) {
    fail Refusal { reason: "panel {panels[at].id} is wired in a loop" }
  }

  chains
}

// The position of the panel that each one is wired to.
fn links(panels: [Panel]) -> List<Size?> {
  var position_of = Map<Text, Size>(), next = List<Size?>()
  for at, panel in panels { position_of[panel.id] = at }
  for panel in panels {
    if panel.next is some(id) {
      if panel.input is some(input) {
        fail Refusal { reason: "panel {panel.id} is wired to both {id} and the input {input}" }
      }

      to = position_of.get(id)
        else fail Refusal { reason: "panel {panel.id} is wired to {id}, which isn't a panel" }

      next.push(to)
    } else {
      next.push(none)
    }
  }

  next
}
