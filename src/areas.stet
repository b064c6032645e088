// The area that's inside any of some regions, which is never overstated.
//
// A sweep goes from west to east, and keeps the sides that it's passing in order from south to
// north. It stops only at whole micrometers, so its arithmetic is exact.
import ./geometry { Line }
import ./regions { Region }

// In halves of a square micrometer. It's exact unless a slanted side crosses another region's.
pub fn doubled(plans: [Region]) -> i128 {
  // An outline's direction doesn't say which side is inside, since its lobes may run opposite ways.
  borders = plans.flat_map(plan => {
    sides = plan.border.filter(line => line.from.x < line.to.x)
    sweep(sides.map(line => Side { line, west: line.from.x, east: line.to.x }), :odd).border
  })

  union = sweep(borders, :positive)
  union.border.sum(side => side.doubled_area()) - union.doubt
}

// The part of a line from `west` to `east`. Going north over it adds `step` to the depth, so a
// region's border has 1 where it's entered, and -1 where it's left.
data Side { line: Line, west: Int, east: Int, step: Int = 1 }

// Which depths are inside.
type Fill = odd | positive

fn Side.run(self) -> i128 { @line.to.x - @line.from.x }

fn Side.rise(self) -> i128 { @line.to.y - @line.from.y }

// How far north it is at x, times its run.
fn Side.height(self, x: Int) -> i128 { @run() * @line.from.y + @rise() * (x - @line.from.x) }

// How far north of the other it is at x, times both their runs.
fn Side.lead(self, other: Side, x: Int) -> i128 {
  @height(x) * other.run() - other.height(x) * @run()
}

// How much that grows with each micrometer to the east.
fn Side.gain(self, other: Side) -> i128 { @rise() * other.run() - other.rise() * @run() }

// Two that meet at x are ordered by where they go on to, if both do.
fn Side.is_north_of(self, other: Side, x: Int) -> Bool {
  lead = @lead(other, x)
  lead > 0 or (lead == 0 and x < min(@east, other.east) and @gain(other) > 0)
}

// What a piece of a border adds to the area, by the trapezoid rule. It's rounded down.
fn Side.doubled_area(self) -> i128 {
  ((@height(@west) + @height(@east)) * (@west - @east) * @step).floor_div(@run())
}

// The depth just north of a side, and the step that it has had in the border since some x. That's
// 0 if it isn't in the border.
data Status { depth: Int = 0, step: Int = 0, since: Int = 0 }

type Sweep {
  sides: [Side],
  fill: Fill,
  statuses: List<Status>,
  x: Int = 0,
  passing: List<Size> = [],
  unsettled: List<Size> = [],             // the sides that have a new neighbor to their south
  crossings: Heap<(Int, Size)> = Heap(),  // where a side will have passed the one to its north
  border: List<Side> = [],
  doubt: i128 = 0,  // how far the border may overstate twice the area
}

// Finds the border of all that's inside.
fn sweep(sides: [Side], fill: Fill) -> Sweep {
  var ends = List<(Int, Bool, Size)>()
  for at, side in sides { ends.extend([(side.west, true, at), (side.east, false, at)]) }
  ends.sort()

  var state = Sweep { sides, fill, statuses: List.filled(sides.size, Status {}) }
  for stop in ends.chunks_by(((x, _, _)) => x) {
    while state.crossings.peek() is some((x, _)) and x < stop[0].0 {
      state.move_to(x)
      state.settle()
    }

    state.move_to(stop[0].0)
    for (_, is_start, side) in stop {
      if is_start { state.add(side) } else { state.drop(side) }
    }

    state.settle()
  }

  state
}

fn Sweep.place_of(self, side: Size) -> Size {
  first = @passing.partition_point(other => @sides[side].lead(@sides[other], @x) > 0)
  first + (@passing[first..].find(side) else panic("the sides are in order"))
}

// Goes east to x, and swaps the neighbors that have crossed on the way.
fn Sweep.move_to(edit self, x: Int) {
  var places = List<Size>()
  while @crossings.peek() is some((due, side)) and due <= x {
    places.push(@place_of(side))
    @crossings.pop((a, b) => a < b)
  }

  @x = x
  while places.pop() is some(place) {
    if place + 1 == @passing.size { continue }
    (south, north) = (@sides[@passing[place]], @sides[@passing[place + 1]])
    if not south.is_north_of(north, x) { continue }

    // They were out of order for under a micrometer, in a sliver that ends as wide as this.
    @doubt -= north.lead(south, x).floor_div(south.run() * north.run())
    @passing.swap(place, place + 1)
    @unsettled.extend(@passing[place..].first_items(3))
    places.push(place + 1)
    if place > 0 { places.push(place - 1) }
  }
}

fn Sweep.add(edit self, side: Size) {
  place = @passing.partition_point(other => @sides[side].is_north_of(@sides[other], @x))
  @passing.insert(place, side)
  @unsettled.extend(@passing[place..].first_items(2))
}

fn Sweep.drop(edit self, side: Size) {
  place = @place_of(side)
  _ = @passing.remove(place)
  @unsettled.extend(@passing[place..].first_items(1))
  @set_step(side, 0)
}

// Looks out for the crossings of new neighbors, and brings the depths up to date.
fn Sweep.settle(edit self) {
  var places = @unsettled.filter(side => @sides[side].east > @x).map(side => @place_of(side))
  places.sort()
  places.dedup()
  @unsettled.clear()
  for place in places {
    if place > 0 { @foresee_crossing(@passing[place - 1], @passing[place]) }
    @count_from(place)
  }
}

fn Sweep.foresee_crossing(edit self, lower: Size, upper: Size) {
  (south, north) = (@sides[lower], @sides[upper])
  if south.lead(north, min(south.east, north.east)) <= 0 { return }
  due = @x - Int(south.lead(north, @x).floor_div(south.gain(north)))
  @crossings.push((due, lower), (a, b) => a < b)
}

// Goes north for as long as the depths have changed.
fn Sweep.count_from(edit self, first: Size) {
  for place in first..@passing.size {
    side = @passing[place]
    south = if place == 0 { 0 } else { @statuses[@passing[place - 1]].depth }
    north = if @fill is :odd { 1 - south } else { south + @sides[side].step }
    @set_step(side, Int(north > 0) - Int(south > 0))
    if replace(edit @statuses[side].depth, north) == north { return }
  }
}

fn Sweep.set_step(edit self, side: Size, step: Int) {
  edit status = @statuses[side]
  if status.step == step { return }
  if status.step != 0 and status.since < @x {
    @border.push(Side { ..@sides[side], west: status.since, east: @x, step: status.step })
  }

  status = Status { ..status, step, since: @x }
}
