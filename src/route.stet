// The shortest way from one layout to another.
import ./chart { Net }
import ./compass { Direction }

// One change to a layout, with the kinds in the order that hints prefer. A place is a spot during a
// search, and a square once it's told. A net that's moved or hung may face any way, which leaves
// the player something to work out.
pub type Step<Place> = take_down(Place) | turn(Place, Direction) | carry(Place, Place) | hang(Place)

pub fn Step.map<Place, Other>(self, convert: fn(Place) -> Other) -> Step<Other> {
  match self {
    :take_down(place) => :take_down(convert(place))
    :turn(place, direction) => :turn(convert(place), direction)
    :carry(from, to) => :carry(convert(from), convert(to))
    :hang(place) => :hang(convert(place))
  }
}

pub data Route { changes: Int, first: Step<Size> }

spec fn is_layout(nets: [Net]) -> Bool { nets.all_distinct(net => net.spot) }

spec fn is_taken(layout: [Net], spot: Size) -> Bool { layout.any(net => net.spot == spot) }

// The step can be played, disturbs no net that's already right, and only goes where `to` has one.
spec fn leads_toward(step: Step<Size>, from: [Net], to: [Net]) -> Bool {
  match step {
    :take_down(spot) =>
      from.size > to.size and from.any(net => net.spot == spot and not to.has(net))
    :turn(spot, direction) => is_taken(from, spot)
      and to.any(net => net.spot == spot and net.direction() == direction and not from.has(net))
    :carry(left, spot) => from.any(net => net.spot == left and not to.has(net))
      and is_taken(to, spot)
      and not is_taken(from, spot)
    :hang(spot) => from.size < to.size and is_taken(to, spot) and not is_taken(from, spot)
  }
}

// A change takes at most one net away and brings at most one, and can always do both if both are
// wanted. So the fewest changes are those that take away or bring the nets that aren't in both.
pub fn changes_between(from: [Net], to: [Net]) -> Int {
  max(from.size, to.size) - to.count(net => from.has(net))
}

// Begins with the step that hints prefer. The layouts have to differ, and be in order.
pub fn between(from: [Net], to: [Net]) -> Route {
  claim if is_layout(from) and is_layout(to) { leads_toward(result.first, from, to) }

  Route { changes: changes_between(from, to), first: first_step(from, to) }
}

fn first_step(from: [Net], to: [Net]) -> Step<Size> {
  claim if is_layout(from) and is_layout(to) { leads_toward(result, from, to) }

  stray = from.first_where(net => not to.has(net))
  if from.size > to.size {
    return :take_down((stray else panic("no two nets are alike")).spot)
  }

  turned = to.first_where(net => from.any(hung => hung.spot == net.spot and hung != net))
  if turned is some(net) { return :turn(net.spot, net.direction()) }

  missing = to.first_where(net => not from.has(net)) else panic("the layouts differ")
  if stray is some(net) { return :carry(net.spot, missing.spot) }

  // All of `from` is in `to`, which has another net besides, so there's one left to hang.
  prove if is_layout(from) { from.size < to.size } by { pigeonhole(from, net => net, to) }
  :hang(missing.spot)
}

// Of two routes, a hint takes the one whose rank is lower.
pub fn Route.rank(self) -> (Int, Int, Int, Int) {
  match @first {
    :take_down(spot) => (@changes, 0, spot, 0)
    :turn(spot, direction) => (@changes, 1, spot, Net.new(spot, direction).facing)
    :carry(from, to) => (@changes, 2, from, to)
    :hang(spot) => (@changes, 3, spot, 0)
  }
}

// Each layout that the step can lead to, in order, however a net that's moved or hung is faced.
pub fn outcomes(step: Step<Size>, layout: [Net]) -> List<List<Net>> {
  match step {
    :take_down(spot) => [without(layout, spot)]
    :turn(spot, direction) => [with_net(without(layout, spot), Net.new(spot, direction))]
    :carry(from, to) => chart.each_facing_at(to).map(net => with_net(without(layout, from), net))
    :hang(spot) => chart.each_facing_at(spot).map(net => with_net(layout, net))
  }
}

fn without(layout: [Net], spot: Size) -> List<Net> { layout.filter(net => net.spot != spot) }

fn with_net(layout: [Net], net: Net) -> List<Net> { (layout + [net]).sorted() }
