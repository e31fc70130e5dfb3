// A route through the network, and the readings that were snapped to it.

import ./geometry { Point }
import ./network { Network }

// Travel along part or all of a link. Both offsets are measured from the link's `from` node, so a
// step that goes against the link's direction has `to_mm < from_mm`.
pub data Step { link: Int, from_mm: Int, to_mm: Int }

pub fn Step.length_mm(self) -> Int { (@to_mm - @from_mm).abs() }

// Where the vehicle was at a reading: `offset_mm` along the link of the route's step number `step`,
// which is `traveled_mm` from the start of the route.
pub data Snap { reading: Int, point: Point, step: Int, offset_mm: Int, traveled_mm: Int }

// It runs from its first snap to its last. If the vehicle never moved, it has one step of no
// length.
pub data Route { steps: List<Step>, snaps: List<Snap> }

// In meters.
pub fn Route.length(self) -> F64 { F64(@steps.sum(step => step.length_mm())) / 1000.0 }

// The links in the order that they were traveled. One is listed again after a U-turn on it.
pub fn Route.links(self) -> List<Int> { @steps.map(step => step.link) }

// The route as a line to draw.
pub fn Route.points(self, network: Network) -> List<Point> { line_along(@steps, network) }

// Where the first step begins, and where each one ends.
internal fn line_along(steps: [Step], network: Network) -> List<Point> {
  starts = steps.first_items(1).map(step => network.point_at(step.link, step.from_mm))
  starts + steps.map(step => network.point_at(step.link, step.to_mm))
}

internal fn Route.last_snap(self) -> Snap { @snaps[@snaps.size - 1] }

// The first and last readings.
internal fn Route.span(self) -> (Int, Int) { (@snaps[0].reading, @last_snap().reading) }

internal fn Step.goes_same_way_as(self, other: Step) -> Bool {
  @link == other.link and (@from_mm < @to_mm) == (other.from_mm < other.to_mm)
}

// Adds travel to a list of steps, and lengthens the last step if this carries on from it.
internal fn add_step(edit steps: List<Step>, step: Step) {
  if step.from_mm == step.to_mm { return }

  if edit steps.last() is some(last)
      and last.goes_same_way_as(step)
      and last.to_mm == step.from_mm {
    last.to_mm = step.to_mm
  } else {
    steps.push(step)
  }
}

// A reading, and how far along its route the vehicle was then.
internal data Milestone { reading: Int, traveled_mm: Int }

// Finds each milestone's place on the steps. One that's between two steps goes on the first.
internal fn Route.along(
  network: Network,
  take steps: List<Step>,
  milestones: [Milestone],
) -> Route {
  claim result.steps == old steps and result.snaps.size == milestones.size
  claim every i, milestone in milestones { result.snaps[i].reading == milestone.reading }

  var snaps = List<Snap>(), at = 0, before_mm = 0
  for Milestone { reading, traveled_mm } in milestones {
    while before_mm + steps[at].length_mm() < traveled_mm {
      before_mm += steps[at].length_mm()
      at += 1
    }

    step = steps[at]
    offset_mm = step.from_mm + (step.to_mm - step.from_mm).sign() * (traveled_mm - before_mm)
    point = network.point_at(step.link, offset_mm)
    snaps.push(Snap { reading, point, step: at, offset_mm, traveled_mm })
  }

  Route { steps, snaps }
}
