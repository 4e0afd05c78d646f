// Finds the trunks that a pointer is on, or has just swept over.
import ./geometry { Line, Point }

// How far from the middle of a trunk a pointer may be to brush it, and to press it.
const brushing_reach = 11.0
const pressing_reach = 26.0

// It has to go this far from a trunk to brush it again, so that a tremor at the edge doesn't count.
const leaving_reach = 16.0

pub data Target { trunk: Int, line: Line }

pub fn pressed(targets: [Target], point: Point) -> Int? {
  nearest = try targets.min_by(target => target.line.distance_to(point))
  if can_press(nearest.line, point) { nearest.trunk } else { none }
}

pub fn can_press(trunk: Line, point: Point) -> Bool { trunk.distance_to(point) <= pressing_reach }

// `touching` has the trunks that it has rung, and hasn't left since.
pub data Pointer { place: Point, touching: List<Int> = [] }

// Gives the trunks that it came onto, in the order that it met them. A quick move can jump clean
// over several.
pub fn Pointer.move_to(edit self, place: Point, targets: [Target]) -> List<Int> {
  move = Line(@place, place)
  untouched = targets.filter(target => not @touching.has(target.trunk))
  met = untouched.filter_map(target => (try meeting(target.line, move), target.trunk))
  brushed = met.sorted_by(((along, _)) => along).map(((_, trunk)) => trunk)

  near = targets.filter(target => target.line.distance_to(place) <= leaving_reach)
  @touching = (@touching + brushed).filter(trunk => near.any(target => target.trunk == trunk))
  @place = place
  brushed
}

fn meeting(trunk: Line, move: Line) -> F64? {
  if trunk.distance_to(move.from) <= brushing_reach { return none }
  if trunk.distance_to(move.to) <= brushing_reach { return 1.0 }
  move.crossing(trunk)
}
