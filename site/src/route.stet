// Finds the logger's way across the jam. He keeps to the trunks where he can.
import ./geometry { Line, Point }

const longest_leap = 95.0

// He'd walk this many steps along a trunk to save one over the water.
const dislike_of_water = 4.0

pub type Gait = walk | leap | wade
pub data Leg { line: Line, gait: Gait }

// `trunk` is none for the two ends of the route. `cost` and `previous` give the best way there yet.
data Foothold { place: Point, trunk: Int? = none, cost: F64 = F64.infinity(), previous: Int = 0 }

pub fn route(trunks: [Line], from: Point, to: Point) -> List<Leg> {
  var footholds: List<Foothold> = [Foothold { place: from, cost: 0.0 }]
  for trunk, line in trunks {
    along = List.filled_by(9, step => line.at(0.1 + 0.1 * F64(step)))
    for place in along + [line.nearest_to(from), line.nearest_to(to)] {
      footholds.push(Foothold { place, trunk })
    }
  }

  footholds.push(Foothold { place: to })
  find_best_ways(edit footholds)

  var legs = List<Leg>(), at = footholds.size - 1
  while at != 0 {
    legs.push(leg_between(footholds[footholds[at].previous], footholds[at]))
    at = footholds[at].previous
  }

  legs.reversed()
}

// This is Dijkstra's algorithm.
fn find_best_ways(edit footholds: List<Foothold>) {
  var waiting = List.filled_by(footholds.size, i => i)
  loop {
    nearest = copy waiting.min_by(i => footholds[i].cost) else return
    waiting.retain(i => i != nearest)
    for i in waiting {
      leg = leg_between(footholds[nearest], footholds[i])
      effort = if leg.gait == :walk { 1.0 } else { dislike_of_water }
      cost = footholds[nearest].cost + effort * leg.line.length()
      if cost < footholds[i].cost {
        footholds[i] = Foothold { ..footholds[i], cost, previous: nearest }
      }
    }
  }
}

fn leg_between(from: Foothold, to: Foothold) -> Leg {
  line = Line(from.place, to.place)
  is_one_trunk = from.trunk is not none and from.trunk == to.trunk
  Leg {
    line,
    gait: if is_one_trunk { :walk } else if line.length() <= longest_leap { :leap } else { :wade },
  }
}
