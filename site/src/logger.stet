// The logger walks out to the trunk that's held and levers it loose, and otherwise goes home.
import math { pi }
import ./geometry { Line, Point }
import ./reach { Target }
import ./route { Leg, route }

const levering_seconds = 0.9

// He hurries to a far trunk, so that no hold takes long.
const longest_walk_seconds = 1.7
const working_pace = 280.0
const strolling_pace = 120.0

// `trunk` is the one that he's been sent to, and `seconds` is how long ago he set out.
pub type Logger {
  pub readonly trunk: Int? = none,
  legs: List<Leg> = [],
  goal: Point,
  walk_seconds: F64 = 0.0,
  seconds: F64 = 0.0,
}

// `stride` is from -1 to 1, and `heave` is how hard he's leaning on his pole, from 0 to 1.
pub data Pose {
  place: Point,
  faces_left: Bool = false,
  is_wading: Bool = false,
  stride: F64 = 0.3,
  heave: F64? = none,
}

pub fn Logger.new(home: Point) -> Logger { Logger { goal: home } }

pub fn Logger.is_home(self) -> Bool { @trunk is none and @seconds >= @walk_seconds }

// Lets time pass while a trunk is held, or none is. Returns the trunk if it has come loose.
pub fn Logger.work(edit self, seconds: F64, held: Target?, footing: [Target], home: Point) -> Int? {
  // He frees only the trunk that's held, and never one that he has only just been sent to.
  claim if result is some(freed) { held?.trunk == freed and old @trunk == freed }

  if held?.trunk != @trunk {
    self = set_out(@pose().place, held, footing, home)
    return none
  }

  @seconds += seconds
  if @seconds >= @walk_seconds + levering_seconds { @trunk } else { none }
}

fn set_out(from: Point, held: Target?, footing: [Target], home: Point) -> Logger {
  goal = held.map(it => Line(it.line.at(0.25), it.line.at(0.75)).nearest_to(from)) else home
  legs = route(footing.map(target => target.line), from, goal)
  distance = math.sum_of(legs, leg => leg.line.length())
  walk_seconds = if held is none {
    distance / strolling_pace
  } else {
    min(distance / working_pace, longest_walk_seconds)
  }

  Logger { trunk: held?.trunk, legs, goal, walk_seconds }
}

pub fn Logger.pose(self) -> Pose {
  if @seconds < @walk_seconds {
    walked = math.sum_of(@legs, leg => leg.line.length()) * @seconds / @walk_seconds
    var left = walked
    for leg in @legs {
      if left < leg.line.length() { return pose_on(leg, left / leg.line.length(), walked) }
      left -= leg.line.length()
    }
  }

  if @trunk is none { return Pose { place: @goal } }

  // He tries the weight once, and then throws himself on the pole.
  progress = min((@seconds - @walk_seconds) / levering_seconds, 1.0)
  Pose { place: @goal, heave: progress.sqrt() * (1.5 * pi * progress).sin().abs() }
}

fn pose_on(leg: Leg, fraction: F64, walked: F64) -> Pose {
  place = leg.line.at(fraction)
  faces_left = leg.line.to.x < leg.line.from.x
  match leg.gait {
    :walk => Pose { place, faces_left, stride: (walked / 11.0).sin() }
    :wade => Pose { place, faces_left, is_wading: true }
    :leap => {
      height = 0.3 * leg.line.length() * (pi * fraction).sin()
      Pose { place: place - Point(0.0, height), faces_left, stride: 1.0 }
    }
  }
}
