// Where a freed trunk lies, as it drifts down and then circles.
import math { pi, tau }
import ./current { Current }
import ./eddy { Floater }
import ./geometry { Line, Point, ease, line_through, mix, toward }
import ./stage { Stage }

// A point of the eddy. The stone is at 0 turns, and the rim is at a radius of 1.
pub fn in_eddy(stage: Stage, turns: F64, radius: F64) -> Point {
  stage.eddy_middle + (toward(tau * turns.floor_mod(1.0)) * radius).stretched(stage.eddy_radii)
}

// The trunks lie like the spokes of a pinwheel, and each one's butt meets the stone on its beat.
fn spoke(stage: Stage, floater: Floater, beat: F64, circuit: Int) -> Line {
  turns = (beat - F64(floater.start)) / F64(circuit)
  Line(in_eddy(stage, turns, 1.0), in_eddy(stage, turns - 0.04, 0.7 - 0.12 * F64(floater.beats)))
}

// `wedged` is where the trunk lay in the jam.
pub fn line_of(
  stage: Stage,
  floater: Floater,
  wedged: Line,
  current: Current,
  circuit: Int,
) -> Line {
  berth = spoke(stage, floater, current.beat, circuit)
  to_go = current.beats_to_go(floater.trunk)
  if to_go == 0.0 { return berth }

  // Turning by way of the angle that it will arrive at keeps it from changing its mind halfway.
  arrival = spoke(stage, floater, current.beat + to_go, circuit).angle()
  turn = shortest(arrival - wedged.angle()) + shortest(berth.angle() - arrival)
  progress = ease(current.progress(floater.trunk))
  line_through(
    Line(wedged.at(0.5), berth.at(0.5)).at(progress),
    wedged.angle() + turn * progress,
    mix(wedged.length(), berth.length(), progress),
  )
}

fn shortest(turn: F64) -> F64 { (turn + pi).floor_mod(tau) - pi }
