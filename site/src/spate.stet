// Paints a river that has risen above Low, as SVG paths.
import math { pi }
import random
import ./brush { flick }
import ./geometry { Line, Point, mix }
import ./level { Level }

// Lines of current, which gather toward the narrows and fan out below them. Higher water has more,
// and they're longer and bolder.
pub fn streaks(water: Level) -> Text {
  var rng = random.new(7), path = ""
  rise = F64(Int(water))
  count = 2 + 4 * Int(water)
  for lane in 0..count {
    across = mix(-1.0, 1.0, (F64(lane) + mix(0.15, 0.85, rng.float())) / F64(count))
    girth = (1.2 + 0.9 * rise) * mix(0.6, 1.2, rng.float())
    length = (45.0 + 38.0 * rise) * mix(0.7, 1.1, rng.float())

    above = Point(400.0 * across, mix(-235.0, -195.0, rng.float()))
    inflow = Line(above, above + Point(-0.7 * across, 0.7) * length)
    path.add(flick(inflow, 0.7 * girth, 0.1 * across * length, edit rng))

    // The middle ones stop short of the eddy.
    below = Point(235.0 * across, mix(150.0, 195.0, rng.float()))
    outflow =
      Line(below, below + Point(1.5 * across * across.abs(), 0.6 + 0.4 * across.abs()) * length)
    path.add(flick(outflow, girth, 0.2 * across * length, edit rng))
  }

  path
}

// `above` outlines the air over the wave, and `marks` are its crests and spray.
pub data Wave { above: Text, marks: Text }

// The water that climbs a boulder, whose waterline at Low has its middle at `foot`.
pub fn wave(foot: Point, width: F64, water: Level, seed: Int) -> Wave {
  var rng = random.new(seed), marks = ""
  rise = F64(Int(water))
  span = 1.1 * width + 24.0 * rise
  count = (span / 55.0).to_int_clamped(3, 8)
  crests = List.filled_by(count + 1, crest => {
    along = F64(crest) / F64(count)
    height = rise * (4.0 + 12.0 * (pi * along).sin() * mix(0.6, 1.2, rng.float()))
    foot + Point((along - 0.5) * span + mix(-10.0, 10.0, rng.float()), -height)
  })

  sag = 2.0 + 2.5 * rise
  var above = "M{crests[0].x} {crests[0].y - 200.0}v200"
  for i in 1..crests.size {
    trough = Line(crests[i - 1], crests[i])
    above.add("Q{trough.at(0.5).x} {trough.at(0.5).y + 2.0 * sag} {trough.to.x} {trough.to.y}")
    marks.add(flick(trough, 1.3 + 0.6 * rise, sag, edit rng))
    for _ in 1..Int(water) {
      drop = crests[i - 1] + Point(mix(-12.0, 12.0, rng.float()), mix(-18.0, -5.0, rng.float()))
      marks.add(flick(Line(drop, drop + Point(-4.0 * foot.x.sign(), -4.0)), 2.4, 0.0, edit rng))
    }
  }

  Wave { above: "{above}v-200Z", marks }
}
