// A brush that paints SVG paths. It lands wet, and runs dry toward the end of its stroke.
import math { pi, tau }
import random
import ./geometry { Line, Point, ease, mix, toward }

// A stroke is three coats of ink over one another, each of which is an SVG path.
pub data Stroke { wash: Text, hairs: Text, streaks: Text }

// `bow` is how far the middle of the stroke bends away from its line.
data Gesture { line: Line, girth: F64, bow: F64, tremor: F64 }

pub fn paint(line: Line, girth: F64, bow: F64, seed: Int) -> Stroke {
  var rng = random.new(seed)
  gesture = Gesture { line, girth, bow, tremor: tau * rng.float() }
  hair_count = (girth * 0.6).to_int_clamped(3, 14)
  var hairs = "", streaks = ""
  for hair in 0..hair_count {
    across = (F64(hair) + 0.5) / F64(hair_count) - 0.5
    hairs.add(gesture.hair(across, 1.5 / F64(hair_count), mix(0.3, 0.85, rng.float()), edit rng))
    if across > 0.2 or rng.chance(0.35) {
      streaks.add(gesture.hair(across, 1.3 / F64(hair_count), mix(0.1, 0.6, rng.float()), edit rng))
    }
  }

  Stroke { wash: gesture.ribbon(-0.006, 0.82, 0.0, 1.08, edit rng), hairs, streaks }
}

// A single thin mark that swells and tapers, such as a reed or a ripple.
pub fn flick(line: Line, girth: F64, bow: F64, edit rng: random.Rng) -> Text {
  Gesture { line, girth, bow, tremor: tau * rng.float() }.ribbon(0.0, 1.0, 0.0, 1.0, edit rng)
}

pub fn polygon(points: [Point]) -> Text {
  "M" + points.map(point => "{point.x.to_fixed(1)} {point.y.to_fixed(1)}").join(" ") + "Z"
}

// A point of the stroke. `along` is from 0 to 1, and `across` is from -0.5 to 0.5.
fn Gesture.at(self, along: F64, across: F64) -> Point {
  landing = 0.22 * (1.0 - ease(along * 7.0))
  pressure = 1.0 + landing - 0.24 * along + 0.05 * (along * 13.0 + @tremor).sin()
  bend = 4.0 * @bow * along * (1.0 - along) + 0.05 * @girth * (along * 8.0 - @tremor).sin()
  @line.at(along) + toward(@line.angle() + pi / 2.0) * (bend + across * pressure * @girth)
}

// One hair's track, which is unbroken as far as `dries_at`, and then skips over the paper.
fn Gesture.hair(self, across: F64, width: F64, dries_at: F64, edit rng: random.Rng) -> Text {
  tip = mix(0.96, 1.02, rng.float())
  var path = "", from = 0.05 * across * across + 0.02 * across - 0.006 * rng.float(), to = dries_at
  while from < tip {
    path.add(@ribbon(from, min(to, tip), across, width * mix(0.9, 0.45, from), edit rng))
    from = to + mix(-0.03, 0.035, rng.float())
    to = from + mix(0.08, 0.32, rng.float())
  }

  path
}

// A ragged band that's blunt where it begins, and pointed where it ends.
fn Gesture.ribbon(self, from: F64, to: F64, across: F64, width: F64, edit rng: random.Rng) -> Text {
  steps = ((to - from) * @line.length() / 7.0).to_int_clamped(4, 40)
  var upper = List<Point>(), lower = List<Point>()
  for step in 0..=steps {
    part = ease(F64(step) / F64(steps))
    half = width / 2.0 * min(0.45 + part * 16.0, 1.0) * min((1.0 - part) * 3.5, 1.0).sqrt()
    upper.push(@at(mix(from, to, part), across - half * mix(0.86, 1.08, rng.float())))
    lower.push(@at(mix(from, to, part), across + half * mix(0.86, 1.08, rng.float())))
  }

  polygon(upper + lower.reversed())
}
