// Paints the things on the banks, as SVG paths.
import math { pi, tau }
import random
import ./brush { flick, polygon }
import ./geometry { Line, Point, line_through, mix, toward }

// `body` takes a wash, `shade` a second one, and `marks` are in full ink.
pub data Boulder { body: Text, shade: Text, marks: Text }

// `foot` is the middle of its waterline.
pub fn boulder(foot: Point, width: F64, height: F64, seed: Int) -> Boulder {
  var rng = random.new(seed)
  corners = List.filled_by(8, corner => {
    direction = toward(pi + pi * (F64(corner) + mix(-0.3, 0.3, rng.float())) / 7.0)
    foot + direction.stretched(Point(width / 2.0, height)) * mix(0.78, 1.12, rng.float())
  })

  weight = (width / 32.0).clamp(1.6, 4.2)
  var marks = "", shade = ""
  for i in 1..corners.size {
    edge = Line(corners[i - 1], corners[i])
    marks.add(
      flick(Line(edge.at(-0.04), edge.at(1.1)), weight * mix(0.4, 1.3, rng.float()), -1.0, edit rng)
    )
    marks.add(fray(edge, weight, edit rng))
    for _ in 0..3 {
      top = edge.at(rng.float())
      fall = Line(top, foot + Point((top.x - foot.x) * 0.75 - width * 0.1, 0.0))
      cut = Line(top, fall.at(mix(0.25, 0.9, rng.float())))
      shade.add(
        flick(cut, weight * mix(0.4, 4.0, rng.float()), mix(-4.0, 4.0, rng.float()), edit rng)
      )
      if rng.chance(0.15) { marks.add(flick(cut, weight * 0.5, 3.0, edit rng)) }
      if rng.chance(0.25) { marks.add(dab(top, weight * 1.2, edit rng)) }
    }
  }

  Boulder { body: polygon(corners + [foot + Point(0.0, height * 0.1)]), shade, marks }
}

// Small marks along an edge, where the ink has soaked into the paper.
fn fray(edge: Line, weight: F64, edit rng: random.Rng) -> Text {
  var path = ""
  for _ in 0..(edge.length() / 9.0).to_int_clamped(0, 12) {
    mark =
      line_through(edge.at(rng.float()), edge.angle() + mix(-0.5, 0.5, rng.float()), weight * 3.0)
    path.add(flick(mark, weight * 0.6, mix(-2.0, 2.0, rng.float()), edit rng))
  }

  path
}

fn dab(place: Point, size: F64, edit rng: random.Rng) -> Text {
  flick(Line(place - Point(size, 2.0), place + Point(size, -2.0)), size, 0.0, edit rng)
}

// A range of mountains, which is highest in its middle.
pub fn ridge(foot: Point, width: F64, height: F64, seed: Int) -> Text {
  var rng = random.new(seed)
  phase = tau * rng.float()
  polygon(List.filled_by(151, step => {
    t = F64(step) / 150.0
    crags = 0.22 * (t * 17.0 + phase).sin() + 0.08 * (t * 43.0 - phase).sin() + 0.025 * rng.float()
    foot + Point((t - 0.5) * width, -height * (t * pi).sin() * (0.75 + crags))
  }))
}

pub fn firs(middle: Point, height: F64, seed: Int) -> Text {
  var rng = random.new(seed), path = ""
  for _ in 0..3 {
    foot = middle + Point(mix(-100.0, 100.0, rng.float()), 0.0)
    path.add(fir(foot, height * mix(0.7, 1.1, rng.float()), edit rng))
  }

  path
}

// A far-off fir is a stem with drooping dabs.
fn fir(foot: Point, height: F64, edit rng: random.Rng) -> Text {
  stem = Line(foot, foot + Point(mix(-4.0, 4.0, rng.float()), -height))
  var path = flick(stem, height / 34.0, 1.0, edit rng)
  for bough in 0..22 {
    up = mix(0.25, 0.96, F64(bough) / 21.0)
    reach = height * 0.3 * (1.08 - up) * mix(0.6, 1.2, rng.float())
    tip = Point(if bough % 2 == 0 { reach } else { -reach }, reach * mix(0.2, 0.55, rng.float()))
    path.add(flick(Line(stem.at(up), stem.at(up) + tip), height / 20.0, 0.0, edit rng))
  }

  path
}

// A cloud of pine needles, in little fans.
pub fn needles(middle: Point, width: F64, seed: Int) -> Text {
  var rng = random.new(seed)
  var path = ""
  for _ in 0..(width / 7.0).to_int_clamped(1, 40) {
    across = mix(-0.5, 0.5, rng.float())
    base = middle + Point(across * width, 6.0 - 30.0 * (0.55 - across.abs()) * rng.float())
    for needle in 0..9 {
      tip = base + toward(pi + 0.2 + 0.34 * F64(needle)) * mix(11.0, 18.0, rng.float())
      path.add(polygon([base - Point(0.7, 0.5), tip, base + Point(0.7, 0.5)]))
    }
  }

  path
}

pub fn reeds(foot: Point, height: F64, seed: Int) -> Text {
  var rng = random.new(seed)
  var path = ""
  for _ in 0..11 {
    lean = mix(-0.3, 0.5, rng.float())
    root = foot + Point(lean * 40.0, mix(-4.0, 4.0, rng.float()))
    tip = root + Point(lean, -1.0) * (height * mix(0.4, 1.0, rng.float()))
    path.add(flick(Line(root, tip), mix(1.0, 2.2, rng.float()), -lean * 16.0, edit rng))
  }

  path
}

// A few level lines, where water laps at something.
pub fn ripples(middle: Point, width: F64, seed: Int) -> Text {
  var rng = random.new(seed)
  var path = ""
  for row in 0..3 {
    start = middle + Point(width * mix(-0.65, -0.1, rng.float()), 5.0 * F64(row))
    end = start + Point(width * mix(0.5, 1.0, rng.float()), 0.0)
    path.add(flick(Line(start, end), 1.2, mix(0.0, 3.0, rng.float()), edit rng))
  }

  path
}

// Lines of water that wind in toward (0, 0).
pub fn swirl(radius: F64) -> Text {
  var rng = random.new(2), path = ""
  for line in 0..34 {
    (out, start) = (radius * mix(0.12, 1.12, F64(line) / 33.0), 2.4 * F64(line))
    sweep = mix(0.5, 1.2, rng.float())
    chord = Line(toward(start) * out, toward(start + sweep) * (out * 0.93))
    path.add(flick(chord, mix(0.3, 1.0, rng.float()), out * ((sweep / 2.0).cos() - 1.0), edit rng))
  }

  path
}
