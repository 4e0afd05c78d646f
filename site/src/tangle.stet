// Piles up a jam from a seed. Trunks arrive one at a time, and each lodges across those that came
// before it. The middle of the jam is at (0, 0).
import math { pi }
import random
import ./eddy { Beats }
import ./geometry { Line, Point, line_through, mix }
import ./loads { Timber }

// The trunks lie in the narrows as their letters do on a keyboard. Upstream comes first.
const rows: List<Text> = ["qwertyu", "asdfgh", "zxcvb"]
const spacing = Point(104.0, 92.0)

// There are seven short trunks, eight middling and three long, which fill the eddy exactly.
const lengths: List<Beats> = [1, 1, 1, 1, 1, 1, 1, 2, 2, 2, 2, 2, 2, 2, 2, 3, 3, 3]
const tries_for_each_trunk = 40

// `grip` is how far along the trunk it's most in the clear, which is where its letter is written.
pub data Trunk { letter: Text, line: Line, girth: F64, beats: Beats, grip: F64 = 0.5 }

// The trunks of a jam, from upstream to downstream.
pub fn pile_up(seed: Int) -> List<Trunk> {
  var rng = random.new(seed)
  sizes = rng.sample(lengths, lengths.size)
  var trunks = List<Trunk>()
  for row, letters in reverse rows {
    for column in rng.sample(List.filled_by(letters.size, i => i), letters.size) {
      berth = Point(F64(column) - F64(letters.size - 1) / 2.0, F64(row - 1)).stretched(spacing)
      beats = sizes[trunks.size]
      line = lodge(berth, 175.0 + 60.0 * F64(beats), trunks.map(trunk => trunk.line), edit rng)
      girth = mix(15.0, 25.0, rng.float())
      trunks.insert(0, Trunk { letter: "{Char(letters[column])}", line, girth, beats })
    }
  }

  lines = trunks.map(trunk => trunk.line)
  for edit trunk in trunks { trunk.grip = clearest_place(trunk.line, lines) }
  trunks
}

// What the rules need to know of these trunks. Two that are drawn crossing are two that touch.
pub fn timbers(trunks: [Trunk]) -> List<Timber> {
  ids = List.filled_by(trunks.size, id => id)
  trunks.map(trunk => Timber {
    weight: (trunk.line.length() * trunk.girth * trunk.girth / 525.0).to_int_clamped(1),
    beats: trunk.beats,
    crosses: ids.filter(id => trunk.line.crossing(trunks[id].line) is not none),
  })
}

// Tries several ways for a trunk to lie near its berth, and keeps the best.
fn lodge(berth: Point, length: F64, lodged: [Line], edit rng: random.Rng) -> Line {
  var tries = List<Line>()
  for _ in 0..tries_for_each_trunk {
    middle = berth + Point(mix(-24.0, 24.0, rng.float()), mix(-36.0, 36.0, rng.float()))
    butt_side = if rng.chance(0.5) { 0.0 } else { pi }
    tries.push(line_through(middle, butt_side + mix(-0.62, 0.62, rng.float()), length))
  }

  tries.max_by(line => fitness(line, lodged)) else panic("there was at least one try")
}

// A trunk lies well if it crosses two others, reaches the row below, and doesn't hide any or only
// graze one.
fn fitness(line: Line, lodged: [Line]) -> Int {
  crossed = lodged.filter(other => without_tips(line).crossing(without_tips(other)) is not none)
  reaches_downstream = crossed.any(other => other.at(0.5).y > line.at(0.5).y + spacing.y / 2.0)
  grazed = lodged.count(other => not crossed.has(other) and crowding(line, other) > 0)
  hidden = lodged.sum(other => max(crowding(line, other) - 3, 0))
  3 * min(crossed.size, 2) + (if reaches_downstream { 4 } else { 0 }) - 2 * grazed - 2 * hidden
}

fn without_tips(line: Line) -> Line { Line(line.at(0.07), line.at(0.93)) }

// How many of thirteen points along a line are close to another line.
fn crowding(line: Line, other: Line) -> Int {
  List.filled_by(13, i => line.at(F64(i) / 12.0)).count(point => other.distance_to(point) < 26.0)
}

fn clearest_place(line: Line, lines: [Line]) -> F64 {
  others = lines.filter(other => other != line)
  places = List.filled_by(21, i => 0.1 + 0.04 * F64(i))
  places.max_by(place => clearance(line.at(place), others)) else panic("there are places")
}

fn clearance(point: Point, lines: [Line]) -> F64 {
  lines.map(line => line.distance_to(point)).min() else F64.infinity()
}
