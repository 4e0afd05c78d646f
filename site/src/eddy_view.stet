// Draws the eddy, and the trunks that circle in it.
import ./circling
import ./current { Current }
import ./eddy { Floater }
import ./geometry { Line, Point }
import ./ink { Ink, Rock }
import ./landscape
import ./river
import ./scale { darkness }
import ./viewport
import ./whirl

pub view EddyView() {
  Point { x, y } = viewport.layout.eddy_middle
  radii = viewport.layout.eddy_radii / 100.0

  <g aria-hidden="true">
    <g transform="translate({x} {y}) scale({radii.x} {radii.y})"><Swirl/></g>
    <Rock
      foot={whirl.in_eddy(viewport.layout, 0.0, 1.0) + Point(27.0, 14.0)}
      width={56.0}
      height={36.0}
      seed={3}
    />
    for floater in river.log_jam.eddy.floaters { <FloatingTrunk floater={floater}/> }
  </g>
}

view Swirl() {
  live lines = landscape.swirl(100.0)

  // An empty eddy rests where its first trunk will set it going.
  live beat = if river.is_whole { Current.for_first_trunk().beat } else { circling.flow.beat }
  live degrees = 360.0 * @beat / F64(river.log_jam.eddy.circuit())

  <path d={@lines} opacity="0.2" transform="rotate({@degrees})"/>
}

view FloatingTrunk(floater: Floater) {
  live stroke = river.stroke_of(floater.trunk)
  live wedged = river.line_of(floater.trunk)
  live line =
    whirl.line_of(viewport.layout, floater, @wedged, circling.flow, river.log_jam.eddy.circuit())

  <g
    class="floater"
    data-letter={river.trunks[floater.trunk].letter}
    opacity={F64(darkness(river.log_jam.last_load(floater.trunk))) / 100.0}
    transform={moving(@wedged, @line)}
  >
    <Ink stroke={@stroke}/>
  </g>
}

// The transform that carries a stroke from one line to another.
fn moving(from: Line, to: Line) -> Text {
  scale = to.length() / from.length()
  "translate({to.from.x} {to.from.y}) rotate({to.angle().to_degrees()}) "
    + "scale({scale} {0.5 + scale / 2.0}) "
    + "rotate({-from.angle().to_degrees()}) translate({-from.from.x} {-from.from.y})"
}
