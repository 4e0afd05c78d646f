// The views that everything else is painted with.
import ./brush { Stroke }
import ./geometry { Point }
import ./landscape
import ./stage { Stage }

// A layer of the painting, which fills the window.
pub view Layer(stage: Stage, children: view(), ...svg) {
  <svg viewBox="{stage.corner.x} {stage.corner.y} {stage.size.x} {stage.size.y}" ...>
    children()
  </svg>
}

pub view Ink(stroke: Stroke) {
  <path d={stroke.wash} fill-opacity="0.5"/>
  <path d={stroke.hairs} fill-opacity="0.8"/>
  <path d={stroke.streaks}/>
}

pub view Rock(foot: Point, width: F64, height: F64, seed: Int) {
  boulder = landscape.boulder(foot, width, height, seed)

  <path d={landscape.ripples(foot + Point(0.0, 4.0), width, seed)} opacity="0.3"/>
  <path d={boulder.body} class="paper"/>
  <path d={boulder.body} fill="url(#fade)" opacity="0.7"/>
  <path d={boulder.shade} opacity="0.14"/>
  <path d={boulder.marks} opacity="0.62"/>
}
