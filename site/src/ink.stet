// The views that everything else is painted with.
import ./brush { Stroke }
import ./stage { Stage }

// A layer of the painting, which fills the window.
pub view Layer(stage: Stage, children: view(), ...svg) {
  <svg viewBox="{stage.corner.x} {stage.corner.y} {stage.size.x} {stage.size.y}" ...>
    children()
  </svg>
}

pub view Ink(stroke: Stroke) {
  <path d={stroke.wash} fill-opacity="0.5"/>
  <path d={stroke.hairs} fill-opacity="0.8"/>
  <path d={stroke.streaks}/>
}
