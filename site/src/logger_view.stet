// Draws the logger, in a straw hat and a red coat. His feet are at (0, 0).
import ./geometry { mix }
import ./logger { Pose }

pub view LoggerView(pose: Pose) {
  facing = if pose.faces_left { -1.2 } else { 1.2 }
  depth = if pose.is_wading { 10.0 } else { 0.0 }
  lean = if pose.heave is some(heave) { mix(14.0, -26.0, heave) } else { 4.0 }
  step = if pose.heave is none { 7.0 * pose.stride } else { 7.0 }

  <g
    class="logger"
    class.levering={pose.heave is not none}
    transform="translate({pose.place.x.round_to(1)} {pose.place.y.round_to(1)}) scale({facing} 1.2)"
    aria-hidden="true"
  >
    // A little bare paper round him keeps him clear of the darkest trunks.
    <g class="halo"><Figure lean={lean} step={step} depth={depth}/></g>
    <Figure lean={lean} step={step} depth={depth}/>
    if pose.is_wading { <ellipse class="wake" rx="13" ry="3.5"/> }
  </g>
}

view Figure(lean: F64, step: F64, depth: F64) {
  if depth == 0.0 {
    <path class="limb" d="M{step} 0 L{step * 0.6 + 2.0} -7 0 -14 {2.0 - step * 0.6} -7 {-step} 0"/>
  }
  <g transform="translate(0 {depth}) rotate({lean} 0 -13)">
    <path class="coat" d="M-3 -28 Q1 -30 4 -27 L5.5 -11 Q0 -9 -6.5 -11Z"/>
    <circle cx="1" cy="-31" r="3"/>
    <path class="hat" d="M-10 -31.5 Q-3 -35 1 -40 Q5 -35 12 -32.5Z"/>
    <path class="limb" d="M1 -25 L5 -20 10 -22"/>
  </g>

  // The pole's tip stays planted, and it turns to stay in his hands.
  <path
    class="pole"
    d="M0 4 V-48"
    transform="translate(15 {depth + 2.0}) rotate({lean * 0.45 - 12.0})"
  />
}
