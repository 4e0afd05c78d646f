// Draws the eddy, and the tune that it plays.
import ./chimes
import ./circling
import ./current { Current }
import ./eddy { Floater }
import ./geometry { Line, Point }
import ./ink { Ink, Rock }
import ./landscape
import ./moves
import ./press { Press }
import ./readings
import ./river
import ./scale { Note, darkness }
import ./viewport
import ./whirl

// The notes close up under the hand, so a second tap within this many milliseconds is a stray one.
const double_tap = 500.0

// When a finger or a pointer last put a trunk back.
var last_press: F64? = none

pub view EddyView() {
  Point { x, y } = viewport.layout.eddy_middle
  radii = viewport.layout.eddy_radii / 100.0

  <g aria-hidden="true">
    <g transform="translate({x} {y}) scale({radii.x} {radii.y})"><Swirl/></g>
    <Rock
      foot={whirl.in_eddy(viewport.layout, 0.0, 1.0) + Point(27.0, 14.0)}
      width={56.0}
      height={36.0}
      seed={3}
    />
    for floater in river.log_jam.eddy.floaters { <FloatingTrunk floater={floater}/> }
  </g>
}

view Swirl() {
  live lines = landscape.swirl(100.0)

  // An empty eddy rests where its first trunk will set it going.
  live beat = if river.is_whole { Current.for_first_trunk().beat } else { circling.flow.beat }
  live degrees = 360.0 * @beat / F64(river.log_jam.eddy.circuit())

  <path d={@lines} opacity="0.2" transform="rotate({@degrees})"/>
}

view FloatingTrunk(floater: Floater) {
  live stroke = river.stroke_of(floater.trunk)
  live wedged = river.line_of(floater.trunk)
  live line =
    whirl.line_of(viewport.layout, floater, @wedged, circling.flow, river.log_jam.eddy.circuit())

  <g
    class="floater"
    data-letter={river.trunks[floater.trunk].letter}
    opacity={F64(darkness(river.log_jam.last_load(floater.trunk))) / 100.0}
    transform={moving(@wedged, @line)}
  >
    <Ink stroke={@stroke}/>
  </g>
}

// The transform that carries a stroke from one line to another.
fn moving(from: Line, to: Line) -> Text {
  scale = to.length() / from.length()
  "translate({to.from.x} {to.from.y}) rotate({to.angle().to_degrees()}) "
    + "scale({scale} {0.5 + scale / 2.0}) "
    + "rotate({-from.angle().to_degrees()}) translate({-from.from.x} {-from.from.y})"
}

// The tune, written out. A longer note takes more room, and a higher one sits higher.
pub view Score() {
  live top = river.log_jam.eddy.floaters.map(floater => height_of(floater.note)).max() else 0.0

  // The key ends any press when the page turns to another jam, whose trunks have the same ids.
  <ol class="score" aria-label="The eddy's tune" key={river.seed}>
    for floater in river.log_jam.eddy.floaters {
      <li
        class.knocking={
          chimes.sounding.last_where(chime => chime.sound.voice == :knock)?.trunk == floater.trunk
        }
        style.flex-basis="{0.55 + 0.8 * F64(floater.beats)}em"
      >
        <NoteButton floater={floater} headroom={@top - height_of(floater.note)}/>
      </li>
    }
  </ol>
}

fn put_back(trunk: Int) {
  moves.make(:put_back(trunk))

  // Its note has gone. If the next one took the focus, a held Enter would press that too.
  Window.focus("river")
}

// How far a note sits above the lowest, in ems.
fn height_of(note: Note) -> F64 { 0.09 * F64(Int(note)) }

// It reaches up by `headroom` to the top of the score, which makes it easier to press, and keeps
// its tooltip off the higher notes.
view NoteButton(floater: Floater, headroom: F64) {
  // The presses that came down on this note, by their pointers' ids.
  var presses = Map<Int, Press>()
  live purpose = "Put back trunk {readings.name_of(floater.trunk)}"

  fn come_down(event: PointerEvent) {
    // The mouse events that follow a press would take the focus from the river.
    event.prevent_default()
    is_stray = @last_press is some(time) and event.time_stamp - time < double_tap
    if event.button == 0 and not is_stray { @presses[event.id] = Press(event) }
  }

  fn lift(event: PointerEvent) {
    press = @presses.swap_remove(event.id) else return
    if event.button != 0 or press.has_slid_off(event) { return }
    @last_press = event.time_stamp
    put_back(floater.trunk)
  }

  // A hand's click goes to whichever note is under it by then, so only a key's is taken. Having a
  // handler for moves makes this note hear the mouse lift, wherever that is.
  <button
    class="plain"
    aria-label="{@purpose}, {floater.note.label}"
    data-tip={@purpose}
    style.margin-top="{-headroom}em"
    style.padding-top="{headroom}em"
    style.padding-bottom="{height_of(floater.note)}em"
    on.click={if event.click_count == 0 { put_back(floater.trunk) }}
    on.pointerdown={come_down(event)}
    on.pointermove={}
    on.pointerup={lift(event)}
    on.pointercancel={_ = @presses.swap_remove(event.id)}
  >
    {floater.note.label}
  </button>
}
