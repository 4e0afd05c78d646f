// Writes out the eddy's tune, as notes that can be pressed to put their trunks back.
import ./chimes
import ./eddy { Floater }
import ./moves
import ./press { Press, Referee }
import ./readings
import ./river
import ./scale { Note }

var referee = Referee()

// A longer note takes more room, and a higher one sits higher.
pub view Score() {
  live top = river.log_jam.eddy.floaters.map(floater => height_of(floater.note)).max() else 0.0

  // The key ends any press when the page turns to another jam, whose trunks have the same ids.
  <ol class="score" aria-label="The eddy's tune" key={river.seed}>
    for floater in river.log_jam.eddy.floaters {
      <li
        class.knocking={
          chimes.sounding.last_where(chime => chime.sound.voice == :knock)?.trunk == floater.trunk
        }
        style.flex-basis="{0.55 + 0.8 * F64(floater.beats)}em"
      >
        <NoteButton floater={floater} headroom={@top - height_of(floater.note)}/>
      </li>
    }
  </ol>
}

fn put_back(trunk: Int) {
  moves.make(:put_back(trunk))

  // Its note has gone. If the next one took the focus, a held Enter would press that too.
  Window.focus("river")
}

// How far a note sits above the lowest, in ems.
fn height_of(note: Note) -> F64 { 0.09 * F64(Int(note)) }

// It reaches up by `headroom` to the top of the score, which makes it easier to press, and keeps
// its tooltip off the higher notes.
view NoteButton(floater: Floater, headroom: F64) {
  // The presses that came down on this note, by their pointers' ids.
  var presses = Map<Int, Press>()
  live purpose = "Put back trunk {readings.name_of(floater.trunk)}"

  fn come_down(event: PointerEvent) {
    // The mouse events that follow a press would take the focus from the river.
    event.prevent_default()
    if @referee.begin(event) is some(press) { @presses[event.id] = press }
  }

  fn lift(event: PointerEvent) {
    press = @presses.swap_remove(event.id) else return
    if @referee.finish(press, event) { put_back(floater.trunk) }
  }

  // A hand's click goes to whichever note is under it by then, so only a key's is taken. Having a
  // handler for moves makes this note hear the mouse lift, wherever that is.
  <button
    class="plain"
    aria-label="{@purpose}, {floater.note.label}"
    data-tip={@purpose}
    style.margin-top="{-headroom}em"
    style.padding-top="{headroom}em"
    style.padding-bottom="{height_of(floater.note)}em"
    on.click={if event.click_count == 0 { put_back(floater.trunk) }}
    on.pointerdown={come_down(event)}
    on.pointermove={}
    on.pointerup={lift(event)}
    on.pointercancel={_ = @presses.swap_remove(event.id)}
  >
    {floater.note.label}
  </button>
}
