// Turns the eddy, and plays its knocks.
import ./chimes
import ./current { Current }
import ./eddy { Eddy }
import ./frames { Frames }
import ./history
import ./river
import ./speaker { Sound }
import ./viewport
import ./whirl

pub var flow = Current()

// Sets a trunk drifting down. `before` is the eddy without it.
pub fn launch(trunk: Int, before: Eddy) {
  if before.floaters.is_empty() { @flow = Current.for_first_trunk() }
  @flow.launch(trunk)
}

// Keeps the others in time as a trunk leaves. `before` is the eddy with it.
pub fn close_up(trunk: Int, before: Eddy) {
  @flow.close_up(before, before.trunks().find(trunk) else panic("only a freed trunk can leave"))
}

task start_afresh {
  restart on history.visit

  @flow = Current()
}

task circle {
  run while not river.is_whole

  var frames = Frames()
  loop {
    now = await Window.next_frame()
    for knock in @flow.advance(frames.seconds_until(now), river.log_jam.eddy) {
      sound = Sound { voice: :knock, note: knock.floater.note, strength: 0.7, delay: knock.delay }
      chimes.strike(knock.floater.trunk, whirl.in_eddy(viewport.layout, 0.0, 1.02), sound)
    }
  }
}
