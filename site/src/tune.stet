// Turns the eddy, and plays its knocks.
import ./chimes
import ./current { Current }
import ./frames { Frames }
import ./history
import ./river
import ./speaker { Sound }
import ./viewport
import ./whirl

pub var flow = Current()

// Call this just before the trunk is freed.
pub fn launch(trunk: Int) {
  if river.is_whole { @flow = Current.for_first_trunk() }
  @flow.launch(trunk)
}

// Call this just before the trunk is put back.
pub fn close_up(trunk: Int) {
  position = river.log_jam.eddy.trunks().find(trunk) else return
  @flow.close_up(river.log_jam.eddy, position)
}

task start_afresh {
  restart on history.visit

  @flow = Current()
}

task circle {
  run while not river.is_whole

  var frames = Frames()
  loop {
    now = await Window.next_frame()
    for knock in @flow.advance(frames.seconds_until(now), river.log_jam.eddy) {
      sound = Sound { voice: :knock, note: knock.floater.note, strength: 0.7, delay: knock.delay }
      chimes.strike(knock.floater.trunk, whirl.in_eddy(viewport.layout, 0.0, 1.02), sound)
    }
  }
}
