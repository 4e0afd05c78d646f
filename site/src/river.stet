// The state of the page, and all that can happen to it.
import ./jam { Jam }
import ./stage
import ./tangle

pub var seed = 5
pub live trunks = tangle.pile_up(@seed)
pub var log_jam = Jam(tangle.timbers(tangle.pile_up(5)))
pub var layout = layout_for_window()

fn layout_for_window() -> stage.Stage {
  (width, height) = Window.size()
  stage.for_window(width, height)
}

task follow_window {
  loop {
    await Window.wait_for(["resize"])
    @layout = layout_for_window()
  }
}
