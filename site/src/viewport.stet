// Follows the window's size, and picks the stage that suits it.
import ./stage { Stage }

pub var layout = layout_for_window()

fn layout_for_window() -> Stage {
  (width, height) = Window.size()
  stage.for_window(width, height)
}

task follow_window {
  loop {
    await Window.wait_for(["resize"])
    @layout = layout_for_window()
  }
}
