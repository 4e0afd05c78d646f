import test_tabs { css, open_tab, role, wait }
import ./geometry { Point }
import ./helpers { Listener, free, heard, letter_place, point_at, river_picture, trunk_named }
import ./speaker { Speaker }

with test_tabs, Speaker = Listener {}

// U's 253 kg came down through Y, T, F, V and C. C is too heavy to notice.
test "holding a key frees its trunk, and those that bore it slide down" {
  tab = open_tab("/")
  free(tab, "u")
  expect tab.count(css(".trunk")) == 17 and tab.count(trunk_named("u")) == 0
  wait(200ms)
  expect heard(:ring) == ["E3", "A3>D3", "A4>E4", "C5>A4", "E5>D5"]
  expect tab.name_of(trunk_named("y")) == "Trunk Y bears 204 kg and sings D3"
  expect tab.name_of(trunk_named("z")) == "Trunk Z bears 1,082 kg and sings G4"

  for key in ["u", "y"] { tab.press(key) }
  expect heard(:ring)[5..] == ["D3"]
}

// R's 135 kg was shared by E and T, and now E takes it all.
test "a trunk that takes over a load slides up, and one with no support runs aground" {
  tab = open_tab("/")
  expect tab.count(css(".snag.bearing")) == 1
  free(tab, "t")
  expect heard(:ring).has("G3>A3")
  expect tab.name_of(trunk_named("e")) == "Trunk E bears 425 kg and sings A3"
  expect tab.count(css(".snag.bearing")) == 3
}

test "arrows show which way each neighbor has slid" {
  tab = open_tab("/")
  free(tab, "t")
  wait(300ms)
  expect tab.texts(css(".chime")) == ["↑A3", "↓A3", "↓A4"]
}

test "a pointer that stays down frees one trunk, and no more" {
  tab = open_tab("/")
  tab.set_frame_rate(10)
  point_at(tab, letter_place("c"))
  tab.pointer_down()
  wait(7s)
  expect tab.address() == "/?jam=5&freed=c"
}

test "the logger ignores a tap, levers a held trunk, and goes home if it's let go" {
  tab = open_tab("/")
  home = tab.attribute(css(".logger"), "transform")
  tab.key_down("u")
  wait(250ms)
  expect tab.attribute(css(".logger"), "transform") == home
  wait(2s)
  expect tab.count(css(".logger.levering")) == 1
  tab.key_up("u")
  wait(12s)
  expect tab.attribute(css(".logger"), "transform") == home and tab.count(css(".trunk")) == 18
}

test "trunks that are held together go one at a time, in the order they were taken" {
  tab = open_tab("/")
  for key in ["u", "w", "z"] { tab.key_down(key) }
  tab.key_up("w")
  wait(3200ms)
  expect tab.address() == "/?jam=5&freed=u"
  wait(6s)
  expect tab.address() == "/?jam=5&freed=uz"
}

test "a hold that's interrupted frees nothing" {
  set_time_limit(120s)
  tab = open_tab("/")
  tab.set_frame_rate(10)
  Point { x, y } = letter_place("u")
  tab.finger_down(river_picture(), x, y)
  wait(2300ms)
  expect tab.count(css(".logger.levering")) == 1
  match each("lift", "slide off", "cancel", "leave") {
    "lift" => tab.finger_up()
    "slide off" => tab.finger_move(river_picture(), x, 300.0)
    "cancel" => tab.cancel_touch()
    else => {
      tab.hide()
      tab.show()
    }
  }

  wait(3s)
  expect tab.count(css(".trunk")) == 18
}

test "a hold carries on through a resize, unless the window turns from wide to tall" {
  (width, height, address, left) =
    each((1024, 768, "/?jam=5&freed=u", 17), (360, 640, "/?jam=5", 18))
  tab = open_tab("/?jam=5")
  tab.resize(1280, 800)
  tab.set_frame_rate(10)
  tab.key_down("u")
  wait(1s)
  tab.resize(width, height)
  wait(5s)
  expect tab.address() == address and tab.count(css(".trunk")) == left
}

test "opening the help ends a hold, which doesn't start again when the help is closed" {
  tab = open_tab("/?jam=5")
  tab.set_frame_rate(10)
  tab.key_down("u")
  wait(1s)
  tab.click(role(:button, "How to play"))
  wait(5s)
  tab.click("Back to the river")
  tab.key_repeat("u")
  wait(5s)
  expect tab.count(css(".trunk")) == 18
}

test "a hold doesn't carry over to the next jam" {
  tab = open_tab("/?freed=q")
  tab.key_down("u")
  wait(2s)
  tab.click(each("Rebuild this jam", "New jam"))
  wait(5s)
  expect tab.count(css(".trunk")) == 18
}

test "a hold doesn't carry over to the jam that Back returns to" {
  tab = open_tab("/?freed=q")
  tab.click("Rebuild this jam")
  tab.key_down("u")
  wait(2s)
  tab.back()
  wait(3s)
  expect tab.address() == "/?freed=q"
}

test "a reload keeps what has been freed" {
  tab = open_tab("/")
  free(tab, "q")
  tab.reload()
  expect tab.count(css(".trunk")) == 17 and tab.count(trunk_named("q")) == 0
}
