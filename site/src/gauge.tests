import test_tabs { BrowserTab, becomes_true, css, open_tab, role, wait }
import ./geometry { Point }
import ./helpers { Listener, heard, letter_place, open_on, river_picture }
import ./speaker { Speaker }

with test_tabs, Speaker = Listener {}

fn level_shown(tab: BrowserTab) -> Text { tab.texts(css(".gauge [aria-pressed=true]")).join(" ") }

test "the gauge names the level, to the eye and to a screen reader" {
  tab = open_tab("/?jam=5")
  for name in ["Low", "Middling", "High", "Flood", "Flood"] {
    expect level_shown(tab) == name
    expect tab.has_text(css(".gauge [role=status]"), name)
    tab.press("up")
  }
}

test "the gauge follows a link, a new jam and Back" {
  tab = open_tab("/?jam=5&water=1&levels=30&freed=tq")
  tab.click("New jam")
  expect level_shown(tab) == "Middling"
  for name in ["Flood", "High"] { tab.click(name) }
  expect level_shown(tab) == "High"
  tab.back()
  expect level_shown(tab) == "Middling" and tab.count(css(".floater")) == 2
}

test "setting the water without a pointer turns the sound on" {
  tab = open_tab("/")
  tab.press_in("Middling", "enter")
  expect tab.address() == "/?jam=5&water=1" and heard(:ring) == ["C3>D3"]
}

test "after a click on the gauge, a letter still rings and an arrow moves one level" {
  tab = open_tab("/?jam=5&freed=tqp")
  tab.click("Middling")
  wait(1s)
  tab.press("y")
  expect heard(:ring).last() == "C4"
  (key, name) = each(("up", "High"), ("down", "Low"))
  tab.press(key)
  expect level_shown(tab) == name
}

test "a finger can reach all four levels" {
  set_time_limit(120s)
  (width, height) = each((360, 640), (390, 844), (740, 360), (1280, 800))
  tab = open_on(:touch_screen, "/?jam=5&freed=tqp")
  tab.resize(width, height)
  for name in ["Flood", "Middling", "High", "Low"] {
    box = tab.bounding_box(role(:button, name))
    expect box.width >= 44.0 and box.height >= 44.0
    tab.tap(role(:button, name))
    expect level_shown(tab) == name
  }
}

test "one finger can change the water while another holds a trunk" {
  set_time_limit(120s)
  tab = open_tab("/")
  tab.set_frame_rate(10)
  Point { x, y } = letter_place("t")
  tab.finger_down(river_picture(), x, y)
  wait(500ms)
  tab.finger_down(role(:button, "Flood"), 20.0, 20.0, finger: 2)
  tab.finger_up(finger: 2)
  expect becomes_true(4s, () => tab.count(css(".floater")) == 1)
  expect tab.address() == "/?jam=5&water=3&levels=3&freed=t"
}

test "the help explains the water, and a click in it doesn't let the arrows through" {
  tab = open_tab("/")
  tab.click(role(:button, "How to play"))
  tab.click(css(".help b", text: "Raise the water."))
  tab.press("up")
  expect tab.is_visible(css(".help")) and tab.address() == "/"
}
