import test_tabs { BrowserTab, css, open_tab, role, wait }
import ./geometry { Point }
import ./helpers {
  Listener, all_but, all_letters, heard, letter_place, note, open_on, river_picture, score,
}
import ./speaker { Speaker }

with test_tabs, Speaker = Listener {}

// H is a short trunk that sings C3, and Y is a long one that sings A3.
test "the score writes a higher note higher, and a longer one longer" {
  tab = open_tab("/?freed=hy")
  [h, y] = tab.bounding_boxes(css(".score li")) else panic("two trunks were freed")
  expect y.y < h.y and y.width > 1.5 * h.width
}

// A space in the score's smallest type is under three pixels wide.
fn expect_names_apart(tab: BrowserTab, width: Int) {
  expect not tab.overflows_horizontally(css(".score li"))
  var edge = 0.0
  for box in tab.bounding_boxes(css(".score li")) {
    expect box.x >= edge + 4.0
    edge = box.x + box.width
  }

  expect edge + 4.0 <= F64(width)
}

test "the names in a full score don't run together on a phone" {
  tab = open_tab("/?jam=5&freed={all_letters}")
  tab.resize(360, 640)
  expect score(tab) == "E5 E5 C5 G4 C4 C3 C5 D4 E3 A3 D3 A4 A3 A3 A3 C3 E3 A2"
  expect_names_apart(tab, 360)

  // The lowest note is one line of 10.4-pixel type, and its rule.
  expect tab.bounding_box(css(".score li", text: "A2")).height >= 14.4
}

test "any full score has space around each name, in order, at any width" {
  set_time_limit(120s)
  tab = open_tab("/?jam={each(0, 77, 812, 99999)}&freed=qwertyuasdfghzxcvb")
  for (width, height) in [
    (320, 568), (360, 640), (412, 915), (740, 360), (768, 1024), (1280, 800),
  ] {
    tab.resize(width, height)
    expect_names_apart(tab, width)
  }
}

test "a held Enter puts back one trunk, which a letter then rings" {
  set_time_limit(120s)
  tab = open_tab("/?jam=5&freed={all_letters}")
  tab.set_frame_rate(10)
  tab.focus("Turn the sound on")
  for _ in 0..18 { tab.press("tab") }
  expect tab.is_focused(note("R, A2")) and tab.is_visible("Open water")
  tab.key_down("enter")
  for _ in 0..20 {
    wait(100ms)
    tab.key_repeat("enter")
  }

  tab.key_up("enter")
  expect not tab.is_visible("Open water") and tab.count(css(".score li")) == 17
  expect tab.name_of(css(".trunk")) == "Trunk R bears 135 kg and sings A2"
  expect heard(:ring) == ["A2"]
  tab.press("r")
  expect heard(:ring) == ["A2", "A2"]
}

test "one finger can press a note while another holds a trunk" {
  set_time_limit(120s)
  tab = open_tab("/?jam=5&freed=tqp")
  tab.set_frame_rate(10)
  Point { x, y } = letter_place("y")
  tab.finger_down(river_picture(), x, y)
  wait(400ms)
  tab.finger_down(note("Q, E3"), 8.0, 8.0, finger: 2)
  tab.finger_up(finger: 2)
  wait(3s)
  expect tab.address() == "/?jam=5&freed=ty"
}

test "a finger puts back just the trunk whose name it's on, at any size" {
  set_time_limit(120s)
  (width, height) = each((360, 640), (740, 360), (1280, 800))
  tab = open_on(:touch_screen, "/?jam=5&water=3&freed={all_letters}")
  tab.resize(width, height)
  tab.set_frame_rate(4)
  names = tab.bounding_boxes(css(".score button"))
  expect names.size == 18 and names[0].x >= 0.0 and names[17].x + names[17].width <= F64(width)
  for at, box in names {
    expect box.y + box.height <= F64(height)
    expect at == 0 or box.x >= names[at - 1].x + names[at - 1].width + 4.0
  }

  tab.tap(note("R, A2"))
  expect tab.name_of(css(".trunk")) == "Trunk R bears 2,135 kg and sings D5"
  expect heard(:ring) == ["D5"]

  // Another note takes this one's place under the finger.
  wait(500ms)
  tab.tap(note("C, E5"))
  wait(1s)
  expect tab.address().ends_with("&freed={all_but("cr")}")
}

test "a finger that rests on a note puts back one trunk, and one that slides off puts back none" {
  set_time_limit(120s)
  (slide, left) = each((0.0, "A4 C3"), (-120.0, "A4 E3 C3"))
  tab = open_tab("/?jam=5&freed=tqh")
  tab.set_frame_rate(4)
  if each(false, true) { tab.finger_down(river_picture(), 0.0, 300.0, finger: 2) }
  tab.finger_down(note("Q, E3"), 8.0, 8.0)
  wait(2s)
  tab.finger_move(note("Q, E3"), 8.0, 8.0 + slide)
  tab.finger_up()
  expect score(tab) == left
}

test "a note shows what it does on hover and on focus, and the help explains it" {
  set_time_limit(120s)
  tab = open_tab("/?jam=5&freed=tq")
  if each(false, true) {
    tab.hover(note("Q, E3"))
  } else {
    tab.focus(note("T, A4"))
    tab.press("tab")
  }

  wait(1s)
  expect tab.texts(role(:tooltip)) == ["Put back trunk Q"]
  expect not tab.bounding_box(role(:tooltip)).overlaps(tab.bounding_box(css(".score")))
  tab.click(note("Q, E3"))
  wait(1s)
  expect not tab.is_visible(role(:tooltip))
  tab.click(role(:button, "How to play"))
  expect tab.is_visible(css(".help b", text: "Put one back."))
}
