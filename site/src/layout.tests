// That everything fits in the window, and that nothing covers a trunk or a word.
import test_tabs { BoundingBox, BrowserTab, css, open_tab, wait }
import ./geometry { Point }
import ./helpers {
  Device, Listener, all_but, all_letters, heard, letter_place, open_on, river_picture, trunk_named,
}
import ./speaker { Speaker }
import ./stage { Stage }
import ./tangle

with test_tabs

test "the trunks, the score and the buttons all fit on a small phone, either way up" {
  (width, height) = each((320, 640), (740, 360))
  tab = open_tab(each("/", "/?freed={all_letters}"))
  tab.resize(width, height)
  tab.click("Turn the sound on")
  for box in tab.bounding_boxes(css(".trunk, .score li, button, h1")) {
    expect box.x >= 0.0 and box.x + box.width <= F64(width)
    expect box.y >= 0.0 and box.y + box.height <= F64(height)
  }
}

fn overlays(tab: BrowserTab) -> List<BoundingBox> {
  tab.bounding_boxes(css("footer > button, .notice, .hint, .score"))
}

fn expect_clear(boxes: [BoundingBox], obstacles: [BoundingBox]) {
  for at, box in boxes {
    expect boxes[..at].filter(other => other.overlaps(box)) == []
    expect obstacles.filter(obstacle => obstacle.overlaps(box)) == []
  }
}

test "the button, the notice, the hint and the score cover nothing, for a whole circuit" {
  set_time_limit(120s)
  (width, height) = each((740, 360), (360, 640), (1280, 800))
  tab = open_on(each(Device.all), "/?jam=5&freed={all_but("r")}p")
  tab.resize(width, height)
  tab.set_frame_rate(4)
  expect overlays(tab).size == 4
  for _ in 0..=32 {
    wait(250ms)
    expect_clear(overlays(tab), tab.bounding_boxes(css(".trunk, .floater")))
  }
}

// No jam's trunks lie further than this from its middle, and no ink is further from its line.
// style.css has a copy of these figures.
const jam_reach = Point(514.0, 232.0)
const ink_reach = Point(20.0, 20.0)

test "every jam lies within the same bounds" (seed: u32) {
  for trunk in tangle.pile_up(seed) {
    for end in [trunk.line.from, trunk.line.to] {
      expect end.x.abs() <= jam_reach.x and end.y.abs() <= jam_reach.y
    }
  }
}

// The parts of the window where a trunk can be, which are the narrows and the eddy.
fn waters(tab: BrowserTab, layout: Stage) -> List<BoundingBox> {
  frame = tab.bounding_box(river_picture())
  scale = min(frame.width / layout.size.x, frame.height / layout.size.y)
  origin = Point(frame.x + frame.width / 2.0, frame.y + frame.height / 2.0)
    - (layout.corner + layout.size / 2.0) * scale
  narrows = (Point(0.0, 0.0), jam_reach.stretched(layout.stretch))
  [narrows, (layout.eddy_middle, layout.eddy_radii)].map(((middle, radii)) => {
    corner = origin + (middle - radii - ink_reach) * scale
    size = (radii + ink_reach) * (2.0 * scale)
    BoundingBox { x: corner.x, y: corner.y, width: size.x, height: size.y }
  })
}

const window_sizes = [
  (320, 568), (360, 640), (412, 915), (600, 700), (640, 360), (740, 360), (768, 1024), (800, 800),
  (1024, 768), (1280, 800), (1920, 1080),
]

test "nothing is written where any jam could have a trunk, or over other words, at any size" {
  set_time_limit(120s)
  tab = open_tab(each("/?jam=x", "/?freed={all_but("r")}p", "/?freed={all_letters}p"))
  tab.set_frame_rate(4)
  for (width, height) in window_sizes {
    tab.resize(width, height)
    words = tab.bounding_boxes(css("h1, .tools, .ending"))
    expect_clear(overlays(tab), words + waters(tab, stage.for_window(width, height)))
    for box in overlays(tab) {
      expect box.x >= 0.0 and box.x + box.width <= F64(width) and box.y + box.height <= F64(height)
    }
  }
}

// The same tap turns the sound on, and the notice mustn't move when that button goes.
test "one tap dismisses the notice, and moves no trunk" {
  (width, height) = each((740, 360), (360, 640))
  tab = open_tab("/?jam=x")
  tab.resize(width, height)
  trunks = tab.bounding_boxes(css(".trunk"))
  tab.tap("Dismiss")
  expect tab.count(css(".notice, footer > button")) == 0
  expect tab.bounding_boxes(css(".trunk")) == trunks
}

fn expect_gauge_clear(tab: BrowserTab, width: Int, height: Int) {
  gauge = tab.bounding_box(css(".gauge"))
  words = tab.bounding_boxes(css("h1, .reading, .tools, .ending")) + overlays(tab)
  expect_clear([gauge], words + waters(tab, stage.for_window(width, height)))
  expect gauge.x >= 0.0 and gauge.x + gauge.width <= F64(width)
  expect not tab.overflows_horizontally(css(".gauge button"))
}

test "the gauge covers no words, no button and nowhere that a trunk could be, at any size" {
  set_time_limit(120s)
  (link, is_played) = each(
    ("/?jam=5&freed=tqp", false),
    ("/?jam=5&freed=tqp", true),
    ("/?jam=x", false),
    ("/?freed={all_letters}p", false),
  )
  tab = open_on(each(Device.all), link)
  tab.set_frame_rate(4)

  // This turns the sound on, and puts a reading under the title.
  if is_played { tab.press("c") }
  for (width, height) in window_sizes {
    tab.resize(width, height)
    expect_gauge_clear(tab, width, height)
  }
}

test "the gauge takes no room from the painting, and no trunk moves as the water rises" {
  (width, height, painted) = each((360, 640, 560.0), (740, 360, 349.0), (1280, 800, 800.0))
  tab = open_tab("/")
  tab.resize(width, height)
  trunks = tab.bounding_boxes(css(".trunk"))
  tab.visit("/?water=3")
  frame = tab.bounding_box(river_picture())
  expect frame.width == F64(width) and frame.height.round() == painted
  expect tab.bounding_boxes(css(".trunk")) == trunks
}

test "on a phone that's on its side, Y is in view, and a tap on its letter only rings it"
    with Speaker = Listener {} {
  set_time_limit(120s)
  (width, height) = each((568, 320), (667, 331), (740, 360))
  tab = open_on(:touch_screen, "/?jam=5&freed=cvx")
  tab.resize(width, height)
  tab.set_frame_rate(4)
  tab.tap("Turn the sound on")
  expect_clear([tab.bounding_box(trunk_named("y"))], tab.bounding_boxes(css(".tools")))
  Point { x, y } = letter_place("y")
  tab.finger_down(river_picture(), x, y)
  tab.finger_up()
  expect heard(:ring) == ["A3"] and Speaker.set_muted.calls.is_empty()
  expect tab.address() == "/?jam=5&freed=cvx"
}

const phones_on_their_sides = [
  (480, 320), (568, 320), (640, 280), (667, 331), (844, 390), (932, 430),
]

test "the toolbar covers no words and nowhere that a trunk could be, and Mute moves no button"
    with Speaker = Listener {} {
  set_time_limit(120s)
  (device, least) = each((Device.desktop, 32.0), (Device.touch_screen, 44.0))
  sizes = window_sizes[..] + phones_on_their_sides[..] + [(800, 600), (1366, 650)]
  tab = open_on(device, each("/?jam=5&freed={all_but("r")}p", "/?freed={all_letters}"))
  tab.set_frame_rate(4)
  var places = List<List<BoundingBox>>()
  for is_awake in [false, true] {
    if is_awake { tab.press("r") }
    for at, (width, height) in sizes {
      tab.resize(width, height)
      buttons = tab.bounding_boxes(css(".tools > button"))
      words = tab.bounding_boxes(css("h1, .gauge, .ending")) + overlays(tab)
      expect_clear(buttons, words + waters(tab, stage.for_window(width, height)))
      for box in buttons {
        expect box.width >= min(least, F64(width / 10)) and box.height >= least
        expect box.x + box.width <= F64(width) and box.y >= 0.0
      }

      if is_awake { expect buttons[1..] == places[at] } else { places.push(buttons) }
    }
  }
}
