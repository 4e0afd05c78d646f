// Which note a finger or a mouse presses, when presses come quickly or the score moves under them.
import random
import test_tabs { BrowserTab, css, open_tab, role, wait }
import ./geometry { Point, mix }
import ./helpers { Listener, all_letters, free, letter_place, note, river_picture, score }
import ./speaker { Speaker }
import ./stage

with test_tabs, Speaker = Listener {}

fn note_at(at: Int) -> Text { css(".score li:nth-child({at + 1}) button") }

type Presser = finger | mouse

// A place in the window, which is `along` a note from 0 to 1, and halfway up it.
fn place_on(tab: BrowserTab, target: Str, along: F64 = 0.5) -> Point {
  box = tab.bounding_box(target)
  Point(box.x + along * box.width, box.y + box.height / 2.0)
}

fn Presser.come_down(self, tab: BrowserTab, place: Point) {
  match self {
    :finger => tab.finger_down(css("main"), place.x, place.y)
    :mouse => {
      tab.point_at(css("main"), place.x, place.y)
      tab.pointer_down()
    }
  }
}

fn Presser.slide_to(self, tab: BrowserTab, place: Point) {
  match self {
    :finger => tab.finger_move(css("main"), place.x, place.y)
    :mouse => tab.point_at(css("main"), place.x, place.y)
  }
}

fn Presser.lift(self, tab: BrowserTab) {
  match self {
    :finger => tab.finger_up()
    :mouse => tab.pointer_up()
  }
}

fn Presser.tap(self, tab: BrowserTab, place: Point) {
  @come_down(tab, place)
  @lift(tab)
}

test "a double tap on a note puts back one trunk, which one Back restores" {
  set_time_limit(120s)
  tab = open_tab("/?jam=5&freed=tqh")
  tab.resize(360, 640)
  tab.set_frame_rate(10)
  presser = each(Presser.all)
  place = place_on(tab, note("Q, E3"), along: each(0.1, 0.5, 0.9))
  presser.tap(tab, place)
  wait(200ms)
  expect tab.is_focused(river_picture())
  presser.tap(tab, place)
  expect score(tab) == "A4 C3" and tab.address() == "/?jam=5&freed=th"
  expect tab.count(css(".score :focus")) == 0
  tab.back()
  expect tab.address() == "/?jam=5&freed=tqh"
}

test "a tap that comes 0.7 seconds after another puts back a second trunk" {
  tab = open_tab("/?jam=5&freed=tqh")
  tab.resize(360, 640)
  tab.tap(note("Q, E3"))
  wait(700ms)
  tab.tap(note("H, C3"))
  expect tab.address() == "/?jam=5&freed=t"
}

// A press with no presser is by Enter.
test "in any run of presses, each puts back its own trunk, unless a hand's comes too soon" {
  set_time_limit(120s)
  var rng = random.new(each(0..3))
  tab = open_tab("/?jam=5&freed={all_letters}")
  tab.set_frame_rate(4)
  var left = all_letters.chars.list().map(letter => "{letter}"), ready_in = 0ms
  while left.size > 6 {
    at = rng.below(left.size)
    target = note_at(at)
    presser = Presser.all.get(rng.below(3))
    is_too_soon = presser is not none and ready_in > 0ms
    held = [0ms, 0ms, 600ms][rng.below(3)]
    if presser is some(hand) {
      hand.come_down(tab, place_on(tab, target, along: mix(0.1, 0.9, rng.float())))
      wait(held)
      hand.lift(tab)
      ready_in = if is_too_soon { ready_in - held } else { 500ms }
    } else {
      tab.press_in(target, "enter")
    }

    if not is_too_soon { _ = left.remove(at) }
    expect tab.address().ends_with("&freed={left.join("")}")
    pause = [0ms, 250ms, 499ms, 500ms][rng.below(4)]
    wait(pause)
    ready_in -= pause
  }
}

test "a note that's pressed while Y comes loose goes back, unless the hand slides off" {
  set_time_limit(120s)
  (width, height, along, is_held_by_key, slide, left) = each(
    (1280, 800, 0.8, true, 0.0, "ty"),
    (1280, 800, 0.5, false, 0.0, "ty"),
    (360, 640, 0.95, true, 0.0, "ty"),
    (360, 640, 0.05, false, 0.0, "ty"),
    (1280, 800, 0.8, true, 100.0, "tqy"),
    (360, 640, 0.5, false, 100.0, "tqy"),
  )
  presser = each(Presser.all)
  tab = open_tab("/?jam=5&freed=tq")
  tab.resize(width, height)
  tab.set_frame_rate(4)
  Point { x, y } = letter_place("y", layout: stage.for_window(width, height))
  if is_held_by_key { tab.key_down("y") } else { tab.finger_down(river_picture(), x, y, finger: 2) }
  wait(1s)
  place = place_on(tab, note("Q, E3"), along: along)
  presser.come_down(tab, place)
  wait(3s)
  expect score(tab) == "A4 E3 A3"
  if slide > 0.0 { presser.slide_to(tab, place - Point(0.0, slide)) }
  presser.lift(tab)
  expect tab.address() == "/?jam=5&freed={left}"
  expect score(tab) == if left == "ty" { "A4 A3" } else { "A4 E3 A3" }
}

type Upset = trunk_freed | note_put_back | own_note_put_back | note_restored | second_finger

test "however the score moves under a still hand, just the note that it came down on goes back" {
  set_time_limit(120s)
  (upset, presser) = (each(Upset.all), each(Presser.all))
  var rng = random.new(2 * Int(upset) + Int(presser))
  tab = open_tab("/?jam=5&freed=tqhcv")
  tab.set_frame_rate(4)
  tab.press_in(note_at(4), "enter")
  var left: List<Text> = ["t", "q", "h", "c"]
  at = rng.below(4)
  other = (at + 1 + rng.below(3)) % 4
  gone = if upset == :own_note_put_back { at } else { other }
  pressed = copy left[at]

  presser.come_down(tab, place_on(tab, note_at(at), along: mix(0.05, 0.95, rng.float())))
  match upset {
    :trunk_freed => free(tab, "y")
    :note_put_back | :own_note_put_back => tab.press_in(note_at(gone), "enter")
    :note_restored => tab.back()
    :second_finger => {
      tab.finger_down(note_at(gone), 8.0, 8.0, finger: 2)
      tab.finger_up(finger: 2)
    }
  }

  match upset {
    :trunk_freed => left.push("y")
    :note_restored => left.push("v")
    else => _ = left.remove(gone)
  }

  presser.lift(tab)
  expect tab.address().ends_with("&freed={left.filter(letter => letter != pressed).join("")}")
}

test "a note that moves under a hand that came down on bare paper stays" {
  set_time_limit(120s)
  presser = each(Presser.all)
  tab = open_tab("/?jam=5&freed=tqy")
  tab.set_frame_rate(4)
  place = place_on(tab, note("Y, A3"), along: 0.95)
  tab.press_in(note("Y, A3"), "enter")
  presser.come_down(tab, place)
  tab.back()
  presser.lift(tab)
  expect tab.address() == "/?jam=5&freed=tqy"
}

test "a press doesn't carry over to the jam that Back returns to" {
  set_time_limit(120s)
  presser = each(Presser.all)
  tab = open_tab("/?jam=5&freed={all_letters}")
  tab.set_frame_rate(4)
  tab.click(role(:button, "New jam"))
  free(tab, "z")
  presser.come_down(tab, place_on(tab, note_at(0)))
  tab.back()
  presser.lift(tab)
  expect tab.address() == "/?jam=5&freed={all_letters}"
}
