import random
import test_tabs { BrowserTab, becomes_true, css, open_tab, role, wait }
import ./geometry { Point, mix }
import ./helpers {
  Listener, all_but, all_letters, copied_query, expect_ringing, free, heard, knocks_on_next_beats,
  letter_place, may_differ, notice, open_on, river_picture, score, trunk_named,
}
import ./speaker { Speaker }
import ./stage

with test_tabs, Speaker = Listener {}

fn note(name: Str) -> Text { role(:button, "Put back trunk {name}") }
fn note_at(at: Int) -> Text { css(".score li:nth-child({at + 1}) button") }

test "a pressed note's trunk is wedged and rings, its neighbors slide, and Back undoes it" {
  tab = open_tab("/?jam=5&freed=tq")
  match each("click", "enter", "space") {
    "click" => tab.click(note("Q, E3"))
    key => tab.press_in(note("Q, E3"), key)
  }

  wait(1s)
  expect tab.name_of(trunk_named("q")) == "Trunk Q bears 271 kg and sings E3"
  expect tab.texts(css(".reading")) == ["Trunk Q bears 271 kg and sings E3"]
  expect heard(:ring) == ["E3", "E3>D3", "E3>C4", "E4>G4", "A4>C5"]
  expect_ringing(tab, "qaszx")
  expect score(tab) == "A4" and tab.address() == "/?jam=5&freed=t"
  tab.back()
  expect score(tab) == "A4 E3" and tab.count(trunk_named("q")) == 0
}

test "a trunk goes back at the water's level now, and the last one leaves a whole jam" {
  tab = open_tab("/?jam=5&water=1&levels=3&freed=t")
  tab.click(note("T, C5"))
  wait(1s)
  expect tab.name_of(trunk_named("t")) == "Trunk T bears 1,221 kg and sings A4"
  expect heard(:ring) == ["A4", "C4>A3", "A3>C5", "A4>E5"]
  expect_ringing(tab, "tefv")
  expect tab.count(css(".trunk")) == 18 and tab.is_visible(css(".hint"))
  wait(9s)
  expect heard(:knock).is_empty() and tab.address() == "/?jam=5&water=1"
}

// The knocks of one circuit, with a word for each beat, from the next that sounds `first`.
fn circuit_from(first: Str) -> Text {
  already = heard(:knock).size
  expect becomes_true(9s, () => heard(:knock)[already..].has(first))
  wait(125ms)
  "{first} {knocks_on_next_beats(31)}"
}

test "the later notes close up, and a trunk that's freed again joins the end" {
  set_time_limit(120s)
  tab = open_tab("/?jam=5&freed=tqh")
  tab.set_frame_rate(20)
  tab.click(note("Q, E3"))
  expect score(tab) == "A4 C3" and tab.address() == "/?jam=5&freed=th"
  expect circuit_from("A4") == "A4 - C3" + " -".repeat(29)
  free(tab, "q")
  expect score(tab) == "A4 C3 E3" and tab.address() == "/?jam=5&freed=thq"
  wait(2s)
  expect circuit_from("A4") == "A4 - C3 E3" + " -".repeat(28)
}

// T takes two beats, so Q and H would both be carried past the stone.
test "a note that's pressed as it sounds costs the next ones no knock" {
  tab = open_tab("/?jam=5&freed=tqh")
  tab.set_frame_rate(20)
  tab.click("Turn the sound on")
  expect becomes_true(1s, () => heard(:knock) == ["A4"])
  wait(each(0ms, 350ms))
  tab.click(note("T, A4"))
  wait(1s)
  expect heard(:knock) == ["A4", "E3", "C3"]
}

test "a press costs a trunk that's still drifting down no knock" {
  set_time_limit(120s)
  tab = open_tab("/?jam=5&freed=tq")
  tab.set_frame_rate(20)
  tab.click("Turn the sound on")
  expect becomes_true(1s, () => heard(:knock) == ["A4", "E3"])
  wait(2800ms)
  tab.key_down("h")
  expect becomes_true(4s, () => score(tab) == "A4 E3 C3")
  tab.click(note("Q, E3"))
  wait(5s)
  expect heard(:knock)[2..] == ["A4", "C3"]
  expect circuit_from("A4") == "A4 - C3" + " -".repeat(29)
}

test "a trunk that's put back as it drifts never knocks, even if its key is still down" {
  set_time_limit(120s)
  tab = open_tab("/?jam=5")
  tab.set_frame_rate(20)
  tab.key_down("t")
  expect becomes_true(4s, () => score(tab) == "A4")
  if each(false, true) { tab.key_up("t") }
  wait(each(0s, 900ms))
  tab.click(note("T, A4"))
  wait(12s)
  expect heard(:knock).is_empty() and tab.address() == "/?jam=5"
  expect tab.name_of(trunk_named("t")) == "Trunk T bears 1,103 kg and sings A4"
  expect tab.name_of(trunk_named("c")) == "Trunk C bears 3,838 kg and sings E5"
}

test "a held Enter puts back one trunk, which a letter then rings" {
  set_time_limit(120s)
  tab = open_tab("/?jam=5&freed={all_letters}")
  tab.set_frame_rate(10)
  tab.focus("Turn the sound on")
  for _ in 0..18 { tab.press("tab") }
  expect tab.is_focused(note("R, A2")) and tab.is_visible("Open water")
  tab.key_down("enter")
  for _ in 0..20 {
    wait(100ms)
    tab.key_repeat("enter")
  }

  tab.key_up("enter")
  expect not tab.is_visible("Open water") and tab.count(css(".score li")) == 17
  expect tab.name_of(css(".trunk")) == "Trunk R bears 135 kg and sings A2"
  expect heard(:ring) == ["A2"]
  tab.press("r")
  expect heard(:ring) == ["A2", "A2"]
}

test "a press ends the notice, and a hold on another trunk carries on" {
  tab = open_tab("/?jam=5&freed=tqp")
  tab.key_down("y")
  wait(each(100ms, 450ms))
  expect notice(tab) == may_differ
  tab.click(note("Q, E3"))
  expect notice(tab) == ""
  wait(3s)
  expect tab.address() == "/?jam=5&freed=ty"
}

test "one finger can press a note while another holds a trunk" {
  set_time_limit(120s)
  tab = open_tab("/?jam=5&freed=tqp")
  tab.set_frame_rate(10)
  Point { x, y } = letter_place("y")
  tab.finger_down(river_picture(), x, y)
  wait(400ms)
  tab.finger_down(note("Q, E3"), 8.0, 8.0, finger: 2)
  tab.finger_up(finger: 2)
  wait(3s)
  expect tab.address() == "/?jam=5&freed=ty"
}

test "a finger puts back just the trunk whose name it's on, at any size" {
  set_time_limit(120s)
  (width, height) = each((360, 640), (740, 360), (1280, 800))
  tab = open_on(:touch_screen, "/?jam=5&water=3&freed={all_letters}")
  tab.resize(width, height)
  tab.set_frame_rate(4)
  names = tab.bounding_boxes(css(".score button"))
  expect names.size == 18 and names[0].x >= 0.0 and names[17].x + names[17].width <= F64(width)
  for at, box in names {
    expect box.y + box.height <= F64(height)
    expect at == 0 or box.x >= names[at - 1].x + names[at - 1].width + 4.0
  }

  tab.tap(note("R, A2"))
  expect tab.name_of(css(".trunk")) == "Trunk R bears 2,135 kg and sings D5"
  expect heard(:ring) == ["D5"]

  // Another note takes this one's place under the finger.
  wait(500ms)
  tab.tap(note("C, E5"))
  wait(1s)
  expect tab.address().ends_with("&freed={all_but("cr")}")
}

test "a finger that rests on a note puts back one trunk, and one that slides off puts back none" {
  set_time_limit(120s)
  (slide, left) = each((0.0, "A4 C3"), (-120.0, "A4 E3 C3"))
  tab = open_tab("/?jam=5&freed=tqh")
  tab.set_frame_rate(4)
  if each(false, true) { tab.finger_down(river_picture(), 0.0, 300.0, finger: 2) }
  tab.finger_down(note("Q, E3"), 8.0, 8.0)
  wait(2s)
  tab.finger_move(note("Q, E3"), 8.0, 8.0 + slide)
  tab.finger_up()
  expect score(tab) == left
}

// Freed first, Y would sing A3.
test "the later trunks keep their notes and shades, and so do a reload and a copied link" {
  tab = open_tab("/?jam=5&freed=uy")
  tab.click(note("U, E3"))
  expect copied_query(tab) == "?jam=5&loads=y204&freed=y"
  for _ in 0..2 {
    expect score(tab) == "D3" and notice(tab) == ""
    expect tab.attribute(css(".floater"), "opacity") == "0.38"
    tab.reload()
  }

  tab.press("up")
  expect score(tab) == "D3" and tab.address() == "/?jam=5&water=1&loads=y204&freed=y"
  tab.click(note("Y, D3"))
  expect tab.address() == "/?jam=5&water=1"
}

test "each press is one step for Back, and takes its trunk's level with it" {
  tab = open_tab("/?jam=5&water=1&levels=30&freed=tq")
  for name in ["T, C5", "Q, E3"] { tab.press_in(note(name), "enter") }
  tab.back()
  expect score(tab) == "E3" and tab.address() == "/?jam=5&water=1&freed=q"
  tab.back()
  expect score(tab) == "C5 E3"
}

test "a tune that a press has emptied is at most ten steps Back" {
  set_time_limit(120s)
  tab = open_tab("/?freed=t")
  tab.click(note("T, A4"))
  for _ in 0..12 { tab.click(role(:button, "New jam")) }
  for _ in 0..10 { tab.back() }
  expect tab.address() == "/?freed=t"
}

// Z would be the last of the seven to slide, from G4 to A4.
test "a trunk that came loose before its turn to slide rings just once when it's put back" {
  tab = open_tab("/")
  tab.key_down("z")
  expect becomes_true(3s, () => tab.count(css(".logger.levering")) == 1)
  wait(700ms)
  tab.press("up")
  expect becomes_true(400ms, () => score(tab) == "A4")
  tab.click(note("Z, A4"))
  wait(2s)
  expect heard(:ring).filter(sound => sound.ends_with("A4")) == ["A4"]
}

test "a note shows what it does on hover and on focus, and the help explains it" {
  set_time_limit(120s)
  tab = open_tab("/?jam=5&freed=tq")
  if each(false, true) {
    tab.hover(note("Q, E3"))
  } else {
    tab.focus(note("T, A4"))
    tab.press("tab")
  }

  wait(1s)
  expect tab.texts(role(:tooltip)) == ["Put back trunk Q"]
  expect not tab.bounding_box(role(:tooltip)).overlaps(tab.bounding_box(css(".score")))
  tab.click(note("Q, E3"))
  wait(1s)
  expect not tab.is_visible(role(:tooltip))
  tab.click(role(:button, "How to play"))
  expect tab.is_visible(css(".help b", text: "Put one back."))
}

type Presser = finger | mouse

// A place in the window, which is `along` a note from 0 to 1, and halfway up it.
fn place_on(tab: BrowserTab, target: Str, along: F64 = 0.5) -> Point {
  box = tab.bounding_box(target)
  Point(box.x + along * box.width, box.y + box.height / 2.0)
}

fn Presser.come_down(self, tab: BrowserTab, place: Point) {
  match self {
    :finger => tab.finger_down(css("main"), place.x, place.y)
    :mouse => {
      tab.point_at(css("main"), place.x, place.y)
      tab.pointer_down()
    }
  }
}

fn Presser.slide_to(self, tab: BrowserTab, place: Point) {
  match self {
    :finger => tab.finger_move(css("main"), place.x, place.y)
    :mouse => tab.point_at(css("main"), place.x, place.y)
  }
}

fn Presser.lift(self, tab: BrowserTab) {
  match self {
    :finger => tab.finger_up()
    :mouse => tab.pointer_up()
  }
}

fn Presser.tap(self, tab: BrowserTab, place: Point) {
  @come_down(tab, place)
  @lift(tab)
}

test "a double tap on a note puts back one trunk, which one Back restores" {
  set_time_limit(120s)
  tab = open_tab("/?jam=5&freed=tqh")
  tab.resize(360, 640)
  tab.set_frame_rate(10)
  presser = each(Presser.all)
  place = place_on(tab, note("Q, E3"), along: each(0.1, 0.5, 0.9))
  presser.tap(tab, place)
  wait(200ms)
  expect tab.is_focused(river_picture())
  presser.tap(tab, place)
  expect score(tab) == "A4 C3" and tab.address() == "/?jam=5&freed=th"
  expect tab.count(css(".score :focus")) == 0
  tab.back()
  expect tab.address() == "/?jam=5&freed=tqh"
}

test "a tap that comes 0.7 seconds after another puts back a second trunk" {
  tab = open_tab("/?jam=5&freed=tqh")
  tab.resize(360, 640)
  tab.tap(note("Q, E3"))
  wait(700ms)
  tab.tap(note("H, C3"))
  expect tab.address() == "/?jam=5&freed=t"
}

// A press with no presser is by Enter.
test "in any run of presses, each puts back its own trunk, unless a hand's comes too soon" {
  set_time_limit(120s)
  var rng = random.new(each(0..3))
  tab = open_tab("/?jam=5&freed={all_letters}")
  tab.set_frame_rate(4)
  var left = all_letters.chars.list().map(letter => "{letter}"), ready_in = 0ms
  while left.size > 6 {
    at = rng.below(left.size)
    target = note_at(at)
    presser = Presser.all.get(rng.below(3))
    is_too_soon = presser is not none and ready_in > 0ms
    held = [0ms, 0ms, 600ms][rng.below(3)]
    if presser is some(hand) {
      hand.come_down(tab, place_on(tab, target, along: mix(0.1, 0.9, rng.float())))
      wait(held)
      hand.lift(tab)
      ready_in = if is_too_soon { ready_in - held } else { 500ms }
    } else {
      tab.press_in(target, "enter")
    }

    if not is_too_soon { _ = left.remove(at) }
    expect tab.address().ends_with("&freed={left.join("")}")
    pause = [0ms, 250ms, 499ms, 500ms][rng.below(4)]
    wait(pause)
    ready_in -= pause
  }
}

test "a note that's pressed while Y comes loose goes back, unless the hand slides off" {
  set_time_limit(120s)
  (width, height, along, is_held_by_key, slide, left) = each(
    (1280, 800, 0.8, true, 0.0, "ty"),
    (1280, 800, 0.5, false, 0.0, "ty"),
    (360, 640, 0.95, true, 0.0, "ty"),
    (360, 640, 0.05, false, 0.0, "ty"),
    (1280, 800, 0.8, true, 100.0, "tqy"),
    (360, 640, 0.5, false, 100.0, "tqy"),
  )
  presser = each(Presser.all)
  tab = open_tab("/?jam=5&freed=tq")
  tab.resize(width, height)
  tab.set_frame_rate(4)
  Point { x, y } = letter_place("y", layout: stage.for_window(width, height))
  if is_held_by_key { tab.key_down("y") } else { tab.finger_down(river_picture(), x, y, finger: 2) }
  wait(1s)
  place = place_on(tab, note("Q, E3"), along: along)
  presser.come_down(tab, place)
  wait(3s)
  expect score(tab) == "A4 E3 A3"
  if slide > 0.0 { presser.slide_to(tab, place - Point(0.0, slide)) }
  presser.lift(tab)
  expect tab.address() == "/?jam=5&freed={left}"
  expect score(tab) == if left == "ty" { "A4 A3" } else { "A4 E3 A3" }
}

type Upset = trunk_freed | note_put_back | own_note_put_back | note_restored | second_finger

test "however the score moves under a still hand, just the note that it came down on goes back" {
  set_time_limit(120s)
  (upset, presser) = (each(Upset.all), each(Presser.all))
  var rng = random.new(2 * Int(upset) + Int(presser))
  tab = open_tab("/?jam=5&freed=tqhcv")
  tab.set_frame_rate(4)
  tab.press_in(note_at(4), "enter")
  var left: List<Text> = ["t", "q", "h", "c"]
  at = rng.below(4)
  other = (at + 1 + rng.below(3)) % 4
  gone = if upset == :own_note_put_back { at } else { other }
  pressed = copy left[at]

  presser.come_down(tab, place_on(tab, note_at(at), along: mix(0.05, 0.95, rng.float())))
  match upset {
    :trunk_freed => free(tab, "y")
    :note_put_back | :own_note_put_back => tab.press_in(note_at(gone), "enter")
    :note_restored => tab.back()
    :second_finger => {
      tab.finger_down(note_at(gone), 8.0, 8.0, finger: 2)
      tab.finger_up(finger: 2)
    }
  }

  match upset {
    :trunk_freed => left.push("y")
    :note_restored => left.push("v")
    else => _ = left.remove(gone)
  }

  presser.lift(tab)
  expect tab.address().ends_with("&freed={left.filter(letter => letter != pressed).join("")}")
}

test "a note that moves under a hand that came down on bare paper stays" {
  set_time_limit(120s)
  presser = each(Presser.all)
  tab = open_tab("/?jam=5&freed=tqy")
  tab.set_frame_rate(4)
  place = place_on(tab, note("Y, A3"), along: 0.95)
  tab.press_in(note("Y, A3"), "enter")
  presser.come_down(tab, place)
  tab.back()
  presser.lift(tab)
  expect tab.address() == "/?jam=5&freed=tqy"
}

test "a press doesn't carry over to the jam that Back returns to" {
  set_time_limit(120s)
  presser = each(Presser.all)
  tab = open_tab("/?jam=5&freed={all_letters}")
  tab.set_frame_rate(4)
  tab.click(role(:button, "New jam"))
  free(tab, "z")
  presser.come_down(tab, place_on(tab, note_at(0)))
  tab.back()
  presser.lift(tab)
  expect tab.address() == "/?jam=5&freed={all_letters}"
}

test "Back and Forward retrace a press that leaves a tune with levels and a kept load" {
  tab = open_tab("/?jam=5&water=2&levels=310&freed=uyt")
  expect score(tab) == "G3 D3 D4"
  tab.click(note("U, G3"))
  pressed = "/?jam=5&water=2&levels=10&loads=y227&freed=yt"
  expect tab.name_of(trunk_named("u")) == "Trunk U bears 315 kg and sings G3"
  expect score(tab) == "D3 D4" and tab.address() == pressed
  tab.back()
  expect score(tab) == "G3 D3 D4"
  tab.forward()
  expect score(tab) == "D3 D4" and tab.address() == pressed and notice(tab) == ""
}

test "a kept load stays in the link when the trunk that was put back is freed again" {
  tab = open_tab("/?jam=5&freed=uy")
  tab.click(note("U, E3"))
  wait(1s)
  free(tab, "u")
  expect score(tab) == "D3 E3" and tab.address() == "/?jam=5&loads=y204&freed=yu"
}
