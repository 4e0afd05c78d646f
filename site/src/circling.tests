import test_tabs { BrowserTab, becomes_true, css, open_tab, wait }
import ./geometry { Point }
import ./helpers { Listener, all_letters, free, heard }
import ./speaker { Speaker }
import ./tangle

with test_tabs, Speaker = Listener {}

const stone = Point(275.0, 372.0)

fn transform_of(tab: BrowserTab, target: Str) -> List<F64> {
  transform = tab.attribute(target, "transform") else panic("no transform")
  transform.replace("(", " ").replace(")", " ").words().list().filter_map(word => word.to_float())
}

// A floating trunk's transform begins "translate(X Y)", which is where its butt is.
fn butt_of(tab: BrowserTab, letter: Str) -> Point {
  numbers = transform_of(tab, css(".floater[data-letter={letter}]"))
  Point(numbers[0], numbers[1])
}

// Y sings A3 at first, but D3 once U has gone.
test "the eddy knocks out each trunk's last note, in the order they were freed, on every circuit" {
  tab = open_tab("/")
  tab.set_frame_rate(10)
  for letter in ["u", "y", "r"] { free(tab, letter) }
  expect tab.texts(css(".score li")) == ["E3", "D3", "A2"]
  expect heard(:knock) == ["E3"]
  wait(16s)
  expect heard(:knock)[1..] == ["E3", "D3", "A2", "E3", "D3", "A2"]
}

test "a freed trunk drifts without a jump from where it lay, and knocks as it meets the stone" {
  tab = open_tab("/")
  tab.key_down("u")
  expect becomes_true(4s, () => tab.count(css(".floater")) == 1)
  var place = copy tangle.pile_up(5)[2].line.from
  while heard(:knock).is_empty() {
    expect butt_of(tab, "u").distance_to(place) < 40.0
    place = butt_of(tab, "u")
    wait(50ms)
  }

  expect butt_of(tab, "u").distance_to(stone) < 12.0
}

test "a later trunk follows behind, and the score marks it when it knocks" {
  tab = open_tab("/?freed=uy")
  wait(800ms)
  expect butt_of(tab, "y").distance_to(stone) < 12.0
  expect butt_of(tab, "u").y > stone.y + 30.0
  expect tab.texts(css(".knocking")) == ["D3"]
}

test "the whole jam can be cleared, which leaves only the tune" {
  set_time_limit(120s)
  tab = open_tab("/")
  tab.set_frame_rate(10)
  for letter in all_letters.chars { free(tab, "{letter}") }
  expect tab.count(css(".trunk, .letter, .snag.bearing")) == 0 and tab.count(css(".floater")) == 18

  // Each trunk rang its last note as it was taken hold of.
  last_notes = heard(:ring).filter(note => not note.contains(">"))
  expect tab.texts(css(".score li")) == last_notes
  wait(20s)
  expect heard(:knock).join(" ").contains(last_notes.join(" "))
}

test "a freed trunk keeps the shade that it had last" {
  tab = open_tab("/?freed=uy")
  expect tab.attribute(css(".floater[data-letter=u]"), "opacity") == "0.41"
  expect tab.attribute(css(".floater[data-letter=y]"), "opacity") == "0.38"
}

// U, Y and R knock on beats 0, 2 and 5, so the tab is hidden a beat and a half before Y's turn.
test "the eddy pauses while the tab is hidden, and goes on from where it was" {
  tab = open_tab("/?freed=uyr")
  tab.click("Turn the sound on")
  wait(375ms)
  place = butt_of(tab, "u")
  tab.hide()
  wait(each(3s, 1h))
  expect heard(:knock) == ["E3"]

  tab.show()
  wait(20ms)
  expect heard(:knock) == ["E3"]
  expect butt_of(tab, "u").distance_to(place) < 40.0
  wait(2s)
  expect heard(:knock) == ["E3", "D3", "A2"]
}

test "the eddy keeps its time when the window turns from wide to tall" {
  tab = open_tab("/?jam=5&freed=tq")
  tab.resize(1280, 800)
  tab.set_frame_rate(20)
  tab.click("Turn the sound on")
  expect becomes_true(1s, () => heard(:knock) == ["A4"])
  tab.resize(360, 640)
  wait(9s)
  expect heard(:knock) == ["A4", "E3", "A4", "E3"] and tab.address() == "/?jam=5&freed=tq"
}

fn swirl_degrees(tab: BrowserTab) -> F64 { transform_of(tab, css("path[transform^=rotate]"))[0] }

test "the water doesn't jump when the first trunk comes loose" {
  tab = open_tab("/")
  at_rest = swirl_degrees(tab)
  tab.key_down("u")
  expect becomes_true(4s, () => tab.count(css(".floater")) == 1)
  expect (swirl_degrees(tab) - at_rest).abs() < 10.0
}

test "neither the water nor the logger ever jumps as trunks are freed" {
  set_time_limit(120s)
  tab = open_tab(each("/", "/?freed=q"))
  tab.set_frame_rate(10)
  for key in ["z", "x"] { tab.key_down(key) }
  for _ in 0..40 {
    (degrees, before) = (swirl_degrees(tab), transform_of(tab, css(".logger")))
    wait(100ms)
    after = transform_of(tab, css(".logger"))
    expect 0.0 <= swirl_degrees(tab) - degrees < 10.0
    expect Point(before[0], before[1]).distance_to(Point(after[0], after[1])) < 60.0
  }

  expect tab.address().ends_with("zx")
}
