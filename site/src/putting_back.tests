// What follows when a trunk is put back: its ring, the eddy's time, the link and Back.
import test_tabs { becomes_true, css, open_tab, wait }
import ./helpers {
  Listener, copied_query, expect_ringing, free, heard, knocks_on_next_beats, may_differ, note,
  notice, score, trunk_named,
}
import ./speaker { Speaker }

with test_tabs, Speaker = Listener {}

test "a pressed note's trunk is wedged and rings, its neighbors slide, and Back undoes it" {
  tab = open_tab("/?jam=5&freed=tq")
  match each("click", "enter", "space") {
    "click" => tab.click(note("Q, E3"))
    key => tab.press_in(note("Q, E3"), key)
  }

  wait(1s)
  expect tab.name_of(trunk_named("q")) == "Trunk Q bears 271 kg and sings E3"
  expect tab.texts(css(".reading")) == ["Trunk Q bears 271 kg and sings E3"]
  expect heard(:ring) == ["E3", "E3>D3", "E3>C4", "E4>G4", "A4>C5"]
  expect_ringing(tab, "qaszx")
  expect score(tab) == "A4" and tab.address() == "/?jam=5&freed=t"
  tab.back()
  expect score(tab) == "A4 E3" and tab.count(trunk_named("q")) == 0
}

test "a trunk goes back at the water's level now, and the last one leaves a whole jam" {
  tab = open_tab("/?jam=5&water=1&levels=3&freed=t")
  tab.click(note("T, C5"))
  wait(1s)
  expect tab.name_of(trunk_named("t")) == "Trunk T bears 1,221 kg and sings A4"
  expect heard(:ring) == ["A4", "C4>A3", "A3>C5", "A4>E5"]
  expect_ringing(tab, "tefv")
  expect tab.count(css(".trunk")) == 18 and tab.is_visible(css(".hint"))
  wait(9s)
  expect heard(:knock).is_empty() and tab.address() == "/?jam=5&water=1"
}

// The knocks of one circuit, with a word for each beat, from the next that sounds `first`.
fn circuit_from(first: Str) -> Text {
  already = heard(:knock).size
  expect becomes_true(9s, () => heard(:knock)[already..].has(first))
  wait(125ms)
  "{first} {knocks_on_next_beats(31)}"
}

test "the later notes close up, and a trunk that's freed again joins the end" {
  set_time_limit(120s)
  tab = open_tab("/?jam=5&freed=tqh")
  tab.set_frame_rate(20)
  tab.click(note("Q, E3"))
  expect score(tab) == "A4 C3" and tab.address() == "/?jam=5&freed=th"
  expect circuit_from("A4") == "A4 - C3" + " -".repeat(29)
  free(tab, "q")
  expect score(tab) == "A4 C3 E3" and tab.address() == "/?jam=5&freed=thq"
  wait(2s)
  expect circuit_from("A4") == "A4 - C3 E3" + " -".repeat(28)
}

// T takes two beats, so Q and H would both be carried past the stone.
test "a note that's pressed as it sounds costs the next ones no knock" {
  tab = open_tab("/?jam=5&freed=tqh")
  tab.set_frame_rate(20)
  tab.click("Turn the sound on")
  expect becomes_true(1s, () => heard(:knock) == ["A4"])
  wait(each(0ms, 350ms))
  tab.click(note("T, A4"))
  wait(1s)
  expect heard(:knock) == ["A4", "E3", "C3"]
}

test "a press costs a trunk that's still drifting down no knock" {
  set_time_limit(120s)
  tab = open_tab("/?jam=5&freed=tq")
  tab.set_frame_rate(20)
  tab.click("Turn the sound on")
  expect becomes_true(1s, () => heard(:knock) == ["A4", "E3"])
  wait(2800ms)
  tab.key_down("h")
  expect becomes_true(4s, () => score(tab) == "A4 E3 C3")
  tab.click(note("Q, E3"))
  wait(5s)
  expect heard(:knock)[2..] == ["A4", "C3"]
  expect circuit_from("A4") == "A4 - C3" + " -".repeat(29)
}

test "a trunk that's put back as it drifts never knocks, even if its key is still down" {
  set_time_limit(120s)
  tab = open_tab("/?jam=5")
  tab.set_frame_rate(20)
  tab.key_down("t")
  expect becomes_true(4s, () => score(tab) == "A4")
  if each(false, true) { tab.key_up("t") }
  wait(each(0s, 900ms))
  tab.click(note("T, A4"))
  wait(12s)
  expect heard(:knock).is_empty() and tab.address() == "/?jam=5"
  expect tab.name_of(trunk_named("t")) == "Trunk T bears 1,103 kg and sings A4"
  expect tab.name_of(trunk_named("c")) == "Trunk C bears 3,838 kg and sings E5"
}

test "a press ends the notice, and a hold on another trunk carries on" {
  tab = open_tab("/?jam=5&freed=tqp")
  tab.key_down("y")
  wait(each(100ms, 450ms))
  expect notice(tab) == may_differ
  tab.click(note("Q, E3"))
  expect notice(tab) == ""
  wait(3s)
  expect tab.address() == "/?jam=5&freed=ty"
}

// Freed first, Y would sing A3.
test "the later trunks keep their notes and shades, and so do a reload and a copied link" {
  tab = open_tab("/?jam=5&freed=uy")
  tab.click(note("U, E3"))
  expect copied_query(tab) == "?jam=5&loads=y204&freed=y"
  for _ in 0..2 {
    expect score(tab) == "D3" and notice(tab) == ""
    expect tab.attribute(css(".floater"), "opacity") == "0.38"
    tab.reload()
  }

  tab.press("up")
  expect score(tab) == "D3" and tab.address() == "/?jam=5&water=1&loads=y204&freed=y"
  tab.click(note("Y, D3"))
  expect tab.address() == "/?jam=5&water=1"
}

test "a kept load stays in the link when the trunk that was put back is freed again" {
  tab = open_tab("/?jam=5&freed=uy")
  tab.click(note("U, E3"))
  wait(1s)
  free(tab, "u")
  expect score(tab) == "D3 E3" and tab.address() == "/?jam=5&loads=y204&freed=yu"
}

test "each press is one step for Back, and takes its trunk's level with it" {
  tab = open_tab("/?jam=5&water=1&levels=30&freed=tq")
  for name in ["T, C5", "Q, E3"] { tab.press_in(note(name), "enter") }
  tab.back()
  expect score(tab) == "E3" and tab.address() == "/?jam=5&water=1&freed=q"
  tab.back()
  expect score(tab) == "C5 E3"
}

test "Back and Forward retrace a press that leaves a tune with levels and a kept load" {
  tab = open_tab("/?jam=5&water=2&levels=310&freed=uyt")
  expect score(tab) == "G3 D3 D4"
  tab.click(note("U, G3"))
  pressed = "/?jam=5&water=2&levels=10&loads=y227&freed=yt"
  expect tab.name_of(trunk_named("u")) == "Trunk U bears 315 kg and sings G3"
  expect score(tab) == "D3 D4" and tab.address() == pressed
  tab.back()
  expect score(tab) == "G3 D3 D4"
  tab.forward()
  expect score(tab) == "D3 D4" and tab.address() == pressed and notice(tab) == ""
}
