// What follows when the water is changed: the loads, the slides, a hold and the link.
import test_tabs { becomes_true, css, open_tab, role, wait }
import ./helpers {
  Listener, all_but, all_letters, copied_query, expect_ringing, free, heard, may_differ, notice,
  score, slides_heard, trunk_named,
}
import ./speaker { Speaker }

with test_tabs, Speaker = Listener {}

test "Up slides just the trunks whose notes change, and Down slides them back" {
  tab = open_tab("/?jam=5")
  tab.press("up")
  wait(1s)
  expect tab.address() == "/?jam=5&water=1"
  expect heard(:ring) == ["C3>D3", "A3>C4", "G3>A3", "D3>E3", "C4>D4", "C3>D3", "G4>A4"]
  expect_ringing(tab, "wyeashz")
  expect tab.name_of(trunk_named("t")) == "Trunk T bears 1,221 kg and sings A4"
  expect tab.name_of(trunk_named("r")) == "Trunk R bears 157 kg and sings A2"
  expect tab.name_of(trunk_named("c")) == "Trunk C bears 4,238 kg and sings E5"
  expect tab.attribute(trunk_named("t"), "opacity") == "0.88"

  tab.press("down")
  wait(1s)
  expect heard(:ring)[7..] == ["D3>C3", "C4>A3", "A3>G3", "E3>D3", "D4>C4", "D3>C3", "A4>G4"]
  expect tab.name_of(trunk_named("t")) == "Trunk T bears 1,103 kg and sings A4"
  expect tab.address() == "/?jam=5"

  tab.press("down")
  wait(1s)
  expect heard(:ring).size == 14 and tab.address() == "/?jam=5"
}

test "an arrow past either end doesn't wake the sound or end a notice" {
  (link, key) = each(("/?freed=p", "down"), ("/?water=3&freed=p", "up"))
  tab = open_tab(link)
  tab.press(key)
  expect tab.address() == link and notice(tab) == may_differ
  expect tab.is_visible("Turn the sound on")
}

test "the water ignores repeats, shortcuts, and arrows behind the help" {
  tab = open_tab("/")
  tab.key_down("up")
  tab.key_repeat("up")
  tab.key_up("up")
  tab.press("alt+up")
  tab.click(role(:button, "How to play"))
  tab.press(each("up", "down"))
  expect tab.address() == "/?jam=5&water=1"
}

test "freeing C retunes five distant trunks at High, and none at Low" {
  tab = open_tab("/?jam=5")
  free(tab, "c")
  expect tab.count(trunk_named("c")) == 0 and slides_heard().is_empty()

  tab.visit("/?jam=5&water=2")
  expect tab.name_of(trunk_named("c")) == "Trunk C bears 4,838 kg and sings E5"
  free(tab, "c")
  wait(200ms)
  expect slides_heard() == ["D3>E3", "E3>G3", "A4>C5", "A4>C5", "C5>D5"]
  expect_ringing(tab, "wutzx")
  expect tab.address() == "/?jam=5&water=2&levels=2&freed=c"
}

test "a tune from several levels is kept by its link, and by Back" {
  link = "?jam=5&water=1&levels=30&freed=tq"
  tab = open_tab("/?jam=5&water=3")
  tab.set_frame_rate(20)
  free(tab, "t")
  for _ in 0..3 { tab.press("down") }
  free(tab, "q")
  tab.press("up")
  expect score(tab) == "C5 E3"
  expect tab.name_of(trunk_named("y")) == "Trunk Y bears 507 kg and sings C4"
  expect copied_query(tab) == link

  tab.visit("/{link}")
  already = heard(:knock).size
  tab.click("Turn the sound on")
  expect score(tab) == "C5 E3" and notice(tab) == ""
  expect tab.name_of(trunk_named("y")) == "Trunk Y bears 507 kg and sings C4"
  wait(100ms)
  for so_far in ["C5", "C5", "C5 E3"] {
    wait(250ms)
    expect heard(:knock)[already..].join(" ") == so_far
  }

  tab.click(role(:button, "Rebuild this jam"))
  expect tab.address() == "/?jam=5&water=1"
  tab.press("up")
  expect tab.address() == "/?jam=5&water=2" and tab.is_disabled("Rebuild this jam")
  tab.back()
  expect tab.address() == "/{link}" and score(tab) == "C5 E3"
}

test "a hold carries on through changes, and takes the note that its trunk has on coming loose" {
  tab = open_tab("/?jam=5")
  tab.key_down("t")
  for _ in 0..3 {
    wait(150ms)
    tab.press("up")
  }

  expect becomes_true(6s, () => heard(:knock) == ["C5"])
  expect tab.address() == "/?jam=5&water=3&levels=3&freed=t"
}

test "a tune can end high, and the water then changes nothing in the eddy" {
  set_time_limit(120s)
  tab = open_tab("/?jam=5&water=2&freed={all_but("wur")}")
  tab.set_frame_rate(10)
  for letter in ["w", "u"] { free(tab, letter) }
  tab.press("up")
  expect heard(:ring).last() == "A4>D5"
  expect tab.name_of(trunk_named("r")) == "Trunk R bears 2,135 kg and sings D5"
  free(tab, "r")
  expect tab.is_visible("Open water") and score(tab).ends_with(" C4 E4 D5")
  expect tab.address() == "/?jam=5&water=3&levels=000000000000000223&freed={all_letters}"

  wait(11s)
  (rings, knocks) = (heard(:ring).size, heard(:knock).size)
  for _ in 0..3 { tab.press("down") }
  wait(8s)
  expect tab.address() == "/?jam=5&levels=000000000000000223&freed={all_letters}"
  expect heard(:ring).size == rings
  expect heard(:knock)[knocks..] == heard(:knock)[knocks - 18..knocks]
  expect tab.attribute(css(".floater[data-letter=r]"), "opacity") == "0.98"
}

test "changing the water ends the notice of a damaged water or levels" {
  parts = each("levels=3", "levels=3x", "levels=301", "water=4&levels=30")
  tab = open_tab("/?jam=5&{parts}&freed=tq")
  expect score(tab) == "C5 E3" and notice(tab) == may_differ
  expect tab.name_of(trunk_named("y")) == "Trunk Y bears 457 kg and sings A3"
  tab.press("up")
  expect notice(tab) == "" and tab.address() == "/?jam=5&water=1&levels=30&freed=tq"
}
