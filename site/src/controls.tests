import test_tabs { css, open_tab, role, wait }
import ./helpers {
  Listener, all_but, all_letters, free, fresh_jam, heard, may_differ, note, notice, score,
  trunk_named,
}
import ./speaker { Speaker }

with test_tabs, Speaker = Listener {}

test "the hint and the reading follow what's done" {
  tab = open_tab("/")
  expect tab.has_text(css(".hint"), "Hold one to free it.")
  tab.key_down("u")
  wait(1s)
  expect tab.has_text(css(".hint"), "Keep holding")
  expect tab.texts(css(".reading")) == ["Trunk U bears 253 kg and sings E3"]
  wait(3s)
  expect tab.count(css(".hint")) == 0
  expect tab.texts(css(".reading")) == ["Trunk U is free, and knocks E3"]
}

test "a friend who opens a copied link hears its tune, once the sound is on" {
  tab = open_tab("/")
  for letter in ["u", "y"] { free(tab, letter) }
  tab.click("Copy a link")
  expect (tab.copied() else "").ends_with("/?jam=5&freed=uy")
  link = tab.address()
  tab.close()

  already = heard(:knock).size
  friend = open_tab(link, browser: "friend")
  wait(4s)
  friend.click("Turn the sound on")
  wait(8s)
  expect heard(:knock)[already..] == ["E3", "D3"]
}

test "the sound can be muted and brought back" {
  tab = open_tab("/")
  for label in ["Turn the sound on", "Mute", "Unmute"] { tab.click(label) }
  expect Speaker.set_muted.calls.map(call => call.args.is_muted) == [true, false]
}

test "the page stays muted through everything that would turn the sound on" {
  tab = open_tab("/?jam=5&freed=tq")
  for label in ["Turn the sound on", "Mute", note("Q, E3")] { tab.click(label) }
  tab.press("up")
  expect tab.address() == "/?jam=5&water=1&freed=t"
  tab.click(role(:button, "New jam"))
  tab.press("q")
  expect Speaker.set_muted.calls.map(call => call.args.is_muted) == [true]
  expect tab.is_visible(role(:button, "Unmute"))
}

test "starting again empties the eddy, and Back brings the tune back" {
  tab = open_tab("/?freed=uy")
  button = each("Rebuild this jam", "New jam")
  tab.click(button)
  wait(9s)
  expect tab.count(css(".trunk")) == 18 and heard(:knock).is_empty()
  is_same_jam = tab.name_of(trunk_named("t")) == "Trunk T bears 1,103 kg and sings A4"
  expect is_same_jam == (button == "Rebuild this jam")
  tab.back()
  wait(7s)
  expect heard(:knock) == ["E3", "D3"]
}

test "the ending comes with the last trunk, and offers another jam" {
  tab = open_tab("/?freed={all_but("r")}")
  tab.set_frame_rate(10)
  expect tab.count(css(".ending")) == 0
  free(tab, "r")
  wait(5s)
  tab.click("Find another jam")
  expect tab.count(css(".trunk")) == 18 and tab.count(css(".ending, .floater")) == 0
}

test "keys don't play behind the help" {
  tab = open_tab("/")
  tab.click(role(:button, "How to play"))
  tab.press("q")
  tab.click("Back to the river")
  tab.press("w")
  expect heard(:ring) == ["C3"]
}

test "the help opens at its beginning on a phone that's on its side" {
  tab = open_tab("/")
  tab.resize(740, 360)
  tab.click(role(:button, "How to play"))
  wait(1s)
  expect tab.bounding_box(css(".help h2")).y >= tab.bounding_box(css(".help")).y
}

test "the notice is an alert, which stays through playing and goes when a trunk is freed" {
  (link, warning, tune, address) = each(
    ("/?jam=812.&freed=uy", fresh_jam, "A4", "/?jam=5&freed=t"),
    ("/?jam=812&freed=uyu", may_differ, "D3 D3 E3", "/?jam=812&freed=uyt"),
  )
  tab = open_tab(link)
  tab.press("t")
  wait(2s)
  expect tab.has_text(role(:alert), warning)
  free(tab, "t")
  expect notice(tab) == "" and score(tab) == tune
  expect tab.address() == address
}

test "the notice follows the address, and can be dismissed" {
  tab = open_tab("/?jam=x")
  tab.click(role(:button, "New jam"))
  expect notice(tab) == ""
  tab.back()
  expect notice(tab) == fresh_jam
  tab.click("Dismiss")
  tab.press("t")
  wait(2s)
  expect notice(tab) == "" and heard(:ring) == ["A4"]
}

test "a dismissed notice is shown again when its address is" {
  tab = open_tab("/?jam=812&freed=uyp")
  tab.click("Dismiss")
  tab.click(each("Rebuild this jam", "New jam"))
  expect notice(tab) == ""
  tab.back()
  expect notice(tab) == may_differ
}

test "a damaged link is copied without its damage" {
  tab = open_tab(each("/?jam=812&freed=uypt", "/?jam=812&freed=uyut"))
  tab.click("Copy a link")
  expect (tab.copied() else "").ends_with("/?jam=812&freed=uyt")
  expect notice(tab) == may_differ
}

test "a half-cleared link shows the hint, until a trunk is freed" {
  tab = open_tab("/?jam=77&freed=tqcvxasdf")
  expect tab.has_text(css(".hint"), "Hold one to free it.")
  free(tab, "z")
  expect tab.count(css(".hint")) == 0
  expect score(tab) == "G3 D3 E4 G4 D5 E4 A3 D3 G3 A3"
}

type Step = ring | free_one | rebuild | rebuild_and_go_back | reload

test "the hint shows on a whole jam, and on any other until the player has freed a trunk" {
  set_time_limit(120s)
  tab = open_tab(each("/?freed=u", "/?freed={all_but("wr")}"))
  tab.set_frame_rate(10)
  var has_freed = false
  for letter in ["w", "r"] {
    step = each(Step.all)
    match step {
      :ring => tab.press(letter)
      :free_one => free(tab, letter)
      :reload => tab.reload()
      :rebuild | :rebuild_and_go_back => if tab.is_enabled("Rebuild this jam") {
        tab.click(role(:button, "Rebuild this jam"))
        if step == :rebuild_and_go_back { tab.back() }
      }
    }

    has_freed = step == :free_one or (has_freed and step != :reload)
    expect tab.is_visible(css(".hint")) == (tab.count(css(".trunk")) == 18 or not has_freed)
  }
}

test "open water has no hint" {
  tab = open_tab("/?jam=5&freed={all_letters}")
  expect tab.is_visible("Open water") and tab.count(css(".hint")) == 0
}

test "starting again keeps the water's level" {
  tab = open_tab("/?jam=5&water=2&levels=30&freed=tq")
  tab.click(each("Rebuild this jam", "New jam"))
  expect tab.address().cut('&').1 == "water=2"
}
