import test_tabs { css, open_tab, wait }
import ./helpers { Listener, copied_query, heard, knocks_on_next_beats, score, trunk_named }
import ./speaker { Speaker }

with test_tabs

test "the page opens on a whole jam" {
  tab = open_tab("/")
  expect tab.count(css(".trunk")) == 18
  expect tab.texts(css(".letter")).sorted().join("") == "ABCDEFGHQRSTUVWXYZ"
}

// U weighs 253 kg, and leans only on Y, which weighs 204. T weighs 221, and takes all of Y's load,
// all of E's 357 and half of R's 135.
test "a trunk that bears more is darker and higher" {
  tab = open_tab("/")
  expect tab.name_of(trunk_named("u")) == "Trunk U bears 253 kg and sings E3"
  expect tab.name_of(trunk_named("y")) == "Trunk Y bears 457 kg and sings A3"
  expect tab.name_of(trunk_named("t")) == "Trunk T bears 1,103 kg and sings A4"
  shades = ["u", "y", "t"].filter_map(letter => tab.attribute(trunk_named(letter), "opacity"))
  expect shades == ["0.41", "0.54", "0.86"]
}

test "the first tune in README.md goes as it's told" with Speaker = Listener {} {
  set_time_limit(120s)
  tab = open_tab("/")
  tab.set_frame_rate(20)
  tab.click("Turn the sound on")
  for letter in ["u", "y"] { tab.press(letter) }
  for letter in ["u", "y"] {
    tab.key_down(letter)
    wait(3s)
    tab.key_up(letter)
    wait(3s)
  }

  expect heard(:ring).join(" ") == "E3 A3 E3 A3>D3 A4>E4 C5>A4 E5>D5 D3 E4>D4 A4>G4"
  expect heard(:knock) == ["E3"] and score(tab) == "E3 D3"
  expect copied_query(tab) == "?jam=5&freed=uy"
  tab.close()

  friend = open_tab("/?jam=5&freed=uy", browser: "friend")
  friend.set_frame_rate(20)
  friend.click("Turn the sound on")
  wait(100ms)
  for _ in 0..2 {
    expect knocks_on_next_beats(32) == "E3 - D3" + " -".repeat(29)
  }
}

test "the page survives being used at random, with its real sound" {
  set_time_limit(120s)
  tab = open_tab("/?freed=tqc")
  tab.set_frame_rate(4)
  tab.press("w")
  tab.run_random_steps(30)
}
