import test_tabs { css, open_tab }
import ./helpers { trunk_named }

with test_tabs

test "the page opens on a whole jam" {
  tab = open_tab("/")
  expect tab.count(css(".trunk")) == 18
  expect tab.texts(css(".letter")).sorted().join("") == "ABCDEFGHQRSTUVWXYZ"
}

// U weighs 253 kg, and leans only on Y, which weighs 204. T weighs 221, and takes all of Y's load,
// all of E's 357 and half of R's 135.
test "a trunk that bears more is darker and higher" {
  tab = open_tab("/")
  expect tab.name_of(trunk_named("u")) == "Trunk U bears 253 kg and sings E3"
  expect tab.name_of(trunk_named("y")) == "Trunk Y bears 457 kg and sings A3"
  expect tab.name_of(trunk_named("t")) == "Trunk T bears 1,103 kg and sings A4"
  shades = ["u", "y", "t"].filter_map(letter => tab.attribute(trunk_named(letter), "opacity"))
  expect shades == ["0.41", "0.54", "0.86"]
}

test "the page survives being used at random, with its real sound" {
  set_time_limit(120s)
  tab = open_tab("/?freed=tqc")
  tab.set_frame_rate(4)
  tab.press("w")
  tab.run_random_steps(30)
}
