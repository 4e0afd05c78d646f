import test_tabs { becomes_true, css, open_tab, role, wait }
import ./helpers {
  Listener, all_but, all_letters, copied_query, expect_ringing, free, heard, may_differ, notice,
  point_at, score, trunk_named,
}
import ./level { Level }
import ./speaker { Sound, Speaker }

with test_tabs, Speaker = Listener {}

fn slides_heard() -> List<Text> { heard(:ring).filter(sound => sound.has('>')) }

test "Up slides just the trunks whose notes change, and Down slides them back" {
  tab = open_tab("/?jam=5")
  tab.press("up")
  wait(1s)
  expect tab.address() == "/?jam=5&water=1"
  expect heard(:ring) == ["C3>D3", "A3>C4", "G3>A3", "D3>E3", "C4>D4", "C3>D3", "G4>A4"]
  expect_ringing(tab, "wyeashz")
  expect tab.name_of(trunk_named("t")) == "Trunk T bears 1,221 kg and sings A4"
  expect tab.name_of(trunk_named("r")) == "Trunk R bears 157 kg and sings A2"
  expect tab.name_of(trunk_named("c")) == "Trunk C bears 4,238 kg and sings E5"
  expect tab.attribute(trunk_named("t"), "opacity") == "0.88"

  tab.press("down")
  wait(1s)
  expect heard(:ring)[7..] == ["D3>C3", "C4>A3", "A3>G3", "E3>D3", "D4>C4", "D3>C3", "A4>G4"]
  expect tab.name_of(trunk_named("t")) == "Trunk T bears 1,103 kg and sings A4"
  expect tab.address() == "/?jam=5"

  tab.press("down")
  wait(1s)
  expect heard(:ring).size == 14 and tab.address() == "/?jam=5"
}

test "an arrow past either end doesn't wake the sound or end a notice" {
  (link, key) = each(("/?freed=p", "down"), ("/?water=3&freed=p", "up"))
  tab = open_tab(link)
  tab.press(key)
  expect tab.address() == link and notice(tab) == may_differ
  expect tab.is_visible("Turn the sound on")
}

test "the water ignores repeats, shortcuts, and arrows behind the help" {
  tab = open_tab("/")
  tab.key_down("up")
  tab.key_repeat("up")
  tab.key_up("up")
  tab.press("alt+up")
  tab.click(role(:button, "How to play"))
  tab.press(each("up", "down"))
  expect tab.address() == "/?jam=5&water=1"
}

test "freeing C retunes five distant trunks at High, and none at Low" {
  tab = open_tab("/?jam=5")
  free(tab, "c")
  expect tab.count(trunk_named("c")) == 0 and slides_heard().is_empty()

  tab.visit("/?jam=5&water=2")
  expect tab.name_of(trunk_named("c")) == "Trunk C bears 4,838 kg and sings E5"
  free(tab, "c")
  wait(200ms)
  expect slides_heard() == ["D3>E3", "E3>G3", "A4>C5", "A4>C5", "C5>D5"]
  expect_ringing(tab, "wutzx")
  expect tab.address() == "/?jam=5&water=2&levels=2&freed=c"
}

test "a tune from several levels is kept by its link, and by Back" {
  link = "?jam=5&water=1&levels=30&freed=tq"
  tab = open_tab("/?jam=5&water=3")
  tab.set_frame_rate(20)
  free(tab, "t")
  for _ in 0..3 { tab.press("down") }
  free(tab, "q")
  tab.press("up")
  expect score(tab) == "C5 E3"
  expect tab.name_of(trunk_named("y")) == "Trunk Y bears 507 kg and sings C4"
  expect copied_query(tab) == link

  tab.visit("/{link}")
  already = heard(:knock).size
  tab.click("Turn the sound on")
  expect score(tab) == "C5 E3" and notice(tab) == ""
  expect tab.name_of(trunk_named("y")) == "Trunk Y bears 507 kg and sings C4"
  wait(100ms)
  for so_far in ["C5", "C5", "C5 E3"] {
    wait(250ms)
    expect heard(:knock)[already..].join(" ") == so_far
  }

  tab.click(role(:button, "Rebuild this jam"))
  expect tab.address() == "/?jam=5&water=1"
  tab.press("up")
  expect tab.address() == "/?jam=5&water=2" and tab.is_disabled("Rebuild this jam")
  tab.back()
  expect tab.address() == "/{link}" and score(tab) == "C5 E3"
}

test "a hold carries on through changes, and takes the note that its trunk has on coming loose" {
  tab = open_tab("/?jam=5")
  tab.key_down("t")
  for _ in 0..3 {
    wait(150ms)
    tab.press("up")
  }

  expect becomes_true(6s, () => heard(:knock) == ["C5"])
  expect tab.address() == "/?jam=5&water=3&levels=3&freed=t"
}

test "a tune can end high, and the water then changes nothing in the eddy" {
  set_time_limit(120s)
  tab = open_tab("/?jam=5&water=2&freed={all_but("wur")}")
  tab.set_frame_rate(10)
  for letter in ["w", "u"] { free(tab, letter) }
  tab.press("up")
  expect heard(:ring).last() == "A4>D5"
  expect tab.name_of(trunk_named("r")) == "Trunk R bears 2,135 kg and sings D5"
  free(tab, "r")
  expect tab.is_visible("Open water") and score(tab).ends_with(" C4 E4 D5")
  expect tab.address() == "/?jam=5&water=3&levels=000000000000000223&freed={all_letters}"

  wait(11s)
  (rings, knocks) = (heard(:ring).size, heard(:knock).size)
  for _ in 0..3 { tab.press("down") }
  wait(8s)
  expect tab.address() == "/?jam=5&levels=000000000000000223&freed={all_letters}"
  expect heard(:ring).size == rings
  expect heard(:knock)[knocks..] == heard(:knock)[knocks - 18..knocks]
  expect tab.attribute(css(".floater[data-letter=r]"), "opacity") == "0.98"
}

test "changing the water ends the notice of a damaged water or levels" {
  parts = each("levels=3", "levels=3x", "levels=301", "water=4&levels=30")
  tab = open_tab("/?jam=5&{parts}&freed=tq")
  expect score(tab) == "C5 E3" and notice(tab) == may_differ
  expect tab.name_of(trunk_named("y")) == "Trunk Y bears 457 kg and sings A3"
  tab.press("up")
  expect notice(tab) == "" and tab.address() == "/?jam=5&water=1&levels=30&freed=tq"
}

// W is the first to slide, and the other six are still waiting when the water falls.
test "a trunk whose note comes back before its turn doesn't slide" {
  tab = open_tab("/")
  for key in ["up", "down"] { tab.press(key) }
  wait(1s)
  expect heard(:ring) == ["C3>D3", "D3>C3"]
}

// Each trunk has its own place in the stereo.
fn source_of(sound: Sound, lodged: [tangle.Trunk]) -> Int {
  lodged.find_where(trunk => (trunk.line.at(trunk.grip).x / 650.0 - sound.pan).abs() < 0.000_001)
    else panic("no trunk is there")
}

test "however quickly changes and freeings come, a slide goes from a trunk's last note to its own" {
  set_time_limit(120s)
  frames_between_presses = each(1, 3, 7)
  lodged = tangle.pile_up(5)
  z = lodged.find_where(trunk => trunk.letter == "z") else panic("every jam has a Z")
  var model = Jam(tangle.timbers(lodged))
  var settled = model.wedged().map(id => model.note(id))

  tab = open_tab("/")
  tab.set_frame_rate(25)
  tab.key_down("z")
  for frame in 0..75 {
    already = Speaker.play.calls.size
    if frame < 50 and frame % frames_between_presses == 0 {
      (key, step) = if frame / frames_between_presses % 6 < 3 { ("up", 1) } else { ("down", -1) }
      tab.press(key)
      model.set_water(Level.all[Int(model.water) + step])
    }

    wait(40ms)
    is_loose = tab.count(trunk_named("z")) == 0
    for sound in Speaker.play.calls[already..].map(call => call.args.sound) {
      from = sound.from else continue
      id = source_of(sound, lodged)

      // In the frame that frees Z, some slides start before it goes, and all the rest after.
      if is_loose and sound.note != model.note(id) { _ = model.free(z) }
      expect model.is_wedged(id) and sound.note == model.note(id) and from == settled[id]
      settled[id] = sound.note
    }

    if is_loose { _ = model.free(z) }
    expect is_loose or frame < 45
  }

  for id in model.wedged() { expect settled[id] == model.note(id) }
}

// Z would be the last of the seven to slide, and no other goes from G4.
test "a trunk that comes loose before its turn doesn't slide in the eddy" {
  tab = open_tab("/")
  tab.key_down("z")
  expect becomes_true(3s, () => tab.count(css(".logger.levering")) == 1)
  wait(500ms)
  tab.press("up")
  wait(2s)
  expect score(tab) == "A4" and not slides_heard().has("G4>A4")
}

// The sweep passes over Y, U and H, of which Y and H are waiting to slide.
test "a slide that a sweep brings on starts at once, before the water can change again" {
  tab = open_tab("/")
  point_at(tab, Point(290.0, -230.0))
  tab.press("up")
  point_at(tab, Point(290.0, 120.0))
  expect heard(:ring)[1..] == ["A3>C4", "E3", "C3>D3"]
  expect Speaker.play.calls[1..].map(call => call.args.sound.delay) == [0.0, 0.015, 0.0]
}
