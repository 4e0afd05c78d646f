// The slides that wait their turn, while trunks are played, freed or retuned again.
import test_tabs { becomes_true, css, open_tab, wait }
import ./geometry { Point }
import ./helpers { Listener, heard, note, point_at, score, slides_heard, trunk_named }
import ./jam { Jam }
import ./level { Level }
import ./scale { Note }
import ./speaker { Sound, Speaker }
import ./tangle

with test_tabs, Speaker = Listener {}

// V is the last of U's four neighbors to slide.
test "a trunk that's played just after a freeing doesn't go back to its old note" {
  tab = open_tab("/")
  tab.key_down("u")
  expect becomes_true(4s, () => tab.count(trunk_named("u")) == 0)
  tab.press("v")
  wait(1s)
  expect tab.texts(css(".chime")).filter(note => note.ends_with("D5")) == ["↓D5"]
}

// Lets a tenth of a second pass, and notes when each new sound is to begin.
fn listen(edit tape: List<(F64, Sound)>, tenth: Int) {
  for call in Speaker.play.calls[tape.size..] {
    tape.push((F64(tenth) / 10.0 + call.args.sound.delay, call.args.sound))
  }

  wait(100ms)
}

test "whenever it's played, a trunk takes up from the note that it last settled on" {
  set_time_limit(120s)
  held = each("u", "t")
  playing_time = each(0, 3, 6, 9)
  tab = open_tab("/")
  tab.set_frame_rate(20)
  tab.key_down(held)
  expect becomes_true(4s, () => tab.count(trunk_named(held)) == 0)
  tab.key_up(held)
  var tape = List<(F64, Sound)>()
  for tenth in 0..12 {
    if tenth == playing_time or tenth == playing_time + 1 {
      for letter in "eftuvy".chars { tab.press("{letter}") }
    }

    listen(edit tape, tenth)
  }

  // Each trunk has its own place in the stereo.
  var settled = Map<Text, Note>()
  for (_, sound) in tape.sorted_by(((start, _)) => start) {
    place = sound.pan.to_fixed(4)
    if settled.get(place) is some(note) { expect (sound.from else sound.note) == note }
    settled[place] = sound.note
  }

  expect settled.size == 6
}

test "a jam's slides don't go on in the next jam" {
  tab = open_tab("/")
  tab.key_down("u")
  expect becomes_true(4s, () => tab.count(trunk_named("u")) == 0)
  tab.click(each("Rebuild this jam", "New jam"))
  wait(1s)
  expect tab.texts(css(".chime")) == ["↓D3"]
}

// W is the first to slide, and the other six are still waiting when the water falls.
test "a trunk whose note comes back before its turn doesn't slide" {
  tab = open_tab("/")
  for key in ["up", "down"] { tab.press(key) }
  wait(1s)
  expect heard(:ring) == ["C3>D3", "D3>C3"]
}

// Each trunk has its own place in the stereo.
fn source_of(sound: Sound, lodged: [tangle.Trunk]) -> Int {
  lodged.find_where(trunk => (trunk.line.at(trunk.grip).x / 650.0 - sound.pan).abs() < 0.000_001)
    else panic("no trunk is there")
}

test "however quickly changes and freeings come, a slide goes from a trunk's last note to its own" {
  set_time_limit(120s)
  frames_between_presses = each(1, 3, 7)
  lodged = tangle.pile_up(5)
  z = lodged.find_where(trunk => trunk.letter == "z") else panic("every jam has a Z")
  var model = Jam(tangle.timbers(lodged))
  var settled = model.wedged().map(id => model.note(id))

  tab = open_tab("/")
  tab.set_frame_rate(25)
  tab.key_down("z")
  for frame in 0..75 {
    already = Speaker.play.calls.size
    if frame < 50 and frame % frames_between_presses == 0 {
      (key, step) = if frame / frames_between_presses % 6 < 3 { ("up", 1) } else { ("down", -1) }
      tab.press(key)
      model.set_water(Level.all[Int(model.water) + step])
    }

    wait(40ms)
    is_loose = tab.count(trunk_named("z")) == 0
    for sound in Speaker.play.calls[already..].map(call => call.args.sound) {
      from = sound.from else continue
      id = source_of(sound, lodged)

      // In the frame that frees Z, some slides start before it goes, and all the rest after.
      if is_loose and sound.note != model.note(id) { _ = model.free(z) }
      expect model.is_wedged(id) and sound.note == model.note(id) and from == settled[id]
      settled[id] = sound.note
    }

    if is_loose { _ = model.free(z) }
    expect is_loose or frame < 45
  }

  for id in model.wedged() { expect settled[id] == model.note(id) }
}

// Z would be the last of the seven to slide, and no other goes from G4.
test "a trunk that comes loose before its turn doesn't slide in the eddy" {
  tab = open_tab("/")
  tab.key_down("z")
  expect becomes_true(3s, () => tab.count(css(".logger.levering")) == 1)
  wait(500ms)
  tab.press("up")
  wait(2s)
  expect score(tab) == "A4" and not slides_heard().has("G4>A4")
}

// The sweep passes over Y, U and H, of which Y and H are waiting to slide.
test "a slide that a sweep brings on starts at once, before the water can change again" {
  tab = open_tab("/")
  point_at(tab, Point(290.0, -230.0))
  tab.press("up")
  point_at(tab, Point(290.0, 120.0))
  expect heard(:ring)[1..] == ["A3>C4", "E3", "C3>D3"]
  expect Speaker.play.calls[1..].map(call => call.args.sound.delay) == [0.0, 0.015, 0.0]
}

// Z would be the last of the seven to slide, from G4 to A4.
test "a trunk that came loose before its turn to slide rings just once when it's put back" {
  tab = open_tab("/")
  tab.key_down("z")
  expect becomes_true(3s, () => tab.count(css(".logger.levering")) == 1)
  wait(700ms)
  tab.press("up")
  expect becomes_true(400ms, () => score(tab) == "A4")
  tab.click(note("Z, A4"))
  wait(2s)
  expect heard(:ring).filter(sound => sound.ends_with("A4")) == ["A4"]
}
