expect note_for(159) == :a2 and note_for(160) == :c3
expect note_for(1_000_000) == :e5
expect Note.a2.hertz() == 110.0 and Note.a4.hertz() == 440.0
expect Note.c4.hertz().to_fixed(2) == "261.63"
expect darkness(0) == 25 and darkness(900) == 84 and darkness(2300) == 100

test "a growing load climbs through every note of the scale" {
  var heard = List<Note>()
  for load in 0..3000 {
    if heard.last() != note_for(load) { heard.push(note_for(load)) }
  }

  expect heard == Note.all
}

test "each note's label names its pitch" {
  letters = ["C", "", "D", "", "E", "F", "", "G", "", "A", "", "B"]
  for note in Note.all {
    expect note.label == "{letters[note.semitone % 12]}{note.semitone / 12 - 1}"
  }
}

// A link holds no notes, so moving a step by one kilogram would change tunes that have been sent.
test "each step of the scale starts at the load that it always has" {
  steps = List.filled_by(20_000, i => i + 1).filter(load => note_for(load) != note_for(load - 1))
  expect steps == [160, 200, 250, 310, 380, 470, 580, 720, 890, 1100, 1400, 1800, 2300]
  expect ([0] + steps).map(load => note_for(load).label).join(" ")
    == "A2 C3 D3 E3 G3 A3 C4 D4 E4 G4 A4 C5 D5 E5"
}
