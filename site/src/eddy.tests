fn heard(eddy: Eddy, from: Int, to: Int) -> Text {
  var labels = List<Text>()
  for beat in from..to { labels.push(eddy.knock_on(beat)?.note.label else "-") }
  labels.join(" ")
}

expect heard(Eddy(), 0, 3) == "- - -"

test "the tune has the trunks' order and lengths, and comes round again" {
  var eddy = Eddy()
  eddy.add(7, :g4, 2)
  eddy.add(2, :c3, 1)
  eddy.add(5, :e4, 3)
  expect eddy.trunks() == [7, 2, 5]
  expect heard(eddy, 0, 7) == "G4 - C3 E4 - - -"
  expect heard(eddy, 30, 37) == "- - G4 - C3 E4 -"
}

test "an eddy that's overfilled widens, and drops nothing" {
  var eddy = Eddy()
  for trunk in 0..11 { eddy.add(trunk, :a2, 3) }
  eddy.add(11, :e5, 1)
  expect heard(eddy, 32, 36) == "- E5 A2 -"
}
