// An event at a point of the window, for a note of 40 by 20 whose left edge is at `note_x`.
fn event_at(x: F64, y: F64, note_x: F64, touch: Bool) -> PointerEvent {
  PointerEvent { client_x: x, client_y: y, x: x - note_x, y, width: 40.0, height: 20.0, touch }
}

test "a still hand never slides off, wherever it came down and the note has gone" (
  x: i8,
  y: i8,
  note_x: i16,
  touch: Bool,
) {
  press = Press(event_at(F64(x), F64(y), 0.0, touch))
  expect not press.has_slid_off(event_at(F64(x), F64(y), F64(note_x), touch))
}

// The hand comes down in the middle of the note, which then moves 100 pixels to the left.
fn slides_off(x: F64, y: F64, touch: Bool) -> Bool {
  Press(event_at(20.0, 10.0, 0.0, touch)).has_slid_off(event_at(x, y, -100.0, touch))
}

test slides_off {
  40.0, 20.0, false  => false
  41.0, 10.0, false  => true
  20.0, -1.0, false  => true
  56.0, 36.0, true   => false
  20.0, 37.0, true   => true
  -17.0, 10.0, true  => true
  -80.0, 10.0, false => false
}

test "only a press that counted makes the next wait half a second, from when it was lifted" {
  (x, counts) = each((20.0, true), (90.0, false))
  down = event_at(20.0, 10.0, 0.0, false)
  var referee = Referee()
  press = referee.begin(down) else panic("a first press is never a stray")
  up = PointerEvent { ..event_at(x, 10.0, 0.0, false), time_stamp: 1000.0 }
  expect referee.finish(press, up) == counts
  expect (referee.begin(PointerEvent { ..down, time_stamp: 1499.0 }) is none) == counts
  expect referee.begin(PointerEvent { ..down, time_stamp: 1500.0 }) is not none
}
