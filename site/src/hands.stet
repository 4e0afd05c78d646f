// Turns keys, pointers and fingers into notes and holds.
import ./chimes
import ./geometry { Point }
import ./holding { Hand }
import ./level { Level }
import ./moves
import ./reach { Pointer }
import ./ringing
import ./river
import ./viewport

var pointers = Map<Int, Pointer>()

pub var has_typed = false

pub live is_over_trunk =
  @pointers.any((_, pointer) => reach.pressed(river.targets, pointer.place) is not none)

fn place_of(event: PointerEvent) -> Point {
  viewport.layout.on_paper(Point(event.x, event.y), Point(event.width, event.height))
}

fn hand_of(event: PointerEvent) -> Hand {
  if event.touch or event.pen { :pointer(event.id) } else { :mouse }
}

pub fn pointer_down(event: PointerEvent) {
  if event.button != 0 { return }

  // To a browser, a finger hasn't allowed sound until it's lifted.
  if not event.touch { chimes.wake() }
  place = place_of(event)
  @pointers[event.id] = Pointer { place }
  trunk = reach.pressed(river.targets, place) else return
  @pointers[event.id] = Pointer { place, touching: [trunk] }
  ringing.ring(trunk, near: place)
  holding.take_hold(hand_of(event), trunk)
}

pub fn pointer_move(event: PointerEvent) {
  place = place_of(event)
  if holding.trunk_in(hand_of(event)) is some(held) {
    if not reach.can_press(river.line_of(held), place) { pointer_up(event) }
  }

  edit pointer = @pointers.get_or_insert(event.id, Pointer { place })

  // A quicker stroke is a louder one.
  strength = min(0.5 + pointer.place.distance_to(place) / 80.0, 1.0)
  brushed = pointer.move_to(place, river.targets)
  for order, trunk in brushed {
    ringing.ring(trunk, near: place, strength: strength, delay: 0.015 * F64(order))
  }
}

pub fn pointer_up(event: PointerEvent) { holding.let_go(hand_of(event)) }

// There's no pointerup while another of the mouse's buttons is down.
pub fn mouse_up(event: PointerEvent) {
  if event.button == 0 { holding.let_go(:mouse) }
}

pub fn pointer_gone(event: PointerEvent) {
  pointer_up(event)
  _ = @pointers.swap_remove(event.id)
}

pub fn key_down(event: KeyEvent) {
  // A Mac doesn't report the keys that are let go while Command is down.
  if event.meta { holding.let_go_of_all() }
  if event.ctrl or event.meta or event.alt { return }
  match event.key {
    "ArrowUp" => move_water(event, 1)
    "ArrowDown" => move_water(event, -1)
    else => play_key(event)
  }
}

fn move_water(event: KeyEvent, step: Int) {
  event.prevent_default()
  if event.repeat { return }
  water = Level.all.get(Int(river.log_jam.water) + step) else return
  moves.make(:set_water(water))
}

fn play_key(event: KeyEvent) {
  trunk = river.trunks.find_where(trunk => trunk.letter == letter_of(event)) else return

  // The repeats of a held key mustn't reach the browser either, where a "/" may start a search.
  event.prevent_default()
  if event.repeat { return }
  @has_typed = true
  chimes.wake()
  ringing.ring(trunk)
  holding.take_hold(:key(event.code), trunk)
}

pub fn key_up(event: KeyEvent) { holding.let_go(:key(event.code)) }

// A key that types no Latin letter goes by where it is.
fn letter_of(event: KeyEvent) -> Text {
  typed = event.key.lower_ascii()
  if typed.bytes is ['a'..='z'] { return typed }
  (event.code.strip_prefix("Key") else "").lower_ascii()
}
