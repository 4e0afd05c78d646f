// Rings the wedged trunks, and plays the slides of those that are retuned.
import ./chimes
import ./geometry { Point }
import ./history
import ./jam { Slide }
import ./readings
import ./river
import ./scale { Note }
import ./speaker { Sound, Speaker }

// The slides that haven't been heard yet, as each trunk's old note. Where one goes isn't kept,
// since that may change while it waits.
var waiting_slides = Map<Int, Note>()

pub fn ring(trunk: Int, near: Point? = none, strength: F64 = 1.0, delay: F64 = 0.0) {
  if not river.log_jam.is_wedged(trunk) { return }
  place = river.line_of(trunk).nearest_to(near else river.grip_of(trunk))

  // A trunk that's waiting to slide does so now, or it would go back to its old note afterward.
  // It takes no delay, in which its note could change again.
  from = take_slide(trunk)?.from
  var sound = Sound { voice: :ring, note: river.log_jam.note(trunk), from, strength }
  if from is none { sound.delay = delay }
  chimes.strike(trunk, place, sound)
  readings.turn_to(trunk)
}

// The trunks that are retuned slide to their new notes, one after another downstream.
pub fn retune(take slides: List<Slide>) {
  // One that came loose before its turn has no old note to slide from, even if it's put back.
  @waiting_slides.retain((trunk, _) => river.log_jam.is_wedged(trunk))
  Speaker.drop_late_slides()
  play_in_turn(slides)
}

action play_in_turn(take slides: List<Slide>) {
  overlap if running

  for slide in slides { _ = @waiting_slides.get_or_insert(slide.trunk, slide.from) }
  for Slide { trunk, .. } in slides {
    if take_slide(trunk) is some(slide) {
      sound = Sound { voice: :ring, note: slide.to, from: slide.from, strength: 0.6 }
      chimes.strike(trunk, river.grip_of(trunk), sound)
    }

    await sleep(800ms / slides.size)
  }
}

fn take_slide(trunk: Int) -> Slide? {
  river.log_jam.slide_from(trunk, try @waiting_slides.swap_remove(trunk))
}

task start_afresh {
  restart on history.visit

  @waiting_slides.clear()
}
