// The jam that's on the page.
import router
import ./address
import ./brush
import ./chimes
import ./geometry { Line, Point }
import ./history
import ./jam { Jam, Slide }
import ./level { Level }
import ./reach { Target }
import ./readings
import ./scale { Note }
import ./speaker { Sound, Speaker }
import ./tangle
import ./viewport

pub live seed = address.read_seed(router.query("jam"))
pub live trunks = tangle.pile_up(@seed)

live freed = address.read_tune(
  router.query("jam"),
  router.query("freed") else "",
  @trunks,
  water: router.query("water"),
  digits: router.query("levels"),
  kilograms: router.query("loads") else "",
)

pub live damage = @freed.damage

pub live log_jam = jam.after_freeing(
  tangle.timbers(@trunks),
  @freed.order,
  levels: @freed.levels,
  water: @freed.water,
  loads: @freed.loads,
)

pub live is_whole = @log_jam.eddy.floaters.is_empty()
pub live targets = @log_jam.wedged().map(trunk => Target { trunk, line: line_of(trunk) })

// Whether the player has freed a trunk, in any jam, since the page loaded.
pub var has_freed = false

// The slides that haven't been heard yet, as each trunk's old note. Where one goes isn't kept,
// since that may change while it waits.
var waiting_slides = Map<Int, Note>()

pub fn line_of(trunk: Int) -> Line { viewport.layout.line_of(@trunks[trunk]) }
pub fn grip_of(trunk: Int) -> Point { line_of(trunk).at(@trunks[trunk].grip) }

pub fn stroke_of(trunk: Int) -> brush.Stroke {
  brush.paint(line_of(trunk), @trunks[trunk].girth, 3.0, @seed + trunk)
}

pub fn ring(trunk: Int, near: Point? = none, strength: F64 = 1.0, delay: F64 = 0.0) {
  if not @log_jam.is_wedged(trunk) { return }
  place = line_of(trunk).nearest_to(near else grip_of(trunk))

  // A trunk that's waiting to slide does so now, or it would go back to its old note afterward.
  // It takes no delay, in which its note could change again.
  from = take_slide(trunk)?.from
  var sound = Sound { voice: :ring, note: @log_jam.note(trunk), from, strength }
  if from is none { sound.delay = delay }
  chimes.strike(trunk, place, sound)
  readings.turn_to(trunk)
}

pub fn free(trunk: Int) {
  var after = copy @log_jam
  if not after.free(trunk) { return }
  readings.turn_to(trunk)
  @has_freed = true
  change_to(after)
}

pub fn set_water(water: Level) {
  if water == @log_jam.water { return }
  var after = copy @log_jam
  after.set_water(water)
  chimes.wake()
  change_to(after)
}

// This is a step of its own for Back, but not a new visit, so the eddy and any hold go on.
pub fn put_back(trunk: Int) {
  var after = copy @log_jam
  if not after.put_back(trunk) { return }
  slides = jam.slides(@log_jam, after)
  chimes.wake()
  history.add_step(query_for(after))

  // It may have come loose before its turn to slide, and has no old note to slide from now.
  _ = @waiting_slides.swap_remove(trunk)
  ring(trunk)
  retune(slides)
}

fn change_to(after: Jam) {
  slides = jam.slides(@log_jam, after)
  history.amend(query_for(after))
  retune(slides)
}

// The trunks that are retuned slide to their new notes, one after another downstream.
fn retune(take slides: List<Slide>) {
  Speaker.drop_late_slides()
  play_in_turn(slides)
}

pub fn query_for(state: Jam) -> Href {
  letters = address.write_order(state.eddy.trunks(), @trunks)
  kilograms = address.write_loads(state.kept_loads(), @trunks)
  address.write(@seed, state.water, state.levels, letters, kilograms: kilograms)
}

action play_in_turn(take slides: List<Slide>) {
  overlap if running

  for slide in slides { _ = @waiting_slides.get_or_insert(slide.trunk, slide.from) }
  for Slide { trunk, .. } in slides {
    if take_slide(trunk) is some(slide) {
      sound = Sound { voice: :ring, note: slide.to, from: slide.from, strength: 0.6 }
      chimes.strike(trunk, grip_of(trunk), sound)
    }

    await sleep(800ms / slides.size)
  }
}

fn take_slide(trunk: Int) -> Slide? {
  @log_jam.slide_from(trunk, try @waiting_slides.swap_remove(trunk))
}

pub fn rebuild() { open(@seed) }

pub fn find_another() { open((@seed + 1 + Random.below(99_999)) % 100_000) }

fn open(jam_seed: Int) {
  history.begin_visit(address.write(jam_seed, @log_jam.water, [], ""), not @is_whole)
}

task start_afresh {
  restart on history.visit

  @waiting_slides.clear()
}
