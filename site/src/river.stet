// The jam that's on the page.
import router
import ./address
import ./brush
import ./chimes
import ./geometry { Line, Point }
import ./jam { Jam, Slide }
import ./level { Level }
import ./reach { Target }
import ./scale { Note }
import ./speaker { Sound, Speaker }
import ./stage
import ./tangle

// A browser forgets all but its last fifty addresses, and a tune is kept nowhere else.
const most_steps_back_to_a_tune = 10

pub live seed = address.read_seed(router.query("jam"))
pub live trunks = tangle.pile_up(@seed)

live freed = address.read_tune(
  router.query("jam"),
  router.query("freed") else "",
  @trunks,
  water: router.query("water"),
  digits: router.query("levels"),
  kilograms: router.query("loads") else "",
)

pub live damage = @freed.damage

pub live log_jam = jam.after_freeing(
  tangle.timbers(@trunks),
  @freed.order,
  levels: @freed.levels,
  water: @freed.water,
  loads: @freed.loads,
)

pub live is_whole = @log_jam.eddy.floaters.is_empty()
pub live targets = @log_jam.wedged().map(trunk => Target { trunk, line: line_of(trunk) })

// This changes whenever the page turns to another jam, or to the same one afresh.
pub var visit = 0

// Whether the player has freed a trunk, in any jam, since the page loaded.
pub var has_freed = false

pub var last_touched: Int? = none
pub var layout = layout_for_window()

// The slides that haven't been heard yet, as each trunk's old note. Where one goes isn't kept,
// since that may change while it waits.
var waiting_slides = Map<Int, Note>()

var jams_since_a_tune = 0

pub fn line_of(trunk: Int) -> Line { @layout.line_of(@trunks[trunk]) }
pub fn grip_of(trunk: Int) -> Point { line_of(trunk).at(@trunks[trunk].grip) }
pub fn name_of(trunk: Int) -> Text { @trunks[trunk].letter.upper_ascii() }

pub fn stroke_of(trunk: Int) -> brush.Stroke {
  brush.paint(line_of(trunk), @trunks[trunk].girth, 3.0, @seed + trunk)
}

pub fn describe(trunk: Int) -> Text {
  if @log_jam.eddy.floaters.first_where(floater => floater.trunk == trunk) is some(floater) {
    return "Trunk {name_of(trunk)} is free, and knocks {floater.note.label}"
  }

  load = @log_jam.load(trunk).with_commas()
  "Trunk {name_of(trunk)} bears {load} kg and sings {@log_jam.note(trunk).label}"
}

pub fn ring(trunk: Int, near: Point? = none, strength: F64 = 1.0, delay: F64 = 0.0) {
  if not @log_jam.is_wedged(trunk) { return }
  place = line_of(trunk).nearest_to(near else grip_of(trunk))

  // A trunk that's waiting to slide does so now, or it would go back to its old note afterward.
  // It takes no delay, in which its note could change again.
  from = take_slide(trunk)?.from
  var sound = Sound { voice: :ring, note: @log_jam.note(trunk), from, strength }
  if from is none { sound.delay = delay }
  chimes.strike(trunk, place, sound)
  @last_touched = trunk
}

pub fn free(trunk: Int) {
  var after = copy @log_jam
  if not after.free(trunk) { return }
  @last_touched = trunk
  @has_freed = true
  change_to(after)
}

pub fn set_water(water: Level) {
  if water == @log_jam.water { return }
  var after = copy @log_jam
  after.set_water(water)
  chimes.wake()
  change_to(after)
}

// This is a step of its own for Back, but not a new visit, so the eddy and any hold go on.
pub fn put_back(trunk: Int) {
  var after = copy @log_jam
  if not after.put_back(trunk) { return }
  slides = jam.slides(@log_jam, after)
  chimes.wake()
  router.push(query_for(after))
  @jams_since_a_tune = 1

  // It may have come loose before its turn to slide, and has no old note to slide from now.
  _ = @waiting_slides.swap_remove(trunk)
  ring(trunk)
  retune(slides)
}

fn change_to(after: Jam) {
  slides = jam.slides(@log_jam, after)
  router.replace(query_for(after))
  retune(slides)
}

// The trunks that are retuned slide to their new notes, one after another downstream.
fn retune(take slides: List<Slide>) {
  Speaker.drop_late_slides()
  play_in_turn(slides)
}

pub fn query_for(state: Jam) -> Href {
  letters = address.write_order(state.eddy.trunks(), @trunks)
  kilograms = address.write_loads(state.kept_loads(), @trunks)
  address.write(@seed, state.water, state.levels, letters, kilograms: kilograms)
}

action play_in_turn(take slides: List<Slide>) {
  overlap if running

  for slide in slides { _ = @waiting_slides.get_or_insert(slide.trunk, slide.from) }
  for Slide { trunk, .. } in slides {
    if take_slide(trunk) is some(slide) {
      sound = Sound { voice: :ring, note: slide.to, from: slide.from, strength: 0.6 }
      chimes.strike(trunk, grip_of(trunk), sound)
    }

    await sleep(800ms / slides.size)
  }
}

fn take_slide(trunk: Int) -> Slide? {
  @log_jam.slide_from(trunk, try @waiting_slides.swap_remove(trunk))
}

pub fn rebuild() { open(@seed) }

pub fn find_another() { open((@seed + 1 + Random.below(99_999)) % 100_000) }

// The browser's Back button returns to the jam that was left, with its tune.
fn open(jam_seed: Int) {
  whole = address.write(jam_seed, @log_jam.water, [], "")
  @jams_since_a_tune = if @is_whole { @jams_since_a_tune + 1 } else { 1 }
  if @jams_since_a_tune <= most_steps_back_to_a_tune {
    router.push(whole)
  } else {
    router.replace(whole)
  }

  begin_visit()
}

fn begin_visit() {
  @visit += 1
  @last_touched = none
  @waiting_slides.clear()
}

task follow_history {
  loop {
    await Window.wait_for(["popstate"])
    begin_visit()
  }
}

fn layout_for_window() -> stage.Stage {
  (width, height) = Window.size()
  stage.for_window(width, height)
}

task follow_window {
  loop {
    await Window.wait_for(["resize"])
    @layout = layout_for_window()
  }
}
