// The rules of the instrument: what each trunk bears and sings, and what freeing one or putting
// it back does.
import ./eddy { Eddy }
import ./level { Level }
import ./loads {
  Bearing, Timber, higher_water_never_lightens, load_on, the_same_trunks_give_the_same_load, weigh,
}
import ./scale { Note, note_for }

// A wedged trunk's load and note are never stored, so they can't fall out of step with the trunks.
// `water` is the level now. `levels` has the one at which each trunk in the eddy came loose, and
// `last_loads` has what it bore then.
pub type Jam {
  pub readonly timbers: List<Timber>,
  pub readonly water: Level,
  pub readonly eddy: Eddy,
  pub readonly levels: List<Level>,
  pub readonly last_loads: List<Int>,
}
  claim @levels.size == @eddy.floaters.size and @last_loads.size == @eddy.floaters.size
  // The eddy holds only this jam's trunks, and none of them twice.
  claim every floater in @eddy.floaters { 0 <= floater.trunk < @timbers.size }
  claim every later in 0..@eddy.floaters.size {
    every earlier in 0..later { @eddy.floaters[earlier].trunk != @eddy.floaters[later].trunk }
  }
  // However the jam was made, each freed trunk has the note of the load that it bore last.
  claim every at, floater in @eddy.floaters {
    floater.note == note_for(@last_loads[at]) and floater.beats == @timbers[floater.trunk].beats
  }

// A load in a proof has no limit, so it can't be passed straight to `note_for`.
spec fn is_note_of(note: Note, exact_load: Int) -> Bool {
  any load: Int { load == exact_load and note == note_for(load) }
}

pub fn Jam.new(take timbers: List<Timber>) -> Jam {
  Jam { timbers, water: :low, eddy: Eddy(), levels: [], last_loads: [] }
}

pub fn Jam.is_wedged(self, id: Int) -> Bool {
  0 <= id < @timbers.size and not @eddy.trunks().has(id)
}

pub proof fn each_trunk_is_wedged_or_freed(jam: Jam, id: Int) {
  require 0 <= id < jam.timbers.size
  claim jam.wedged().has(id) != any floater in jam.eddy.floaters { floater.trunk == id }
}

pub fn Jam.wedged(self) -> List<Int> {
  claim every id: Int { result.has(id) == @is_wedged(id) }

  List.filled_by(@timbers.size, id => id).filter(id => @is_wedged(id))
}

pub fn Jam.is_cleared(self) -> Bool {
  claim result == every id in 0..@timbers.size { @eddy.trunks().has(id) }

  @wedged().is_empty()
}

pub fn Jam.bearings(self) -> List<Bearing> { weigh(@timbers, @eddy.trunks(), @water) }

pub fn Jam.load(self, id: Int) -> Int {
  claim result == load_on(@timbers, @eddy.trunks(), @water, id)

  @bearings()[id].load
}

pub fn Jam.note(self, id: Int) -> Note {
  claim is_note_of(result, load_on(@timbers, @eddy.trunks(), @water, id))

  note_for(@load(id))
}

pub proof fn a_note_changes_only_with_its_load(before: Jam, after: Jam, id: Int) {
  require before.is_wedged(id) and after.is_wedged(id)
  claim if after.load(id) == before.load(id) { after.note(id) == before.note(id) }
}

pub proof fn a_load_goes_only_by_the_wedged_trunks_and_the_water(one: Jam, other: Jam, id: Int) {
  require one.is_wedged(id) and one.timbers == other.timbers and one.water == other.water
  require every trunk: Int { one.is_wedged(trunk) == other.is_wedged(trunk) }

  // This is what `Jam.load` is claimed to go by.
  claim load_on(one.timbers, one.eddy.trunks(), one.water, id)
    == load_on(other.timbers, other.eddy.trunks(), other.water, id)

  the_same_trunks_give_the_same_load(
    one.timbers,
    one.eddy.trunks(),
    other.eddy.trunks(),
    one.water,
    id,
  )
}

pub fn Jam.set_water(edit self, water: Level) {
  // The water frees no trunk, and changes none that's in the eddy.
  claim @water == water
  claim @timbers == old @timbers and identical(@eddy, old @eddy) and @levels == old @levels
  claim @last_loads == old @last_loads

  @water = water
}

pub proof fn raising_the_water_never_lowers_a_note(before: Jam, after: Jam, id: Int) {
  require before.is_wedged(id) and Int(before.water) <= Int(after.water)
  require after.timbers == before.timbers and identical(after.eddy, before.eddy)

  // These are what `Jam.load` and `Jam.note` are claimed to go by.
  spec old_load = load_on(before.timbers, before.eddy.trunks(), before.water, id)
  spec new_load = load_on(after.timbers, after.eddy.trunks(), after.water, id)
  claim new_load >= old_load
  claim every from: Note {
    every to: Note {
      if is_note_of(from, old_load) and is_note_of(to, new_load) { to.semitone >= from.semitone }
    }
  }

  // Returning to a level restores every load, wherever the water has been meanwhile.
  claim if after.water == before.water { new_load == old_load }

  higher_water_never_lightens(before.timbers, before.eddy.trunks(), before.water, after.water, id)
}

// What a trunk bore just before it was freed.
pub fn Jam.last_load(self, id: Int) -> Int {
  // A freed trunk is shaded by this load, so its ink agrees with the note that it knocks.
  claim every floater in @eddy.floaters {
    if floater.trunk == id { floater.note == note_for(result) }
  }

  @last_loads[@eddy.trunks().find(id) else panic("only a freed trunk has a last load")]
}

// Moves a trunk from the jam to the eddy. Returns false if it wasn't in the jam.
pub fn Jam.free(edit self, id: Int) -> Bool {
  // No trunk is ever stuck, and freeing one never lets another go.
  claim result == old @is_wedged(id)
  claim every other: Int { @is_wedged(other) == (other != id and old @is_wedged(other)) }
  claim @timbers == old @timbers and @water == old @water

  // It joins the end of the tune with its last note, and the rest of the tune is untouched.
  claim if result {
    @eddy.trunks() == old @eddy.trunks() + [id]
      and @eddy.floaters[..@eddy.floaters.size - 1] == old @eddy.floaters
      and @eddy.floaters[@eddy.floaters.size - 1].note == old @note(id)
      and @levels == old @levels + [@water]
      and @last_loads == old @last_loads + [old @load(id)]
  } else {
    identical(self, old self)
  }

  if not @is_wedged(id) { return false }
  @send_to_eddy(id, @load(id))
  true
}

fn Jam.send_to_eddy(edit self, id: Int, last_load: Int) {
  proved require @is_wedged(id)

  claim @timbers == old @timbers and @water == old @water
  claim @eddy.trunks() == old @eddy.trunks() + [id]
  claim every other: Int { @is_wedged(other) == (other != id and old @is_wedged(other)) }
  claim @levels == old @levels + [@water] and @last_loads == old @last_loads + [last_load]

  @eddy.add(id, note_for(last_load), @timbers[id].beats)
  @levels.push(@water)
  @last_loads.push(last_load)
}

// Moves a trunk from the eddy to the jam. Returns false if it wasn't in the eddy.
pub fn Jam.put_back(edit self, id: Int) -> Bool {
  // Any freed trunk can be put back, and no other comes with it.
  claim result == old @eddy.trunks().has(id)
  claim every other: Int {
    @is_wedged(other) == (old @is_wedged(other) or (result and other == id))
  }

  claim @timbers == old @timbers and @water == old @water

  // The rest of the tune keeps its order, and what its notes and shades go by.
  claim if old @eddy.trunks().find(id) is some(turn) {
    @eddy.trunks() == without(old @eddy.trunks(), turn)
      and @levels == without(old @levels, turn)
      and @last_loads == without(old @last_loads, turn)
  } else {
    identical(self, old self)
  }

  // Nobody loses a note that they liked.
  claim every kept in old @eddy.floaters {
    kept.trunk == id or any floater in @eddy.floaters {
      floater.trunk == kept.trunk and floater.note == kept.note and floater.beats == kept.beats
    }
  }

  position = @eddy.trunks().find(id) else return false
  @eddy.remove(position)
  prove @eddy.trunks() == without(old @eddy.trunks(), position)

  _ = @levels.remove(position)
  _ = @last_loads.remove(position)
  true
}

spec fn without<T>(items: [T], at: Int) -> [T] {
  require 0 <= at < items.size

  items[..at] + items[at + 1..]
}

pub proof fn putting_a_trunk_straight_back_restores_the_jam(jam: Jam, id: Int) {
  require jam.is_wedged(id)

  spec back = freed_and_put_back(jam, id)
  claim back.timbers == jam.timbers and back.water == jam.water
  claim back.eddy.trunks() == jam.eddy.trunks()
  claim back.levels == jam.levels and back.last_loads == jam.last_loads
}

fn freed_and_put_back(jam: Jam, id: Int) -> Jam {
  var changed = copy jam
  _ = changed.free(id)
  _ = changed.put_back(id)
  changed
}

// The last loads that the order and the levels don't give, by trunk. Those trunks came loose while
// another was away, which has since been put back.
pub fn Jam.kept_loads(self) -> Map<Int, Int> {
  // With these, `after_freeing` gives every trunk its last load again, and none is listed for
  // nothing.
  claim every at, id in @eddy.trunks() {
    is_given = @last_loads[at] == load_on(@timbers, @eddy.trunks()[..at], @levels[at], id)
    if is_given { not result.has(id) } else { result.get(id) == @last_loads[at] }
  }

  order = @eddy.trunks()
  var kept = Map<Int, Int>()
  for at, id in order {
    if @last_loads[at] != weigh(@timbers, order[..at], @levels[at])[id].load {
      kept[id] = @last_loads[at]
    }
  }

  kept
}

// The jam as it stands once the trunks in `order` have been freed, one at a time, and the water has
// then gone to `water`. Each comes loose at its place in `levels`, or at Low if those have run out.
// One that's in `loads` takes that as its last load.
pub fn after_freeing(
  timbers: [Timber],
  order: [Int],
  levels: [Level] = [],
  water: Level = :low,
  loads: Map<Int, Int> = Map(),
) -> Jam {
  claim result.timbers == timbers and result.water == water

  // Any order that names every trunk clears any jam.
  claim if every id in 0..timbers.size { order.has(id) } { result.is_cleared() }
  claim if names_trunks_once(order, timbers.size) { result.eddy.trunks() == order }
  claim if names_trunks_once(order, timbers.size) {
    every at, level in result.levels { level == (levels.get(at) else :low) }
  }

  // Each has the load that it's given, or else the one that it bore when its turn came.
  claim every at, id in result.eddy.trunks() {
    result.last_loads[at]
      == (loads.get(id) else load_on(timbers, result.eddy.trunks()[..at], result.levels[at], id))
  }

  var jam = Jam(timbers)
  for at, id in order {
    invariant every done in order[..at] { not jam.is_wedged(done) }
    invariant if names_trunks_once(order, timbers.size) { jam.eddy.trunks() == order[..at] }

    jam.set_water(levels.get(at) else :low)
    if jam.is_wedged(id) { jam.send_to_eddy(id, loads.get(id) else jam.load(id)) }
  }

  jam.set_water(water)
  jam
}

// What a link carries is enough, whatever has been put back.
pub proof fn a_jam_can_be_rebuilt_from_its_link(jam: Jam) {
  spec again = after_freeing(
    jam.timbers,
    jam.eddy.trunks(),
    levels: jam.levels,
    water: jam.water,
    loads: jam.kept_loads(),
  )
  claim again.eddy.trunks() == jam.eddy.trunks() and again.water == jam.water
  claim again.levels == jam.levels and again.last_loads == jam.last_loads
}

spec fn names_trunks_once(order: [Int], trunk_count: Int) -> Bool {
  every at, id in order { 0 <= id < trunk_count and not order[..at].has(id) }
}

pub data Slide { trunk: Int, from: Note, to: Note }

// The slide that brings a trunk up to date, if it last had the note `from`.
pub fn Jam.slide_from(self, trunk: Int, from: Note) -> Slide? {
  // A slide never goes to a note that its trunk doesn't have, and no freed trunk slides.
  claim if result is some(slide) {
    @is_wedged(trunk) and slide == Slide { trunk, from, to: @note(trunk) } and slide.to != from
  } else {
    not @is_wedged(trunk) or @note(trunk) == from
  }

  if not @is_wedged(trunk) { return none }
  to = @note(trunk)
  if to == from { none } else { Slide { trunk, from, to } }
}

// The trunks that are wedged in both jams, and have a new note in `after`.
pub fn slides(before: Jam, after: Jam) -> List<Slide> {
  require before.timbers.size == after.timbers.size

  // A note rises only if its load has grown, and falls only if its load has shrunk.
  claim every slide in result {
    before.is_wedged(slide.trunk)
      and after.is_wedged(slide.trunk)
      and slide.from == before.note(slide.trunk)
      and slide.to == after.note(slide.trunk)
      and if slide.to.semitone > slide.from.semitone {
        after.load(slide.trunk) > before.load(slide.trunk)
      } else {
        after.load(slide.trunk) < before.load(slide.trunk)
      }
  }

  claim every id: Int {
    if before.is_wedged(id) and after.is_wedged(id) and after.note(id) != before.note(id) {
      any slide in result { slide.trunk == id }
    }
  }

  var found = List<Slide>()
  for trunk in 0..after.timbers.size {
    invariant every id in 0..trunk {
      if before.is_wedged(id) and after.is_wedged(id) and after.note(id) != before.note(id) {
        any slide in found { slide.trunk == id }
      }
    }

    slide = Slide { trunk, from: before.note(trunk), to: after.note(trunk) }
    if before.is_wedged(trunk) and after.is_wedged(trunk) and slide.from != slide.to {
      found.push(slide)
    }
  }

  found
}
