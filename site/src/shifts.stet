// Which loads may change when the trunk `gone` is freed, after those in `freed`.
part of loads

spec fn leans_on(timbers: [Timber], freed: [Int], upper: Int, lower: Int) -> Bool {
  0 <= upper < lower < timbers.size
    and timbers[upper].crosses.has(lower)
    and not freed.has(upper)
    and not freed.has(lower)
}

spec fn keeps_its_load(timbers: [Timber], freed: [Int], water: Level, gone: Int, id: Int) -> Bool {
  0 <= id < timbers.size
    and load_on(timbers, freed + [gone], water, id) == load_on(timbers, freed, water, id)
}

// Above Low, the freed trunk's share of the push goes to the rest, however far off they are.
spec fn keeps_its_push(timbers: [Timber], freed: [Int], water: Level, gone: Int, id: Int) -> Bool {
  water == :low or push_on(timbers, freed + [gone], water, id) == push_on(timbers, freed, water, id)
}

// Each trunk that leaned on this one is still wedged, with the same supports and the same load.
spec fn is_sheltered(timbers: [Timber], freed: [Int], water: Level, gone: Int, id: Int) -> Bool {
  every upper in 0..id {
    if leans_on(timbers, freed, upper, id) {
      upper != gone
        and not leans_on(timbers, freed, upper, gone)
        and keeps_its_load(timbers, freed, water, gone, upper)
    }
  }
}

pub proof fn a_sheltered_trunk_keeps_its_load(
  timbers: [Timber],
  freed: [Int],
  water: Level,
  gone: Int,
  id: Int,
) {
  require 0 <= id < timbers.size and id != gone and is_sheltered(timbers, freed, water, gone, id)
  require keeps_its_push(timbers, freed, water, gone, id)
  claim keeps_its_load(timbers, freed, water, gone, id)

  takes_the_same_shares(timbers, freed, water, gone, id, id)
}

// Work on one part of a jam never retunes a part that's joined to it by no wedged trunks,
// except through the water's push.
pub proof fn a_heap_apart_keeps_its_loads(
  timbers: [Timber],
  freed: [Int],
  water: Level,
  gone: Int,
  heap: [Int],
  id: Int,
) {
  require 0 <= id < timbers.size and heap.has(id) and not heap.has(gone)
  require every member in heap { keeps_its_push(timbers, freed, water, gone, member) }
  require every upper in 0..timbers.size {
    every lower in 0..timbers.size {
      if leans_on(timbers, freed, upper, lower) { heap.has(upper) == heap.has(lower) }
    }
  }

  decreases id
  claim keeps_its_load(timbers, freed, water, gone, id)

  prove every upper in 0..id {
    if heap.has(upper) { keeps_its_load(timbers, freed, water, gone, upper) }
  } by {
    a_heap_apart_keeps_its_loads(timbers, freed, water, gone, heap, upper)
  }

  a_sheltered_trunk_keeps_its_load(timbers, freed, water, gone, id)
}

proof fn takes_the_same_shares(
  timbers: [Timber],
  freed: [Int],
  water: Level,
  gone: Int,
  id: Int,
  count: Int,
) {
  require 0 <= count <= id < timbers.size
    and id != gone
    and is_sheltered(timbers, freed, water, gone, id)
  require keeps_its_push(timbers, freed, water, gone, id)
  claim load_so_far(timbers, freed + [gone], water, id, count)
    == load_so_far(timbers, freed, water, id, count)

  if count == 0 { return }
  upper = count - 1
  takes_the_same_shares(timbers, freed, water, gone, id, upper)
  if freed.has(upper) {
    a_freed_trunk_bears_nothing(timbers, freed, water, upper, upper)
  } else if leans_on(timbers, freed, upper, id) {
    keeps_its_supports(timbers, freed, gone, upper)
  }
}

proof fn a_freed_trunk_bears_nothing(
  timbers: [Timber],
  freed: [Int],
  water: Level,
  id: Int,
  count: Int,
) {
  require 0 <= count <= id < timbers.size and freed.has(id)
  claim load_so_far(timbers, freed, water, id, count) == 0
}

proof fn keeps_its_supports(timbers: [Timber], freed: [Int], gone: Int, id: Int) {
  require 0 <= id < timbers.size and not supports_of(timbers, freed, id).has(gone)
  claim supports_of(timbers, freed + [gone], id) == supports_of(timbers, freed, id)

  filter_same(
    timbers[id].crosses,
    other => id < other < timbers.size and not freed.has(other),
    other => id < other < timbers.size and not (freed + [gone]).has(other),
  )
}
