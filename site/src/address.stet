// The page's address names a jam, the water's level, and the trunks that have been freed with the
// level of each, as in "?jam=5&water=1&levels=30&freed=tq". So a reload loses nothing, and a link
// carries a tune. Once a trunk has been put back, that may also take the last loads of others, as
// in "?jam=5&loads=y204&freed=y".
import ./level { Level }
import ./tangle { Trunk }

const first_seed = 5

// The part of an address that couldn't be read. If there are several, it's the first of these.
pub type Damage = jam | letters | levels | water | loads

// `levels` has the one at which each trunk of `order` came loose, and `loads` has the last load
// of each that the address gives one for.
pub data Tune {
  order: List<Int>,
  levels: List<Level>,
  loads: Map<Int, Int> = Map(),
  water: Level,
  damage: Damage?,
}

// `jam` is none if the address doesn't give one.
pub fn read_seed(jam: Str?) -> Int {
  claim result == if jam is some(text) and names_a_jam(text) { parsed_int(text) } else { some(5) }

  given_seed(jam) else first_seed
}

// `trunks` are those of the jam that `read_seed` chose. `water` and `digits` are none if the
// address leaves out its "water" or its "levels". `kilograms` is its "loads".
pub fn read_tune(
  jam: Str?,
  letters: Str,
  trunks: [Trunk],
  water: Str? = none,
  digits: Str? = none,
  kilograms: Str = "",
) -> Tune {
  claim (result.damage == :jam) == (jam is some(text) and not names_a_jam(text))

  // Letters are never played on a jam that they weren't meant for.
  claim if result.damage == :jam { result.order.is_empty() and result.water == :low }

  // A tune that isn't called damaged is just what its letters spell.
  claim if result.damage is none { spells(letters, result.order, trunks) }
  claim every at, id in result.order { 0 <= id < trunks.size and not result.order[..at].has(id) }

  // Its water and levels are just what their digits say, or Low if they're left out.
  claim result.levels.size == result.order.size
  claim if result.damage is none {
    if water is some(text) { text.bytes == [result.water.digit] } else { result.water == :low }
  }

  claim if result.damage is none {
    if digits is some(text) {
      text.size == result.levels.size
        and every at, level in result.levels { text[at] == level.digit }
    } else {
      every level in result.levels { level == :low }
    }
  }

  // A link from before any trunk could be put back is read as it always was.
  claim if kilograms.is_empty() { result.loads.size == 0 and result.damage != :loads }

  // There are no false alarms.
  claim if result.damage == :letters { not are_distinct_letters(letters, trunks) }
  claim if result.damage == :levels { digits is some(text) and not are_digits(text, letters.size) }
  claim if result.damage == :water {
    water is some(text) and not are_digits(text, 1) and result.water == :low
  }

  if given_seed(jam) is none {
    return Tune { order: [], levels: [], water: :low, damage: :jam }
  }

  marks = (digits else "").bytes.filter(starts_a_character)
  var order = List<Int>(), levels = List<Level>(), skipped = 0
  for done, byte in letters.bytes {
    invariant levels.size == order.size and 0 <= skipped <= done - order.size
    invariant if order.size == done { spells(letters.bytes[..done], order, trunks) }
    invariant if are_distinct_letters(letters, trunks) { order.size == done }
    invariant if skipped == 0 {
      every at, level in levels { level == (level_at(marks, at) else :low) }
    }

    if trunks.find_where(trunk => trunk.letter.bytes == [byte]) is some(id) and not order.has(id) {
      levels.push(level_at(marks, order.size + skipped) else :low)
      order.push(id)
    } else if starts_a_character(byte) {
      skipped += 1
    }
  }

  loads = read_loads(kilograms, order, trunks)
  damage: Damage? = if order.size < letters.size {
    :letters
  } else if digits is some(text)
      and (text.size != letters.size or text.bytes.any(byte => level_of(byte) is none)) {
    :levels
  } else if given_water(water) is none {
    :water
  } else if write_loads(loads, trunks) != kilograms {
    :loads
  } else {
    none
  }

  Tune { order, levels, loads, water: given_water(water) else :low, damage }
}

// The parts that are left out mean Low, that no load needs keeping, or that nothing has been freed.
pub fn write(seed: Int, water: Level, levels: [Level], letters: Str, kilograms: Str = "") -> Href {
  var query = "?jam={seed}"
  if water != :low { query.add("&water={Char(water.digit)}") }
  if levels.any(level => level != :low) {
    query.add("&levels={levels.map(level => "{Char(level.digit)}").join("")}")
  }

  if not kilograms.is_empty() { query.add("&loads={kilograms}") }
  if not letters.is_empty() { query.add("&freed={letters}") }
  safe_href(query) else panic("a query of letters and digits is safe")
}

pub fn write_order(order: [Int], trunks: [Trunk]) -> Text {
  order.map(id => trunks[id].letter).join("")
}

pub fn write_loads(loads: Map<Int, Int>, trunks: [Trunk]) -> Text {
  var text = ""
  for id, load in loads { text.add("{trunks[id].letter}{load}") }
  text
}

fn read_loads(text: Str, order: [Int], trunks: [Trunk]) -> Map<Int, Int> {
  var loads = Map<Int, Int>()
  for id in order {
    if number_after(trunks[id].letter, text) is some(load) { loads[id] = load }
  }

  loads
}

fn number_after(letter: Str, text: Str) -> Int? {
  rest = try text.cut_text(letter).1
  rest.first_bytes(rest.bytes.find_where(byte => not byte.is_digit()) else rest.size).to_int()
}

fn given_seed(jam: Str?) -> Int? {
  text = jam else return first_seed
  Int(try u32.of(try text.to_int()))
}

fn given_water(water: Str?) -> Level? {
  text = water else return :low
  [digit] = text.bytes else return none
  level_of(digit)
}

fn level_of(digit: u8) -> Level? { Level.all.first_where(level => level.digit == digit) }

fn level_at(digits: [u8], position: Int) -> Level? { level_of(try digits.get(position)) }

// A stray "é" has two bytes, but takes only one position.
fn starts_a_character(byte: u8) -> Bool { byte is not 0x80..=0xbf }

spec fn names_a_jam(text: [u8]) -> Bool {
  parsed_int(text) is some(number) and 0 <= number <= 4_294_967_295
}

spec fn spells(letters: [u8], order: [Int], trunks: [Trunk]) -> Bool {
  order.size == letters.size and every at, id in order { trunks[id].letter.bytes == [letters[at]] }
}

spec fn are_distinct_letters(letters: [u8], trunks: [Trunk]) -> Bool {
  every at, byte in letters {
    not letters[..at].has(byte) and any trunk in trunks { trunk.letter.bytes == [byte] }
  }
}

spec fn are_digits(text: [u8], count: Int) -> Bool {
  text.size == count and every byte in text { byte is '0'..='3' }
}
