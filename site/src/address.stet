// The page's address names a jam, the water's level, and the trunks that have been freed with the
// level of each, as in "?jam=5&water=1&levels=30&freed=tq". So a reload loses nothing, and a link
// carries a tune.
import ./level { Level }
import ./tangle { Trunk }

const first_seed = 5

// The part of an address that couldn't be read. If there are several, it's the first of these.
pub type Damage = jam | letters | levels | water

// `levels` has the one at which each trunk of `order` came loose.
pub data Tune { order: List<Int>, levels: List<Level>, water: Level, damage: Damage? }

// `jam` is none if the address doesn't give one.
pub fn read_seed(jam: Str?) -> Int {
  claim result == if jam is some(text) and names_a_jam(text) { parsed_int(text) } else { some(5) }

  given_seed(jam) else first_seed
}

// `trunks` are those of the jam that `read_seed` chose. `water` and `digits` are none if the
// address leaves out its "water" or its "levels".
pub fn read_tune(
  jam: Str?,
  letters: Str,
  trunks: [Trunk],
  water: Str? = none,
  digits: Str? = none,
) -> Tune {
  claim (result.damage == :jam) == (jam is some(text) and not names_a_jam(text))

  // Letters are never played on a jam that they weren't meant for.
  claim if result.damage == :jam { result.order.is_empty() and result.water == :low }

  // A tune that isn't called damaged is just what its letters spell.
  claim if result.damage is none { spells(letters, result.order, trunks) }
  claim every at, id in result.order { 0 <= id < trunks.size and not result.order[..at].has(id) }

  // There are no false alarms.
  claim if result.damage == :letters { not are_distinct_letters(letters, trunks) }

  if given_seed(jam) is none {
    return Tune { order: [], levels: [], water: :low, damage: :jam }
  }

  given_levels = first_bytes(digits else "").map(level_of)
  var order = List<Int>(), levels = List<Level>()
  for at, byte in first_bytes(letters) {
    id = trunks.find_where(trunk => trunk.letter.bytes == [byte]) else continue
    if order.has(id) { continue }
    order.push(id)
    levels.push(if given_levels.get(at) is some(some(level)) { level } else { :low })
  }

  damage: Damage? = if order.size < letters.size {
    :letters
  } else if digits is some(text)
      and (text.size != letters.size or text.bytes.any(byte => level_of(byte) is none)) {
    :levels
  } else if given_water(water) is none {
    :water
  } else {
    none
  }

  Tune { order, levels, water: given_water(water) else :low, damage }
}

// The parts that are left out mean Low, or that nothing has been freed.
pub fn write(seed: Int, water: Level, levels: [Level], letters: Str) -> Href {
  var query = "?jam={seed}"
  if water != :low { query.add("&water={Int(water)}") }
  if levels.any(level => level != :low) {
    query.add("&levels={levels.map(level => "{Int(level)}").join("")}")
  }

  if not letters.is_empty() { query.add("&freed={letters}") }
  safe_href(query) else panic("a query of letters and digits is safe")
}

pub fn write_order(order: [Int], trunks: [Trunk]) -> Text {
  order.map(id => trunks[id].letter).join("")
}

fn given_seed(jam: Str?) -> Int? {
  text = jam else return first_seed
  Int(try u32.of(try text.to_int()))
}

fn given_water(water: Str?) -> Level? {
  text = water else return :low
  [digit] = text.bytes else return none
  level_of(digit)
}

table level_of(digit: u8) -> Level? {
  '0'  => :low
  '1'  => :middling
  '2'  => :high
  '3'  => :flood
  else => none
}

// The first byte of each character, so that a stray "é" takes one position and not two.
fn first_bytes(text: Str) -> List<u8> { text.bytes.filter(byte => byte is not 0x80..=0xbf) }

spec fn names_a_jam(text: [u8]) -> Bool {
  parsed_int(text) is some(number) and 0 <= number <= 4_294_967_295
}

spec fn spells(letters: [u8], order: [Int], trunks: [Trunk]) -> Bool {
  order.size == letters.size and every at, id in order { trunks[id].letter.bytes == [letters[at]] }
}

spec fn are_distinct_letters(letters: [u8], trunks: [Trunk]) -> Bool {
  every at, byte in letters {
    not letters[..at].has(byte) and any trunk in trunks { trunk.letter.bytes == [byte] }
  }
}
