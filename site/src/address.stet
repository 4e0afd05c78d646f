// The page's address names a jam and the trunks that have been freed, as in "?jam=5&freed=tqc".
// So a reload loses nothing, and a link carries a tune.
import ./tangle { Trunk }

const first_seed = 5

// The part of an address that couldn't be read.
pub type Damage = jam | letters

pub data Tune { order: List<Int>, damage: Damage? }

// `jam` is none if the address doesn't give one.
pub fn read_seed(jam: Str?) -> Int {
  claim result == if jam is some(text) and names_a_jam(text) { parsed_int(text) } else { some(5) }

  given_seed(jam) else first_seed
}

// `trunks` are those of the jam that `read_seed` chose.
pub fn read_tune(jam: Str?, letters: Str, trunks: [Trunk]) -> Tune {
  claim (result.damage == :jam) == (jam is some(text) and not names_a_jam(text))

  // Letters are never played on a jam that they weren't meant for.
  claim if result.damage == :jam { result.order.is_empty() }

  // A tune that isn't called damaged is just what its letters spell.
  claim if result.damage is none { spells(letters, result.order, trunks) }
  claim every at, id in result.order { 0 <= id < trunks.size and not result.order[..at].has(id) }

  // There are no false alarms.
  claim if result.damage == :letters { not are_distinct_letters(letters, trunks) }

  if given_seed(jam) is none { return Tune { order: [], damage: :jam } }
  var order = List<Int>()
  for byte in letters.bytes {
    id = trunks.find_where(trunk => trunk.letter.bytes == [byte]) else continue
    if not order.has(id) { order.push(id) }
  }

  Tune { damage: if order.size < letters.size { :letters } else { none }, order }
}

pub fn write_order(order: [Int], trunks: [Trunk]) -> Text {
  order.map(id => trunks[id].letter).join("")
}

fn given_seed(jam: Str?) -> Int? {
  text = jam else return first_seed
  Int(try u32.of(try text.to_int()))
}

spec fn names_a_jam(text: [u8]) -> Bool {
  parsed_int(text) is some(number) and 0 <= number <= 4_294_967_295
}

spec fn spells(letters: [u8], order: [Int], trunks: [Trunk]) -> Bool {
  order.size == letters.size and every at, id in order { trunks[id].letter.bytes == [letters[at]] }
}

spec fn are_distinct_letters(letters: [u8], trunks: [Trunk]) -> Bool {
  every at, byte in letters {
    not letters[..at].has(byte) and any trunk in trunks { trunk.letter.bytes == [byte] }
  }
}
