// The page's address names a jam and the trunks that have been freed, as in "?jam=5&freed=tqc".
// So a reload loses nothing, and a link carries a tune.
import ./tangle { Trunk }

const first_seed = 5

pub fn read_seed(text: Str) -> Int {
  number = text.to_int() else return first_seed
  Int(u32.of(number) else first_seed)
}

// Anything that isn't a trunk's letter is skipped.
pub fn read_order(text: Str, trunks: [Trunk]) -> List<Int> {
  text.bytes.filter_map(byte => trunks.find_where(trunk => trunk.letter.bytes == [byte]))
}

pub fn write_order(order: [Int], trunks: [Trunk]) -> Text {
  order.map(id => trunks[id].letter).join("")
}
