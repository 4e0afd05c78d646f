// The page's address names a jam, the water's level, and the trunks that have been freed with the
// level of each, as in "?jam=5&water=1&levels=30&freed=tq". So a reload loses nothing, and a link
// carries a tune. Once a trunk has been put back, that may also take the last loads of others, as
// in "?jam=5&loads=y204&freed=y".
import ./jam { Jam }
import ./level { Level }
import ./tangle { Trunk }

const first_seed = 5

// A link's parts as they're written, each under the name that it has in the address. One that's
// left out is none, except in `loads` and `freed`, where that means the same as an empty one.
pub data Link {
  jam: Text? = none,
  water: Text? = none,
  levels: Text? = none,
  loads: Text = "",
  freed: Text = "",
}

// What those parts are read as. `levels` has the one at which each trunk of `freed` came loose, and
// `loads` has the last load of each that the link gives one for.
pub data Contents {
  water: Level = :low,
  levels: List<Level> = [],
  loads: Map<Int, Int> = Map(),
  freed: List<Int> = [],
  damage: Damage? = none,
}

// The part of a link that couldn't be read. If there are several, it's the first of these.
pub type Damage = jam | freed | levels | water | loads

// `part` gives the text that an address has under a name.
pub fn Link.from_query(part: fn(Str) -> Text?) -> Link {
  Link {
    jam: part("jam"),
    water: part("water"),
    levels: part("levels"),
    loads: part("loads") else "",
    freed: part("freed") else "",
  }
}

pub fn Link.query(self) -> Href {
  var parts = List<Text>()
  if @jam is some(text) { parts.push("jam={text}") }
  if @water is some(text) { parts.push("water={text}") }
  if @levels is some(text) { parts.push("levels={text}") }
  if not @loads.is_empty() { parts.push("loads={@loads}") }
  if not @freed.is_empty() { parts.push("freed={@freed}") }
  safe_href("?{parts.join("&")}") else panic("a query of letters and digits is safe")
}

// The link to a jam from which nothing has been freed.
pub fn write_whole(seed: Int, water: Level) -> Link {
  Link { jam: "{seed}", water: write_levels([water]) }
}

// The link to a jam as it stands. `trunks` are those that `seed` piles up.
pub fn write(seed: Int, log_jam: Jam, trunks: [Trunk]) -> Link {
  Link {
    ..write_whole(seed, log_jam.water),
    levels: write_levels(log_jam.levels),
    loads: write_loads(log_jam.kept_loads(), trunks),
    freed: log_jam.eddy.trunks().map(id => trunks[id].letter).join(""),
  }
}

pub fn read_seed(link: Link) -> Int {
  claim result
    == if link.jam is some(text) and names_a_jam(text) { parsed_int(text) } else { some(5) }

  given_seed(link.jam) else first_seed
}

// `trunks` are those of the jam that `read_seed` chose.
pub fn read(link: Link, trunks: [Trunk]) -> Contents {
  claim (result.damage == :jam) == (link.jam is some(text) and not names_a_jam(text))

  // Letters are never played on a jam that they weren't meant for.
  claim if result.damage == :jam { result.freed.is_empty() and result.water == :low }

  // A link that isn't called damaged frees just what its letters spell.
  claim if result.damage is none { spells(link.freed, result.freed, trunks) }
  claim every at, id in result.freed { 0 <= id < trunks.size and not result.freed[..at].has(id) }

  // Its water and levels are just what their digits say, or Low if they're left out.
  claim result.levels.size == result.freed.size
  claim if result.damage is none {
    if link.water is some(text) { text.bytes == [result.water.digit] } else { result.water == :low }
  }

  claim if result.damage is none {
    if link.levels is some(text) {
      text.size == result.levels.size
        and every at, level in result.levels { text[at] == level.digit }
    } else {
      every level in result.levels { level == :low }
    }
  }

  // A link from before any trunk could be put back is read as it always was.
  claim if link.loads.is_empty() { result.loads.size == 0 and result.damage != :loads }

  // There are no false alarms.
  claim if result.damage == :freed { not are_distinct_letters(link.freed, trunks) }
  claim if result.damage == :levels {
    link.levels is some(text) and not are_digits(text, link.freed.size)
  }

  claim if result.damage == :water {
    link.water is some(text) and not are_digits(text, 1) and result.water == :low
  }

  if given_seed(link.jam) is none { return Contents { damage: :jam } }

  marks = (link.levels else "").bytes.filter(starts_a_character)
  var freed = List<Int>(), levels = List<Level>(), skipped = 0
  for done, byte in link.freed.bytes {
    invariant levels.size == freed.size and 0 <= skipped <= done - freed.size
    invariant if freed.size == done { spells(link.freed.bytes[..done], freed, trunks) }
    invariant if are_distinct_letters(link.freed, trunks) { freed.size == done }
    invariant if skipped == 0 {
      every at, level in levels { level == (level_at(marks, at) else :low) }
    }

    if trunks.find_where(trunk => trunk.letter.bytes == [byte]) is some(id) and not freed.has(id) {
      levels.push(level_at(marks, freed.size + skipped) else :low)
      freed.push(id)
    } else if starts_a_character(byte) {
      skipped += 1
    }
  }

  loads = read_loads(link.loads, freed, trunks)
  damage: Damage? = if freed.size < link.freed.size {
    :freed
  } else if link.levels is some(text)
      and (text.size != link.freed.size or text.bytes.any(byte => level_of(byte) is none)) {
    :levels
  } else if given_water(link.water) is none {
    :water
  } else if write_loads(loads, trunks) != link.loads {
    :loads
  } else {
    none
  }

  Contents { water: given_water(link.water) else :low, levels, loads, freed, damage }
}

// The jam that a link opens. `trunks` are those that it was read with.
pub fn Contents.to_jam(self, trunks: [Trunk]) -> Jam {
  jam.after_freeing(tangle.timbers(trunks), @freed, levels: @levels, water: @water, loads: @loads)
}

// A part that would say nothing but Low is left out.
fn write_levels(levels: [Level]) -> Text? {
  if levels.all(level => level == :low) { return none }
  levels.map(level => "{Char(level.digit)}").join("")
}

fn write_loads(loads: Map<Int, Int>, trunks: [Trunk]) -> Text {
  var text = ""
  for id, load in loads { text.add("{trunks[id].letter}{load}") }
  text
}

fn read_loads(text: Str, freed: [Int], trunks: [Trunk]) -> Map<Int, Int> {
  var loads = Map<Int, Int>()
  for id in freed {
    if number_after(trunks[id].letter, text) is some(load) { loads[id] = load }
  }

  loads
}

fn number_after(letter: Str, text: Str) -> Int? {
  rest = try text.cut_text(letter).1
  rest.first_bytes(rest.bytes.find_where(byte => not byte.is_digit()) else rest.size).to_int()
}

fn given_seed(part: Str?) -> Int? {
  text = part else return first_seed
  Int(try u32.of(try text.to_int()))
}

fn given_water(part: Str?) -> Level? {
  text = part else return :low
  [digit] = text.bytes else return none
  level_of(digit)
}

fn level_of(digit: u8) -> Level? { Level.all.first_where(level => level.digit == digit) }

fn level_at(digits: [u8], position: Int) -> Level? { level_of(try digits.get(position)) }

// A stray "é" has two bytes, but takes only one position.
fn starts_a_character(byte: u8) -> Bool { byte is not 0x80..=0xbf }

spec fn names_a_jam(text: [u8]) -> Bool {
  parsed_int(text) is some(number) and 0 <= number <= 4_294_967_295
}

spec fn spells(letters: [u8], order: [Int], trunks: [Trunk]) -> Bool {
  order.size == letters.size and every at, id in order { trunks[id].letter.bytes == [letters[at]] }
}

spec fn are_distinct_letters(letters: [u8], trunks: [Trunk]) -> Bool {
  every at, byte in letters {
    not letters[..at].has(byte) and any trunk in trunks { trunk.letter.bytes == [byte] }
  }
}

spec fn are_digits(text: [u8], count: Int) -> Bool {
  text.size == count and every byte in text { byte is '0'..='3' }
}
