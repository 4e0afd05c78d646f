import random
import test_tabs { BrowserTab, css, open_tab, wait }
import ./helpers {
  DrawnMove, Listener, all_but, copied_query, fresh_jam, heard, knocks_on_next_beats, may_differ,
  notice, score, trunk_named,
}
import ./jam { after_freeing }
import ./speaker { Speaker }

expect read_seed(Link { jam: "812" }) == 812
expect read_seed(Link { jam: each("", "x", "-1", "9223372036854775807") }) == 5

test "a jam's number reads back as it was written" (seed: u32) {
  expect read_seed(Link { jam: "{seed}" }) == seed
}

// The link that the page would write, once it had opened this one.
fn rewritten(link: Link) -> Link {
  seed = read_seed(link)
  trunks = tangle.pile_up(seed)
  write(seed, read(link, trunks).to_jam(trunks), trunks)
}

test "an order reads back as it was written, without what's strange in it" {
  expect rewritten(Link { jam: "3", freed: "zé1pqa" }) == Link { jam: "3", freed: "zqa" }
}

test "no tune that the page writes is called damaged" (seed: u32, shuffle: u32, count: u8) {
  trunks = tangle.pile_up(seed)
  var rng = random.new(shuffle)
  order = rng.sample(List.filled_by(18, id => id), count % 19)
  expect read(write(seed, after_freeing(tangle.timbers(trunks), order), trunks), trunks)
    == Contents {
      water: :low,
      levels: List.filled(order.size, Level.low),
      freed: order,
      damage: none,
    }
}

// What these links played when the page was first published, with a word for each quarter of a
// second. People have sent such links, so if one changes, mend the code and not this list.
const sent_links: List<(Text, Text)> = [
  (
    "/?freed=cvxzbhfsagdteyquwr",
    "E5 E5 - C5 - G4 - - C4 C3 C5 D4 E3 A3 D3 - - A4 - A3 - A3 - - A3 - E3 - C3 - A2 - E5",
  ),
  (
    "/?jam=0&freed=qwertyuasdfghzxcvb",
    "A2 C4 E3 - - A2 E3 - C4 - E3 A3 - A3 - - A2 E3 - - A3 - D3 C3 D3 - E4 - C3 - G3 - A2",
  ),
  (
    "/?jam=99999&freed=bvcxzhgfdsauytrewq",
    "E5 - - E3 - A4 - E3 C4 - G3 A4 - - G3 - - C5 E4 E4 - E3 - A2 - D4 A3 - D3 - A2 A2 E5",
  ),
  (
    "/?jam=4294967295&freed=dxtgcaeybsvqhzrufw",
    "C5 G3 - - G3 - - D5 - G3 - C3 - D3 C4 A3 E4 - A2 D4 - A3 - D3 G3 - C3 - C3 - - E3 C5",
  ),
  (
    "/?jam=31416&freed=fcsx",
    "C4 - - E4 - - E4 - A4 - - - - - - - - - - - - - - - - - - - - - - - C4",
  ),
]

test "a link that has been sent keeps its notes, its rhythm and its tempo"
    with test_tabs, Speaker = Listener {} {
  set_time_limit(120s)
  (link, tune) = each(sent_links)
  tab = open_tab(link)
  tab.set_frame_rate(20)
  tab.click("Turn the sound on")
  wait(100ms)
  expect knocks_on_next_beats(33) == tune
}

test "a link whose jam is damaged opens the first jam whole, and says so"
    with test_tabs, Speaker = Listener {} {
  tab = open_tab(each("/?jam=812.&freed=uy", "/?jam=&freed=uy", "/?jam=4294967296&freed=uy"))
  tab.click("Turn the sound on")
  expect tab.count(css(".trunk")) == 18
  expect tab.name_of(trunk_named("t")) == "Trunk T bears 1,103 kg and sings A4"
  wait(1m)
  expect score(tab) == "" and heard(:knock).is_empty()
  expect notice(tab) == fresh_jam
}

test "a link whose letters are damaged plays the rest of them, and says so" with test_tabs {
  (letters, tune) = each(("uypt", "D3 D3 E3"), ("uyut", "D3 D3 E3"), ("UY", ""), ("%bb", ""))
  tab = open_tab("/?jam=812&freed={letters}")
  expect score(tab) == tune
  expect notice(tab) == may_differ
}

test "a link isn't damaged by a part that's left out, or by an extra one" with test_tabs {
  (link, tune) = each(
    ("/?jam=812&freed=uy&utm_source=mail", "D3 D3"),
    ("/?freed=uy", "E3 D3"),
    ("/?jam=812&freed=", ""),
    ("/?jam=4294967295", ""),
    ("/", ""),
  )
  tab = open_tab(link)
  expect score(tab) == tune
  expect notice(tab) == ""
}

type JamPart = left_out | number(u32) | too_large(u32) | negative(u32) | smudged(u32, Stray) | empty

// None of these letters is a hex digit, which would complete a cut escape.
type LetterPart = q | u | y | z | stray(Stray)

// What has no place in any part of a link, as the page reads it and as an address spells it.
table Stray  | text: Str  | escaped: Str {
  full_stop  | "."        | "."
  bracket    | ")"        | ")"
  space      | " "        | "%20"
  cut_escape | "%"        | "%"
  bad_byte   | "\u{fffd}" | "%FF"
  accent     | "é"        | "%C3%A9"
  wave       | "🌊"       | "%F0%9F%8C%8A"
  capital    | "U"        | "U"
  no_trunk   | "p"        | "p"
}

table written(jam: JamPart) -> Text {
  :left_out               => ""
  :number(number)         => "jam={number}&"
  :too_large(excess)      => "jam={4_294_967_296 + Int(excess)}&"
  :negative(excess)       => "jam={-1 - Int(excess)}&"
  :smudged(number, stray) => "jam={number}{stray.escaped}&"
  :empty                  => "jam=&"
}

test "any link plays exactly what it names, or says how it's damaged, and its copy is undamaged" (
  jam: JamPart,
  parts: List<LetterPart>,
) with test_tabs, Speaker = Listener {} {
  set_time_limit(120s)
  letters = parts.map(part => if part is :stray(stray) { "{stray.escaped}" } else { "{part.name}" })
  tab = open_tab("/?{written(jam)}freed={letters.join("")}")

  var kept = List<Text>()
  for part in parts {
    if part is not :stray(_) and not kept.has(part.name) { kept.push(part.name) }
  }

  var seed = 5, warning = if kept == letters { "" } else { may_differ }
  if jam is :number(number) {
    seed = number
  } else if jam != :left_out {
    kept.clear()
    warning = fresh_jam
  }

  expect_page(tab, seed, kept, warning)
  tab.click("Copy a link")
  tune = if kept.is_empty() { "" } else { "&freed={kept.join("")}" }
  expect tab.copied() == "https://page.test/?jam={seed}{tune}"
}

fn expect_page(tab: BrowserTab, seed: Int, freed: [Text], warning: Str) {
  trunks = tangle.pile_up(seed)
  order = freed.filter_map(letter => trunks.find_where(trunk => trunk.letter == letter))
  named = after_freeing(tangle.timbers(trunks), order)
  expect notice(tab) == warning
  expect score(tab) == named.eddy.floaters.map(floater => floater.note.label).join(" ")
  for id in named.wedged() {
    expect tab.name_of(trunk_named(trunks[id].letter))
      .contains(" {named.load(id).with_commas()} kg")
  }
}

test "a link's water loads the wedged trunks, and leaves an old tune as it was" with test_tabs {
  tab = open_tab("/?jam=5&water=2&freed={all_but("wur")}")
  expect notice(tab) == ""
  expect score(tab) == "E5 E5 C5 G4 C4 C3 C5 D4 E3 A3 D3 A4 A3 A3 A3"
  expect tab.name_of(trunk_named("r")) == "Trunk R bears 468 kg and sings A3"
  expect tab.name_of(trunk_named("w")) == "Trunk W bears 526 kg and sings C4"
  expect tab.name_of(trunk_named("u")) == "Trunk U bears 587 kg and sings D4"
}

test "a water that isn't exactly one of the four digits is damage, and counts as Low" {
  water = each("", "4", "-1", "01", "+1", "1 ", "1.0", "33", "flood", "١")
  contents = read(Link { jam: "5", water, levels: "3", freed: "t" }, tangle.pile_up(5))
  expect contents.damage == :water and contents.water == :low and contents.levels == [:flood]
}

// A 4 is one more than any level.
type Digit = Int where 0 <= it <= 4
type Mark = q | u | y | z | digit(Digit) | stray(Stray)

table spelled(mark: Mark) -> Text {
  :q            => "q"
  :u            => "u"
  :y            => "y"
  :z            => "z"
  :digit(digit) => "{digit}"
  :stray(stray) => "{stray.text}"
}

test "any letters and digits are paired by position, and written back without damage" (
  letters: List<Mark>,
  digits: List<Mark>,
) {
  var kept = "", kept_digits = ""
  for at, letter in letters {
    if letter is :digit(_) | :stray(_) or kept.contains(spelled(letter)) { continue }
    kept.add(spelled(letter))
    kept_digits.add(
      if digits.get(at) is some(:digit(digit)) and digit < 4 { "{digit}" } else { "0" }
    )
  }

  is_sound = kept.size == letters.size == digits.size and digits.all(mark => mark is :digit(0..=3))
  levels = if kept_digits == "0".repeat(kept.size) { "" } else { "&levels={kept_digits}" }
  freed = if kept.is_empty() { "" } else { "&freed={kept}" }

  link = Link {
    jam: "5",
    water: "2",
    levels: digits.map(spelled).join(""),
    freed: letters.map(spelled).join(""),
  }

  expect (read(link, tangle.pile_up(5)).damage is none) == is_sound
  expect "{rewritten(link).query()}" == "?jam=5&water=2{levels}{freed}"
}

// Each has a link, its score, its notice and its copy.
const links_with_water: List<(Text, Text, Text, Text)> = [
  ("?jam=5&water=1&levels=30&freed=tq", "C5 E3", "", "?jam=5&water=1&levels=30&freed=tq"),
  ("?freed=tq&levels=30&water=1&water=x", "C5 E3", "", "?jam=5&water=1&levels=30&freed=tq"),
  ("?jam=5&water=0&levels=00&freed=tq", "A4 E3", "", "?jam=5&freed=tq"),
  ("?jam=5&levels=&freed=", "", "", "?jam=5"),
  ("?jam=5&levels=302&freed=tpq", "C5 G3", may_differ, "?jam=5&levels=32&freed=tq"),
  ("?jam=5&levels=302&freed=ttq", "C5 G3", may_differ, "?jam=5&levels=32&freed=tq"),
  ("?jam=5&levels=302&freed=t%C3%A9q", "C5 G3", may_differ, "?jam=5&levels=32&freed=tq"),
  ("?jam=5&levels=302&freed=t%FFq", "C5 G3", may_differ, "?jam=5&levels=32&freed=tq"),
  ("?jam=5&levels=%C3%A92&freed=tq", "A4 G3", may_differ, "?jam=5&levels=02&freed=tq"),
  ("?jam=5&levels=&freed=tq", "A4 E3", may_differ, "?jam=5&freed=tq"),
  ("?jam=5&water=2&levels=0", "", may_differ, "?jam=5&water=2"),
  ("?jam=x&water=3", "", fresh_jam, "?jam=5"),
  ("?jam=x&water=4&levels=3&freed=t", "", fresh_jam, "?jam=5"),
]

// Freed first, Y sings A3, and T after it D4.
const links_with_loads: List<(Text, Text, Text, Text)> = [
  ("?jam=5&loads=y204&freed=y", "D3", "", "?jam=5&loads=y204&freed=y"),
  ("?jam=5&loads=y204t1103&freed=yt", "D3 A4", "", "?jam=5&loads=y204t1103&freed=yt"),
  ("?jam=5&loads=t1103&freed=yt", "A3 A4", "", "?jam=5&loads=t1103&freed=yt"),
  ("?jam=5&loads=y457&freed=y", "A3", "", "?jam=5&freed=y"),
  ("?jam=5&loads=&freed=y", "A3", "", "?jam=5&freed=y"),
  ("?jam=5&loads=y204t1103&freed=y", "D3", may_differ, "?jam=5&loads=y204&freed=y"),
  ("?jam=5&loads=t1103y204&freed=yt", "D3 A4", may_differ, "?jam=5&loads=y204t1103&freed=yt"),
  ("?jam=5&loads=y204y999&freed=y", "D3", may_differ, "?jam=5&loads=y204&freed=y"),
  ("?jam=5&loads=y0204%C3%A9&freed=y", "D3", may_differ, "?jam=5&loads=y204&freed=y"),
  ("?jam=5&loads=y-204t&freed=yt", "A3 D4", may_differ, "?jam=5&freed=yt"),
  ("?jam=5&loads=y99999999999999999999&freed=y", "A3", may_differ, "?jam=5&freed=y"),
  ("?jam=5&loads=y204", "", may_differ, "?jam=5"),
  ("?jam=x&loads=y204&freed=y", "", fresh_jam, "?jam=5"),
]

test "a link's water, levels and loads give its notes, and are copied without damage"
    with test_tabs, Speaker = Listener {} {
  set_time_limit(120s)
  (link, tune, warning, clean) = each(links_with_water + links_with_loads)
  tab = open_tab("/{link}")
  expect score(tab) == tune
  expect notice(tab) == warning
  expect copied_query(tab) == clean
}

test "a link with four damaged parts has one notice, and is copied without any of the damage"
    with test_tabs, Speaker = Listener {} {
  tab = open_tab("/?jam=5&water=9&levels=3x&loads=y204q5&freed=yyt")
  expect tab.texts(css(".notice p")) == [may_differ]
  expect tab.texts(css(".gauge [aria-pressed=true]")) == ["Low"] and score(tab) == "D3 D4"
  expect copied_query(tab) == "?jam=5&levels=30&loads=y204&freed=yt"
}

test "zeros before a jam's number aren't damage, and aren't copied"
    with test_tabs, Speaker = Listener {} {
  tab = open_tab("/?jam=005&freed=t")
  expect score(tab) == "A4" and notice(tab) == ""
  expect copied_query(tab) == "?jam=5&freed=t"
}

test "a load far beyond any jam's is only the top note" with test_tabs {
  tab = open_tab("/?jam=5&loads=y{each(9_007_199_254_740_993, Int.max_value())}&freed=y")
  expect score(tab) == "E5" and tab.attribute(css(".floater"), "opacity") == "1"
}

fn part_of(query: Str, name: Str) -> Text? {
  part = try query[1..].split('&').list().first_where(part => part.starts_with("{name}="))
  part.cut('=').1
}

test "however a jam is played, its link opens the same water, loads and tune" (
  seed: u32,
  moves: List<DrawnMove>,
) {
  trunks = tangle.pile_up(seed)
  var played = after_freeing(tangle.timbers(trunks), [])
  for move in moves {
    match move {
      :set_water(level) => played.set_water(level)
      :free(id) => _ = played.free(id % 18)
      :put_back(pick) => if not played.levels.is_empty() {
        expect played.put_back(played.eddy.trunks()[Int(pick) % played.levels.size])
      }
    }
  }

  sent = write(seed, played, trunks)
  if not moves.any(move => move is :put_back(_)) { expect sent.loads == "" }

  received = Link.from_query(name => part_of("{sent.query()}", name))
  contents = read(received, trunks)
  expect read_seed(received) == seed and contents.damage is none
  expect contents.to_jam(trunks) == played
}
