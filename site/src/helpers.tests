// What the tests share.
import test_tabs { BrowserTab, css, open_blank_tab, role, wait }
import ./geometry { Point }
import ./level { Level }
import ./speaker { Sound, Speaker }
import ./stage { Stage }
import ./tangle
import ./timbre { Voice }

// An order that clears any jam. The tests' notes and loads are what it gives on jam 5.
pub const all_letters = "cvxzbhfsagdtyeqwur"

// That order, without the trunks that are to stay wedged.
pub fn all_but(wedged: Str) -> Text {
  all_letters.chars.list()
    .map(letter => "{letter}")
    .filter(letter => not wedged.contains(letter))
    .join("")
}

// A generated move. Each test picks a trunk from the number in its own way.
pub type DrawnMove = set_water(Level) | free(u8) | put_back(u8)

pub type Device = desktop | touch_screen

pub fn open_on(device: Device, link: Str) -> BrowserTab {
  tab = open_blank_tab()
  if device == :touch_screen { tab.add_touch_screen() }
  tab.visit(link)
  tab
}

pub data Listener {}

pub Listener is Speaker {
  fn wake(self) {}
  fn set_muted(self, _is_muted: Bool) {}
  fn play(self, _sound: Sound) {}
  fn drop_late_slides(self) {}
}

// The notes that have been played in a voice. A slide reads as "C4>E4".
pub fn heard(voice: Voice) -> List<Text> {
  sounds = Speaker.play.calls.map(call => call.args.sound).filter(sound => sound.voice == voice)
  sounds.map(sound => if sound.from is some(from) {
    "{from.label}>{sound.note.label}"
  } else {
    "{sound.note.label}"
  })
}

pub fn slides_heard() -> List<Text> { heard(:ring).filter(sound => sound.has('>')) }

// Waits out some beats, and gives a word for each: the notes that were knocked, or "-" for none.
pub fn knocks_on_next_beats(count: Int) -> Text {
  var words = List<Text>()
  for _ in 0..count {
    already = heard(:knock).size
    wait(250ms)
    knocks = heard(:knock)[already..].join("+")
    words.push(if knocks.is_empty() { "-" } else { knocks })
  }

  words.join(" ")
}

pub fn river_picture() -> Text { css(".river > svg") }

// Where a letter is written on the first jam.
pub fn letter_place(letter: Str, layout: Stage = stage.wide) -> Point {
  trunk = tangle.pile_up(5).first_where(trunk => trunk.letter == letter) else panic("no such trunk")
  layout.line_of(trunk).at(trunk.grip)
}

pub fn point_at(tab: BrowserTab, place: Point) { tab.point_at(river_picture(), place.x, place.y) }

pub fn trunk_named(letter: Str) -> Text { css(".trunk[data-letter={letter}]") }

// These trunks are ringing, and no others.
pub fn expect_ringing(tab: BrowserTab, letters: Str) {
  expect tab.count(css(".ringing")) == letters.size
  for letter in letters.chars {
    expect tab.count(css(".trunk[data-letter={letter}] .ringing")) == 1
  }
}

// Holds a key for long enough to free any trunk.
pub fn free(tab: BrowserTab, letter: Str) {
  tab.key_down(letter)
  wait(3500ms)
  tab.key_up(letter)
}

pub const fresh_jam = "This link is damaged, so here is a fresh jam."
pub const may_differ = "Part of this link is damaged, so the tune may differ."

// What the page says about its link, which is "" if it says nothing.
pub fn notice(tab: BrowserTab) -> Text { tab.texts(css(".notice p")).join("") }

pub fn score(tab: BrowserTab) -> Text { tab.texts(css(".score li")).join(" ") }

// The button of a note in the score, by its trunk and its pitch, as in "Q, E3".
pub fn note(name: Str) -> Text { role(:button, "Put back trunk {name}") }

// Presses "Copy a link", and gives the link from its "?" on.
pub fn copied_query(tab: BrowserTab) -> Text {
  tab.click(role(:button, "Copy a link"))
  (tab.copied() else "").replace("https://page.test/", "")
}
