// Helpers for the tests that open the page.
import test_tabs { BrowserTab, css, role, wait }
import ./geometry { Point }
import ./speaker { Sound, Speaker }
import ./stage { Stage }
import ./tangle
import ./timbre { Voice }

pub data Listener {}

pub Listener is Speaker {
  fn wake(self) {}
  fn set_muted(self, _is_muted: Bool) {}
  fn play(self, _sound: Sound) {}
  fn drop_late_slides(self) {}
}

// The notes that have been played in a voice. A slide reads as "C4>E4".
pub fn heard(voice: Voice) -> List<Text> {
  sounds = Speaker.play.calls.map(call => call.args.sound).filter(sound => sound.voice == voice)
  sounds.map(sound => if sound.from is some(from) {
    "{from.label}>{sound.note.label}"
  } else {
    "{sound.note.label}"
  })
}

pub fn water() -> Text { css(".river > svg") }

// Where a letter is written on the first jam.
pub fn letter_place(letter: Str, layout: Stage = stage.wide) -> Point {
  trunk = tangle.pile_up(5).first_where(trunk => trunk.letter == letter) else panic("no such trunk")
  layout.line_of(trunk).at(trunk.grip)
}

pub fn point_at(tab: BrowserTab, place: Point) { tab.point_at(water(), place.x, place.y) }

pub fn trunk_named(letter: Str) -> Text { css(".trunk[data-letter={letter}]") }

// Holds a key for long enough to free any trunk.
pub fn free(tab: BrowserTab, letter: Str) {
  tab.key_down(letter)
  wait(3500ms)
  tab.key_up(letter)
}

pub const fresh_jam = "This link is damaged, so here is a fresh jam."
pub const may_differ = "Part of this link is damaged, so the tune may differ."

// What the page says about its link, which is "" if it says nothing.
pub fn notice(tab: BrowserTab) -> Text { tab.texts(css(".notice p")).join("") }

pub fn score(tab: BrowserTab) -> Text { tab.texts(css(".score li")).join(" ") }

// Presses "Copy a link", and gives the link from its "?" on.
pub fn copied_query(tab: BrowserTab) -> Text {
  tab.click(role(:button, "Copy a link"))
  (tab.copied() else "").replace("https://page.test/", "")
}
