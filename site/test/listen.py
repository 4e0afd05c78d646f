#!/usr/bin/env -S python3 -B
"""Plays the built page in Chromium, and measures the sound that comes out of Web Audio."""
import time
import unittest

from studio.chromium import BrowserTest, Tab
from studio.orders import ALL_BUT_R, ALL_LETTERS
from studio.tape import pitch_of

# In semitones. The echo can pull a short measurement by 0.03.
IN_TUNE = 0.05
AUDIBLE = 0.05
SILENT = 0.0001

# Both keys go down before the browser can answer a request to resume the sound.
UP_AND_DOWN_AT_ONCE = """for (const key of ["ArrowUp", "ArrowDown"]) {
  river.dispatchEvent(new KeyboardEvent("keydown", { key, code: key, bubbles: true }))
}"""

# The sound starts only when `let_it_start` is called, which gives each note's first playback rate.
SLOW_TO_START = """{
  const { resume } = AudioContext.prototype, { start } = AudioBufferSourceNode.prototype
  const allowed = Promise.withResolvers(), rates = []
  AudioContext.prototype.resume = async function () {
    await allowed.promise
    await resume.call(this)
  }
  AudioBufferSourceNode.prototype.start = function (time) {
    rates.push(this.playbackRate.value)
    start.call(this, time)
  }
  window.let_it_start = () => (allowed.resolve(), scheduler.postTask(() => rates))
}"""

FIVE_CHIMES = """new Promise(resolve => {
  setInterval(() => document.querySelectorAll(".chime text").length == 5 && resolve())
  setTimeout(resolve, 20000)
})"""


class Listening(BrowserTest):
    def open_with_sound(self, address):
        tab = Tab(self.browser, address)
        tab.click("Turn the sound on")
        return tab

    def assert_sings(self, tape, note):
        self.assertAlmostEqual(tape.pitch(), pitch_of(note), delta=IN_TUNE, msg=note)

    def test_every_note_of_the_scale_rings_at_the_pitch_that_the_page_names(self):
        heard = set()
        for jam in [5, 6, 7]:
            # The first key also has to turn the sound on.
            tab = Tab(self.browser, f"/?jam={jam}")
            starts = {}
            for letter, note in tab.notes().items():
                if note not in heard:
                    heard.add(note)
                    starts[note] = tab.now()
                    tab.press(letter)
                    tab.wait(3)

            tape = tab.finish()
            for note, start in starts.items():
                self.assertGreater(tape.between(start, start + 0.03).peak(), AUDIBLE, note)
                self.assert_sings(tape.between(start, start + 1), note)

        self.assertEqual(len(heard), 14)

    def test_a_slide_leaves_its_old_note_and_settles_on_its_new_one(self):
        # Each of these freeings retunes just one trunk.
        for address, letter, retuned, old, new in [
            ("/?jam=5", "v", "c", "E5", "C5"),
            ("/?jam=5&freed=u", "h", "b", "C4", "E3"),
            ("/?jam=11", "c", "z", "C4", "G4"),
        ]:
            tab = Tab(self.browser, address)
            tab.key("keyDown", letter)
            for _ in range(100):
                start = tab.now()
                tab.wait(0.04)
                if letter not in tab.notes():
                    break

            tab.wait(1.96)
            tab.press(retuned)
            tab.wait(0.4)
            tape = tab.finish()
            self.assert_sings(tape.between(start, start + 0.1), old)
            low, high = sorted([pitch_of(old), pitch_of(new)])
            halfway = tape.between(start + 0.2, start + 0.3).pitch()
            self.assertTrue(low + 0.5 < halfway < high - 0.5, f"{old} jumped to {new}")
            self.assert_sings(tape.between(start + 0.4, start + 1.4), new)

            # Its key then rings the same note, and more loudly than the slide did.
            self.assert_sings(tape.between(start + 2, start + 2.4), new)
            slid, rung = (tape.between(at, at + 0.03).peak() for at in [start, start + 2])
            self.assertLess(slid, 0.8 * rung)

    def test_raising_the_water_turns_the_sound_on_and_starts_a_slide(self):
        tab = Tab(self.browser, f"/?water=2&freed={ALL_BUT_R}")
        tab.press("ArrowUp")
        tab.wait(0.2)
        self.assert_sings(tab.finish().between(0, 0.1), "A4")

    def test_a_slide_that_waits_for_paused_sound_is_dropped_if_the_water_changes_again(self):
        def up_and_down_from(water):
            tab = self.open_with_sound(f"/?water={water}&freed={ALL_BUT_R}")
            tab.pause_sound()
            tab.evaluate(UP_AND_DOWN_AT_ONCE)
            tab.wait(0.2)
            return tab.finish()

        # At Flood, Up does nothing, so there's only R's slide down from D5.
        there_and_back, only_back = up_and_down_from(2), up_and_down_from(3)
        self.assert_sings(only_back.between(0, 0.1), "D5")
        differences = (abs(a - b) for a, b in zip(there_and_back.left, only_back.left))
        self.assertLess(max(differences), SILENT)

    def test_a_press_on_a_note_turns_the_sound_on_and_rings_its_trunk(self):
        tab = Tab(self.browser, f"/?water=3&freed={ALL_LETTERS}")
        tab.click("Put back trunk R, A2")
        tab.wait(0.2)
        self.assert_sings(tab.finish(), "D5")

    def test_a_trunk_that_is_put_back_rings_even_if_the_sound_is_slow_to_start(self):
        tab = Tab(self.browser, "/?freed=tq")
        tab.evaluate(SLOW_TO_START)
        tab.click("Put back trunk Q, E3")
        tab.evaluate(FIVE_CHIMES)

        # Its four neighbors have slid by now, and only a slide starts off its own pitch.
        self.assertEqual(tab.evaluate("let_it_start()").count(1), 1)
        tab.call("Page.close")

    def test_mute_silences_everything_and_unmute_brings_it_back(self):
        tab = self.open_with_sound(f"/?freed={ALL_BUT_R}")
        tab.wait(1)
        tab.click("Mute")
        tab.wait(1)
        tab.press("r")
        tab.wait(1)
        tab.click("Unmute")
        tab.wait(1)
        tape = tab.finish()
        self.assertGreater(tape.between(0.5, 1).peak(), AUDIBLE)
        self.assertLess(tape.between(1.4, 3).peak(), SILENT)
        self.assertGreater(tape.between(3, 3.5).peak(), AUDIBLE)

    def test_the_eddy_knocks_a_links_tune_in_order_and_on_the_beat(self):
        tab = self.open_with_sound("/?jam=31416&freed=fcsx")
        tab.wait(11)
        tape = tab.finish()
        for circuit in [0, 8]:
            for seconds, note in [(0.25, "C4"), (1, "E4"), (1.75, "E4"), (2.25, "A4")]:
                beat = circuit + seconds
                self.assert_sings(tape.between(beat, beat + 0.25), note)

                # Frames are 0.04 seconds apart, so this is closer than a frame could time it.
                before, after = tape.between(beat - 0.02, beat), tape.between(beat, beat + 0.015)
                self.assertGreater(after.peak(), max(2 * before.peak(), AUDIBLE), beat)

    def test_a_knock_echoes_and_then_dies_away(self):
        tab = self.open_with_sound("/?freed=u")
        tab.wait(6)
        tape = tab.finish()

        # The knock itself is over at 1.65 seconds.
        self.assertGreater(tape.between(1.7, 2).peak(), SILENT)
        self.assertLess(tape.between(4, 6).peak(), SILENT)

    def test_a_trunk_is_louder_in_the_ear_on_its_own_side(self):
        tab = Tab(self.browser, "/")
        for letter in "qu":
            tab.press(letter)
            tab.wait(3)
        tape = tab.finish()
        on_the_left, on_the_right = tape.between(0, 0.1), tape.between(3, 3.1)
        self.assertGreater(max(on_the_left.left), 1.5 * max(on_the_left.right))
        self.assertGreater(max(on_the_right.right), 1.5 * max(on_the_right.left))

    def test_every_trunk_at_once_does_not_clip(self):
        tab = self.open_with_sound("/")
        tab.wait(1)
        for letter in tab.notes():
            tab.press(letter)
        tab.wait(2)
        peak = tab.finish().peak()
        self.assertTrue(0.5 < peak < 1, peak)

    def test_knocks_do_not_pile_up_while_the_browser_has_the_sound_paused(self):
        def after_a_pause_of(circuits):
            tab = self.open_with_sound(f"/?freed={ALL_BUT_R}")
            tab.pause_sound()
            tab.wait(8 * circuits)
            tab.press("r")
            tab.wait(1)
            return tab.finish()

        short, long = after_a_pause_of(1), after_a_pause_of(3)
        self.assertGreater(long.between(0.5, 1).peak(), AUDIBLE)
        self.assertLess(max(abs(a - b) for a, b in zip(short.left, long.left)), SILENT)

    def test_the_key_that_wakes_paused_sound_is_heard(self):
        tab = self.open_with_sound(f"/?freed={ALL_BUT_R}")
        tab.pause_sound()
        tab.wait(8)
        tab.press("r")
        tab.wait(0.2)
        self.assert_sings(tab.finish(), "A2")

    def test_nothing_from_a_pause_is_heard_after_it(self):
        def play_r(tab):
            tab.press("r")
            tab.wait(0.2)
            return tab.finish().left

        def let_the_eddy_turn(tab):
            tab.wait(8)

        def brush_and_walk_away(tab):
            for letter in "qhzw":
                tab.mouse("mouseMoved", tab.place_of(letter))
            time.sleep(2)

        unpaused = play_r(self.open_with_sound("/?freed=uyt"))
        for meanwhile in [let_the_eddy_turn, brush_and_walk_away]:
            with self.subTest(meanwhile.__name__):
                tab = self.open_with_sound("/?freed=uyt")
                tab.pause_sound()
                meanwhile(tab)
                self.assertLess(max(abs(a - b) for a, b in zip(play_r(tab), unpaused)), SILENT)


if __name__ == "__main__":
    unittest.main()
