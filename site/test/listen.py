#!/usr/bin/env -S python3 -B
"""Plays the built page in Chromium, and measures the sound that comes out of Web Audio."""
import os
import unittest

from studio.chromium import Tab, open_browser
from studio.tape import pitch_of

# In semitones. The echo can pull a short measurement by 0.03.
IN_TUNE = 0.05
AUDIBLE = 0.05
SILENT = 0.0001


class Listening(unittest.TestCase):
    @classmethod
    def setUpClass(cls):
        cls.browser = cls.enterClassContext(open_browser(os.environ["SITE"]))

    def open_with_sound(self, address):
        tab = Tab(self.browser, address)
        tab.click("Turn the sound on")
        return tab

    def assert_sings(self, tape, note):
        self.assertAlmostEqual(tape.pitch(), pitch_of(note), delta=IN_TUNE, msg=note)

    def test_every_note_of_the_scale_rings_at_the_pitch_that_the_page_names(self):
        heard = set()
        for jam in [5, 6, 7]:
            # The first key also has to turn the sound on.
            tab = Tab(self.browser, f"/?jam={jam}")
            starts = {}
            for letter, note in tab.notes().items():
                if note not in heard:
                    heard.add(note)
                    starts[note] = tab.now()
                    tab.press(letter)
                    tab.wait(3)

            tape = tab.finish()
            for note, start in starts.items():
                self.assertGreater(tape.between(start, start + 0.03).peak(), AUDIBLE, note)
                self.assert_sings(tape.between(start, start + 1), note)

        self.assertEqual(len(heard), 14)

    def test_a_slide_leaves_its_old_note_and_settles_on_its_new_one(self):
        # Each of these freeings retunes just one trunk.
        for address, letter, old, new in [
            ("/?jam=5", "v", "E5", "C5"),
            ("/?jam=5&freed=u", "h", "C4", "E3"),
            ("/?jam=11", "c", "C4", "G4"),
        ]:
            tab = Tab(self.browser, address)
            tab.key("keyDown", letter)
            for _ in range(100):
                start = tab.now()
                tab.wait(0.04)
                if letter not in tab.notes():
                    break

            tab.wait(1.6)
            tape = tab.finish()
            self.assert_sings(tape.between(start, start + 0.1), old)
            low, high = sorted([pitch_of(old), pitch_of(new)])
            halfway = tape.between(start + 0.2, start + 0.3).pitch()
            self.assertTrue(low + 0.5 < halfway < high - 0.5, f"{old} jumped to {new}")
            self.assert_sings(tape.between(start + 0.4, start + 1.4), new)

    def test_mute_silences_everything_and_unmute_brings_it_back(self):
        tab = self.open_with_sound("/?freed=cvxzbhfsagdteyquw")
        tab.wait(1)
        tab.click("Mute")
        tab.wait(1)
        tab.press("r")
        tab.wait(1)
        tab.click("Unmute")
        tab.wait(1)
        tape = tab.finish()
        self.assertGreater(tape.between(0.5, 1).peak(), AUDIBLE)
        self.assertLess(tape.between(1.4, 3).peak(), SILENT)
        self.assertGreater(tape.between(3, 3.5).peak(), AUDIBLE)


if __name__ == "__main__":
    unittest.main()
