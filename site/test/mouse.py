#!/usr/bin/env -S python3 -B
"""Holds a trunk in Chromium with several mouse buttons at once, which a page test can't do."""
import itertools
import unittest

from studio.chromium import BrowserTest, Tab

BUTTONS = {"left": 1, "right": 2, "middle": 4}


class Mouse(BrowserTest):
    def frees_a_trunk(self, buttons):
        """Presses each button in turn over trunk Z, or lets it go if it's down, and then waits."""
        tab = Tab(self.browser, "/")
        place, down = tab.place_of("z"), 0
        for button in buttons:
            down ^= BUTTONS[button]
            event = "mousePressed" if down & BUTTONS[button] else "mouseReleased"
            tab.mouse(event, place, button=button, buttons=down, clickCount=1)

        tab.wait(3)
        is_freed = "z" not in tab.notes()
        tab.call("Page.close")
        return is_freed

    def test_letting_go_counts_while_the_right_button_is_down(self):
        self.assertFalse(self.frees_a_trunk(["left", "right", "left"]))

    def test_a_hold_lasts_just_while_the_left_button_is_down(self):
        for then in itertools.product(BUTTONS, repeat=2):
            buttons = ["left", *then]
            with self.subTest(buttons):
                self.assertEqual(self.frees_a_trunk(buttons), buttons.count("left") % 2 == 1)


if __name__ == "__main__":
    unittest.main()
