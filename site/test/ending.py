#!/usr/bin/env -S python3 -B
"""Compares pictures of the ending with and without the streaks, which a page test can't do."""
import itertools
import unittest

from studio.chromium import BrowserTest, Tab
from studio.orders import ALL_LETTERS

SIZES = [(320, 568), (360, 640), (412, 915), (740, 360), (768, 1024), (1280, 800)]

# The eddy gets no frames, and the mist and the ending stand still at their start.
STILL = "document.getAnimations().forEach(motion => { motion.pause(); motion.currentTime = 0 })"

# The box of each line of words, with two pixels to spare.
WORDS = """[...document.querySelectorAll(".ending h2, .ending p")].map(line => {
  const { x, y, width, height } = line.getBoundingClientRect()
  return { x: x - 2, y: y - 2, width: width + 4, height: height + 4, scale: 1 }
})"""


class Ending(BrowserTest):
    def has_streaks(self, tab, boxes):
        """Whether hiding the streaks changes the picture of each box."""
        def pictures(visibility):
            tab.evaluate(f"document.querySelector('.streaks').style.visibility = '{visibility}'")
            return [tab.call("Page.captureScreenshot", clip=box)["data"] for box in boxes]

        return [a != b for a, b in zip(pictures("visible"), pictures("hidden"))]

    def test_no_streak_touches_the_words_at_any_level(self):
        for water, (width, height) in itertools.product([1, 2, 3], SIZES):
            with self.subTest(water=water, width=width, height=height):
                tab = Tab(self.browser, f"/?water={water}&freed={ALL_LETTERS}")
                tab.resize(width, height)

                # This waits for the page to be drawn at its new size.
                tab.call("Page.captureScreenshot")
                tab.evaluate(STILL)
                upstream = {"x": 0, "y": 0, "width": width, "height": height / 4, "scale": 1}
                found = self.has_streaks(tab, [upstream, *tab.evaluate(WORDS)])
                tab.call("Page.close")
                self.assertEqual(found, [True, False, False])


if __name__ == "__main__":
    unittest.main()
