#!/usr/bin/env -S python3 -B
"""Looks at the page in high-contrast themes, which a page test can't turn on."""
import itertools
import json
import statistics
import unittest

from studio.chromium import BrowserTest, Tab
from studio.orders import ALL_LETTERS

THEMES = ["dark", "light"]

# Between them, these show every part of the painting, and every word and button that lies on it.
SCENES = [
    ("/?jam=5&water=2&freed=tqp", 1280, 800),
    ("/?jam=77", 568, 320),
    (f"/?water=3&freed={ALL_LETTERS}", 360, 640),
]

# The box of each line of words and each icon, by name. A disabled button is meant to be faint.
WORDS = """[...document.querySelectorAll("h1, h2, p, button:enabled")].flatMap(element => {
  const texts = [...element.childNodes].filter(node => node.data?.trim()).flatMap(node => {
    const range = new Range()
    range.selectNode(node)
    return [...range.getClientRects()]
  })
  const icons = [...element.querySelectorAll("svg")].map(icon => icon.getBoundingClientRect())
  return [...texts, ...icons].filter(box => box.width > 5)
    .map(box => [element.ariaLabel ?? element.textContent, box.toJSON()])
})"""

# The eddy gets no frames, and whatever else moves is put at its end, or else at its start.
STILL = """document.getAnimations().forEach(motion => {
  if (motion.effect.getTiming().iterations < Infinity) return motion.finish()
  motion.pause()
  motion.currentTime = 0
})"""

# The luminance of each of a picture's pixels, as WCAG defines it.
LUMINANCES = """async picture => {
  const image = await createImageBitmap(new Blob([Uint8Array.fromBase64(picture)]))
  const canvas = new OffscreenCanvas(image.width, image.height).getContext("2d")
  canvas.drawImage(image, 0, 0)
  const { data } = canvas.getImageData(0, 0, image.width, image.height)
  const linear = byte => (byte <= 10 ? byte / 3295 : ((byte / 255 + 0.055) / 1.055) ** 2.4)
  return Array.from({ length: data.length / 4 }, (_, pixel) => [0.2126, 0.7152, 0.0722]
    .reduce((sum, weight, channel) => sum + weight * linear(data[4 * pixel + channel]), 0))
}"""


def contrast(a, b):
    return (max(a, b) + 0.05) / (min(a, b) + 0.05)


class Contrast(BrowserTest):
    def open(self, address, width=1280, height=800):
        self.tab = Tab(self.browser, address)
        self.addCleanup(self.tab.call, "Page.close")
        self.tab.resize(width, height)

    def set_theme(self, theme):
        features = {"forced-colors": "active", "prefers-color-scheme": theme} if theme else {}
        features = [{"name": name, "value": value} for name, value in features.items()]
        self.tab.call("Emulation.setEmulatedMedia", features=features)

        # This waits for the page to be drawn again.
        self.tab.call("Page.captureScreenshot")
        self.tab.evaluate(STILL)

    def hide(self, selector):
        """Hides just these elements, and shows any that were hidden before."""
        rule = f"{selector} {{ visibility: hidden; transition: none }}"
        self.tab.evaluate(f"""document.adoptedStyleSheets = [new CSSStyleSheet()]
            document.adoptedStyleSheets[0].replaceSync({json.dumps(rule)})""")

    def box_of(self, selector):
        return self.tab.evaluate(
            f"document.querySelector({json.dumps(selector)}).getBoundingClientRect().toJSON()"
        )

    def pixels_in(self, box):
        clip = {part: box[part] for part in ["x", "y", "width", "height"]}
        picture = self.tab.call("Page.captureScreenshot", clip={**clip, "scale": 1})["data"]
        return self.tab.evaluate(f"({LUMINANCES})('{picture}')")

    def ink_of(self, selector, part=""):
        """The most that showing an element changes any pixel, as a ratio of contrast."""
        box = self.box_of(selector)
        self.hide(selector + part)
        without = self.pixels_in(box)
        self.hide("nothing")
        return max(map(contrast, without, self.pixels_in(box)))

    def test_the_trunks_the_streaks_and_the_notes_lines_stand_out(self):
        self.open("/?jam=5&water=2&freed=tq")
        for theme in THEMES:
            with self.subTest(theme):
                self.set_theme(theme)
                for letter in "crtq":
                    self.assertGreater(self.ink_of(f"[data-letter={letter}]"), 1.5)
                self.assertGreater(self.ink_of(".streaks"), 1.5)
                heavy, light = (self.ink_of(f"[data-letter={letter}]") for letter in "cr")
                self.assertGreater(heavy, 2 * light)
                for note in [1, 2]:
                    line = self.ink_of(f".score li:nth-child({note}) button", "::after")
                    self.assertGreater(line, 3)

    def test_the_painting_is_the_same_in_every_theme(self):
        for scene in SCENES:
            self.open(*scene)
            self.hide("header, footer, .gauge, .ending > *")
            pictures = {}
            for theme in [None, *THEMES]:
                self.set_theme(theme)
                pictures[theme] = self.tab.call("Page.captureScreenshot")["data"]
            with self.subTest(scene):
                self.assertEqual([it for it in THEMES if pictures[it] != pictures[None]], [])

    def test_every_word_and_icon_stands_out_from_its_ground(self):
        for scene, theme in itertools.product(SCENES, THEMES):
            self.open(*scene)
            self.tab.press("c")
            self.set_theme(theme)
            words = self.tab.evaluate(WORDS)
            self.assertGreater(len(words), 10)
            for name, box in words:
                with self.subTest(name, scene=scene, theme=theme):
                    pixels = self.pixels_in(box)
                    ground = statistics.median(pixels)
                    self.assertGreater(max(contrast(ground, pixel) for pixel in pixels), 4.5)

    def test_the_focus_shows_on_every_button(self):
        for theme in THEMES:
            self.open("/?jam=5&water=2&freed=tqp")
            self.set_theme(theme)
            self.hide("[role=tooltip]")
            self.tab.evaluate("window.buttons = document.querySelectorAll('main button')")
            for at in range(self.tab.evaluate("buttons.length")):
                box = self.tab.evaluate(f"buttons[{at}].getBoundingClientRect().toJSON()")
                around = {"x": box["x"] - 5, "y": box["y"] - 5}
                around |= {"width": box["width"] + 10, "height": box["height"] + 10}
                before = self.pixels_in(around)
                self.tab.evaluate(f"buttons[{at}].focus({{ focusVisible: true }}); {STILL}")
                changes = map(contrast, before, self.pixels_in(around))
                self.tab.evaluate(f"buttons[{at}].blur(); {STILL}")

                # That's a ring of at least one pixel, all the way round.
                with self.subTest(at=at, theme=theme):
                    ring = sum(change > 3 for change in changes)
                    self.assertGreater(ring, 2 * (box["width"] + box["height"]))


if __name__ == "__main__":
    unittest.main()
