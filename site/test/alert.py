#!/usr/bin/env -S python3 -B
"""Watches for the change that a screen reader announces, which a page test can't see."""
import os
import unittest

from studio.chromium import Tab, open_browser

WATCHER = """
window.announced = new Promise(resolve => addEventListener("load", () => {
  new MutationObserver(changes => {
    const alert = changes.map(change => change.target.closest("[role=alert]")).find(Boolean)
    if (alert) resolve(alert.textContent)
  }).observe(document.body, { childList: true, subtree: true })
  setTimeout(resolve, 20000)
}))
"""


class Alert(unittest.TestCase):
    def test_the_notice_is_put_in_an_alert_after_the_page_has_loaded(self):
        with open_browser(os.environ["SITE"]) as browser:
            announced = Tab(browser, "/?jam=x", WATCHER).evaluate("announced")
        self.assertEqual(announced, "This link is damaged, so here is a fresh jam.")


if __name__ == "__main__":
    unittest.main()
