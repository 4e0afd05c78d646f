#!/usr/bin/env -S python3 -B
"""Opens damaged links in Chromium, since a page test can't watch an alert or refuse a copy."""
import unittest

from studio.chromium import BrowserTest, Tab

WATCHER = """
window.announced = new Promise(resolve => addEventListener("load", () => {
  new MutationObserver(changes => {
    const alert = changes.map(change => change.target.closest("[role=alert]")).find(Boolean)
    if (alert) resolve(alert.textContent)
  }).observe(document.body, { childList: true, subtree: true })
  setTimeout(resolve, 20000)
}))
"""

LOCKED_CLIPBOARD = """
navigator.clipboard.writeText = () => Promise.reject(new DOMException("", "NotAllowedError"))
document.execCommand = () => false
"""

NEXT_TOAST = """new Promise(resolve => {
  setInterval(() => document.querySelectorAll(".toast").forEach(toast => resolve(toast.innerText)))
  setTimeout(resolve, 20000, "")
})"""


class Links(BrowserTest):
    def test_the_notice_is_put_in_an_alert_after_the_page_has_loaded(self):
        announced = Tab(self.browser, "/?jam=x", WATCHER).evaluate("announced")
        self.assertEqual(announced, "This link is damaged, so here is a fresh jam.")

    def test_if_copying_is_refused_the_address_bar_is_offered_only_when_undamaged(self):
        for letters, advice in [
            ("uyt", "The address bar has the same link."),
            ("uypt", f"The link is {self.browser.site}/?jam=812&freed=uyt"),
        ]:
            with self.subTest(letters):
                tab = Tab(self.browser, f"/?jam=812&freed={letters}", LOCKED_CLIPBOARD)
                tab.click("Copy a link")
                self.assertIn(f"This browser wouldn't copy it. {advice}", tab.evaluate(NEXT_TOAST))

    def test_the_longest_link_fits_its_toast_on_a_phone(self):
        letters = "qwertyuasdfghzxcvb"
        loads = "".join(f"{letter}1000" for letter in letters)
        link = f"/?jam=4294967295&water=3&levels={'3' * 19}&loads={loads}&freed={letters}p"
        tab = Tab(self.browser, link, LOCKED_CLIPBOARD)
        tab.click("Copy a link")
        tab.evaluate(NEXT_TOAST)
        tab.resize(360, 640)
        edge = tab.evaluate("document.querySelector('.toast button').getBoundingClientRect().right")
        self.assertLessEqual(edge, 360)


if __name__ == "__main__":
    unittest.main()
