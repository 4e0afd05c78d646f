// That Back can still reach a tune, however many jams have come since.
import test_tabs { BrowserTab, open_tab, role }
import ./helpers { Listener, all_letters, free, note }
import ./speaker { Speaker }

with test_tabs, Speaker = Listener {}

// Chromium remembers only fifty addresses, counting the one that's showing.
fn can_go_back_to(tab: BrowserTab, address: Str) -> Bool {
  for _ in 1..50 {
    tab.back()
    if tab.address() == address { return true }
  }

  false
}

test "Back still reaches a tune after fifty new jams" {
  set_time_limit(120s)
  tab = open_tab("/?freed=uy")
  for _ in 0..50 { tab.click(role(:button, "New jam")) }
  expect can_go_back_to(tab, "/?freed=uy")
}

test "however a tune is left, it's at most ten steps Back, and those steps retrace the first jams" {
  set_time_limit(120s)
  (button, jam_count) = each(("New jam", 3), ("Rebuild this jam", 10), ("Find another jam", 12))
  tune = "/?freed={all_letters}"
  tab = open_tab(tune)
  var left = List<Text>()
  for press in 0..jam_count {
    left.push(tab.address())
    tab.click(if press == 0 { button } else { "New jam" })
    expect tab.address() != left[press]
  }

  for address in left[..min(jam_count, 10)].reversed() {
    tab.back()
    expect tab.address() == address
  }
}

test "a tune that's begun after a long search is kept too" {
  set_time_limit(120s)
  tab = open_tab("/")
  tab.set_frame_rate(10)
  for _ in 0..12 { tab.click(role(:button, "New jam")) }
  free(tab, "z")
  tune = tab.address()
  for _ in 0..2 { tab.click(role(:button, "New jam")) }
  for _ in 0..2 { tab.back() }
  expect tab.address() == tune and tune.ends_with("&freed=z")
}

test "a tune that a press has emptied is at most ten steps Back" {
  set_time_limit(120s)
  tab = open_tab("/?freed=t")
  tab.click(note("T, A4"))
  for _ in 0..12 { tab.click(role(:button, "New jam")) }
  for _ in 0..10 { tab.back() }
  expect tab.address() == "/?freed=t"
}
