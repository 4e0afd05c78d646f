import test_tabs { css, open_tab }

test "Low has no ink on the water, and each level above has more streaks and higher waves"
    with test_tabs {
  set_time_limit(120s)
  tab = open_tab("/")
  expect tab.count(css(".streaks, .wave, [clip-path]")) == 0

  var streak_count = 0, waterline = F64.infinity()
  for level in 1..=3 {
    tab.visit("/?water={level}")
    strokes = (tab.attribute(css(".streaks"), "d") else "").bytes.count(byte => byte == 'M')
    crest = tab.bounding_boxes(css(".wave"))[0].y
    expect strokes > streak_count and crest < waterline - 10.0
    (streak_count, waterline) = (strokes, crest)
  }

  tab.click("Low")
  expect tab.count(css(".streaks, .wave, [clip-path]")) == 0
}
