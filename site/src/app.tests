import test_tabs { css, open_tab }

with test_tabs

test "a first visit shows the example, with a part, a module and a whole unit as remedies" {
  tab = open_tab("/")
  best = tab.texts(css(".remedy.best"))
  expect best.size == 11
  expect best[1] == "Fuse $19 · 6.3 hours"
  expect best[2] == "Controller $141 · 6.5 hours"
  expect best[10] == "Solar refrigerator $4,919 · 40.1 days"
}

test "every tab fits a phone" {
  tab = open_tab("/")
  tab.resize(390, 800)
  for topic in ["Repairs", "Spares", "Compare", "Ideas", "Sites"] {
    tab.click(topic)
    expect not tab.overflows_horizontally(css("html"))
      and not tab.overflows_horizontally(css(".topic"))
  }
}
