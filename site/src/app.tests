import test_tabs { css, open_tab }

with test_tabs

test "six children are drawn once, and the copies are flipped as the chosen gluing says" {
  (title, right, below) = each(
    ("Doughnut", "translate(11 0) scale(1 1)", "translate(0 7) scale(1 1)"),
    ("Klein bottle", "translate(11 7) scale(1 -1)", "translate(0 7) scale(1 1)"),
    ("Sideways Klein", "translate(11 0) scale(1 1)", "translate(11 7) scale(-1 1)"),
    ("Cross-cap", "translate(11 7) scale(1 -1)", "translate(11 7) scale(-1 1)"),
  )
  tab = open_tab("/")
  tab.click(title)
  expect tab.count(css(".child")) == 6 and tab.count(css("use[href='#children']")) == 8
  for transform in [right, below] {
    expect tab.count(css("use[href='#children'][transform='{transform}']")) == 1
  }
}
