// The field and its eight copies, against flips that were worked out by hand.
import test_tabs { css, open_tab }
import ./steps { caption, hover_square, start_with_friend }

with test_tabs

// Each sign is one of the nine fields. An x has its left and right swapped, a y is upside down, and
// a b is both.
const flips = [
  ("Doughnut", ["...", "...", "..."]),
  ("Klein bottle", ["y.y", "y.y", "y.y"]),
  ("Sideways Klein", ["xxx", "...", "xxx"]),
  ("Cross-cap", ["bxb", "y.y", "bxb"]),
]

data FieldCopy { left: Int, top: Int, is_swapped: Bool, is_upside_down: Bool }

fn copies_in(rows: [Str]) -> List<FieldCopy> {
  var found = List<FieldCopy>()
  for row, signs in rows {
    for column, sign in signs.bytes {
      if row == 1 and column == 1 { continue }
      found.push(FieldCopy {
        left: 11 * (column - 1),
        top: 7 * (row - 1),
        is_swapped: sign is 'x' | 'b',
        is_upside_down: sign is 'y' | 'b',
      })
    }
  }

  found
}

test "six children are drawn once, and the copies are flipped as the chosen gluing says" {
  (title, right, below) = each(
    ("Doughnut", "translate(11 0) scale(1 1)", "translate(0 7) scale(1 1)"),
    ("Klein bottle", "translate(11 7) scale(1 -1)", "translate(0 7) scale(1 1)"),
    ("Sideways Klein", "translate(11 0) scale(1 1)", "translate(11 7) scale(-1 1)"),
    ("Cross-cap", "translate(11 7) scale(1 -1)", "translate(11 7) scale(-1 1)"),
  )
  tab = open_tab("/")
  tab.click(title)
  expect tab.count(css(".child")) == 6 and tab.count(css("use[href='#children']")) == 8
  for transform in [right, below] {
    expect tab.count(css("use[href='#children'][transform='{transform}']")) == 1
  }
}

test "the grass, the marks and the children are drawn once, and flipped in all eight copies" {
  (title, rows) = each(flips)
  tab = start_with_friend(title)
  expect tab.count(css(".child")) == 6 and tab.count(css("#children .child")) == 6
  for layer in ["ground", "marks", "children"] {
    expect tab.count(css("g#{layer}")) == 1 and tab.count(css("use[href='#{layer}']")) == 8
    for drawn in copies_in(rows) {
      (x, scale_x) = if drawn.is_swapped { (drawn.left + 11, -1) } else { (drawn.left, 1) }
      (y, scale_y) = if drawn.is_upside_down { (drawn.top + 7, -1) } else { (drawn.top, 1) }
      transform = "translate({x} {y}) scale({scale_x} {scale_y})"
      expect tab.count(css("use[href='#{layer}'][transform='{transform}']")) == 1
    }
  }
}

test "pointing at Jo in any of the eight copies finds her" {
  set_time_limit(120s)
  (title, rows) = each(flips)
  tab = start_with_friend(title)
  tab.click("See all copies")
  for drawn in copies_in(rows) {
    hover_square(tab, drawn.left + 5, drawn.top + 3)
    expect caption(tab) == "Pick a child first."

    // Her true square is (9, 1).
    (x, y) = (if drawn.is_swapped { 1 } else { 9 }, if drawn.is_upside_down { 5 } else { 1 })
    hover_square(tab, drawn.left + x, drawn.top + y)
    expect caption(tab) == "Jo can run up to 4 steps."
  }
}

test "the arrows on two glued edges point opposite ways just if the seam is twisted" {
  (title, right, bottom) = each(
    ("Doughnut", 90, 0),
    ("Klein bottle", 270, 0),
    ("Sideways Klein", 90, 180),
    ("Cross-cap", 270, 180),
  )
  tab = start_with_friend(title)
  for (place, angle) in [("0 2", 90), ("11 2", right), ("2 0", 0), ("2 7", bottom)] {
    expect tab.count(css(".plane .seam [transform='translate({place}) rotate({angle})']")) == 1
  }
}
