// Where the cross at the end of a lost kick is seen. The children are drawn over it.
import test_tabs { BoundingBox, BrowserTab, css }
import ./drawing/plane { Spot, fold_spot }
import ./rules/field { Gluing, Point }
import ./steps { start_with_friend }

with test_tabs

// Expects that no child or ball is at the middle of a cross, and returns where the crosses are.
fn clear_crosses(tab: BrowserTab, gluing: Gluing) -> List<Point> {
  plane = tab.bounding_box(css(".plane"))
  size = plane.width / 33.0
  origin = Spot { x: plane.x + 11.0 * size, y: plane.y + 7.0 * size }
  covers = tab.bounding_boxes(css(".head, .shirt, .shoes, .leather"))
  var points = List<Point>()
  for cross in tab.bounding_boxes(css(".lost .end-mark path")) {
    middle = Spot { x: cross.x + cross.width / 2.0, y: cross.y + cross.height / 2.0 }
    spot = (middle - origin) * (1.0 / size)
    points.push(spot.point())

    // A copy has no boxes of its own, so the cross is brought back to the true field.
    Spot { x, y } = origin + fold_spot(gluing, spot) * size
    core = BoundingBox { x: x - 4.0, y: y - 4.0, width: 8.0, height: 8.0 }
    expect not covers.any(cover => cover.overlaps(core))
  }

  points
}

test "a lane that stops on a copy of Ravi has a cross that he doesn't hide" {
  tab = start_with_friend("Cross-cap")
  expect clear_crosses(tab, :twisted_both).has(Point { x: -2, y: 0 })
}
