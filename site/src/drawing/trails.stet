// The line that a pass leaves, either straight out over the copies or folded onto the true field.
import ../rules/field { Gluing, Point, Tile, height, width }
import ../rules/pass { Pass }
import ../rules/position { Position }
import ./copies { drawn_tiles }
import ./plane { Spot, fold_from, fold_spot, middle_of }

// Where the ball is on the plane after rolling some way, which needn't be a whole number of steps.
pub fn spot_along(pass: Pass, steps: F64) -> Spot {
  middle_of(pass.point_at(0)).toward(middle_of(pass.point_at(1)), steps)
}

pub fn line(from: Spot, to: Spot) -> Text { "M{from.coordinates()}L{to.coordinates()}" }

fn straight_path(pass: Pass, steps: F64) -> Text {
  line(spot_along(pass, 0.0), spot_along(pass, steps))
}

// A seam lies halfway between two squares, and the path breaks at each one.
pub fn folded_path(pass: Pass, steps: F64) -> Text {
  var path = "", start = 0.0
  for step in 0..=pass.length {
    tile = pass.point_at(step).tile()
    if step < pass.length and pass.point_at(step + 1).tile() == tile { continue }
    end = min(F64(step) + 0.5, steps)
    from = fold_from(pass.position.gluing, tile, spot_along(pass, start))
    path.add(line(from, fold_from(pass.position.gluing, tile, spot_along(pass, end))))
    if end >= steps { break }
    start = end
  }

  path
}

// Without arrowheads, a path that leaves by one seam and returns by another can look like a bounce.
fn arrowheads(pass: Pass, steps: F64) -> Text {
  (dx, dy) = (F64(pass.direction.dx), F64(pass.direction.dy))
  ahead = Spot { x: dx, y: dy } * (0.14 / dx.hypot(dy))
  aside = Spot { x: -ahead.y, y: ahead.x }
  var path = ""
  for step in 1..pass.length {
    if F64(step) > steps { break }
    tip = middle_of(pass.point_at(step))
    corners = [tip - ahead + aside, tip, tip - ahead - aside]
    path.add(
      "M" + corners.map(spot => fold_spot(pass.position.gluing, spot).coordinates()).join("L")
    )
  }

  path
}

fn tone(pass: Pass) -> Literal {
  match pass.ending {
    :scored => "shot"
    :received(_) => "safe"
    :intercepted(_) | :hit_coat | :ran_out => "lost"
  }
}

fn marked_end(pass: Pass) -> Point {
  // The mark can be seen, and is on the square where the ball stops or on a copy of it.
  claim is_in_picture(result) and pass.position.gluing.fold(result) == pass.last_square()

  // It's at the end of the lane if that can be seen, and otherwise on the true field.
  spec tip = pass.point_at(pass.length)
  claim if is_in_picture(tip) {
    result == tip
  } else {
    0 <= result.x < width and 0 <= result.y < height
  }

  end = pass.point_at(pass.length)
  if drawn_tiles.has(end.tile()) { end } else { pass.last_square().point() }
}

spec fn is_in_picture(point: Point) -> Bool {
  -width <= point.x < 2 * width and -height <= point.y < 2 * height
}

// One of the ways that the ball could go. `standing` is where the children are drawn, which leaves
// out a run that's only pointed at.
pub view Lane(pass: Pass, standing: Position) {
  <g class="lane {tone(pass)}">
    <path d={straight_path(pass, F64(pass.length))}/>
    <EndMark pass={pass} point={marked_end(pass)} standing={standing}/>
  </g>
}

// A pass drawn both ways, as far as the ball has got.
pub view Trail(pass: Pass, fraction: F64 = 1.0) {
  steps = F64(pass.length) * fraction

  <g class="trail {tone(pass)}">
    <path class="straight" d={straight_path(pass, steps)}/>
    <path class="folded" d={folded_path(pass, steps)}/>
    <path d={arrowheads(pass, steps)}/>
    if fraction >= 1.0 {
      <EndMark pass={pass} point={pass.last_square().point()} standing={pass.position}/>
    }
  </g>
}

view EndMark(pass: Pass, point: Point, standing: Position) {
  square = pass.last_square()
  has_child = standing.child_on(square) is not none or pass.position.child_on(square) is not none

  <g class="end-mark" transform={middle_of(point).translation()}>
    match pass.ending {
      :scored => <circle r="0.2"/>
      :received(_) => <circle r="0.52"/>
      :intercepted(_) | :ran_out if has_child => {
        <g class="badge" transform={free_corner(pass.position.gluing, point.tile()).translation()}>
          <circle r="0.23"/>
          <path d="M-0.11 -0.11l0.22 0.22m0 -0.22l-0.22 0.22"/>
        </g>
      }
      :intercepted(_) | :hit_coat | :ran_out => <path d="M-0.15 -0.15l0.3 0.3m0 -0.3l-0.3 0.3"/>
    }
  </g>
}

// A child hides the middle of their square, and has any ball by one foot. This is by the other,
// however their copy is flipped.
fn free_corner(gluing: Gluing, tile: Tile) -> Spot {
  Spot {
    x: if gluing.flips_x(tile) { 0.37 } else { -0.37 },
    y: if gluing.flips_y(tile) { -0.37 } else { 0.37 },
  }
}
