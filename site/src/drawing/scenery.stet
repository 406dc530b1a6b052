// The parts of the field that never move.
import ../rules/field { Gluing, Point, height, width }
import ../rules/goal
import ./plane { middle_of }

const checkers = checker_path()

const daisies = [
  (0.8, 0.25), (1.15, 0.4), (2.2, 4.8), (3.85, 6.2), (8.2, 1.15), (9.8, 4.75), (10.2, 4.85),
]

fn checker_path() -> Text {
  var path = ""
  for y in 0..height {
    for x in y % 2..width by 2 { path.add("M{x} {y}h1v1h-1z") }
  }

  path
}

pub view Ground() {
  <rect class="grass" width={width} height={height}/>
  <path class="mown" d={checkers}/>
  for i, (x, y) in daisies key i { <circle class="daisy" cx={x} cy={y} r="0.035"/> }
  <rect
    class="box"
    x={goal.column - 1}
    y={goal.top_coat}
    width="3"
    height={goal.bottom_coat - goal.top_coat + 1}
    rx="0.2"
  />
  <path class="goal-line" d="M{goal.column}.5 {goal.top_coat + 1}V{goal.bottom_coat}"/>
  <Coat y={goal.top_coat} color="#ffc93c" angle={-18}/>
  <Coat y={goal.bottom_coat} color="#8e5bd6" angle={148}/>
}

view Coat(y: Int, color: Literal, angle: Int) {
  spot = middle_of(Point { x: goal.column, y })

  <g class="coat" fill={color} transform="{spot.translation()} rotate({angle}) scale(0.025)">
    <path d="M-8 -10l-9 4l-4 13l6 2l5 -9zM8 -10l10 1l4 -8l-5 -3l-4 5z"/>
    <path d="M-9 -11h18l3 25q-12 4 -24 0z"/>
    <path d="M-7 -11q7 -12 14 0q-7 6 -14 0zM0 -8v24M-8 6h4M4 6h4"/>
  </g>
}

// Edges of one color are glued together so that their arrows match.
pub view Seams(gluing: Gluing) {
  <g class="seam sides">
    <path d="M0 0H{width}M0 {height}H{width}"/>
    for x in [2, width - 2] {
      <Arrow x={x} y={0} angle={0}/>
      <Arrow x={x} y={height} angle={if gluing.twists_sides { 180 } else { 0 }}/>
    }
  </g>
  <g class="seam ends">
    <path d="M0 0V{height}M{width} 0V{height}"/>
    for y in [2, height - 2] {
      <Arrow x={0} y={y} angle={90}/>
      <Arrow x={width} y={y} angle={if gluing.twists_ends { 270 } else { 90 }}/>
    }
  </g>
}

view Arrow(x: Int, y: Int, angle: Int) {
  <g transform="translate({x} {y}) rotate({angle})">
    <path class="arrow" d="M0.16 0l-0.3 0.14v-0.28z"/>
  </g>
}
