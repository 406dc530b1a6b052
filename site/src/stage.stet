// The true field with its copies round it.
import ./commentary
import ./drawing/copies { Repeated, Veil }
import ./drawing/figures { Ball, Figure }
import ./drawing/plane { Spot, middle_of }
import ./drawing/scenery { Ground, Seams }
import ./pointing
import ./rules/field { Gluing, Point, height, width }
import ./rules/line_up
import ./rules/position { Position }
import ./rules/teams { Child }
import ./session

pub view MatchStage() {
  <Plane
    position={session.game.position}
    on.pointermove={if not event.touch { pointing.point_at(point_under(event)) }}
    on.pointerleave={if not event.touch { pointing.point_at(none) }}
    on.click={
      if event.touch {
        pointing.tap(point_under(event))
      } else {
        pointing.click(point_under(event))
      }
    }
  />
  <div class="caption" aria-live="polite">
    if pointing.preview is some(intent) {
      <p>{commentary.forecast(session.game.position, intent)}</p>
    }
  </div>
}

pub view SetupStage(gluing: Gluing) {
  <Plane position={line_up.for_attack(gluing, 0)}/>
}

fn point_under(event: PointerEvent) -> Point {
  x = (3.0 * event.x / event.width - 1.0) * F64(width)
  y = (3.0 * event.y / event.height - 1.0) * F64(height)
  Spot { x, y }.point()
}

view Plane(position: Position, ...svg) {
  gluing = position.gluing
  <svg class="plane" viewBox="{-width} {-height} {3 * width} {3 * height}" aria-hidden="true" ...>
    <Repeated id="ground" gluing={gluing}><Ground/></Repeated>
    <Repeated id="children" gluing={gluing}>
      for child in Child.all {
        <Figure child={child} spot={middle_of(position.square_of(child).point())}/>
      }
      <Ball spot={middle_of(position.ball().point()) + Spot { x: 0.26, y: 0.28 }}/>
    </Repeated>
    <Veil/>
    <Seams gluing={gluing}/>
  </svg>
}
