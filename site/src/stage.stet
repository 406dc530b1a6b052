// The true field with its copies round it.
import ./chalk { PassMarks, Reach, RunMarks }
import ./commentary
import ./drawing/copies { Plane }
import ./drawing/figures { Ball, Figure }
import ./drawing/plane { Spot, middle_of }
import ./pointing
import ./rules/field { Gluing, Point, height, width }
import ./rules/line_up
import ./rules/position { Position }
import ./rules/teams { Child }
import ./session

pub view MatchStage() {
  // Not every browser's click says whether a finger made it, but the event before it does.
  var is_touch = false

  game = session.game

  <Plane
    gluing={game.position.gluing}
    on.pointermove={if not event.touch { pointing.point_at(point_under(event)) }}
    on.pointerleave={if not event.touch { pointing.point_at(none) }}
    on.pointerup={@is_touch = event.touch}
    on.click={
      point = point_under(event)
      if @is_touch { pointing.tap(point) } else { pointing.click(point) }
    }
  >
    view marks() {
      <Reach position={game.position}/>
      if session.awaits_person and game.phase is not :kicking(_) {
        <RunMarks game={game} picked={pointing.picked} preview={pointing.preview}/>
      }
    }
    view lines() {
      if game.phase != :attack_over { <PassMarks game={game} preview={pointing.preview}/> }
    }
    view players() { <Players position={game.position}/> }
  </Plane>
  <div class="caption" aria-live="polite">
    if pointing.preview is some(intent) { <p>{commentary.forecast(game.position, intent)}</p> }
  </div>
}

pub view SetupStage(gluing: Gluing) {
  <Plane gluing={gluing}>
    view players() { <Players position={line_up.for_attack(gluing, 0)}/> }
  </Plane>
}

fn point_under(event: PointerEvent) -> Point {
  x = (3.0 * event.x / event.width - 1.0) * F64(width)
  y = (3.0 * event.y / event.height - 1.0) * F64(height)
  Spot { x, y }.point()
}

view Players(position: Position) {
  for child in Child.all {
    <Figure child={child} spot={middle_of(position.square_of(child).point())}/>
  }
  <Ball spot={middle_of(position.ball().point()) + Spot { x: 0.26, y: 0.28 }}/>
}
