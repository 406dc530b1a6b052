// The true field with its copies round it.
import ./chalk { PassMarks, Reach, RunMarks, previewed }
import ./commentary
import ./drawing/copies { Plane }
import ./drawing/figures { Ball, Figure }
import ./drawing/plane { Spot }
import ./drawing/trails { Trail }
import ./motion { Motion, ball_spot, child_spot }
import ./pointing
import ./rules/field { height, width }
import ./rules/game { Game }
import ./rules/pass { kick }
import ./rules/teams { Child }
import ./session

pub view MatchStage() {
  // Not every browser's click says whether a finger made it, but the event before it does.
  var is_touch = false

  // A click's own place is rounded to a pixel, which may not be in the square that was previewed.
  var released_on: Spot? = none

  // The pointer may have moved while a replay was showing in the field's place.
  task forget_pointer { pointing.point_at(none) }

  <div
    class="plane"
    id="field"
    role="application"
    aria-label="The field. The arrow keys point at a square, and Enter chooses it."
    tabindex="0"
    on.keydown={press_key(event)}
  >
    <div
      role="presentation"
      style.cursor={
        if pointing.preview is none | some(:mistake(_)) { "default" } else { "pointer" }
      }
      on.pointermove={if not event.touch { pointing.point_at(:place(spot_under(event))) }}
      on.pointerleave={if not event.touch { pointing.point_at(none) }}
      on.pointerup={
        @is_touch = event.touch
        @released_on = spot_under(event)
      }
      on.click={
        spot = @released_on.take() else spot_under(event)
        if @is_touch { pointing.tap(spot) } else if event.click_count <= 1 { pointing.click(spot) }
      }
    >
      <Scene game={session.game}/>
    </div>
  </div>
  <div class="caption" aria-live="polite">
    if pointing.preview is some(intent) {
      <p>
        {commentary.forecast(session.game, intent)}
        if @is_touch and intent is :run(_) | :kick(_) { " Tap again to do it." }
      </p>
    }
  </div>
}

fn press_key(event: KeyEvent) {
  if event.alt or event.ctrl or event.meta { return }
  match event.key {
    "ArrowUp" => pointing.nudge(:up)
    "ArrowDown" => pointing.nudge(:down)
    "ArrowLeft" => pointing.nudge(:left)
    "ArrowRight" => pointing.nudge(:right)
    "Enter" | " " => if not event.repeat { pointing.choose() }
    else => return
  }

  event.prevent_default()
}

fn spot_under(event: PointerEvent) -> Spot {
  x = (3.0 * event.x / event.width - 1.0) * F64(width)
  y = (3.0 * event.y / event.height - 1.0) * F64(height)
  Spot { x, y }
}

view Scene(game: Game) {
  <Plane gluing={game.position.gluing}>
    view marks() {
      <Reach position={previewed(game, pointing.preview)}/>
      if session.awaits_person and game.phase is not :kicking(_) {
        <RunMarks game={game} picked={pointing.picked} preview={pointing.preview}/>
      }
    }
    view lines() {
      <Lines game={game}/>
      <KeyCursor/>
    }
    view players() { <Players game={game} motion={session.under_way}/> }
  </Plane>
}

pub view Players(game: Game, motion: Motion?) {
  for child in Child.all {
    <Figure child={child} spot={child_spot(game.position, motion, child)}/>
  }
  <Ball spot={ball_spot(game, motion)}/>
}

view Lines(game: Game) {
  if session.under_way is some(motion) {
    if motion.move is :kick(direction) {
      <Trail pass={kick(game.position, direction)} fraction={motion.fraction}/>
    }
  } else if game.phase != :attack_over {
    <PassMarks game={game} preview={pointing.preview}/>
  } else if game.passes.last() is some(pass) {
    <Trail pass={pass}/>
  }
}

view KeyCursor() {
  if session.awaits_person and pointing.cursor is some(point) {
    <rect class="key-cursor" x={point.x} y={point.y} width="1" height="1" rx="0.15"/>
  }
}
