// What the person is pointing at, and which child they've picked.
import ./aiming/snapping { point_meant }
import ./arrow_keys { point_keyed }
import ./drawing/plane { Spot }
import ./intent { Intent, intent_at }
import ./rules/field { Direction, Point }
import ./rules/teams { Child }
import ./session

// A mouse or a finger keeps its exact place, since what that stands for can change while it's
// still.
pub type Pointer = place(Spot) | keys(Point) | button(Point)

var pointer: Pointer? = none
pub var picked: Child? = none

live aimed: Point? = match @pointer {
  some(:place(spot)) => point_meant(session.game, spot)
  some(:keys(point)) | some(:button(point)) => point
  none => none
}

// Where the arrow keys go from. They keep it on the true field, and a button doesn't move it.
pub live cursor: Point? = match @pointer {
  some(:place(_)) => @aimed
  some(:keys(point)) => session.game.position.gluing.fold(point).point()
  some(:button(_)) | none => none
}

// What a click would do now.
pub live preview: Intent? = if @aimed is some(point) { meaning_of(point) } else { none }

fn meaning_of(point: Point) -> Intent? {
  if session.awaits_person { intent_at(session.game, @picked, point) } else { none }
}

// A child stays picked for one move.
task forget_pick {
  restart on session.game, session.awaits_person

  @picked = none
}

pub fn point_at(target: Pointer?) { @pointer = target }

// The arrow keys start from the picked child or the ball, and cross the seams as a child would.
pub fn nudge(direction: Direction) {
  position = session.game.position
  from = @cursor else position.square_of(@picked else position.holder).point()
  @pointer = :keys(point_keyed(session.game, position.gluing.fold(from), direction))
}

pub fn pick(child: Child) {
  @picked = child
  @pointer = none
}

// Does just what the preview shows.
pub fn choose() {
  match @preview else return {
    :pick(child) => @picked = child
    :run(run) => session.play(:run(run))
    :kick(direction) => session.play(:kick(direction))
    :mistake(_) => return
  }
}

pub fn click(spot: Spot) {
  @pointer = :place(spot)
  choose()
}

// A finger can't hover, so its first tap shows a move and its second makes it.
pub fn tap(spot: Spot) {
  meaning = meaning_of(point_meant(session.game, spot)) else return
  is_confirmed = meaning == @preview and meaning is not :mistake(_)
  if meaning is :pick(_) or is_confirmed {
    click(spot)
    @pointer = none
  } else {
    @pointer = :place(spot)
  }
}
