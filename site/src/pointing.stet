// What the person is pointing at, and which child they've picked.
import ./drawing/plane { Spot, middle_of }
import ./intent { Intent, intent_at, point_keyed, point_meant }
import ./rules/field { Direction, Point }
import ./rules/teams { Child }
import ./session

// This is the exact place, since what it stands for can change while a mouse is still.
pub var pointer: Spot? = none
pub var picked: Child? = none

pub live aimed: Point? = @pointer.map(spot => point_meant(session.game, spot))

// What a click would do now.
pub live preview: Intent? = if @aimed is some(point) { meaning_of(point) } else { none }

fn meaning_of(point: Point) -> Intent? {
  if session.awaits_person { intent_at(session.game, @picked, point) } else { none }
}

// A child stays picked for one move.
task forget_pick {
  restart on session.game, session.awaits_person

  @picked = none
}

pub fn point_at(spot: Spot?) { @pointer = spot }

// The arrow keys start from the picked child or the ball, and cross the seams as a child would.
pub fn nudge(direction: Direction) {
  position = session.game.position
  from = @aimed else position.square_of(@picked else position.holder).point()
  @pointer = middle_of(point_keyed(session.game, position.gluing.fold(from), direction))
}

pub fn pick(child: Child) {
  @picked = child
  @pointer = none
}

pub fn click(spot: Spot) {
  @pointer = spot
  match @preview else return {
    :pick(child) => @picked = child
    :run(run) => session.play(:run(run))
    :kick(direction) => session.play(:kick(direction))
    :mistake(_) => return
  }
}

// A finger can't hover, so its first tap shows a move and its second makes it.
pub fn tap(spot: Spot) {
  meaning = meaning_of(point_meant(session.game, spot)) else return
  is_confirmed = meaning == @preview and meaning is not :mistake(_)
  if meaning is :pick(_) or is_confirmed {
    click(spot)
    @pointer = none
  } else {
    @pointer = spot
  }
}
