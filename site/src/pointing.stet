// What the person is pointing at, and which child they've picked.
import ./intent { Intent, intent_at }
import ./rules/field { Direction, Point }
import ./rules/teams { Child }
import ./session

pub var pointer: Point? = none
pub var picked: Child? = none

// What a click would do now.
pub live preview: Intent? = if @pointer is some(point) { meaning_of(point) } else { none }

fn meaning_of(point: Point) -> Intent? {
  if session.awaits_person { intent_at(session.game, @picked, point) } else { none }
}

// A child stays picked for one move.
task forget_pick {
  restart on session.game, session.awaits_person

  @picked = none
}

pub fn point_at(point: Point?) { @pointer = point }

// The arrow keys start from the picked child or the ball, and cross the seams as a child would.
pub fn nudge(direction: Direction) {
  position = session.game.position
  from = @pointer else position.square_of(@picked else position.holder).point()
  @pointer = position.gluing.along(position.gluing.fold(from), direction, 1).point()
}

pub fn pick(child: Child) {
  @picked = child
  @pointer = none
}

pub fn click(point: Point) {
  @pointer = point
  match meaning_of(point) else return {
    :pick(child) => @picked = child
    :run(run) => session.play(:run(run))
    :kick(direction) => session.play(:kick(direction))
    :mistake(_) => return
  }
}

// A finger can't hover, so its first tap shows a move and its second makes it.
pub fn tap(point: Point) {
  meaning = meaning_of(point) else return
  is_confirmed = meaning == @preview and meaning is not :mistake(_)
  if meaning is :pick(_) or is_confirmed {
    click(point)
    @pointer = none
  } else {
    @pointer = point
  }
}
