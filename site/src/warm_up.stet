// Before a match, the Reds knock the ball about over the seams, to show what a gluing does.
import ./drawing/copies { Plane }
import ./drawing/trails { Trail }
import ./frames { animate, prefers_stillness }
import ./motion { Motion, flight_time }
import ./rules/field { Direction, Gluing, Square }
import ./rules/game { Game }
import ./rules/pass { Pass, kick }
import ./rules/position { Position }
import ./stage { Players }

// The first kick goes over an end, and the second over a side.
const directions = [Direction.up_left, Direction.down_right]

fn practice_passes(gluing: Gluing) -> List<Pass> {
  kicker = Square { x: 1, y: 5 }
  squares = [
    kicker,
    gluing.along(kicker, directions[0], 4),
    gluing.along(kicker, directions[1], 2),
    Square { x: 4, y: 3 },
    Square { x: 8, y: 3 },
    Square { x: 1, y: 1 },
  ]
  position = Position.arranged(gluing, :fern, squares) else panic("the warm-up has no room")
  directions.map(direction => kick(position, direction))
}

pub view WarmUp(gluing: Gluing) {
  var turn = 0
  var fraction = 0.0
  live pass = practice_passes(gluing)[@turn]

  task knock_about {
    restart on gluing

    // A twisted seam is shown first.
    @turn = if gluing == :twisted_sides { 1 } else { 0 }
    loop {
      await animate(flight_time(@pass) * 2, now => @fraction = now)
      if prefers_stillness() { return }
      await sleep(1500ms)
      @turn = 1 - @turn
    }
  }

  motion = Motion { move: :kick(@pass.direction), outcome: @pass.position, fraction: @fraction }

  <div class="plane">
    <Plane gluing={gluing}>
      view lines() { <Trail pass={@pass} fraction={@fraction}/> }
      view players() {
        <Players game={Game.starting_at(@pass.position)} motion={motion}/>
      }
    </Plane>
  </div>
}
