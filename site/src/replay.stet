// A goal played again, unrolled over as many copies of the field as the ball went through.
import icons { Icon }
import ./commentary
import ./drawing/figures { Ball, Figure }
import ./drawing/plane { Spot, fold_spot, middle_of, tile_transform, tiles_between }
import ./drawing/scenery { Ground, Seams }
import ./drawing/trails { folded_path, line }
import ./frames { animate }
import ./motion { eased, flight_time }
import ./rules/field { Gluing, Tile, height, width }
import ./rules/game { Goal }
import ./rules/teams { Child }
import ./rules/unroll { Leg, unroll }

// The part of the plane that's in view.
data Camera { low: Spot, high: Spot }

const margin = Spot { x: 3.5, y: 3.5 }

const close_up = Camera {
  low: Spot {} - margin,
  high: Spot { x: F64(width), y: F64(height) } + margin,
}

// A leg, and how many steps of it the ball has rolled so far.
data Stretch { leg: Leg, steps: F64 }

fn Stretch.start(self) -> Spot { middle_of(@leg.start()) }
fn Stretch.ball(self) -> Spot { @start().toward(middle_of(@leg.point_at(1)), @steps) }

// The camera pulls back from the true field until it shows every leg.
fn camera_for(legs: [Leg], fraction: F64) -> Camera {
  var low = middle_of(legs[0].start()), high = low
  for leg in legs {
    end = middle_of(leg.end())
    low = Spot { x: min(low.x, end.x), y: min(low.y, end.y) }
    high = Spot { x: max(high.x, end.x), y: max(high.y, end.y) }
  }

  Camera {
    low: close_up.low.toward(low - margin, fraction),
    high: close_up.high.toward(high + margin, fraction),
  }
}

pub view Replay(goal: Goal, on.close) {
  var showings = 0
  var pulled_back = 0.0
  var stretches: List<Stretch> = []
  live legs = unroll(goal.passes())

  task run_film {
    restart on @showings

    @stretches = [Stretch { leg: @legs[0], steps: 0.0 }]
    await animate(1400ms, fraction => @pulled_back = eased(fraction))
    for i, leg in @legs {
      if i > 0 { @stretches.push(Stretch { leg, steps: 0.0 }) }
      await animate(flight_time(leg.pass) * 3 / 2, fraction => {
        @stretches[i].steps = F64(leg.pass.length) * eased(fraction)
      })
    }
  }

  gluing = goal.shot.position.gluing

  <section class="replay" aria-label="Replay">
    <Unrolled gluing={gluing} stretches={@stretches} camera={camera_for(@legs, @pulled_back)}/>
    <Folded gluing={gluing} stretches={@stretches}/>
    if @showings == 0 and @pulled_back < 1.0 { <strong class="cheer">"GOAL!"</strong> }
    <header>
      <p><b>"{goal.scorer().label}'s goal, unrolled"</b><span>{commentary.tally(goal)}</span></p>
      <button aria-label="Watch again" on.click={@showings += 1}>
        <Icon name={icons.repeat}/><span class="wide-only">"Watch again"</span>
      </button>
      <button aria-label="Close replay" on.click={on.close()}><Icon name={icons.x}/></button>
    </header>
  </section>
}

view Unrolled(gluing: Gluing, stretches: [Stretch], camera: Camera) {
  now = stretches.last() else return
  visited = Set.of(
    stretches.flat_map(it => it.leg.tiles(it.steps.round().to_int_clamped(0, it.leg.pass.length)))
  )

  // The frame is seldom the camera's shape, so one more ring of copies fills the rest of it.
  ring = Spot { x: F64(width), y: F64(height) }
  tiles = tiles_between((camera.low - ring).point().tile(), (camera.high + ring).point().tile())

  <svg
    class="unrolled"
    viewBox="{camera.low.coordinates()} {(camera.high - camera.low).coordinates()}"
    role="img"
    aria-label="The attack as straight lines across copies of the field"
  >
    <defs><g id="replay-ground"><Ground/><Seams gluing={gluing}/></g></defs>
    for tile in tiles key (tile.column, tile.row) {
      <use
        href="#replay-ground"
        class.visited={visited.has(tile)}
        transform={tile_transform(gluing, tile)}
      />
    }
    for i, stretch in stretches key i {
      <path
        class="leg"
        class.shot={stretch.leg.pass.ending == :scored}
        d={line(stretch.start(), stretch.ball())}
      />
    }
    for i, stretch in stretches[..stretches.size - 1] key i { <KickMark stretch={stretch}/> }
    for tile in Set.of(now.leg.tiles(now.leg.pass.length)) key (tile.column, tile.row) {
      <g transform={tile_transform(gluing, tile)}>
        for child in Child.all {
          <Figure child={child} spot={middle_of(now.leg.pass.position.square_of(child).point())}/>
        }
      </g>
    }
    <Ball spot={now.ball()}/>
  </svg>
}

// Where an earlier pass was kicked from. It has just the kicker's initial, since they may have run
// on.
view KickMark(stretch: Stretch) {
  <g class="kick-mark" transform={stretch.start().translation()}>
    <circle r="0.26"/>
    <text y="4.5" transform="scale(0.03)">
      {stretch.leg.pass.position.holder.label.first_bytes(1)}
    </text>
  </g>
}

view Folded(gluing: Gluing, stretches: [Stretch]) {
  now = stretches.last() else return

  <figure class="inset">
    <svg viewBox="-0.5 -0.5 {width + 1} {height + 1}" aria-hidden="true">
      <Ground/>
      <Seams gluing={gluing}/>
      for i, stretch in stretches key i {
        pass = stretch.leg.pass
        <path class="leg" class.shot={pass.ending == :scored} d={folded_path(pass, stretch.steps)}/>
      }
      <Ball spot={fold_spot(gluing, now.ball())}/>
    </svg>
    <figcaption>"On the true field"</figcaption>
  </figure>
}
