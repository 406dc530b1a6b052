// The true field with its copies round it.
import ./drawing/copies { Repeated, Veil }
import ./drawing/figures { Ball, Figure }
import ./drawing/plane { Spot, middle_of }
import ./drawing/scenery { Ground, Seams }
import ./rules/field { height, width }
import ./rules/position { Position }
import ./rules/teams { Child }

pub view Stage(position: Position) {
  gluing = position.gluing

  <svg class="plane" viewBox="{-width} {-height} {3 * width} {3 * height}" aria-hidden="true">
    <Repeated id="ground" gluing={gluing}><Ground/></Repeated>
    <Repeated id="children" gluing={gluing}>
      for child in Child.all {
        <Figure child={child} spot={middle_of(position.square_of(child).point())}/>
      }
      <Ball spot={middle_of(position.ball().point()) + Spot { x: 0.26, y: 0.28 }}/>
    </Repeated>
    <Veil/>
    <Seams gluing={gluing}/>
  </svg>
}
