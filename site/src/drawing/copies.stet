// The true field, with faint copies round it.
import ../rules/field { Gluing, Tile, height, width }
import ./plane { tile_transform, tiles_between }
import ./scenery { Ground, Seams }

pub const drawn_tiles = tiles_between(Tile { column: -1, row: -1 }, Tile { column: 1, row: 1 })
const neighbors = drawn_tiles.filter(tile => tile != Tile { column: 0, row: 0 })

// The marks and the players appear in every copy. The lines are drawn once, and run across them
// all.
pub view Plane(gluing: Gluing, marks: view(), lines: view(), players: view()) {
  everything = "M{-width} {-height}H{2 * width}V{2 * height}H{-width}z"

  <svg viewBox="{-width} {-height} {3 * width} {3 * height}" aria-hidden="true">
    <Repeated id="ground" gluing={gluing}><Ground/></Repeated>
    <Repeated id="marks" gluing={gluing}>marks()</Repeated>
    <path class="veil" d="{everything}M0 0V{height}H{width}V0z"/>
    for x in [0, width] { <path class="far-end" d="M{x} {-height}V{2 * height}"/> }
    for y in [0, height] { <path class="far-side" d="M{-width} {y}H{2 * width}"/> }
    <Seams gluing={gluing}/>
    lines()
    <g class="players"><Repeated id="children" gluing={gluing}>players()</Repeated></g>
  </svg>
}

// Draws its children once, on the true field. The eight copies only refer to that drawing, so they
// can't disagree with it.
view Repeated(id: HtmlName, gluing: Gluing, children: view()) {
  for i, tile in neighbors key i {
    <use href="#{id}" transform={tile_transform(gluing, tile)}/>
  }
  <g id={id}>children()</g>
}
