// The faint copies round the true field.
import ../rules/field { Gluing, Tile, height, width }
import ./plane { tile_transform, tiles_between }

const neighbors = tiles_between(Tile { column: -1, row: -1 }, Tile { column: 1, row: 1 })
  .filter(tile => tile != Tile { column: 0, row: 0 })

// Draws its children once, on the true field. The eight copies only refer to that drawing, so they
// can't disagree with it.
pub view Repeated(id: HtmlName, gluing: Gluing, children: view()) {
  for i, tile in neighbors key i {
    <use href="#{id}" transform={tile_transform(gluing, tile)}/>
  }
  <g id={id}>children()</g>
}

// Dims whatever has been drawn outside the true field.
pub view Veil() {
  outside = "M{-width} {-height}H{2 * width}V{2 * height}H{-width}z"

  <path fill="var(--dusk)" opacity="0.62" d="{outside}M0 0V{height}H{width}V0z"/>
}
