/* The cursor only shows for someone who's using the keys. */
.key-cursor { display: none; fill: none; stroke: #fff; stroke-width: 0.08 }
.plane:focus-visible .key-cursor { display: inline }
