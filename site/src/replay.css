.replay {
  position: absolute;
  inset: 0;
  display: grid;
  grid-template: "title" auto "picture" minmax(0, 1fr) "inset" 12cqh / minmax(0, 1fr);
  color: #fff;
}

header {
  grid-area: title;
  display: flex;
  align-items: center;
  gap: 0.5rem;
  padding: 1.2cqw 2cqw;
  background: #0a1d1fd9;
}

header p { display: grid; flex: 1; margin: 0; font-size: clamp(0.8rem, 2cqw, 1rem); line-height: 1.3 }
header b { font-size: 1.25em }

.unrolled { grid-area: picture; width: 100%; height: 100%; overflow: visible }
.unrolled use { opacity: 0.2; transition: opacity 0.4s }
.unrolled .visited { opacity: 1 }

.kick-mark circle { fill: #fff }
.kick-mark text { fill: var(--ink); font: 700 12px var(--font-sans); text-anchor: middle }

.leg { fill: none; stroke: #fff; stroke-width: 0.14; stroke-linecap: round }
.leg.shot { stroke: var(--gold) }

.inset {
  --seam-scale: 2.2;
  grid-area: inset;
  align-self: end;
  width: max(21cqw, 6.5rem);
  margin: 1.5cqw;
  padding: 0.6cqw;
  border-radius: var(--radius);
  background: #0a1d1fe6;
}

.inset svg { display: block; width: 100% }
.inset figcaption { margin: 0; color: #fff; font-size: clamp(0.7rem, 1.6cqw, 0.95rem); text-align: center }

.cheer {
  grid-area: picture;
  place-self: center;
  color: var(--gold);
  font: 900 17cqw var(--font-heading);
  text-shadow: 0 0.06em 0 var(--ink);
  rotate: -6deg;
  animation: cheer 1.4s both;
}

@keyframes cheer {
  0% { scale: 0.2; opacity: 0 }
  15% { scale: 1.1; opacity: 1 }
  25%, 75% { scale: 1; opacity: 1 }
  100% { scale: 1.3; opacity: 0 }
}
