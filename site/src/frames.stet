pub fn prefers_stillness() -> Bool { Window.matches_media("(prefers-reduced-motion: reduce)") }

// Calls `show` on each frame with a fraction that grows from 0 to 1.
pub fn animate(time: Duration, show: fn(F64)) {
  length = if prefers_stillness() { 0.0 } else { F64(time.ms()) }
  start = Clock.monotonic()
  var elapsed = 0.0
  while elapsed < length {
    show(elapsed / length)
    _ = await Window.next_frame()
    elapsed = F64((Clock.monotonic() - start).ms())
  }

  show(1.0)
}
