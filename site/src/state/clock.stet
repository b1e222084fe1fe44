// Whether the belts are paused or hurried, and how long they've been running.

pub var is_fast = false
var paused_at: MonotonicTime? = none
var time_paused = 0s
pub live is_paused = @paused_at is not none

// This stands still while the game is paused.
pub fn play_time() -> MonotonicTime { (@paused_at else Clock.monotonic()) - @time_paused }

pub fn toggle_fast() { @is_fast = not @is_fast }

pub fn toggle_pause() {
  if @paused_at.take() is some(start) {
    @time_paused += Clock.monotonic() - start
  } else {
    @paused_at = Clock.monotonic()
  }
}
