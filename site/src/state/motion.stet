// Animation, for those who want it.

pub fn is_reduced() -> Bool { Window.matches_media("(prefers-reduced-motion: reduce)") }

// Calls `step` once a frame with the share of the time that has passed, and last of all with 1.
pub fn play(length: Duration, step: fn(F64)) {
  if not is_reduced() {
    var share = 0.0
    step(share)
    began = await Window.next_frame()
    while share < 1.0 {
      step(share)
      share = ((await Window.next_frame()) - began) / F64(length.ms())
    }
  }

  step(1.0)
}

// Starts and stops gently.
pub fn eased(share: F64) -> F64 { share * share * (3.0 - 2.0 * share) }
