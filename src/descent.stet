// Improves a guess until it's the best fit nearby. A sample with tolerances needs another method
// than one without, and each has a part of its own.
part descent_plain, descent_tolerant

import ./model { Axis, Fit, Model, Trial }
import ./rules { is_scored }
import ./slope { slope_at }

const max_steps = 200
const first_damping = 1e-3
const least_damping = 1e-12

// What the damping is multiplied by when a step fails, and divided by when one succeeds.
const damping_rise = 4.0
const damping_fall = 5.0

// `spectra` is the work done on the way, for the search's budget. Each slope counts as one more
// than it calculates. Counting otherwise would change which searches are whole.
pub data Descent { fit: Fit, spectra: Int }

// Moves along `axes`, within their limits, and leaves the rest of the point as it is in `start`.
pub fn descend(model: Model, axes: [Axis], start: [F64]) -> Descent {
  descend_while(model, axes, start, _ => true)
}

// Like `descend`, but gives up at the first fit that isn't wanted, and returns that one.
pub fn descend_while(
  model: Model,
  axes: [Axis],
  start: [F64],
  is_wanted: fn(Fit) -> Bool,
) -> Descent {
  claim is_scored(result.fit, model.sample)

  if model.has_tolerances() {
    slide(model, axes, follow_valley(model, axes, start, is_wanted), is_wanted)
  } else {
    nudge_off_limits(model, axes, follow_slope(model, axes, start, is_wanted), is_wanted)
  }
}
