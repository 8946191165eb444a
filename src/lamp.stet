// Allows for a lamp that has drifted. Its gain only scales the spectrum, so the best one can be
// calculated, and is never searched for.
import ./optics { Band }
import ./sample { Reflectance, deviations_per_tolerance }

const max_floor_steps = 8

// Returns the gain that gives this spectrum its least chi-square.
pub fn best_gain(spectrum: [F64], readings: [Reflectance], noise: F64, tolerance: F64) -> F64 {
  if tolerance == 0.0 { return 1.0 }
  1.0 + best_drift(spectrum, readings, noise, tolerance).clamp(-tolerance, tolerance)
}

// Returns how far from 1 the best gain would be, if the tolerance weren't a hard limit.
pub fn best_drift(spectrum: [F64], readings: [Reflectance], noise: F64, tolerance: F64) -> F64 {
  var pull = 0.0, stiffness = (deviations_per_tolerance * noise / tolerance).powi(2)
  for at, reflectance in spectrum {
    pull += reflectance * (readings[at] - reflectance)
    stiffness += reflectance * reflectance
  }

  pull / stiffness
}

// No spectrum within the bands has a lower chi-square than this, at any gain that's allowed.
pub fn floor(bands: [Band], readings: [Reflectance], noise: F64, tolerance: F64) -> F64 {
  // Each step is one of Newton's, toward the best drift, which is in tolerances here. The drift's
  // own cost is a parabola and the readings' is convex, so every step gives a true floor.
  weight = deviations_per_tolerance.powi(2)
  var highest = 0.0, drift = 0.0
  for _ in 0..max_floor_steps {
    gain = 1.0 + tolerance * drift
    var height = weight * drift * drift, pull = -weight * drift, stiffness = weight
    for at, band in bands {
      is_too_bright = gain * band.low > readings[at]
      if not is_too_bright and gain * band.high >= readings[at] { continue }
      nearest = if is_too_bright { band.low } else { band.high }
      gap = (gain * nearest - readings[at]) / noise
      rate = nearest * (tolerance / noise)
      height += gap * gap
      pull -= gap * rate
      stiffness += rate * rate
    }

    reach = (pull / weight).clamp(-1.0 - drift, 1.0 - drift)
    doubt = (2.0 * pull - weight * reach) * reach
    highest = max(highest, height - doubt)
    if doubt < 0.01 { break }
    drift = (drift + pull / stiffness).clamp(-1.0, 1.0)
  }

  highest
}
