import random
import ./lab { between }

// Returns the least chi-square that a scan of the gains finds for a spectrum within the bands.
fn scanned(bands: [Band], readings: [Reflectance], noise: F64, tolerance: F64) -> F64 {
  heights = List.filled_by(4001, step => {
    drift = F64(step - 2000) / 2000.0
    gain = 1.0 + tolerance * drift
    var height = 9.0 * drift * drift
    for at, band in bands {
      reading = F64(readings[at])
      height += ((reading.clamp(gain * band.low, gain * band.high) - reading) / noise).powi(2)
    }

    height
  })

  heights.min() else panic("no scan")
}

test "the floor is never above a scan of the gains, and is seldom far below it" {
  var rng = random.new(16), close = 0
  for round in 0..500 {
    tolerance = [0.0, 0.01, 0.2][round % 3]
    (gain, width) = (between(edit rng, 0.8, 1.2), [0.0, 0.01, 0.1][rng.below(3)])
    var bands = List<Band>(), readings = List<Reflectance>()
    for _ in 0..=rng.below(20) {
      low = between(edit rng, 0.0, 0.8)
      bands.push(Band { low, high: low + width, bend: 0.0 })
      readings.push(gain * low + between(edit rng, -0.02, 0.02))
    }

    least = scanned(bands, readings, 0.005, tolerance)
    found = floor(bands, readings, 0.005, tolerance)
    expect found <= least + 1e-6
    if found >= least - 0.1 { close += 1 }
  }

  expect close >= 490
}

test "the best gain weighs the readings against the tolerance, and stops at its limit" {
  expect best_gain([0.5], [0.51], 0.005, 0.03).is_near(1.01, 1e-12)
  expect best_gain([0.5], [0.6], 0.005, 0.03) == 1.03
  expect best_gain([0.5], [-0.5], 0.005, 0.03) == 0.97
}

test "a gain is 1 if nothing is reflected, or its tolerance is next to nothing" {
  expect best_gain([0.0], [0.1], 0.001, 0.2) == 1.0
  expect best_gain([0.5], [0.6], 0.000_001, each(0.0, 5e-324, 1e-200)) == 1.0
}
