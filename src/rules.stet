// The rules of README.md and NOTES.md about fits and neighbors, as the claims state them. None of
// this runs. It has its own numbers and formulas, and calls nothing of the server's but the optics,
// so that a slip in the code can't change a claim too.
import math
import ./model { Fit }
import ./neighbors { ClearSpot }
import ./optics { Optics }
import ./sample { Layer, Sample }
import ./units { ByLayer, Estimate, Position }

pub spec fn is_sought(layer: Layer) -> Bool { layer.min_nm < layer.max_nm }
pub spec fn is_shifted(layer: Layer) -> Bool { layer.n_tolerance > 0.0 }

// The optics are only tested. To a proof, these two are none if they panic.
pub fn optics_of(sample: Sample) -> Optics? { Optics(sample) }

fn spectrum_of(optics: Optics, thickness: [F64], n_shift: [F64]) -> List<F64>? {
  optics.spectrum(thickness, n_shift)
}

// How far the light is from each reading, the gain from 1 and each shift from 0, in standard
// deviations.
pub spec fn errors_of(sample: Sample, spectrum: [F64], gain: F64, n_shift: [F64]) -> [F64] {
  of_readings = range_list(0, min(spectrum.size, sample.reflectance.size))
    .map(at => (gain * spectrum[at] - sample.reflectance[at]) / sample.noise)
  of_gain: [F64] = if sample.gain_tolerance > 0.0 {
    [3.0 * (gain - 1.0) / sample.gain_tolerance]
  } else {
    []
  }

  of_shifts = range_list(0, min(n_shift.size, sample.layers.size)).map(at => {
    if is_shifted(sample.layers[at]) {
      3.0 * n_shift[at] / sample.layers[at].n_tolerance
    } else {
      0.0
    }
  })

  of_readings + of_gain + of_shifts
}

pub fn sum_of_squares(values: [F64]) -> F64 { math.dot(values, values) }

pub spec fn chi_square_of(sample: Sample, thickness: [F64], gain: F64, n_shift: [F64]) -> F64 {
  opaque
  optics = optics_of(sample) else return F64.nan()
  spectrum = spectrum_of(optics, thickness, n_shift) else return F64.nan()
  sum_of_squares(errors_of(sample, spectrum, gain, n_shift))
}

pub spec fn is_supported(sample: Sample, thickness: [F64], gain: F64, n_shift: [F64]) -> Bool {
  opaque
  is_within_noise(chi_square_of(sample, thickness, gain, n_shift), F64(sample.reflectance.size))
}

pub spec fn is_good(fit: Fit, sample: Sample) -> Bool {
  is_supported(sample, fit.thickness, fit.gain, fit.n_shift)
}

// The gain is within its tolerance of 1, but for the last binary digits, and each shift is within
// its own of 0.
pub spec fn is_tolerated(sample: Sample, gain: F64, n_shift: [F64]) -> Bool {
  (gain - 1.0).abs() <= sample.gain_tolerance + 1e-15 and every at, shift in n_shift {
    sample.layers.get(at) is some(layer) and shift.abs() <= layer.n_tolerance
  }
}

spec fn is_within_noise(chi_square: F64, count: F64) -> Bool {
  chi_square <= (count.sqrt() + 3.0) * (count.sqrt() + 3.0)
}

// That limit is the one that NOTES.md gives for the misfit, but for rounding.
pub proof fn limit_is_on_the_misfit(chi_square: F64, count: F64) {
  require 1.0 <= count <= 4096.0, 0.0 <= chi_square <= 1e6

  spec misfit = (chi_square / count).sqrt()
  spec limit = 1.0 + 3.0 / count.sqrt()
  claim if is_within_noise(chi_square, count) { misfit <= limit + 1e-9 }
  claim if misfit <= limit - 1e-9 { is_within_noise(chi_square, count) }

  prove ((count.sqrt() + 3.0) * (count.sqrt() + 3.0) / count - limit * limit).abs() <= 1e-11
}

// `named` has each sought layer's value under that layer's name, and nothing else.
pub spec fn names_layers(named: ByLayer, sample: Sample, values: [F64]) -> Bool {
  values.size == sample.layers.size
    and (every at, layer in sample.layers {
      if is_sought(layer) {
        named.get(layer.name) is some(value) and identical(value, values[at])
      }
    })
    and every name, _ in named {
      any layer in sample.layers { is_sought(layer) and layer.name == name }
    }
}

// The stack that an instrument takes a reply to mean. Its other layers are as it stated them.
pub spec fn stack_of(sample: Sample, named: ByLayer) -> [F64] {
  sample.layers.map(layer => {
    if is_sought(layer) { named.get(layer.name) else F64.nan() } else { F64(layer.min_nm) }
  })
}

pub spec fn to_four_places(values: [F64]) -> [F64] { values.map(value => value.round_to(4)) }

// There's a gain just if it had a tolerance.
pub spec fn names_gain(told: F64?, sample: Sample, gain: F64) -> Bool {
  if sample.gain_tolerance > 0.0 {
    told is some(value) and identical(value, gain)
  } else {
    told is none
  }
}

// There's a shift under the name of each layer that had a tolerance, and nothing else.
pub spec fn names_shifts(told: ByLayer?, sample: Sample, n_shift: [F64]) -> Bool {
  named = told else return every layer in sample.layers { not is_shifted(layer) }
  (any layer in sample.layers { is_shifted(layer) })
    and (every at, layer in sample.layers {
      if is_shifted(layer) {
        named.get(layer.name) is some(value)
          and n_shift.get(at) is some(shift)
          and identical(value, shift)
      }
    })
    and every name, _ in named {
      any layer in sample.layers { is_shifted(layer) and layer.name == name }
    }
}

// The shifts that an instrument takes a reply to mean.
pub spec fn shifts_of(sample: Sample, told: ByLayer?) -> [F64] {
  named = told else return []
  sample.layers.map(layer => if is_shifted(layer) {
    named.get(layer.name) else F64.nan()
  } else {
    0.0
  })
}

pub spec fn is_in_full(told: Estimate, fit: Fit, sample: Sample) -> Bool {
  names_layers(told.thickness_nm, sample, fit.thickness)
    and names_gain(told.gain, sample, fit.gain)
    and names_shifts(told.n_shift, sample, fit.n_shift)
}

// Adding 0 takes the sign off a shift that rounds to nothing.
pub spec fn is_rounded(told: Estimate, fit: Fit, sample: Sample) -> Bool {
  names_layers(told.thickness_nm, sample, to_four_places(fit.thickness))
    and names_gain(told.gain, sample, fit.gain.round_to(4))
    and names_shifts(told.n_shift, sample, fit.n_shift.map(shift => shift.round_to(4) + 0.0))
}

// What's told is inside the tolerances, and the readings support all of it together.
pub spec fn is_borne_out(told: Estimate, sample: Sample) -> Bool {
  gain = told.gain else 1.0
  n_shift = shifts_of(sample, told.n_shift)
  is_tolerated(sample, gain, n_shift)
    and is_supported(sample, stack_of(sample, told.thickness_nm), gain, n_shift)
}

// The readings support both the fit and the numbers that are told, which are the fit's.
pub spec fn is_measured_at(told: Estimate, fit: Fit, sample: Sample) -> Bool {
  is_good(fit, sample)
    and is_borne_out(told, sample)
    and (is_rounded(told, fit, sample) or is_in_full(told, fit, sample))
}

pub spec fn is_as_good(fit: Fit, best: Fit) -> Bool { fit.chi_square <= best.chi_square + 9.0 }

pub spec fn is_apart(a: Fit, b: Fit) -> Bool {
  any layer in 0..min(a.thickness.size, b.thickness.size) {
    (a.thickness[layer] - b.thickness[layer]).abs() > 0.1
  }
}

pub spec fn is_among(fit: Fit, fits: [Fit]) -> Bool {
  any other in fits { identical(other, fit) }
}

// Every fit that ties with the first one listed is listed too, or is the same as one that is.
pub spec fn lists_every_tie(listed: [Fit], found: [Fit]) -> Bool {
  listed.size > 0 and every fit in found {
    if is_as_good(fit, listed[0]) {
      any other in listed { identical(fit, other) or not is_apart(fit, other) }
    }
  }
}

// What's listed is the best fit that was found, all that tie with it, and nothing else.
pub spec fn are_best_of(listed: [Fit], found: [Fit]) -> Bool {
  lists_every_tie(listed, found)
    and (every fit in listed { is_among(fit, found) })
    and (every fit in found { not (fit.chi_square < listed[0].chi_square) })
    and every at in 1..listed.size {
      is_as_good(listed[at], listed[0]) and every earlier in 0..at {
        is_apart(listed[at], listed[earlier])
          and not (listed[at].chi_square < listed[earlier].chi_square)
      }
    }
}

// Each rival is no farther from the best fit than the margin, in every sought layer.
pub spec fn are_within(rivals: [Fit], best: Fit, margins: [F64], sample: Sample) -> Bool {
  every rival in rivals {
    every at, layer in sample.layers {
      if is_sought(layer) {
        rival.thickness.get(at) is some(theirs)
          and best.thickness.get(at) is some(ours)
          and margins.get(at) is some(margin)
          and (theirs - ours).abs() <= margin
      }
    }
  }
}

// The fit's scores are those of its own thicknesses, gain and shifts, against this sample's
// readings.
pub spec fn is_scored(fit: Fit, sample: Sample) -> Bool {
  identical(fit.chi_square, chi_square_of(sample, fit.thickness, fit.gain, fit.n_shift))
    and identical(fit.misfit, (fit.chi_square / F64(sample.reflectance.size)).sqrt())
}

// The neighbor is within the tolerance of the fit in every sought layer.
pub spec fn agrees(neighbor: ClearSpot, fit: Fit, sample: Sample, tolerance_nm: F64) -> Bool {
  every at, layer in sample.layers {
    if is_sought(layer) {
      neighbor.thickness.get(layer.name) is some(theirs)
        and fit.thickness.get(at) is some(ours)
        and (ours - theirs).abs() <= tolerance_nm
    }
  }
}

pub spec fn backers(voters: [ClearSpot], fit: Fit, sample: Sample, tolerance_nm: F64) -> [Text] {
  voters.filter(voter => agrees(voter, fit, sample, tolerance_nm)).map(voter => voter.name)
}

// Over half of the voters back this fit, and it's the only one that any of them backs.
pub spec fn wins(
  fit: Fit,
  fits: [Fit],
  voters: [ClearSpot],
  sample: Sample,
  tolerance_nm: F64,
) -> Bool {
  is_among(fit, fits)
    and 2 * backers(voters, fit, sample, tolerance_nm).size > voters.size
    and fits.count(other => voters.any(voter => agrees(voter, other, sample, tolerance_nm))) == 1
}

// A length as it's written to four places, without its decimal point.
pub spec fn digits_of(mm: F64) -> Int { (mm * 10_000.0).round().to_int() else 0 }

// A length of four places is read as the nearest float, and none of its digits is lost on the way.
pub proof fn digits_are_kept(digits: Int) {
  require -1_000_000_000 <= digits <= 1_000_000_000
  claim digits_of(F64(digits) / 10_000.0) == digits
}

// This is exact, and depends only on differences, so moving both positions can't change it.
pub spec fn square_between(a: Position, b: Position) -> Int {
  opaque
  (x, y) = (digits_of(a.x_mm) - digits_of(b.x_mm), digits_of(a.y_mm) - digits_of(b.y_mm))
  x * x + y * y
}

pub spec fn may_guide(spot: ClearSpot, center: Position, radius_mm: F64, sample: Sample) -> Bool {
  square_between(spot.position, center) < digits_of(radius_mm) * digits_of(radius_mm)
    and every layer in sample.layers { not is_sought(layer) or spot.thickness.has(layer.name) }
}

pub spec fn is_nearer(a: ClearSpot, b: ClearSpot, center: Position) -> Bool {
  (to_a, to_b) = (square_between(a.position, center), square_between(b.position, center))
  to_a < to_b or (to_a == to_b and a.name < b.name)
}

// These are the nearest eight of the clear spots that may guide this one, or else all of them.
pub spec fn are_nearest(
  nearby: [ClearSpot],
  clear: [ClearSpot],
  center: Position,
  radius_mm: F64,
  sample: Sample,
) -> Bool {
  nearby.size == min(8, clear.count(spot => may_guide(spot, center, radius_mm, sample)))
    and (every spot in nearby {
      may_guide(spot, center, radius_mm, sample) and any other in clear { identical(other, spot) }
    })
    and (every later in 0..nearby.size {
      every earlier in 0..later { is_nearer(nearby[earlier], nearby[later], center) }
    })
    and every spot in clear {
      if may_guide(spot, center, radius_mm, sample) {
        (any kept in nearby { identical(kept, spot) })
          or (nearby.size == 8 and is_nearer(nearby[7], spot, center))
      }
    }
}

pub spec fn has_no_repeats(spots: [ClearSpot]) -> Bool {
  every later in 0..spots.size {
    every earlier in 0..later { spots[earlier].name != spots[later].name }
  }
}
