// The rules of NOTES.md about fits and neighbors, as the claims state them. None of this runs.
// It has its own numbers and formulas, and calls nothing of the server's but the optics, so that a
// slip in the code can't change a claim too.
import math
import ./model { Fit }
import ./optics { Optics }
import ./sample { Layer, Sample }
import ./units { ByLayer }

pub spec fn is_sought(layer: Layer) -> Bool { layer.min_nm < layer.max_nm }

// The optics are only tested. To a proof, these two are none if they panic.
pub fn optics_of(sample: Sample) -> Optics? { Optics(sample) }
fn spectrum_of(optics: Optics, thickness: [F64]) -> List<F64>? { optics.spectrum(thickness) }

// How far the light that these thicknesses would reflect is from each reading, over the noise.
pub spec fn errors_of(sample: Sample, thickness: [F64]) -> [F64] {
  optics = optics_of(sample) else return []
  spectrum = spectrum_of(optics, thickness) else return []
  range_list(0, min(spectrum.size, sample.reflectance.size))
    .map(at => (spectrum[at] - sample.reflectance[at]) / sample.noise)
}

pub fn sum_of_squares(values: [F64]) -> F64 { math.dot(values, values) }

pub spec fn chi_square_of(sample: Sample, thickness: [F64]) -> F64 {
  opaque
  sum_of_squares(errors_of(sample, thickness))
}

pub spec fn is_supported(sample: Sample, thickness: [F64]) -> Bool {
  opaque
  is_within_noise(chi_square_of(sample, thickness), F64(sample.reflectance.size))
}

spec fn is_within_noise(chi_square: F64, count: F64) -> Bool {
  chi_square <= (count.sqrt() + 3.0) * (count.sqrt() + 3.0)
}

// That limit is the one that NOTES.md gives for the misfit, but for rounding.
pub proof fn limit_is_on_the_misfit(chi_square: F64, count: F64) {
  require 1.0 <= count <= 4096.0, 0.0 <= chi_square <= 1e6

  spec misfit = (chi_square / count).sqrt()
  spec limit = 1.0 + 3.0 / count.sqrt()
  claim if is_within_noise(chi_square, count) { misfit <= limit + 1e-9 }
  claim if misfit <= limit - 1e-9 { is_within_noise(chi_square, count) }

  prove 1.0 <= limit <= 4.1
  prove ((count.sqrt() + 3.0) * (count.sqrt() + 3.0) / count - limit * limit).abs() <= 1e-11
}

// `named` has each sought layer's value under that layer's name, and nothing else.
pub spec fn names_layers(named: ByLayer, sample: Sample, values: [F64]) -> Bool {
  values.size == sample.layers.size
    and (every at, layer in sample.layers {
      if is_sought(layer) {
        named.get(layer.name) is some(value) and identical(value, values[at])
      }
    })
    and every name, _ in named {
      any layer in sample.layers { is_sought(layer) and layer.name == name }
    }
}

// The stack that an instrument takes a reply to mean. Its other layers are as it stated them.
pub spec fn stack_of(sample: Sample, named: ByLayer) -> [F64] {
  sample.layers.map(layer => {
    if is_sought(layer) { named.get(layer.name) else F64.nan() } else { F64(layer.min_nm) }
  })
}

pub spec fn to_four_places(values: [F64]) -> [F64] { values.map(value => value.round_to(4)) }

// The readings support both the fit and the thicknesses that are reported, which are the fit's.
pub spec fn is_measured_at(reported: ByLayer, fit: Fit, sample: Sample) -> Bool {
  is_supported(sample, fit.thickness)
    and is_supported(sample, stack_of(sample, reported))
    and (names_layers(reported, sample, to_four_places(fit.thickness))
      or names_layers(reported, sample, fit.thickness))
}

pub spec fn is_as_good(fit: Fit, best: Fit) -> Bool { fit.chi_square <= best.chi_square + 9.0 }

pub spec fn is_apart(a: Fit, b: Fit) -> Bool {
  any layer in 0..min(a.thickness.size, b.thickness.size) {
    (a.thickness[layer] - b.thickness[layer]).abs() > 0.1
  }
}

pub spec fn is_among(fit: Fit, fits: [Fit]) -> Bool {
  any other in fits { identical(other, fit) }
}

// Every fit that ties with the first one listed is listed too, or is the same as one that is.
pub spec fn lists_every_tie(listed: [Fit], found: [Fit]) -> Bool {
  listed.size > 0 and every fit in found {
    if is_as_good(fit, listed[0]) {
      any other in listed { identical(fit, other) or not is_apart(fit, other) }
    }
  }
}

// What's listed is the best fit that was found, all that tie with it, and nothing else.
pub spec fn are_best_of(listed: [Fit], found: [Fit]) -> Bool {
  lists_every_tie(listed, found)
    and (every fit in listed { is_among(fit, found) })
    and (every fit in found { not (fit.chi_square < listed[0].chi_square) })
    and every at in 1..listed.size {
      is_as_good(listed[at], listed[0]) and every earlier in 0..at {
        is_apart(listed[at], listed[earlier])
          and not (listed[at].chi_square < listed[earlier].chi_square)
      }
    }
}

// The fit's scores are those of its own thicknesses, against this sample's readings.
pub spec fn is_scored(fit: Fit, sample: Sample) -> Bool {
  identical(fit.chi_square, chi_square_of(sample, fit.thickness))
    and identical(fit.misfit, (fit.chi_square / F64(sample.reflectance.size)).sqrt())
}
