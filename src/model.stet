// Compares a guess at the thicknesses with one spot's readings.
import math
import ./optics { Optics }
import ./rules { errors_of, is_scored, is_supported, optics_of }
import ./sample { Reflectance, Sample }

pub type Model {
  optics: Optics,
  readings: List<Reflectance>,
  noise: F64,
  pub readonly axes: List<Axis>,     // one for each unknown layer
  pub readonly thinnest: List<F64>,  // each layer's lower limit
  pub readonly sample: ProofOnly<Sample>,
}
  claim optics_of(@sample) is some(optics) and identical(optics, @optics)
  claim identical(@readings, @sample.reflectance) and identical(@noise, F64(@sample.noise))

// A thickness for each layer, and how well it matches the readings. Only a model can make one.
pub type Fit {
  pub readonly thickness: List<F64>,
  pub readonly chi_square: F64,  // the sum of the squared residuals
  pub readonly misfit: F64,      // their root mean square, which noise alone makes about 1
}

// A layer whose thickness may vary. Away from a resonance, the spectrum is nearly linear over one
// `stride` of it.
pub data Axis { layer: Size, low: F64, high: F64, stride: F64 }

const strides_per_fringe = 12.0
const spectrum_overhead = 32

pub fn Model.new(sample: Sample) -> Model {
  claim identical(result.sample, sample)

  optics = Optics(sample)
  var axes = List<Axis>()
  for at, layer in sample.layers {
    if not layer.is_unknown() { continue }
    stride = optics.fringe_nm(at) / strides_per_fringe
    axes.push(Axis { layer: at, low: layer.min_nm, high: layer.max_nm, stride })
  }

  thinnest = sample.layers.map(layer => F64(layer.min_nm))
  Model {
    optics,
    readings: sample.reflectance,
    noise: sample.noise,
    axes,
    thinnest,
    sample: proof_only(sample),
  }
}

// Returns how far the calculated spectrum is from each reading, in units of the noise.
pub fn Model.residuals(self, thickness: [F64]) -> List<F64> {
  claim identical(result, errors_of(@sample, thickness))

  var residuals = @optics.spectrum(thickness)
  for at, edit residual in residuals { residual = (residual - @readings[at]) / @noise }
  residuals
}

pub fn Model.fit_at(self, take thickness: List<F64>) -> Fit {
  claim identical(result.thickness, old thickness) and is_scored(result, @sample)

  residuals = @residuals(thickness)
  chi_square = squared_length(residuals)
  Fit { thickness, chi_square, misfit: (chi_square / F64(residuals.size)).sqrt() }
}

fn squared_length(values: [F64]) -> F64 {
  claim same as rules.sum_of_squares

  math.dot(values, values)
}

// What a whole range of thicknesses has to offer. None of them has a chi-square under `floor`.
pub data Prospect { floor: F64, bend: F64 }

pub fn Model.prospect(self, thinnest: [F64], thickest: [F64]) -> Prospect {
  var floor = 0.0, bend = 0.0
  for at, band in @optics.bands(thinnest, thickest) {
    gap = max(max(band.low - @readings[at], @readings[at] - band.high), 0.0)
    floor += (gap / @noise).powi(2)
    bend = max(bend, band.bend)
  }

  Prospect { floor, bend }
}

// Noise alone takes the true thickness past this limit less than once in 10,000 spots.
pub fn Model.max_chi_square(self) -> F64 { (F64(@readings.size).sqrt() + 3.0).powi(2) }

// This goes back to the readings, so it doesn't matter where the thicknesses came from.
pub fn Model.supports(self, thickness: [F64]) -> Bool {
  claim result == is_supported(@sample, thickness)

  @fit_at(thickness).chi_square <= @max_chi_square()
}

// Returns the time that one spectrum takes, in units of one layer at one wavelength.
pub fn Model.spectrum_cost(self) -> Int { @readings.size * @thinnest.size + spectrum_overhead }
