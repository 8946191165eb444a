// Compares a guess at the thicknesses with one spot's readings.
import math
import ./lamp
import ./optics { Optics }
import ./rules { errors_of, is_scored, is_supported, optics_of }
import ./sample { Reflectance, Sample, deviations_per_tolerance }

pub type Model {
  optics: Optics,
  readings: List<Reflectance>,
  noise: F64,
  gain_tolerance: F64,
  pub readonly axes: List<Axis>,     // one for each unknown layer
  pub readonly thinnest: List<F64>,  // each layer's lower limit
  pub readonly sample: ProofOnly<Sample>,
}
  claim optics_of(@sample) is some(optics) and identical(optics, @optics)
  claim identical(@readings, @sample.reflectance) and identical(@noise, F64(@sample.noise))
  claim identical(@gain_tolerance, F64(@sample.gain_tolerance))

// A thickness for each layer, and how well it matches the readings. Only a model can make one.
pub type Fit {
  pub readonly thickness: List<F64>,
  pub readonly gain: F64,
  pub readonly chi_square: F64,  // the sum of the squared residuals
  pub readonly misfit: F64,      // the root of that over the number of readings
}

// A layer whose thickness may vary. Away from a resonance, the spectrum is nearly linear over one
// `stride` of it.
pub data Axis { layer: Size, low: F64, high: F64, stride: F64 }

const strides_per_fringe = 12.0
const spectrum_overhead = 32

pub fn Model.new(sample: Sample) -> Model {
  claim identical(result.sample, sample)

  optics = Optics(sample)
  var axes = List<Axis>()
  for at, layer in sample.layers {
    if not layer.is_unknown() { continue }
    stride = optics.fringe_nm(at) / strides_per_fringe
    axes.push(Axis { layer: at, low: layer.min_nm, high: layer.max_nm, stride })
  }

  thinnest = sample.layers.map(layer => F64(layer.min_nm))
  Model {
    optics,
    readings: sample.reflectance,
    noise: sample.noise,
    gain_tolerance: sample.gain_tolerance,
    axes,
    thinnest,
    sample: proof_only(sample),
  }
}

// Returns the residuals at the gain that suits these thicknesses best.
pub fn Model.residuals(self, thickness: [F64]) -> List<F64> {
  spectrum = @optics.spectrum(thickness)
  gain = @best_gain(spectrum)
  @errors(spectrum, gain)
}

pub fn Model.fit_at(self, take thickness: List<F64>) -> Fit {
  claim identical(result.thickness, old thickness) and is_scored(result, @sample)

  spectrum = @optics.spectrum(thickness)
  gain = @best_gain(spectrum)
  chi_square = squared_length(@errors(spectrum, gain))
  Fit { thickness, gain, chi_square, misfit: (chi_square / F64(@readings.size)).sqrt() }
}

fn Model.best_gain(self, spectrum: [F64]) -> F64 {
  lamp.best_gain(spectrum, @readings, @noise, @gain_tolerance)
}

// Returns how far the spectrum is from each reading, and then how far the gain is from 1, in
// standard deviations.
fn Model.errors(self, take spectrum: List<F64>, gain: F64) -> List<F64> {
  claim identical(result, errors_of(@sample, old spectrum, gain))

  for at, edit value in spectrum { value = (gain * value - @readings[at]) / @noise }
  if @gain_tolerance > 0.0 {
    spectrum.push(deviations_per_tolerance * (gain - 1.0) / @gain_tolerance)
  }

  spectrum
}

fn squared_length(values: [F64]) -> F64 {
  claim same as rules.sum_of_squares

  math.dot(values, values)
}

// What a whole range of thicknesses has to offer. None of them has a chi-square under `floor`.
pub data Prospect { floor: F64, bend: F64 }

pub fn Model.prospect(self, thinnest: [F64], thickest: [F64]) -> Prospect {
  bands = @optics.bands(thinnest, thickest)
  var bend = 0.0
  for band in bands { bend = max(bend, band.bend) }
  Prospect { floor: lamp.floor(bands, @readings, @noise, @gain_tolerance), bend }
}

// Noise alone takes the true thickness past this limit less than once in 10,000 spots.
pub fn Model.max_chi_square(self) -> F64 { (F64(@readings.size).sqrt() + 3.0).powi(2) }

// This goes back to the readings, so it doesn't matter where the numbers came from.
pub fn Model.supports(self, thickness: [F64], gain: F64 = 1.0) -> Bool {
  claim result == is_supported(@sample, thickness, gain)

  squared_length(@errors(@optics.spectrum(thickness), gain)) <= @max_chi_square()
}

// Returns the time that one spectrum takes, in units of one layer at one wavelength.
pub fn Model.spectrum_cost(self) -> Int { @readings.size * @thinnest.size + spectrum_overhead }
