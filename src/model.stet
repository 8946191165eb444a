// Compares a guess with one spot's readings. A guess is a *point*: a list of each layer's
// thickness, followed by each layer's shift of n if any layer has a tolerance.
import math
import ./lamp
import ./optics { Optics }
import ./rules { errors_of, is_scored, is_supported, optics_of }
import ./sample { Reflectance, Sample, deviations_per_tolerance }

pub type Model {
  optics: Optics,
  readings: List<Reflectance>,
  noise: F64,
  gain_tolerance: F64,
  n_tolerances: List<F64>,
  pub readonly axes: List<Axis>,   // one for each unknown layer, and then each that may be shifted
  pub readonly origin: List<F64>,  // the point with each layer at its lower limit, and no shift
  pub readonly sample: ProofOnly<Sample>,
}
  claim optics_of(@sample) is some(optics) and identical(optics, @optics)
  claim identical(@readings, @sample.reflectance) and identical(@noise, F64(@sample.noise))
  claim identical(@gain_tolerance, F64(@sample.gain_tolerance))
  claim identical(@n_tolerances, @sample.layers.map(layer => F64(layer.n_tolerance)))

// A point and its best gain, and how well they match the readings. Only a model can make one.
pub type Fit {
  pub readonly thickness: List<F64>,
  pub readonly gain: F64,
  pub readonly n_shift: List<F64>,
  pub readonly chi_square: F64,  // the sum of the squared residuals
  pub readonly misfit: F64,      // the root of that over the number of readings
}

pub fn Fit.point(self) -> List<F64> { @thickness + @n_shift }

pub fn Fit.along(self, axis: Axis) -> F64 {
  if axis.is_shift() { @n_shift[axis.layer] } else { @thickness[axis.layer] }
}

// A layer's thickness or shift that may vary, and its `slot` in a point. Away from a resonance, the
// spectrum is nearly linear over one stride of it.
pub data Axis {
  layer: Size,
  slot: Size,
  low: F64,
  high: F64,
  stride: F64,
  shrinking_per_nm: F64 = 0.0,  // A shift turns a thicker layer's phase faster.
}

pub fn Axis.is_shift(self) -> Bool { @slot != @layer }

pub fn Axis.stride_at(self, point: [F64]) -> F64 {
  @stride / (1.0 + @shrinking_per_nm * point[@layer])
}

const strides_per_fringe = 12.0
const spectrum_overhead = 32

// Changing n by this fraction changes what a layer's faces reflect by about as much as a stride of
// phase does.
const stride_of_index = 0.125

pub fn Model.new(sample: Sample) -> Model {
  claim identical(result.sample, sample)

  optics = Optics(sample)
  n_tolerances = sample.layers.map(layer => F64(layer.n_tolerance))
  most_shift = if sample.has_shifts() { n_tolerances[..] } else { [] }
  var axes = List<Axis>()
  for at, layer in sample.layers {
    if not layer.is_unknown() { continue }
    stride = optics.fringe_nm(at, most_shift) / strides_per_fringe
    axes.push(Axis { layer: at, slot: at, low: layer.min_nm, high: layer.max_nm, stride })
  }

  for at in 0..most_shift.size {
    if shift_axis(sample, at) is some(axis) { axes.push(axis) }
  }

  Model {
    optics,
    readings: sample.reflectance,
    noise: sample.noise,
    gain_tolerance: sample.gain_tolerance,
    axes,
    origin: sample.layers.map(layer => F64(layer.min_nm)) + most_shift.map(_ => 0.0),
    n_tolerances,
    sample: proof_only(sample),
  }
}

// Returns none if the layer's tolerance is too small to change any of its n.
fn shift_axis(sample: Sample, layer: Size) -> Axis? {
  tolerance = F64(sample.layers[layer].n_tolerance)
  lowest_n = F64(sample.layers[layer].material.n.min() else panic("a material has an n"))
  if lowest_n - tolerance == lowest_n { return none }

  // In d nm, a shift of wavelength / 2d takes a color through a whole fringe.
  shortest_nm = F64(sample.wavelengths_nm.min() else panic("a sample has a wavelength"))
  stride = stride_of_index * (lowest_n - tolerance)
  Axis {
    layer,
    slot: sample.layers.size + layer,
    low: -tolerance,
    high: tolerance,
    stride,
    shrinking_per_nm: stride * strides_per_fringe * 2.0 / shortest_nm,
  }
}

fn Model.layer_count(self) -> Int { @n_tolerances.size }

pub fn Model.has_shifts(self) -> Bool { @origin.size > @layer_count() }
pub fn Model.has_tolerances(self) -> Bool { @gain_tolerance > 0.0 or @has_shifts() }

// A layer is faint if a shift can take away half or more of the contrast that makes it visible.
pub fn Model.has_faint_layer(self) -> Bool {
  @axes.any(axis => axis.is_shift() and @optics.least_contrast(axis.layer) <= 2.0 * axis.high)
}

// Returns the point that has these thicknesses, and no shift.
pub fn Model.point_at(self, thickness: [F64]) -> List<F64> { thickness + @origin[@layer_count()..] }

// Returns the residuals at a point that's just beside the fit's. Their slope breaks where the best
// gain meets its limit, so the gain is held there or left free, as it is at the fit.
pub fn Model.residuals(self, point: [F64], beside: Fit) -> List<F64> {
  n_shift = point[@layer_count()..]
  spectrum = @optics.spectrum(point[..@layer_count()], n_shift)
  gain = if 1.0 - @gain_tolerance < beside.gain < 1.0 + @gain_tolerance {
    1.0 + lamp.best_drift(spectrum, @readings, @noise, @gain_tolerance)
  } else {
    beside.gain
  }

  @errors(spectrum, gain, n_shift)
}

pub fn Model.fit_at(self, take point: List<F64>) -> Fit {
  claim identical(result.thickness + result.n_shift, old point) and is_scored(result, @sample)

  Trial { fit, .. } = @trial_at(point)
  fit
}

// A descent needs a fit's residuals for its next step, but they're too large to keep with each fit.
pub data Trial { fit: Fit, residuals: List<F64> }

pub fn Model.trial_at(self, take point: List<F64>) -> Trial {
  claim identical(result.fit.thickness + result.fit.n_shift, old point)
  claim is_scored(result.fit, @sample)

  n_shift = point.split_off(@layer_count())
  spectrum = @optics.spectrum(point, n_shift)
  gain = lamp.best_gain(spectrum, @readings, @noise, @gain_tolerance)
  residuals = @errors(spectrum, gain, n_shift)
  chi_square = squared_length(residuals)
  misfit = (chi_square / F64(@readings.size)).sqrt()
  Trial { fit: Fit { thickness: point, gain, n_shift, chi_square, misfit }, residuals }
}

// Returns how far the spectrum is from each reading, the gain from 1 and each shift from 0, in
// standard deviations.
fn Model.errors(self, take spectrum: List<F64>, gain: F64, n_shift: [F64]) -> List<F64> {
  claim identical(result, errors_of(@sample, old spectrum, gain, n_shift))

  for at, edit value in spectrum { value = (gain * value - @readings[at]) / @noise }
  if @gain_tolerance > 0.0 { spectrum.push(deviations(gain - 1.0, @gain_tolerance)) }
  for at, shift in n_shift { spectrum.push(deviations(shift, @n_tolerances[at])) }
  spectrum
}

// What has no tolerance never strays.
fn deviations(stray: F64, tolerance: F64) -> F64 {
  if tolerance > 0.0 { deviations_per_tolerance * stray / tolerance } else { 0.0 }
}

fn squared_length(values: [F64]) -> F64 {
  claim same as rules.sum_of_squares

  math.dot(values, values)
}

// What a whole range of points has to offer. None of them has a chi-square under `floor`.
pub data Prospect { floor: F64, bend: F64 }

pub fn Model.prospect(self, lowest: [F64], highest: [F64]) -> Prospect {
  layers = @layer_count()
  bands = @optics.bands(lowest[..layers], highest[..layers], lowest[layers..], highest[layers..])
  var floor = lamp.floor(bands, @readings, @noise, @gain_tolerance), bend = 0.0
  for band in bands { bend = max(bend, band.bend) }
  for slot in layers..lowest.size {
    least_shift = F64(0.0).clamp(lowest[slot], highest[slot])
    floor += deviations(least_shift, @n_tolerances[slot - layers]).powi(2)
  }

  Prospect { floor, bend }
}

// Noise alone takes the true thickness past this limit less than once in 10,000 spots.
pub fn Model.max_chi_square(self) -> F64 { (F64(@readings.size).sqrt() + 3.0).powi(2) }

// This goes back to the readings, so it doesn't matter where the numbers came from.
pub fn Model.supports(self, thickness: [F64], gain: F64 = 1.0, n_shift: [F64] = []) -> Bool {
  claim result == is_supported(@sample, thickness, gain, n_shift)

  squared_length(@errors(@optics.spectrum(thickness, n_shift), gain, n_shift)) <= @max_chi_square()
}

// Returns the time that one spectrum takes, in units of one layer at one wavelength. With shifts,
// each interface is worked out again too, which adds about a quarter.
pub fn Model.spectrum_cost(self) -> Int {
  plain = @readings.size * @layer_count()
  plain + spectrum_overhead + if @has_shifts() { plain / 4 } else { 0 }
}
