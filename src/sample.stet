// What an instrument supplies for one spot: its readings, and the stack of layers under them.
import json { Json }
import ./rules { is_tolerated, names_layers, names_shifts, shifts_of, stack_of }
import ./units { ByLayer, Name, Nanometers }

const max_readings = 4096
const max_layers = 8

pub type Wavelength = F64 where 10.0 <= it <= 100_000.0
pub type Reflectance = F64 where -0.5 <= it <= 1.5  // Noise can take a reading outside 0 to 1.
pub type Noise = F64 where 0.000_001 <= it <= 1.0
pub type RefractiveIndex = F64 where 0.01 <= it <= 100.0
pub type Extinction = F64 where 0.0 <= it <= 200.0

// How far a value may be off. It's a hard limit, and also counts as this many standard deviations.
pub type Tolerance = F64 where 0.0 <= it <= 0.2
pub const deviations_per_tolerance = 3.0

// Each list has a value for every wavelength, or one value for them all.
pub data Material { n: List<RefractiveIndex>, k: List<Extinction> = [0.0] }

pub fn Material.covers(self, wavelength_count: Int) -> Bool {
  (@n.size == 1 or @n.size == wavelength_count) and (@k.size == 1 or @k.size == wavelength_count)
}

pub data Layer {
  name: Name,
  material: Material,
  min_nm: Nanometers,
  max_nm: Nanometers,
  n_tolerance: Tolerance = 0.0,
}
  where min_nm <= max_nm, "has min_nm above max_nm",
    material.n.all(n => n_tolerance <= n / 2.0), "has n_tolerance above half of its lowest n"

// A layer whose limits are equal has a known thickness, and isn't searched or reported.
pub fn Layer.is_unknown(self) -> Bool { @min_nm < @max_nm }

// It has a reading at every wavelength. An instrument's sample is read as a SentSample.
pub data Sample {
  wavelengths_nm: List<Wavelength>,
  reflectance: List<Reflectance>,
  noise: Noise,  // the standard deviation of one reading
  gain_tolerance: Tolerance = 0.0,
  layers: List<Layer>,  // from the air down
  substrate: Material,
}
  where flaw_in(
    wavelengths_nm.size,
    reflectance.size,
    not reflectance.is_empty(),
    layers,
    substrate,
  ) is none

pub Sample is Json

// Says how a sample's parts don't go together, before or after its skipped readings are cut out.
pub fn flaw_in(
  wavelength_count: Int,
  reflectance_count: Int,
  has_reading: Bool,
  layers: [Layer],
  substrate: Material,
) -> Str? {
  if not (1 <= wavelength_count <= max_readings) { return "needs 1 to 4096 wavelengths" }
  if reflectance_count != wavelength_count { return "needs one reflectance for each wavelength" }
  if not has_reading { return "needs a reflectance that isn't null" }
  if not (1 <= layers.size <= max_layers) { return "needs 1 to 8 layers" }
  if not layers.any(layer => layer.is_unknown()) {
    return "needs a layer whose min_nm is below its max_nm"
  }

  if not has_distinct_names(layers) { return "needs a different name for each layer" }
  is_covered = substrate.covers(wavelength_count)
    and layers.all(layer => layer.material.covers(wavelength_count))
  if not is_covered {
    return "needs each n and k to have one value, or one for each wavelength"
  }

  none
}

pub fn has_distinct_names(layers: [Layer]) -> Bool {
  layers.all(layer => layers.count(other => other.name == layer.name) == 1)
}

// Picks the unknown layers' values from a list that has one for every layer.
pub fn Sample.by_layer(self, values: [F64]) -> ByLayer {
  require values.size == @layers.size
  claim names_layers(result, self, values)

  var named = ByLayer()
  for at, layer in @layers {
    if layer.is_unknown() { named[layer.name] = values[at] }
  }

  named
}

// Returns a thickness for every layer, given those of the unknown ones.
pub fn Sample.stack(self, named: ByLayer) -> List<F64> {
  claim identical(result, stack_of(self, named))

  @layers.map(layer => if layer.is_unknown() { named[layer.name] } else { F64(layer.min_nm) })
}

// Returns the gain if it's one to report.
pub fn Sample.fitted_gain(self, gain: F64) -> F64? {
  if @gain_tolerance > 0.0 { gain } else { none }
}

pub fn Sample.has_shifts(self) -> Bool { @layers.any(layer => layer.n_tolerance > 0.0) }

// Picks the shifts to report from a fit's. Returns none if no layer has a tolerance.
pub fn Sample.fitted_shifts(self, n_shift: [F64]) -> ByLayer? {
  claim names_shifts(result, self, n_shift)

  if not @has_shifts() { return none }
  var named = ByLayer()
  for at, layer in @layers {
    if layer.n_tolerance > 0.0 { named[layer.name] = n_shift[at] }
  }

  named
}

// Returns a shift for every layer, given those that are reported, or no shifts if none are.
pub fn Sample.shifts(self, told: ByLayer?) -> List<F64> {
  claim identical(result, shifts_of(self, told))

  named = told else return []
  @layers.map(layer => if layer.n_tolerance > 0.0 { named[layer.name] } else { 0.0 })
}

// The gain's slack is for binary numbers, in which 1.018 - 1 is a little over 0.018.
pub fn Sample.allows(self, gain: F64, n_shift: [F64]) -> Bool {
  require n_shift.size <= @layers.size
  claim result == is_tolerated(self, gain, n_shift)

  (gain - 1.0).abs() <= @gain_tolerance + 1e-15
    and every at, shift in n_shift { shift.abs() <= @layers[at].n_tolerance }
}
