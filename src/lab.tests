// Makes samples for the tests. Their readings come from the textbook's characteristic matrices,
// which share no code or formula with the server's optics.
import json
import math { tau }
import random
import ./model { Axis, Fit, Model }
import ./sample { Layer, Material, Sample, Wavelength }
import ./sent_sample { SentSample }

pub const silicon = Material { n: [3.88], k: [0.02] }
pub const glass = Material { n: [1.5] }
pub const silver = Material { n: [0.06], k: [4.2] }

// A transparent material whose index falls with the wavelength, by Cauchy's formula.
pub fn cauchy(a: F64, b_nm2: F64, wavelengths: [Wavelength]) -> Material {
  var n = List<sample.RefractiveIndex>()
  for wavelength in wavelengths { n.push(a + b_nm2 / wavelength.powi(2)) }
  Material { n }
}

pub fn layer(name: Str, n: F64, min_nm: F64, max_nm: F64) -> Layer {
  Layer { name, material: Material { n: [n] }, min_nm, max_nm }
}

pub fn absorbing(name: Str, n: F64, k: F64, min_nm: F64, max_nm: F64) -> Layer {
  Layer { name, material: Material { n: [n], k: [k] }, min_nm, max_nm }
}

pub fn oxide(max_nm: F64) -> Layer { layer("oxide", 1.46, 0.0, max_nm) }
pub fn nitride(max_nm: F64) -> Layer { layer("nitride", 2.02, 0.0, max_nm) }

pub fn known(name: Str, material: Material, nm: F64) -> Layer {
  Layer { name, material, min_nm: nm, max_nm: nm }
}

// At this one color, oxide looks the same again after each `laser_period` nm.
pub const laser: List<Wavelength> = [584.0]
pub const laser_period = 200.0

// Returns `count` wavelengths from 400 to 800 nm.
pub fn visible(count: Int) -> List<Wavelength> {
  var wavelengths = List<Wavelength>()
  for at in 0..count { wavelengths.push(400.0 + 400.0 * F64(at) / F64(count - 1)) }
  wavelengths
}

// Returns a sample with exact readings.
pub fn sample_of(
  layers: [Layer],
  thickness: [F64],
  wavelengths: [Wavelength],
  substrate: Material = silicon,
) -> Sample {
  var reflectance = List<sample.Reflectance>()
  for at, wavelength in wavelengths {
    var electric = (1.0, 0.0), magnetic = index(substrate, at)
    for depth, film in reverse layers {
      n = index(film.material, at)
      (a, b) = times(n, (tau * thickness[depth] / wavelength, 0.0))
      cos = (a.cos() * b.cosh(), -a.sin() * b.sinh())
      i_sin = (-a.cos() * b.sinh(), a.sin() * b.cosh())
      above = plus(times(cos, electric), times(times(i_sin, inverse(n)), magnetic))
      magnetic = plus(times(times(i_sin, n), electric), times(cos, magnetic))
      electric = above
    }

    (y, z) = times(magnetic, inverse(electric))
    reflectance.push(((1.0 - y).powi(2) + z * z) / ((1.0 + y).powi(2) + z * z))
  }

  Sample { wavelengths_nm: wavelengths, reflectance, noise: 0.002, layers, substrate }
}

// The ways that a spot can turn out by itself.
pub type Kind = clear | doubtful | unfit | garbled

pub fn sample_text(kind: Kind) -> Text {
  match kind {
    :clear => json.encode(sample_of([oxide(300.0)], [250.0], visible(4)))
    :doubtful => json.encode(sample_of([oxide(300.0)], [250.0], laser))
    :unfit => json.encode(sample_of([oxide(300.0)], [700.0], visible(4)))
    :garbled => sample_text(:clear).replace("noise", "noose")
  }
}

// Returns readings from near the bottom of a fringe, where two fits lie close together.
pub fn twin_fits(min_nm: F64 = 50.0, max_nm: F64 = 150.0) -> Sample {
  Sample {
    wavelengths_nm: [630.0, 636.0],
    reflectance: [0.0853, 0.0858],
    noise: 0.0005,
    layers: [layer("oxide", 1.46, min_nm, max_nm)],
    substrate: silicon,
  }
}

// Returns readings at six colors, which is how the owner gives examples of tolerances.
pub fn six_colors(layers: [Layer], reflectance: [sample.Reflectance]) -> Sample {
  Sample { wavelengths_nm: visible(6), reflectance, noise: 0.001, layers, substrate: silicon }
}

// Like `six_colors`, but a reading may be skipped.
pub fn with_gaps(film: Layer, reflectance: [sample.Reflectance?]) -> SentSample {
  SentSample {
    wavelengths_nm: visible(6),
    reflectance,
    noise: 0.001,
    layers: [film],
    substrate: silicon,
  }
}

// Returns readings of 265 nm of oxide, with one skipped.
pub fn gapped_oxide() -> SentSample {
  with_gaps(oxide(600.0), [0.3406, 0.1272, none, 0.2694, 0.3377, 0.3464])
}

// Returns one reading of oxide, whose fits are 46.84, 172.02 and 266.02 nm.
pub fn one_reading() -> SentSample {
  with_gaps(oxide(350.0), [none, none, none, 0.2660, none, none])
}

// Returns readings of 265 nm of oxide, under a lamp that's 2% high.
pub fn bright_oxide(gain_tolerance: F64) -> Sample {
  readings = six_colors([oxide(600.0)], [0.3474, 0.1297, 0.1330, 0.2748, 0.3445, 0.3533])
  Sample { ..readings, gain_tolerance }
}

// Returns readings of 265 nm of oxide, under a known cap whose n is 0.04 low, and a dim lamp.
pub fn capped_oxide() -> Sample {
  cap = Layer { ..layer("nitride", 2.0, 40.0, 40.0), n_tolerance: 0.1 }
  readings = six_colors([cap, oxide(600.0)], [0.1695, 0.5194, 0.3076, 0.0225, 0.1289, 0.3003])
  Sample { ..readings, gain_tolerance: 0.03 }
}

// Returns the layer as it really is, with `shift` added to its n.
pub fn shifted(film: Layer, shift: F64) -> Layer {
  var n = List<sample.RefractiveIndex>()
  for value in film.material.n { n.push(value + shift) }
  Layer { ..film, material: Material { ..film.material, n }, n_tolerance: 0.0 }
}

// Scales the readings by a lamp's gain.
pub fn with_gain(exact: Sample, gain: F64, gain_tolerance: F64) -> Sample {
  var reflectance = List<sample.Reflectance>()
  for reading in exact.reflectance { reflectance.push(gain * reading) }
  Sample { ..exact, reflectance, gain_tolerance }
}

// Adds as much noise to the readings as the sample says that they have.
pub fn with_noise(exact: Sample, edit rng: random.Rng) -> Sample {
  var reflectance = List<sample.Reflectance>()
  for reading in exact.reflectance { reflectance.push(reading + exact.noise * rng.normal()) }
  Sample { ..exact, reflectance }
}

// Returns noisy readings of two unknown layers of up to 200 nm. Few colors leave room for ties.
pub fn random_pair(edit rng: random.Rng, colors: Int) -> Sample {
  var wavelengths = List<Wavelength>()
  for _ in 0..colors { wavelengths.push(between(edit rng, 400.0, 800.0)) }
  layers = ["top", "under"].map(name => layer(name, between(edit rng, 1.2, 3.0), 0.0, 200.0))
  truth = layers.map(film => between(edit rng, 0.0, film.max_nm))
  with_noise(sample_of(layers, truth, wavelengths), edit rng)
}

// Pairs of layers whose ties lie in several patches or valleys, close together.
pub type Patchy = poly_on_glass | poly_on_silicon | film_on_metal

pub fn random_patchy(edit rng: random.Rng, patchy: Patchy) -> Sample {
  (top, under) = match patchy {
    :poly_on_glass => (
      absorbing("top", between(edit rng, 3.5, 4.0), 0.05, 0.0, 20.0)
        .thicker_by(between(edit rng, 0.0, 100.0)),
      absorbing("under", between(edit rng, 2.3, 3.9), 0.0, 0.0, 30.0)
        .thicker_by(between(edit rng, 0.0, 80.0)),
    )
    :poly_on_silicon => (
      absorbing("top", between(edit rng, 3.8, 4.0), 0.05, 0.0, 20.0)
        .thicker_by(between(edit rng, 35.0, 45.0)),
      absorbing("under", between(edit rng, 2.4, 2.6), 0.0, 0.0, 30.0)
        .thicker_by(between(edit rng, 55.0, 65.0)),
    )
    :film_on_metal => (
      absorbing("top", between(edit rng, 2.0, 4.0), 0.05, 0.0, between(edit rng, 10.0, 20.0)),
      absorbing("under", between(edit rng, 1.2, 1.6), between(edit rng, 1.5, 2.0), 0.0, 20.0),
    )
  }

  colors: List<Wavelength> = if patchy is :film_on_metal {
    [600.0, 630.0, 660.0]
  } else {
    visible(2)
  }

  truth = [top, under].map(film => between(edit rng, film.min_nm, film.max_nm))
  exact =
    sample_of([top, under], truth, colors, if patchy is :poly_on_silicon { silicon } else { glass })
  with_noise(Sample { ..exact, noise: between(edit rng, 0.0005, 0.002) }, edit rng)
}

fn Layer.thicker_by(self, nm: F64) -> Layer {
  Layer { ..self, min_nm: @min_nm + nm, max_nm: @max_nm + nm }
}

// The shapes that a search has to cope with: limits that are within a fringe, and resonances.
pub type Stack = narrow | narrow_pair | metal_cavity | layered_cavity

// Returns exact readings of a stack, and its true thicknesses.
pub fn random_stack(edit rng: random.Rng, stack: Stack) -> (Sample, List<F64>) {
  var wavelengths = List<Wavelength>()
  colors = match stack {
    :narrow => 1
    :narrow_pair => 2 + rng.below(3)
    :metal_cavity | :layered_cavity => [1, 3, 20][rng.below(3)]
  }

  for _ in 0..colors { wavelengths.push(between(edit rng, 400.0, 800.0)) }
  spacer = layer("spacer", 1.46, 50.0, 600.0)
  (high, low) = (Material { n: [3.5] }, Material { n: [1.46] })
  layers: List<Layer> = match stack {
    :narrow => [narrow_layer(edit rng, "top")]
    :narrow_pair => [narrow_layer(edit rng, "top"), narrow_layer(edit rng, "under")]
    :metal_cavity => [known("mirror", silver, between(edit rng, 20.0, 50.0)), spacer]
    :layered_cavity => [
      known("1", high, 45.0),
      known("2", low, 108.0),
      known("3", high, 45.0),
      spacer,
      known("4", high, 45.0),
      known("5", low, 108.0),
    ]
  }

  truth = layers.map(film => between(edit rng, film.min_nm, film.max_nm))
  exact =
    sample_of(layers, truth, wavelengths, if stack is :metal_cavity { silver } else { silicon })
  (Sample { ..exact, noise: [0.002, 0.0005, 0.0001][rng.below(3)] }, truth)
}

// Stacks with one unknown layer and one shifted layer, so that a scan can cover them.
pub type Shifting = own_layer | thick_layer | thin_cap | thick_base | cavity

// Returns noisy readings of a stack whose gain and shift may each be a little past its tolerance.
pub fn random_shifting(edit rng: random.Rng, shifting: Shifting) -> Sample {
  var wavelengths = List<Wavelength>()
  for _ in 0..[1, 2, 3, 6][rng.below(4)] { wavelengths.push(between(edit rng, 400.0, 800.0)) }
  n_tolerance = [0.01, 0.05, 0.2][rng.below(3)]
  min_nm = if shifting is :thick_layer { between(edit rng, 500.0, 2000.0) } else { 0.0 }
  sought =
    layer("sought", between(edit rng, 1.3, 2.6), min_nm, min_nm + [50.0, 250.0][rng.below(2)])
  other = Material { n: [between(edit rng, 1.3, 2.6)] }
  layers: List<Layer> = match shifting {
    :own_layer | :thick_layer => [Layer { ..sought, n_tolerance }]
    :thin_cap => [
      Layer { ..known("cap", other, between(edit rng, 5.0, 100.0)), n_tolerance },
      sought,
    ]
    :thick_base => [
      sought,
      Layer { ..known("base", other, between(edit rng, 500.0, 3000.0)), n_tolerance },
    ]
    :cavity => [known("mirror", silver, 25.0), Layer { ..sought, n_tolerance }]
  }

  films = layers.map(film => shifted(film, film.n_tolerance * between(edit rng, -1.1, 1.1)))
  truth = layers.map(film => between(edit rng, film.min_nm, film.max_nm))
  exact = sample_of(films, truth, wavelengths, if shifting is :cavity { silver } else { silicon })
  gain_tolerance = [0.0, 0.01, 0.05][rng.below(3)]
  lit = with_gain(exact, 1.0 + gain_tolerance * between(edit rng, -1.1, 1.1), gain_tolerance)
  with_noise(
    Sample { ..lit, layers, noise: [0.003, 0.001, 0.0001, 0.000_001][rng.below(4)] },
    edit rng,
  )
}

// What a faint film's n is close to.
pub type Likeness = substrate | air | substrate_under_cap | substrate_past_trace | absorber

// Returns noisy readings of a thin film that a shift of its n could hide, or nearly.
pub fn random_faint(edit rng: random.Rng, likeness: Likeness) -> Sample {
  (n, k) =
    (between(edit rng, 1.3, 4.0), if likeness is :absorber { 2.0 * rng.float() } else { 0.0 })
  n_tolerance = [0.02, 0.1, 0.2][rng.below(3)]
  own_n = (if likeness is :air { 1.0 } else { n }) + n_tolerance * between(edit rng, -1.2, 1.2)
  film = Layer {
    name: "film",
    material: Material { n: [own_n], k: [k] },
    min_nm: 0.0,
    max_nm: [3.0, 8.0, 20.0, 100.0][rng.below(4)],
    n_tolerance,
  }

  layers: List<Layer> = match likeness {
    :substrate | :air | :absorber => [film]
    :substrate_under_cap => [known("cap", glass, between(edit rng, 2.0, 100.0)), film]
    :substrate_past_trace => [film, known("trace", glass, 0.3)]
  }

  films = layers.map(real => shifted(real, real.n_tolerance * between(edit rng, -0.9, 0.9)))
  truth = layers.map(real => between(edit rng, real.min_nm, real.max_nm))
  exact = sample_of(films, truth, visible(2 + rng.below(5)), Material { n: [n], k: [k] })
  lit = with_gain(exact, 1.0, [0.0, 0.03][rng.below(2)])
  with_noise(Sample { ..lit, layers, noise: [0.001, 0.0003, 0.0001][rng.below(3)] }, edit rng)
}

// Returns the best point at this thickness of the one unknown layer, over a range of shifts. It
// scans them, and closes in on each dip by thirds, so it shares no step with a descent.
pub fn best_over_shifts(model: Model, nm: F64, shifts: Axis) -> Fit {
  scan = List.filled_by(81, step => fit_on_scan(model, nm, shifts, F64(step)))
  var dips = List<Fit>()
  for step, fit in scan {
    (before, after) = (max(step - 1, 0), min(step + 1, 80))
    if fit.chi_square > min(scan[before].chi_square, scan[after].chi_square) { continue }
    var low = F64(before), high = F64(after)
    for _ in 0..40 {
      thirds = [1.0, 2.0].map(part => low + part * (high - low) / 3.0)
      heights = thirds.map(third => fit_on_scan(model, nm, shifts, third).chi_square)
      if heights[0] < heights[1] { high = thirds[1] } else { low = thirds[0] }
    }

    dips.extend([fit, fit_on_scan(model, nm, shifts, low)])
  }

  dips.min_by(fit => fit.chi_square) else panic("a scan has a dip")
}

fn fit_on_scan(model: Model, nm: F64, shifts: Axis, step: F64) -> Fit {
  var point = model.origin
  point[model.axes[0].slot] = nm
  point[shifts.slot] = shifts.low + (shifts.high - shifts.low) * step / 80.0
  model.fit_at(point)
}

fn narrow_layer(edit rng: random.Rng, name: Str) -> Layer {
  min_nm = between(edit rng, 0.0, 300.0)
  layer(name, between(edit rng, 1.3, 2.6), min_nm, min_nm + between(edit rng, 5.0, 30.0))
}

pub fn between(edit rng: random.Rng, low: F64, high: F64) -> F64 {
  low + (high - low) * rng.float()
}

type Pair = (F64, F64)

fn index(material: Material, at: Int) -> Pair {
  (material.n[at % material.n.size], -material.k[at % material.k.size])
}

fn plus(a: Pair, b: Pair) -> Pair { (a.0 + b.0, a.1 + b.1) }
fn times(a: Pair, b: Pair) -> Pair { (a.0 * b.0 - a.1 * b.1, a.0 * b.1 + a.1 * b.0) }
fn inverse(a: Pair) -> Pair { times((a.0, -a.1), (1.0 / (a.0 * a.0 + a.1 * a.1), 0.0)) }
