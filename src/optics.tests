import random
import ./lab {
  between, glass, known, laser, laser_period, layer, oxide, sample_of, shifted, silver, visible,
}
import ./sample { Layer }

// Returns what glass with one coating reflects at 600 nm.
fn coated_glass(n: F64, thickness: F64) -> F64 {
  Optics(sample_of([layer("coat", n, 0.0, 1000.0)], [0.0], [600.0], glass)).spectrum([thickness])[0]
}

test "bare glass reflects four percent, and so does glass under a half-wave layer" {
  expect coated_glass(2.0, each(0.0, 150.0, 300.0)).is_near(0.04, 1e-12)
}

test "an ideal quarter-wave coating reflects nothing" {
  n = F64(1.5).sqrt()
  expect coated_glass(n, 150.0 / n) < 1e-20
}

test "a thick absorbing layer hides what's under it" {
  metal = Layer { ..oxide(1_000_000.0), material: Material { n: [1.0], k: [2.0] } }
  expect Optics(sample_of([metal], [0.0], laser)).spectrum([1_000_000.0])[0].is_near(0.5, 1e-12)
}

test "a fringe is half of the shortest wavelength in the layer" {
  optics = Optics(sample_of([oxide(500.0)], [0.0], [700.0, 584.0, 600.0]))
  expect optics.fringe_nm(0).is_near(laser_period, 1e-9)
}

test "random stacks reflect what the matrix method says" {
  var rng = random.new(1)
  for round in 0..400 {
    var layers = List<Layer>(), thickness = List<F64>()
    for depth in 0..=round % 8 {
      n: List<sample.RefractiveIndex> = [between(edit rng, 1.0, 4.0), between(edit rng, 1.0, 4.0)]
      material = Material { n, k: [if rng.chance(0.5) { 0.0 } else { rng.float() }] }
      layers.push(Layer { ..oxide(900.0), name: "layer {depth}", material })
      thickness.push(between(edit rng, 0.0, 900.0))
    }

    stack = sample_of(layers, thickness, visible(2))
    for at, reflectance in Optics(stack).spectrum(thickness) {
      expect reflectance.is_near(stack.reflectance[at], 1e-10)
    }
  }
}

test "whatever a stack reflects within its limits is inside its bands" {
  var rng = random.new(9), informative = 0
  for round in 0..3000 {
    var layers = List<Layer>(), thinnest = List<F64>(), thickest = List<F64>()
    for depth in 0..=round % 8 {
      k = [0.0, 0.0, rng.float(), 5.0 * rng.float()][rng.below(4)]
      material = Material { n: [between(edit rng, 0.05, 4.0)], k: [k] }
      layers.push(Layer { ..oxide(900.0), name: "layer {depth}", material })
      thinnest.push([30.0, 300.0][rng.below(2)] * rng.float())
      thickest.push(thinnest[depth] + [0.0, 1.0, 10.0, 300.0][rng.below(4)] * rng.float())
    }

    substrate = [glass, silver][rng.below(2)]
    bands = Optics(sample_of(layers, thinnest, visible(2), substrate)).bands(thinnest, thickest)
    if bands[0].high - bands[0].low < 0.1 { informative += 1 }
    for _ in 0..10 {
      thickness = List.filled_by(layers.size, at => {
        [thinnest[at], thickest[at], between(edit rng, thinnest[at], thickest[at])][rng.below(3)]
      })

      for at, reflectance in sample_of(layers, thickness, visible(2), substrate).reflectance {
        expect bands[at].low - 1e-9 <= reflectance <= bands[at].high + 1e-9
      }
    }
  }

  expect informative >= 1000
}

// Returns a layer whose n differs between two colors.
fn random_layer(edit rng: random.Rng, depth: Int) -> Layer {
  n: List<sample.RefractiveIndex> = [between(edit rng, 0.05, 4.0), between(edit rng, 0.05, 4.0)]
  k = [0.0, 0.0, rng.float(), 5.0 * rng.float()][rng.below(4)]
  Layer { ..oxide(900.0), name: "layer {depth}", material: Material { n, k: [k] } }
}

fn random_shift(edit rng: random.Rng, film: Layer) -> F64 {
  between(edit rng, -1.0, 1.0) * min(0.2, min(film.material.n[0], film.material.n[1]) / 2.0)
}

fn shifted_readings(
  layers: [Layer],
  thickness: [F64],
  n_shift: [F64],
  substrate: Material,
) -> List<sample.Reflectance> {
  films = List.filled_by(layers.size, at => shifted(layers[at], n_shift[at]))
  sample_of(films, thickness, visible(2), substrate).reflectance
}

test "a shifted stack reflects what the matrix method says of its shifted materials" {
  var rng = random.new(17)
  for round in 0..400 {
    layers = List.filled_by(1 + round % 8, depth => random_layer(edit rng, depth))
    thickness = layers.map(_ => between(edit rng, 0.0, 300.0))
    n_shift = layers.map(film => random_shift(edit rng, film))
    expected = shifted_readings(layers, thickness, n_shift, glass)
    optics = Optics(sample_of(layers, thickness, visible(2), glass))
    for at, reflectance in optics.spectrum(thickness, n_shift) {
      expect reflectance.is_near(expected[at], 1e-10)
    }
  }
}

fn end_or_between(edit rng: random.Rng, lows: [F64], highs: [F64]) -> List<F64> {
  List.filled_by(
    lows.size,
    at => [lows[at], highs[at], between(edit rng, lows[at], highs[at])][rng.below(3)],
  )
}

test "whatever a stack reflects within its limits and its shifts is inside its bands" {
  var rng = random.new(18), informative = 0
  for round in 0..6000 {
    layers = List.filled_by(1 + round % 4, depth => random_layer(edit rng, depth))
    thinnest = layers.map(_ => [0.0, 30.0, 300.0][rng.below(3)] * rng.float())
    thickest = thinnest.map(nm => nm + [0.0, 1.0, 10.0, 300.0][rng.below(4)] * rng.float())
    var least = List<F64>(), most = List<F64>()
    for film in layers {
      one = random_shift(edit rng, film)
      other = one + [0.0, 0.1, 1.0][rng.below(3)] * (random_shift(edit rng, film) - one)
      least.push(min(one, other))
      most.push(max(one, other))
    }

    substrate = [glass, silver][rng.below(2)]
    optics = Optics(sample_of(layers, thinnest, visible(2), substrate))
    bands = optics.bands(thinnest, thickest, least, most)
    if bands[0].high - bands[0].low < 0.1 { informative += 1 }
    for _ in 0..10 {
      thickness = end_or_between(edit rng, thinnest, thickest)
      n_shift = end_or_between(edit rng, least, most)
      for at, reflectance in shifted_readings(layers, thickness, n_shift, substrate) {
        expect bands[at].low - 1e-9 <= reflectance <= bands[at].high + 1e-9
      }
    }
  }

  expect informative >= 2000
}

test "a band bends near a resonance, and not in a plain coating" {
  plain = Optics(sample_of([oxide(600.0)], [0.0], laser))
  cavity =
    Optics(sample_of([known("mirror", silver, 40.0), oxide(600.0)], [40.0, 0.0], laser, silver))
  starts = List.filled_by(40, at => 5.0 * F64(at))
  expect starts.all(nm => plain.bands([nm], [nm + 5.0])[0].bend < 0.01)
  expect starts.any(nm => cavity.bands([40.0, nm], [40.0, nm + 5.0])[0].bend > 0.5)
}
