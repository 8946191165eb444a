import random
import ./lab {
  between, glass, known, laser, laser_period, layer, oxide, sample_of, silver, visible,
}
import ./sample { Layer }

// Returns what glass with one coating reflects at 600 nm.
fn coated_glass(n: F64, thickness: F64) -> F64 {
  Optics(sample_of([layer("coat", n, 0.0, 1000.0)], [0.0], [600.0], glass)).spectrum([thickness])[0]
}

test "bare glass reflects four percent, and so does glass under a half-wave layer" {
  expect coated_glass(2.0, each(0.0, 150.0, 300.0)).is_near(0.04, 1e-12)
}

test "an ideal quarter-wave coating reflects nothing" {
  n = F64(1.5).sqrt()
  expect coated_glass(n, 150.0 / n) < 1e-20
}

test "a thick absorbing layer hides what's under it" {
  metal = Layer { ..oxide(1_000_000.0), material: Material { n: [1.0], k: [2.0] } }
  expect Optics(sample_of([metal], [0.0], laser)).spectrum([1_000_000.0])[0].is_near(0.5, 1e-12)
}

test "a fringe is half of the shortest wavelength in the layer" {
  optics = Optics(sample_of([oxide(500.0)], [0.0], [700.0, 584.0, 600.0]))
  expect optics.fringe_nm(0).is_near(laser_period, 1e-9)
}

test "random stacks reflect what the matrix method says" {
  var rng = random.new(1)
  for round in 0..400 {
    var layers = List<Layer>(), thickness = List<F64>()
    for depth in 0..=round % 8 {
      n: List<sample.RefractiveIndex> = [between(edit rng, 1.0, 4.0), between(edit rng, 1.0, 4.0)]
      material = Material { n, k: [if rng.chance(0.5) { 0.0 } else { rng.float() }] }
      layers.push(Layer { ..oxide(900.0), name: "layer {depth}", material })
      thickness.push(between(edit rng, 0.0, 900.0))
    }

    stack = sample_of(layers, thickness, visible(2))
    for at, reflectance in Optics(stack).spectrum(thickness) {
      expect reflectance.is_near(stack.reflectance[at], 1e-10)
    }
  }
}

test "whatever a stack reflects within its limits is inside its bands" {
  var rng = random.new(9), informative = 0
  for round in 0..3000 {
    var layers = List<Layer>(), thinnest = List<F64>(), thickest = List<F64>()
    for depth in 0..=round % 8 {
      k = [0.0, 0.0, rng.float(), 5.0 * rng.float()][rng.below(4)]
      material = Material { n: [between(edit rng, 0.05, 4.0)], k: [k] }
      layers.push(Layer { ..oxide(900.0), name: "layer {depth}", material })
      thinnest.push([30.0, 300.0][rng.below(2)] * rng.float())
      thickest.push(thinnest[depth] + [0.0, 1.0, 10.0, 300.0][rng.below(4)] * rng.float())
    }

    substrate = [glass, silver][rng.below(2)]
    bands = Optics(sample_of(layers, thinnest, visible(2), substrate)).bands(thinnest, thickest)
    if bands[0].high - bands[0].low < 0.1 { informative += 1 }
    for _ in 0..10 {
      thickness = List.filled_by(layers.size, at => {
        [thinnest[at], thickest[at], between(edit rng, thinnest[at], thickest[at])][rng.below(3)]
      })

      for at, reflectance in sample_of(layers, thickness, visible(2), substrate).reflectance {
        expect bands[at].low - 1e-9 <= reflectance <= bands[at].high + 1e-9
      }
    }
  }

  expect informative >= 1000
}

test "a band bends near a resonance, and not in a plain coating" {
  plain = Optics(sample_of([oxide(600.0)], [0.0], laser))
  cavity =
    Optics(sample_of([known("mirror", silver, 40.0), oxide(600.0)], [40.0, 0.0], laser, silver))
  starts = List.filled_by(40, at => 5.0 * F64(at))
  expect starts.all(nm => plain.bands([nm], [nm + 5.0])[0].bend < 0.01)
  expect starts.any(nm => cavity.bands([40.0, nm], [40.0, nm + 5.0])[0].bend > 0.5)
}
