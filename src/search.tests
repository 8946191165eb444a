import random
import ./lab {
  best_over_shifts, between, laser, laser_period, layer, nitride, oxide, random_faint, random_pair,
  random_shifting, sample_of, visible, with_noise,
}
import ./sample { Layer, Material, Sample, Wavelength }
import ./ties { best_fits }

test "one color fits twice in every fringe, even when the two are almost together" {
  truth = each(30.0, 96.0, 99.5)
  transparent = Material { n: [3.88] }  // An absorbing substrate would shift the mirror images.
  found = search(Model(sample_of([oxide(1000.0)], [truth], laser, transparent)), [])
  listed = best_fits(found.fits).map(fit => fit.thickness[0]).sorted()
  expect listed.size == 10 and not found.is_partial
  for fringe in 0..5 {
    expect listed[2 * fringe].is_near(F64(fringe) * laser_period + truth, 0.01)
    expect listed[2 * fringe + 1].is_near(F64(fringe + 1) * laser_period - truth, 0.01)
  }
}

test "it finds every tie that a scan in steps of 0.1 nm does" {
  var rng = random.new(2)
  for round in 0..300 {
    var wavelengths = List<Wavelength>()
    for _ in 0..=round % 3 { wavelengths.push(between(edit rng, 400.0, 800.0)) }
    k = if round % 4 == 0 { rng.float() * 0.1 } else { 0.0 }
    film = Layer { ..oxide(600.0), material: Material { n: [between(edit rng, 1.2, 3.0)], k: [k] } }
    exact = sample_of([film], [between(edit rng, 0.0, 600.0)], wavelengths)
    model = Model(with_noise(exact, edit rng))

    listed = best_fits(search(model, []).fits)
    scan = List.filled_by(6001, at => model.fit_at([F64(at) / 10.0]).chi_square)
    for at, height in scan {
      expect listed[0].chi_square <= height + 1e-6
      is_dip = (at == 0 or height < scan[at - 1]) and (at == 6000 or height < scan[at + 1])
      if is_dip and height <= listed[0].chi_square + 9.0 {
        expect listed.any(fit => fit.thickness[0].is_near(F64(at) / 10.0, 0.2))
      }
    }
  }
}

// Returns the points of a scan in steps of 1 nm that are no higher than any beside them.
fn dips_of_pair(model: Model) -> List<Fit> {
  scan = List.filled_by(201, a => List.filled_by(201, b => model.fit_at([F64(a), F64(b)])))
  var dips = List<Fit>()
  for a, row in scan {
    for b, here in row {
      is_dip = scan[max(a - 1, 0)..min(a + 2, 201)].all(
        near => near[max(b - 1, 0)..min(b + 2, 201)].all(fit => here.chi_square <= fit.chi_square)
      )
      if is_dip { dips.push(here) }
    }
  }

  dips
}

test "with two unknown layers, it finds every tie that a scan does" {
  set_time_limit(120s)
  var rng = random.new(6), rounds_with_ties = 0
  for round in 0..60 {
    model = Model(random_pair(edit rng, 2 + round % 3))
    found = search(model, [])
    listed = best_fits(found.fits)
    expect not found.is_partial
    if listed.size > 1 { rounds_with_ties += 1 }

    for dip in dips_of_pair(model) {
      // A narrow valley has dips all along it, so each is followed to the bottom. That starts off
      // 0 nm, where there can be a saddle that would stall a descent.
      bottom = descend(model, model.axes, dip.thickness.map(nm => max(nm, 0.5))).fit
      expect listed[0].chi_square <= min(dip.chi_square, bottom.chi_square) + 1e-3
      if bottom.chi_square <= listed[0].chi_square + 9.0 {
        expect listed.any(fit => every at, nm in bottom.thickness {
          fit.thickness[at].is_near(nm, 0.2)
        })
      }
    }
  }

  expect rounds_with_ties >= 20
}

test "it lists no more fits than a fine scan of a thin layer has dips" {
  set_time_limit(120s)
  var rng = random.new(11)
  for round in 0..200 {
    truth = [between(edit rng, 20.0, 80.0), between(edit rng, 0.5, 4.0)]
    exact = sample_of(
      [nitride(100.0), oxide(10.0)],
      truth,
      visible(12),
      [lab.glass, lab.silicon][round % 2],
    )
    model = Model(with_noise(Sample { ..exact, noise: 0.0003 }, edit rng))

    // At each thickness of the oxide, the nitride makes up for it as well as it can.
    scan = List.filled_by(501, at => {
      descend(model, model.axes[..1], [truth[0], F64(at) / 50.0]).fit.chi_square
    })

    var dips = 0
    for at, height in scan {
      if (at == 0 or height < scan[at - 1]) and (at == 500 or height < scan[at + 1]) { dips += 1 }
    }

    expect best_fits(search(model, []).fits).size <= dips
  }
}

// Checks a search for one thickness and one shift against a scan, and returns how many fits it
// lists.
fn expect_ties_of_scan(model: Model, steps: Int) -> Int {
  [sought, shifts] = model.axes else panic("not two axes")
  found = search(model, [])
  listed = best_fits(found.fits)
  expect not found.is_partial

  scan = List.filled_by(steps + 1, step => {
    nm = sought.low + (sought.high - sought.low) * F64(step) / F64(steps)
    best_over_shifts(model, nm, shifts)
  })

  for step, dip in scan {
    if dip.chi_square > model.max_chi_square() { continue }
    expect listed[0].chi_square <= dip.chi_square + 1e-3
    beside = scan[max(step - 1, 0)..min(step + 2, steps + 1)]
    if beside.any(fit => fit.chi_square < dip.chi_square) { continue }

    // The scan can step over the better of two shifts, which makes a false dip beside it.
    bottom = descend(model, model.axes, dip.point()).fit
    if bottom.chi_square <= listed[0].chi_square + 9.0 {
      expect listed.any(fit => fit.along(sought).is_near(bottom.along(sought), 0.2))
    }
  }

  listed.size
}

test "with a gain and a shift, it finds every tie that a scan does" {
  set_time_limit(120s)
  shifting = each(lab.Shifting.all)
  var rng = random.new(19), rounds_with_ties = 0
  for _ in 0..80 {
    model = Model(random_shifting(edit rng, shifting))
    if expect_ties_of_scan(model, 250) > 1 { rounds_with_ties += 1 }
  }

  expect rounds_with_ties >= 5
}

test "for a film that a shift could hide, it finds every tie that a scan does" {
  set_time_limit(120s)
  likeness = each(lab.Likeness.all)
  var rng = random.new(26), rounds_with_ties = 0
  for _ in 0..300 {
    model = Model(random_faint(edit rng, likeness))
    if expect_ties_of_scan(model, 40) > 1 { rounds_with_ties += 1 }
  }

  expect rounds_with_ties >= 20
}

// A cavity isn't drawn, since its valleys are too close together to scan one alone.
test "each fit that's listed is inside the limits, and at a dip in its valley" {
  set_time_limit(120s)
  shifting = each(lab.Shifting.own_layer, :thick_layer, :thin_cap, :thick_base)
  var rng = random.new(19)
  for _ in 0..300 {
    sample = random_shifting(edit rng, shifting)
    model = Model(sample)
    [sought, shifts] = model.axes else panic("not two axes")
    for fit in best_fits(search(model, []).fits) {
      expect sought.low <= fit.along(sought) <= sought.high and sample.allows(fit.gain, fit.n_shift)
      if fit.chi_square > model.max_chi_square() + 9.0 { continue }
      (shift, reach) = (fit.along(shifts), shifts.stride_at(fit.point()) / 10.0)
      valley = Axis {
        ..shifts,
        low: max(shifts.low, shift - reach),
        high: min(shifts.high, shift + reach),
      }

      for aside in [-0.05, 0.05] {
        nm = (fit.along(sought) + aside).clamp(sought.low, sought.high)
        expect best_over_shifts(model, nm, valley).chi_square >= fit.chi_square - 0.0005
      }
    }
  }
}

test "one film of up to 2,000 nm gets a whole search at 401 colors, however noisy they are" {
  set_time_limit(120s)
  film = Layer { ..each(oxide(2000.0), nitride(2000.0)), n_tolerance: 0.05 }
  noise = each(0.000_001, 0.001, 0.2, 1.0)
  exact = sample_of([film], [1500.0], visible(401))
  expect not search(Model(Sample { ..exact, noise, gain_tolerance: 0.03 }), []).is_partial
}

test "a faint film of up to 2,000 nm gets a whole search at 401 colors too" {
  set_time_limit(120s)
  film = Layer { ..oxide(2000.0), n_tolerance: 0.05 }
  exact = sample_of([film], [1500.0], visible(401), lab.glass)
  model = Model(Sample { ..exact, noise: 0.001, gain_tolerance: 0.03 })
  expect model.has_faint_layer() and not search(model, []).is_partial
}

test "a search that can't cover the tolerances is partial, though it could cover the thicknesses" {
  (n_tolerance, is_partial) = each((0.0, false), (0.2, true))
  base = Layer { ..layer("base", 2.0, 100_000.0, 100_000.0), n_tolerance }
  model = Model(sample_of([oxide(100.0), base], [50.0, 100_000.0], visible(6)))
  expect search(model, [], budget: 100_000).is_partial == is_partial
}

test "with several layers, it does as well as starting from the truth" {
  layers = [nitride(200.0), oxide(300.0), layer("titania", 2.5, 0.0, 100.0)]
  count = each(2, 3)
  var rng = random.new(3)
  for _ in 0..15 {
    truth = layers[..count].map(film => between(edit rng, 0.0, film.max_nm))
    model = Model(with_noise(sample_of(layers[..count], truth, visible(24)), edit rng))
    found = search(model, [])
    expect not found.is_partial
    expect best_fits(found.fits)[0].chi_square
      <= descend(model, model.axes, truth).fit.chi_square + 0.01
  }
}

test "a search that's over its budget says so, and a suggestion finds what it missed" {
  model = Model(sample_of([nitride(5000.0), oxide(5000.0)], [1234.0, 3210.0], visible(100)))
  alone = search(model, [], budget: 100_000)
  expect alone.is_partial and not alone.fits.any(fit => model.supports(fit.thickness))

  best = best_fits(search(model, [[1230.0, 3220.0]], budget: 100_000).fits)[0]
  expect best.thickness[0].is_near(1234.0, 0.01) and best.thickness[1].is_near(3210.0, 0.01)
}

test "a search that runs out during its descents is partial too" {
  model = Model(sample_of([oxide(1000.0)], [30.0], laser))

  // So it does begin to comb.
  expect model.axes.map(axis => points_wanted(axis, model.origin)).sum() <= 100
  expect search(model, [], budget: 200 * model.spectrum_cost()).is_partial
}

test "a suggestion never crowds out a fit that's found without it" {
  model = Model(sample_of([oxide(1_000_000.0)], [30.0], laser))
  alone = search(model, []).fits.map(fit => fit.thickness)
  expect alone.size == max_fits
  expect search(model, [[500.0]]).fits[1..].map(fit => fit.thickness) == alone
}

expect thinned([10, 5], 50) == [10, 5]
expect thinned([10, 5], 30) == [6, 5]
expect thinned(List.filled(8, 400_000_000), 1) == List.filled(8, 2)
