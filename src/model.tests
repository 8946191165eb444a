import random
import ./lab { between, random_shifting, random_stack, sample_of, shifted }

test "no thickness in a range beats its floor, and a range of one thickness has that one's score" {
  stack = each(lab.Stack.all)
  var rng = random.new(10)
  for _ in 0..300 {
    (sample, truth) = random_stack(edit rng, stack)
    model = Model(sample)
    guess = sample.layers.map(film => between(edit rng, film.min_nm, film.max_nm))
    chi_square = model.fit_at(guess).chi_square
    expect model.prospect(guess, guess).floor.is_near(chi_square, 1e-6 * chi_square + 1e-6)

    thinnest = List.filled_by(truth.size, at => min(truth[at], guess[at]))
    thickest = List.filled_by(truth.size, at => max(truth[at], guess[at]))
    expect model.prospect(thinnest, thickest).floor < 1e-6
  }
}

fn random_point(edit rng: random.Rng, model: Model) -> List<F64> {
  var point = model.origin
  for axis in model.axes { point[axis.slot] = between(edit rng, axis.low, axis.high) }
  point
}

// This is chi-square as NOTES.md gives it, with the matrix method for the light.
fn plain_chi_square(sample: Sample, fit: Fit, gain: F64) -> F64 {
  films = List.filled_by(sample.layers.size, at => shifted(sample.layers[at], fit.n_shift[at]))
  light = sample_of(films, fit.thickness, sample.wavelengths_nm, sample.substrate).reflectance
  var total = 0.0
  for at, reading in sample.reflectance {
    total += ((gain * light[at] - reading) / sample.noise).powi(2)
  }

  if gain != 1.0 {
    total += 9.0 * ((gain - 1.0) / sample.gain_tolerance).powi(2)
  }

  for at, shift in fit.n_shift {
    if shift != 0.0 {
      total += 9.0 * (shift / sample.layers[at].n_tolerance).powi(2)
    }
  }

  total
}

test "a fit's score counts its gain and shifts, and no other gain does better" {
  shifting = each(lab.Shifting.all)
  var rng = random.new(20)
  for _ in 0..100 {
    sample = Sample { ..random_shifting(edit rng, shifting), noise: between(edit rng, 0.001, 0.1) }
    fit = Model(sample).fit_at(random_point(edit rng, Model(sample)))
    expect fit.chi_square.is_near(plain_chi_square(sample, fit, fit.gain), 1e-6)
    expect fit.misfit.is_near((fit.chi_square / F64(sample.reflectance.size)).sqrt(), 1e-9)
    for step in -20..=20 {
      gain = 1.0 + sample.gain_tolerance * F64(step) / 20.0
      expect plain_chi_square(sample, fit, gain) >= fit.chi_square - 1e-6
    }
  }
}

test "no point in a range of thicknesses and shifts beats its floor, at any gain" {
  shifting = each(lab.Shifting.all)
  var rng = random.new(21)
  for _ in 0..1000 {
    model =
      Model(Sample { ..random_shifting(edit rng, shifting), noise: between(edit rng, 0.001, 0.1) })
    (inside, toward) = (random_point(edit rng, model), random_point(edit rng, model))
    part = [0.0, 0.01, 0.1, 1.0][rng.below(4)]
    ends = List.filled_by(inside.size, at => inside[at] + part * (toward[at] - inside[at]))
    lowest = List.filled_by(inside.size, at => min(inside[at], ends[at]))
    highest = List.filled_by(inside.size, at => max(inside[at], ends[at]))
    expect model.prospect(lowest, highest).floor <= model.fit_at(inside).chi_square + 1e-6
  }
}
