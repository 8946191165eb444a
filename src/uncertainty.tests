import random
import ./descent { descend }
import ./lab {
  best_over_shifts, between, layer, nitride, oxide, random_shifting, sample_of, visible, with_noise,
}
import ./sample { Sample }
import ./search { search }
import ./ties { best_fits, is_tied }

// Returns the uncertainty of a fit that has no rivals.
pub fn uncertainty(model: Model, fit: Fit, limit_nm: F64) -> List<F64>? {
  (try own_margins(model, fit, limit_nm)).widened([])
}

test "it's three standard deviations of what repeated measurements give" {
  truth = [60.0, 340.0]
  exact = sample_of([nitride(300.0), oxide(600.0)], truth, visible(20))
  margins = uncertainty(Model(exact), Model(exact).fit_at(truth), 10.0) else panic("too loose")

  var rng = random.new(4)
  repeats = List.filled_by(1000, _ => {
    model = Model(with_noise(exact, edit rng))
    descend(model, model.axes, truth).fit
  })

  for at, margin in margins {
    deviation = (repeats.sum(fit => (fit.thickness[at] - truth[at]).powi(2)) / 1000.0).sqrt()
    expect (margin / deviation).is_near(3.0, 0.3)
  }
}

test "a bare spot is pinned down, though its slope is zero" {
  model = Model(sample_of([oxide(500.0)], [0.0], visible(100)))
  expect uncertainty(model, model.fit_at([0.0]), 10.0) is some([margin]) and 1.0 < margin < 6.0
  expect uncertainty(model, model.fit_at([0.0]), 1.0) is none
}

test "two layers of one material aren't pinned down, since only their sum shows" {
  layers = [layer("cap", 1.46, 0.0, 300.0), oxide(300.0)]
  model = Model(sample_of(layers, [100.0, 150.0], visible(100)))
  expect uncertainty(model, model.fit_at([100.0, 150.0]), 10.0) is none
}

test "it isn't overstated for precise readings, or at the top of a fringe" {
  (truth, noise, expected) = each((250.0, 0.00001, 0.00125), (1.0, 0.004, 4.36))
  model = Model(Sample { ..sample_of([oxide(600.0)], [truth], visible(60)), noise })
  expect uncertainty(model, model.fit_at([truth]), 10.0) is some([margin])
    and margin.is_near(expected, 0.1 * expected)
}

test "it reaches just past the last thickness that ties, at any noise" {
  var rng = random.new(12)
  for round in 0..400 {
    truth = between(edit rng, 0.0, if round % 2 == 0 { 8.0 } else { 600.0 })
    noise = F64(10.0).pow(between(edit rng, -5.9, -2.5))
    model = Model(Sample { ..sample_of([oxide(600.0)], [truth], visible(30)), noise })
    some([margin]) = uncertainty(model, model.fit_at([truth]), 100.0) else panic("too loose")

    var farthest = 0.0
    for step in -1000..=1000 {
      nm = truth + 2.0 * margin * F64(step) / 1000.0
      if 0.0 <= nm <= 600.0 and model.fit_at([nm]).chi_square <= 9.0 {
        farthest = max(farthest, (nm - truth).abs())
      }
    }

    // Replies have four places.
    expect farthest - 1e-9 <= margin <= 1.1 * farthest + 0.0001
  }
}

test "it covers the longer horn, where the thicknesses that tie form a crescent" {
  layers = [layer("top", 1.39376, 0.0, 200.0), layer("under", 2.30862, 0.0, 200.0)]
  dark = sample_of(layers, [124.0, 78.0], [573.934, 721.905, 572.966, 629.155])
  model = Model(Sample { ..dark, reflectance: [0.011217, 0.029779, 0.010799, 0.022935] })
  fit = descend(model, model.axes, [124.0, 78.0]).fit
  expect is_tied(model.fit_at([132.0, 69.7]), fit)
  expect uncertainty(model, fit, 10.0) is some(margins) and fit.thickness[0] + margins[0] >= 132.0
}

test "it reaches just past where no gain or shift can make up for the thickness" {
  set_time_limit(120s)
  shifting = each(lab.Shifting.all)
  var rng = random.new(19), tried = 0
  for _ in 0..200 {
    model = Model(random_shifting(edit rng, shifting))
    [sought, shifts] = model.axes else panic("not two axes")
    best = best_fits(search(model, []).fits)[0]
    if best.chi_square > model.max_chi_square() { continue }
    margin = (uncertainty(model, best, 1000.0) else panic("too loose"))[sought.layer]
    tried += 1

    // It covers the ties that adjoin the fit. A long step may also pass a resonance to others.
    var adjoining = 0.0, farthest = 0.0
    for direction in [-1.0, 1.0] {
      var is_adjoining = true
      for step in 1..=55 {
        aside = direction * margin * F64(step) / 50.0
        nm = (best.along(sought) + aside).clamp(sought.low, sought.high)
        if not is_tied(best_over_shifts(model, nm, shifts), best) {
          is_adjoining = false
          continue
        }

        farthest = max(farthest, (nm - best.along(sought)).abs())
        if is_adjoining { adjoining = max(adjoining, (nm - best.along(sought)).abs()) }
      }
    }

    // Replies have four places.
    expect adjoining - 1e-9 <= margin <= 1.1 * farthest + 0.0001
  }

  expect tried >= 150
}
