import random
import ./lab {
  between, glass, known, laser, layer, nitride, oxide, random_pair, random_patchy, random_stack,
  sample_of, shifted, silver, twin_fits, visible, with_gain, with_noise,
}
import ./sample { Layer, Material, Wavelength }
import ./uncertainty { uncertainty }
import ./units { Position }

fn alone(sample: Sample) -> Verdict { judge(sample, [], Criteria {}) }

fn neighbor(oxide_nm: F64, nitride_nm: F64 = 0.0) -> ClearSpot {
  ClearSpot {
    name: "next",
    position: Position { x_mm: 0.0, y_mm: 0.0 },
    thickness: Map.of_pairs([("oxide", oxide_nm), ("nitride", nitride_nm)]),
  }
}

test "a noisy spectrum is measured, to about its stated uncertainty" {
  var rng = random.new(5)
  for round in 0..200 {
    truth = if round < 40 { F64(round) / 4.0 } else { between(edit rng, 0.0, 3000.0) }
    verdict = alone(with_noise(sample_of([oxide(3000.0)], [truth], visible(60)), edit rng))
    expect verdict.conclusion is :measured(found)
      and found.fit.thickness[0].is_near(truth, 1.5 * found.uncertainty_nm[0])
  }
}

test "exact readings never fail, and are never measured at some other thickness" {
  set_time_limit(120s)
  stack = each(lab.Stack.all)
  var rng = random.new(8), measured = 0
  for _ in 0..2000 {
    (sample, truth) = random_stack(edit rng, stack)
    verdict = alone(sample)
    expect verdict.conclusion is not :no_fit and not verdict.is_partial
    expect verdict.conclusion is not :ambiguous(:partial_search)
    if verdict.conclusion is :measured(found) {
      measured += 1

      // Fits that are within 0.1 nm count as one.
      expect every at, nm in truth {
        found.fit.thickness[at].is_near(nm, found.uncertainty_nm[at] + 0.1)
      }
    }

    // One unknown layer has no valleys, so the truth itself has to be listed.
    if stack is not :narrow_pair {
      expect verdict.fits.any(fit => every at, nm in truth { fit.thickness[at].is_near(nm, 0.11) })
    }
  }

  expect measured >= 500
}

test "two layers aren't measured if a scan finds an equally good fit outside their uncertainty" {
  set_time_limit(120s)
  var rng = random.new(7), measured = 0
  for round in 0..60 {
    sample = random_pair(edit rng, 2 + round % 4)
    :measured(found) = alone(sample).conclusion else continue
    measured += 1
    model = Model(sample)
    for point in 0..201 * 201 {
      rival = model.fit_at([F64(point / 201), F64(point % 201)])
      if rival.chi_square <= found.fit.chi_square + 9.0 {
        expect every at, nm in rival.thickness {
          nm.is_near(found.fit.thickness[at], found.uncertainty_nm[at])
        }
      }
    }
  }

  expect 20 <= measured < 60
}

test "an uncertainty covers every tie near it, even for pairs of layers that reflect very little" {
  set_time_limit(120s)
  var rng = random.new(6), measured = 0
  for round in 0..7000 {
    var wavelengths = List<Wavelength>()
    for _ in 0..3 + round % 3 { wavelengths.push(between(edit rng, 500.0, 750.0)) }
    top = layer("top", between(edit rng, 1.3, 1.6), 60.0, 160.0)
    under = layer("under", between(edit rng, 2.0, 2.6), 30.0, 110.0)
    truth = [between(edit rng, 80.0, 140.0), between(edit rng, 50.0, 90.0)]
    exact = sample_of([top, under], truth, wavelengths)
    sample = with_noise(Sample { ..exact, noise: between(edit rng, 0.001, 0.004) }, edit rng)
    :measured(found) = alone(sample).conclusion else continue
    measured += 1

    model = Model(sample)
    for point in 0..61 * 61 {
      moves = [F64(point / 61 - 30) / 2.0, F64(point % 61 - 30) / 2.0]
      rival = model.fit_at(List.filled_by(2, at => found.fit.thickness[at] + moves[at]))
      is_allowed = every at, film in sample.layers {
        film.min_nm <= rival.thickness[at] <= film.max_nm
      }

      if is_allowed and rival.chi_square <= found.fit.chi_square + 9.0 {
        expect every at, nm in moves { nm.abs() <= found.uncertainty_nm[at] }
      }
    }
  }

  expect measured >= 1000
}

// Returns how far from the best fit the ties around any of these reach, in each layer. It
// spreads from each fit in steps of 0.1 nm, so it shares nothing with a walk.
fn reach_of_ties(sample: Sample, fits: [Fit]) -> List<F64> {
  model = Model(sample)
  var waiting = fits.map(fit => fit.thickness.map(nm => (10.0 * nm).to_int_clamped(0, 10_000)))
  var seen = Set<List<Int>>(), reach = sample.layers.map(_ => 0.0)
  while waiting.pop() is some(tenths) {
    if not seen.add(tenths) { continue }
    point = List.filled_by(tenths.size, at => {
      (F64(tenths[at]) / 10.0).clamp(sample.layers[at].min_nm, sample.layers[at].max_nm)
    })

    if model.fit_at(point).chi_square > fits[0].chi_square + 9.0 { continue }
    for at, nm in point {
      reach[at] = max(reach[at], (nm - fits[0].thickness[at]).abs())
    }

    if any at, nm in point { not nm.is_near(F64(tenths[at]) / 10.0, 0.1) } { continue }
    for step in 0..Int(3).pow(tenths.size) {
      waiting.push(List.filled_by(tenths.size, at => tenths[at] + step / Int(3).pow(at) % 3 - 1))
    }
  }

  reach
}

test "a clear spot's uncertainty covers the ties around every fit that it lists" {
  set_time_limit(120s)
  patchy = each(lab.Patchy.all)
  var rng = random.new(27), with_rivals = 0
  for _ in 0..1500 {
    sample = random_patchy(edit rng, patchy)
    max_uncertainty_nm = between(edit rng, 8.0, 25.0)
    verdict = judge(sample, [], Criteria { max_uncertainty_nm })
    :measured(found) = verdict.conclusion else continue
    if verdict.fits.size > 1 { with_rivals += 1 }
    for at, nm in reach_of_ties(sample, verdict.fits) {
      expect nm - 1e-9 <= found.uncertainty_nm[at] <= max_uncertainty_nm
    }
  }

  expect with_rivals >= 100
}

test "an uncertainty follows its own valley to the end, though another runs beside it" {
  layers = [
    lab.absorbing("top", 3.58291, 0.02929, 79.83, 99.83),
    lab.absorbing("under", 3.31194, 0.0, 1.83, 31.83),
  ]

  dark = sample_of(layers, [84.0, 30.0], visible(2), Material { n: [1.52] })
  sample = Sample { ..dark, reflectance: [0.093124, 0.067498], noise: 0.001368 }
  verdict = judge(sample, [], Criteria {})
  expect verdict.conclusion is :measured(found)
    and 7.7 <= found.uncertainty_nm[0] <= 8.0
    and verdict.fits.size == 1
}

test "one color leaves a spot ambiguous, with all its fits" {
  verdict = alone(sample_of([oxide(600.0)], [250.0], laser))
  expect verdict.conclusion is :ambiguous(:several_fits) and verdict.fits.size == 6
}

test "narrow limits around the top of a fringe still show the fits on both sides" {
  (truth, min_nm, max_nm) = each((106.0, 92.0, 108.0), (94.0, 90.0, 106.0), (93.0, 90.0, 107.0))
  exact = sample_of([layer("oxide", 1.46, min_nm, max_nm)], [truth], laser)
  verdict = alone(Sample { ..exact, noise: 0.0001 })
  expect verdict.conclusion is :ambiguous(:several_fits) and verdict.fits.size == 2
  expect verdict.fits.any(fit => fit.thickness[0].is_near(truth, 0.01))
}

test "a coating between two mirrors is measured, though its resonances are narrow" {
  truth = each(200.0, 250.0, 450.0)
  layers = [known("mirror", silver, 40.0), layer("oxide", 1.46, 50.0, 600.0)]
  verdict = alone(sample_of(layers, [40.0, truth], visible(60), silver))
  expect verdict.conclusion is :measured(found) and found.fit.thickness[1].is_near(truth, 0.01)
}

test "a trace of a second layer is measured, and 0 nm isn't taken for a rival" {
  exact = sample_of([nitride(100.0), oxide(10.0)], [40.0, 1.0], visible(30), glass)
  verdict = alone(Sample { ..exact, noise: 0.0001 })
  expect verdict.fits.size == 1
  expect verdict.conclusion is :measured(found) and found.fit.thickness[1].is_near(1.0, 0.01)
}

test "a limit at the very top of a fringe isn't taken for a rival" {
  verdict =
    alone(sample_of([layer("oxide", 1.46, 80.0, 100.0)], [98.0], laser, Material { n: [3.88] }))
  expect verdict.conclusion is :measured(found) and found.fit.thickness[0].is_near(98.0, 0.01)
}

test "a coating outside its limits has no fit" {
  expect alone(sample_of([oxide(600.0)], [each(602.0, 900.0)], visible(60))).conclusion is :no_fit
}

test "readings may be off by their noise, and not by much more" {
  exact = sample_of([oxide(600.0)], [250.0], visible(100))
  (error, is_measured) = each((0.0025, true), (0.0027, false))  // The limit is 1.3 * 0.002.
  var reflectance = List<sample.Reflectance>()
  for at, reading in exact.reflectance {
    reflectance.push(reading + if at % 2 == 0 { error } else { -error })
  }

  expect (alone(Sample { ..exact, reflectance }).conclusion is :measured(_)) == is_measured
}

test "a layer that the light can't see, or barely can, isn't measured" {
  n = each(1.5, 1.5001)
  verdict = alone(sample_of([layer("coat", n, 0.0, 50.0)], [25.0], visible(60), glass))
  expect verdict.conclusion is :ambiguous(_)
}

test "a fit that's looser than the instrument allows is ambiguous" {
  verdict =
    judge(sample_of([oxide(100.0)], [50.0], laser), [], Criteria { max_uncertainty_nm: 0.5 })
  expect verdict.conclusion is :ambiguous(:loose_fit) and verdict.fits.size == 1
}

test "the only fit of a partial search isn't taken for the only one that there is" {
  exact = sample_of([oxide(600.0)], [250.0], visible(60))
  model = Model(exact)
  found = Found { fits: [model.fit_at([250.0])], is_partial: true }
  expect weigh(exact, model, found, [], Criteria {}).conclusion is :ambiguous(:partial_search)
}

// A plain model of the rule in README.md for a spot with several fits and no neighbors. It's given
// the best fit's own uncertainty, which has tests of its own, and it widens that by a scan.
fn should_be_clear(sample: Sample, verdict: Verdict, own_nm: [F64], max_nm: F64) -> Bool {
  best = verdict.fits[0]
  if verdict.is_partial { return false }
  if best.misfit > 1.0 + 3.0 / F64(sample.reflectance.size).sqrt() { return false }
  for fit in verdict.fits {
    for at, margin in own_nm {
      if (fit.thickness[at] - best.thickness[at]).abs() > margin { return false }
    }
  }

  reach_of_ties(sample, verdict.fits).all(nm => nm <= max_nm)
}

test "a drawn spot with several fits is clear just when a plain model says, and else doubtful" {
  set_time_limit(120s)
  var rng = random.new(13), clear = 0, doubtful = 0
  for round in 0..3000 {
    (exact, _) = random_stack(edit rng, if round % 2 == 0 { :narrow } else { :narrow_pair })
    sample = with_noise(exact, edit rng)
    max_uncertainty_nm = between(edit rng, 0.0, 30.0)
    verdict = judge(sample, [], Criteria { max_uncertainty_nm })
    if verdict.fits.size == 1 or verdict.conclusion is :no_fit { continue }
    if uncertainty(Model(sample), verdict.fits[0], max_uncertainty_nm) is some(own_nm)
        and should_be_clear(sample, verdict, own_nm, max_uncertainty_nm) {
      expect verdict.conclusion is :measured(found)
        and found.fit.thickness == verdict.fits[0].thickness
        and found.guides.is_empty()
      clear += 1
    } else {
      expect verdict.conclusion is :ambiguous(:several_fits)
      doubtful += 1
    }
  }

  expect clear >= 50 and doubtful >= 50
}

test "fits that share one uncertainty stay in doubt if the search was partial" {
  model = Model(twin_fits())
  found = Found { ..search(model, []), is_partial: true }
  expect weigh(twin_fits(), model, found, [], Criteria {}).conclusion is :ambiguous(:several_fits)
}

test "fits that share one uncertainty fail if the readings don't support the best" {
  sample = Sample { ..twin_fits(), reflectance: [0.0835, 0.0876] }
  model = Model(sample)
  found = Found { fits: [model.fit_at([104.0]), model.fit_at([104.2])], is_partial: false }
  verdict = weigh(sample, model, found, [], Criteria {})
  expect verdict.conclusion is :no_fit and verdict.fits.size == 2
}

test "a rival on the very edge of the uncertainty is within it, and one just past it isn't" {
  model = Model(twin_fits())
  best = model.fit_at([104.0])
  (margin, is_covered) = each((2.0, true), (1.9999, false))
  rivals = [model.fit_at([105.0]), model.fit_at([each(102.0, 106.0)])]
  expect covers([margin], best, rivals, twin_fits()) == is_covered
}

test "a neighbor chooses among the spot's own fits, which are all still listed" {
  verdict = judge(sample_of([oxide(600.0)], [250.0], laser), [neighbor(262.0)], Criteria {})
  expect verdict.conclusion is :measured(found)
    and found.fit.thickness[0].is_near(250.0, 0.01)
    and found.guides == ["next"]
  expect verdict.fits.size == 6
}

test "a neighbor's thickness isn't adopted if the readings or the limits rule it out" {
  verdict =
    judge(sample_of([oxide(600.0)], [250.0], laser), [neighbor(each(300.0, 650.0))], Criteria {})
  expect verdict.conclusion is :ambiguous(:several_fits) and verdict.fits.size == 6
}

test "a neighbor doesn't get an invisible layer measured" {
  invisible = sample_of([layer("oxide", 1.5, 0.0, 50.0)], [25.0], visible(60), glass)
  verdict = judge(invisible, [neighbor(25.0)], Criteria { neighbor_tolerance_nm: 1.0 })
  expect verdict.conclusion is :ambiguous(:loose_fit)
}

test "a neighbor leads a partial search to the fit that it missed" {
  thick = sample_of([nitride(5000.0), oxide(5000.0)], [1234.0, 3210.0], visible(100))
  first = judge(thick, [], Criteria {}, budget: 100_000)
  expect first.conclusion is :no_fit and first.is_doubtful()

  second = judge(thick, [neighbor(3220.0, 1230.0)], Criteria {}, budget: 100_000)
  expect second.conclusion is :measured(found) and found.fit.thickness[1].is_near(3210.0, 0.01)
  expect judge(thick, [neighbor(2000.0, 700.0)], Criteria {}, budget: 100_000).conclusion is :no_fit
}

test "a neighbor leads a partial search to a fit whose shifts are fringes away from 0" {
  (nitride_shift, oxide_shift) = each((0.04, -0.045), (-0.045, 0.03))
  films = [shifted(nitride(5000.0), nitride_shift), shifted(oxide(5000.0), oxide_shift)]
  lit = with_gain(sample_of(films, [4234.0, 3210.0], visible(100)), 0.99, 0.03)
  layers = [nitride(90_000.0), oxide(90_000.0)].map(film => Layer { ..film, n_tolerance: 0.05 })
  thick = Sample { ..lit, layers, noise: 0.0005 }
  first = judge(thick, [], Criteria {}, budget: 8_000_000)
  expect first.conclusion is :no_fit and first.is_doubtful()

  second = judge(thick, [neighbor(3215.0, 4230.0)], Criteria {}, budget: 8_000_000)
  expect second.conclusion is :measured(found)
    and found.guides == ["next"]
    and found.fit.thickness[0].is_near(4234.0, 0.2)
    and found.fit.gain.is_near(0.99, 0.0002)
    and found.fit.n_shift[0].is_near(nitride_shift, 0.0002)
    and found.fit.n_shift[1].is_near(oxide_shift, 0.0002)
}
