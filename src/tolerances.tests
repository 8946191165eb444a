// What an instrument is told when it allows for a drifting lamp, or for an index that varies.
import json
import random
import server/scenarios
import /test/support/instrument { answer_to, close, map_in, measure, open }
import ./answers { answer_alone, covers_its_fits, is_about, measured_alone }
import ./judge { Criteria, judge }
import ./lab {
  between, bright_oxide, capped_oxide, layer, nitride, oxide, random_shifting, sample_of, shifted,
  six_colors, visible, with_gain,
}
import ./main { by_name, oxide_in, run_wafer, send, with_server }
import ./protocol { Reply }
import ./sample { Layer, Material, Sample }
import ./units { ByLayer }
import ./wafer_map { Counts }

// Gains.

test "a bright lamp's gain is fitted and reported" {
  answer = measured_alone(bright_oxide(0.03))
  expect answer.thickness_nm["oxide"].is_near(265.0, 0.02) and is_about(answer.gain, 1.0196)
  expect 0.43 <= answer.uncertainty_nm["oxide"] <= 0.47 and answer.guided_by.is_empty()
  expect answer.fits is [fit] and fit.gain == answer.gain and fit.misfit.is_near(0.81, 0.02)
}

test "a gain stops at its limit" {
  answer = measured_alone(bright_oxide(0.018))
  expect answer.thickness_nm["oxide"].is_near(264.98, 0.02) and answer.gain == 1.018
  expect answer.fits is [fit] and fit.misfit.is_near(1.34, 0.02)
}

test "a lamp that's too far outside its tolerance leaves no fit" {
  expect answer_alone(bright_oxide(each(0.0, 0.01))) is :failed(failed) and failed.reason is :no_fit
}

test "a gain that can make up for a thin layer widens its uncertainty" {
  readings = six_colors([oxide(100.0)], [0.3058, 0.3176, 0.3247, 0.3294, 0.3326, 0.3349])
  dim = Sample { ..readings, noise: 0.002 }
  strict = measured_alone(dim)
  expect strict.thickness_nm["oxide"].is_near(21.24, 0.02)
  expect strict.uncertainty_nm["oxide"].is_near(1.05, 0.02)
  expect not answer_alone(dim).line().contains("gain")

  answer = measured_alone(Sample { ..dim, gain_tolerance: 0.03 })
  expect answer.thickness_nm["oxide"].is_near(20.30, 0.02) and is_about(answer.gain, 0.9924)
  expect 2.25 <= answer.uncertainty_nm["oxide"] <= 2.4
}

test "a gain at a limit of four places is told to four places, whatever its binary digits" {
  exact = Sample { ..sample_of([oxide(300.0)], [200.0], visible(20)), noise: 0.0002 }
  direction = each(1, -1)
  for step in 100..=2000 {
    limit = F64(10_000 + direction * step) / 10_000.0
    sample = with_gain(exact, limit + F64(direction) * 0.0005, F64(step) / 10_000.0)
    expect measured_alone(sample).gain == limit
  }
}

test "a measured spot keeps its digits if its rounded gain would pass the tolerance" {
  answer = measured_alone(bright_oxide(0.01796))
  expect answer.gain is some(gain) and gain.is_near(1.01796, 1e-15)
  expect answer.thickness_nm["oxide"] != answer.fits[0].thickness_nm["oxide"]
  expect answer.fits[0].gain == 1.018
}

test "a measured spot keeps its digits if the readings rule its rounded gain out" {
  exact = sample_of([oxide(600.0)], [250.0], visible(20))
  answer = measured_alone(Sample { ..with_gain(exact, 1.01234, 0.03), noise: 0.000_001 })
  expect answer.gain is some(gain) and gain.is_near(1.01234, 1e-8)
}

// Shifts.

// The readings came from 300 nm, with an n of 2.03.
fn dense_nitride(n_tolerance: F64) -> Sample {
  film = Layer { ..layer("nitride", 2.0, 0.0, 600.0), n_tolerance }
  six_colors([film], [0.3435, 0.0087, 0.2790, 0.3278, 0.1482, 0.0038])
}

fn shifts_only(told: ByLayer?, name: Str, expected: F64) -> Bool {
  told is some(shifts) and shifts.size == 1 and is_about(shifts.get(name), expected)
}

test "a shift that can make up for a thickness widens its uncertainty" {
  strict = measured_alone(dense_nitride(0.0))
  expect strict.thickness_nm["nitride"].is_near(304.56, 0.02) and strict.n_shift is none
  expect strict.uncertainty_nm["nitride"].is_near(0.31, 0.02)

  answer = measured_alone(dense_nitride(0.05))
  expect answer.thickness_nm["nitride"].is_near(303.83, 0.02) and answer.gain is none
  expect 8.3 <= answer.uncertainty_nm["nitride"] <= 8.9
  expect shifts_only(answer.n_shift, "nitride", 0.0047)
}

test "a fit that its shift makes too loose is ambiguous, and lists the shift" {
  expect answer_alone(dense_nitride(0.05), Criteria { max_uncertainty_nm: 5.0 })
      is :ambiguous(answer)
    and answer.reason is :loose_fit
    and answer.fits is [fit]
    and shifts_only(fit.n_shift, "nitride", 0.0047)
}

test "a layer of known thickness has its shift fitted, along with the gain" {
  answer = measured_alone(capped_oxide())
  expect answer.thickness_nm.size == 1 and answer.thickness_nm["oxide"].is_near(265.01, 0.02)
  expect is_about(answer.gain, 0.9904) and shifts_only(answer.n_shift, "nitride", -0.0403)
}

fn shifted_oxide(shift: F64, n_tolerance: F64, noise: F64) -> Sample {
  exact = sample_of([shifted(oxide(600.0), shift)], [250.0], visible(20))
  Sample { ..exact, layers: [Layer { ..oxide(600.0), n_tolerance }], noise }
}

test "a shift that rounds to nothing is written as 0, however small its tolerance" {
  sample = shifted_oxide(-0.00001, each(0.05, 1e-9, 1e-15, 1e-200, 5e-324), 0.001)
  expect answer_alone(sample).line().count(`"n_shift":{"oxide":0}`) == 2
  expect measured_alone(sample).thickness_nm["oxide"].is_near(250.0, 0.01)
}

test "a shift stops at its limit, and keeps its digits if rounding would pass that" {
  (limit, sign) = (each(0.018, 0.01796), each(1.0, -1.0))
  answer = measured_alone(shifted_oxide(0.019 * sign, limit, 0.0002))
  expect answer.n_shift?.get("oxide") == limit * sign
  expect answer.fits[0].n_shift?.get("oxide") == 0.018 * sign
}

test "a measured spot keeps its digits if the readings rule its rounded shift out" {
  answer = measured_alone(shifted_oxide(0.01234, 0.05, 0.000_001))
  expect answer.n_shift?.get("oxide") is some(shift) and shift.is_near(0.01234, 1e-8)
}

// Drawn spots, with both.

test "what a drawn spot is told is inside its tolerances, and gives back its readings" {
  set_time_limit(120s)
  shifting = each(lab.Shifting.all)
  var rng = random.new(22), measured = 0
  for _ in 0..200 {
    sample = random_shifting(edit rng, shifting)
    :measured(answer) = json.decode<Reply>(answer_alone(sample).line()) else continue
    measured += 1
    gain = answer.gain else 1.0
    expect (gain - 1.0).abs() <= sample.gain_tolerance + 1e-15 and covers_its_fits(answer)
    var chi_square = if gain == 1.0 {
      0.0
    } else {
      9.0 * ((gain - 1.0) / sample.gain_tolerance).powi(2)
    }

    var films = List<Layer>(), thickness = List<F64>()
    for film in sample.layers {
      shift = answer.n_shift?.get(film.name) else 0.0
      expect shift.abs() <= film.n_tolerance
      if shift != 0.0 { chi_square += 9.0 * (shift / film.n_tolerance).powi(2) }
      films.push(shifted(film, shift))
      thickness.push(answer.thickness_nm.get(film.name) else film.min_nm)
    }

    light = sample_of(films, thickness, sample.wavelengths_nm, sample.substrate).reflectance
    for at, reading in sample.reflectance {
      chi_square += ((gain * light[at] - reading) / sample.noise).powi(2)
    }

    count = F64(light.size)
    expect (chi_square / count).sqrt() <= 1.0 + 3.0 / count.sqrt()
  }

  expect measured >= 30
}

test "two layers that have both drifted are measured to within their uncertainties" {
  set_time_limit(120s)
  layers = [nitride(200.0), oxide(400.0)].map(film => Layer { ..film, n_tolerance: 0.02 })
  var rng = random.new(23), measured = 0
  for _ in 0..40 {
    truth = layers.map(film => between(edit rng, 0.0, film.max_nm))
    films = layers.map(film => shifted(film, between(edit rng, -0.01, 0.01)))
    lit = with_gain(sample_of(films, truth, visible(20)), between(edit rng, 0.985, 1.015), 0.03)
    reply = answer_alone(Sample { ..lit, layers, noise: 0.0005 })
    expect reply is not :failed(_)
    :measured(answer) = reply else continue
    measured += 1
    for at, film in layers {
      expect answer.thickness_nm[film.name].is_near(truth[at], answer.uncertainty_nm[film.name])
    }
  }

  expect measured >= 35
}

// Thin films that a shift could hide.

// The film's n may be on either side of the substrate's.
fn film_on_glass(max_nm: F64, reflectance: [sample.Reflectance]) -> Sample {
  film = Layer { ..layer("film", 1.5, 0.0, max_nm), n_tolerance: 0.1 }
  Sample { ..six_colors([film], reflectance), noise: 0.0001, substrate: Material { n: [1.52] } }
}

test "a thin film whose tolerance reaches past the substrate's n isn't taken for a bare spot" {
  sample = film_on_glass(8.0, [0.042917, 0.042815, 0.042753, 0.042712, 0.042685, 0.042665])
  answer = measured_alone(sample)
  expect answer.thickness_nm["film"] == 8.0 and shifts_only(answer.n_shift, "film", 0.0512)
  expect 4.0 <= answer.uncertainty_nm["film"] <= 4.4
}

test "a thin film whose tolerance reaches past the substrate's n doesn't fail" {
  sample = film_on_glass(10.0, [0.043103, 0.042945, 0.042849, 0.042787, 0.042743, 0.042712])
  answer = measured_alone(sample)
  expect answer.thickness_nm["film"] == 10.0 and shifts_only(answer.n_shift, "film", 0.0523)
  expect 4.6 <= answer.uncertainty_nm["film"] <= 5.0
}

test "a film lists the fits that tie on both sides of the substrate's n" {
  sample = Sample {
    wavelengths_nm: visible(3),
    reflectance: [0.34976, 0.34283, 0.34778],
    noise: 0.001,
    gain_tolerance: 0.03,
    layers: [Layer { ..layer("film", 3.9, 0.0, 100.0), n_tolerance: 0.1 }],
    substrate: lab.silicon,
  }

  expect judge(sample, [], Criteria {}).is_doubtful()
  :ambiguous(answer) = answer_alone(sample) else panic("not ambiguous")
  [best, tie] = answer.fits else panic("not two fits")
  expect answer.reason is :several_fits
  expect best.thickness_nm["film"].is_near(81.84, 0.02) and tie.thickness_nm["film"] == 100.0
  expect is_about(best.gain, 0.9874) and shifts_only(best.n_shift, "film", 0.0067)
  expect is_about(tie.gain, 0.9994) and shifts_only(tie.n_shift, "film", -0.0439)
}

// Whole wafers.

test "a wafer's gains and shifts are mapped, over its clear and guided spots" with scenarios {
  with_server(() => {
    dim = Sample {
      ..bright_oxide(0.03),
      wavelengths_nm: [633.0],
      reflectance: [0.2697],
      layers: [oxide(350.0)],
    }

    var spots: List<Text> = [
      measure("a", bright_oxide(0.03)),
      measure("b", dim, x_mm: 10.0),
      measure("c", capped_oxide(), x_mm: 200.0),
      measure("d", bright_oxide(0.0), x_mm: -200.0),
    ]
    spots.swap(1, each(0..2))
    spots.swap(2, each(0..3))
    spots.swap(3, each(0..4))

    :doubtful(notice) = answer_to("b", send("a", [open, spots.join("\n")])) else panic("no notice")
    expect oxide_in(notice.fits).sorted() == [45.22, 171.25, 262.0]
    expect notice.fits.all(fit => fit.gain == 1.0 and fit.n_shift is none)

    late = send("a", [close])
    :measured(guided) = answer_to("b", late) else panic("not measured")
    expect guided.thickness_nm["oxide"].is_near(262.0, 0.02) and guided.guided_by == ["a"]
    expect 2.75 <= guided.uncertainty_nm["oxide"] <= 2.95 and guided.gain == 1.0

    map = by_name(map_in(late))
    expect map.counts == Counts { submitted: 4, measured: 3, ambiguous: 0, failed: 1, canceled: 0 }
    expect map.spots.map(site => site.gain) == [1.0196, 1.0, 0.9904, none]
    expect map.spots.map(site => site.n_shift?.get("nitride")) == [none, none, -0.0403, none]
    expect late[1].contains(
      `"gain":{"spots":3,"mean":1.0033,"min":0.9904,"max":1.0196},`
        + `"n_shift":{"nitride":{"spots":1,"mean":-0.0403,"min":-0.0403,"max":-0.0403}},`
    )
  })
}

test "a tolerance that's outside its limits fails its spot, and is named" with scenarios {
  with_server(() => {
    (lamp, film) = (`"gain_tolerance":0`, `"n_tolerance":0`)
    changes = [
      (lamp, `"gain_tolerance":0.21`),
      (lamp, `"gain_tolerance":-0.01`),
      (lamp, `"gain_tolerance":NaN`),
      (film, `"n_tolerance":0.21`),
      (
        `[1.46],"k":[0]},"min_nm":0,"max_nm":600,` + film,
        `[0.15]},"min_nm":0,"max_nm":600,"n_tolerance":0.1`,
      ),
      (`"k":[0.02]`, `"k":[0.02],"n_tolerance":0.01`),
    ]

    replies = run_wafer(open, List.filled_by(6, at => {
      measure("{at}", bright_oxide(0.0)).replace(changes[at].0, changes[at].1)
    }))

    for at in 0..6 {
      expect answer_to("{at}", replies) is :failed(failed)
        and failed.reason is :bad_sample
        and failed.detail is some(detail)
        and detail.contains(if at < 3 { "gain_tolerance" } else { "n_tolerance" })
    }

    map = map_in(replies)
    expect map.counts == Counts { submitted: 6, measured: 0, ambiguous: 0, failed: 6, canceled: 0 }
    expect map.gain is none and map.n_shift is none
  })
}
