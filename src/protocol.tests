import random
import /test/support/instrument { measure, measure_verbatim }
import ./judge { judge }
import ./lab {
  between, bright_oxide, capped_oxide, cauchy, gapped_oxide, layer, nitride, oxide, random_shifting,
  random_stack, sample_of, shifted, six_colors, twin_fits, visible, with_gain, with_gaps,
  with_noise,
}
import ./sample { Layer, Material }

test "a reply names each unknown layer's own thickness, and leaves out a known one between" {
  layers = [nitride(200.0), layer("glue", 1.7, 12.0, 12.0), oxide(400.0)]
  sample = sample_of(layers, [80.0, 12.0, 310.0], visible(20))
  line = answer_for("s", sample, judge(sample, [], Criteria {})).line()
  expect line
    == `{"reply":"measured","spot":"s","thickness_nm":{"nitride":80,"oxide":310},`
      + `"uncertainty_nm":{"nitride":0.5142,"oxide":0.5566},"guided_by":[],`
      + `"fits":[{"thickness_nm":{"nitride":80,"oxide":310},"misfit":0}],"partial_search":false}`
      + "\n"
}

test "a partial search that found nothing says so, and lists no fit" {
  thick = sample_of([nitride(5000.0), oxide(5000.0)], [1234.0, 3210.0], visible(100))
  verdict = judge(thick, [], Criteria {}, budget: 100_000)
  expect doubt_for("s", thick, verdict).line()
    == `{"reply":"doubtful","spot":"s","fits":[],"partial_search":true}` + "\n"
  expect answer_for("s", thick, verdict) is :failed(failed) and failed.reason is :partial_search
}

// Replies have four places, so rounding may move the edge by one in the last.
fn covers_its_fits(answer: Measured) -> Bool {
  answer.fits.all(fit => answer.thickness_nm.all((name, nm) => {
    (fit.thickness_nm[name] - nm).abs() <= answer.uncertainty_nm[name] + 0.000_100_1
  }))
}

test "a drawn spot that's measured alone lists no fit outside the uncertainty that it's given" {
  set_time_limit(120s)
  stack = each(lab.Stack.narrow, :narrow_pair)
  var rng = random.new(14), with_rivals = 0
  for _ in 0..2000 {
    sample = with_noise(random_stack(edit rng, stack).0, edit rng)
    :measured(answer) = answer_for("s", sample, judge(sample, [], Criteria {})) else continue
    expect covers_its_fits(answer) and not answer.partial_search
    if answer.fits.size > 1 { with_rivals += 1 }
  }

  expect with_rivals >= 20
}

test "nitride under a trace of oxide is measured, though 0 nm of oxide often ties" {
  set_time_limit(120s)
  colors = visible(401)
  layers = [
    Layer { ..oxide(10.0), material: cauchy(1.45, 3600.0, colors) },
    Layer { ..nitride(300.0), material: cauchy(1.98, 15_000.0, colors) },
  ]

  exact = sample_of(layers, [2.0, 150.0], colors, cauchy(3.2, 300_000.0, colors))
  var rng = random.new(15), with_rivals = 0, in_doubt = List<List<F64>>()
  for _ in 0..49 {
    sample = with_noise(Sample { ..exact, noise: 0.001 }, edit rng)
    match answer_for("s", sample, judge(sample, [], Criteria {})) {
      :measured(answer) => {
        expect covers_its_fits(answer)
        expect answer.thickness_nm["nitride"].is_near(150.0, 1.5 * answer.uncertainty_nm["nitride"])
        if answer.fits.size > 1 { with_rivals += 1 }
      }
      :ambiguous(answer) => in_doubt.push(answer.fits.map(fit => fit.thickness_nm["oxide"]))
      else => panic("a good site failed")
    }
  }

  // One site's oxide is good to 2.34 nm, which doesn't reach its rival.
  expect with_rivals == 8 and in_doubt == [[2.7496, 0.0]]
}

fn answer_alone(sample: Sample, criteria: Criteria = Criteria {}) -> Reply {
  answer_for("s", sample, judge(sample, [], criteria))
}

fn measured_alone(sample: Sample) -> Measured {
  :measured(answer) = answer_alone(sample) else panic("not measured")
  answer
}

fn is_about(told: F64?, expected: F64) -> Bool {
  told is some(value) and value.is_near(expected, 0.0002)
}

test "a bright lamp's gain is fitted and reported" {
  answer = measured_alone(bright_oxide(0.03))
  expect answer.thickness_nm["oxide"].is_near(265.0, 0.02) and is_about(answer.gain, 1.0196)
  expect 0.43 <= answer.uncertainty_nm["oxide"] <= 0.47 and answer.guided_by.is_empty()
  expect answer.fits is [fit] and fit.gain == answer.gain and fit.misfit.is_near(0.81, 0.02)
}

test "a gain stops at its limit" {
  answer = measured_alone(bright_oxide(0.018))
  expect answer.thickness_nm["oxide"].is_near(264.98, 0.02) and answer.gain == 1.018
  expect answer.fits is [fit] and fit.misfit.is_near(1.34, 0.02)
}

test "a lamp that's too far outside its tolerance leaves no fit" {
  expect answer_alone(bright_oxide(each(0.0, 0.01))) is :failed(failed) and failed.reason is :no_fit
}

test "a gain that can make up for a thin layer widens its uncertainty" {
  readings = six_colors([oxide(100.0)], [0.3058, 0.3176, 0.3247, 0.3294, 0.3326, 0.3349])
  dim = Sample { ..readings, noise: 0.002 }
  strict = measured_alone(dim)
  expect strict.thickness_nm["oxide"].is_near(21.24, 0.02)
  expect strict.uncertainty_nm["oxide"].is_near(1.05, 0.02)
  expect not answer_alone(dim).line().contains("gain")

  answer = measured_alone(Sample { ..dim, gain_tolerance: 0.03 })
  expect answer.thickness_nm["oxide"].is_near(20.30, 0.02) and is_about(answer.gain, 0.9924)
  expect 2.25 <= answer.uncertainty_nm["oxide"] <= 2.4
}

test "a gain at a limit of four places is told to four places, whatever its binary digits" {
  exact = Sample { ..sample_of([oxide(300.0)], [200.0], visible(20)), noise: 0.0002 }
  direction = each(1, -1)
  for step in 100..=2000 {
    limit = F64(10_000 + direction * step) / 10_000.0
    sample = with_gain(exact, limit + F64(direction) * 0.0005, F64(step) / 10_000.0)
    expect measured_alone(sample).gain == limit
  }
}

test "a measured spot keeps its digits if its rounded gain would pass the tolerance" {
  answer = measured_alone(bright_oxide(0.01796))
  expect answer.gain is some(gain) and gain.is_near(1.01796, 1e-15)
  expect answer.thickness_nm["oxide"] != answer.fits[0].thickness_nm["oxide"]
  expect answer.fits[0].gain == 1.018
}

test "a measured spot keeps its digits if the readings rule its rounded gain out" {
  exact = sample_of([oxide(600.0)], [250.0], visible(20))
  answer = measured_alone(Sample { ..with_gain(exact, 1.01234, 0.03), noise: 0.000_001 })
  expect answer.gain is some(gain) and gain.is_near(1.01234, 1e-8)
}

// The readings came from 300 nm, with an n of 2.03.
fn dense_nitride(n_tolerance: F64) -> Sample {
  film = Layer { ..layer("nitride", 2.0, 0.0, 600.0), n_tolerance }
  six_colors([film], [0.3435, 0.0087, 0.2790, 0.3278, 0.1482, 0.0038])
}

fn shifts_only(told: ByLayer?, name: Str, expected: F64) -> Bool {
  told is some(shifts) and shifts.size == 1 and is_about(shifts.get(name), expected)
}

test "a shift that can make up for a thickness widens its uncertainty" {
  strict = measured_alone(dense_nitride(0.0))
  expect strict.thickness_nm["nitride"].is_near(304.56, 0.02) and strict.n_shift is none
  expect strict.uncertainty_nm["nitride"].is_near(0.31, 0.02)

  answer = measured_alone(dense_nitride(0.05))
  expect answer.thickness_nm["nitride"].is_near(303.83, 0.02) and answer.gain is none
  expect 8.3 <= answer.uncertainty_nm["nitride"] <= 8.9
  expect shifts_only(answer.n_shift, "nitride", 0.0047)
}

test "a fit that its shift makes too loose is ambiguous, and lists the shift" {
  expect answer_alone(dense_nitride(0.05), Criteria { max_uncertainty_nm: 5.0 })
      is :ambiguous(answer)
    and answer.reason is :loose_fit
    and answer.fits is [fit]
    and shifts_only(fit.n_shift, "nitride", 0.0047)
}

test "a layer of known thickness has its shift fitted, along with the gain" {
  answer = measured_alone(capped_oxide())
  expect answer.thickness_nm.size == 1 and answer.thickness_nm["oxide"].is_near(265.01, 0.02)
  expect is_about(answer.gain, 0.9904) and shifts_only(answer.n_shift, "nitride", -0.0403)
}

fn shifted_oxide(shift: F64, n_tolerance: F64, noise: F64) -> Sample {
  exact = sample_of([shifted(oxide(600.0), shift)], [250.0], visible(20))
  Sample { ..exact, layers: [Layer { ..oxide(600.0), n_tolerance }], noise }
}

test "a shift that rounds to nothing is written as 0, however small its tolerance" {
  sample = shifted_oxide(-0.00001, each(0.05, 1e-9, 1e-15, 1e-200, 5e-324), 0.001)
  expect answer_alone(sample).line().count(`"n_shift":{"oxide":0}`) == 2
  expect measured_alone(sample).thickness_nm["oxide"].is_near(250.0, 0.01)
}

test "a shift stops at its limit, and keeps its digits if rounding would pass that" {
  (limit, sign) = (each(0.018, 0.01796), each(1.0, -1.0))
  answer = measured_alone(shifted_oxide(0.019 * sign, limit, 0.0002))
  expect answer.n_shift?.get("oxide") == limit * sign
  expect answer.fits[0].n_shift?.get("oxide") == 0.018 * sign
}

test "a measured spot keeps its digits if the readings rule its rounded shift out" {
  answer = measured_alone(shifted_oxide(0.01234, 0.05, 0.000_001))
  expect answer.n_shift?.get("oxide") is some(shift) and shift.is_near(0.01234, 1e-8)
}

test "what a drawn spot is told is inside its tolerances, and gives back its readings" {
  set_time_limit(120s)
  shifting = each(lab.Shifting.all)
  var rng = random.new(22), measured = 0
  for _ in 0..200 {
    sample = random_shifting(edit rng, shifting)
    :measured(answer) = json.decode<Reply>(answer_alone(sample).line()) else continue
    measured += 1
    gain = answer.gain else 1.0
    expect (gain - 1.0).abs() <= sample.gain_tolerance + 1e-15 and covers_its_fits(answer)
    var chi_square = if gain == 1.0 {
      0.0
    } else {
      9.0 * ((gain - 1.0) / sample.gain_tolerance).powi(2)
    }

    var films = List<Layer>(), thickness = List<F64>()
    for film in sample.layers {
      shift = answer.n_shift?.get(film.name) else 0.0
      expect shift.abs() <= film.n_tolerance
      if shift != 0.0 { chi_square += 9.0 * (shift / film.n_tolerance).powi(2) }
      films.push(shifted(film, shift))
      thickness.push(answer.thickness_nm.get(film.name) else film.min_nm)
    }

    light = sample_of(films, thickness, sample.wavelengths_nm, sample.substrate).reflectance
    for at, reading in sample.reflectance {
      chi_square += ((gain * light[at] - reading) / sample.noise).powi(2)
    }

    count = F64(light.size)
    expect (chi_square / count).sqrt() <= 1.0 + 3.0 / count.sqrt()
  }

  expect measured >= 30
}

test "two layers that have both drifted are measured to within their uncertainties" {
  set_time_limit(120s)
  layers = [nitride(200.0), oxide(400.0)].map(film => Layer { ..film, n_tolerance: 0.02 })
  var rng = random.new(23), measured = 0
  for _ in 0..40 {
    truth = layers.map(film => between(edit rng, 0.0, film.max_nm))
    films = layers.map(film => shifted(film, between(edit rng, -0.01, 0.01)))
    lit = with_gain(sample_of(films, truth, visible(20)), between(edit rng, 0.985, 1.015), 0.03)
    reply = answer_alone(Sample { ..lit, layers, noise: 0.0005 })
    expect reply is not :failed(_)
    :measured(answer) = reply else continue
    measured += 1
    for at, film in layers {
      expect answer.thickness_nm[film.name].is_near(truth[at], answer.uncertainty_nm[film.name])
    }
  }

  expect measured >= 35
}

// The film's n may be on either side of the substrate's.
fn film_on_glass(max_nm: F64, reflectance: [sample.Reflectance]) -> Sample {
  film = Layer { ..layer("film", 1.5, 0.0, max_nm), n_tolerance: 0.1 }
  Sample { ..six_colors([film], reflectance), noise: 0.0001, substrate: Material { n: [1.52] } }
}

test "a thin film whose tolerance reaches past the substrate's n isn't taken for a bare spot" {
  sample = film_on_glass(8.0, [0.042917, 0.042815, 0.042753, 0.042712, 0.042685, 0.042665])
  answer = measured_alone(sample)
  expect answer.thickness_nm["film"] == 8.0 and shifts_only(answer.n_shift, "film", 0.0512)
  expect 4.0 <= answer.uncertainty_nm["film"] <= 4.4
}

test "a thin film whose tolerance reaches past the substrate's n doesn't fail" {
  sample = film_on_glass(10.0, [0.043103, 0.042945, 0.042849, 0.042787, 0.042743, 0.042712])
  answer = measured_alone(sample)
  expect answer.thickness_nm["film"] == 10.0 and shifts_only(answer.n_shift, "film", 0.0523)
  expect 4.6 <= answer.uncertainty_nm["film"] <= 5.0
}

test "a film lists the fits that tie on both sides of the substrate's n" {
  sample = Sample {
    wavelengths_nm: visible(3),
    reflectance: [0.34976, 0.34283, 0.34778],
    noise: 0.001,
    gain_tolerance: 0.03,
    layers: [Layer { ..layer("film", 3.9, 0.0, 100.0), n_tolerance: 0.1 }],
    substrate: lab.silicon,
  }

  expect judge(sample, [], Criteria {}).is_doubtful()
  :ambiguous(answer) = answer_alone(sample) else panic("not ambiguous")
  [best, tie] = answer.fits else panic("not two fits")
  expect answer.reason is :several_fits
  expect best.thickness_nm["film"].is_near(81.84, 0.02) and tie.thickness_nm["film"] == 100.0
  expect is_about(best.gain, 0.9874) and shifts_only(best.n_shift, "film", 0.0067)
  expect is_about(tie.gain, 0.9994) and shifts_only(tie.n_shift, "film", -0.0439)
}

fn poly(min_nm: F64, max_nm: F64) -> Layer { lab.absorbing("poly", 3.9, 0.05, min_nm, max_nm) }

// It has three fits, and the ties around the third reach 10.9 nm from the first.
fn poly_on_titania() -> Sample {
  Sample {
    wavelengths_nm: [400.0, 800.0],
    reflectance: [0.3407, 0.6414],
    noise: 0.001,
    layers: [poly(40.0, 60.0), layer("tio2", 2.5, 60.0, 90.0)],
    substrate: lab.silicon,
  }
}

test "a spot is in doubt if the ties around another of its fits reach too far" {
  expect judge(poly_on_titania(), [], Criteria {}).is_doubtful()
  expect answer_alone(poly_on_titania()) is :ambiguous(answer) and answer.reason is :several_fits
}

test "an uncertainty covers the ties around another fit, if it may be that wide" {
  expect answer_alone(poly_on_titania(), Criteria { max_uncertainty_nm: 20.0 }) is :measured(answer)
    and answer.guided_by.is_empty()
    and answer.thickness_nm["tio2"] - answer.uncertainty_nm["tio2"] <= 71.8
    and answer.thickness_nm["tio2"] + answer.uncertainty_nm["tio2"] >= 90.0
}

test "an uncertainty covers the ties around another fit, up to the layer's limit" {
  answer = measured_alone(Sample {
    wavelengths_nm: [600.0, 630.0, 660.0],
    reflectance: [0.1205, 0.1222, 0.1185],
    noise: 0.001,
    layers: [poly(0.0, 10.0), lab.absorbing("metal", 1.4, 1.8, 0.0, 20.0)],
    substrate: Material { n: [1.52] },
  })

  expect answer.thickness_nm["poly"].is_near(5.34, 0.02)
  expect 4.66 <= answer.uncertainty_nm["poly"] <= 5.34
}

fn as_parsed(sent: SentSample) -> Sample {
  :measure(call) = parse_call(measure("s", sent)) else panic("not a measure")
  call.parse_sample()
}

fn expect_clear(answer: Measured, name: Str, nm: F64, misfit: F64) {
  expect answer.thickness_nm[name].is_near(nm, 0.02) and answer.guided_by.is_empty()
  expect answer.fits is [fit] and fit.misfit.is_near(misfit, 0.02)
}

test "a dead pixel spoils a spot, unless its reading is skipped" {
  answer = measured_alone(as_parsed(gapped_oxide()))
  expect_clear(answer, "oxide", 265.01, 0.05)
  expect 0.52 <= answer.uncertainty_nm["oxide"] <= 0.56

  stuck = with_gaps(oxide(600.0), [0.3406, 0.1272, 0.0, 0.2694, 0.3377, 0.3464])
  expect answer_alone(as_parsed(stuck)) is :failed(failed) and failed.reason is :no_fit
}

test "misfit and support go by the number of readings that are left" {
  near = with_gaps(oxide(600.0), [0.3406, none, 0.1304, none, none, 0.3504])
  expect_clear(measured_alone(as_parsed(near)), "oxide", 265.11, 2.29)

  // Its chi-square is 26.7. Three readings allow 22.4, where six would allow 29.7.
  far = with_gaps(oxide(600.0), [0.3406, none, 0.1304, none, none, 0.3516])
  expect answer_alone(as_parsed(far)) is :failed(failed) and failed.reason is :no_fit
}

test "each reading that's left keeps its own n and k" {
  film = Layer { ..nitride(600.0), material: Material { n: [2.07, 2.04, 2.03, 2.02, 2.01, 2.0] } }
  substrate = Material {
    n: [5.57, 4.42, 4.06, 3.87, 3.77, 3.69],
    k: [0.39, 0.1, 0.04, 0.02, 0.01, 0.01],
  }

  sent = SentSample { ..with_gaps(film, [none, 0.0195, 0.2937, none, 0.1233, 0.0016]), substrate }
  expect_clear(measured_alone(as_parsed(sent)), "nitride", 300.0, 0.03)
}

test "a gain is fitted to the readings that are left" {
  sent = with_gaps(oxide(600.0), [0.3474, none, 0.1330, 0.2748, none, 0.3533])
  answer = measured_alone(as_parsed(SentSample { ..sent, gain_tolerance: 0.03 }))
  expect_clear(answer, "oxide", 264.99, 0.99)
  expect is_about(answer.gain, 1.0194)
}

fn sample_failure(line: Str) -> Failed {
  :measure(call) = parse_call(line) else panic("not a measure")
  _ = call.parse_sample() catch failed { return failed }
  panic("the sample was accepted")
}

fn detail_with(from: Str, to: Str) -> Text {
  failed = sample_failure(measure_verbatim("s", json.encode(gapped_oxide()).replace(from, to)))
  expect failed.reason is :bad_sample
  failed.detail else panic("no detail")
}

test "a bare word is said not to be finite, and isn't blamed on a null" {
  (value, path) = each(("null", "reflectance[2]"), ("0.2694", "reflectance[3]"), ("0.001", "noise"))
  expect detail_with(value, each("NaN", "Infinity", "-Infinity"))
    == "\"{path}\": is not a finite number"
}

test "a null is blamed if one was sent, and not for a number that's too large" {
  expect detail_with("0.001", "null") == `"noise": is null`
  detail = detail_with("null", each("9e9999", "9e99999", "1e999"))
  expect detail.contains("reflectance[2]") and not detail.contains("is null")
}

// Returns where each value in some compact JSON begins and ends, at every depth.
fn value_spans(text: Str) -> List<(Int, Int)> {
  var spans = List<(Int, Int)>()
  for start in 0..text.size {
    if start > 0 and not ":[,".has(text[start - 1]) { continue }
    for end in start + 1..=text.size {
      is_ended = end == text.size or ",]}".has(text[end])
      if is_ended and json.RawJson.read_json(text[start..end]) is not none {
        spans.push((start, end))
      }
    }
  }

  spans
}

// Asks JSON's own reader, which names a value of the wrong kind.
fn path_of_fault(sample: Str) -> Text {
  _ = json.decode_strict<SentSample>(sample) catch e { return e.path }
  panic("the sample was accepted")
}

test "whichever value a bare word replaces is named, and said not to be finite" {
  word = each("NaN", "Infinity", "-Infinity")
  text = json.encode(SentSample { ..gapped_oxide(), layers: capped_oxide().layers })
  spans = value_spans(text)
  expect spans.size >= 40
  for (start, end) in spans {
    path = if start == 0 { "sample" } else { path_of_fault(text[..start] + "true" + text[end..]) }
    failed = sample_failure(measure_verbatim("s", text[..start] + word + text[end..]))
    expect failed.reason is :bad_sample and failed.detail == "\"{path}\": is not a finite number"
  }
}

test "a bare word in place of any value fails and is named, and so is a null but for a reading" {
  sample = json.encode(twin_fits())
  (value, path) = each(
    (sample[..], "sample"),
    ("[630,636]", "wavelengths_nm"),
    ("630", "wavelengths_nm[0]"),
    ("0.0858", "reflectance[1]"),
    ("0.0005", "noise"),
    (`"oxide"`, "layers[0].name"),
    (`{"n":[1.46],"k":[0]}`, "layers[0].material"),
    ("1.46", "layers[0].material.n[0]"),
    ("150", "layers[0].max_nm"),
    ("[0.02]", "substrate.k"),
    ("0.02", "substrate.k[0]"),
  )

  failed = sample_failure(
    measure_verbatim("s", sample.replace(value, each("NaN", "Infinity", "-Infinity")))
  )
  expect failed
    == Failed { spot: "s", reason: :bad_sample, detail: "\"{path}\": is not a finite number" }
  if path != "reflectance[1]" {
    expect sample_failure(measure_verbatim("s", sample.replace(value, "null")))
      == Failed { ..failed, detail: "\"{path}\": is null" }
  }
}

test "a bare word is named, and not a skipped reading beside it" {
  (readings, noise, path) = each(
    ("null,WORD", "0.0005", "reflectance[1]"),
    ("WORD,null", "0.0005", "reflectance[0]"),
    ("null,0.0858", "WORD", "noise"),
  )

  sample = json.encode(twin_fits()).replace("0.0853,0.0858", readings).replace("0.0005", noise)
  failed = sample_failure(
    measure_verbatim("s", sample.replace("WORD", each("NaN", "Infinity", "-Infinity")))
  )
  expect failed
    == Failed { spot: "s", reason: :bad_sample, detail: "\"{path}\": is not a finite number" }
}

test "a misspelled field that holds a bare word is reported as misspelled" {
  line = measure_verbatim("s", json.encode(twin_fits()).replace(`"k":[0.02]`, `"K":WORD`))
  expect sample_failure(line.replace("WORD", "NaN")) == sample_failure(line.replace("WORD", "0"))
}

test "a sample with a bare word may come first, under a name that has an escape" {
  line = `{ "s\u0061mple" : NaN , "spot":"\"NaN\\","x_mm":1,"y_mm":2,"call":"measure"}`
  failed = sample_failure(line)
  expect failed.spot == `"NaN\` and failed.reason is :bad_sample
}

test "a bare word outside a sample is a bad call, whatever the sample holds" {
  word = each("NaN", "Infinity", "-Infinity")
  call = measure_verbatim("s", each(json.encode(twin_fits()), "[NaN]"), x_mm: 1.0, y_mm: 2.0)
  line = each(
    call.replace(`"measure"`, "WORD"),
    call.replace(`"s"`, "WORD"),
    call.replace(`"x_mm":1`, `"x_mm":WORD`),
    call.replace(`"y_mm":2`, `"y_mm":WORD`),
    call.replace(`"x_mm"`, `"other":WORD,"x_mm"`),
    call.replace(`"measure"`, `"cancel"`).replace(`"x_mm":1,"y_mm":2`, `"x_mm":WORD`),
    `{"call":"open","wafer":"w","criteria":WORD}`,
    `{"call":"open","wafer":"w","criteria":{"max_uncertainty_nm":WORD}}`,
    `{"call":"close","sample":WORD}`,
    "WORD",
  )

  expect parse_call(line.replace("WORD", word)) fails Refused { reason: :bad_call, spot: none, .. }
}

test "a bare word in a sample doesn't excuse other broken JSON, or a repeated key" {
  sample = each(
    "[NaN,]",
    "[NaN/**/]",
    "[NaN NaN]",
    "[NaNNaN]",
    "[NaN1]",
    "[1NaN]",
    "[-NaN]",
    "[+Infinity]",
    "[--Infinity]",
    "[- Infinity]",
    "[1e-Infinity]",
    "[NaN,nan]",
    "[NaN,Inf]",
    "[NaN",
    `[NaN,"]`,
    `{NaN:1}`,
    `{"noise":NaN,"noise":1}`,
    `NaN,"sample":NaN`,
    `NaN}`,
  )

  expect parse_call(measure_verbatim("s", sample)) fails Refused {
    reason: :bad_call,
    spot: none,
    ..,
  }
}
