// What becomes of a spot that has a null in place of some readings.
import random
import server/scenarios
import /test/support/instrument { answer_to, close, map_in, measure, open }
import ./answers { answer_alone, is_about, measured_alone }
import ./guiding { calls_for, drawn_wafer, with_some_tolerances }
import ./lab { between, gapped_oxide, nitride, one_reading, oxide, with_gaps }
import ./main { oxide_in, run_wafer, send, with_server }
import ./protocol { Measured, parse_call }
import ./sample { Layer, Material, Sample }
import ./sent_sample { SentSample }
import ./wafer_map { Counts }

fn as_parsed(sent: SentSample) -> Sample {
  :measure(call) = parse_call(measure("s", sent)) else panic("not a measure")
  call.parse_sample()
}

fn expect_clear(answer: Measured, name: Str, nm: F64, misfit: F64) {
  expect answer.thickness_nm[name].is_near(nm, 0.02) and answer.guided_by.is_empty()
  expect answer.fits is [fit] and fit.misfit.is_near(misfit, 0.02)
}

test "a dead pixel spoils a spot, unless its reading is skipped" {
  answer = measured_alone(as_parsed(gapped_oxide()))
  expect_clear(answer, "oxide", 265.01, 0.05)
  expect 0.52 <= answer.uncertainty_nm["oxide"] <= 0.56

  stuck = with_gaps(oxide(600.0), [0.3406, 0.1272, 0.0, 0.2694, 0.3377, 0.3464])
  expect answer_alone(as_parsed(stuck)) is :failed(failed) and failed.reason is :no_fit
}

test "misfit and support go by the number of readings that are left" {
  near = with_gaps(oxide(600.0), [0.3406, none, 0.1304, none, none, 0.3504])
  expect_clear(measured_alone(as_parsed(near)), "oxide", 265.11, 2.29)

  // Its chi-square is 26.7. Three readings allow 22.4, where six would allow 29.7.
  far = with_gaps(oxide(600.0), [0.3406, none, 0.1304, none, none, 0.3516])
  expect answer_alone(as_parsed(far)) is :failed(failed) and failed.reason is :no_fit
}

test "each reading that's left keeps its own n and k" {
  film = Layer { ..nitride(600.0), material: Material { n: [2.07, 2.04, 2.03, 2.02, 2.01, 2.0] } }
  substrate = Material {
    n: [5.57, 4.42, 4.06, 3.87, 3.77, 3.69],
    k: [0.39, 0.1, 0.04, 0.02, 0.01, 0.01],
  }

  sent = SentSample { ..with_gaps(film, [none, 0.0195, 0.2937, none, 0.1233, 0.0016]), substrate }
  expect_clear(measured_alone(as_parsed(sent)), "nitride", 300.0, 0.03)
}

test "a gain is fitted to the readings that are left" {
  sent = with_gaps(oxide(600.0), [0.3474, none, 0.1330, 0.2748, none, 0.3533])
  answer = measured_alone(as_parsed(SentSample { ..sent, gain_tolerance: 0.03 }))
  expect_clear(answer, "oxide", 264.99, 0.99)
  expect is_about(answer.gain, 1.0194)
}

// Whole wafers.

test "a spot with skipped readings guides another, and one with no readings fails" with scenarios {
  with_server(() => {
    var spots: List<Text> = [
      measure("a", gapped_oxide()),
      measure("b", one_reading(), x_mm: 10.0),
      measure("c", with_gaps(oxide(600.0), [0.5, none, none, none, none, none]), x_mm: 20.0)
        .replace("0.5", "null"),
    ]
    spots.swap(1, each(0..2))
    spots.swap(2, each(0..3))

    early = send("a", [open, spots.join("\n")])
    expect answer_to("b", early) is :doubtful(notice)
      and oxide_in(notice.fits).sorted() == [46.84, 172.02, 266.02]
    expect answer_to("c", early) is :failed(failed)
      and failed.reason is :bad_sample
      and failed.detail is some(detail)
      and detail.contains("reflectance")

    late = send("a", [close])
    :measured(guided) = answer_to("b", late) else panic("not measured")
    expect guided.thickness_nm["oxide"].is_near(266.02, 0.02) and guided.guided_by == ["a"]
    map = map_in(late)
    expect map.counts == Counts { submitted: 3, measured: 2, ambiguous: 0, failed: 1, canceled: 0 }
    expect map.layers is [coating] and coating.mean_nm.is_near(265.52, 0.02)
  })
}

test "skipping a reading excuses no other fault in a sample" with scenarios {
  with_server(() => {
    changes = [
      (",0.3464]", "]"),
      ("560", "null"),
      ("560", "-560"),
      ("[1.46]", "[1.46,1.46,null,1.46,1.46,1.46]"),
      ("[0.3406,0.1272,null,0.2694,0.3377,0.3464]", "null"),
    ]

    replies = run_wafer(open, List.filled_by(5, at => {
      measure("{at}", gapped_oxide()).replace(changes[at].0, changes[at].1)
    }))

    for at in 0..5 {
      expect answer_to("{at}", replies) is :failed(failed) and failed.reason is :bad_sample
    }

    expect map_in(replies).counts
      == Counts { submitted: 5, measured: 0, ambiguous: 0, failed: 5, canceled: 0 }
  })
}

// Returns a sample that would be `whole` if its skipped wavelengths were cut out. They have colors
// and indexes that are far from the others, so that any use of them would show.
fn with_skipped(whole: Sample, edit rng: random.Rng) -> SentSample {
  Sample { wavelengths_nm, noise, gain_tolerance, layers, substrate, .. } = copy whole
  var places = List<Int>()
  for added in 0..rng.below(4) { places.push(rng.below(wavelengths_nm.size + added + 1)) }

  var colors = copy wavelengths_nm, reflectance = whole.reflectance.map(reading => some(reading))
  for at in places {
    colors.insert(at, between(edit rng, 10.0, 300.0))
    reflectance.insert(at, none)
  }

  count = wavelengths_nm.size
  SentSample {
    wavelengths_nm: colors,
    reflectance,
    noise,
    gain_tolerance,
    layers: layers.map(film => {
      Layer { ..film, material: padded(film.material, count, places, edit rng) }
    }),
    substrate: padded(substrate, count, places, edit rng),
  }
}

// Spells out some of the material's single values for `count` wavelengths, and the skipped places.
fn padded(take material: Material, count: Int, places: [Int], edit rng: random.Rng) -> Material {
  if rng.chance(0.5) {
    material.n = List.filled(count, material.n[0])
    for at in places { material.n.insert(at, [0.1, 50.0][rng.below(2)]) }
  }

  if rng.chance(0.5) {
    material.k = List.filled(count, material.k[0])
    for at in places { material.k.insert(at, 100.0) }
  }

  material
}

test "a drawn wafer with skipped readings is answered as if they'd been cut out" (seed: u64)
    with scenarios {
  set_time_limit(120s)
  var rng = random.new(seed)
  spots = with_some_tolerances(drawn_wafer(edit rng), edit rng)
  calls = spots.map(spot => {
    measure(spot.name, with_skipped(spot.sample, edit rng), F64(spot.x_mm), F64(spot.y_mm))
  })

  with_server(() => {
    expect run_wafer(open, calls).sorted() == run_wafer(open, calls_for(spots)).sorted()
  })
}
