import random
import ./judge { judge }
import ./lab { cauchy, layer, nitride, oxide, random_stack, sample_of, visible, with_noise }
import ./sample { Layer }

test "a reply names each unknown layer's own thickness, and leaves out a known one between" {
  layers = [nitride(200.0), layer("glue", 1.7, 12.0, 12.0), oxide(400.0)]
  sample = sample_of(layers, [80.0, 12.0, 310.0], visible(20))
  line = answer_for("s", sample, judge(sample, [], Criteria {})).line()
  expect line
    == `{"reply":"measured","spot":"s","thickness_nm":{"nitride":80,"oxide":310},`
      + `"uncertainty_nm":{"nitride":0.5142,"oxide":0.5566},"guided_by":[],`
      + `"fits":[{"thickness_nm":{"nitride":80,"oxide":310},"misfit":0}],"partial_search":false}`
      + "\n"
}

test "a partial search that found nothing says so, and lists no fit" {
  thick = sample_of([nitride(5000.0), oxide(5000.0)], [1234.0, 3210.0], visible(100))
  verdict = judge(thick, [], Criteria {}, budget: 100_000)
  expect doubt_for("s", thick, verdict).line()
    == `{"reply":"doubtful","spot":"s","fits":[],"partial_search":true}` + "\n"
  expect answer_for("s", thick, verdict) is :failed(failed) and failed.reason is :partial_search
}

// Replies have four places, so rounding may move the edge by one in the last.
fn covers_its_fits(answer: Measured) -> Bool {
  answer.fits.all(fit => answer.thickness_nm.all((name, nm) => {
    (fit.thickness_nm[name] - nm).abs() <= answer.uncertainty_nm[name] + 0.000_100_1
  }))
}

test "a drawn spot that's measured alone lists no fit outside the uncertainty that it's given" {
  set_time_limit(120s)
  stack = each(lab.Stack.narrow, :narrow_pair)
  var rng = random.new(14), with_rivals = 0
  for _ in 0..2000 {
    sample = with_noise(random_stack(edit rng, stack).0, edit rng)
    :measured(answer) = answer_for("s", sample, judge(sample, [], Criteria {})) else continue
    expect covers_its_fits(answer) and not answer.partial_search
    if answer.fits.size > 1 { with_rivals += 1 }
  }

  expect with_rivals >= 20
}

test "nitride under a trace of oxide is measured, though 0 nm of oxide often ties" {
  set_time_limit(120s)
  colors = visible(401)
  layers = [
    Layer { ..oxide(10.0), material: cauchy(1.45, 3600.0, colors) },
    Layer { ..nitride(300.0), material: cauchy(1.98, 15_000.0, colors) },
  ]

  exact = sample_of(layers, [2.0, 150.0], colors, cauchy(3.2, 300_000.0, colors))
  var rng = random.new(15), with_rivals = 0, in_doubt = List<List<F64>>()
  for _ in 0..49 {
    sample = with_noise(Sample { ..exact, noise: 0.001 }, edit rng)
    match answer_for("s", sample, judge(sample, [], Criteria {})) {
      :measured(answer) => {
        expect covers_its_fits(answer)
        expect answer.thickness_nm["nitride"].is_near(150.0, 1.5 * answer.uncertainty_nm["nitride"])
        if answer.fits.size > 1 { with_rivals += 1 }
      }
      :ambiguous(answer) => in_doubt.push(answer.fits.map(fit => fit.thickness_nm["oxide"]))
      else => panic("a good site failed")
    }
  }

  // One site's oxide is good to 2.34 nm, which doesn't reach its rival.
  expect with_rivals == 8 and in_doubt == [[2.7496, 0.0]]
}
