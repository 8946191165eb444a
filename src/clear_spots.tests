// When a spot with several fits is clear, and what its uncertainty then covers.
import json
import random
import server/scenarios
import /test/support/instrument { answer_to, close, map_in, measure, open, open_with }
import ./answers { answer_alone, covers_its_fits, measured_alone }
import ./judge { Criteria, judge }
import ./lab {
  absorbing, cauchy, layer, nitride, oxide, random_stack, sample_of, twin_fits, visible, with_noise,
}
import ./main { oxide_in, send, with_server }
import ./protocol { Reply }
import ./sample { Layer, Material, Sample }

// Fits that share one uncertainty.

pub fn expect_measured_twins(line: Str, spot: Str, layer_name: Str = "oxide") {
  :measured(answer) = json.decode<Reply>(line) else panic("not measured")
  expect answer.spot == spot and answer.guided_by.is_empty() and not answer.partial_search
  expect answer.thickness_nm[layer_name].round_to(2) == 104.76
  expect 8.2 <= answer.uncertainty_nm[layer_name] <= 8.8
  expect answer.fits.map(fit => fit.thickness_nm[layer_name].round_to(2)) == [104.76, 111.54]
}

test "a spot whose fits share one uncertainty is measured before the close" with scenarios {
  with_server(() => {
    [_, answer] = send("a", [open, measure("a", twin_fits())]) else panic("not one reply")
    expect_measured_twins(answer, "a")
    expect map_in(send("a", [close])).spots is [site]
      and site.status is :measured
      and not site.guided
  })
}

test "several fits stay in doubt if the best is loose, or another is outside its uncertainty"
    with scenarios {
  with_server(() => {
    apart = Sample { ..twin_fits(), reflectance: [0.0892, 0.0904], noise: 0.001 }
    (criteria, sample, fits) = each(
      (`{"max_uncertainty_nm":7}`, twin_fits(), copy [104.76, 111.54][..]),
      (`{"max_uncertainty_nm":5}`, twin_fits(), copy [104.76, 111.54][..]),
      (`{}`, twin_fits(0.0, 340.0), copy [104.76, 322.33, 111.54][..]),
      (`{"max_uncertainty_nm":300}`, twin_fits(0.0, 340.0), copy [104.76, 322.33, 111.54][..]),
      (`{"max_uncertainty_nm":30}`, apart, copy [100.02, 116.36][..]),
    )

    opening = open_with(criteria)
    early = send("a", [opening, measure("a", sample)])
    expect answer_to("a", early) is :doubtful(notice) and oxide_in(notice.fits) == fits
    expect answer_to("a", send("a", [close])) is :ambiguous(answer)
      and answer.reason is :several_fits
      and oxide_in(answer.fits) == fits
  })
}

test "a spot whose fits share one uncertainty guides another, in either order" with scenarios {
  with_server(() => {
    dim = Sample {
      ..twin_fits(0.0, 340.0),
      wavelengths_nm: [450.0],
      reflectance: [0.2201],
      noise: 0.001,
    }

    var spots: List<Text> = [measure("a", twin_fits()), measure("b", dim, x_mm: 10.0)]
    if each(false, true) { spots.reverse() }
    early = send("a", [open, spots.join("\n")])
    expect_measured_twins(answer_to("a", early).line(), "a")
    expect early.size == 3 and answer_to("b", early) is :doubtful(_)

    :measured(guided) = answer_to("b", send("a", [close])) else panic("not measured")
    expect guided.thickness_nm["oxide"].round_to(2) == 112.0 and guided.guided_by == ["a"]
    expect oxide_in(guided.fits).sorted() == [41.89, 112.0, 196.0, 266.1]
  })
}

test "a drawn spot that's measured alone lists no fit outside the uncertainty that it's given" {
  set_time_limit(120s)
  stack = each(lab.Stack.narrow, :narrow_pair)
  var rng = random.new(14), with_rivals = 0
  for _ in 0..2000 {
    sample = with_noise(random_stack(edit rng, stack).0, edit rng)
    :measured(answer) = answer_alone(sample) else continue
    expect covers_its_fits(answer) and not answer.partial_search
    if answer.fits.size > 1 { with_rivals += 1 }
  }

  expect with_rivals >= 20
}

test "nitride under a trace of oxide is measured, though 0 nm of oxide often ties" {
  set_time_limit(120s)
  colors = visible(401)
  layers = [
    Layer { ..oxide(10.0), material: cauchy(1.45, 3600.0, colors) },
    Layer { ..nitride(300.0), material: cauchy(1.98, 15_000.0, colors) },
  ]

  exact = sample_of(layers, [2.0, 150.0], colors, cauchy(3.2, 300_000.0, colors))
  var rng = random.new(15), with_rivals = 0, in_doubt = List<List<F64>>()
  for _ in 0..49 {
    sample = with_noise(Sample { ..exact, noise: 0.001 }, edit rng)
    match answer_alone(sample) {
      :measured(answer) => {
        expect covers_its_fits(answer)
        expect answer.thickness_nm["nitride"].is_near(150.0, 1.5 * answer.uncertainty_nm["nitride"])
        if answer.fits.size > 1 { with_rivals += 1 }
      }
      :ambiguous(answer) => in_doubt.push(answer.fits.map(fit => fit.thickness_nm["oxide"]))
      else => panic("a good site failed")
    }
  }

  // One site's oxide is good to 2.34 nm, which doesn't reach its rival.
  expect with_rivals == 8 and in_doubt == [[2.7496, 0.0]]
}

// The ties around the other fits.

fn poly(min_nm: F64, max_nm: F64) -> Layer { absorbing("poly", 3.9, 0.05, min_nm, max_nm) }

// It has three fits, and the ties around the third reach 10.9 nm from the first.
fn poly_on_titania() -> Sample {
  Sample {
    wavelengths_nm: [400.0, 800.0],
    reflectance: [0.3407, 0.6414],
    noise: 0.001,
    layers: [poly(40.0, 60.0), layer("tio2", 2.5, 60.0, 90.0)],
    substrate: lab.silicon,
  }
}

test "a spot is in doubt if the ties around another of its fits reach too far" {
  expect judge(poly_on_titania(), [], Criteria {}).is_doubtful()
  expect answer_alone(poly_on_titania()) is :ambiguous(answer) and answer.reason is :several_fits
}

test "an uncertainty covers the ties around another fit, if it may be that wide" {
  expect answer_alone(poly_on_titania(), Criteria { max_uncertainty_nm: 20.0 }) is :measured(answer)
    and answer.guided_by.is_empty()
    and answer.thickness_nm["tio2"] - answer.uncertainty_nm["tio2"] <= 71.8
    and answer.thickness_nm["tio2"] + answer.uncertainty_nm["tio2"] >= 90.0
}

test "an uncertainty covers the ties around another fit, up to the layer's limit" {
  answer = measured_alone(Sample {
    wavelengths_nm: [600.0, 630.0, 660.0],
    reflectance: [0.1205, 0.1222, 0.1185],
    noise: 0.001,
    layers: [poly(0.0, 10.0), absorbing("metal", 1.4, 1.8, 0.0, 20.0)],
    substrate: Material { n: [1.52] },
  })

  expect answer.thickness_nm["poly"].is_near(5.34, 0.02)
  expect 4.66 <= answer.uncertainty_nm["poly"] <= 5.34
}
