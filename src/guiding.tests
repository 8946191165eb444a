// How a wafer's clear spots guide its doubtful ones, on the real main.
import random
import sim
import server/scenarios
import /test/support/instrument { answer_to, close, map_in, measure, open, open_with }
import ./lab {
  gapped_oxide, laser, layer, nitride, one_reading, oxide, sample_of, visible, with_gaps,
}
import ./main { by_name, clear, doubtful, oxide_in, run_wafer, send, statuses, with_server }
import ./protocol { ListedFit }
import ./sample { Layer, Sample }
import ./units { ByLayer }

test "a clear spot returns first, and guides a doubtful one that came before it" with scenarios {
  with_server(() => {
    early = send("a", [
      open,
      measure("dim", doubtful(250.0)),
      measure("bright", clear(260.0), x_mm: 10.0),
    ])
    expect answer_to("dim", early) is :doubtful(notice) and notice.fits.size == 4
    expect answer_to("bright", early) is :measured(bright) and bright.guided_by.is_empty()

    late = send("a", [close])
    :measured(dim) = answer_to("dim", late) else panic("not measured")
    expect dim.thickness_nm["oxide"] == 250.0 and dim.guided_by == ["bright"] and dim.fits.size == 4
    expect map_in(late).spots.map(site => site.guided) == [true, false]
  })
}

test "a guided spot guides no other" with scenarios {
  with_server(() => {
    spots = [
      measure("0", clear(250.0)),
      measure("40", doubtful(250.0), x_mm: 40.0),
      measure("80", doubtful(250.0), x_mm: 80.0),
    ]
    expect statuses(run_wafer(open, spots)) == "measured measured ambiguous"
  })
}

test "a spot that's just the radius away on paper isn't a neighbor, and one a hair nearer is"
    with scenarios {
  with_server(() => {
    doubter = measure("b", one_reading(), x_mm: 64.1)
    apart = run_wafer(open, [measure("a", gapped_oxide(), x_mm: 14.1), doubter])
    expect answer_to("b", apart) is :ambiguous(left) and left.reason is :several_fits

    near = run_wafer(open, [measure("a", gapped_oxide(), x_mm: 14.1001), doubter])
    expect answer_to("b", near) is :measured(guided)
      and guided.thickness_nm["oxide"].is_near(266.02, 0.02)
      and guided.guided_by == ["a"]
  })
}

test "a finer position is rounded for its distance, but is mapped as it was sent" with scenarios {
  with_server(() => {
    guide = measure("a", gapped_oxide())
    inside = run_wafer(open, [guide, measure("b", one_reading(), x_mm: 49.99994)])
    expect answer_to("b", inside) is :measured(guided)
      and guided.thickness_nm["oxide"].is_near(266.02, 0.02)
    expect map_in(inside).spots[1].x_mm == 49.99994

    outside = run_wafer(open, [guide, measure("b", one_reading(), x_mm: 49.99996)])
    expect answer_to("b", outside) is :ambiguous(left) and left.reason is :several_fits
    expect map_in(outside).spots[1].x_mm == 49.99996
  })
}

test "neighbors that are equally far on paper go by name" with scenarios {
  with_server(() => {
    thin = with_gaps(oxide(600.0), [0.2335, 0.3442, 0.3290, 0.2659, 0.1954, 0.1384])
    var spots: List<Text> = [
      measure("a", gapped_oxide(), x_mm: 25.4),
      measure("b", one_reading(), x_mm: 38.1),
      measure("z", thin, x_mm: 50.8),
    ]
    for row in 1..=7 {
      spots.push(measure("n{row}", gapped_oxide(), x_mm: 38.1, y_mm: F64(row)))
    }

    expect answer_to("b", run_wafer(open, spots)) is :measured(guided)
      and guided.thickness_nm["oxide"].is_near(266.02, 0.02)
      and guided.guided_by.join(" ") == "n1 n2 n3 n4 n5 n6 n7 a"
  })
}

test "an instrument sets the criteria for its wafer" with scenarios {
  with_server(() => {
    (criteria, expected) = each(
      (`{"neighbor_radius_mm":0}`, "measured ambiguous"),
      (`{"neighbor_tolerance_nm":5}`, "measured ambiguous"),
      (`{"max_uncertainty_nm":0.05}`, "ambiguous ambiguous"),
    )

    opening = open_with(criteria)
    spots = [measure("bright", clear(260.0)), measure("dim", doubtful(250.0))]
    expect statuses(run_wafer(opening, spots)) == expected
  })
}

test "a spot is ambiguous if the fit that its neighbors back is loose" with scenarios {
  with_server(() => {
    opening = open_with(`{"max_uncertainty_nm":0.7}`)
    early = send("a", [opening, measure("a", gapped_oxide()), measure("b", one_reading())])
    expect answer_to("a", early) is :measured(_) and answer_to("b", early) is :doubtful(_)
    expect answer_to("b", send("a", [close])) is :ambiguous(answer)
      and answer.reason is :loose_fit
      and oxide_in(answer.fits).sorted() == [46.84, 172.02, 266.02]
  })
}

test "neither the order of the spots nor their timing changes a reply" with scenarios {
  with_server(() => {
    spots: List<Text> = [
      measure("left", clear(250.0), x_mm: -30.0),
      measure("disputed", doubtful(250.0)),
      measure("outer", doubtful(245.0), x_mm: -60.0),
      measure("right", clear(150.0), x_mm: 30.0),
    ]

    expected = run_wafer(open, spots)
    expect statuses(expected) == "measured ambiguous measured measured"
    replies = simulate(only: [], () => {
      var shuffled = copy spots
      for at in 1..shuffled.size { shuffled.swap(at, Sim.below(at + 1)) }
      run_wafer(open, shuffled)
    })

    expect replies[..replies.size - 1].sorted() == expected[..expected.size - 1].sorted()
  })
}

// Drawn wafers.

pub data Drawn { name: Text, x_mm: Int, y_mm: Int, sample: Sample }

// Returns a crowded wafer, on a grid that makes many distances equal, and some just the radius.
// Most of its oxide is near 250 nm, and the rest is near another of a doubtful spot's fits, or
// none.
pub fn drawn_wafer(edit rng: random.Rng) -> List<Drawn> {
  var spots = List<Drawn>()
  for number in 0..1 + rng.below(40) {
    nm = if rng.chance(0.85) { 240.0 + F64(rng.below(20)) } else { [150.0, 290.0][rng.below(2)] }
    pair = [nitride(60.0), oxide(400.0)]
    sample = match rng.below(12) {
      0 | 1 => doubtful(nm)
      2 => sample_of([layer("cap", 2.0, 5.0, 5.0), oxide(400.0)], [5.0, nm], laser)
      3 => sample_of(pair, [30.0, nm], [500.0, 584.0])
      4 | 5 => sample_of(pair, [[30.0, 30.0, 55.0][rng.below(3)], nm], visible(8))
      6 => sample_of([nitride(60.0)], [30.0], visible(6))
      7 => clear(700.0)
      else => clear(nm)
    }

    spots.push(Drawn { name: "{number}", x_mm: 10 * rng.below(8), y_mm: 10 * rng.below(5), sample })
  }

  spots
}

// Gives about half of the spots tolerances that are too small to make a fit loose.
pub fn with_some_tolerances(spots: [Drawn], edit rng: random.Rng) -> List<Drawn> {
  spots.map(spot => {
    n_tolerance = if spot.sample.layers.size == 1 and rng.chance(0.3) { 0.005 } else { 0.0 }
    gain_tolerance = if rng.chance(0.3) { 0.005 } else { 0.0 }
    layers = spot.sample.layers.map(film => Layer { ..film, n_tolerance })
    Drawn { ..spot, sample: Sample { ..spot.sample, layers, gain_tolerance } }
  })
}

pub fn calls_for(spots: [Drawn]) -> List<Text> {
  spots.map(spot => measure(spot.name, spot.sample, F64(spot.x_mm), F64(spot.y_mm)))
}

// A plain model of the vote, from README.md and the replies that came before the close.
fn expected_choice(
  doubter: Drawn,
  fits: [ListedFit],
  spots: [Drawn],
  early: [Text],
) -> (ByLayer, List<Text>)? {
  layers = fits[0].thickness_nm.keys()
  var near = List<(Int, Text, ByLayer)>()
  for spot in spots {
    :measured(answer) = answer_to(spot.name, early) else continue
    squared_mm = (spot.x_mm - doubter.x_mm).pow(2) + (spot.y_mm - doubter.y_mm).pow(2)
    if squared_mm < 50 * 50 and layers.all(name => answer.thickness_nm.has(name)) {
      near.push((squared_mm, spot.name, answer.thickness_nm))
    }
  }

  near.sort_by(voter => (voter.0, voter.1[..]))
  near.truncate(8)
  var choices = List<(ByLayer, List<Text>)>()
  for fit in fits {
    backers = near.filter(voter => {
      layers.all(name => (voter.2[name] - fit.thickness_nm[name]).abs() <= 20.0)
    })

    if not backers.is_empty() {
      choices.push((fit.thickness_nm, backers.map(voter => voter.1)))
    }
  }

  if choices is [only] and 2 * only.1.size > near.size { only } else { none }
}

fn expect_model_choices(spots: [Drawn]) {
  with_server(() => {
    early = send("a", [open, calls_for(spots).join("\n")])
    late = send("a", [close])
    expect late.size == 1 + spots.count(spot => answer_to(spot.name, early) is :doubtful(_))
    for spot in spots {
      :doubtful(notice) = answer_to(spot.name, early) else continue
      answer = answer_to(spot.name, late)
      if expected_choice(spot, notice.fits, spots, early) is some((thickness, guides)) {
        expect answer is :measured(guided)
          and guided.guided_by == guides
          and guided.fits.size == notice.fits.size
          and thickness.all((name, nm) => guided.thickness_nm[name].is_near(nm, 0.001))
      } else {
        expect answer is :ambiguous(left) and left.fits.size == notice.fits.size
      }
    }
  })
}

test "a wafer's doubtful spots are guided as a plain model says" (seed: u64) with scenarios {
  var rng = random.new(seed)
  expect_model_choices(drawn_wafer(edit rng))
}

test "neighbors guide by thickness alone, whichever spots have tolerances" (seed: u64)
    with scenarios {
  set_time_limit(120s)
  var rng = random.new(seed)
  expect_model_choices(with_some_tolerances(drawn_wafer(edit rng), edit rng))
}

test "no order or timing of a drawn wafer changes a reply" (seed: u64) with scenarios {
  set_time_limit(120s)
  var rng = random.new(seed)
  calls = calls_for(drawn_wafer(edit rng))
  var shuffled = copy calls
  rng.shuffle(edit shuffled)
  with_server(() => {
    // The first instrument waits for each spot's reply, and the second sends everything at once.
    var expected = send("a", [open])
    for call in calls { expected.append(send("a", [call])) }
    expected.append(send("a", [close]))
    replies = simulate(only: [], () => run_wafer(open, shuffled))

    expect replies[..replies.size - 1].sorted() == expected[..expected.size - 1].sorted()
    expect by_name(map_in(replies)) == by_name(map_in(expected))
  })
}
