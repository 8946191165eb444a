// These tests run the real main on a simulated network and clock.
import net
import random
import tasks
import server/scenarios { checkpoint, send_sigterm, wait, write_bytes }
import /test/support/instrument {
  answer_to, as_lines, cancel, close, lines_in, map_in, measure, open, read_to_end, replies_in,
}
import ./lab { gapped_oxide, six_colors, one_reading, laser, layer, oxide, sample_of, visible }
import ./protocol { ListedFit }
import ./sample { Sample }
import ./wafer_map { Counts, WaferMap }

const demo: [u8] = embed "../demo/wafer.jsonl"
const readme: [u8] = embed "../README.md"

pub fn with_server(scenario: fn()) {
  scenarios.run(main, settings: ["--listen", "127.0.0.1:8090"], scenario)
}

// Sends calls on the named connection, all at once, and returns the lines that come back.
pub fn send(connection: Str, calls: [Text]) -> List<Text> {
  lines_in(write_bytes(connection, as_lines(calls), 1s).bytes())
}

// Several colors make a spot clear, and one leaves it doubtful.
pub fn clear(nm: F64) -> Sample { sample_of([oxide(400.0)], [nm], visible(6)) }
pub fn doubtful(nm: F64) -> Sample { sample_of([oxide(400.0)], [nm], laser) }

pub fn run_wafer(opening: Str, calls: [Text]) -> List<Text> {
  send("a", [opening, calls.join("\n"), close])
}

pub fn statuses(lines: [Text]) -> Text {
  map_in(lines).spots.map(site => site.status.name).join(" ")
}

// Returns the oxide in each fit, to 0.01 nm.
pub fn oxide_in(fits: [ListedFit]) -> List<F64> {
  fits.map(fit => fit.thickness_nm["oxide"].round_to(2))
}

pub fn by_name(map: WaferMap) -> WaferMap {
  WaferMap { ..map, spots: map.spots.sorted_by(site => site.spot[..]) }
}

// Connections and wafers.

test "a connection has one wafer open at a time" with scenarios {
  with_server(() => {
    expect send("a", [open]) == [`{"reply":"opened","wafer":"w"}`]
    expect send("a", [open]) == [`{"reply":"refused","reason":"wafer_already_open"}`]
    expect send("b", [close]) == [`{"reply":"refused","reason":"no_open_wafer"}`]
    expect map_in(send("a", [close])).counts.submitted == 0
    expect send("a", [open]) == [`{"reply":"opened","wafer":"w"}`]
  })
}

test "a bad line closes the connection, unless a wafer is open" with scenarios {
  with_server(() => {
    reply = write_bytes("stranger", "hello\n{open}\n", 1s)
    expect reply.bytes().starts_with(`{"reply":"refused","reason":"bad_call"`)
    expect reply.is_closed() and not reply.bytes().contains("opened")

    replies = send("a", [open, "hello", close])
    expect replies[1].contains("bad_call") and replies[2].starts_with(`{"reply":"map"`)
  })
}

test "an overlong line closes the connection, unless a wafer is open" with scenarios {
  with_server(() => {
    long = "x".repeat((1 << 20) + 1)
    expect send("stranger", [long]) == [`{"reply":"goodbye","reason":"line_too_long"}`]

    replies = run_wafer(open, [long, measure("s", clear(250.0))])
    expect replies[1] == `{"reply":"refused","reason":"line_too_long"}`
    expect statuses(replies) == "measured"
  })
}

test "a last line with no newline is dropped" with scenarios {
  with_server(() => {
    calls = as_lines([open, measure("a", gapped_oxide()), measure("b", one_reading())]) + close
    client = net.connect("127.0.0.1", 8090)
    client.add(calls.bytes)
    Net.shutdown(client)
    replies = read_to_end(client)
    expect replies.size == 3
    expect answer_to("a", replies) is :measured(_) and answer_to("b", replies) is :doubtful(_)
  })
}

test "after a refused close, the next wafer's spots join the open one" with scenarios {
  with_server(() => {
    _ = send("a", [open, measure("a", gapped_oxide())])
    refusals = send("a", [`{"call":"close","wafer":"w"}`, `{"call":"open","wafer":"v"}`])
    expect replies_in(refusals) is [:refused(first), :refused(second)]
      and (first.reason, second.reason) == (:bad_call, :wafer_already_open)

    replies = send("a", [measure("b", one_reading()), close])
    expect replies_in(replies) is [:doubtful(_), :measured(guided), :map(map)]
      and guided.thickness_nm["oxide"].is_near(266.02, 0.02)
      and guided.guided_by == ["a"]
      and (map.wafer, map.counts.submitted, map.counts.measured) == ("w", 2, 2)
  })
}

test "a measure needs a sample, and a name and a position that are in range" with scenarios {
  with_server(() => {
    bad_calls = [
      `{"call":"measure","spot":"a","x_mm":0,"y_mm":0}`,
      measure("a", gapped_oxide(), x_mm: 10_000.0001),
      measure("", gapped_oxide()),
      measure("x".repeat(65), gapped_oxide()),
      measure("é".repeat(33), gapped_oxide()),
    ]

    _ = send("a", [open])
    for call in bad_calls {
      expect replies_in(send("a", [call])) is [:refused(refused)] and refused.reason is :bad_call
    }

    corner = measure("a", gapped_oxide(), x_mm: 10_000.0, y_mm: -10_000.0)
    replies = send("a", [corner, measure("x".repeat(64), gapped_oxide()), close])
    expect statuses(replies) == "measured measured" and map_in(replies).counts.submitted == 2
  })
}

test "the next wafer may be sent right behind a close" with scenarios {
  with_server(() => {
    replies =
      send("a", [open, measure("s", clear(250.0)), close, open, measure("s", clear(90.0)), close])
    expect replies.size == 6
    expect map_in(replies[..3]).spots[0].thickness_nm?.get("oxide") == 250.0
    expect map_in(replies).spots[0].thickness_nm?.get("oxide") == 90.0
  })
}

test "a call that comes during a close waits for the map, and isn't lost" with scenarios {
  with_server(() => {
    first = [open, measure("bright", clear(260.0)), measure("dim", doubtful(250.0)), close]
    behind = [measure("late", clear(90.0)), cancel("dim"), open, close]
    replies = simulate(only: [], () => send("a", first[..] + behind))
    expect replies.size == 9 and statuses(replies[..5]) == "measured measured"
    expect replies[5..8] == [
      `{"reply":"refused","reason":"no_open_wafer","spot":"late"}`,
      `{"reply":"refused","reason":"no_open_wafer","spot":"dim"}`,
      `{"reply":"opened","wafer":"w"}`,
    ]
    expect map_in(replies).counts.submitted == 0
  })
}

test "instruments that use the same names at once don't see each other's spots" with scenarios {
  with_server(() => {
    maps = simulate(only: [], () => tasks.map_index(3, i => {
      map_in(send("tool-{i}", [open, measure("s", clear(100.0 + F64(i))), close]))
    }))

    for i, map in maps {
      expect map.spots is [site] and site.thickness_nm?.get("oxide") == 100.0 + F64(i)
    }
  })
}

// Answers and the map.

test "a clear spot is answered before the close, and leaves out its known layers" with scenarios {
  with_server(() => {
    capped = sample_of([layer("cap", 2.0, 30.0, 30.0), oxide(400.0)], [30.0, 250.0], visible(6))
    replies = send("a", [open, measure("s", capped, x_mm: 5.0)])
    expect replies[1].starts_with(`{"reply":"measured","spot":"s","thickness_nm":{"oxide":250},`)
    expect send("a", [close])[0]
      .contains(`{"spot":"s","x_mm":5,"y_mm":0,"status":"measured","thickness_nm":{"oxide":250}`)
  })
}

test "a thickness keeps its digits if the readings rule the rounded one out" with scenarios {
  with_server(() => {
    exact = sample_of([layer("coat", 2.0, 0.0, 50.0)], [20.00004], [13.0, 14.0, 15.0, 16.0, 17.0])
    (noise, expected) = each((0.001, 20.0), (0.000_001, 20.00004))
    replies = run_wafer(open, [measure("s", Sample { ..exact, noise })])
    :measured(answer) = answer_to("s", replies) else panic("not measured")
    expect answer.thickness_nm["coat"].is_near(expected, 1e-7)
    expect map_in(replies).spots[0].thickness_nm == answer.thickness_nm
  })
}

test "a film that's just past its limit is measured at that limit" with scenarios {
  with_server(() => {
    // These are the readings of 20.3 nm.
    sample = six_colors([oxide(20.0)], [0.3078, 0.3200, 0.3274, 0.3322, 0.3356, 0.3380])
    expect answer_to("a", send("a", [open, measure("a", sample)])) is :measured(answer)
      and answer.thickness_nm["oxide"] == 20.0
      and 0.31 <= answer.uncertainty_nm["oxide"] <= 0.35
      and answer.guided_by.is_empty()
  })
}

test "a reading is from -0.5 to 1.5" with scenarios {
  with_server(() => {
    (edge, past) = each(("1.5", "1.5001"), ("-0.5", "-0.5001"))
    replies = run_wafer(open, [
      measure("edge", gapped_oxide()).replace("null", edge),
      measure("past", gapped_oxide()).replace("null", past),
    ])

    expect answer_to("edge", replies) is :failed(unfit) and unfit.reason is :no_fit
    expect answer_to("past", replies) is :failed(bad)
      and bad.reason is :bad_sample
      and bad.detail is some(detail)
      and detail.contains("reflectance[2]")
  })
}

test "the map counts a bad sample as failed, and a repeated name once" with scenarios {
  with_server(() => {
    replies = send("a", [
      open,
      measure("good", clear(250.0)),
      measure("good", clear(100.0)),
      measure("far", doubtful(250.0), x_mm: 140.0),
      measure("thick", clear(700.0), x_mm: 10.0),
      measure("garbled", clear(250.0), x_mm: 20.0).replace(`"noise"`, `"nose"`),
      close,
    ])

    expect replies.has(`{"reply":"refused","reason":"duplicate_spot","spot":"good"}`)
    expect answer_to("far", replies) is :ambiguous(far) and far.fits.size == 4
    expect answer_to("thick", replies) is :failed(thick) and thick.reason is :no_fit
    expect answer_to("garbled", replies) is :failed(garbled) and garbled.reason is :bad_sample
    expect map_in(replies).counts
      == Counts { submitted: 4, measured: 1, ambiguous: 1, failed: 2, canceled: 0 }
    expect map_in(replies).spots[0].thickness_nm?.get("oxide") == 250.0
  })
}

test "the map's uniformity covers clear and guided spots, and no others" with scenarios {
  with_server(() => {
    spots = [
      measure("bright", clear(245.0)),
      measure("dim", doubtful(255.0), x_mm: 10.0),
      measure("far", doubtful(50.0), x_mm: 140.0),
    ]
    [coating] = map_in(run_wafer(open, spots)).layers else panic("not one layer")
    expect coating.spots == 2 and coating.mean_nm == 250.0 and coating.nonuniformity_percent == 2.0
  })
}

test "the example in README.md prints what it shows" with scenarios {
  with_server(() => {
    calls = lines_in(readme).filter(line => line.starts_with(`{"call"`))
    shown = lines_in(readme).filter(line => line.starts_with(`{"reply"`))
    expect shown.size == 5 and send("a", calls).sorted() == shown.sorted()
  })
}

test "the demo wafer has every kind of answer" with scenarios {
  with_server(() => {
    replies = send("a", [demo.utf8_lossy().trim()])
    expect statuses(replies) == "measured measured measured measured ambiguous failed canceled"
    expect map_in(replies).layers[0].nonuniformity_percent == 1.1379
    expect replies.all(line => not line.contains("gain") and not line.contains("n_shift"))
  })
}

// Cancels.

test "only a spot that has no answer yet can be canceled" with scenarios {
  with_server(() => {
    _ = send("a", [
      open,
      measure("dim", doubtful(250.0)),
      measure("bright", clear(260.0), x_mm: 10.0),
    ])
    expect send("a", [cancel("dim"), cancel("dim"), cancel("bright"), cancel("other")]) == [
      `{"reply":"canceled","spot":"dim"}`,
      `{"reply":"refused","reason":"already_answered","spot":"dim"}`,
      `{"reply":"refused","reason":"already_answered","spot":"bright"}`,
      `{"reply":"refused","reason":"no_such_spot","spot":"other"}`,
    ]
    expect statuses(send("a", [close])) == "canceled measured"
    expect send("a", [cancel("dim")])
      == [`{"reply":"refused","reason":"no_open_wafer","spot":"dim"}`]
  })
}

test "a cancel that races with a search and a close leaves one answer" with scenarios {
  with_server(() => {
    replies =
      simulate(only: [], () => send("a", [open, measure("s", clear(250.0)), close, cancel("s")]))
    if replies[1] == `{"reply":"canceled","spot":"s"}` {
      expect replies.size == 3 and statuses(replies) == "canceled"
    } else {
      expect replies.size == 4 and statuses(replies[..3]) == "measured"
      expect replies[3].contains("no_open_wafer")
    }
  })
}

// Silence and shutdown.

test "an instrument may pause for half an hour, and a stranger for a minute" with scenarios {
  with_server(() => {
    _ = send("stranger", [])
    _ = send("a", if each(true, false) { [open] } else { [open, close] })
    wait(2m)
    expect send("stranger", []) == [`{"reply":"goodbye","reason":"idle"}`]
    wait(27m)
    expect send("a", []).is_empty()
    wait(2m)
    expect send("a", []) == [`{"reply":"goodbye","reason":"idle"}`]
  })
}

test "a pause partway through a line doesn't lose the wafer" with scenarios {
  with_server(() => {
    call = measure("s", clear(250.0))
    _ = write_bytes("a", "{open}\n{call[..50]}", 1s)
    wait(2m)
    replies = send("a", ["{call[50..]}", close])
    expect replies.size == 2 and statuses(replies) == "measured"
  })
}

// These spots' notices are more than the network holds for an instrument that isn't reading.
fn wordy_spots() -> Text {
  sample = sample_of([oxide(20_000.0)], [250.0], laser)
  as_lines(List.filled_by(20, number => measure("{number}", sample)))
}

test "leaving replies unread for a while doesn't lose the wafer" with scenarios {
  with_server(() => {
    _ = send("a", [open])
    _ = write_bytes("a", wordy_spots(), 0s)
    wait(2m)
    expect send("a", [close]).last() is some(line) and line.contains(`"submitted":20,`)
  })
}

test "once a wafer is open, a pause of 29 minutes anywhere changes no reply" (seed: u64)
    with scenarios {
  set_time_limit(120s)
  var rng = random.new(seed)
  spots = if rng.chance(0.2) { wordy_spots() } else { "{measure("s", clear(250.0))}\n" }
  calls = "{spots}{close}\n{open}\n{close}\n"
  cut = rng.below(calls.size)
  with_server(() => {
    for name in ["steady", "paused"] { _ = send(name, [open]) }
    expected = write_bytes("steady", calls, 1s).bytes().utf8_lossy()

    var received = copy write_bytes("paused", calls[..cut], 0s).bytes()
    wait(29m)
    received.extend(write_bytes("paused", calls[cut..], 1s).bytes())
    expect received.utf8_lossy().lines().sorted() == expected.lines().sorted()
  })
}

test "a shutdown says goodbye, and doesn't wait for an open wafer" with scenarios {
  with_server(() => {
    _ = send("a", [open])
    since = checkpoint()
    send_sigterm()
    expect since.exit_codes() == [0]
    expect checkpoint().at - since.at < 1000
    expect send("a", []) == [`{"reply":"goodbye","reason":"shutting_down"}`]
  })
}
