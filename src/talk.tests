// Searches take no time in a scene of the real main, so its backlog never fills with them. These
// tests serve one wafer with a small backlog, and a worker that takes its time.
import random
import server/scenarios { checkpoint, send_sigterm, wait, write_bytes, write_bytes_until }
import /test/support/instrument {
  as_lines, cancel, close, lines_in, measure_verbatim, map_in, open, padded_to, read_to_end,
  replies_in,
}
import ./bench { Report }
import ./judge { Criteria }
import ./lab { Kind, sample_text }

const max_backlog_bytes = 2000

fn with_slow_server(search_time: Duration, scenario: fn()) {
  scenarios.run(() => serve_slowly(search_time), scenario)
}

fn serve_slowly(search_time: Duration) -> u8 {
  _ = listener.serve(
    "127.0.0.1",
    8090,
    options,
    _ => {},
    connection => with Bench = bench.new() {
      _ = tasks.cancel_when(
        () => converse(edit connection, "w", Quota { max_backlog_bytes }),
        () => search_slowly(search_time),
      )
    },
    send_goodbye,
  )
  0
}

fn search_slowly(search_time: Duration) {
  while tasks.sleep(search_time) is :woke {
    job = Bench.next_job() else continue
    Bench.add_report(Report { spot: job.spot, verdict: job.verdict(Criteria {}) })
  }
}

fn spot_of(name: Str, kind: Kind, bytes: Int) -> Text {
  measure_verbatim(name, padded_to(bytes, sample_text(kind)))
}

// Sends the calls all at once, and returns the replies up to the one that has `wanted`.
fn send_until(calls: Str, wanted: Str) -> List<Reply> {
  received = write_bytes_until("a", calls, 100h, reply => reply.bytes().contains(wanted))
  replies_in(lines_in(received.bytes()))
}

test "however fast spots are sent, just the doubtful ones decide which are refused" (seed: u64)
    with scenarios {
  var rng = random.new(seed)
  var calls = List<Text>(), accepted = List<Text>(), refused = List<Text>()

  // This plain model is an instrument that waits for each spot's reply before it goes on.
  var kept = Map<Text, Int>()
  for number in 0..rng.below(30) {
    if rng.chance(0.1) and kept.keys().first() is some(spot) {
      calls.push(cancel(spot))
      kept.swap_remove(spot)
    }

    (spot, kind) = ("{number}", [Kind.clear, :clear, :doubtful, :garbled][rng.below(4)])
    bytes = 400 + 200 * rng.below(4)
    calls.push(spot_of(spot, kind, bytes))
    if kind is not :garbled and kept.values().sum() + bytes > max_backlog_bytes {
      refused.push(spot)
    } else {
      if kind is :doubtful { kept[spot] = bytes }
      accepted.push(spot)
    }
  }

  with_slow_server(1s, () => {
    replies = send_until(as_lines(calls + [close]), `"reply":"map"`)
    expect replies.last() is some(:map(map)) and map.spots.map(site => site.spot) == accepted
    expect replies.filter(reply => reply is :refused(_))
      == refused.map(spot => Reply.refused(Refused { reason: :backlog_full, spot }))
  })
}

// The third has to wait for the first.
fn three_spots() -> Text {
  as_lines(["a", "b", "c"].map(spot => spot_of(spot, :clear, 1000)))
}

test "the calls behind a measure that waits keep their order, and answers keep coming"
    with scenarios {
  with_slow_server(1m, () => {
    replies =
      send_until(three_spots() + as_lines([cancel("a"), cancel("c"), close]), `"reply":"map"`)
    expect replies is [:measured(first), :refused(late), :canceled(third), :measured(second), _]
      and (first.spot, second.spot, third.spot) == ("a", "b", "c")
      and late.reason is :already_answered
  })
}

test "waiting for room isn't silence, even with part of the next call read" with scenarios {
  with_slow_server(1h, () => {
    cut = each(0, 5)
    expect send_until(three_spots() + close[..cut], "\n") is [:measured(_)]
    wait(29m)
    expect send_until("{close[cut..]}\n", `"reply":"map"`) is [:measured(_), :measured(_), :map(_)]
  })
}

test "waiting for room isn't silence, even if it ends in a refusal" with scenarios {
  with_slow_server(1h, () => {
    calls = as_lines([spot_of("a", :doubtful, 1000), spot_of("b", :clear, 1001)])
    expect send_until(calls, "backlog_full") is [:doubtful(_), :refused(_)]
    wait(29m)
    expect send_until("{close}\n", `"reply":"map"`) is [:ambiguous(_), :map(_)]
  })
}

test "a shutdown doesn't wait for room in the backlog" with scenarios {
  with_slow_server(1h, () => {
    _ = write_bytes("a", three_spots(), 1s)
    since = checkpoint()
    send_sigterm()
    expect since.exit_codes() == [0] and checkpoint().at - since.at < 1000
    expect send_until("", "\n") == [Reply.goodbye(Goodbye { reason: :shutting_down })]
  })
}

test "a shutdown gives the last searches a few seconds, once no more calls can be served"
    with scenarios {
  (search_time, has_map) = each((3s, true), (1h, false))
  has_call_behind = each(true, false)
  with_slow_server(search_time, () => {
    client = net.connect("127.0.0.1", 8090)
    client.add(as_lines([spot_of("a", :clear, 1000), close]).bytes)
    if has_call_behind { client.add("{open}\n".bytes) } else { Net.shutdown(client) }
    wait(1s)
    since = checkpoint()
    send_sigterm()
    expect since.exit_codes() == [0] and checkpoint().at - since.at <= 4000
    expect read_to_end(client).any(line => line.contains(`"reply":"map"`)) == has_map
  })
}

test "an instrument that has closed its sending side loses no spot that waits" with scenarios {
  with_slow_server(1m, () => {
    client = net.connect("127.0.0.1", 8090)
    client.add("{three_spots()}{close}\n".bytes)
    Net.shutdown(client)
    counts = map_in(read_to_end(client)).counts
    expect counts.submitted == 3 and counts.measured == 3
  })
}
