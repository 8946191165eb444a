// Tries the built server over real sockets, at its largest sizes and with searches that take time.
import exec
import json
import math { pi }
import net
import settings
import tasks
import /src/sample { Layer, Material, Reflectance, Sample, Wavelength }
import /src/sent_sample { SentSample }
import /src/uniformity { Drift }
import /src/wafer_map { Counts }
import ./support/instrument {
  answer_to, cancel, close, map_in, measure, measure_verbatim, open, padded_to, read_to_end,
  replies_in,
}

fn main() {
  program = Env.get("PROGRAM") else panic("PROGRAM isn't set")
  port = settings.port("PORT") else panic("PORT isn't set")
  command = exec.any_program(program, ["--listen", "127.0.0.1:{port}"])
  :started(server) = exec.start(command, exec.Start { output: :pipe, error: :inherit })
    else panic("the server didn't start")
  if Exec.stream(server, :output)?.next() is none { panic("the server didn't start") }

  try_largest_wafer(port)
  try_largest_samples(port)
  try_drifting_wafer(port)
  try_largest_sample_with_tolerances(port)
  try_wafer_with_dead_pixels(port)
  try_largest_sample_with_gaps(port)
  try_wafer_over_the_backlog(port)
  try_doubtful_wafers_over_the_backlog(port)
  try_cancel_in_a_full_backlog(port)
  try_long_line(port)
  try_longest_line_of_nans(port)

  if exec.stop(server, :term, 10s) is not :exited(0) { panic("the server didn't stop cleanly") }
}

// Every third spot has a spectrum, and the rest have one color. The last spot is one too many.
fn try_largest_wafer(port: net.Port) {
  calls = List.filled_by(10_001, number => {
    colors: List<Wavelength> = if number % 3 == 0 {
      [400.0, 470.0, 550.0, 640.0, 800.0]
    } else {
      [584.0]
    }

    numbered_spot(number, oxide(true_thickness(number), colors))
  })

  replies = run_wafer(port, calls)
  if not (answer_to("10000", replies) is :refused(refused) and refused.reason is :too_many_spots) {
    panic("the spot over the quota wasn't refused")
  }

  map = map_in(replies)
  if map.counts
      != Counts { submitted: 10_000, measured: 10_000, ambiguous: 0, failed: 0, canceled: 0 } {
    panic("not every spot was measured")
  }

  for number, site in map.spots {
    is_right =
      site.thickness_nm is some(found) and found["oxide"].is_near(true_thickness(number), 0.01)
    if not is_right or site.guided == (number % 3 == 0) { panic("a spot is mapped wrongly") }
  }
}

fn largest_sample(tolerance: F64) -> Sample {
  material = Material { n: List.filled(4096, 2.0), k: List.filled(4096, 0.0) }
  Sample {
    wavelengths_nm: List.filled(4096, 500.0),
    reflectance: List.filled(4096, 0.9),
    noise: 0.002,
    gain_tolerance: tolerance,
    layers: List.filled_by(8, at => Layer {
      name: "{at}",
      material,
      min_nm: 0.0,
      max_nm: 1_000_000.0,
      n_tolerance: tolerance,
    }),
    substrate: material,
  }
}

// These would take minutes to search, so all but the first are canceled.
fn try_largest_samples(port: net.Port) {
  largest = largest_sample(0.0)
  measures = List.filled_by(300, number => numbered_spot(number, largest))
  cancels = List.filled_by(299, number => cancel("{number + 1}"))
  counts = map_in(run_wafer(port, measures + cancels)).counts
  if counts != Counts { submitted: 300, measured: 0, ambiguous: 0, failed: 1, canceled: 299 } {
    panic("the largest samples were counted wrongly")
  }
}

fn try_largest_sample_with_tolerances(port: net.Port) {
  replies = run_wafer(port, [measure("0", largest_sample(0.2))])
  if not (answer_to("0", replies) is :failed(failed) and failed.reason is :partial_search) {
    panic("the largest sample's search didn't keep to its budget")
  }
}

// The lamp drifts from 2% low to 2% high over 49 spots, and the oxide's n is 0.01 high.
fn try_drifting_wafer(port: net.Port) {
  var colors = List<Wavelength>()
  for nm in 400..=800 { colors.push(F64(nm)) }
  gains = List.filled_by(49, number => 0.98 + F64(number) / 1200.0)
  layer = Layer {
    name: "oxide",
    material: Material { n: [1.46] },
    min_nm: 0.0,
    max_nm: 2000.0,
    n_tolerance: 0.05,
  }

  calls = List.filled_by(49, number => numbered_spot(number, Sample {
    wavelengths_nm: copy colors,
    reflectance: airy(1.47, 476.0 + F64(number), 0.02, gains[number], colors),
    noise: 0.001,
    gain_tolerance: 0.03,
    layers: [copy layer],
    substrate: Material { n: [3.88], k: [0.02] },
  }))

  started = Clock.monotonic()
  map = map_in(run_wafer(port, calls))
  if Clock.monotonic() - started > 10s { panic("the drifting wafer took too long") }
  for number, site in map.spots {
    is_right = not site.guided
      and site.thickness_nm is some(found)
      and found["oxide"].is_near(476.0 + F64(number), 0.02)
      and site.gain is some(gain)
      and gain.is_near(gains[number], 0.0002)
      and site.n_shift?.get("oxide") == 0.01
    if not is_right { panic("a drifting spot is mapped wrongly") }
  }

  if map.gain != Drift { spots: 49, mean: 1.0, min: 0.98, max: 1.02 } {
    panic("the gains are summed up wrongly")
  }
}

// Every spot lacks 650 to 660 nm, and one color of its own.
fn try_wafer_with_dead_pixels(port: net.Port) {
  var colors = List<Wavelength>()
  for nm in 400..=800 { colors.push(F64(nm)) }
  layer = Layer { name: "oxide", material: Material { n: [1.46] }, min_nm: 0.0, max_nm: 2000.0 }
  calls = List.filled_by(49, number => {
    whole = Sample {
      wavelengths_nm: copy colors,
      reflectance: airy(1.46, 476.0 + F64(number), 0.02, 1.0, colors),
      noise: 0.001,
      layers: [copy layer],
      substrate: Material { n: [3.88], k: [0.02] },
    }

    numbered_spot(number, skipping(whole, at => at == number or 650.0 <= colors[at] <= 660.0))
  })

  map = map_in(run_wafer(port, calls))
  for number, site in map.spots {
    is_right = not site.guided
      and site.thickness_nm is some(found)
      and found["oxide"].is_near(476.0 + F64(number), 0.02)
    if not is_right { panic("a spot with dead pixels is mapped wrongly") }
  }

  is_summed_up = map.counts.measured == 49
    and map.layers is [coating]
    and coating.mean_nm.is_near(500.0, 0.02)
    and coating.nonuniformity_percent == 4.8
  if not is_summed_up { panic("the wafer with dead pixels is summed up wrongly") }
}

fn try_largest_sample_with_gaps(port: net.Port) {
  replies = run_wafer(port, [measure("0", skipping(largest_sample(0.2), at => at % 100 == 0))])
  if not (answer_to("0", replies) is :failed(failed) and failed.reason is :partial_search) {
    panic("the largest sample with gaps wasn't searched")
  }
}

fn skipping(whole: Sample, is_skipped: fn(Int) -> Bool) -> SentSample {
  Sample { wavelengths_nm, reflectance, noise, gain_tolerance, layers, substrate } = copy whole
  left = List.filled_by(reflectance.size, at => {
    if is_skipped(at) { none } else { some(reflectance[at]) }
  })

  SentSample { wavelengths_nm, reflectance: left, noise, gain_tolerance, layers, substrate }
}

fn all_colors() -> List<Wavelength> {
  var colors = List<Wavelength>()
  for at in 0..4096 { colors.push(400.0 + 400.0 * F64(at) / 4095.0) }
  colors
}

// Together these are nearly twice the backlog, and they're sent faster than they're searched.
fn try_wafer_over_the_backlog(port: net.Port) {
  sample = json.encode_raw(Sample { ..oxide(500.0, all_colors()), noise: 0.001 })
  replies = stream_wafer(port, List.filled_by(800, number => numbered_spot(number, sample)))
  measured = replies_in(replies).count(reply => {
    reply is :measured(answer) and answer.thickness_nm["oxide"].is_near(500.0, 0.02)
  })

  counts = Counts { submitted: 800, measured: 800, ambiguous: 0, failed: 0, canceled: 0 }
  if measured != 800 or map_in(replies).counts != counts { panic("sending fast lost some spots") }
}

// Doubtful spots stay in the backlog until the close. The first wafer is sent before any reply is
// read, and the second has samples of 4,096 wavelengths.
fn try_doubtful_wafers_over_the_backlog(port: net.Port) {
  long = padded_to(1_000_000, json.encode(oxide(250.0, [584.0])))
  check_overflow(run_wafer(port, copies_of(long, 70)), sent: 70, kept: 67)

  wide =
    padded_to(94_384, json.encode(skipping(oxide(250.0, List.filled(4096, 584.0)), at => at > 0)))
  check_overflow(stream_wafer(port, copies_of(wide, 800)), sent: 800, kept: 711)
}

// 128 doubtful spots fill the backlog to the byte, so a clear one is refused until one is canceled.
fn try_cancel_in_a_full_backlog(port: net.Port) {
  on_silicon = Sample {
    ..oxide(0.0, [400.0, 480.0, 560.0, 640.0, 720.0, 800.0]),
    reflectance: [0.3406, 0.1272, 0.0, 0.2694, 0.3377, 0.3464],
    noise: 0.001,
    substrate: Material { n: [3.88], k: [0.02] },
  }

  late = measure("late", skipping(on_silicon, at => at == 2))
  one_color = json.encode(Sample {
    ..on_silicon,
    wavelengths_nm: [640.0],
    reflectance: [0.2660],
    layers: [Layer { ..on_silicon.layers[0], max_nm: 350.0 }],
  })

  lines =
    stream_wafer(port, copies_of(padded_to(524_288, one_color), 128) + [late, cancel("0"), late])
  guided = replies_in(lines).count(reply => {
    reply is :measured(answer)
      and answer.thickness_nm["oxide"].is_near(266.02, 0.02)
      and answer.guided_by == ["late"]
  })

  is_right = replies_in(lines).count(reply => reply is :doubtful(_)) == 128
    and refused_for_backlog(lines) == ["late"]
    and guided == 127
    and map_in(lines).counts
      == Counts { submitted: 129, measured: 128, ambiguous: 0, failed: 0, canceled: 1 }
  if not is_right { panic("a cancel didn't make room in a full backlog") }
}

fn copies_of(sample: Str, count: Int) -> List<Text> {
  List.filled_by(count, number => measure_verbatim("{number}", sample))
}

fn check_overflow(replies: [Text], sent: Int, kept: Int) {
  is_right = refused_for_backlog(replies) == List.filled_by(sent - kept, late => "{kept + late}")
    and replies_in(replies).count(reply => reply is :doubtful(_)) == kept
    and map_in(replies).counts
      == Counts { submitted: kept, measured: 0, ambiguous: kept, failed: 0, canceled: 0 }
  if not is_right { panic("doubtful spots didn't fill the backlog in order") }
}

fn refused_for_backlog(replies: [Text]) -> List<Text> {
  replies_in(replies).filter_map(reply => {
    if reply is :refused(refusal) and refusal.reason is :backlog_full { refusal.spot } else { none }
  })
}

fn try_long_line(port: net.Port) {
  replies = run_wafer(port, ["x".repeat(2 << 20), measure("0", oxide(250.0, [584.0]))])
  is_refused = replies_in(replies)[1] is :refused(refused) and refused.reason is :line_too_long
  if not is_refused or map_in(replies).counts.ambiguous != 1 { panic("a long line wasn't skipped") }
}

// The line is just at the limit, and would be over it with a stand-in for each NaN.
fn try_longest_line_of_nans(port: net.Port) {
  call = measure("0", oxide(250.0, [584.0]))
    .replace(`"reflectance":[`, `"reflectance":[` + "NaN,".repeat(262_000))
  counts = map_in(run_wafer(port, [call.pad_end(1 << 20)])).counts
  if counts != Counts { submitted: 1, measured: 0, ambiguous: 0, failed: 1, canceled: 0 } {
    panic("a spot full of NaNs wasn't counted")
  }
}

fn true_thickness(number: Int) -> F64 { 240.0 + F64(number) / 500.0 }

// This is Airy's formula for one transparent layer, on a substrate whose n is 3.88.
fn airy(n: F64, nm: F64, substrate_k: F64, gain: F64, colors: [Wavelength]) -> List<Reflectance> {
  top = (1.0 - n) / (1.0 + n)
  bottom = -F64(3.88 - n).hypot(substrate_k) / F64(3.88 + n).hypot(substrate_k)
  lag = (substrate_k / (3.88 - n)).atan() - (substrate_k / (3.88 + n)).atan()
  var reflectance = List<Reflectance>()
  for wavelength in colors {
    beat = 2.0 * top * bottom * (4.0 * pi * n * nm / wavelength + lag).cos()
    reflectance.push(
      gain * (top * top + bottom * bottom + beat) / (1.0 + (top * bottom).powi(2) + beat)
    )
  }

  reflectance
}

fn oxide(nm: F64, wavelengths_nm: [Wavelength]) -> Sample {
  layer = Layer { name: "oxide", material: Material { n: [1.46] }, min_nm: 0.0, max_nm: 600.0 }
  Sample {
    wavelengths_nm,
    reflectance: airy(1.46, nm, 0.0, 1.0, wavelengths_nm),
    noise: 0.002,
    layers: [layer],
    substrate: Material { n: [3.88] },
  }
}

// Spots are numbered along the rows of a square, a millimeter apart.
fn numbered_spot<T: json.Json>(number: Int, sample: T) -> Text {
  measure("{number}", sample, x_mm: F64(number % 100), y_mm: F64(number / 100))
}

// Sends a whole wafer and closes the sending side before it reads any reply.
fn run_wafer(port: net.Port, calls: [Text]) -> List<Text> {
  client = net.connect("127.0.0.1", port)
  send_wafer(client, calls)
  read_to_end(client)
}

// Sends a wafer as fast as it can, and reads the replies meanwhile.
fn stream_wafer(port: net.Port, calls: [Text]) -> List<Text> {
  client = net.connect("127.0.0.1", port)
  tasks.all(() => read_to_end(client), () => send_wafer(client, calls)).0
}

fn send_wafer(client: net.Conn, calls: [Text]) {
  client.add("{open}\n".bytes)
  for call in calls { client.add("{call}\n".bytes) }
  client.add("{close}\n".bytes)
  Net.shutdown(client)
}
