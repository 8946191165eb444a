import /test/support/instrument { measure_verbatim }
import ./judge { judge }
import ./lab { capped_oxide, gapped_oxide, layer, nitride, oxide, sample_of, twin_fits, visible }

test "a reply names each unknown layer's own thickness, and leaves out a known one between" {
  layers = [nitride(200.0), layer("glue", 1.7, 12.0, 12.0), oxide(400.0)]
  sample = sample_of(layers, [80.0, 12.0, 310.0], visible(20))
  line = answer_for("s", sample, judge(sample, [], Criteria {})).line()
  expect line
    == `{"reply":"measured","spot":"s","thickness_nm":{"nitride":80,"oxide":310},`
      + `"uncertainty_nm":{"nitride":0.5142,"oxide":0.5566},"guided_by":[],`
      + `"fits":[{"thickness_nm":{"nitride":80,"oxide":310},"misfit":0}],"partial_search":false}`
      + "\n"
}

test "a partial search that found nothing says so, and lists no fit" {
  thick = sample_of([nitride(5000.0), oxide(5000.0)], [1234.0, 3210.0], visible(100))
  verdict = judge(thick, [], Criteria {}, budget: 100_000)
  expect doubt_for("s", thick, verdict).line()
    == `{"reply":"doubtful","spot":"s","fits":[],"partial_search":true}` + "\n"
  expect answer_for("s", thick, verdict) is :failed(failed) and failed.reason is :partial_search
}

fn sample_failure(line: Str) -> Failed {
  :measure(call) = parse_call(line) else panic("not a measure")
  _ = call.parse_sample() catch failed { return failed }
  panic("the sample was accepted")
}

fn detail_with(from: Str, to: Str) -> Text {
  failed = sample_failure(measure_verbatim("s", json.encode(gapped_oxide()).replace(from, to)))
  expect failed.reason is :bad_sample
  failed.detail else panic("no detail")
}

test "a bare word is said not to be finite, and isn't blamed on a null" {
  (value, path) = each(("null", "reflectance[2]"), ("0.2694", "reflectance[3]"), ("0.001", "noise"))
  expect detail_with(value, each("NaN", "Infinity", "-Infinity"))
    == "\"{path}\": is not a finite number"
}

test "a null is blamed if one was sent, and not for a number that's too large" {
  expect detail_with("0.001", "null") == `"noise": is null`
  detail = detail_with("null", each("9e9999", "9e99999", "1e999"))
  expect detail.contains("reflectance[2]") and not detail.contains("is null")
}

// Returns where each value in some compact JSON begins and ends, at every depth.
fn value_spans(text: Str) -> List<(Int, Int)> {
  var spans = List<(Int, Int)>()
  for start in 0..text.size {
    if start > 0 and not ":[,".has(text[start - 1]) { continue }
    for end in start + 1..=text.size {
      is_ended = end == text.size or ",]}".has(text[end])
      if is_ended and json.RawJson.read_json(text[start..end]) is not none {
        spans.push((start, end))
      }
    }
  }

  spans
}

// Asks JSON's own reader, which names a value of the wrong kind.
fn path_of_fault(sample: Str) -> Text {
  _ = json.decode_strict<SentSample>(sample) catch e { return e.path }
  panic("the sample was accepted")
}

test "whichever value a bare word replaces is named, and said not to be finite" {
  word = each("NaN", "Infinity", "-Infinity")
  text = json.encode(SentSample { ..gapped_oxide(), layers: capped_oxide().layers })
  spans = value_spans(text)
  expect spans.size >= 40
  for (start, end) in spans {
    path = if start == 0 { "sample" } else { path_of_fault(text[..start] + "true" + text[end..]) }
    failed = sample_failure(measure_verbatim("s", text[..start] + word + text[end..]))
    expect failed.reason is :bad_sample and failed.detail == "\"{path}\": is not a finite number"
  }
}

test "a bare word in place of any value fails and is named, and so is a null but for a reading" {
  sample = json.encode(twin_fits())
  (value, path) = each(
    (sample[..], "sample"),
    ("[630,636]", "wavelengths_nm"),
    ("630", "wavelengths_nm[0]"),
    ("0.0858", "reflectance[1]"),
    ("0.0005", "noise"),
    (`"oxide"`, "layers[0].name"),
    (`{"n":[1.46],"k":[0]}`, "layers[0].material"),
    ("1.46", "layers[0].material.n[0]"),
    ("150", "layers[0].max_nm"),
    ("[0.02]", "substrate.k"),
    ("0.02", "substrate.k[0]"),
  )

  failed = sample_failure(
    measure_verbatim("s", sample.replace(value, each("NaN", "Infinity", "-Infinity")))
  )
  expect failed
    == Failed { spot: "s", reason: :bad_sample, detail: "\"{path}\": is not a finite number" }
  if path != "reflectance[1]" {
    expect sample_failure(measure_verbatim("s", sample.replace(value, "null")))
      == Failed { ..failed, detail: "\"{path}\": is null" }
  }
}

test "a bare word is named, and not a skipped reading beside it" {
  (readings, noise, path) = each(
    ("null,WORD", "0.0005", "reflectance[1]"),
    ("WORD,null", "0.0005", "reflectance[0]"),
    ("null,0.0858", "WORD", "noise"),
  )

  sample = json.encode(twin_fits()).replace("0.0853,0.0858", readings).replace("0.0005", noise)
  failed = sample_failure(
    measure_verbatim("s", sample.replace("WORD", each("NaN", "Infinity", "-Infinity")))
  )
  expect failed
    == Failed { spot: "s", reason: :bad_sample, detail: "\"{path}\": is not a finite number" }
}

test "a misspelled field that holds a bare word is reported as misspelled" {
  line = measure_verbatim("s", json.encode(twin_fits()).replace(`"k":[0.02]`, `"K":WORD`))
  expect sample_failure(line.replace("WORD", "NaN")) == sample_failure(line.replace("WORD", "0"))
}

test "a sample with a bare word may come first, under a name that has an escape" {
  line = `{ "s\u0061mple" : NaN , "spot":"\"NaN\\","x_mm":1,"y_mm":2,"call":"measure"}`
  failed = sample_failure(line)
  expect failed.spot == `"NaN\` and failed.reason is :bad_sample
}

test "a bare word outside a sample is a bad call, whatever the sample holds" {
  word = each("NaN", "Infinity", "-Infinity")
  call = measure_verbatim("s", each(json.encode(twin_fits()), "[NaN]"), x_mm: 1.0, y_mm: 2.0)
  line = each(
    call.replace(`"measure"`, "WORD"),
    call.replace(`"s"`, "WORD"),
    call.replace(`"x_mm":1`, `"x_mm":WORD`),
    call.replace(`"y_mm":2`, `"y_mm":WORD`),
    call.replace(`"x_mm"`, `"other":WORD,"x_mm"`),
    call.replace(`"measure"`, `"cancel"`).replace(`"x_mm":1,"y_mm":2`, `"x_mm":WORD`),
    `{"call":"open","wafer":"w","criteria":WORD}`,
    `{"call":"open","wafer":"w","criteria":{"max_uncertainty_nm":WORD}}`,
    `{"call":"close","sample":WORD}`,
    "WORD",
  )

  expect parse_call(line.replace("WORD", word)) fails Refused { reason: :bad_call, spot: none, .. }
}

test "a bare word in a sample doesn't excuse other broken JSON, or a repeated key" {
  sample = each(
    "[NaN,]",
    "[NaN/**/]",
    "[NaN NaN]",
    "[NaNNaN]",
    "[NaN1]",
    "[1NaN]",
    "[-NaN]",
    "[+Infinity]",
    "[--Infinity]",
    "[- Infinity]",
    "[1e-Infinity]",
    "[NaN,nan]",
    "[NaN,Inf]",
    "[NaN",
    `[NaN,"]`,
    `{NaN:1}`,
    `{"noise":NaN,"noise":1}`,
    `NaN,"sample":NaN`,
    `NaN}`,
  )

  expect parse_call(measure_verbatim("s", sample)) fails Refused {
    reason: :bad_call,
    spot: none,
    ..,
  }
}
