import json
import server/scenarios
import /test/support/instrument { close, map_in, measure, measure_verbatim, open }
import ./answers { sample_failure }
import ./clear_spots { expect_measured_twins }
import ./lab { capped_oxide, gapped_oxide, twin_fits }
import ./main { run_wafer, send, with_server }
import ./protocol { Failed, Refused, parse_call }
import ./sent_sample { SentSample }
import ./wafer_map { Counts }

// Shows each stand-in as a question mark.
fn mended(line: Str) -> Text? {
  with_stand_ins(line).map(bytes => bytes.utf8_lossy().replace(" {stand_in} ", "?"))
}

expect mended(`[NaN,-1,Infinity, -Infinity]`) == `[?,-1,?, ?]`
expect mended(`NaN`) == `?`
expect mended(each("", `[1,null]`, `[nan,inf,Na]`, `"NaN"`, `"\"NaN"`, `"NaN\`)) is none
expect mended(`["\\",NaN,"\"",NaN]`) == `["\\",?,"\"",?]`

type Piece = quote | backslash | nan | infinity | letter
type Item = text(List<Piece>) | nan | infinity | minus_infinity | number(Int)

table spelling(piece: Piece) -> Str {
  :quote     => `"`
  :backslash => `\`
  :nan       => "NaN"
  :infinity  => "-Infinity"
  :letter    => "é"
}

fn written(item: Item, has_words: Bool) -> Text {
  match item {
    :text(pieces) => json.quote(pieces.map(piece => spelling(piece)).join(""))
    :number(number) => "{number}"
    :nan if has_words => "NaN"
    :infinity if has_words => "Infinity"
    :minus_infinity if has_words => "-Infinity"
    else => "?"
  }
}

test "every bare word becomes the stand-in, and nothing else changes" (items: List<Item>) {
  line = items.map(item => written(item, true)).join(",")
  expected = items.map(item => written(item, false)).join(",")
  expect mended(line) == if line == expected { none } else { some(expected) }
}

// Calls that have a bare word.

// Returns where each value in some compact JSON begins and ends, at every depth.
fn value_spans(text: Str) -> List<(Int, Int)> {
  var spans = List<(Int, Int)>()
  for start in 0..text.size {
    if start > 0 and not ":[,".has(text[start - 1]) { continue }
    for end in start + 1..=text.size {
      is_ended = end == text.size or ",]}".has(text[end])
      if is_ended and json.RawJson.read_json(text[start..end]) is not none {
        spans.push((start, end))
      }
    }
  }

  spans
}

// Returns the path of each of those values, in the same order.
fn paths_in(value: json.Node, path: Str) -> List<Text> {
  var paths: List<Text> = [if path.is_empty() { "sample" } else { path }]
  if value.as_list() is some(items) {
    for at, item in items.list() { paths.append(paths_in(item, "{path}[{at}]")) }
  }

  if value.as_object() is some(members) {
    for member in members.list() {
      paths.append(paths_in(member.value, "{path}.{member.name}".trim_prefix(".")))
    }
  }

  paths
}

fn expect_blamed(sample: Str, path: Str, fault: Str) {
  expect sample_failure(measure_verbatim("s", sample))
    == Failed { spot: "s", reason: :bad_sample, detail: "\"{path}\": {fault}" }
}

test "a bare word in place of any value fails and is named, and so is a null but for a reading" {
  word = each("NaN", "Infinity", "-Infinity")
  text = each(
    json.encode(twin_fits()),
    json.encode(twin_fits()).replace("0.0853", "null"),
    json.encode(twin_fits()).replace("0.0858", "null"),
    json.encode(SentSample { ..gapped_oxide(), layers: capped_oxide().layers }),
  )

  (spans, paths) = (value_spans(text), paths_in(json.parse(text).root(), ""))
  expect spans.size == paths.size and spans.size >= 25
  for at, (start, end) in spans {
    expect_blamed(text[..start] + word + text[end..], paths[at], "is not a finite number")
    if not paths[at].starts_with("reflectance[") {
      expect_blamed(text[..start] + "null" + text[end..], paths[at], "is null")
    }
  }
}

test "a number that's too large isn't blamed on a null" {
  call = measure("s", gapped_oxide()).replace("null", each("9e9999", "9e99999", "1e999"))
  expect sample_failure(call) is Failed { reason: :bad_sample, detail: some(detail), .. }
    and detail.contains("reflectance[2]")
    and not detail.contains("is null")
}

test "a misspelled field that holds a bare word is reported as misspelled" {
  line = measure_verbatim("s", json.encode(twin_fits()).replace(`"k":[0.02]`, `"K":WORD`))
  expect sample_failure(line.replace("WORD", "NaN")) == sample_failure(line.replace("WORD", "0"))
}

test "a sample with a bare word may come first, under a name that has an escape" {
  line = `{ "s\u0061mple" : NaN , "spot":"\"NaN\\","x_mm":1,"y_mm":2,"call":"measure"}`
  failed = sample_failure(line)
  expect failed.spot == `"NaN\` and failed.reason is :bad_sample
}

test "a bare word outside a sample is a bad call, whatever the sample holds" {
  word = each("NaN", "Infinity", "-Infinity")
  call = measure_verbatim("s", each(json.encode(twin_fits()), "[NaN]"), x_mm: 1.0, y_mm: 2.0)
  line = each(
    call.replace(`"measure"`, "WORD"),
    call.replace(`"s"`, "WORD"),
    call.replace(`"x_mm":1`, `"x_mm":WORD`),
    call.replace(`"y_mm":2`, `"y_mm":WORD`),
    call.replace(`"x_mm"`, `"other":WORD,"x_mm"`),
    call.replace(`"measure"`, `"cancel"`).replace(`"x_mm":1,"y_mm":2`, `"x_mm":WORD`),
    `{"call":"open","wafer":"w","criteria":WORD}`,
    `{"call":"open","wafer":"w","criteria":{"max_uncertainty_nm":WORD}}`,
    `{"call":"close","sample":WORD}`,
    "WORD",
  )

  expect parse_call(line.replace("WORD", word)) fails Refused { reason: :bad_call, spot: none, .. }
}

test "a bare word in a sample doesn't excuse other broken JSON, or a repeated key" {
  sample = each(
    "[NaN,]",
    "[NaN/**/]",
    "[NaN NaN]",
    "[NaNNaN]",
    "[NaN1]",
    "[1NaN]",
    "[-NaN]",
    "[+Infinity]",
    "[--Infinity]",
    "[- Infinity]",
    "[1e-Infinity]",
    "[NaN,nan]",
    "[NaN,Inf]",
    "[NaN",
    `[NaN,"]`,
    `{NaN:1}`,
    `{"noise":NaN,"noise":1}`,
    `NaN,"sample":NaN`,
    `NaN}`,
  )

  expect parse_call(measure_verbatim("s", sample)) fails Refused {
    reason: :bad_call,
    spot: none,
    ..,
  }
}

// Whole wafers.

fn with_dead_pixel(spot: Str) -> Text { measure(spot, twin_fits()).replace("0.0858", "NaN") }

test "a spot with a NaN or an infinity in its sample fails, and is counted once" with scenarios {
  with_server(() => {
    replies = run_wafer(open, [
      with_dead_pixel("a"),
      measure("b", twin_fits()).replace("0.0005", "Infinity"),
      measure("c", twin_fits()).replace("[0.02]", "-Infinity"),
      with_dead_pixel("a"),
    ])

    expect replies[1..replies.size - 1] == [
      `{"reply":"failed","spot":"a","reason":"bad_sample",`
        + `"detail":"\"reflectance[1]\": is not a finite number"}`,
      `{"reply":"failed","spot":"b","reason":"bad_sample",`
        + `"detail":"\"noise\": is not a finite number"}`,
      `{"reply":"failed","spot":"c","reason":"bad_sample",`
        + `"detail":"\"substrate.k\": is not a finite number"}`,
      `{"reply":"refused","reason":"duplicate_spot","spot":"a"}`,
    ]
    expect map_in(replies).counts
      == Counts { submitted: 3, measured: 0, ambiguous: 0, failed: 3, canceled: 0 }
  })
}

test "a NaN outside a sample or in a broken line is refused, and in a name it's text"
    with scenarios {
  with_server(() => {
    replies = run_wafer(open, [
      measure("a", twin_fits()).replace(`"x_mm":0`, `"x_mm":NaN`),
      with_dead_pixel("a").replace("}}}", "}}"),
      measure("NaN", twin_fits()).replace("oxide", "Infinity"),
    ])

    expect replies.size == 5
    for line in replies[1..3] {
      expect line.starts_with(`{"reply":"refused","reason":"bad_call"`)
    }

    expect_measured_twins(replies[3], "NaN", "Infinity")
    expect map_in(replies).counts
      == Counts { submitted: 1, measured: 1, ambiguous: 0, failed: 0, canceled: 0 }
  })
}

test "a spot with a NaN needs an open wafer, like any other" with scenarios {
  with_server(() => {
    refusal = `{"reply":"refused","reason":"no_open_wafer","spot":"a"}`
    replies = send("a", [with_dead_pixel("a"), open, close, with_dead_pixel("a")])
    expect replies.size == 4 and replies[0] == refusal and replies[3] == refusal
    expect map_in(replies[..3]).counts.submitted == 0
  })
}
