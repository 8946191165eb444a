import ./judge { judge }
import ./lab { layer, nitride, oxide, sample_of, visible }

test "a reply names each unknown layer's own thickness, and leaves out a known one between" {
  layers = [nitride(200.0), layer("glue", 1.7, 12.0, 12.0), oxide(400.0)]
  sample = sample_of(layers, [80.0, 12.0, 310.0], visible(20))
  line = answer_for("s", sample, judge(sample, [], Criteria {})).line()
  expect line
    == `{"reply":"measured","spot":"s","thickness_nm":{"nitride":80,"oxide":310},`
      + `"uncertainty_nm":{"nitride":0.5142,"oxide":0.5566},"guided_by":[],`
      + `"fits":[{"thickness_nm":{"nitride":80,"oxide":310},"misfit":0}],"partial_search":false}`
      + "\n"
}

test "a partial search that found nothing says so, and lists no fit" {
  thick = sample_of([nitride(5000.0), oxide(5000.0)], [1234.0, 3210.0], visible(100))
  verdict = judge(thick, [], Criteria {}, budget: 100_000)
  expect doubt_for("s", thick, verdict).line()
    == `{"reply":"doubtful","spot":"s","fits":[],"partial_search":true}` + "\n"
  expect answer_for("s", thick, verdict) is :failed(failed) and failed.reason is :partial_search
}
