fn spot(thickness: [(Text, F64)]) -> ByLayer { Map.of_pairs(thickness) }

test "each layer is summarized over the spots that have it" {
  layers = of_layers([
    spot([("oxide", 110.0)]),
    spot([("oxide", 90.0), ("cap", 7.0)]),
    spot([("oxide", 100.0)]),
  ])
  [cap, oxide] = layers else panic("not two layers")
  expect oxide == Uniformity {
    layer: "oxide",
    spots: 3,
    mean_nm: 100.0,
    min_nm: 90.0,
    max_nm: 110.0,
    std_dev_nm: 10.0,
    nonuniformity_percent: 10.0,
  }

  // One spot says nothing about how even a layer is.
  expect cap.mean_nm == 7.0 and cap.std_dev_nm is none and cap.nonuniformity_percent is none
}

test "a bare wafer has no percentage" {
  bare = of_layers([spot([("oxide", 0.0)]), spot([("oxide", 0.0)])])[0]
  expect bare.std_dev_nm == 0.0 and bare.nonuniformity_percent is none
}

expect of_layers([]).is_empty()

expect of_gains([]) is none and of_shifts([]) is none
expect of_gains([1.02, 0.99, 1.0]) == Drift { spots: 3, mean: 1.0033, min: 0.99, max: 1.02 }

test "each layer's shift is summarized over the spots that have it" {
  shifts = of_shifts([
    spot([("oxide", -0.0001)]),
    spot([("oxide", 0.0), ("cap", -0.04)]),
    spot([("oxide", 0.0)]),
  ]) else panic("no shifts")
  expect shifts.keys() == ["cap", "oxide"]
  expect shifts["cap"] == Drift { spots: 1, mean: -0.04, min: -0.04, max: -0.04 }
  expect shifts["oxide"] == Drift { spots: 3, mean: 0.0, min: -0.0001, max: 0.0 }
  expect shifts["oxide"].mean.bits() == 0  // It isn't written as -0.0.
}
