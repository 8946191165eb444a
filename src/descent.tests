import ./lab { layer, nitride, oxide, sample_of, visible }

test "two layers are found from a guess on any side" {
  model = Model(sample_of([nitride(300.0), oxide(600.0)], [120.0, 340.0], visible(40)))
  found = descend(model, model.axes, [each(110.0, 130.0), each(325.0, 355.0)]).fit
  expect found.thickness[0].is_near(120.0, 1e-3) and found.thickness[1].is_near(340.0, 1e-3)
}

test "a known layer stays as it is" {
  model =
    Model(sample_of([layer("cap", 2.0, 30.0, 30.0), oxide(600.0)], [31.0, 340.0], visible(40)))
  expect descend(model, model.axes, [30.0, 330.0]).fit.thickness[0] == 30.0
}

test "a layer stops at its limit, and the other still finds its best" {
  model = Model(sample_of([nitride(115.0), oxide(600.0)], [120.0, 340.0], visible(40)))
  found = descend(model, model.axes, [105.0, 330.0]).fit
  pinned = descend(model, model.axes[1..], [115.0, 330.0]).fit
  expect found.thickness[0] == 115.0 and found.thickness[1].is_near(pinned.thickness[1], 1e-3)
}

test "a very thin layer is found from zero, where the slope vanishes" {
  model = Model(sample_of([nitride(100.0)], [3.0], visible(40), lab.glass))
  expect descend(model, model.axes, [0.0]).fit.thickness[0].is_near(3.0, 1e-3)
}
