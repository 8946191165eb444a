import ./lab { laser, oxide, sample_of, visible }
import ./sample { Layer }

test "a search that runs out in a faint layer's valleys is partial" {
  film = Layer { ..oxide(10.0), n_tolerance: 0.05 }
  model = Model(sample_of([film], [5.0], visible(6), lab.glass))
  (max_spectra, is_whole) = each((1, false), (10_000, true))
  var finds = Finds { to_beat: model.max_chi_square(), faint_cells: [Cell(model)] }
  expect finds.comb_valleys(model, max_spectra) == is_whole
}

test "trial splits stop when the budget does, and leave the cell in doubt" {
  model = Model(sample_of([oxide(1000.0)], [30.0], laser))
  var spectra_left = 10
  expect may_reach(model, Cell(model), 9.0, 30, edit spectra_left)
  expect spectra_left >= -spectra_per_split
}
