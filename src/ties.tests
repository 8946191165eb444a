import ./lab { laser, oxide, sample_of }
import ./model { Model }

// Returns which of the guesses are listed, for 50 nm of oxide under the laser.
fn listed_of(guesses: [F64]) -> List<F64> {
  model = Model(sample_of([oxide(500.0)], [50.0], laser))
  best_fits(guesses.map(nm => model.fit_at([nm]))).map(fit => fit.thickness[0])
}

test "ties are listed best first, and a worse fit isn't" {
  expect listed_of([451.0, 255.0, 50.0, 250.5]) == [50.0, 250.5, 451.0]
}

test "a fit that's found twice is listed once, at its better thickness" {
  expect listed_of([50.05, 50.0, 50.0, 50.2]) == [50.0, 50.2]
}

test "the best fit is listed however poor it is" { expect listed_of([100.0, 80.0]) == [80.0] }
