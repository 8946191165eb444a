import random
import ./lab { between, random_stack }

test "no thickness in a range beats its floor, and a range of one thickness has that one's score" {
  stack = each(lab.Stack.all)
  var rng = random.new(10)
  for _ in 0..300 {
    (sample, truth) = random_stack(edit rng, stack)
    model = Model(sample)
    guess = sample.layers.map(film => between(edit rng, film.min_nm, film.max_nm))
    chi_square = model.fit_at(guess).chi_square
    expect model.prospect(guess, guess).floor.is_near(chi_square, 1e-6 * chi_square + 1e-6)

    thinnest = List.filled_by(truth.size, at => min(truth[at], guess[at]))
    thickest = List.filled_by(truth.size, at => max(truth[at], guess[at]))
    expect model.prospect(thinnest, thickest).floor < 1e-6
  }
}
