// Looks for every point that fits a spot's readings. It combs the layers' ranges and tolerances if
// its budget allows, and otherwise surveys a grid over them.
import ./comb { Combed, comb, max_fits }
import ./descent { descend }
import ./model { Axis, Fit, Model }
import ./rules { is_scored }

// The work for one search, in the units of `spectrum_cost`, which takes a few seconds. Work is
// counted and not timed, so that a busy server gives the same answers as an idle one.
pub const full_budget = 120_000_000

const least_shift_points = 16.0

// A spot has up to this many neighbors, so all their suggestions take one more budget at most.
const shares_for_suggestions = 8

// `fits` has where the descents ended, so it has repeats and poor fits too. A search is partial if
// the budget didn't cover the limits and tolerances, and then there may be fits that it missed.
pub data Found { fits: List<Fit>, is_partial: Bool } where fits.size > 0

// Each suggestion is one more set of thicknesses to start from, within the layers' limits.
pub fn search(model: Model, suggestions: [List<F64>], budget: Int = full_budget) -> Found {
  claim every fit in result.fits { is_scored(fit, model.sample) }

  max_spectra = budget / model.spectrum_cost()
  grid = Grid(model.origin, one_for_each_layer(model.axes), max_spectra / 2)
  combed = if grid.is_fine { comb(model, max_spectra) } else { Combed {} }

  // After a whole search, a survey only finds the least misfit to report, so it descends just once.
  surveyed = if combed.fits.any(fit => fit.chi_square <= model.max_chi_square()) {
    List<Fit>()
  } else {
    survey(model, model.axes, grid, if combed.is_whole { 0 } else { max_spectra })
  }

  var suggested = List<Fit>()
  for thickness in suggestions {
    start = model.point_at(thickness)
    suggested.push(descend(model, model.axes, start).fit)

    // A suggestion says nothing of the shifts, which only a whole search has covered.
    if not combed.is_whole {
      suggested.append(survey_shifts(model, model.axes, start, budget / shares_for_suggestions))
    }
  }

  Found { fits: suggested + combed.fits + surveyed, is_partial: not combed.is_whole }
}

// Descends along `axes` from the lowest points of a grid, for as long as the budget lasts. The grid
// can step over a fit.
fn survey(model: Model, axes: [Axis], grid: Grid, max_spectra: Int) -> List<Fit> {
  claim every fit in result { is_scored(fit, model.sample) }

  var point_count = 1
  for count in grid.counts { point_count *= count }
  heights = List.filled_by(point_count, number => model.fit_at(grid.point(number)).chi_square)

  var numbers = List.filled_by(point_count, number => Int(number))
  numbers.sort_by(number => heights[number])
  var fits = List<Fit>(), spectra = point_count
  for number in numbers {
    descent = descend(model, axes, grid.point(number))
    fits.push(descent.fit)
    spectra += descent.spectra
    if fits.size >= max_fits or spectra > max_spectra { break }
  }

  fits
}

// Descends along `axes` from these thicknesses, with shifts from all over their tolerances. In a
// thick layer, those span many fringes.
pub fn survey_shifts(model: Model, axes: [Axis], base: [F64], budget: Int) -> List<Fit> {
  claim every fit in result { is_scored(fit, model.sample) }

  shifts = model.axes.filter(axis => axis.is_shift())
  if shifts.is_empty() { return [] }

  // A resonance can be far narrower than a stride, so even a narrow tolerance gets several points.
  parts = least_shift_points.pow(1.0 / F64(shifts.size))
  finer = shifts.map(axis => Axis {
    ..axis,
    stride: min(axis.stride_at(base), (axis.high - axis.low) / parts),
    shrinking_per_nm: 0.0,
  })

  max_spectra = budget / model.spectrum_cost()
  survey(model, axes, Grid(base, finer, max_spectra / 2), max_spectra)
}

// A layer's thickness and its shift mostly make up for each other, so a grid only needs one of
// them.
fn one_for_each_layer(axes: [Axis]) -> List<Axis> {
  axes.filter(axis => not axis.is_shift() or axes.count(other => other.layer == axis.layer) == 1)
}

// Has `counts` points along the axes, which are otherwise at `base`. Those of a fine grid are under
// a stride apart.
data Grid { base: List<F64>, axes: List<Axis>, counts: List<Int>, is_fine: Bool }

fn Grid.new(base: [F64], take axes: List<Axis>, max_points: Int) -> Grid {
  wanted = axes.map(axis => points_wanted(axis, base))
  counts = thinned(wanted, max_points)
  Grid { base, axes, is_fine: counts == wanted, counts }
}

// Returns enough points to be under a stride apart, with one at each limit.
fn points_wanted(axis: Axis, base: [F64]) -> Int {
  strides = ((axis.high - axis.low) / axis.stride_at(base)).ceil().to_int()
  2 + (strides else panic("a sample's ranges keep a stride from vanishing"))
}

// Takes points from the longest axes until the grid is small enough, or has only its corners.
fn thinned(take counts: List<Int>, max_points: Int) -> List<Int> {
  loop {
    var point_count = 1.0  // This can be far too large for an Int.
    for count in counts { point_count *= F64(count) }

    longest = counts.find_max_by(count => count) else panic("a sample has an unknown layer")
    if point_count <= F64(max_points) or counts[longest] == 2 { return counts }
    counts[longest] -= counts[longest].ceil_div(16)
  }
}

// Points are numbered with the first axis changing fastest.
fn Grid.point(self, number: Int) -> List<F64> {
  var point = @base, rest = number
  for at, axis in @axes {
    fraction = F64(rest % @counts[at]) / F64(@counts[at] - 1)
    point[axis.slot] = min(axis.low + (axis.high - axis.low) * fraction, axis.high)
    rest /= @counts[at]
  }

  point
}
