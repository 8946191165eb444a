// Looks for every set of thicknesses that fits a spot's readings. It surveys a grid over the
// layers' limits, and descends from each point that could be next to a good fit.
import ./descent { descend, descend_while }
import ./model { Axis, Fit, Model }
import ./rules { is_scored }
import ./ties { tie_margin }

// The work for one search, in the units of `spectrum_cost`, which takes a few seconds. Work is
// counted and not timed, so that a busy server gives the same answers as an idle one.
pub const full_budget = 120_000_000

const max_fits = 4096

// `fits` has where the descents ended, so it has repeats and poor fits too. A search is partial if
// the budget didn't cover the layers' limits, and then there may be fits that it missed.
pub data Found { fits: List<Fit>, is_partial: Bool } where fits.size > 0

// Each suggestion is one more place to start from, and has to be within the layers' limits.
pub fn search(model: Model, suggestions: [List<F64>], budget: Int = full_budget) -> Found {
  claim every fit in result.fits { is_scored(fit, model.sample) }

  max_spectra = budget / model.spectrum_cost()
  survey = Survey(model, max_spectra / 2)
  reach = survey.reach()

  var fits = suggestions.map(start => descend(model, model.axes, start).fit)
  var to_beat = model.max_chi_square(), spectra = Int(survey.heights.size)
  for rank, point in survey.lowest_first() {
    if rank > 0 and survey.heights[point] - reach > (to_beat + tie_margin).sqrt() { break }
    if fits.size >= suggestions.size + max_fits or spectra > max_spectra {
      return Found { fits, is_partial: true }
    }

    // On a fine grid, a descent that wanders off is heading for a fit that has a nearer point.
    start = thickness_at(model, survey.counts, point)
    may_wander = rank == 0 or survey.is_coarse
    descent =
      descend_while(model, model.axes, start, fit => may_wander or is_near(model, fit, start))
    spectra += descent.spectra
    if may_wander or is_near(model, descent.fit, start) {
      to_beat = min(to_beat, descent.fit.chi_square)
      fits.push(descent.fit)
    }
  }

  Found { fits, is_partial: survey.is_coarse }
}

fn is_near(model: Model, fit: Fit, start: [F64]) -> Bool {
  model.axes.all(axis => (fit.thickness[axis.layer] - start[axis.layer]).abs() <= 1.5 * axis.stride)
}

// A grid with `counts` points along the axes. A point's height is the square root of its
// chi-square, which is the distance between its spectrum and the readings.
data Survey { counts: List<Int>, heights: List<F64>, is_coarse: Bool }

fn Survey.new(model: Model, max_points: Int) -> Survey {
  wanted = model.axes.map(points_wanted)
  counts = thinned(wanted, max_points)
  var point_count = 1
  for count in counts { point_count *= count }

  heights = List.filled_by(point_count, point => {
    model.fit_at(thickness_at(model, counts, point)).chi_square.sqrt()
  })

  Survey { is_coarse: counts != wanted, counts, heights }
}

// Returns enough points to be under a stride apart, with one at each limit.
fn points_wanted(axis: Axis) -> Int {
  strides = ((axis.high - axis.low) / axis.stride).ceil().to_int()
  2 + (strides else panic("a sample's ranges keep a stride above 0.001 nm"))
}

// Takes points from the longest axes until the grid is small enough, or has only its corners.
fn thinned(take counts: List<Int>, max_points: Int) -> List<Int> {
  loop {
    var point_count = 1.0  // This can be far too large for an Int.
    for count in counts { point_count *= F64(count) }

    longest = counts.find_max_by(count => count) else panic("a sample has an unknown layer")
    if point_count <= F64(max_points) or counts[longest] == 2 { return counts }
    counts[longest] -= counts[longest].ceil_div(16)
  }
}

// Points are numbered with the first axis changing fastest.
fn thickness_at(model: Model, counts: [Int], point: Int) -> List<F64> {
  var thickness = model.thinnest, rest = point
  for at, axis in model.axes {
    fraction = F64(rest % counts[at]) / F64(counts[at] - 1)
    thickness[axis.layer] = min(axis.low + (axis.high - axis.low) * fraction, axis.high)
    rest /= counts[at]
  }

  thickness
}

fn Survey.lowest_first(self) -> List<Int> {
  var points = List.filled_by(@heights.size, point => Int(point))
  points.sort_by(point => @heights[point])
  points
}

// Estimates how far a fit can be below its nearest grid point. That point is within half a cell on
// each axis, so this takes half of each axis's steepest cell, and half as much again to be safe.
fn Survey.reach(self) -> F64 {
  var total = 0.0, offset = 1
  for count in @counts {
    var steepest = 0.0
    for point, height in @heights {
      has_previous = point / offset % count > 0
      if has_previous {
        steepest = max(steepest, (height - @heights[point - offset]).abs())
      }
    }

    total += steepest
    offset *= count
  }

  0.75 * total
}
