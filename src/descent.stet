// Improves a guess until it's the best fit nearby, by the method of Levenberg and Marquardt.
// Distances here are in strides, which puts all the axes on one scale.
import math
import ./model { Axis, Fit, Model, Trial }
import ./rules { is_scored }

const max_steps = 200
const probe_strides = 1e-5
const negligible_strides = 1e-6
const nudge_nm = 0.1
const first_damping = 1e-3
const least_damping = 1e-12

// The rest are only for a sample with tolerances. Its slides and corrections multiply the steps,
// and the largest samples can't afford them all. Work is in the units of `spectrum_cost`.
const max_slope_work = 15_000_000
const max_work_for_slides = 4_000_000
const settled_chi_square = 1e-7
const max_corrections = 3
const correcting_damping = 1e-6
const max_rounds_of_slides = 20

// The first is under the 0.1 nm that makes fits distinct, so slides to one dip end as one fit.
const slides_nm = [0.05, 0.1, 0.2, 0.4, 0.8, 1.6, 3.2, 6.4]

// `spectra` is the work done on the way, for the search's budget. Each slope counts as one more
// than it calculates. Counting otherwise would change which searches are whole.
pub data Descent { fit: Fit, spectra: Int }

// Moves along `axes`, within their limits, and leaves the rest of the point as it is in `start`.
pub fn descend(model: Model, axes: [Axis], start: [F64]) -> Descent {
  descend_while(model, axes, start, _ => true)
}

// Like `descend`, but gives up at the first fit that isn't wanted, and returns that one.
pub fn descend_while(
  model: Model,
  axes: [Axis],
  start: [F64],
  is_wanted: fn(Fit) -> Bool,
) -> Descent {
  claim is_scored(result.fit, model.sample)

  var descent = follow_slope(model, axes, start, is_wanted)
  if model.has_tolerances() { return slide(model, axes, descent, is_wanted) }

  // The slope can vanish at a limit that's no dip. It does at 0 nm, where a trace of one layer
  // looks like a trace more of the next. So each layer that ends at a limit is also tried just
  // inside it.
  for axis in axes {
    if not is_wanted(descent.fit) { break }
    var nudged = descent.fit.point()
    nudged[axis.slot] = just_inside(axis, nudged[axis.slot]) else continue
    others = axes.filter(other => other.slot != axis.slot)
    beside = follow_slope(model, others, nudged, is_wanted)
    descent.spectra += beside.spectra
    if beside.fit.chi_square < descent.fit.chi_square {
      onward = follow_slope(model, axes, beside.fit.point(), is_wanted)
      descent = Descent { fit: onward.fit, spectra: descent.spectra + onward.spectra }
    }
  }

  descent
}

// Returns a thickness a little way inside the limit that `nm` is at, if it's at one.
fn just_inside(axis: Axis, nm: F64) -> F64? {
  if axis.high - axis.low <= nudge_nm { return none }
  if nm < axis.low + nudge_nm { return axis.low + nudge_nm }
  if nm > axis.high - nudge_nm { axis.high - nudge_nm } else { none }
}

// A gain or a shift can make up for a thickness so well that the slope misleads, or stalls at a
// limit. So each thickness is also moved outright, and the rest follow, until that's no better.
fn slide(model: Model, axes: [Axis], take descent: Descent, is_wanted: fn(Fit) -> Bool) -> Descent {
  proved require is_scored(descent.fit, model.sample)
  claim is_scored(result.fit, model.sample)

  for _ in 0..max_rounds_of_slides {
    before = descent.fit.chi_square
    for axis in axes {
      if axis.is_shift() { continue }
      others = axes.filter(other => other.slot != axis.slot)
      for direction in [-1.0, 1.0] {
        for nm in slides_nm {
          is_spent = descent.spectra * model.spectrum_cost() > max_work_for_slides
          if is_spent or not is_wanted(descent.fit) { return descent }
          var moved = descent.fit.point()
          moved[axis.slot] = (moved[axis.slot] + direction * nm).clamp(axis.low, axis.high)
          if moved[axis.slot] == descent.fit.along(axis) { break }
          beside = follow_slope(model, others, moved, is_wanted)
          descent.spectra += beside.spectra
          if not (beside.fit.chi_square < descent.fit.chi_square) { break }
          descent.fit = beside.fit
        }
      }
    }

    if descent.fit.chi_square == before { break }
    onward = follow_slope(model, axes, descent.fit.point(), is_wanted)
    descent = Descent { fit: onward.fit, spectra: descent.spectra + onward.spectra }
  }

  descent
}

fn follow_slope(model: Model, axes: [Axis], start: [F64], is_wanted: fn(Fit) -> Bool) -> Descent {
  claim is_scored(result.fit, model.sample)

  var best = model.trial_at(start), spectra = 1, damping = first_damping
  for _ in 0..max_steps {
    if not is_wanted(best.fit) { break }
    if model.has_tolerances() and spectra * model.spectrum_cost() > max_slope_work { break }
    slope = slope_at(model, axes, best)
    spectra += 1 + axes.size

    // A tolerance makes a valley that's narrow and curved, with a floor so nearly level that
    // damping alone can stop a descent on it.
    if model.has_tolerances() and slope.step(damping) is none { damping = least_damping }
    loop {
      moved = slope.step(damping) else return Descent { fit: best.fit, spectra }
      var trial = model.trial_at(moved)
      spectra += 1
      if model.has_tolerances() {
        trial = corrected(model, axes, trial, best.fit, edit spectra)
      }

      if trial.fit.chi_square < best.fit.chi_square {
        fall = best.fit.chi_square - trial.fit.chi_square
        best = trial
        if model.has_tolerances() and fall < settled_chi_square {
          return Descent { fit: best.fit, spectra }
        }

        break
      }

      damping *= 4.0
    }

    damping = max(damping / 5.0, least_damping)
  }

  Descent { fit: best.fit, spectra }
}

// A straight step along a curved valley ends up its side. This steps back down to the floor, where
// the trial may yet beat the fit that it left.
fn corrected(model: Model, axes: [Axis], take trial: Trial, left: Fit, edit spectra: Int) -> Trial {
  proved require is_scored(trial.fit, model.sample)
  claim is_scored(result.fit, model.sample)

  for _ in 0..max_corrections {
    if trial.fit.chi_square < left.chi_square { break }
    spectra += 2 + axes.size
    lower = model.trial_at(slope_at(model, axes, trial).step(correcting_damping) else break)
    if not (lower.fit.chi_square < trial.fit.chi_square) { break }
    trial = lower
  }

  trial
}

// The linear least-squares problem at one point, over the axes that are free to move there.
data Slope { point: List<F64>, axes: List<Axis>, downhill: List<F64>, curvature: List<List<F64>> }

fn slope_at(model: Model, axes: [Axis], trial: Trial) -> Slope {
  Trial { fit, residuals } = trial
  point = fit.point()
  var free = List<Axis>(), downhill = List<F64>(), columns = List<List<F64>>()
  for axis in axes {
    var probe = copy point
    probe[axis.slot] += probe_strides * step_unit(axis, point)
    var column = model.residuals(probe, fit)
    for at, edit rate in column { rate = (rate - residuals[at]) / probe_strides }

    pull = -math.dot(column, residuals)
    here = point[axis.slot]
    if (pull < 0.0 and here > axis.low) or (pull > 0.0 and here < axis.high) {
      free.push(axis)
      downhill.push(pull)
      columns.push(column)
    }
  }

  Slope {
    point,
    axes: free,
    downhill,
    curvature: columns.map(a => columns.map(b => math.dot(a, b))),
  }
}

// Straying from 0 has a cost of its own, so a shift's tolerance sets its scale if that's finer.
fn step_unit(axis: Axis, point: [F64]) -> F64 {
  if axis.is_shift() { min(axis.stride_at(point), axis.high - axis.low) } else { axis.stride }
}

// Returns the next point to try, or none if the step is too small to matter. A step is at
// most one stride, so that it can't jump over the nearest fit.
fn Slope.step(self, damping: F64) -> List<F64>? {
  var matrix = @curvature
  steepest = try List.filled_by(matrix.size, at => matrix[at][at]).max()
  for at, edit row in matrix { row[at] += damping * steepest }

  step = solve(matrix, @downhill)
  length = math.dot(step, step).sqrt()
  if not length.is_finite() or length < negligible_strides { return none }

  var moved = copy @point
  for at, axis in @axes {
    target = moved[axis.slot] + step_unit(axis, @point) * step[at] / max(length, 1.0)
    moved[axis.slot] = target.clamp(axis.low, axis.high)
  }

  moved
}

// Gauss-Jordan elimination. A damped curvature is positive definite, so it needs no pivoting.
fn solve(take matrix: List<List<F64>>, take values: List<F64>) -> List<F64> {
  for pivot in 0..values.size {
    for row in 0..values.size {
      if row == pivot { continue }
      factor = matrix[row][pivot] / matrix[pivot][pivot]
      for column in pivot..values.size { matrix[row][column] -= factor * matrix[pivot][column] }
      values[row] -= factor * values[pivot]
    }
  }

  List.filled_by(values.size, at => values[at] / matrix[at][at])
}
