// Improves a guess until it's the best fit nearby, by the method of Levenberg and Marquardt.
// Distances here are in strides, which puts all the axes on one scale.
import math
import ./model { Axis, Fit, Model }
import ./rules { is_scored }

const max_steps = 200
const probe_strides = 1e-5
const negligible_strides = 1e-6
const nudge_nm = 0.1
const first_damping = 1e-3
const least_damping = 1e-12

// `spectra` counts how many were calculated on the way, for the search's budget.
pub data Descent { fit: Fit, spectra: Int }

// Moves along `axes`, within their limits, and leaves the rest of the point as it is in `start`.
pub fn descend(model: Model, axes: [Axis], start: [F64]) -> Descent {
  descend_while(model, axes, start, _ => true)
}

// Like `descend`, but gives up at the first fit that isn't wanted, and returns that one.
pub fn descend_while(
  model: Model,
  axes: [Axis],
  start: [F64],
  is_wanted: fn(Fit) -> Bool,
) -> Descent {
  claim is_scored(result.fit, model.sample)

  // The slope can vanish at a limit that's no dip. It does at 0 nm, where a trace of one layer
  // looks like a trace more of the next. So each layer that ends at a limit is also tried just
  // inside it.
  var descent = follow_slope(model, axes, start, is_wanted)
  for axis in axes {
    if not is_wanted(descent.fit) { break }
    if axis.is_shift() { continue }
    var nudged = descent.fit.point()
    nudged[axis.slot] = just_inside(axis, nudged[axis.slot]) else continue
    others = axes.filter(other => other.slot != axis.slot)
    beside = follow_slope(model, others, nudged, is_wanted)
    descent.spectra += beside.spectra
    if beside.fit.chi_square < descent.fit.chi_square {
      onward = follow_slope(model, axes, beside.fit.point(), is_wanted)
      descent = Descent { fit: onward.fit, spectra: descent.spectra + onward.spectra }
    }
  }

  descent
}

// Returns a thickness a little way inside the limit that `nm` is at, if it's at one.
fn just_inside(axis: Axis, nm: F64) -> F64? {
  if axis.high - axis.low <= nudge_nm { return none }
  if nm < axis.low + nudge_nm { return axis.low + nudge_nm }
  if nm > axis.high - nudge_nm { axis.high - nudge_nm } else { none }
}

fn follow_slope(model: Model, axes: [Axis], start: [F64], is_wanted: fn(Fit) -> Bool) -> Descent {
  claim is_scored(result.fit, model.sample)

  var fit = model.fit_at(start), spectra = 1, damping = first_damping
  for _ in 0..max_steps {
    if not is_wanted(fit) { break }
    slope = slope_at(model, axes, fit.point())
    spectra += 1 + axes.size
    loop {
      moved = slope.step(damping) else return Descent { fit, spectra }
      trial = model.fit_at(moved)
      spectra += 1
      if trial.chi_square < fit.chi_square {
        fit = trial
        break
      }

      damping *= 4.0
    }

    damping = max(damping / 5.0, least_damping)
  }

  Descent { fit, spectra }
}

// The linear least-squares problem at one point, over the axes that are free to move there.
data Slope { point: List<F64>, axes: List<Axis>, downhill: List<F64>, curvature: List<List<F64>> }

fn slope_at(model: Model, axes: [Axis], take point: List<F64>) -> Slope {
  residuals = model.residuals(point)
  var free = List<Axis>(), downhill = List<F64>(), columns = List<List<F64>>()
  for axis in axes {
    var probe = copy point
    probe[axis.slot] += probe_strides * step_unit(axis, point)
    var column = model.residuals(probe)
    for at, edit rate in column { rate = (rate - residuals[at]) / probe_strides }

    pull = -math.dot(column, residuals)
    here = point[axis.slot]
    if (pull < 0.0 and here > axis.low) or (pull > 0.0 and here < axis.high) {
      free.push(axis)
      downhill.push(pull)
      columns.push(column)
    }
  }

  Slope {
    point,
    axes: free,
    downhill,
    curvature: columns.map(a => columns.map(b => math.dot(a, b))),
  }
}

// Straying from 0 has a cost of its own, so a shift's tolerance sets its scale if that's finer.
fn step_unit(axis: Axis, point: [F64]) -> F64 {
  if axis.is_shift() { min(axis.stride_at(point), axis.high - axis.low) } else { axis.stride }
}

// Returns the next point to try, or none if the step is too small to matter. A step is at
// most one stride, so that it can't jump over the nearest fit.
fn Slope.step(self, damping: F64) -> List<F64>? {
  var matrix = @curvature
  steepest = try List.filled_by(matrix.size, at => matrix[at][at]).max()
  for at, edit row in matrix { row[at] += damping * steepest }

  step = solve(matrix, @downhill)
  length = math.dot(step, step).sqrt()
  if not length.is_finite() or length < negligible_strides { return none }

  var moved = copy @point
  for at, axis in @axes {
    target = moved[axis.slot] + step_unit(axis, @point) * step[at] / max(length, 1.0)
    moved[axis.slot] = target.clamp(axis.low, axis.high)
  }

  moved
}

// Gauss-Jordan elimination. A damped curvature is positive definite, so it needs no pivoting.
fn solve(take matrix: List<List<F64>>, take values: List<F64>) -> List<F64> {
  for pivot in 0..values.size {
    for row in 0..values.size {
      if row == pivot { continue }
      factor = matrix[row][pivot] / matrix[pivot][pivot]
      for column in pivot..values.size { matrix[row][column] -= factor * matrix[pivot][column] }
      values[row] -= factor * values[pivot]
    }
  }

  List.filled_by(values.size, at => values[at] / matrix[at][at])
}
