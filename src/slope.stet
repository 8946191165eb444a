// Works out one step downhill, by the method of Levenberg and Marquardt. Distances here are in
// strides, which puts all the axes on one scale.
import math
import ./model { Axis, Model, Trial }

const probe_strides = 1e-5
const negligible_strides = 1e-6

// The linear least-squares problem at one point, over the axes that are free to move there.
pub type Slope {
  point: List<F64>,
  axes: List<Axis>,
  downhill: List<F64>,
  curvature: List<List<F64>>,
}

pub fn slope_at(model: Model, axes: [Axis], trial: Trial) -> Slope {
  Trial { fit, residuals } = trial
  point = fit.point()
  var free = List<Axis>(), downhill = List<F64>(), columns = List<List<F64>>()
  for axis in axes {
    var probe = copy point
    probe[axis.slot] += probe_strides * step_unit(axis, point)
    var column = model.residuals(probe, fit)
    for at, edit rate in column { rate = (rate - residuals[at]) / probe_strides }

    pull = -math.dot(column, residuals)
    here = point[axis.slot]
    if (pull < 0.0 and here > axis.low) or (pull > 0.0 and here < axis.high) {
      free.push(axis)
      downhill.push(pull)
      columns.push(column)
    }
  }

  Slope {
    point,
    axes: free,
    downhill,
    curvature: columns.map(a => columns.map(b => math.dot(a, b))),
  }
}

// Straying from 0 has a cost of its own, so a shift's tolerance sets its scale if that's finer.
fn step_unit(axis: Axis, point: [F64]) -> F64 {
  if axis.is_shift() { min(axis.stride_at(point), axis.high - axis.low) } else { axis.stride }
}

// Returns the next point to try, or none if the step is too small to matter. A step is at
// most one stride, so that it can't jump over the nearest fit.
pub fn Slope.step(self, damping: F64) -> List<F64>? {
  var matrix = @curvature
  steepest = try List.filled_by(matrix.size, at => matrix[at][at]).max()
  for at, edit row in matrix { row[at] += damping * steepest }

  step = solve(matrix, @downhill)
  length = math.dot(step, step).sqrt()
  if not length.is_finite() or length < negligible_strides { return none }

  var moved = copy @point
  for at, axis in @axes {
    target = moved[axis.slot] + step_unit(axis, @point) * step[at] / max(length, 1.0)
    moved[axis.slot] = target.clamp(axis.low, axis.high)
  }

  moved
}

// Gauss-Jordan elimination. A damped curvature is positive definite, so it needs no pivoting.
fn solve(take matrix: List<List<F64>>, take values: List<F64>) -> List<F64> {
  for pivot in 0..values.size {
    for row in 0..values.size {
      if row == pivot { continue }
      factor = matrix[row][pivot] / matrix[pivot][pivot]
      for column in pivot..values.size { matrix[row][column] -= factor * matrix[pivot][column] }
      values[row] -= factor * values[pivot]
    }
  }

  List.filled_by(values.size, at => values[at] / matrix[at][at])
}
