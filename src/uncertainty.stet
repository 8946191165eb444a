// Finds how tightly the readings pin a fit down.
import ./descent { descend }
import ./model { Axis, Fit, Model }
import ./search { full_budget, survey_shifts }
import ./ties { is_tied, tie_margin }

const first_offset_nm = 0.01
const finest_nm = 0.0001  // Replies have four places.
const budget_per_edge = full_budget / 64

// One way to move away from a fit. `direction` is 1 or -1.
data Way { axis: Axis, direction: F64 }

// Where a walk stopped, and the last point on its way that tied with the fit.
data Edge { way: Way, offset: F64, tied: List<F64> }

// Returns how far each layer can move, while the others, the gain and the shifts make up for it,
// before the fit is measurably worse. Returns none if some layer can move by `limit_nm`.
pub fn uncertainty(model: Model, fit: Fit, limit_nm: F64) -> List<F64>? {
  var edges = List<Edge>()
  for axis in model.axes {
    if axis.is_shift() { continue }
    for direction in [-1.0, 1.0] {
      start = Edge { way: Way { axis, direction }, offset: 0.0, tied: fit.point() }
      edges.push(try walk(model, fit, start, limit_nm))
    }
  }

  // The ties can fork, like the horns of a crescent, and a walk follows only one branch. So each is
  // taken up again from where the other layers' walks stopped.
  var margins = List.filled(fit.thickness.size, 0.0)
  for Edge { way, offset, .. } in edges {
    layer = way.axis.layer
    var farthest = offset
    for other in edges {
      if other.way.axis.layer == layer { continue }
      branch = way.best_at(model, fit, farthest, other.tied)
      if not is_tied(branch, fit) { continue }
      start = Edge { way, offset: farthest, tied: branch.point() }
      farthest = (try walk(model, fit, start, limit_nm)).offset
    }

    margins[layer] = max(margins[layer], farthest)
  }

  margins
}

// Where one branch of the ties ends, quite other shifts may still tie, so the walk goes on with
// them.
fn walk(model: Model, fit: Fit, start: Edge, limit_nm: F64) -> Edge? {
  way = start.way
  var edge = try walk_branch(model, fit, start, limit_nm)
  while model.has_shifts() and edge.offset < way.room(fit) {
    base = way.moved(fit, edge.offset, copy edge.tied)
    others = survey_shifts(model, way.other_axes(model), base, budget_per_edge)
    branch = others.min_by(other => other.chi_square) else break
    if not is_tied(branch, fit) { break }
    edge =
      try walk_branch(model, fit, Edge { way, offset: edge.offset, tied: branch.point() }, limit_nm)
  }

  edge
}

// This walks outward and doesn't trust the slope, which is zero at the top of a fringe. If a step
// lands well past the margin, it closes in again by halves.
fn walk_branch(model: Model, fit: Fit, start: Edge, limit_nm: F64) -> Edge? {
  way = start.way
  room = way.room(fit)
  var tied = start.tied, inside = start.offset, offset = inside + first_offset_nm
  var outside: F64? = none  // The margin is crossed between `inside` and this.
  loop {
    offset = min(offset, min(room, limit_nm))
    moved = way.best_at(model, fit, offset, copy tied)
    rise = moved.chi_square - fit.chi_square
    if is_tied(moved, fit) {
      if offset >= limit_nm { return none }
      inside = offset
      tied = moved.point()
      if offset >= room { return Edge { way, offset, tied } }
    } else {
      if rise <= 1.1 * tie_margin { return Edge { way, offset, tied } }
      outside = offset
    }

    if outside is some(beyond) {
      if beyond - inside <= finest_nm { return Edge { way, offset: beyond, tied } }
      offset = (inside + beyond) / 2.0
    } else {
      // Aim just past where a parabola would cross the margin, but at most twice as far out.
      offset = 1.02 * offset * (tie_margin / max(rise, tie_margin / 4.0)).sqrt()
    }
  }
}

// Returns how far it is from the fit to the layer's limit.
fn Way.room(self, fit: Fit) -> F64 {
  limit = if @direction > 0.0 { @axis.high } else { @axis.low }
  (limit - fit.thickness[@axis.layer]).abs()
}

// Holds this layer `offset` away from the fit, and lets the others make up for it, from `guess`.
fn Way.best_at(self, model: Model, fit: Fit, offset: F64, take guess: List<F64>) -> Fit {
  descend(model, @other_axes(model), @moved(fit, offset, guess)).fit
}

fn Way.moved(self, fit: Fit, offset: F64, take point: List<F64>) -> List<F64> {
  point[@axis.slot] = (fit.along(@axis) + @direction * offset).clamp(@axis.low, @axis.high)
  point
}

fn Way.other_axes(self, model: Model) -> List<Axis> {
  model.axes.filter(other => other.slot != @axis.slot)
}
