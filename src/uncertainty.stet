// Finds how tightly the readings pin a fit down.
import ./descent { descend }
import ./model { Axis, Fit, Model }
import ./search { full_budget, survey_shifts }
import ./ties { is_tied, tie_margin }

const first_offset_nm = 0.01
const finest_nm = 0.0001  // Replies have four places.
const budget_per_edge = full_budget / 64

// One valley can hold hundreds of fits, and a walk from each would go the whole length of it.
const max_walked_rivals = 8

// One way to move away from a fit. `direction` is 1 or -1.
data Way { axis: Axis, direction: F64 }

// Where a walk stopped, and the last point on its way that tied.
data Edge { way: Way, offset: F64, tied: List<F64> }

// Returns how far each layer can move, while the others, the gain and the shifts make up for it,
// before the fit is measurably worse. It covers the ties around each rival too. Returns none if
// some layer can move by `limit_nm`, or if a rival lies outside what the fit's own walks give.
pub fn uncertainty(model: Model, fit: Fit, limit_nm: F64, rivals: [Fit] = []) -> List<F64>? {
  edges = try edges_around(model, fit, fit, limit_nm)

  // The ties can fork, like the horns of a crescent, and a walk follows only one branch. So each is
  // taken up again from where the other layers' walks stopped.
  var ends = copy edges, margins = List.filled(fit.thickness.size, 0.0)
  for edit end in ends {
    layer = end.way.axis.layer
    for other in edges {
      if other.way.axis.layer != layer { end = try take_up(model, fit, end, other.tied, limit_nm) }
    }

    margins[layer] = max(margins[layer], end.offset)
  }

  for Edge { way, .. } in ends {
    if rivals.any(rival => way.offset_of(rival.point(), fit) > margins[way.axis.layer]) {
      return none
    }
  }

  // The margins only grow from here, and only where a tie turns up on their edge.
  leads = try ties_around(model, rivals, fit, limit_nm)
  for end in ends {
    (way, layer) = (end.way, end.way.axis.layer)
    margins[layer] = max(margins[layer], try reach(model, fit, end, limit_nm))
    for tied in leads {
      lead = Edge { way, offset: max(margins[layer], way.offset_of(tied, fit)), tied }
      margins[layer] = try reach(model, fit, lead, limit_nm)
    }
  }

  margins
}

// Returns points that tie with `best`: each rival, and where the walks from some of them stopped.
fn ties_around(model: Model, rivals: [Fit], best: Fit, limit_nm: F64) -> List<List<F64>>? {
  var tied = rivals.map(rival => rival.point())
  for rival in spread_out(rivals, best) {
    tied.append((try edges_around(model, rival, best, limit_nm)).map(edge => edge.tied))
  }

  tied
}

// Picks the rivals to walk from. Each is the farthest from the best fit and those before it.
fn spread_out(rivals: [Fit], best: Fit) -> List<Fit> {
  var gaps = rivals.map(rival => gap_nm(rival, best)), picked = List<Fit>()
  while picked.size < min(rivals.size, max_walked_rivals) {
    next = rivals[gaps.find_max_by(gap => gap) else panic("there's a rival")]
    for at, edit gap in gaps { gap = min(gap, gap_nm(rivals[at], next)) }
    picked.push(next)
  }

  picked
}

fn gap_nm(a: Fit, b: Fit) -> F64 {
  var total = 0.0
  for layer, nm in a.thickness { total += (nm - b.thickness[layer]).abs() }
  total
}

// Walks each way from `fit` for as long as that ties with `best`. Returns none if a walk gets
// `limit_nm` from `best`.
fn edges_around(model: Model, fit: Fit, best: Fit, limit_nm: F64) -> List<Edge>? {
  var edges = List<Edge>()
  for axis in model.axes {
    if axis.is_shift() { continue }
    for direction in [-1.0, 1.0] {
      start = Edge { way: Way { axis, direction }, offset: 0.0, tied: fit.point() }
      left_nm = limit_nm - start.way.offset_of(start.tied, best)
      edges.push(try walk(model, fit, best, start, left_nm))
    }
  }

  edges
}

// Returns how far the ties go on past an edge. A long step can land in the next valley and make a
// false edge, so each one is tried again from the last tie before it.
fn reach(model: Model, fit: Fit, take edge: Edge, limit_nm: F64) -> F64? {
  if edge.offset > limit_nm { return none }
  while edge.offset < edge.way.room(fit) {
    onward = try take_up(model, fit, edge, edge.tied, limit_nm)
    if onward.offset == edge.offset { break }
    edge = onward
  }

  edge.offset
}

// Walks on from an edge if the branch that `guess` leads to still ties there.
fn take_up(model: Model, fit: Fit, edge: Edge, guess: [F64], limit_nm: F64) -> Edge? {
  branch = edge.way.best_at(model, fit, edge.offset, copy guess)
  if not is_tied(branch, fit) { return edge }
  walk(model, fit, fit, Edge { ..edge, tied: branch.point() }, limit_nm)
}

// Where one branch of the ties ends, quite other shifts may still tie, so the walk goes on with
// them.
fn walk(model: Model, fit: Fit, best: Fit, start: Edge, limit_nm: F64) -> Edge? {
  way = start.way
  var edge = try walk_branch(model, fit, best, start, limit_nm)
  while model.has_shifts() and edge.offset < way.room(fit) {
    base = way.moved(fit, edge.offset, copy edge.tied)
    others = survey_shifts(model, way.other_axes(model), base, budget_per_edge)
    branch = others.min_by(other => other.chi_square) else break
    if not is_tied(branch, best) { break }
    edge = try walk_branch(
      model,
      fit,
      best,
      Edge { way, offset: edge.offset, tied: branch.point() },
      limit_nm,
    )
  }

  edge
}

// This walks outward and doesn't trust the slope, which is zero at the top of a fringe. If a step
// lands well past the margin, it closes in again by halves.
fn walk_branch(model: Model, fit: Fit, best: Fit, start: Edge, limit_nm: F64) -> Edge? {
  way = start.way
  room = way.room(fit)
  var tied = start.tied, inside = start.offset, offset = inside + first_offset_nm
  var outside: F64? = none  // The margin is crossed between `inside` and this.
  loop {
    offset = min(offset, min(room, limit_nm))
    moved = way.best_at(model, fit, offset, copy tied)
    rise = moved.chi_square - fit.chi_square
    if is_tied(moved, best) {
      if offset >= limit_nm { return none }
      inside = offset
      tied = moved.point()
      if offset >= room { return Edge { way, offset, tied } }
    } else {
      if moved.chi_square - best.chi_square <= 1.1 * tie_margin {
        return Edge { way, offset, tied }
      }

      outside = offset
    }

    if outside is some(beyond) {
      if beyond - inside <= finest_nm { return Edge { way, offset: beyond, tied } }
      offset = (inside + beyond) / 2.0
    } else {
      // Aim just past where a parabola would cross the margin, but at most twice as far out.
      offset = 1.02 * offset * (tie_margin / max(rise, tie_margin / 4.0)).sqrt()
    }
  }
}

// Returns how far the point is from the fit, which is negative if it lies the other way.
fn Way.offset_of(self, point: [F64], fit: Fit) -> F64 {
  @direction * (point[@axis.slot] - fit.along(@axis))
}

// Returns how far it is from the fit to the layer's limit.
fn Way.room(self, fit: Fit) -> F64 {
  limit = if @direction > 0.0 { @axis.high } else { @axis.low }
  (limit - fit.thickness[@axis.layer]).abs()
}

// Holds this layer `offset` away from the fit, and lets the others make up for it, from `guess`.
fn Way.best_at(self, model: Model, fit: Fit, offset: F64, take guess: List<F64>) -> Fit {
  descend(model, @other_axes(model), @moved(fit, offset, guess)).fit
}

fn Way.moved(self, fit: Fit, offset: F64, take point: List<F64>) -> List<F64> {
  point[@axis.slot] = (fit.along(@axis) + @direction * offset).clamp(@axis.low, @axis.high)
  point
}

fn Way.other_axes(self, model: Model) -> List<Axis> {
  model.axes.filter(other => other.slot != @axis.slot)
}
