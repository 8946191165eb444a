// Moves one layer away from a fit, while all else makes up for it, to find where the ties end.
import ./descent { descend }
import ./model { Axis, Fit, Model }
import ./search { full_budget, survey_shifts }
import ./ties { is_tied, tie_margin }

const first_step_nm = 0.01
const finest_nm = 0.0001  // Replies have four places.
const budget_per_edge = full_budget / 64

// A point ties if it's as good as `chosen`, the fit whose uncertainty is wanted. Every offset is
// measured from `origin`, which is either that fit or one of its rivals. A method only returns none
// if the ties reach `max_offset`, and then the chosen fit is too loose to measure.
pub type Walk {
  model: read Model,
  chosen: read Fit,
  origin: read Fit,
  axis: Axis,
  direction: F64,  // 1 or -1
  max_offset: F64,
}

// Where a walk stopped, and the last point on its way that tied.
pub data Edge { offset: F64, last_tie: List<F64> }

// Returns a walk each way for each unknown layer. None goes further than `limit_nm` from `chosen`.
pub fn walks_from(model: Model, origin: Fit, chosen: Fit, limit_nm: F64) -> List<Walk> {
  var walks = List<Walk>()
  for axis in model.axes {
    if axis.is_shift() { continue }
    for direction in [-1.0, 1.0] {
      max_offset = limit_nm - direction * (origin.along(axis) - chosen.along(axis))
      walks.push(Walk { model, chosen, origin, axis, direction, max_offset })
    }
  }

  walks
}

pub fn Walk.layer(self) -> Size { @axis.layer }

// This is negative if the point lies the other way.
pub fn Walk.offset_of(self, point: [F64]) -> F64 {
  @direction * (point[@axis.slot] - @origin.along(@axis))
}

pub fn Walk.first_edge(self) -> Edge? {
  @follow_every_branch(Edge { offset: 0.0, last_tie: @origin.point() })
}

// A long step can land in the next valley and make a false edge, so each edge is tried again from
// the last tie before it, until one holds.
pub fn Walk.pass_false_edges(self, take edge: Edge) -> Edge? {
  if edge.offset > @max_offset { return none }
  while edge.offset < @room() {
    onward = try @resume_if_tied(edge, edge.last_tie)
    if onward.offset == edge.offset { break }
    edge = onward
  }

  edge
}

// Walks on from an edge if the branch that `guess` leads to still ties there.
pub fn Walk.resume_if_tied(self, edge: Edge, guess: [F64]) -> Edge? {
  branch = @best_at(edge.offset, copy guess)
  if not is_tied(branch, @chosen) { return edge }
  @follow_every_branch(Edge { offset: edge.offset, last_tie: branch.point() })
}

// Where one branch of the ties ends, quite other shifts may still tie, so the walk goes on with
// them.
fn Walk.follow_every_branch(self, start: Edge) -> Edge? {
  var edge = try @follow_one_branch(start)
  while @model.has_shifts() and edge.offset < @room() {
    base = @moved_to(edge.offset, copy edge.last_tie)
    others = survey_shifts(@model, @other_axes(), base, budget_per_edge)
    branch = others.min_by(other => other.chi_square) else break
    if not is_tied(branch, @chosen) { break }
    edge = try @follow_one_branch(Edge { offset: edge.offset, last_tie: branch.point() })
  }

  edge
}

// This walks outward and doesn't trust the slope, which is zero at the top of a fringe. If a step
// lands well past the margin, it closes in again by halves.
fn Walk.follow_one_branch(self, start: Edge) -> Edge? {
  room = @room()
  var last_tie = start.last_tie, inside = start.offset, offset = inside + first_step_nm
  var outside: F64? = none  // The margin is crossed between `inside` and this.
  loop {
    offset = min(offset, min(room, @max_offset))
    moved = @best_at(offset, copy last_tie)
    if is_tied(moved, @chosen) {
      if offset >= @max_offset { return none }
      inside = offset
      last_tie = moved.point()
      if offset >= room { return Edge { offset, last_tie } }
    } else {
      if moved.chi_square - @chosen.chi_square <= 1.1 * tie_margin {
        return Edge { offset, last_tie }
      }

      outside = offset
    }

    if outside is some(beyond) {
      if beyond - inside <= finest_nm { return Edge { offset: beyond, last_tie } }
      offset = (inside + beyond) / 2.0
    } else {
      // Aim just past where a parabola would cross the margin, but at most twice as far out.
      rise = moved.chi_square - @origin.chi_square
      offset = 1.02 * offset * (tie_margin / max(rise, tie_margin / 4.0)).sqrt()
    }
  }
}

// Returns the offset of the layer's limit.
fn Walk.room(self) -> F64 {
  limit = if @direction > 0.0 { @axis.high } else { @axis.low }
  (limit - @origin.along(@axis)).abs()
}

// Holds the layer at `offset`, and lets all else make up for it, starting from `guess`.
fn Walk.best_at(self, offset: F64, take guess: List<F64>) -> Fit {
  descend(@model, @other_axes(), @moved_to(offset, guess)).fit
}

fn Walk.moved_to(self, offset: F64, take point: List<F64>) -> List<F64> {
  point[@axis.slot] = (@origin.along(@axis) + @direction * offset).clamp(@axis.low, @axis.high)
  point
}

fn Walk.other_axes(self) -> List<Axis> { @model.axes.filter(other => other.slot != @axis.slot) }
