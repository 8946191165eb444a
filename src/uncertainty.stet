// Finds how tightly the readings pin a fit down.
import ./descent { descend }
import ./model { Axis, Fit, Model }
import ./ties { is_tied, tie_margin }

const first_offset_nm = 0.01
const finest_nm = 0.0001  // Replies have four places.

// Returns how far each layer can move, while the others make up for it, before the fit is
// measurably worse. Returns none if some layer can move by `limit_nm`.
pub fn uncertainty(model: Model, fit: Fit, limit_nm: F64) -> List<F64>? {
  var margins = List.filled(fit.thickness.size, 0.0)
  for axis in model.axes {
    thinner = try slack(model, fit, axis, -1.0, limit_nm)
    thicker = try slack(model, fit, axis, 1.0, limit_nm)
    margins[axis.layer] = max(thinner, thicker)
  }

  margins
}

// This walks outward and doesn't trust the slope, which is zero at the top of a fringe. If a step
// lands well past the margin, it closes in again by halves.
fn slack(model: Model, fit: Fit, axis: Axis, direction: F64, limit_nm: F64) -> F64? {
  others = model.axes.filter(other => other.layer != axis.layer)
  center = fit.thickness[axis.layer]
  room = if direction > 0.0 { axis.high - center } else { center - axis.low }
  var thickness = copy fit.thickness, offset = first_offset_nm
  var inside = 0.0, outside: F64? = none  // The margin is crossed between these offsets.
  loop {
    offset = min(offset, min(room, limit_nm))
    thickness[axis.layer] = (center + direction * offset).clamp(axis.low, axis.high)
    moved = descend(model, others, thickness).fit
    rise = moved.chi_square - fit.chi_square
    if is_tied(moved, fit) {
      if offset >= limit_nm { return none }
      if offset >= room { return room }
      inside = offset
      thickness = copy moved.thickness
    } else {
      if rise <= 1.1 * tie_margin { return offset }
      outside = offset
    }

    if outside is some(beyond) {
      if beyond - inside <= finest_nm { return beyond }
      offset = (inside + beyond) / 2.0
    } else {
      // Aim just past where a parabola would cross the margin, but at most twice as far out.
      offset = 1.02 * offset * (tie_margin / max(rise, tie_margin / 4.0)).sqrt()
    }
  }
}
