// Finds how tightly the readings pin a fit down.
import ./descent { descend }
import ./model { Axis, Fit, Model }
import ./ties { is_tied, tie_margin }

const first_offset_nm = 0.01

// Returns how far each layer can move, while the others make up for it, before the fit is
// measurably worse. Returns none if some layer can move by `limit_nm`.
pub fn uncertainty(model: Model, fit: Fit, limit_nm: F64) -> List<F64>? {
  var margins = List.filled(fit.thickness.size, 0.0)
  for axis in model.axes {
    thinner = try slack(model, fit, axis, -1.0, limit_nm)
    thicker = try slack(model, fit, axis, 1.0, limit_nm)
    margins[axis.layer] = max(thinner, thicker)
  }

  margins
}

// This walks outward and doesn't trust the slope, which is zero at the top of a fringe.
fn slack(model: Model, fit: Fit, axis: Axis, direction: F64, limit_nm: F64) -> F64? {
  others = model.axes.filter(other => other.layer != axis.layer)
  center = fit.thickness[axis.layer]
  var thickness = copy fit.thickness, offset = min(first_offset_nm, limit_nm)
  loop {
    wanted = center + direction * offset
    reached = wanted.clamp(axis.low, axis.high)
    thickness[axis.layer] = reached
    moved = descend(model, others, thickness).fit
    if reached != wanted or not is_tied(moved, fit) { return (reached - center).abs() }
    if offset >= limit_nm { return none }

    // Aim just past where a parabola would cross the margin, but at most twice as far out.
    rise = max(moved.chi_square - fit.chi_square, tie_margin / 4.0)
    offset = min(1.02 * offset * (tie_margin / rise).sqrt(), limit_nm)
    thickness = copy moved.thickness
  }
}
