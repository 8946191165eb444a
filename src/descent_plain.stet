// The descent for a sample with no tolerances. It follows the slope, and then nudges any layer that
// ended at a limit.
part of descent

const nudge_nm = 0.1

fn follow_slope(model: Model, axes: [Axis], start: [F64], is_wanted: fn(Fit) -> Bool) -> Descent {
  claim is_scored(result.fit, model.sample)

  var best = model.trial_at(start), spectra = 1, damping = first_damping
  for _ in 0..max_steps {
    if not is_wanted(best.fit) { break }
    slope = slope_at(model, axes, best)
    spectra += 1 + axes.size
    loop {
      moved = slope.step(damping) else return Descent { fit: best.fit, spectra }
      trial = model.trial_at(moved)
      spectra += 1
      if trial.fit.chi_square < best.fit.chi_square {
        best = trial
        break
      }

      damping *= damping_rise
    }

    damping = max(damping / damping_fall, least_damping)
  }

  Descent { fit: best.fit, spectra }
}

// The slope can vanish at a limit that's no dip. It does at 0 nm, where a trace of one layer looks
// like a trace more of the next. So each layer that ends at a limit is also tried just inside it.
fn nudge_off_limits(
  model: Model,
  axes: [Axis],
  take descent: Descent,
  is_wanted: fn(Fit) -> Bool,
) -> Descent {
  proved require is_scored(descent.fit, model.sample)
  claim is_scored(result.fit, model.sample)

  for axis in axes {
    if not is_wanted(descent.fit) { break }
    var nudged = descent.fit.point()
    nudged[axis.slot] = just_inside(axis, nudged[axis.slot]) else continue
    others = axes.filter(other => other.slot != axis.slot)
    beside = follow_slope(model, others, nudged, is_wanted)
    descent.spectra += beside.spectra
    if beside.fit.chi_square < descent.fit.chi_square {
      onward = follow_slope(model, axes, beside.fit.point(), is_wanted)
      descent = Descent { fit: onward.fit, spectra: descent.spectra + onward.spectra }
    }
  }

  descent
}

// Returns a thickness a little way inside the limit that `nm` is at, if it's at one.
fn just_inside(axis: Axis, nm: F64) -> F64? {
  if axis.high - axis.low <= nudge_nm { return none }
  if nm < axis.low + nudge_nm { return axis.low + nudge_nm }
  if nm > axis.high - nudge_nm { axis.high - nudge_nm } else { none }
}
