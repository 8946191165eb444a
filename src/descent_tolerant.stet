// The descent for a sample with tolerances. A gain or a shift that makes up for a thickness makes a
// narrow, curved valley. This follows its floor, and then slides each thickness along it.
part of descent

// Slides and corrections multiply the steps, and the largest samples can't afford them all. Work is
// in the units of `spectrum_cost`.
const max_valley_work = 15_000_000
const max_work_for_slides = 4_000_000

const settled_chi_square = 1e-7
const max_corrections = 3
const correcting_damping = 1e-6
const max_rounds_of_slides = 20

// The first is under the 0.1 nm that makes fits distinct, so slides to one dip end as one fit.
const slides_nm = [0.05, 0.1, 0.2, 0.4, 0.8, 1.6, 3.2, 6.4]

fn follow_valley(model: Model, axes: [Axis], start: [F64], is_wanted: fn(Fit) -> Bool) -> Descent {
  claim is_scored(result.fit, model.sample)

  var best = model.trial_at(start), spectra = 1, damping = first_damping
  for _ in 0..max_steps {
    if not is_wanted(best.fit) or spectra * model.spectrum_cost() > max_valley_work { break }
    slope = slope_at(model, axes, best)
    spectra += 1 + axes.size

    // The floor can be so nearly level that damping alone would stop a descent on it.
    if slope.step(damping) is none { damping = least_damping }
    loop {
      moved = slope.step(damping) else return Descent { fit: best.fit, spectra }
      spectra += 1
      trial = corrected(model, axes, model.trial_at(moved), best.fit, edit spectra)
      if trial.fit.chi_square < best.fit.chi_square {
        fall = best.fit.chi_square - trial.fit.chi_square
        best = trial
        if fall < settled_chi_square { return Descent { fit: best.fit, spectra } }
        break
      }

      damping *= damping_rise
    }

    damping = max(damping / damping_fall, least_damping)
  }

  Descent { fit: best.fit, spectra }
}

// A straight step along a curved valley ends up its side. This steps back down to the floor, where
// the trial may yet beat the fit that it left.
fn corrected(model: Model, axes: [Axis], take trial: Trial, left: Fit, edit spectra: Int) -> Trial {
  proved require is_scored(trial.fit, model.sample)
  claim is_scored(result.fit, model.sample)

  for _ in 0..max_corrections {
    if trial.fit.chi_square < left.chi_square { break }
    spectra += 2 + axes.size
    lower = model.trial_at(slope_at(model, axes, trial).step(correcting_damping) else break)
    if not (lower.fit.chi_square < trial.fit.chi_square) { break }
    trial = lower
  }

  trial
}

// A gain or a shift can make up for a thickness so well that the slope misleads, or stalls at a
// limit. So each thickness is also moved outright, and the rest follow, until that's no better.
fn slide(model: Model, axes: [Axis], take descent: Descent, is_wanted: fn(Fit) -> Bool) -> Descent {
  proved require is_scored(descent.fit, model.sample)
  claim is_scored(result.fit, model.sample)

  for _ in 0..max_rounds_of_slides {
    before = descent.fit.chi_square
    for axis in axes {
      if axis.is_shift() { continue }
      others = axes.filter(other => other.slot != axis.slot)
      for direction in [-1.0, 1.0] {
        for nm in slides_nm {
          is_spent = descent.spectra * model.spectrum_cost() > max_work_for_slides
          if is_spent or not is_wanted(descent.fit) { return descent }
          var moved = descent.fit.point()
          moved[axis.slot] = (moved[axis.slot] + direction * nm).clamp(axis.low, axis.high)
          if moved[axis.slot] == descent.fit.along(axis) { break }
          beside = follow_valley(model, others, moved, is_wanted)
          descent.spectra += beside.spectra
          if not (beside.fit.chi_square < descent.fit.chi_square) { break }
          descent.fit = beside.fit
        }
      }
    }

    if descent.fit.chi_square == before { break }
    onward = follow_valley(model, axes, descent.fit.point(), is_wanted)
    descent = Descent { fit: onward.fit, spectra: descent.spectra + onward.spectra }
  }

  descent
}
