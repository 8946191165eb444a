// Decides what a spot's readings show.
import ./model { Fit, Model }
import ./neighbors { Choice, ClearSpot, vote }
import ./rules {
  are_best_of, are_within, backers, is_among, is_borne_out, is_good, is_measured_at, is_rounded,
  is_scored, wins,
}
import ./sample { Sample }
import ./search { Found, full_budget, search }
import ./ties { best_fits }
import ./uncertainty { own_margins }
import ./units { Estimate, Nanometers, Radius, rounded, rounded_signed }

// What an instrument may choose for each wafer.
pub data Criteria {
  max_uncertainty_nm: Nanometers = 10.0,
  neighbor_radius_mm: Radius = 50.0,
  neighbor_tolerance_nm: Nanometers = 20.0,  // how much a coating may differ between neighbors
}

// `fits` has the best fit that was found, and all that tie with it.
pub data Verdict { conclusion: Conclusion, fits: List<Fit>, is_partial: Bool }

pub type Conclusion = measured(Measurement) | ambiguous(Doubt) | no_fit
pub type Doubt = several_fits | partial_search | loose_fit

// `estimate` has the fit's numbers, just as the instrument is to be told them.
pub data Measurement { fit: Fit, estimate: Estimate, uncertainty_nm: List<F64>, guides: List<Text> }

// Neighbors can choose among fits, or lead to one that a partial search missed. They can't make
// the readings any more precise, or make them fit.
pub fn Verdict.is_doubtful(self) -> Bool {
  match @conclusion {
    :ambiguous(:several_fits) | :ambiguous(:partial_search) => true
    :no_fit => @is_partial
    :measured(_) | :ambiguous(:loose_fit) => false
  }
}

// What a verdict has to rest on, for this sample and these neighbors.
pub spec fn is_sound(
  verdict: Verdict,
  sample: Sample,
  nearby: [ClearSpot],
  criteria: Criteria,
) -> Bool {
  fits = verdict.fits
  tolerance_nm = criteria.neighbor_tolerance_nm
  fits.size > 0 and (every fit in fits { is_scored(fit, sample) }) and match verdict.conclusion {
    :measured(Measurement { fit, estimate, uncertainty_nm, guides }) => is_among(fit, fits)
      and is_measured_at(estimate, fit, sample)
      and if guides.size == 0 {
        // It had no help, and a whole search found no rival outside the best fit's uncertainty.
        nearby.size == 0
          and not verdict.is_partial
          and identical(fit, fits[0])
          and are_within(fits[1..], fit, uncertainty_nm, sample)
      } else {
        wins(fit, fits, nearby, sample, tolerance_nm)
          and guides == backers(nearby, fit, sample, tolerance_nm)
      }
    :ambiguous(:several_fits) => fits.size > 1 and is_good(fits[0], sample)
    :ambiguous(:partial_search) => fits.size == 1 and is_good(fits[0], sample)
    :ambiguous(:loose_fit) => any fit in fits { is_good(fit, sample) }
    :no_fit => not is_good(fits[0], sample)
  }
}

pub fn judge(
  sample: Sample,
  nearby: [ClearSpot],
  criteria: Criteria,
  budget: Int = full_budget,
) -> Verdict {
  claim is_sound(result, sample, nearby, criteria)

  // The fits are the best of all that the search found.
  claim search.search.calls.size == 1
    and last search.search returned found
    and are_best_of(result.fits, found.fits)
    and result.is_partial == found.is_partial

  model = Model(sample)
  suggestions = nearby.map(neighbor => neighbor.suggestion(sample))
  weigh(sample, model, search(model, suggestions, budget), nearby, criteria)
}

fn weigh(
  sample: Sample,
  model: Model,
  found: Found,
  nearby: [ClearSpot],
  criteria: Criteria,
) -> Verdict {
  proved require identical(model.sample, sample)
  proved require every fit in found.fits { is_scored(fit, sample) }
  claim is_sound(result, sample, nearby, criteria)

  // Whatever is concluded, no equally good fit goes unreported.
  claim are_best_of(result.fits, found.fits) and result.is_partial == found.is_partial

  fits = best_fits(found.fits)

  // An uncertainty takes time to work out, so first see if the widest one allowed would be enough.
  widest = sample.layers.map(_ => F64(criteria.max_uncertainty_nm))
  may_be_clear =
    not found.is_partial and nearby.is_empty() and covers(widest, fits[0], fits[1..], sample)
  choice = if may_be_clear {
    some(Choice { fit: fits[0] })
  } else {
    vote(nearby, fits, sample, criteria.neighbor_tolerance_nm)
  }

  conclusion = conclude(sample, model, fits, choice, criteria.max_uncertainty_nm)
  Verdict { conclusion, fits, is_partial: found.is_partial }
}

fn conclude(
  sample: Sample,
  model: Model,
  fits: [Fit],
  choice: Choice?,
  max_uncertainty_nm: F64,
) -> Conclusion {
  proved require identical(model.sample, sample)

  if choice is some(Choice { fit, guides })
      and supported_estimate(sample, model, fit) is some(estimate) {
    // Guides rule the other fits out. Without any, the fit's own margins have to cover them.
    rivals = if guides.is_empty() { fits[1..] } else { [] }
    if own_margins(model, fit, max_uncertainty_nm) is some(own)
        and covers(own.nm, fit, rivals, sample)
        and own.widened(rivals) is some(uncertainty_nm) {
      return :measured(Measurement { fit, estimate, uncertainty_nm, guides })
    }

    if rivals.is_empty() { return :ambiguous(:loose_fit) }
  }

  if not model.supports(fits[0].thickness, fits[0].gain, fits[0].n_shift) { return :no_fit }
  :ambiguous(if fits.size > 1 { :several_fits } else { :partial_search })
}

// The edge counts as covered. There's no slack, since rounding a reply can itself add 0.0001 nm.
fn covers(margins: [F64], best: Fit, rivals: [Fit], sample: Sample) -> Bool {
  claim result == are_within(rivals, best, margins, sample)

  rivals.all(rival => every at, layer in sample.layers {
    not layer.is_unknown() or (rival.thickness[at] - best.thickness[at]).abs() <= margins[at]
  })
}

// Returns the numbers to report, or none if the readings don't support the fit. Rounding can pass a
// tolerance, or be ruled out by very precise readings, so the check is made on the very numbers
// that are sent.
fn supported_estimate(sample: Sample, model: Model, fit: Fit) -> Estimate? {
  proved require identical(model.sample, sample)
  claim if result is some(estimate) { is_measured_at(estimate, fit, sample) }

  if not model.supports(fit.thickness, fit.gain, fit.n_shift) { return none }
  short = rounded_estimate(sample, fit)
  if bears_out(sample, model, short) { return short }
  full = Estimate {
    thickness_nm: sample.by_layer(fit.thickness),
    gain: sample.fitted_gain(fit.gain),
    n_shift: sample.fitted_shifts(fit.n_shift),
  }

  if bears_out(sample, model, full) { full } else { none }
}

pub fn rounded_estimate(sample: Sample, fit: Fit) -> Estimate {
  claim is_rounded(result, fit, sample)

  Estimate {
    thickness_nm: sample.by_layer(fit.thickness.map(rounded)),
    gain: sample.fitted_gain(rounded(fit.gain)),
    n_shift: sample.fitted_shifts(fit.n_shift.map(rounded_signed)),
  }
}

fn bears_out(sample: Sample, model: Model, estimate: Estimate) -> Bool {
  proved require identical(model.sample, sample)
  claim result == is_borne_out(estimate, sample)

  gain = estimate.gain else 1.0
  n_shift = sample.shifts(estimate.n_shift)
  sample.allows(gain, n_shift)
    and model.supports(sample.stack(estimate.thickness_nm), gain, n_shift)
}
