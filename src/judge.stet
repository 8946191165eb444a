// Decides what a spot's readings show.
import ./model { Fit, Model }
import ./sample { Sample }
import ./search { Found, search }
import ./ties { best_fits, lists_every_tie }
import ./uncertainty { uncertainty }
import ./units { Nanometers }

// What an instrument may choose for each wafer.
pub data Criteria { max_uncertainty_nm: Nanometers = 10.0 }

// `fits` has the best fit that was found, and all that tie with it.
pub data Verdict { conclusion: Conclusion, fits: List<Fit>, is_partial: Bool }

pub type Conclusion = measured(Measurement) | ambiguous(Doubt) | no_fit
pub type Doubt = several_fits | partial_search | loose_fit
pub data Measurement { fit: Fit, uncertainty_nm: List<F64> }

pub fn judge(sample: Sample, criteria: Criteria) -> Verdict {
  model = Model(sample)
  weigh(model, search(model, []), criteria)
}

fn weigh(model: Model, found: Found, criteria: Criteria) -> Verdict {
  // Whatever is concluded, no equally good fit goes unreported.
  claim lists_every_tie(result.fits, found.fits)

  // A spot is only measured at a thickness that its own readings support.
  claim if result.conclusion is :measured(measurement) { model.supports(measurement.fit.thickness) }

  fits = best_fits(found.fits)
  conclusion = conclude(model, fits, found.is_partial, criteria)
  Verdict { conclusion, fits, is_partial: found.is_partial }
}

fn conclude(model: Model, fits: [Fit], is_partial: Bool, criteria: Criteria) -> Conclusion {
  fit = fits[0]
  if not model.supports(fit.thickness) { return :no_fit }
  if fits.size > 1 { return :ambiguous(:several_fits) }
  if is_partial { return :ambiguous(:partial_search) }

  uncertainty_nm =
    uncertainty(model, fit, criteria.max_uncertainty_nm) else return :ambiguous(:loose_fit)
  :measured(Measurement { fit, uncertainty_nm })
}
