// What goes over the wire: one JSON object on each line, in both directions.
import json { Json }
import ./judge { Criteria, Doubt, Verdict, rounded_estimate }
import ./model { Fit }
import ./non_finite
import ./rules { is_rounded, names_layers, to_four_places }
import ./sample { Sample }
import ./sent_sample { SentSample, is_cut_from }
import ./units { ByLayer, Estimate, Millimeters, Name, rounded }
import ./wafer_map { WaferMap }

pub type Call = open(Open) | measure(Measure) | cancel(Cancel) | close
pub Call is Json { tag = :member("call") }

pub data Open { wafer: Name, criteria: Criteria = Criteria {} }

// The sample is read later, so that a spot with a bad one still counts, as failed.
pub data Measure { spot: Name, x_mm: Millimeters, y_mm: Millimeters, sample: json.RawJson }

pub data Cancel { spot: Name }

pub type Reply =
  | opened(Opened)
  | doubtful(Doubtful)
  | measured(Measured)
  | ambiguous(Ambiguous)
  | failed(Failed)
  | canceled(Cancel)
  | map(WaferMap)
  | refused(Refused)
  | goodbye(Goodbye)

pub Reply is Json { tag = :member("reply") }

pub data Opened { wafer: Name }

// This isn't the spot's answer. It says that the answer will come when the wafer is closed.
pub data Doubtful { spot: Text, fits: List<ListedFit>, partial_search: Bool }

pub data Measured {
  spot: Text,
  thickness_nm: ByLayer,
  uncertainty_nm: ByLayer,
  gain: F64?,
  n_shift: ByLayer?,
  guided_by: List<Text>,
  fits: List<ListedFit>,
  partial_search: Bool,
}

pub data Ambiguous { spot: Text, reason: Doubt, fits: List<ListedFit>, partial_search: Bool }
pub data ListedFit { thickness_nm: ByLayer, gain: F64?, n_shift: ByLayer?, misfit: F64 }

pub data Failed { spot: Text, reason: Failure, detail: Text? = none }
pub type Failure = bad_sample | no_fit | partial_search | server_error

// A call that's refused changes nothing.
pub data Refused { reason: Refusal, spot: Text? = none, detail: Text? = none }

pub type Refusal =
  | bad_call
  | line_too_long
  | no_open_wafer
  | wafer_already_open
  | duplicate_spot
  | too_many_spots
  | backlog_full
  | no_such_spot
  | already_answered

pub data Goodbye { reason: Farewell }
pub type Farewell = server_full | shutting_down | idle | line_too_long

pub fn parse_call(line: [u8]) -> Call {
  json.decode_strict<Call>(line) catch e {
    measure_with_bare_words(line) else fail Refused { reason: :bad_call, detail: "{e}" }
  }
}

// Reads a measure whose only fault is a bare NaN or infinity in its sample, which is read later.
fn measure_with_bare_words(line: [u8]) -> Call? {
  call = try non_finite.decode<Call>(line)
  if call is :measure(_) { call } else { none }
}

pub fn Call.spot(self) -> Text? {
  match self {
    :measure(measure) => measure.spot
    :cancel(cancel) => cancel.spot
    :open(_) | :close => none
  }
}

pub fn Measure.parse_sample(self) -> Sample {
  claim if succeeds {
    last json.decode_strict<SentSample>(source, _, _) returned sent
      and source == @sample.text().bytes
      and is_cut_from(result, sent)
  }

  sent_sample.read(@sample.text()) catch bad {
    fail Failed { spot: @spot, reason: :bad_sample, detail: bad.detail }
  }
}

pub fn Measured.estimate(self) -> Estimate {
  Estimate { thickness_nm: @thickness_nm, gain: @gain, n_shift: @n_shift }
}

pub fn Reply.line(self) -> Text { "{json.encode(self)}\n" }

pub fn doubt_for(spot: Str, sample: Sample, verdict: Verdict) -> Reply {
  claim result is :doubtful(_) and tells(result, spot, sample, verdict)

  fits = if verdict.conclusion is :no_fit { [] } else { listed_fits(sample, verdict) }
  :doubtful(Doubtful { spot, fits, partial_search: verdict.is_partial })
}

pub fn answer_for(spot: Str, sample: Sample, verdict: Verdict) -> Reply {
  claim result is not :doubtful(_) and tells(result, spot, sample, verdict)

  fits = listed_fits(sample, verdict)
  partial_search = verdict.is_partial
  match verdict.conclusion {
    :measured(measurement) => :measured(Measured {
      spot,
      thickness_nm: measurement.estimate.thickness_nm,
      uncertainty_nm: reported(sample, measurement.uncertainty_nm),
      gain: measurement.estimate.gain,
      n_shift: measurement.estimate.n_shift,
      guided_by: measurement.guides,
      fits,
      partial_search,
    })
    :ambiguous(reason) => :ambiguous(Ambiguous { spot, reason, fits, partial_search })
    :no_fit => :failed(Failed {
      spot,
      reason: if partial_search { :partial_search } else { :no_fit },
      detail: "the least misfit found was {fits[0].misfit}",
    })
  }
}

fn listed_fits(sample: Sample, verdict: Verdict) -> List<ListedFit> {
  claim lists_fits(result, sample, verdict.fits)

  verdict.fits.map(fit => {
    Estimate { thickness_nm, gain, n_shift } = rounded_estimate(sample, fit)
    ListedFit { thickness_nm, gain, n_shift, misfit: rounded(fit.misfit) }
  })
}

fn reported(sample: Sample, nanometers: [F64]) -> ByLayer {
  claim names_layers(result, sample, to_four_places(nanometers))

  sample.by_layer(nanometers.map(rounded))
}

// The reply is about this spot, and says just what the verdict does.
pub spec fn tells(reply: Reply, spot: Str, sample: Sample, verdict: Verdict) -> Bool {
  match reply {
    :measured(told) => verdict.conclusion is :measured(measurement)
      and told.spot == spot
      and states(told, measurement.estimate)
      and names_layers(told.uncertainty_nm, sample, to_four_places(measurement.uncertainty_nm))
      and told.guided_by == measurement.guides
      and lists_fits(told.fits, sample, verdict.fits)
      and told.partial_search == verdict.is_partial
    :ambiguous(told) => verdict.conclusion is :ambiguous(reason)
      and told.spot == spot
      and told.reason == reason
      and lists_fits(told.fits, sample, verdict.fits)
      and told.partial_search == verdict.is_partial
    :doubtful(told) => told.spot == spot
      and lists_fits(
        told.fits,
        sample,
        if verdict.conclusion is :no_fit { [] } else { verdict.fits },
      )
      and told.partial_search == verdict.is_partial
    :failed(told) => verdict.conclusion is :no_fit
      and told.spot == spot
      and if verdict.is_partial { told.reason is :partial_search } else { told.reason is :no_fit }
    :opened(_) | :canceled(_) | :map(_) | :refused(_) | :goodbye(_) => false
  }
}

pub spec fn states(told: Measured, estimate: Estimate) -> Bool {
  identical(told.thickness_nm, estimate.thickness_nm)
    and identical(told.gain, estimate.gain)
    and identical(told.n_shift, estimate.n_shift)
}

pub spec fn lists_fits(listed: [ListedFit], sample: Sample, fits: [Fit]) -> Bool {
  listed.size == fits.size and every at, fit in fits {
    ListedFit { thickness_nm, gain, n_shift, misfit } = listed[at]
    is_rounded(Estimate { thickness_nm, gain, n_shift }, fit, sample)
      and identical(misfit, fit.misfit.round_to(4))
  }
}
