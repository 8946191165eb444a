// What goes over the wire: one JSON object on each line, in both directions.
import json { Json }
import ./judge { Criteria, Doubt, Verdict }
import ./sample { Sample }
import ./units { ByLayer, Millimeters, Name, rounded }
import ./wafer_map { WaferMap }

pub type Call = open(Open) | measure(Measure) | cancel(Cancel) | close
pub Call is Json { tag = :member("call") }

pub data Open { wafer: Name, criteria: Criteria = Criteria {} }

// The sample is read later, so that a spot with a bad one still counts, as failed.
pub data Measure { spot: Name, x_mm: Millimeters, y_mm: Millimeters, sample: json.RawJson }

pub data Cancel { spot: Name }

pub type Reply =
  | opened(Opened)
  | doubtful(Doubtful)
  | measured(Measured)
  | ambiguous(Ambiguous)
  | failed(Failed)
  | canceled(Cancel)
  | map(WaferMap)
  | refused(Refused)
  | goodbye(Goodbye)

pub Reply is Json { tag = :member("reply") }

pub data Opened { wafer: Name }

// This isn't the spot's answer. It says that the answer will come when the wafer is closed.
pub data Doubtful { spot: Text, fits: List<ListedFit>, partial_search: Bool }

pub data Measured {
  spot: Text,
  thickness_nm: ByLayer,
  uncertainty_nm: ByLayer,
  guided_by: List<Text>,
  fits: List<ListedFit>,
  partial_search: Bool,
}

pub data Ambiguous { spot: Text, reason: Doubt, fits: List<ListedFit>, partial_search: Bool }
pub data ListedFit { thickness_nm: ByLayer, misfit: F64 }

pub data Failed { spot: Text, reason: Failure, detail: Text? = none }
pub type Failure = bad_sample | no_fit | partial_search | server_error

// A call that's refused changes nothing.
pub data Refused { reason: Refusal, spot: Text? = none, detail: Text? = none }

pub type Refusal =
  | bad_call
  | line_too_long
  | no_open_wafer
  | wafer_already_open
  | duplicate_spot
  | too_many_spots
  | backlog_full
  | no_such_spot
  | already_answered

pub data Goodbye { reason: Farewell }
pub type Farewell = server_full | shutting_down | idle | line_too_long

pub fn parse_call(line: [u8]) -> Call {
  json.decode_strict<Call>(line) catch e { fail Refused { reason: :bad_call, detail: "{e}" } }
}

pub fn Call.spot(self) -> Text? {
  match self {
    :measure(measure) => measure.spot
    :cancel(cancel) => cancel.spot
    :open(_) | :close => none
  }
}

pub fn Measure.parse_sample(self) -> Sample {
  json.decode_strict<Sample>(@sample.text()) catch e {
    fail Failed { spot: @spot, reason: :bad_sample, detail: "{e}" }
  }
}

pub fn Reply.line(self) -> Text { "{json.encode(self)}\n" }

pub fn doubt_for(spot: Str, sample: Sample, verdict: Verdict) -> Reply {
  fits = if verdict.conclusion is :no_fit { [] } else { listed_fits(sample, verdict) }
  :doubtful(Doubtful { spot, fits, partial_search: verdict.is_partial })
}

pub fn answer_for(spot: Str, sample: Sample, verdict: Verdict) -> Reply {
  fits = listed_fits(sample, verdict)
  partial_search = verdict.is_partial
  match verdict.conclusion {
    :measured(measurement) => :measured(Measured {
      spot,
      thickness_nm: measurement.thickness_nm,
      uncertainty_nm: reported(sample, measurement.uncertainty_nm),
      guided_by: measurement.guides,
      fits,
      partial_search,
    })
    :ambiguous(reason) => :ambiguous(Ambiguous { spot, reason, fits, partial_search })
    :no_fit => :failed(Failed {
      spot,
      reason: if partial_search { :partial_search } else { :no_fit },
      detail: "the least misfit found was {fits[0].misfit}",
    })
  }
}

fn listed_fits(sample: Sample, verdict: Verdict) -> List<ListedFit> {
  verdict.fits.map(fit => ListedFit {
    thickness_nm: reported(sample, fit.thickness),
    misfit: rounded(fit.misfit),
  })
}

fn reported(sample: Sample, nanometers: [F64]) -> ByLayer {
  sample.by_layer(nanometers.map(rounded))
}
