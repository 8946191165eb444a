// Answers one spot by itself, as a connection would, for the tests that span several modules.
import ./judge { Criteria, judge }
import ./protocol { Failed, Measured, Reply, answer_for, parse_call }
import ./sample { Sample }

pub fn answer_alone(sample: Sample, criteria: Criteria = Criteria {}) -> Reply {
  answer_for("s", sample, judge(sample, [], criteria))
}

pub fn measured_alone(sample: Sample) -> Measured {
  :measured(answer) = answer_alone(sample) else panic("not measured")
  answer
}

pub fn is_about(told: F64?, expected: F64) -> Bool {
  told is some(value) and value.is_near(expected, 0.0002)
}

// Replies have four places, so rounding may move the edge by one in the last.
pub fn covers_its_fits(answer: Measured) -> Bool {
  answer.fits.all(fit => answer.thickness_nm.all((name, nm) => {
    (fit.thickness_nm[name] - nm).abs() <= answer.uncertainty_nm[name] + 0.000_100_1
  }))
}

pub fn sample_failure(line: Str) -> Failed {
  :measure(call) = parse_call(line) else panic("not a measure")
  _ = call.parse_sample() catch failed { return failed }
  panic("the sample was accepted")
}
