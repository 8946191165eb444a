// The terms that a session's claims use. None of this runs.
part of session

// If the reply answers a spot, that spot had no answer before, and now has this one on record.
spec fn answers_once(reply: Reply, before: Wafer, after: Wafer) -> Bool {
  match reply {
    :measured(answer) => match new_outcome(answer.spot, before, after) {
      some(:clear(estimate)) => states(answer, estimate.value) and answer.guided_by.size == 0
      some(:guided(estimate)) => states(answer, estimate.value) and answer.guided_by.size > 0
      else => false
    }
    :ambiguous(answer) => new_outcome(answer.spot, before, after) is some(:ambiguous)
    :failed(answer) => new_outcome(answer.spot, before, after) is some(:failed)
    :canceled(answer) => new_outcome(answer.spot, before, after) is some(:canceled)
    :doubtful(notice) => after.spots.get(notice.spot) is some(spot) and spot.stage is :doubtful(_)
    :opened(_) | :map(_) | :refused(_) | :goodbye(_) => true
  }
}

spec fn new_outcome(name: Str, before: Wafer, after: Wafer) -> Outcome? {
  if before.spots.get(name) is some(was) and was.stage is :answered(_) { return none }
  if after.spots.get(name) is some(now) and now.stage is :answered(outcome) {
    outcome
  } else {
    none
  }
}

// No spot appears, an unanswered one keeps its readings, and none is answered without its reply.
spec fn changes_only_by(reply: Reply?, before: Wafer, after: Wafer) -> Bool {
  after.spots.size == before.spots.size and every name, was in before.spots {
    after.spots.get(name) is some(now)
      and if now.stage is :answered(_) {
        was.stage is :answered(_) or (reply is some(sent) and spot_answered(sent) == name)
      } else {
        identical(now.stage.request(), was.stage.request())
      }
  }
}

spec fn spot_answered(reply: Reply) -> Text? {
  match reply {
    :measured(answer) => answer.spot
    :ambiguous(answer) => answer.spot
    :failed(answer) => answer.spot
    :canceled(answer) => answer.spot
    :opened(_) | :doubtful(_) | :map(_) | :refused(_) | :goodbye(_) => none
  }
}

// The reply says what the report does. It's a notice just when the neighbors may yet help.
spec fn passes_on(reply: Reply, report: Report, wafer: Wafer, phase: Phase) -> Bool {
  wafer.spots.get(report.spot) is some(spot)
    and spot.stage is :searching(request)
    and match report.verdict {
      some(verdict) => tells(reply, report.spot, request.sample.value, verdict)
        and (reply is :doubtful(_)) == (needs_neighbors(verdict) and phase is :open | :closing)
      none =>
        reply is :failed(failed) and failed.spot == report.spot and failed.reason is :server_error
    }
}

spec fn needs_neighbors(verdict: Verdict) -> Bool {
  verdict.conclusion is :ambiguous(:several_fits) | :ambiguous(:partial_search)
    or (verdict.conclusion is :no_fit and verdict.is_partial)
}

// `reason` is a true reason to refuse the call.
spec fn is_cause(reason: Refusal, call: Call, session: Session) -> Bool {
  spots = session.wafer.spots
  match call {
    :open(_) => reason is :wafer_already_open
    :measure(measure) => match reason {
      :duplicate_spot => spots.has(measure.spot)
      :too_many_spots => spots.size >= session.quota.max_spots
      :backlog_full => not has_room(measure, session.wafer.doubtful_bytes_spec(), session.quota)
      else => false
    }
    :cancel(cancel) => match spots.get(cancel.spot) {
      none => reason is :no_such_spot
      some(spot) => reason is :already_answered and spot.stage is :answered(_)
    }
    :close => false
  }
}

spec fn has_room(measure: Measure, bytes_kept: Int, quota: Quota) -> Bool {
  bytes_kept + measure.sample.text().size <= quota.max_backlog_bytes
}

// Whether the backlog has room also depends on whether the sample can be read.
spec fn must_refuse(call: Call, session: Session) -> Bool {
  any reason: Refusal {
    reason is not :backlog_full and is_cause(reason, call, session)
  }
}

spec fn is_placed(measure: Measure, wafer: Wafer) -> Bool {
  wafer.spots.get(measure.spot) is some(spot)
    and identical(spot.position, Position { x_mm: measure.x_mm, y_mm: measure.y_mm })
}

spec fn is_searched(measure: Measure, sample: Sample, wafer: Wafer) -> Bool {
  wafer.spots.get(measure.spot) is some(spot)
    and spot.stage is :searching(request)
    and identical(request.sample.value, sample)
    and request.bytes == measure.sample.text().size
}

spec fn is_awaited(name: Str, wafer: Wafer) -> Bool {
  wafer.spots.get(name) is some(spot) and spot.stage is :searching(_)
}

spec fn has_search(wafer: Wafer) -> Bool {
  any _, spot in wafer.spots { spot.stage is :searching(_) }
}

// The job has the position and the sample that the wafer keeps for its spot.
spec fn is_on_record(job: Job, wafer: Wafer) -> Bool {
  wafer.spots.get(job.spot) is some(spot)
    and spot.stage is :searching(request)
    and identical(job.position, spot.position)
    and identical(job.sample.value, request.sample.value)
}
