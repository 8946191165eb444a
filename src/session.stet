// One open wafer: what each call does to it, and which replies are due. Nothing here waits.
part session_terms

import ./bench { Bench, Job, Report }
import ./judge { Verdict }
import ./neighbors { ClearSpot }
import ./protocol { Call, Cancel, Failed, Measure, Refusal, Refused, Reply, states, tells }
import ./rules { has_no_repeats }
import ./sample { Sample }
import ./units { Position }
import ./wafer { Outcome, Request, Spot, Stage, Wafer, are_clear_spots_of, keeps_spots }
import ./wafer_map { is_map_of }

pub data Quota { max_spots: Size = 10_000, max_backlog_bytes: Size = 64 << 20 }

// A measure fails with this if it can't be accepted or refused until more searches have ended.
pub data NoRoomYet {}

pub type Session {
  title: Text,
  quota: Quota,
  wafer: Wafer = Wafer(),
  pub readonly phase: Phase = :open,
}
  claim every method { keeps_spots(old @wafer.spots, @wafer.spots) }
  // No spot is left waiting for a recheck that has already begun.
  claim @phase is :open | :closing
    or every _, spot in @wafer.spots { spot.stage is not :doubtful(_) }
  claim @phase is not :closed or every _, spot in @wafer.spots { spot.stage is :answered(_) }

// A close waits for every first search, and only then rechecks the doubtful spots. So they all see
// the same neighbors, however the calls were ordered or the searches were timed.
pub type Phase = open | closing | rechecking | closed

pub fn Session.new(title: Str, quota: Quota = Quota {}) -> Session {
  claim result.title == title and result.quota == quota
  claim result.phase is :open and result.wafer.spots.size == 0

  Session { title, quota }
}

pub fn Session.is_searching(self) -> Bool { @wafer.is_searching() }

// Returns the reply if it's ready at once. Otherwise it comes from `next_reply`.
pub fn Session.handle(edit self, call: Call) -> Reply? {
  proved require @phase is :open or call is :cancel(_)

  // A call is refused for a true reason or not at all, and then it changes nothing.
  claim if fails Refused { reason, .. } { is_cause(reason, call, old self) }
  claim if must_refuse(call, old self) { fails Refused }
  claim if fails {
    identical(self, old self) and Bench.add_job never called and Bench.cancel never called
  }

  // Only a measure that doesn't fit has to wait, and only while there's a search to wait for.
  claim if fails NoRoomYet(_) {
    call is :measure(measure)
      and not has_room(measure, (old @wafer).backlog_bytes_spec(), old @quota)
      and has_search(old @wafer)
  }

  claim if succeeds and result is some(reply) { answers_once(reply, old @wafer, @wafer) }
  claim @title == old @title and @phase == if call is :close { Phase.closing } else { old @phase }
  claim every name: Text {
    call.spot() == name or identical(@wafer.spots.get(name), (old @wafer).spots.get(name))
  }

  // A spot is recorded as it was sent, and is either searched with no neighbors or failed at once.
  claim if succeeds and call is :measure(measure) {
    is_placed(measure, @wafer)
      and if last Measure.parse_sample(parsed) returned sample {
        identical(parsed, measure)
          and has_room(measure, (old @wafer).backlog_bytes_spec(), old @quota)
          and is_searched(measure, sample, @wafer)
          and Bench.add_job.calls.size == 1
          and result is none
      } else {
        result is some(:failed(failed))
          and failed.spot == measure.spot
          and failed.reason is :bad_sample
      }
  }

  claim every Bench.add_job(job) returned _ {
    call.spot() == job.spot and is_on_record(job, @wafer) and job.clear.value.size == 0
  }

  // A cancel is answered, and stops that spot's search and no other.
  claim if succeeds and call is :cancel(cancel) {
    result is some(:canceled(answer)) and answer.spot == cancel.spot and Bench.cancel called
  }

  claim before Bench.cancel(spot) { call is :cancel(cancel) and cancel.spot == spot }

  match call {
    :open(_) => fail Refused { reason: :wafer_already_open }
    :measure(measure) => @measure(measure)
    :cancel(cancel) => @cancel(cancel)
    :close => {
      @phase = :closing
      none
    }
  }
}

fn Session.measure(edit self, call: Measure) -> Reply? {
  proved require @phase is :open

  sample = call.parse_sample() catch failed {
    @submit(call, :answered(:failed))
    return :failed(failed)
  }

  request = Request { sample: Frozen.of(sample), bytes: call.sample.text().size }
  @submit(call, :searching(request))
  @start_search(call.spot, request, Frozen.of([]))
  none
}

fn Session.start_search(self, spot: Str, request: Request, clear: Frozen<List<ClearSpot>>) {
  proved require has_no_repeats(clear.value)

  Bench.add_job(Job(spot, @wafer.spots[spot].position, request.sample, clear))
}

fn Session.submit(edit self, call: Measure, take stage: Stage) {
  proved require @phase is :open

  if not @wafer.spots.has(call.spot) { @check_quota(call.spot, stage.bytes()) }

  position = Position { x_mm: call.x_mm, y_mm: call.y_mm }
  if not @wafer.submit(call.spot, Spot { position, stage }) {
    fail Refused { reason: :duplicate_spot, spot: call.spot }
  }
}

// Doubtful spots are kept until the close, but any other may make room when its search ends.
fn Session.check_quota(self, spot: Str, bytes: Size) {
  if @wafer.spots.size >= @quota.max_spots { fail Refused { reason: :too_many_spots, spot } }
  if @wafer.backlog_bytes() + bytes <= @quota.max_backlog_bytes { return }
  if @wafer.doubtful_bytes() + bytes <= @quota.max_backlog_bytes { fail NoRoomYet {} }
  fail Refused { reason: :backlog_full, spot }
}

fn Session.cancel(edit self, call: Cancel) -> Reply {
  spot = call.spot
  if not @wafer.spots.has(spot) { fail Refused { reason: :no_such_spot, spot } }
  if not @wafer.is_unanswered(spot) { fail Refused { reason: :already_answered, spot } }

  @wafer.answer(spot, :canceled)
  Bench.cancel(spot)
  :canceled(call)
}

// Returns the next reply that has become due. The map is the last.
pub fn Session.next_reply(edit self) -> Reply? {
  claim if result is some(reply) { answers_once(reply, old @wafer, @wafer) }
  claim @title == old @title and changes_only_by(result, old @wafer, @wafer)

  // There's one map, which is this wafer's, and it's due as soon as the last search has ended.
  claim if result is some(:map(map)) { is_map_of(map, @title, @wafer) }
  claim (result is some(:map(_))) == (@phase is :closed and old @phase is not :closed)
  claim (@phase is :open) == (old @phase is :open)
    and if old @phase is :closed { @phase is :closed }
  claim if result is none and @phase is :closing | :rechecking { has_search(@wafer) }

  // Any other reply passes on a report, and a report is only dropped if no search awaits it.
  claim if result is some(reply) and reply is not :map(_) {
    last Bench.next_report returned some(report)
      and passes_on(reply, report, old @wafer, old @phase)
  }

  claim every Bench.next_report() returned taken {
    if taken is some(report) and is_awaited(report.spot, old @wafer) {
      result is some(reply) and passes_on(reply, report, old @wafer, old @phase)
    }
  }

  // A recheck has the spot's own readings, and all of the wafer's clear spots. It only begins once
  // every first search has ended, and no doubtful spot is left out.
  claim every Bench.add_job(job) returned _ {
    is_on_record(job, @wafer)
      and are_clear_spots_of(job.clear.value, @wafer)
      and old @phase is :closing
      and not has_search(old @wafer)
  }

  claim every name, was in old @wafer.spots {
    if was.stage is :doubtful(_) and is_awaited(name, @wafer) {
      any Bench.add_job(job) returned _ { job.spot == name }
    }
  }

  while Bench.next_report() is some(report) {
    invariant identical(@wafer, old @wafer)
    invariant @phase == old @phase and @title == old @title

    if @receive(report) is some(reply) { return reply }
  }

  if @phase is :closing and not @is_searching() { @recheck_doubtful_spots() }
  if @phase is not :rechecking or @is_searching() { return none }
  map = try wafer_map.draw(@title, @wafer)
  @phase = :closed
  :map(map)
}

fn Session.recheck_doubtful_spots(edit self) {
  claim every Bench.add_job(job) returned _ {
    is_on_record(job, @wafer) and are_clear_spots_of(job.clear.value, @wafer)
  }

  clear = Frozen.of(@wafer.clear_spots())
  for spot in @wafer.spots.keys() {
    invariant are_clear_spots_of(clear.value, @wafer)
    invariant every Bench.add_job(job) returned _ {
      is_on_record(job, @wafer) and identical(job.clear.value, clear.value)
    }

    if @wafer.resume(spot) is some(request) { @start_search(spot, request, clear) }
  }

  @phase = :rechecking
}

// Returns none if the spot was canceled while its report was on the way.
fn Session.receive(edit self, report: Report) -> Reply? {
  :searching(request) = copy @wafer.spots[report.spot].stage else return none
  reply = match report.verdict {
    some(verdict) if verdict.is_doubtful() and @phase is not :rechecking => {
      @wafer.defer(report.spot)
      return protocol.doubt_for(report.spot, request.sample.value, verdict)
    }
    some(verdict) => protocol.answer_for(report.spot, request.sample.value, verdict)
    none => Reply.failed(Failed { spot: report.spot, reason: :server_error })
  }

  @wafer.answer(report.spot, outcome_of(reply) else panic("a report leads to an answer"))
  reply
}

// The record is made from the reply itself, so the map can't disagree with it.
fn outcome_of(reply: Reply) -> Outcome? {
  match reply {
    :measured(measured) if measured.guided_by.is_empty() => :clear(Frozen.of(measured.estimate()))
    :measured(measured) => :guided(Frozen.of(measured.estimate()))
    :ambiguous(_) => :ambiguous
    :failed(_) => :failed
    :canceled(_) => :canceled
    :opened(_) | :doubtful(_) | :map(_) | :refused(_) | :goodbye(_) => none
  }
}
