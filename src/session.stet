// One open wafer: what each call does to it, and which replies are due. Nothing here waits.
import ./bench { Bench, Job, Report }
import ./neighbors { ClearSpot }
import ./protocol { Call, Cancel, Failed, Measure, Refusal, Refused, Reply, tells }
import ./rules { has_no_repeats }
import ./units { Position }
import ./wafer { Outcome, Request, Spot, Stage, Wafer, keeps_spots }
import ./wafer_map { is_map_of }

pub data Quota { spots: Size = 10_000, backlog_bytes: Size = 64 << 20 }

pub type Session {
  title: Text,
  quota: Quota,
  wafer: Wafer = Wafer(),
  pub readonly phase: Phase = :open,
}
  claim every method { keeps_spots(old @wafer.spots, @wafer.spots) }
  // No spot is left waiting for a recheck that has already begun.
  claim @phase is :open | :closing
    or every _, spot in @wafer.spots { spot.stage is not :doubtful(_) }
  claim @phase is not :closed or every _, spot in @wafer.spots { spot.stage is :answered(_) }

// A close waits for every first search, and only then rechecks the doubtful spots. So they all see
// the same neighbors, however the calls were ordered or the searches were timed.
pub type Phase = open | closing | rechecking | closed

pub fn Session.new(title: Str, quota: Quota = Quota {}) -> Session { Session { title, quota } }

pub fn Session.is_searching(self) -> Bool { @wafer.is_searching() }

// Returns the reply if it's ready at once. Otherwise it comes from `next_reply`.
pub fn Session.handle(edit self, call: Call) -> Reply? {
  proved require @phase is :open or call is :cancel(_)
  claim if succeeds and call is :measure(measure) { @wafer.spots.has(measure.spot) }
  claim if succeeds and result is some(reply) { answers_once(reply, old @wafer, @wafer) }
  claim if fails { identical(@wafer, old @wafer) }

  match call {
    :open(_) => fail Refused { reason: :wafer_already_open }
    :measure(measure) => @measure(measure)
    :cancel(cancel) => @cancel(cancel)
    :close => {
      @phase = :closing
      none
    }
  }
}

fn Session.measure(edit self, call: Measure) -> Reply? {
  proved require @phase is :open

  sample = call.parse_sample() catch failed {
    @submit(call, :answered(:failed))
    return :failed(failed)
  }

  request = Request { sample: Frozen.of(sample), bytes: call.sample.text().size }
  @submit(call, :searching(request))
  @start_search(call.spot, request, Frozen.of([]))
  none
}

fn Session.start_search(self, spot: Str, request: Request, clear: Frozen<List<ClearSpot>>) {
  proved require has_no_repeats(clear.value)

  Bench.add_job(Job(spot, @wafer.spots[spot].position, request.sample, clear))
}

fn Session.submit(edit self, call: Measure, take stage: Stage) {
  proved require @phase is :open

  if @quota_refusal(stage) is some(reason) and not @wafer.spots.has(call.spot) {
    fail Refused { reason, spot: call.spot }
  }

  position = Position { x_mm: call.x_mm, y_mm: call.y_mm }
  if not @wafer.submit(call.spot, Spot { position, stage }) {
    fail Refused { reason: :duplicate_spot, spot: call.spot }
  }
}

fn Session.quota_refusal(self, added: Stage) -> Refusal? {
  if @wafer.spots.size >= @quota.spots { return :too_many_spots }
  if @wafer.backlog_bytes() + added.bytes() > @quota.backlog_bytes { return :backlog_full }
  none
}

fn Session.cancel(edit self, call: Cancel) -> Reply {
  spot = call.spot
  if not @wafer.spots.has(spot) { fail Refused { reason: :no_such_spot, spot } }
  if not @wafer.is_unanswered(spot) { fail Refused { reason: :already_answered, spot } }

  @wafer.answer(spot, :canceled)
  Bench.cancel(spot)
  :canceled(call)
}

// Returns the next reply that has become due. The map is the last.
pub fn Session.next_reply(edit self) -> Reply? {
  claim if result is some(reply) { answers_once(reply, old @wafer, @wafer) }
  claim @title == old @title and @wafer.spots.size == old @wafer.spots.size

  // There's one map, which is this wafer's, and it's due as soon as the last search has ended.
  claim if result is some(:map(map)) { is_map_of(map, @title, @wafer) }
  claim (result is some(:map(_))) == (@phase is :closed and old @phase is not :closed)
  claim (@phase is :open) == (old @phase is :open)
    and if old @phase is :closed { @phase is :closed }
  claim if result is none and @phase is :closing | :rechecking { @is_searching() }

  // No answer goes on record without its reply.
  claim every name, was in old @wafer.spots {
    if was.stage is not :answered(_) and not @wafer.is_unanswered(name) {
      result is some(reply) and spot_answered(reply) == name
    }
  }

  // Any other reply passes on the latest report.
  claim if result is some(reply) and reply is not :map(_) {
    last Bench.next_report returned some(report) and passes_on(reply, report, old @wafer)
  }

  while Bench.next_report() is some(report) {
    invariant identical(@wafer, old @wafer)
    invariant @phase == old @phase and @title == old @title

    if @receive(report) is some(reply) { return reply }
  }

  if @phase is :closing and not @is_searching() { @recheck_doubtful_spots() }
  if @phase is not :rechecking or @is_searching() { return none }
  map = try wafer_map.draw(@title, @wafer)
  @phase = :closed
  :map(map)
}

fn Session.recheck_doubtful_spots(edit self) {
  clear = Frozen.of(@wafer.clear_spots())
  for spot in @wafer.spots.keys() {
    if @wafer.resume(spot) is some(request) { @start_search(spot, request, clear) }
  }

  @phase = :rechecking
}

// Returns none if the spot was canceled while its report was on the way.
fn Session.receive(edit self, report: Report) -> Reply? {
  :searching(request) = copy @wafer.spots[report.spot].stage else return none
  reply = match report.verdict {
    some(verdict) if verdict.is_doubtful() and @phase is not :rechecking => {
      @wafer.defer(report.spot)
      return protocol.doubt_for(report.spot, request.sample.value, verdict)
    }
    some(verdict) => protocol.answer_for(report.spot, request.sample.value, verdict)
    none => Reply.failed(Failed { spot: report.spot, reason: :server_error })
  }

  @wafer.answer(report.spot, outcome_of(reply) else panic("a report leads to an answer"))
  reply
}

// The record is made from the reply itself, so the map can't disagree with it.
fn outcome_of(reply: Reply) -> Outcome? {
  match reply {
    :measured(measured) if measured.guided_by.is_empty() => :clear(measured.thickness_nm)
    :measured(measured) => :guided(measured.thickness_nm)
    :ambiguous(_) => :ambiguous
    :failed(_) => :failed
    :canceled(_) => :canceled
    :opened(_) | :doubtful(_) | :map(_) | :refused(_) | :goodbye(_) => none
  }
}

// If the reply answers a spot, that spot had no answer before, and now has this one on record.
spec fn answers_once(reply: Reply, before: Wafer, after: Wafer) -> Bool {
  match reply {
    :measured(answer) => match new_outcome(answer.spot, before, after) {
      some(:clear(thickness)) =>
        identical(thickness, answer.thickness_nm) and answer.guided_by.size == 0
      some(:guided(thickness)) =>
        identical(thickness, answer.thickness_nm) and answer.guided_by.size > 0
      else => false
    }
    :ambiguous(answer) => new_outcome(answer.spot, before, after) is some(:ambiguous)
    :failed(answer) => new_outcome(answer.spot, before, after) is some(:failed)
    :canceled(answer) => new_outcome(answer.spot, before, after) is some(:canceled)
    :opened(_) | :doubtful(_) | :map(_) | :refused(_) | :goodbye(_) => true
  }
}

spec fn new_outcome(name: Str, before: Wafer, after: Wafer) -> Outcome? {
  if before.spots.get(name) is some(was) and was.stage is :answered(_) { return none }
  if after.spots.get(name) is some(now) and now.stage is :answered(outcome) {
    outcome
  } else {
    none
  }
}

spec fn spot_answered(reply: Reply) -> Text? {
  match reply {
    :measured(answer) => answer.spot
    :ambiguous(answer) => answer.spot
    :failed(answer) => answer.spot
    :canceled(answer) => answer.spot
    :opened(_) | :doubtful(_) | :map(_) | :refused(_) | :goodbye(_) => none
  }
}

// A spot is only kept waiting if it has several fits, or its search was partial.
spec fn passes_on(reply: Reply, report: Report, wafer: Wafer) -> Bool {
  wafer.spots.get(report.spot) is some(spot)
    and spot.stage is :searching(request)
    and match report.verdict {
      some(verdict) => tells(reply, report.spot, request.sample.value, verdict)
        and if reply is :doubtful(_) {
          verdict.conclusion is :ambiguous(:several_fits) | :ambiguous(:partial_search)
            or (verdict.conclusion is :no_fit and verdict.is_partial)
        }
      none =>
        reply is :failed(failed) and failed.spot == report.spot and failed.reason is :server_error
    }
}
