// These tests play the workers themselves, so they choose when each search starts and ends.
import /test/support/instrument { measure_verbatim }
import ./judge { Criteria }
import ./lab { Kind, sample_text }
import ./protocol { parse_call }
import ./wafer_map { Status }

type SpotName = a | b | c
type Step = measure(SpotName, Kind) | cancel(SpotName) | start | finish | crash | deliver | close

fn spot_of(name: Str, kind: Kind) -> Call { parse_call(measure_verbatim(name, sample_text(kind))) }

type Rig {
  session: Session = Session("w"),
  running: List<Job> = [],
  submitted: List<Text> = [],
  replies: List<Reply> = [],
}

fn Rig.call(edit self, call: Call) {
  reply = @session.handle(call) catch _ { none }
  if reply is some(ready) { @replies.push(ready) }
}

fn Rig.take_step(edit self, step: Step) {
  match step {
    :measure(spot, kind) => if @session.phase is :open {
      @submitted.push_unique(spot.name)
      @call(spot_of(spot.name, kind))
    }
    :cancel(spot) => @call(:cancel(Cancel { spot: spot.name }))
    :close => if @session.phase is :open { @call(:close) }
    :start => if Bench.next_job() is some(job) { @running.push(job) }
    :finish | :crash => if @running.pop() is some(job) {
      verdict = if step is :finish { some(job.verdict(Criteria {})) } else { none }

      Bench.add_report(Report { spot: job.spot, verdict })
    }
    :deliver => if @session.next_reply() is some(reply) { @replies.push(reply) }
  }
}

fn answer_in(reply: Reply) -> (Text, Status)? {
  match reply {
    :measured(answer) => (answer.spot, Status.measured)
    :ambiguous(answer) => (answer.spot, Status.ambiguous)
    :failed(answer) => (answer.spot, Status.failed)
    :canceled(answer) => ("{answer.spot}", Status.canceled)
    else => none
  }
}

test "whatever happens, each spot gets one answer and the map agrees" (steps: List<Step>)
    with Bench = bench.new() {
  var rig = Rig {}
  for step in steps { rig.take_step(step) }
  for _ in 0..12 {
    for step in [Step.close, :start, :finish, :deliver] { rig.take_step(step) }
  }

  some(:map(map)) = rig.replies.last() else panic("the last reply isn't the map")
  expect rig.replies.count(reply => reply is :map(_)) == 1
  expect map.spots.map(site => site.spot) == rig.submitted

  answers = rig.replies.filter_map(answer_in)
  expect answers.size == rig.submitted.size
  for site in map.spots { expect answers.has((site.spot, site.status)) }
}

test "a clear spot that's canceled as its search ends stays canceled, and guides nobody"
    with Bench = bench.new() {
  var rig = Rig {}
  for step in [Step.measure(:a, :clear), :measure(:b, :doubtful), :start, :finish, :cancel(:a)] {
    rig.take_step(step)
  }

  for _ in 0..4 {
    for step in [Step.close, :start, :finish, :deliver] { rig.take_step(step) }
  }

  expect rig.replies.filter_map(answer_in).map(answer => answer.1) == [Status.canceled, :ambiguous]
}

test "a spot over the quota is refused, and isn't counted" with Bench = bench.new() {
  var session = Session("w", Quota { max_spots: 1 })
  _ = session.handle(spot_of("a", :garbled))
  expect session.handle(spot_of("b", each(Kind.all))) fails Refused { reason: :too_many_spots, .. }

  expect session.handle(spot_of("a", :clear)) fails Refused { reason: :duplicate_spot, .. }
  expect session.wafer.spots.size == 1 and Bench.next_job() is none
}

test "an answer makes room in a full backlog" with Bench = bench.new() {
  var session = Session("w", Quota { max_backlog_bytes: 400 })
  _ = session.handle(spot_of("a", :clear))
  expect session.handle(spot_of("b", :clear)) fails NoRoomYet {}
  _ = session.handle(:cancel(Cancel { spot: "a" }))
  expect session.handle(spot_of("b", :clear)) is none
}

test "a call that needs no room doesn't wait for any" with Bench = bench.new() {
  var session = Session("w", Quota { max_spots: 2, max_backlog_bytes: 400 })
  _ = session.handle(spot_of("a", :clear))
  expect session.handle(spot_of("a", :clear)) fails Refused { reason: :duplicate_spot, .. }
  expect session.handle(spot_of("b", :garbled)) is some(:failed(_))
  expect session.handle(spot_of("c", :clear)) fails Refused { reason: :too_many_spots, .. }
}
