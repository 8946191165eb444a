// Runs one wafer's searches on helper threads, so that its connection stays responsive.
must only panic explicitly

import cores
import tasks
import ./judge { Criteria, Verdict, is_sound, judge }
import ./neighbors { ClearSpot }
import ./rules { are_nearest, has_no_repeats }
import ./sample { Sample }
import ./units { Position }

// Searching pauses while an instrument is this far behind in reading its answers.
const max_unread_reports = 64

// A search keeps to a budget of its own, so only a bug should reach these.
const search_limits = tasks.Limits { cpu: :total(2m), memory: 256 << 20 }

const job_ready = tasks.Notify.new()
const job_canceled = tasks.Notify.new()
pub const report_ready: tasks.Notify = tasks.Notify.new()

// `clear` is empty for a spot's first search. For its second, it has all the wafer's clear spots.
pub type Job {
  pub readonly spot: Text,
  pub readonly position: Position,
  pub readonly sample: Frozen<Sample>,
  pub readonly clear: Frozen<List<ClearSpot>>,
}
  claim has_no_repeats(@clear.value)  // So no neighbor votes twice.

pub fn Job.new(
  spot: Str,
  position: Position,
  sample: Frozen<Sample>,
  clear: Frozen<List<ClearSpot>>,
) -> Job {
  proved require has_no_repeats(clear.value)

  Job { spot, position, sample, clear }
}

// There's no verdict if the search panicked or went over its limits.
pub data Report { spot: Text, verdict: Verdict? }

pub shared port Bench = Trays {
  add_job,
  next_job,
  cancel,
  is_canceled,
  add_report,
  has_report,
  next_report,
}

pub type Trays {
  jobs: Deque<Job> = Deque(),
  reports: Deque<Report> = Deque(),
  canceled: Set<Text> = Set(),
}

pub fn new() -> Trays { Trays {} }

fn Trays.add_job(edit self, take job: Job) {
  claim identical(@jobs.items(), (old @jobs).items() + [old job])

  @jobs.push_back(job)
  job_ready.wake_all()
}

fn Trays.next_job(edit self) -> Job? {
  if @reports.size < max_unread_reports { @jobs.pop_front() } else { none }
}

// Stops a spot's search. If that has just finished, its report still comes.
fn Trays.cancel(edit self, spot: Str) {
  // No other spot loses its search.
  claim identical(@jobs.items(), (old @jobs).items().filter(job => job.spot != spot))
  claim every name: Text {
    @canceled.has(name) == (name == spot or (old @canceled).has(name))
  }

  @jobs.retain(job => job.spot != spot)
  @canceled.add(spot)
  job_canceled.wake_all()
}

fn Trays.is_canceled(self, spot: Str) -> Bool { @canceled.has(spot) }

fn Trays.add_report(edit self, take report: Report) {
  @reports.push_back(report)
  report_ready.wake_all()
}

fn Trays.has_report(self) -> Bool { not @reports.is_empty() }

fn Trays.next_report(edit self) -> Report? {
  if @reports.size == max_unread_reports { job_ready.wake_all() }
  @reports.pop_front()
}

// Turns jobs into reports until it's canceled.
pub fn work(criteria: Criteria) {
  claim before run(_, used) { identical(used, criteria) }

  tasks.workers(
    max_tasks: 2 * cores.count(),
    () => job_ready.wait_for_item(() => Bench.next_job()),
    job => run(job, criteria),
  )
}

fn run(job: Job, criteria: Criteria) {
  claim before Bench.add_report(report) {
    report.spot == job.spot
      and if report.verdict is some(verdict) { is_verdict_for(verdict, job, criteria) }
  }

  claim Bench.add_report.calls.size <= 1

  verdict = tasks.isolated(
    limits: search_limits,
    () => tasks.cancel_when(
      () => cores.compute(() => job.verdict(criteria)),
      () => {
        _ = job_canceled.wait_until(forever, () => Bench.is_canceled(job.spot))
      },
    ),
  ) catch stop {
    Log.line("a search was stopped: {stop}")
    return Bench.add_report(Report { spot: job.spot, verdict: none })
  }

  // With no deadline, `compute` only gives up if it's canceled, and then nobody wants a report.
  if verdict is not none { Bench.add_report(Report { spot: job.spot, verdict }) }
}

pub fn Job.verdict(self, criteria: Criteria) -> Verdict {
  claim is_verdict_for(result, self, criteria)

  nearby = neighbors.nearest(@clear.value, @position, criteria.neighbor_radius_mm, @sample.value)
  judge(@sample.value, nearby, criteria)
}

// The verdict rests on the job's own readings, and on just the clear spots that are nearest to it.
spec fn is_verdict_for(verdict: Verdict, job: Job, criteria: Criteria) -> Bool {
  any nearby: List<ClearSpot> {
    are_nearest(
      nearby, job.clear.value, job.position, criteria.neighbor_radius_mm, job.sample.value,
    ) and is_sound(verdict, job.sample.value, nearby, criteria)
  }
}
