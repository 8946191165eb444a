import sim
import ./lab { oxide, sample_of, visible }

fn job_for(spot: Str) -> Job {
  Job {
    spot,
    position: Position { x_mm: 0.0, y_mm: 0.0 },
    sample: Frozen.of(sample_of([oxide(300.0)], [120.0], visible(5))),
    clear: Frozen.of([]),
  }
}

test "searching pauses while reports go unread, and then every job gets one" with Bench = new() {
  for number in 0..300 { Bench.add_job(job_for("{number}")) }

  var spots = List<Text>()
  tasks.cancel_when(
    () => for round in 0..5 {
      _ = tasks.sleep(10s)
      while Bench.next_report() is some(report) {
        expect report.verdict is some(verdict) and verdict.conclusion is :measured(_)
        spots.push(report.spot)
      }

      if round == 0 { expect max_unread_reports <= spots.size < 300 }
    },
    () => work(Criteria {}),
  )

  expect spots.size == 300 and Set.of(spots).size == 300
}

// No sample is known to make a search panic, so this puts a panic inside the same isolated task.
type FaultyBench { spot: Text }

FaultyBench is Bench {
  forward add_job, next_job, cancel, add_report, has_report, next_report

  fn is_canceled(self, spot: Str) -> Bool {
    if spot == @spot { panic("a bug") }
    false
  }
}

test "a search that panics is reported with no verdict, and the others go on" with Bench = new() {
  sim.allow_panics(1)
  for spot in ["a", "b", "c"] { Bench.add_job(job_for(spot)) }
  with Bench = FaultyBench { spot: "b" } {
    tasks.cancel_when(() => { _ = tasks.sleep(10s) }, () => work(Criteria {}))
  }

  var reports = List<Text>()
  while Bench.next_report() is some(report) {
    reports.push("{report.spot} {report.verdict is not none}")
  }

  expect reports.sorted() == ["a true", "b false", "c true"]
}
