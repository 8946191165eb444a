import ./lab { laser, oxide, sample_of }
import ./units { Position }
import ./wafer { Request, Stage }

fn spot_in(stage: Stage) -> Spot { Spot { position: Position { x_mm: 1.0, y_mm: -2.0 }, stage } }

test "there's no map until every spot is answered, and a repeated name doesn't count" {
  request = Request { sample: Frozen.of(sample_of([oxide(100.0)], [50.0], laser)), bytes: 200 }
  var record = Wafer()
  expect record.submit("b", spot_in(:searching(request)))
  expect record.submit("a", spot_in(:answered(:failed)))
  expect not record.submit("a", spot_in(:searching(request)))
  expect draw("w", record) is none

  record.answer("b", :canceled)
  map = draw("w", record) else panic("no map")
  expect map.counts == Counts { submitted: 2, measured: 0, ambiguous: 0, failed: 1, canceled: 1 }
  expect map.spots.map(site => "{site.spot} {site.x_mm} {site.y_mm} {site.status.name}")
    == ["b 1 -2 canceled", "a 1 -2 failed"]
}
