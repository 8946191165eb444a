// The map that closing a wafer produces.
import ./uniformity { Uniformity }
import ./units { ByLayer }
import ./wafer { Outcome, Spot, Wafer }

pub data WaferMap { wafer: Text, counts: Counts, layers: List<Uniformity>, spots: List<Site> }
pub data Counts { submitted: Int, measured: Int, ambiguous: Int, failed: Int, canceled: Int }

pub data Site {
  spot: Text,
  x_mm: F64,
  y_mm: F64,
  status: Status,
  thickness_nm: ByLayer?,
  guided: Bool,
}

pub type Status = measured | ambiguous | failed | canceled

// Returns none until every spot has its answer.
pub fn draw(title: Str, wafer: Wafer) -> WaferMap? {
  claim (result is none) == any _, spot in wafer.spots { spot.stage is not :answered(_) }
  claim if result is some(map) { is_map_of(map, title, wafer) }

  var spots = List<Site>()
  entries = wafer.spots.entry_list()
  for at, entry in entries {
    invariant spots.size == at
    invariant every done in 0..at {
      spots[done].spot == entries[done].key and shows(spots[done], entries[done].value)
    }

    spots.push(try site_of(entry.key, entry.value))
  }

  layers = uniformity.of_layers(spots.filter_map(site => site.thickness_nm))
  WaferMap { wafer: title, counts: count(spots), layers, spots }
}

// The map lists each spot once, in the order of submission, with the answer that it was given.
pub spec fn is_map_of(map: WaferMap, title: Str, wafer: Wafer) -> Bool {
  map.wafer == title
    and map.spots.size == wafer.spots.size
    and counts_each_once(map.counts, map.spots)
    and every at, entry in wafer.spots.entry_list() {
      map.spots[at].spot == entry.key and shows(map.spots[at], entry.value)
    }
}

spec fn shows(site: Site, spot: Spot) -> Bool {
  identical(site.x_mm, F64(spot.position.x_mm))
    and identical(site.y_mm, F64(spot.position.y_mm))
    and spot.stage is :answered(outcome)
    and site.guided == (outcome is :guided(_))
    and match outcome {
      :clear(thickness) | :guided(thickness) =>
        site.status is :measured and identical(site.thickness_nm, some(thickness))
      :ambiguous => site.status is :ambiguous and site.thickness_nm is none
      :failed => site.status is :failed and site.thickness_nm is none
      :canceled => site.status is :canceled and site.thickness_nm is none
    }
}

spec fn counts_each_once(counts: Counts, sites: [Site]) -> Bool {
  counts.submitted == sites.size
    and counts.submitted == counts.measured + counts.ambiguous + counts.failed + counts.canceled
    and counts.measured == sites.count(site => site.status is :measured)
    and counts.ambiguous == sites.count(site => site.status is :ambiguous)
    and counts.failed == sites.count(site => site.status is :failed)
    and counts.canceled == sites.count(site => site.status is :canceled)
}

fn site_of(name: Str, spot: Spot) -> Site? {
  :answered(outcome) = spot.stage else return none
  Site {
    spot: name,
    x_mm: spot.position.x_mm,
    y_mm: spot.position.y_mm,
    status: status_of(outcome),
    thickness_nm: if outcome is :clear(thickness) | :guided(thickness) { thickness } else { none },
    guided: outcome is :guided(_),
  }
}

fn status_of(outcome: Outcome) -> Status {
  match outcome {
    :clear(_) | :guided(_) => :measured
    :ambiguous => :ambiguous
    :failed => :failed
    :canceled => :canceled
  }
}

fn count(sites: [Site]) -> Counts {
  claim counts_each_once(result, sites)

  Counts {
    submitted: sites.size,
    measured: sites.count(site => site.status is :measured),
    ambiguous: sites.count(site => site.status is :ambiguous),
    failed: sites.count(site => site.status is :failed),
    canceled: sites.count(site => site.status is :canceled),
  }
}
