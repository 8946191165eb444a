// The map that closing a wafer produces.
import ./uniformity { Drift, Uniformity }
import ./units { ByLayer, Estimate }
import ./wafer { Outcome, Spot, Wafer }

pub data WaferMap {
  wafer: Text,
  counts: Counts,
  layers: List<Uniformity>,
  gain: Drift?,
  n_shift: Map<Text, Drift>?,
  spots: List<Site>,
}

pub data Counts { submitted: Int, measured: Int, ambiguous: Int, failed: Int, canceled: Int }

pub data Site {
  spot: Text,
  x_mm: F64,
  y_mm: F64,
  status: Status,
  thickness_nm: ByLayer?,
  gain: F64?,
  n_shift: ByLayer?,
  guided: Bool,
}

pub type Status = measured | ambiguous | failed | canceled

// Returns none until every spot has its answer.
pub fn draw(title: Str, wafer: Wafer) -> WaferMap? {
  claim (result is none) == any _, spot in wafer.spots { spot.stage is not :answered(_) }
  claim if result is some(map) { is_map_of(map, title, wafer) }

  var spots = List<Site>()
  entries = wafer.spots.entry_list()
  for at, entry in entries {
    invariant spots.size == at
    invariant every done in 0..at {
      spots[done].spot == entries[done].key and shows(spots[done], entries[done].value)
    }

    spots.push(try site_of(entry.key, entry.value))
  }

  layers = uniformity.of_layers(spots.filter_map(site => site.thickness_nm))
  gain = uniformity.of_gains(spots.filter_map(site => site.gain))
  n_shift = uniformity.of_shifts(spots.filter_map(site => site.n_shift))
  WaferMap { wafer: title, counts: count(spots), layers, gain, n_shift, spots }
}

// The map lists each spot once, in the order of submission, with the answer that it was given.
pub spec fn is_map_of(map: WaferMap, title: Str, wafer: Wafer) -> Bool {
  map.wafer == title
    and map.spots.size == wafer.spots.size
    and counts_each_once(map.counts, map.spots)
    and every at, entry in wafer.spots.entry_list() {
      map.spots[at].spot == entry.key and shows(map.spots[at], entry.value)
    }
}

spec fn shows(site: Site, spot: Spot) -> Bool {
  identical(site.x_mm, F64(spot.position.x_mm))
    and identical(site.y_mm, F64(spot.position.y_mm))
    and spot.stage is :answered(outcome)
    and site.guided == (outcome is :guided(_))
    and match outcome {
      :clear(told) | :guided(told) => site.status is :measured
        and identical(site.thickness_nm, some(told.thickness_nm))
        and identical(site.gain, told.gain)
        and identical(site.n_shift, told.n_shift)
      :ambiguous => site.status is :ambiguous and is_blank(site)
      :failed => site.status is :failed and is_blank(site)
      :canceled => site.status is :canceled and is_blank(site)
    }
}

spec fn is_blank(site: Site) -> Bool {
  site.thickness_nm is none and site.gain is none and site.n_shift is none
}

spec fn counts_each_once(counts: Counts, sites: [Site]) -> Bool {
  counts.submitted == sites.size
    and counts.submitted == counts.measured + counts.ambiguous + counts.failed + counts.canceled
    and counts.measured == sites.count(site => site.status is :measured)
    and counts.ambiguous == sites.count(site => site.status is :ambiguous)
    and counts.failed == sites.count(site => site.status is :failed)
    and counts.canceled == sites.count(site => site.status is :canceled)
}

fn site_of(name: Str, spot: Spot) -> Site? {
  :answered(outcome) = spot.stage else return none
  estimate: Estimate? = if outcome is :clear(told) | :guided(told) { told.value } else { none }
  Site {
    spot: name,
    x_mm: spot.position.x_mm,
    y_mm: spot.position.y_mm,
    status: status_of(outcome),
    thickness_nm: estimate?.thickness_nm,
    gain: estimate?.gain,
    n_shift: estimate?.n_shift,
    guided: outcome is :guided(_),
  }
}

fn status_of(outcome: Outcome) -> Status {
  match outcome {
    :clear(_) | :guided(_) => :measured
    :ambiguous => :ambiguous
    :failed => :failed
    :canceled => :canceled
  }
}

fn count(sites: [Site]) -> Counts {
  claim counts_each_once(result, sites)

  Counts {
    submitted: sites.size,
    measured: sites.count(site => site.status is :measured),
    ambiguous: sites.count(site => site.status is :ambiguous),
    failed: sites.count(site => site.status is :failed),
    canceled: sites.count(site => site.status is :canceled),
  }
}
