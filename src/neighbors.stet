// How clear spots guide a doubtful one.
import ./model { Fit }
import ./sample { Sample }
import ./units { ByLayer, Position }

const max_neighbors = 8

pub data ClearSpot { name: Text, position: Position, thickness: ByLayer }

// Returns the nearest clear spots inside the radius that measured all of the sample's unknown
// layers. Names break ties, so that the order in which the spots came doesn't matter.
pub fn nearest(
  clear: [ClearSpot],
  center: Position,
  radius_mm: F64,
  sample: Sample,
) -> List<ClearSpot> {
  claim every spot in result {
    distance_mm(spot.position, center) < radius_mm and any other in clear { identical(other, spot) }
  }

  var chosen = List<ClearSpot>()
  for spot in clear {
    distance = distance_mm(spot.position, center)
    if distance < radius_mm and spot.has_layers_of(sample) {
      rank = chosen.count(
        kept => (distance_mm(kept.position, center), kept.name[..]) < (distance, spot.name[..])
      )
      if rank < max_neighbors { chosen.insert(rank, spot) }
      chosen.truncate(max_neighbors)
    }
  }

  chosen
}

fn distance_mm(a: Position, b: Position) -> F64 {
  ((a.x_mm - b.x_mm).powi(2) + (a.y_mm - b.y_mm).powi(2)).sqrt()
}

fn ClearSpot.has_layers_of(self, sample: Sample) -> Bool {
  sample.layers.all(layer => not layer.is_unknown() or @thickness.has(layer.name))
}

// Returns the nearest thicknesses to this neighbor's that the sample's limits allow.
pub fn ClearSpot.suggestion(self, sample: Sample) -> List<F64> {
  sample.layers.map(layer => {
    if layer.is_unknown() {
      @thickness[layer.name].clamp(layer.min_nm, layer.max_nm)
    } else {
      F64(layer.min_nm)
    }
  })
}

fn ClearSpot.backs(self, fit: Fit, sample: Sample, tolerance_nm: F64) -> Bool {
  every at, layer in sample.layers {
    not layer.is_unknown() or (fit.thickness[at] - @thickness[layer.name]).abs() <= tolerance_nm
  }
}

// One of a spot's fits, and the neighbors that back it.
pub data Choice { fit: Fit, guides: List<Text> = [] }

// Chooses the fit that more than half of the neighbors back, provided that none backs another.
pub fn vote(voters: [ClearSpot], fits: [Fit], sample: Sample, tolerance_nm: F64) -> Choice? {
  claim if result is some(choice) {
    any fit in fits { identical(fit, choice.fit) }
  }

  backed = fits.filter(fit => voters.any(voter => voter.backs(fit, sample, tolerance_nm)))
  [winner] = backed else return none
  guides =
    voters.filter(voter => voter.backs(winner, sample, tolerance_nm)).map(voter => voter.name)
  if 2 * guides.size > voters.size { Choice { fit: winner, guides } } else { none }
}
