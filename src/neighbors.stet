// How clear spots guide a doubtful one.
import ./model { Fit }
import ./rules {
  agrees, are_nearest, backers, digits_of, has_no_repeats, is_nearer, may_guide, square_between,
  wins,
}
import ./sample { Sample }
import ./units { ByLayer, Position, Radius }

const max_neighbors = 8
const steps_per_mm = 10_000.0

pub data ClearSpot { name: Text, position: Position, thickness: ByLayer }

// Returns the nearest clear spots inside the radius that measured all of the sample's unknown
// layers. Names break ties, so that the order in which the spots came doesn't matter.
pub fn nearest(
  clear: [ClearSpot],
  center: Position,
  radius_mm: Radius,
  sample: Sample,
) -> List<ClearSpot> {
  proved require has_no_repeats(clear)
  claim are_nearest(result, clear, center, radius_mm, sample)

  radius = in_steps(radius_mm)
  var chosen = List<ClearSpot>()
  for at, spot in clear {
    invariant are_nearest(chosen, clear[..at], center, radius_mm, sample)

    square = squared_distance(spot.position, center)
    if square < radius * radius and spot.has_layers_of(sample) {
      rank = chosen.count(
        kept => (squared_distance(kept.position, center), kept.name[..]) < (square, spot.name[..])
      )

      // The chosen spots are in order, so counting the nearer ones finds this one's place.
      prove may_guide(spot, center, radius_mm, sample)
      prove every kept in chosen { kept.name != spot.name }
      prove every kept in chosen {
        is_nearer(kept, spot, center) != is_nearer(spot, kept, center)
      }

      prove rank == chosen.count(kept => is_nearer(kept, spot, center))
      proof nearer_ones_come_first(chosen, spot, center)
      prove every place in 0..chosen.size {
        is_nearer(chosen[place], spot, center) == (place < rank)
      }

      if rank < max_neighbors { chosen.insert(rank, spot) }
      chosen.truncate(max_neighbors)
    }
  }

  chosen
}

// Distances are worked out in whole steps, so that those which are equal on paper are equal here.
fn squared_distance(a: Position, b: Position) -> Int {
  claim result == square_between(a, b)

  (in_steps(a.x_mm) - in_steps(b.x_mm)).pow(2) + (in_steps(a.y_mm) - in_steps(b.y_mm)).pow(2)
}

fn in_steps(mm: F64) -> Int {
  claim result == digits_of(mm)

  (mm * steps_per_mm).round().to_int() else panic("positions and radii have limits")
}

fn ClearSpot.has_layers_of(self, sample: Sample) -> Bool {
  sample.layers.all(layer => not layer.is_unknown() or @thickness.has(layer.name))
}

// Returns the nearest thicknesses to this neighbor's that the sample's limits allow.
pub fn ClearSpot.suggestion(self, sample: Sample) -> List<F64> {
  sample.layers.map(layer => {
    if layer.is_unknown() {
      @thickness[layer.name].clamp(layer.min_nm, layer.max_nm)
    } else {
      F64(layer.min_nm)
    }
  })
}

fn ClearSpot.backs(self, fit: Fit, sample: Sample, tolerance_nm: F64) -> Bool {
  claim result == agrees(self, fit, sample, tolerance_nm)

  every at, layer in sample.layers {
    not layer.is_unknown() or (fit.thickness[at] - @thickness[layer.name]).abs() <= tolerance_nm
  }
}

// One of a spot's fits, and the neighbors that back it.
pub data Choice { fit: Fit, guides: List<Text> = [] }

// Chooses the fit that more than half of the neighbors back, provided that none backs another.
pub fn vote(voters: [ClearSpot], fits: [Fit], sample: Sample, tolerance_nm: F64) -> Choice? {
  claim if result is some(choice) {
    wins(choice.fit, fits, voters, sample, tolerance_nm)
      and choice.guides == backers(voters, choice.fit, sample, tolerance_nm)
  }

  claim if result is none {
    every fit in fits { not wins(fit, fits, voters, sample, tolerance_nm) }
  }

  backed = fits.filter(fit => voters.any(voter => voter.backs(fit, sample, tolerance_nm)))
  [winner] = backed else return none
  guides =
    voters.filter(voter => voter.backs(winner, sample, tolerance_nm)).map(voter => voter.name)
  if 2 * guides.size > voters.size { Choice { fit: winner, guides } } else { none }
}

proof fn nearer_ones_come_first(ranked: [ClearSpot], spot: ClearSpot, center: Position) {
  require every later in 0..ranked.size {
    every earlier in 0..later { is_nearer(ranked[earlier], ranked[later], center) }
  }

  spec rank = ranked.count(kept => is_nearer(kept, spot, center))
  claim every at in 0..ranked.size { is_nearer(ranked[at], spot, center) == (at < rank) }

  if ranked.size > 0 {
    nearer_ones_come_first(ranked[..ranked.size - 1], spot, center)
  }
}
