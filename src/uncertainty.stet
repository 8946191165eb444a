// Finds how tightly the readings pin a fit down. That takes two steps: the fit's own margins, and
// then widening those. Each returns none just if some layer can move by `limit_nm`.
import ./model { Fit, Model }
import ./walk { Edge, Walk, walks_from }

// One valley can hold hundreds of fits, and a walk from each would go the whole length of it.
const max_walked_rivals = 8

// How far each layer can move from the chosen fit, while the others, the gain and the shifts make
// up for it, before it's measurably worse.
pub type OwnMargins {
  pub readonly nm: List<F64>,
  model: read Model,
  chosen: read Fit,
  limit_nm: F64,
  walks: List<Walk>,  // from the chosen fit
  edges: List<Edge>,  // where each of those stopped
}

pub fn own_margins(model: Model, chosen: Fit, limit_nm: F64) -> OwnMargins? {
  walks = walks_from(model, chosen, chosen, limit_nm)
  var first_edges = List<Edge>()
  for walk in walks { first_edges.push(try walk.first_edge()) }

  // The ties can fork, like the horns of a crescent, and a walk follows only one branch. So each is
  // resumed from where the other layers' walks stopped.
  var edges = copy first_edges, nm = List.filled(chosen.thickness.size, 0.0)
  for at, walk in walks {
    for other, stop in first_edges {
      if walks[other].layer() == walk.layer() { continue }
      edges[at] = try walk.resume_if_tied(edges[at], stop.last_tie)
    }

    nm[walk.layer()] = max(nm[walk.layer()], edges[at].offset)
  }

  OwnMargins { nm, model, chosen, limit_nm, walks, edges }
}

// Returns the uncertainty, which also covers the ties around each rival, and any past a false edge.
pub fn OwnMargins.widened(self, rivals: [Fit]) -> List<F64>? {
  // So what the fit's own margins cover, the uncertainty does too.
  claim if result is some(margins) { is_as_wide(margins, @nm) }

  ties = try @ties_around(rivals)
  var margins = copy @nm
  for at, walk in @walks {
    var reach = max(margins[walk.layer()], (try walk.pass_false_edges(@edges[at])).offset)
    for tie in ties {
      lead = Edge { offset: max(reach, walk.offset_of(tie)), last_tie: tie }
      reach = (try walk.pass_false_edges(lead)).offset
    }

    if reach > margins[walk.layer()] { margins[walk.layer()] = reach }
  }

  margins
}

spec fn is_as_wide(margins: [F64], before: [F64]) -> Bool {
  margins.size == before.size
    and every layer, nm in before { identical(margins[layer], nm) or margins[layer] > nm }
}

// Returns points that tie with the chosen fit: each rival, and where the walks from some of them
// stopped.
fn OwnMargins.ties_around(self, rivals: [Fit]) -> List<List<F64>>? {
  var ties = rivals.map(rival => rival.point())
  for rival in spread_out(rivals, @chosen) {
    for walk in walks_from(@model, rival, @chosen, @limit_nm) {
      ties.push((try walk.first_edge()).last_tie)
    }
  }

  ties
}

// Picks the rivals to walk from. Each is the farthest from the chosen fit and those before it.
fn spread_out(rivals: [Fit], chosen: Fit) -> List<Fit> {
  var gaps = rivals.map(rival => gap_nm(rival, chosen)), picked = List<Fit>()
  while picked.size < min(rivals.size, max_walked_rivals) {
    next = rivals[gaps.find_max_by(gap => gap) else panic("there's a rival")]
    for at, edit gap in gaps { gap = min(gap, gap_nm(rivals[at], next)) }
    picked.push(next)
  }

  picked
}

fn gap_nm(a: Fit, b: Fit) -> F64 {
  var total = 0.0
  for layer, nm in a.thickness { total += (nm - b.thickness[layer]).abs() }
  total
}
