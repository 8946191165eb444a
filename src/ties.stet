// Decides which of the fits that a search found are equally good, and distinct.
import ./model { Fit }

// The readings can't choose between fits whose chi-squares are this close. It's three standard
// deviations.
pub const tie_margin = 9.0

// Fits that agree this closely in every layer are one fit, found twice.
const resolution_nm = 0.1

pub fn is_tied(fit: Fit, best: Fit) -> Bool { fit.chi_square <= best.chi_square + tie_margin }

pub fn is_distinct(a: Fit, b: Fit) -> Bool {
  any layer, nm in a.thickness {
    b.thickness.get(layer) is some(other) and (nm - other).abs() > resolution_nm
  }
}

// Every fit that ties with the first one listed is listed too, or is the same as one that is.
pub spec fn lists_every_tie(listed: [Fit], found: [Fit]) -> Bool {
  listed.size > 0 and every fit in found {
    if is_tied(fit, listed[0]) { is_listed(fit, listed) }
  }
}

spec fn is_listed(fit: Fit, listed: [Fit]) -> Bool {
  any other in listed { identical(fit, other) or not is_distinct(fit, other) }
}

// Returns the best fit, and then each distinct one that ties with it, from better to worse.
pub fn best_fits(found: [Fit]) -> List<Fit> {
  require found.size > 0
  claim lists_every_tie(result, found)
  claim every fit in found { not (fit.chi_square < result[0].chi_square) }
  claim every at in 1..result.size {
    is_tied(result[at], result[0])
      and every earlier in 0..at { is_distinct(result[at], result[earlier]) }
  }

  ranked = found.sorted_by(fit => fit.chi_square)
  var listed: List<Fit> = [ranked[0]]
  for at, fit in ranked {
    invariant lists_every_tie(listed, ranked[..at])

    if is_tied(fit, listed[0]) and listed.all(other => is_distinct(fit, other)) { listed.push(fit) }
  }

  listed
}
