// Decides which of the fits that a search found are equally good, and distinct.
import ./model { Fit }
import ./rules { are_best_of, is_among, is_apart, is_as_good, lists_every_tie }

// The readings can't choose between fits whose chi-squares are this close. It's three standard
// deviations.
pub const tie_margin = 9.0

// Fits that agree this closely in every layer are one fit, found twice.
const resolution_nm = 0.1

pub fn is_tied(fit: Fit, best: Fit) -> Bool { fit.chi_square <= best.chi_square + tie_margin }

pub fn is_distinct(a: Fit, b: Fit) -> Bool {
  claim result == is_apart(a, b)

  any layer, nm in a.thickness {
    b.thickness.get(layer) is some(other) and (nm - other).abs() > resolution_nm
  }
}

// Returns the best fit, and then each distinct one that ties with it, from better to worse.
pub fn best_fits(found: [Fit]) -> List<Fit> {
  require found.size > 0
  claim are_best_of(result, found)

  ranked = found.sorted_by(fit => fit.chi_square)
  var listed: List<Fit> = [ranked[0]]
  for at, fit in ranked {
    invariant lists_every_tie(listed, ranked[..at])
    invariant every kept in listed { is_among(kept, ranked[..max(at, 1)]) }
    invariant every later in 1..listed.size {
      is_as_good(listed[later], listed[0]) and every earlier in 0..later {
        is_apart(listed[later], listed[earlier])
          and not (listed[later].chi_square < listed[earlier].chi_square)
      }
    }

    if is_tied(fit, listed[0]) and listed.all(other => is_distinct(fit, other)) { listed.push(fit) }
  }

  listed
}
