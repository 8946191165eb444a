// Covers the whole of the layers' ranges and tolerances, by descending in every cell that may hold
// a tie.
import ./cells { Cell }
import ./descent { Descent, descend_while }
import ./model { Axis, Fit, Model }
import ./rules { is_scored }
import ./ties { is_distinct, tie_margin }

pub const max_fits = 4096

// Splitting a cell takes about as long as this many spectra.
const spectra_per_split = 4

// A simple cell is tried at a quarter of its width before any descent is spent on it.
const trial_splits_per_axis = 2

// Descents to one dip can differ by this much in chi-square.
const negligible_chi_square = 0.001

// A simple cell is at most a stride across, so any fit in it is within a stride of each corner. The
// extra half leaves a descent room to overshoot or to bend on its way there.
const near_strides = 1.5

pub data Combed { fits: List<Fit> = [], is_whole: Bool = false }

pub fn comb(model: Model, max_spectra: Int) -> Combed {
  claim every fit in result.fits { is_scored(fit, model.sample) }

  // Each round has a budget of its own, so that the second can't starve the first.
  var finds = Finds { to_beat: model.max_chi_square() }
  is_whole = finds.comb_cells(model, max_spectra)
    and (not model.has_faint_layer() or finds.comb_valleys(model, max_spectra))
  Combed { fits: take finds.fits, is_whole }
}

type Finds {
  fits: List<Fit> = [],
  to_beat: F64,                  // the least chi-square so far, or the most that's supported
  faint_cells: List<Cell> = [],  // those that the first round tried, if a layer is faint
}

// Halves the ranges into ever smaller cells, drops each one that can't hold a tie, and tries the
// simple ones that are left. Returns false if it runs out.
fn Finds.comb_cells(edit self, model: Model, max_spectra: Int) -> Bool {
  proved require every fit in @fits { is_scored(fit, model.sample) }
  claim every fit in @fits { is_scored(fit, model.sample) }

  var round = Round { approach: :direct, spectra_left: max_spectra }
  var waiting: List<Cell> = [Cell(model)]
  is_faint = model.has_faint_layer()
  while waiting.pop() is some(cell) {
    if cell.floor > @to_beat + tie_margin { continue }
    if round.spectra_left < 0 { return false }
    if not cell.is_simple(model) {
      round.spectra_left -= spectra_per_split
      waiting.append(cell.halves(model).reversed())
      continue
    }

    splits = trial_splits_per_axis * model.axes.size
    if may_reach(model, cell, @to_beat + tie_margin, splits, edit round.spectra_left) {
      if not @try_corners(model, cell, edit round) { return false }
      if is_faint { @faint_cells.push(cell) }
    }
  }

  true
}

// A faint layer's thickness and shift multiply, so its valley bends sharply inside one cell, and a
// descent from high on the side can cross it and miss a dip. So each cell that may still hold a tie
// is tried again, with the shifts settling first. Returns false if it runs out.
fn Finds.comb_valleys(edit self, model: Model, max_spectra: Int) -> Bool {
  proved require every fit in @fits { is_scored(fit, model.sample) }
  claim every fit in @fits { is_scored(fit, model.sample) }

  var round = Round { approach: :shifts_first, spectra_left: max_spectra }
  for cell in @faint_cells.filter(faint => faint.floor <= @to_beat + tie_margin) {
    if not @try_corners(model, cell, edit round) { return false }
  }

  true
}

// Cells share their corners, and a round tries each just once at each zoom.
type Round { approach: Approach, spectra_left: Int, tried: Set<(Int, List<u64>)> = Set() }

// Descends from each of the cell's corners. Returns false if the round's budget or the room for
// fits runs out first.
fn Finds.try_corners(edit self, model: Model, cell: Cell, edit round: Round) -> Bool {
  proved require every fit in @fits { is_scored(fit, model.sample) }
  claim every fit in @fits { is_scored(fit, model.sample) }

  axes = cell.axes(model)
  for start in round.approach.corners(cell, axes) {
    if not round.tried.add((cell.zoom, start.map(value => value.bits()))) { continue }
    if @fits.size >= max_fits or round.spectra_left < 0 { return false }

    Descent { fit, spectra } = round.approach.descend(model, axes, start)
    round.spectra_left -= spectra
    if is_near(axes, fit, start) and round.approach.keeps(fit, @fits) {
      @to_beat = min(@to_beat, fit.chi_square)
      @fits.push(fit)
    }
  }

  true
}

// How a round goes from a cell to its fits.
type Approach = direct | shifts_first

fn Approach.corners(self, cell: Cell, axes: [Axis]) -> List<List<F64>> {
  match self {
    :direct => cell.corners(axes)
    :shifts_first => cell.corners(axes.filter(axis => not axis.is_shift()))
  }
}

fn Approach.descend(self, model: Model, axes: [Axis], start: [F64]) -> Descent {
  claim is_scored(result.fit, model.sample)

  match self {
    :direct => descend_while(model, axes, start, fit => is_near(axes, fit, start))
    :shifts_first => {
      shifts = axes.filter(axis => axis.is_shift())
      settled = descend_while(model, shifts, start, fit => is_near(axes, fit, start))
      onward = descend_while(model, axes, settled.fit.point(), fit => is_near(axes, fit, start))
      Descent { fit: onward.fit, spectra: settled.spectra + onward.spectra }
    }
  }
}

// The second round mostly finds the first one's fits again, and those would use up the room.
fn Approach.keeps(self, fit: Fit, known: [Fit]) -> Bool { self is :direct or is_new(fit, known) }

fn is_new(fit: Fit, known: [Fit]) -> Bool {
  known.all(other => {
    is_distinct(fit, other) or fit.chi_square < other.chi_square - negligible_chi_square
  })
}

// A descent that wanders off is heading for a fit that has a nearer corner.
fn is_near(axes: [Axis], fit: Fit, start: [F64]) -> Bool {
  axes.all(
    axis => (fit.along(axis) - start[axis.slot]).abs() <= near_strides * axis.stride_at(start)
  )
}

// Returns false if that many more splits show that nothing in the cell is as low as `chi_square`.
// Smaller cells have truer floors, and this costs less than the descents that it saves.
// allow(deep-input): `splits` counts down from two for each axis.
fn may_reach(
  model: Model,
  cell: Cell,
  chi_square: F64,
  splits: Int,
  edit spectra_left: Int,
) -> Bool {
  claim terminates

  if cell.floor > chi_square { return false }
  if splits <= 0 or spectra_left < 0 { return true }

  spectra_left -= spectra_per_split
  for half in cell.halves(model) {
    if may_reach(model, half, chi_square, splits - 1, edit spectra_left) { return true }
  }

  false
}
