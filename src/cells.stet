// Divides the layers' ranges until the spectrum is simple enough for a descent to follow.
import ./model { Axis, Model }

// A cell that spans more of the way to a resonance than this needs shorter strides.
const max_bend = 0.25

// A range of thicknesses and of shifts for each layer.
pub type Cell {
  lowest: List<F64>,
  highest: List<F64>,
  pub readonly zoom: Int,   // how many times the model's strides are halved here
  pub readonly floor: F64,  // No point in the cell has a lower chi-square.
  bend: F64,
}

// Returns the cell that covers all that the layers' limits and tolerances allow.
pub fn Cell.new(model: Model) -> Cell {
  var lowest = copy model.origin, highest = copy model.origin
  for axis in model.axes {
    lowest[axis.slot] = axis.low
    highest[axis.slot] = axis.high
  }

  spanning(model, lowest, highest, 0)
}

fn spanning(model: Model, take lowest: List<F64>, take highest: List<F64>, zoom: Int) -> Cell {
  prospect = model.prospect(lowest, highest)
  Cell { lowest, highest, zoom, floor: prospect.floor, bend: prospect.bend }
}

// A simple cell is at most a stride across, and bends little.
pub fn Cell.is_simple(self, model: Model) -> Bool { @is_short(model) and @bend <= max_bend }

fn Cell.is_short(self, model: Model) -> Bool { model.axes.all(axis => @strides_along(axis) <= 1.0) }

// Cuts the cell across its longest side. The half with the lower floor comes first.
pub fn Cell.halves(self, model: Model) -> List<Cell> {
  longest =
    model.axes.max_by(axis => @strides_along(axis)) else panic("a sample has an unknown layer")
  var below_cut = copy @highest, above_cut = copy @lowest
  cut = (@lowest[longest.slot] + @highest[longest.slot]) / 2.0
  below_cut[longest.slot] = cut
  above_cut[longest.slot] = cut

  zoom = if @is_short(model) { @zoom + 1 } else { @zoom }
  lower = spanning(model, @lowest, below_cut, zoom)
  upper = spanning(model, above_cut, @highest, zoom)
  if upper.floor < lower.floor { [upper, lower] } else { [lower, upper] }
}

fn Cell.strides_along(self, axis: Axis) -> F64 {
  (@highest[axis.slot] - @lowest[axis.slot]) / @zoomed(axis).stride_at(@highest)
}

fn Cell.zoomed(self, axis: Axis) -> Axis {
  Axis { ..axis, stride: axis.stride * F64(0.5).powi(@zoom) }
}

// Returns the model's axes, with the strides that suit this cell.
pub fn Cell.axes(self, model: Model) -> List<Axis> { model.axes.map(axis => @zoomed(axis)) }

// Returns the corners along `axes`. In all else, they're in the middle of the cell.
pub fn Cell.corners(self, axes: [Axis]) -> List<List<F64>> {
  List.filled_by(1 << axes.size, corner => {
    var point = List.filled_by(@lowest.size, slot => (@lowest[slot] + @highest[slot]) / 2.0)
    for at, axis in axes {
      point[axis.slot] = if (corner >> at) % 2 == 1 {
        @highest[axis.slot]
      } else {
        @lowest[axis.slot]
      }
    }

    point
  })
}
