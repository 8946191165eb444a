// Divides the layers' ranges until the spectrum is simple enough for a descent to follow.
import ./model { Axis, Model }

// A cell that spans more of the way to a resonance than this needs shorter strides.
const max_bend = 0.25

// A range of thicknesses for each layer.
pub type Cell {
  thinnest: List<F64>,
  thickest: List<F64>,
  pub readonly zoom: Int,   // how many times the model's strides are halved here
  pub readonly floor: F64,  // No thickness in the cell has a lower chi-square.
  bend: F64,
}

// Returns the cell that covers all that the layers' limits allow.
pub fn Cell.new(model: Model) -> Cell {
  var thickest = copy model.thinnest
  for axis in model.axes { thickest[axis.layer] = axis.high }
  spanning(model, model.thinnest, thickest, 0)
}

fn spanning(model: Model, take thinnest: List<F64>, take thickest: List<F64>, zoom: Int) -> Cell {
  prospect = model.prospect(thinnest, thickest)
  Cell { thinnest, thickest, zoom, floor: prospect.floor, bend: prospect.bend }
}

// A simple cell is at most a stride across, and bends little.
pub fn Cell.is_simple(self, model: Model) -> Bool { @is_short(model) and @bend <= max_bend }

fn Cell.is_short(self, model: Model) -> Bool { model.axes.all(axis => @strides_along(axis) <= 1.0) }

// Cuts the cell across its longest side. The half with the lower floor comes first.
pub fn Cell.halves(self, model: Model) -> List<Cell> {
  longest =
    model.axes.max_by(axis => @strides_along(axis)) else panic("a sample has an unknown layer")
  var below_cut = copy @thickest, above_cut = copy @thinnest
  cut = (@thinnest[longest.layer] + @thickest[longest.layer]) / 2.0
  below_cut[longest.layer] = cut
  above_cut[longest.layer] = cut

  zoom = if @is_short(model) { @zoom + 1 } else { @zoom }
  lower = spanning(model, @thinnest, below_cut, zoom)
  upper = spanning(model, above_cut, @thickest, zoom)
  if upper.floor < lower.floor { [upper, lower] } else { [lower, upper] }
}

fn Cell.strides_along(self, axis: Axis) -> F64 {
  (@thickest[axis.layer] - @thinnest[axis.layer]) / @stride_of(axis)
}

fn Cell.stride_of(self, axis: Axis) -> F64 { axis.stride * F64(0.5).pow(F64(@zoom)) }

// Returns the model's axes, with the strides that suit this cell.
pub fn Cell.axes(self, model: Model) -> List<Axis> {
  model.axes.map(axis => Axis { ..axis, stride: @stride_of(axis) })
}

pub fn Cell.corners(self, model: Model) -> List<List<F64>> {
  List.filled_by(1 << model.axes.size, corner => {
    var thickness = copy @thinnest
    for at, axis in model.axes {
      if (corner >> at) % 2 == 1 { thickness[axis.layer] = @thickest[axis.layer] }
    }

    thickness
  })
}
