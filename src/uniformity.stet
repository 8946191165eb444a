// How even each layer is across a wafer, and how far its gains and shifts have drifted.
import math
import ./units { ByLayer, rounded, rounded_signed }

pub data Uniformity {
  layer: Text,
  spots: Int,
  mean_nm: F64,
  min_nm: F64,
  max_nm: F64,
  std_dev_nm: F64?,  // This needs two spots.
  // Half the range over the mean, which needs two spots and some coating.
  nonuniformity_percent: F64?,
}

pub data Drift { spots: Int, mean: F64, min: F64, max: F64 }

// Takes each measured spot's thicknesses, and returns the layers in order of their names.
pub fn of_layers(measured: [ByLayer]) -> List<Uniformity> {
  gathered(measured).map(((layer, rising)) => of_layer(layer, rising))
}

pub fn of_gains(gains: [F64]) -> Drift? {
  if gains.is_empty() { none } else { drift_of(gains.sorted()) }
}

pub fn of_shifts(measured: [ByLayer]) -> Map<Text, Drift>? {
  if measured.is_empty() { return none }
  Map.of(gathered(measured), ((layer, rising)) => (layer, drift_of(rising)))
}

// Returns each layer's values. They're sorted so that the order of the spots can't change a sum.
fn gathered(measured: [ByLayer]) -> List<(Text, List<F64>)> {
  var by_layer = Map<Text, List<F64>>()
  for values in measured {
    for layer, value in values { by_layer.get_or_insert(layer, []).push(value) }
  }

  by_layer.keys().sorted().map(layer => (layer, by_layer[layer].sorted()))
}

fn drift_of(rising: [F64]) -> Drift {
  spots = rising.size
  mean = rounded_signed(math.sum(rising) / F64(spots))
  Drift { spots, mean, min: rising[0], max: rising[spots - 1] }
}

fn of_layer(layer: Str, rising: [F64]) -> Uniformity {
  spots = rising.size
  (min_nm, max_nm) = (rising[0], rising[spots - 1])
  mean = math.sum(rising) / F64(spots)
  squares = math.sum_of(rising, nm => (nm - mean).powi(2))
  Uniformity {
    layer,
    spots,
    mean_nm: rounded(mean),
    min_nm,
    max_nm,
    std_dev_nm: if spots > 1 { rounded((squares / F64(spots - 1)).sqrt()) } else { none },
    nonuniformity_percent: if spots > 1 and mean > 0.0 {
      rounded(100.0 * (max_nm - min_nm) / (2.0 * mean))
    } else {
      none
    },
  }
}
