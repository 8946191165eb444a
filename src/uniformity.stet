// How even each layer is across a wafer.
import math
import ./units { ByLayer, rounded }

pub data Uniformity {
  layer: Text,
  spots: Int,
  mean_nm: F64,
  min_nm: F64,
  max_nm: F64,
  std_dev_nm: F64?,  // This needs two spots.
  // Half the range over the mean, which needs two spots and some coating.
  nonuniformity_percent: F64?,
}

// Takes each measured spot's thicknesses, and returns the layers in order of their names.
pub fn of_layers(measured: [ByLayer]) -> List<Uniformity> {
  var by_layer = Map<Text, List<F64>>()
  for thickness in measured {
    for layer, nm in thickness { by_layer.get_or_insert(layer, []).push(nm) }
  }

  by_layer.keys().sorted().map(layer => of_layer(layer, by_layer[layer].sorted()))
}

fn of_layer(layer: Str, rising: [F64]) -> Uniformity {
  spots = rising.size
  (min_nm, max_nm) = (rising[0], rising[spots - 1])
  mean = math.sum(rising) / F64(spots)
  squares = math.sum_of(rising, nm => (nm - mean).powi(2))
  Uniformity {
    layer,
    spots,
    mean_nm: rounded(mean),
    min_nm,
    max_nm,
    std_dev_nm: if spots > 1 { rounded((squares / F64(spots - 1)).sqrt()) } else { none },
    nonuniformity_percent: if spots > 1 and mean > 0.0 {
      rounded(100.0 * (max_nm - min_nm) / (2.0 * mean))
    } else {
      none
    },
  }
}
