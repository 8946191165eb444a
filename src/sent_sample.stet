// A sample as an instrument sends it, which may lack some readings. Those wavelengths are cut out
// here, so nothing else has to know of them.
import json { Json }
import ./sample {
  Layer, Material, Noise, Reflectance, Sample, Tolerance, Wavelength, has_distinct_names,
  max_layers, max_readings,
}

pub data SentSample {
  wavelengths_nm: List<Wavelength>,
  reflectance: List<Reflectance?>,
  noise: Noise,
  gain_tolerance: Tolerance = 0.0,
  layers: List<Layer>,
  substrate: Material,
}
  where 1 <= wavelengths_nm.size <= max_readings, "needs 1 to 4096 wavelengths",
    reflectance.size == wavelengths_nm.size, "needs one reflectance for each wavelength",
    reflectance.any(reading => reading is not none), "needs a reflectance that isn't null",
    1 <= layers.size <= max_layers, "needs 1 to 8 layers",
    layers.any(layer => layer.is_unknown()), "needs a layer whose min_nm is below its max_nm",
    has_distinct_names(layers), "needs a different name for each layer",
    substrate.covers(wavelengths_nm.size)
      and layers.all(layer => layer.material.covers(wavelengths_nm.size)),
    "needs each n and k to have one value, or one for each wavelength"

pub SentSample is Json

pub fn SentSample.without_skipped(self) -> Sample {
  var taken = List<Size>(), reflectance = List<Reflectance>()
  for at, entry in @reflectance {
    reading = entry else continue
    taken.push(at)
    reflectance.push(reading)
  }

  Sample {
    wavelengths_nm: taken.map(at => @wavelengths_nm[at]),
    reflectance,
    noise: @noise,
    gain_tolerance: @gain_tolerance,
    layers: @layers.map(layer => Layer { ..layer, material: cut_material(layer.material, taken) }),
    substrate: cut_material(@substrate, taken),
  }
}

fn cut_material(material: Material, taken: [Size]) -> Material {
  Material {
    n: if material.n.size == 1 { material.n } else { taken.map(at => material.n[at]) },
    k: if material.k.size == 1 { material.k } else { taken.map(at => material.k[at]) },
  }
}
