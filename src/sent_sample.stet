// Reads a sample as an instrument sends it, or says what's wrong with it. It may lack some
// readings, and those wavelengths are cut out here, so nothing else has to know of them.
import json { Json }
import ./non_finite
import ./sample {
  Layer, Material, Noise, Reflectance, Sample, Tolerance, Wavelength, has_distinct_names,
  max_layers, max_readings,
}

pub data SentSample {
  wavelengths_nm: List<Wavelength>,
  reflectance: List<Reflectance?>,
  noise: Noise,
  gain_tolerance: Tolerance = 0.0,
  layers: List<Layer>,
  substrate: Material,
}
  where 1 <= wavelengths_nm.size <= max_readings, "needs 1 to 4096 wavelengths",
    reflectance.size == wavelengths_nm.size, "needs one reflectance for each wavelength",
    reflectance.any(reading => reading is not none), "needs a reflectance that isn't null",
    1 <= layers.size <= max_layers, "needs 1 to 8 layers",
    layers.any(layer => layer.is_unknown()), "needs a layer whose min_nm is below its max_nm",
    has_distinct_names(layers), "needs a different name for each layer",
    substrate.covers(wavelengths_nm.size)
      and layers.all(layer => layer.material.covers(wavelengths_nm.size)),
    "needs each n and k to have one value, or one for each wavelength"

pub SentSample is Json

pub data BadSample { detail: Text }

pub fn read(text: Str) -> Sample {
  // An error would have no name for the whole sample.
  if text == "null" { fail blame("sample", "is null") }
  if non_finite.was_bare_word(text) { fail blame("sample", not_finite) }

  sent = json.decode_strict<SentSample>(text) catch e { fail explain(e, text) }
  sent.without_skipped()
}

const not_finite = "is not a finite number"

// A field that doesn't belong is at fault itself, whatever it holds.
fn explain(error: json.Error, text: Str) -> BadSample {
  reason = if is_unknown_field(error) {
    hint_for(error.path)
  } else if non_finite.is_at_bare_word(error, text) {
    some(not_finite)
  } else {
    none
  }

  if reason is some(own) { blame(error.path, own) } else { BadSample { detail: "{error}" } }
}

// An error has no cause for this. But its path for the log hides each name that the type lacks, and
// a sample has no Map, so that's the only way for the two paths to differ.
fn is_unknown_field(error: json.Error) -> Bool { error.logged_path() != error.path }

// Says where a field does belong, if it's one that's easy to misplace.
table hint_for(path: Str) -> Str? {
  "substrate.n_tolerance" => "only a layer may have one"
  else                    => none
}

fn blame(path: Str, reason: Str) -> BadSample { BadSample { detail: "\"{path}\": {reason}" } }

pub fn SentSample.without_skipped(take self) -> Sample {
  claim is_cut_from(result, old self)
  claim never panics

  // Most samples have every reading, and their other lists needn't be copied.
  if not @reflectance.any(entry => entry is none) {
    SentSample { wavelengths_nm, reflectance, noise, gain_tolerance, layers, substrate } = take self
    readings = reflectance.map(entry => entry else panic("no reading is skipped"))
    return Sample {
      wavelengths_nm,
      reflectance: readings,
      noise,
      gain_tolerance,
      layers,
      substrate,
    }
  }

  var taken = List<Size>(), reflectance = List<Reflectance>()
  for at, entry in @reflectance {
    invariant taken == places_read(@reflectance, at) and reflectance.size == taken.size
    invariant every i, place in taken { identical(@reflectance[place], some(reflectance[i])) }

    reading = entry else continue
    taken.push(at)
    reflectance.push(reading)
  }

  layers = @layers.map(layer => Layer { ..layer, material: cut_material(layer.material, taken) })
  prove 1 <= taken.size <= max_readings
  prove layers.any(layer => layer.is_unknown())
  prove layers.all(layer => layer.material.covers(taken.size))
  prove has_distinct_names(layers)
  Sample {
    wavelengths_nm: taken.map(at => @wavelengths_nm[at]),
    reflectance,
    noise: @noise,
    gain_tolerance: @gain_tolerance,
    layers,
    substrate: cut_material(@substrate, taken),
  }
}

fn cut_material(material: Material, taken: [Size]) -> Material {
  Material {
    n: if material.n.size == 1 { material.n } else { taken.map(at => material.n[at]) },
    k: if material.k.size == 1 { material.k } else { taken.map(at => material.k[at]) },
  }
}

// The sample has just the wavelengths that were read, in order, and each keeps its own reading and
// indexes. Nothing else about it has changed.
pub spec fn is_cut_from(cut: Sample, sent: SentSample) -> Bool {
  places = places_read(sent.reflectance, sent.reflectance.size)
  keeps(cut.wavelengths_nm, sent.wavelengths_nm, places)
    and cut.reflectance.size == places.size
    and (every i, at in places { identical(sent.reflectance[at], some(cut.reflectance[i])) })
    and identical(cut.noise, sent.noise)
    and identical(cut.gain_tolerance, sent.gain_tolerance)
    and keeps_indexes(cut.substrate, sent.substrate, places)
    and cut.layers.size == sent.layers.size
    and every depth, layer in sent.layers {
      kept = cut.layers[depth]
      kept.name == layer.name
        and identical(kept.min_nm, layer.min_nm)
        and identical(kept.max_nm, layer.max_nm)
        and identical(kept.n_tolerance, layer.n_tolerance)
        and keeps_indexes(kept.material, layer.material, places)
    }
}

spec fn places_read(readings: [Reflectance?], end: Int) -> List<Int> {
  range_list(0, end).filter(at => readings.get(at) is some(some(_)))
}

spec fn keeps_indexes(cut: Material, sent: Material, places: [Int]) -> Bool {
  (if sent.n.size == 1 { identical(cut.n, sent.n) } else { keeps(cut.n, sent.n, places) })
    and if sent.k.size == 1 { identical(cut.k, sent.k) } else { keeps(cut.k, sent.k, places) }
}

spec fn keeps<T: Exact>(cut: [T], sent: [T], places: [Int]) -> Bool {
  cut.size == places.size and every i, at in places { identical(cut.get(i), sent.get(at)) }
}
