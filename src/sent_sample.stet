// Reads a sample as an instrument sends it, or says what's wrong with it. It may lack some
// readings, and those wavelengths are cut out here, so nothing else has to know of them.
import json { Json }
import ./non_finite
import ./sample {
  Layer, Material, Noise, Reflectance, Sample, Tolerance, Wavelength, flaw_in, has_distinct_names,
}

pub data SentSample {
  wavelengths_nm: List<Wavelength>,
  reflectance: List<Reflectance?>,
  noise: Noise,
  gain_tolerance: Tolerance = 0.0,
  layers: List<Layer>,
  substrate: Material,
}

pub SentSample is Json

pub data BadSample { detail: Text }

pub fn read(text: Str) -> Sample {
  // An error would have no name for the whole sample.
  if text == "null" { fail blame("sample", "is null") }
  if non_finite.was_bare_word(text) { fail blame("sample", not_finite) }

  sent = json.decode_strict<SentSample>(text) catch e { fail explain(e, text) }
  if sent.flaw() is some(detail) { fail BadSample { detail } }
  sent.without_skipped()
}

const not_finite = "is not a finite number"

// A field that doesn't belong is at fault itself, whatever it holds.
fn explain(error: json.Error, text: Str) -> BadSample {
  reason = if is_unknown_field(error) {
    hint_for(error.path)
  } else if non_finite.is_at_bare_word(error, text) {
    some(not_finite)
  } else {
    none
  }

  if reason is some(own) { blame(error.path, own) } else { BadSample { detail: "{error}" } }
}

// An error has no cause for this. But its path for the log hides each name that the type lacks, and
// a sample has no Map, so that's the only way for the two paths to differ.
fn is_unknown_field(error: json.Error) -> Bool { error.logged_path() != error.path }

// Says where a field does belong, if it's one that's easy to misplace.
table hint_for(path: Str) -> Str? {
  "substrate.n_tolerance" => "only a layer may have one"
  else                    => none
}

fn blame(path: Str, reason: Str) -> BadSample { BadSample { detail: "\"{path}\": {reason}" } }

fn SentSample.flaw(self) -> Str? {
  has_reading = @reflectance.any(entry => entry is not none)
  flaw_in(@wavelengths_nm.size, @reflectance.size, has_reading, @layers, @substrate)
}

fn SentSample.without_skipped(take self) -> Sample {
  proved require @flaw() is none
  claim is_cut_from(result, old self)
  claim never panics

  SentSample { wavelengths_nm, reflectance, noise, gain_tolerance, layers, substrate } = take self
  var taken = List<Size>(), readings = List<Reflectance>()
  for at, entry in reflectance {
    invariant taken == places_read(reflectance, at) and readings.size == taken.size
    invariant every i, place in taken { identical(reflectance[place], some(readings[i])) }
    invariant every i, place in taken { i <= place <= i + at - taken.size }

    reading = entry else continue
    taken.push(at)
    readings.push(reading)
  }

  kept_layers = cut_layers(layers, taken)
  prove every place in taken { place < wavelengths_nm.size }
  prove 1 <= taken.size <= wavelengths_nm.size
  prove kept_layers.any(layer => layer.is_unknown())
  prove kept_layers.all(layer => layer.material.covers(taken.size))
  prove has_distinct_names(kept_layers)
  Sample {
    wavelengths_nm: cut_list(wavelengths_nm, taken),
    reflectance: readings,
    noise,
    gain_tolerance,
    layers: kept_layers,
    substrate: cut_material(substrate, taken),
  }
}

fn cut_layers(take layers: List<Layer>, taken: [Size]) -> List<Layer> {
  proved require every layer in layers {
    can_cut(layer.material.n.size, taken) and can_cut(layer.material.k.size, taken)
  }

  claim keeps_layers(result, old layers, taken)
  claim never panics

  var kept = List<Layer>()
  for depth, layer in take layers {
    invariant keeps_layers(kept, (old layers)[..depth], taken)

    Layer { name, material, min_nm, max_nm, n_tolerance } = take layer
    kept.push(Layer { name, material: cut_material(material, taken), min_nm, max_nm, n_tolerance })
  }

  kept
}

fn cut_material(take material: Material, taken: [Size]) -> Material {
  Material { n, k } = take material
  Material { n: cut_list(n, taken), k: cut_list(k, taken) }
}

// A list is kept, and not copied, if it has one value for all wavelengths or if none was skipped.
fn cut_list<T: Copy>(take values: List<T>, taken: [Size]) -> List<T> {
  if values.size == 1 or values.size == taken.size { values } else { taken.map(at => values[at]) }
}

// A list of this size has one value, or has each place that's taken, with room for the rest.
spec fn can_cut(size: Int, taken: [Size]) -> Bool {
  size == 1 or every i, place in taken { i <= place <= i + size - taken.size }
}

// The sample has just the wavelengths that were read, in order, and each keeps its own reading and
// indexes. Nothing else about it has changed.
pub spec fn is_cut_from(cut: Sample, sent: SentSample) -> Bool {
  places = places_read(sent.reflectance, sent.reflectance.size)
  keeps(cut.wavelengths_nm, sent.wavelengths_nm, places)
    and cut.reflectance.size == places.size
    and (every i, at in places { identical(sent.reflectance[at], some(cut.reflectance[i])) })
    and identical(cut.noise, sent.noise)
    and identical(cut.gain_tolerance, sent.gain_tolerance)
    and keeps_indexes(cut.substrate, sent.substrate, places)
    and keeps_layers(cut.layers, sent.layers, places)
}

spec fn keeps_layers(cut: [Layer], sent: [Layer], places: [Int]) -> Bool {
  cut.size == sent.size and every depth, layer in sent {
    kept = cut[depth]
    kept.name == layer.name
      and identical(kept.min_nm, layer.min_nm)
      and identical(kept.max_nm, layer.max_nm)
      and identical(kept.n_tolerance, layer.n_tolerance)
      and keeps_indexes(kept.material, layer.material, places)
  }
}

spec fn places_read(readings: [Reflectance?], end: Int) -> List<Int> {
  range_list(0, end).filter(at => readings.get(at) is some(some(_)))
}

spec fn keeps_indexes(cut: Material, sent: Material, places: [Int]) -> Bool {
  (if sent.n.size == 1 { identical(cut.n, sent.n) } else { keeps(cut.n, sent.n, places) })
    and if sent.k.size == 1 { identical(cut.k, sent.k) } else { keeps(cut.k, sent.k, places) }
}

spec fn keeps<T: Exact>(cut: [T], sent: [T], places: [Int]) -> Bool {
  cut.size == places.size and every i, at in places { identical(cut.get(i), sent.get(at)) }
}
