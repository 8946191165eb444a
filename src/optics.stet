// How much light a stack of thin layers reflects, when it's lit straight down through air.
import math { pi, tau }
import ./complex { Complex }
import ./sample { Material, Sample }

// All that doesn't depend on the thicknesses is worked out once, since a search tries very many.
pub type Optics { colors: List<Color> }

// The stack as one wavelength sees it. The reflections are Fresnel's amplitudes.
data Color { films: List<Film>, substrate_reflection: Complex }

// A wave that goes down through d nm of the film and back is multiplied by exp(round_trip * d).
data Film { top_reflection: Complex, round_trip: Complex }

pub fn Optics.new(sample: Sample) -> Optics {
  Optics { colors: List.filled_by(sample.wavelengths_nm.size, at => color_at(sample, at)) }
}

fn color_at(sample: Sample, at: Int) -> Color {
  phase_per_nm = Complex { re: 0.0, im: 4.0 * pi / sample.wavelengths_nm[at] }
  var films = List<Film>(), above = complex.one
  for layer in sample.layers {
    index = index_at(layer.material, at)
    films.push(Film { top_reflection: fresnel(above, index), round_trip: phase_per_nm * index })
    above = index
  }

  Color { films, substrate_reflection: fresnel(above, index_at(sample.substrate, at)) }
}

fn index_at(material: Material, at: Int) -> Complex {
  Complex {
    re: material.n[if material.n.size == 1 { 0 } else { at }],
    im: material.k[if material.k.size == 1 { 0 } else { at }],
  }
}

fn fresnel(above: Complex, below: Complex) -> Complex { (above - below) / (above + below) }

// Returns the reflectance at each wavelength, given a thickness for each layer.
pub fn Optics.spectrum(self, thickness: [F64]) -> List<F64> {
  @colors.map(color => color.reflectance(thickness))
}

// This is Rouard's method, which adds one film at a time from the substrate up. The amplitude is
// kept as a fraction, which saves a division for each film.
fn Color.reflectance(self, thickness: [F64]) -> F64 {
  require thickness.size == @films.size

  var numerator = @substrate_reflection, denominator = complex.one
  for at, film in reverse @films {
    echo = numerator * (film.round_trip * thickness[at]).exp()
    numerator = film.top_reflection * denominator + echo
    denominator = denominator + film.top_reflection * echo
  }

  numerator.abs_squared() / denominator.abs_squared()
}

// Returns the least change in a layer's thickness that takes some color through a whole fringe.
// Absorption counts too, since it changes the spectrum on the same scale.
pub fn Optics.fringe_nm(self, layer: Int) -> F64 {
  rates = @colors.map(color => color.films[layer].round_trip.abs_squared().sqrt())
  tau / (rates.max() else panic("a sample has at least one wavelength"))
}
