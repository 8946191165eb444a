// How much light a stack of thin layers reflects, when it's lit straight down through air.
import math { pi, tau }
import ./complex { Complex }
import ./sample { Material, Sample }

// All that doesn't depend on the thicknesses is worked out once, since a search tries very many.
pub type Optics { colors: List<Color> }

// The stack as one wavelength sees it. The reflections are Fresnel's amplitudes.
data Color { films: List<Film>, substrate_reflection: Complex }

// A wave that goes down through d nm of the film and back is multiplied by exp(round_trip * d).
data Film { top_reflection: Complex, round_trip: Complex }

pub fn Optics.new(sample: Sample) -> Optics {
  Optics { colors: List.filled_by(sample.wavelengths_nm.size, at => color_at(sample, at)) }
}

fn color_at(sample: Sample, at: Int) -> Color {
  phase_per_nm = Complex { re: 0.0, im: 4.0 * pi / sample.wavelengths_nm[at] }
  var films = List<Film>(), above = complex.one
  for layer in sample.layers {
    index = index_at(layer.material, at)
    films.push(Film { top_reflection: fresnel(above, index), round_trip: phase_per_nm * index })
    above = index
  }

  Color { films, substrate_reflection: fresnel(above, index_at(sample.substrate, at)) }
}

fn index_at(material: Material, at: Int) -> Complex {
  Complex {
    re: material.n[if material.n.size == 1 { 0 } else { at }],
    im: material.k[if material.k.size == 1 { 0 } else { at }],
  }
}

fn fresnel(above: Complex, below: Complex) -> Complex { (above - below) / (above + below) }

// Returns the reflectance at each wavelength, given a thickness for each layer.
pub fn Optics.spectrum(self, thickness: [F64]) -> List<F64> {
  @colors.map(color => color.reflectance(thickness))
}

// This is Rouard's method, which adds one film at a time from the substrate up. The amplitude is
// kept as a fraction, which saves a division for each film.
fn Color.reflectance(self, thickness: [F64]) -> F64 {
  require thickness.size == @films.size

  var numerator = @substrate_reflection, denominator = complex.one
  for at, film in reverse @films {
    echo = numerator * (film.round_trip * thickness[at]).exp()
    numerator = film.top_reflection * denominator + echo
    denominator = denominator + film.top_reflection * echo
  }

  numerator.abs_squared() / denominator.abs_squared()
}

// One color's reflectance stays between `low` and `high` over some range of thicknesses. `bend`
// says how much of the way to a resonance the range spans. Near one, a spectrum changes many times
// faster than its fringes suggest.
pub data Band { low: F64, high: F64, bend: F64 }

// Returns a band for each wavelength, given a lower and an upper limit for each layer.
pub fn Optics.bands(self, thinnest: [F64], thickest: [F64]) -> List<Band> {
  @colors.map(color => color.band(thinnest, thickest))
}

// The amplitudes that are within `radius` of `center`.
data Disc { center: Complex, radius: F64 }

// This is Rouard's method again, on a disc that holds every amplitude that the limits allow.
fn Color.band(self, thinnest: [F64], thickest: [F64]) -> Band {
  require thinnest.size == @films.size, thickest.size == @films.size

  var disc = Disc { center: @substrate_reflection, radius: 0.0 }, bend = 0.0
  for at, film in reverse @films {
    echo = film.echo(disc, thinnest[at], thickest[at])

    // The film's top takes an echo e to (top + e) / (1 + top * e), and so takes a disc to a disc,
    // unless that divisor can be 0.
    top = film.top_reflection
    divisor = complex.one + top * echo.center
    bend = max(bend, echo.radius * (top.abs_squared() / divisor.abs_squared()).sqrt())
    if bend >= 1.0 { return Band { low: 0.0, high: 1.0, bend } }

    scale = divisor.abs_squared() - top.abs_squared() * echo.radius.powi(2)
    center = (top + echo.center) * divisor.conjugate() - top.conjugate() * echo.radius.powi(2)
    disc = Disc {
      center: center / scale,
      radius: echo.radius * (complex.one - top * top).abs() / scale,
    }
  }

  amplitude = disc.center.abs()
  Band {
    low: max(amplitude - disc.radius, 0.0).powi(2),
    high: (amplitude + disc.radius).powi(2),
    bend,
  }
}

// Returns what can come back up through the film, if `below` holds what its bottom reflects.
fn Film.echo(self, below: Disc, thinnest: F64, thickest: F64) -> Disc {
  most_kept = (@round_trip.re * thinnest).exp()
  leeway = (thickest - thinnest) / 2.0
  turn = @round_trip.abs() * leeway  // in radians, either way
  if turn >= 1.0 {
    return Disc { center: complex.zero, radius: most_kept * (below.center.abs() + below.radius) }
  }

  Disc {
    center: below.center * (@round_trip * (thinnest + leeway)).exp(),
    radius: most_kept * (below.center.abs() * turn + below.radius),
  }
}

// Returns the least change in a layer's thickness that takes some color through a whole fringe.
// Absorption counts too, since it changes the spectrum on the same scale.
pub fn Optics.fringe_nm(self, layer: Int) -> F64 {
  rates = @colors.map(color => color.films[layer].round_trip.abs())
  tau / (rates.max() else panic("a sample has at least one wavelength"))
}
