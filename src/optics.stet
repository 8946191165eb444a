// How much light a stack of thin layers reflects, when it's lit straight down through air.
import math { pi, tau }
import ./complex { Complex }
import ./sample { Material, Sample }

// All that doesn't depend on the thicknesses is worked out once, since a search tries very many.
// Only a shift in some layer's n goes back to the sample.
pub type Optics { colors: List<Color>, sample: Sample }

// The stack as one wavelength sees it. The reflections are Fresnel's amplitudes.
data Color { films: List<Film> = [], substrate_reflection: Complex = complex.zero }

// A wave that goes down through d nm of the film and back is multiplied by exp(round_trip * d).
// The film stands for every n that's within `spread` of its own, as a fraction of its index.
data Film { top_reflection: Complex, round_trip: Complex, spread: F64 }

pub fn Optics.new(sample: Sample) -> Optics {
  colors = List.filled_by(sample.wavelengths_nm.size, at => {
    var color = Color {}
    color.tune(sample, at, [], [])
    color
  })

  Optics { colors, sample }
}

// Makes this the sample's color number `at`, with each layer's n in the middle of its two shifts.
fn Color.tune(edit self, sample: Sample, at: Int, least_shift: [F64], most_shift: [F64]) {
  phase_per_nm = Complex { re: 0.0, im: 4.0 * pi / sample.wavelengths_nm[at] }
  var above = complex.one
  @films.clear()
  for depth, layer in sample.layers {
    var index = index_at(layer.material, at), spread = 0.0
    if not least_shift.is_empty() {
      leeway = (most_shift[depth] - least_shift[depth]) / 2.0
      index.re += least_shift[depth] + leeway
      if leeway > 0.0 { spread = leeway / index.abs() }
    }

    @films.push(Film {
      top_reflection: fresnel(above, index),
      round_trip: phase_per_nm * index,
      spread,
    })

    above = index
  }

  @substrate_reflection = fresnel(above, index_at(sample.substrate, at))
}

// Each list of shifts has one for every layer, or is empty if no layer is shifted.
fn Optics.map_colors<T: Owned>(
  self,
  least_shift: [F64],
  most_shift: [F64],
  f: fn(Color) -> T,
) -> List<T> {
  if least_shift.is_empty() { return @colors.map(f) }

  var shifted = Color {}
  List.filled_by(@colors.size, at => {
    shifted.tune(@sample, at, least_shift, most_shift)
    f(shifted)
  })
}

fn index_at(material: Material, at: Int) -> Complex {
  Complex {
    re: material.n[if material.n.size == 1 { 0 } else { at }],
    im: material.k[if material.k.size == 1 { 0 } else { at }],
  }
}

fn fresnel(above: Complex, below: Complex) -> Complex { (above - below) / (above + below) }

// Returns the reflectance at each wavelength, given a thickness for each layer.
pub fn Optics.spectrum(self, thickness: [F64], n_shift: [F64] = []) -> List<F64> {
  @map_colors(n_shift, n_shift, color => color.reflectance(thickness))
}

// This is Rouard's method, which adds one film at a time from the substrate up. The amplitude is
// kept as a fraction, which saves a division for each film.
fn Color.reflectance(self, thickness: [F64]) -> F64 {
  require thickness.size == @films.size

  var numerator = @substrate_reflection, denominator = complex.one
  for at, film in reverse @films {
    echo = numerator * (film.round_trip * thickness[at]).exp()
    numerator = film.top_reflection * denominator + echo
    denominator = denominator + film.top_reflection * echo
  }

  numerator.abs_squared() / denominator.abs_squared()
}

// One color's reflectance stays between `low` and `high` over some range of stacks. `bend`
// says how much of the way to a resonance the range spans. Near one, a spectrum changes many times
// faster than its fringes suggest.
pub data Band { low: F64, high: F64, bend: F64 }

// Returns a band for each wavelength, given a lower and an upper limit for each layer.
pub fn Optics.bands(
  self,
  thinnest: [F64],
  thickest: [F64],
  least_shift: [F64] = [],
  most_shift: [F64] = [],
) -> List<Band> {
  @map_colors(least_shift, most_shift, color => color.band(thinnest, thickest))
}

// The amplitudes that are within `radius` of `center`.
data Disc { center: Complex, radius: F64 }

// This is Rouard's method again, on a disc that holds every amplitude that the limits allow.
fn Color.band(self, thinnest: [F64], thickest: [F64]) -> Band {
  require thinnest.size == @films.size, thickest.size == @films.size

  var disc = Disc { center: @substrate_reflection, radius: 0.0 }, bend = 0.0
  for at, film in reverse @films {
    echo = if film.spread > 0.0 {
      film.spread_echo(disc, thinnest[at], thickest[at])
        else return Band { low: 0.0, high: 1.0, bend: 1.0 }
    } else {
      film.echo(disc, thinnest[at], thickest[at])
    }

    // The film's top takes an echo e to (top + e) / (1 + top * e), and so takes a disc to a disc,
    // unless that divisor can be 0.
    top = film.top_reflection
    divisor = complex.one + top * echo.center
    bend = max(bend, echo.radius * (top.abs_squared() / divisor.abs_squared()).sqrt())
    if bend >= 1.0 { return Band { low: 0.0, high: 1.0, bend } }

    scale = divisor.abs_squared() - top.abs_squared() * echo.radius.powi(2)
    center = (top + echo.center) * divisor.conjugate() - top.conjugate() * echo.radius.powi(2)
    disc = Disc {
      center: center / scale,
      radius: echo.radius * (complex.one - top * top).abs() / scale,
    }
  }

  amplitude = disc.center.abs()
  Band {
    low: max(amplitude - disc.radius, 0.0).powi(2),
    high: (amplitude + disc.radius).powi(2),
    bend,
  }
}

// Returns what can come back up through the film, if `below` holds what its bottom reflects.
inline fn Film.echo(self, below: Disc, thinnest: F64, thickest: F64) -> Disc {
  most_kept = (@round_trip.re * thinnest).exp()
  leeway = (thickest - thinnest) / 2.0
  turn = @round_trip.abs() * (leeway + @spread * thickest)  // in radians, either way
  if turn >= 1.0 {
    return Disc { center: complex.zero, radius: most_kept * (below.center.abs() + below.radius) }
  }

  Disc {
    center: below.center * (@round_trip * (thinnest + leeway)).exp(),
    radius: most_kept * (below.center.abs() * turn + below.radius),
  }
}

// A film of another n acts like this one with a faint extra interface at its bottom and its top.
fn Film.spread_echo(self, below: Disc, thinnest: F64, thickest: F64) -> Disc? {
  faint = @spread / (2.0 - @spread)
  @echo(try below.through_interface(faint), thinnest, thickest).through_interface(faint)
}

// An interface that reflects r adds r * (1 - e * e) / (1 + r * e) to an amplitude e. Returns a disc
// that allows for any r up to `faint`, or none if that divisor can be 0.
fn Disc.through_interface(self, faint: F64) -> Disc? {
  amplitude = @center.abs()
  divisor = 1.0 - faint * (amplitude + @radius)
  if divisor <= 0.0 { return none }

  factor = (complex.one - @center * @center).abs() + @radius * (2.0 * amplitude + @radius)
  Disc { center: @center, radius: @radius + faint * factor / divisor }
}

// Returns the least change in a layer's thickness that takes some color through a whole fringe.
// Absorption counts too, since it changes the spectrum on the same scale.
pub fn Optics.fringe_nm(self, layer: Int, n_shift: [F64] = []) -> F64 {
  rates = @map_colors(n_shift, n_shift, color => color.films[layer].round_trip.abs())
  tau / (rates.max() else panic("a sample has at least one wavelength"))
}

// Returns how near a layer's n comes, at any color, to that of the air, the substrate or another
// layer. Those that don't touch it count too, since what's between may be very thin.
pub fn Optics.least_contrast(self, layer: Int) -> F64 {
  var least = F64.infinity()
  for at in 0..@colors.size {
    n = index_at(@sample.layers[layer].material, at).re
    least = min(least, min((n - 1.0).abs(), (n - index_at(@sample.substrate, at).re).abs()))
    for depth, other in @sample.layers {
      if depth != layer {
        least = min(least, (n - index_at(other.material, at).re).abs())
      }
    }
  }

  least
}
