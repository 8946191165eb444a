// The little complex arithmetic that the optics need.

pub data Complex { re: F64, im: F64 }
pub Complex is vector

pub const zero = Complex { re: 0.0, im: 0.0 }
pub const one = Complex { re: 1.0, im: 0.0 }

pub fn Complex.times(self, other: Complex) -> Complex {
  Complex { re: @re * other.re - @im * other.im, im: @re * other.im + @im * other.re }
}

pub fn Complex.over(self, other: Complex) -> Complex {
  self * other.conjugate() / other.abs_squared()
}

pub fn Complex.conjugate(self) -> Complex { Complex { re: @re, im: -@im } }

pub fn Complex.abs_squared(self) -> F64 { @re * @re + @im * @im }

pub fn Complex.abs(self) -> F64 { @abs_squared().sqrt() }

// Most films absorb nothing, and then this only turns.
pub fn Complex.exp(self) -> Complex {
  turn = Complex { re: @im.cos(), im: @im.sin() }
  if @re == 0.0 { turn } else { turn * @re.exp() }
}
