pub data Complex { re: F64, im: F64 }

pub Complex is vector

pub const zero = Complex { re: 0.0, im: 0.0 }

// Returns e^(i angle).
pub inline fn rotation(angle: F64) -> Complex { Complex { re: angle.cos(), im: angle.sin() } }

pub inline fn Complex.times(self, other: Complex) -> Complex {
  Complex { re: @re * other.re - @im * other.im, im: @re * other.im + @im * other.re }
}

pub inline fn Complex.times_i(self) -> Complex { Complex { re: -@im, im: @re } }

// The squared magnitude.
pub inline fn Complex.power(self) -> F64 { @re * @re + @im * @im }

pub inline fn Complex.conjugate(self) -> Complex { Complex { re: @re, im: -@im } }
