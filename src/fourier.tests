import random

type Exponent = Int where 0 <= it <= 7

test "the transform matches the sum that defines it" (exponent: Exponent, seed: u32) {
  size = 1 << exponent
  var rng = random.new(seed)
  input = List.filled_by(size, _ => Complex { re: rng.normal(), im: rng.normal() })
  var output = copy input
  Plan.new(size).transform(edit output)

  for k in 0..size {
    var re = 0.0, im = 0.0
    for n, value in input {
      angle = tau * F64(n * k % size) / F64(size)
      re += value.re * angle.cos() - value.im * angle.sin()
      im += value.re * angle.sin() + value.im * angle.cos()
    }

    expect output[k].re.is_near(re, 1e-11) and output[k].im.is_near(im, 1e-11)
  }
}

expect [-4, 0, 1, 2, 3, 64, 96].filter(size => is_power_of_two(size)) == [1, 2, 64]
