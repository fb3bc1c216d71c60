// The fast Fourier transform, in Stockham's form, which needs no pass to reorder its results.
import math { tau }
import ./complex { Complex, rotation }

pub fn is_power_of_two(size: Int) -> Bool { size > 0 and (size & (size - 1)) == 0 }

// The roots of unity for transforms of one size.
pub type Plan { roots: List<Complex> }

pub fn Plan.new(size: Size) -> Plan {
  require is_power_of_two(size)

  Plan { roots: List.filled_by(size, k => rotation(tau * F64(k) / F64(size))) }
}

// Replaces each values[k] with the sum over n of values[n] e^(2 pi i n k / size).
pub fn Plan.transform(self, edit values: List<Complex>) {
  require values.size == @roots.size

  var spare = List.filled(values.size, complex.zero), stride = 1
  while stride * 4 <= values.size {
    split_in_four(values, edit spare, stride, @roots)
    swap(edit values, edit spare)
    stride *= 4
  }

  if stride < values.size { split_in_two(edit values[..stride], edit values[stride..]) }
}

// Turns `stride` interleaved transforms into four times as many, each a quarter as long.
simd fn split_in_four(from: [Complex], edit to: [Complex], stride: Size, roots: [Complex]) {
  require to.size == from.size, roots.size == from.size, stride > 0

  quarter = from.size / 4
  for start in 0..quarter by stride {
    (w1, w2, w3) = (roots[start], roots[2 * start], roots[3 * start])
    for k in 0..stride {
      at = start + k
      (a, b, c, d) = (from[at], from[at + quarter], from[at + 2 * quarter], from[at + 3 * quarter])
      out = 4 * start + k
      to[out] = (a + c) + (b + d)
      to[out + stride] = w1 * ((a - c) + (b - d).times_i())
      to[out + 2 * stride] = w2 * ((a + c) - (b + d))
      to[out + 3 * stride] = w3 * ((a - c) - (b - d).times_i())
    }
  }
}

// The last pass, for a size that isn't a power of four.
simd fn split_in_two(edit low: [Complex], edit high: [Complex]) {
  require low.size == high.size

  for k in 0..low.size { (low[k], high[k]) = (low[k] + high[k], low[k] - high[k]) }
}
