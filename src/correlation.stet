// Measures how alike a stretch of ticks is to itself at every lag at once, by the Fourier
// transform.
import math { tau }
import ./spans { Levels }

data Complex { re: F64 = 0.0, im: F64 = 0.0 }

fn Complex.power(self) -> F64 { @re * @re + @im * @im }

// Holds the roots of unity for stretches of up to some size.
pub type Correlator { roots: List<Complex> }

pub fn Correlator.new(max_ticks: Size) -> Correlator {
  // A transform is twice as long as its stretch, so that no lag wraps around.
  var half = 1
  while half < max_ticks { half *= 2 }
  roots = List.filled_by(half, at => {
    angle = tau * F64(at) / F64(2 * half)
    Complex { re: angle.cos(), im: angle.sin() }
  })

  Correlator { roots }
}

// Returns, for each lag, the sum of the products of the ticks that are that far apart. A tick
// counts as its difference from `mean`.
pub fn Correlator.by_lag(self, ticks: [Levels], mean: Levels) -> List<F64> {
  require ticks.size <= @roots.size

  size = 2 * @roots.size
  var powers = List.filled(size, Complex {})

  // Two resources go through one transform. What they add to each other is all imaginary.
  for first in [0, 2] {
    var values = List.filled(size, Complex {})
    for at, levels in ticks {
      values[at] = Complex {
        re: levels[first] - mean[first],
        im: levels[first + 1] - mean[first + 1],
      }
    }

    @transform(edit values)
    for at, value in values { powers[at].re += value.power() }
  }

  @transform_back(edit powers)
  powers[..ticks.size].map(value => value.re / F64(size))
}

// Leaves the frequencies in bit-reversed order, which is how `transform_back` takes them.
fn Correlator.transform(self, edit values: [Complex]) {
  var half = @roots.size
  while half >= 1 {
    stride = @roots.size / half
    for block in 0..values.size by 2 * half {
      for at in 0..half {
        (a, b, root) = (values[block + at], values[block + half + at], @roots[at * stride])
        (re, im) = (a.re - b.re, a.im - b.im)
        values[block + at] = Complex { re: a.re + b.re, im: a.im + b.im }
        values[block + half + at] = Complex {
          re: re * root.re + im * root.im,
          im: im * root.re - re * root.im,
        }
      }
    }

    half /= 2
  }
}

fn Correlator.transform_back(self, edit values: [Complex]) {
  var half = 1
  while half <= @roots.size {
    stride = @roots.size / half
    for block in 0..values.size by 2 * half {
      for at in 0..half {
        (a, b, root) = (values[block + at], values[block + half + at], @roots[at * stride])
        (re, im) = (b.re * root.re - b.im * root.im, b.im * root.re + b.re * root.im)
        values[block + at] = Complex { re: a.re + re, im: a.im + im }
        values[block + half + at] = Complex { re: a.re - re, im: a.im - im }
      }
    }

    half *= 2
  }
}
