// Least squares for a handful of unknowns. It allocates nothing, since each frame solves hundreds.

// Row i of `curvature`, times the unknowns, is `pull[i]` at the best answer. `missed` is the sum of
// squares when they're all zero.
pub type Equations<n> { curvature: [[F64; n]; n], pull: [F64; n], missed: F64 }

// The same, once each unknown has been eliminated from the rows after its own.
pub type Reduced<n> { rows: [[F64; n]; n], pull: [F64; n], missed: F64 }

pub fn Equations.new() -> Equations<n> {
  Equations { curvature: [[0.0; n]; n], pull: [0.0; n], missed: 0.0 }
}

// Adds (factors . unknowns - target)^2 to the sum.
pub inline fn Equations.add(edit self, factors: [F64; n], target: F64) {
  for i in 0..n {
    for k in 0..n { @curvature[i][k] += factors[i] * factors[k] }
    @pull[i] += factors[i] * target
  }

  @missed += target * target
}

// Returns none if the squares leave some unknown open, to within rounding.
pub inline fn Equations.reduce(self) -> Reduced<n>? {
  var rows = @curvature, pull = @pull
  for i in 0..n {
    if not rows[i][i] > 1e-12 * @curvature[i][i] { return none }

    (pivot, inverse) = (rows[i], 1.0 / rows[i][i])
    for below in i + 1..n {
      share = pivot[below] * inverse
      for k in 0..n { rows[below][k] -= share * pivot[k] }
      pull[below] -= share * pull[i]
    }
  }

  Reduced { rows, pull, missed: @missed }
}

// Returns the best unknowns, given that the last has to be from `low` to `high`.
pub fn Reduced.solve(self, low: F64 = -F64.infinity(), high: F64 = F64.infinity()) -> [F64; n] {
  var unknowns = @pull
  for i in reverse 0..n {
    for k in i + 1..n { unknowns[i] -= @rows[i][k] * unknowns[k] }
    unknowns[i] /= @rows[i][i]
    if i == n - 1 { unknowns[i] = unknowns[i].clamp(low, high) }
  }

  unknowns
}

// Returns the sum of squares that's left at best, given the last unknown.
pub fn Reduced.left_with(self, last: F64) -> F64 {
  var left = @missed - last * (2.0 * @pull[n - 1] - last * @rows[n - 1][n - 1])
  for i in 0..n - 1 { left -= @pull[i] * @pull[i] / @rows[i][i] }
  left
}

// Returns how fast the sum grows as one unknown strays from its best, with those before it free to
// make up for it. That's 1 for an unknown that's measured directly, once.
pub fn Reduced.weight_of(self, i: Int) -> F64 { @rows[i][i] }
