// Least squares for a handful of unknowns. It allocates nothing, since each frame solves hundreds.

// Row i of `curvature`, times the unknowns, is `pull[i]` at the best answer.
pub type Equations<n> { curvature: [[F64; n]; n], pull: [F64; n] }

// The same, once each unknown has been eliminated from the rows after its own.
pub type Reduced<n> { rows: [[F64; n]; n], pull: [F64; n] }

pub fn Equations.new() -> Equations<n> { Equations { curvature: [[0.0; n]; n], pull: [0.0; n] } }

// Adds (factors . unknowns - target)^2 to the sum.
pub inline fn Equations.add(edit self, factors: [F64; n], target: F64) {
  for i in 0..n {
    for k in 0..n { @curvature[i][k] += factors[i] * factors[k] }
    @pull[i] += factors[i] * target
  }
}

// Returns none if the squares leave some unknown open, to within rounding.
pub inline fn Equations.reduce(self) -> Reduced<n>? {
  var rows = @curvature, pull = @pull
  for i in 0..n {
    if not rows[i][i] > 1e-12 * @curvature[i][i] { return none }

    (pivot, inverse) = (rows[i], 1.0 / rows[i][i])
    for below in i + 1..n {
      share = pivot[below] * inverse
      for k in 0..n { rows[below][k] -= share * pivot[k] }
      pull[below] -= share * pull[i]
    }
  }

  Reduced { rows, pull }
}

// Returns the unknowns that make the sum least.
pub fn Reduced.solve(self) -> [F64; n] {
  var unknowns = @pull
  for i in reverse 0..n {
    for k in i + 1..n { unknowns[i] -= @rows[i][k] * unknowns[k] }
    unknowns[i] /= @rows[i][i]
  }

  unknowns
}

// Returns how fast the sum grows as one unknown strays from its best, with those before it free to
// make up for it. That's 1 for an unknown that's measured directly, once.
pub fn Reduced.weight_of(self, i: Int) -> F64 { @rows[i][i] }
