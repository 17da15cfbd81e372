// What the claims mean by rounding.

// Whether `whole` is the whole number that's nearest to a fraction. A half goes up.
pub spec fn is_nearest(whole: Int, numerator: Int, denominator: Int) -> Bool {
  -denominator <= 2 * (numerator - whole * denominator) < denominator
}
