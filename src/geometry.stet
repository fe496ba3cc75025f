// Angles on the sky, as the claims measure them. These repeat some of sky.stet on purpose, and call
// none of it, so that a slip there makes a claim false. That the formulas are good trigonometry is
// only tested, against plain_sky.tests.

// Takes a right ascension and a declination, or an azimuth and an altitude, in degrees.
pub spec fn on_sphere(around: F64, up: F64) -> (F64, F64, F64) {
  (
    up.to_radians().cos() * around.to_radians().cos(),
    up.to_radians().cos() * around.to_radians().sin(),
    up.to_radians().sin(),
  )
}

pub spec fn cosine_between(a: (F64, F64, F64), b: (F64, F64, F64)) -> F64 {
  a.0 * b.0 + a.1 * b.1 + a.2 * b.2
}

pub spec fn degrees_between(a: (F64, F64, F64), b: (F64, F64, F64)) -> F64 {
  (x, y, z) = (a.1 * b.2 - a.2 * b.1, a.2 * b.0 - a.0 * b.2, a.0 * b.1 - a.1 * b.0)
  (x * x + y * y + z * z).sqrt().atan2(cosine_between(a, b)).to_degrees()
}
