// Where the Moon is from the Earth's center, by chapter 47 of Meeus's Astronomical Algorithms. The
// terms under 0.002° or 100 km are left out, which moves it by about 0.01°.

// The angles are in degrees, on the ecliptic of the date.
pub data Place { longitude: F64, latitude: F64, km: F64 }

// `days` is since J2000, in terrestrial time.
pub fn place(days: F64) -> Place {
  t = days / 36_525.0
  angles = Angles {
    elongation: 297.8501921 + t * (445_267.1114034 - t * 0.0018819),
    sun_anomaly: 357.5291092 + t * (35_999.0502909 - t * 0.0001536),
    anomaly: 134.9633964 + t * (477_198.8675055 + t * 0.0087414),
    from_node: 93.2720950 + t * (483_202.0175233 - t * 0.0036539),
  }

  mean_longitude = 218.3164477 + t * (481_267.88123421 - t * 0.0015786)
  ahead = longitude_terms.sum(term => term.4 * angles.phase(term).sin())
  Place {
    longitude: (mean_longitude + ahead).floor_mod(360.0),
    latitude: latitude_terms.sum(term => term.4 * angles.phase(term).sin()),
    km: 385_000.56 + distance_terms.sum(term => term.4 * angles.phase(term).cos()),
  }
}

// Meeus's D, M, M′ and F, in degrees.
data Angles { elongation: F64, sun_anomaly: F64, anomaly: F64, from_node: F64 }

// A multiple of each of those angles, and then the term's size.
type Term = (F64, F64, F64, F64, F64)

fn Angles.phase(self, term: Term) -> F64 {
  degrees = term.0 * @elongation + term.1 * @sun_anomaly + term.2 * @anomaly + term.3 * @from_node
  degrees.floor_mod(360.0).to_radians()
}

const longitude_terms: List<Term> = [
  (0, 0, 1, 0, 6.288774),
  (2, 0, -1, 0, 1.274027),
  (2, 0, 0, 0, 0.658314),
  (0, 0, 2, 0, 0.213618),
  (0, 1, 0, 0, -0.185116),
  (0, 0, 0, 2, -0.114332),
  (2, 0, -2, 0, 0.058793),
  (2, -1, -1, 0, 0.057066),
  (2, 0, 1, 0, 0.053322),
  (2, -1, 0, 0, 0.045758),
  (0, 1, -1, 0, -0.040923),
  (1, 0, 0, 0, -0.03472),
  (0, 1, 1, 0, -0.030383),
  (2, 0, 0, -2, 0.015327),
  (0, 0, 1, 2, -0.012528),
  (0, 0, 1, -2, 0.01098),
  (4, 0, -1, 0, 0.010675),
  (0, 0, 3, 0, 0.010034),
  (4, 0, -2, 0, 0.008548),
  (2, 1, -1, 0, -0.007888),
  (2, 1, 0, 0, -0.006766),
  (1, 0, -1, 0, -0.005163),
  (1, 1, 0, 0, 0.004987),
  (2, -1, 1, 0, 0.004036),
  (2, 0, 2, 0, 0.003994),
  (4, 0, 0, 0, 0.003861),
  (2, 0, -3, 0, 0.003665),
  (0, 1, -2, 0, -0.002689),
  (2, 0, -1, 2, -0.002602),
  (2, -1, -2, 0, 0.00239),
  (1, 0, 1, 0, -0.002348),
  (2, -2, 0, 0, 0.002236),
  (0, 1, 2, 0, -0.00212),
  (0, 2, 0, 0, -0.002069),
  (2, -2, -1, 0, 0.002048),
]

const latitude_terms: List<Term> = [
  (0, 0, 0, 1, 5.128122),
  (0, 0, 1, 1, 0.280602),
  (0, 0, 1, -1, 0.277693),
  (2, 0, 0, -1, 0.173237),
  (2, 0, -1, 1, 0.055413),
  (2, 0, -1, -1, 0.046271),
  (2, 0, 0, 1, 0.032573),
  (0, 0, 2, 1, 0.017198),
  (2, 0, 1, -1, 0.009266),
  (0, 0, 2, -1, 0.008822),
  (2, -1, 0, -1, 0.008216),
  (2, 0, -2, -1, 0.004324),
  (2, 0, 1, 1, 0.0042),
  (2, 1, 0, -1, -0.003359),
  (2, -1, -1, 1, 0.002463),
  (2, -1, 0, 1, 0.002211),
  (2, -1, -1, -1, 0.002065),
]

const distance_terms: List<Term> = [
  (0, 0, 1, 0, -20905.355),
  (2, 0, -1, 0, -3699.111),
  (2, 0, 0, 0, -2955.968),
  (0, 0, 2, 0, -569.925),
  (2, 0, -2, 0, 246.158),
  (2, -1, -1, 0, -152.138),
  (2, 0, 1, 0, -170.733),
  (2, -1, 0, 0, -204.586),
  (0, 1, -1, 0, -129.62),
  (1, 0, 0, 0, 108.743),
  (0, 1, 1, 0, 104.755),
]
