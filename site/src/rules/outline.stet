// The shapes of the feet, as polygons about one unit long that point along the x axis.
import math { tau }
import ./animal { Species }
import ./plane { Point }

// The toes fan out from the ball of the foot.
const ball = Point(-0.18, 0.0)

// Each toe has an angle in degrees, a reach and half a width. The first is the dewclaw, which is on
// the inner side, and so tells a left foot from a right one.
const right_feet: List<List<Point>> = Species.all.map(species => match species {
  :sicklejaw => foot(
    [(-112.0, 0.33, 0.05), (-39.0, 0.58, 0.095), (-1.0, 0.72, 0.1), (37.0, 0.6, 0.095)],
    web: 0.2,
    heel: 0.17,
    bluntness: 0.05,
  )
  :spadebill => foot(
    [(-116.0, 0.38, 0.06), (-50.0, 0.58, 0.12), (0.0, 0.68, 0.135), (50.0, 0.59, 0.12)],
    web: 0.24,
    heel: 0.28,
    bluntness: 0.65,
  )
  :reedrunner => foot(
    [(-105.0, 0.3, 0.05), (-17.0, 0.72, 0.1), (27.0, 0.64, 0.1)],
    web: 0.14,
    heel: 0.16,
    bluntness: 0.3,
  )
  :mudthumper => foot(
    [
      (-92.0, 0.46, 0.07), (-46.0, 0.58, 0.09), (-15.0, 0.69, 0.09), (15.0, 0.69, 0.09),
      (46.0, 0.58, 0.09),
    ],
    web: 0.42,
    heel: 0.32,
    bluntness: 0.55,
  )
})

// What's left of any foot once its toes have worn away.
pub const hollow: List<Point> = List.filled_by(24, i => {
  angle = tau * F64(i) / 24.0
  Point(0.46 * angle.cos(), (0.29 + 0.07 * angle.cos()) * angle.sin())
    * (1.0 + 0.04 * (5.0 * angle + 1.0).sin())
})

pub fn right_foot(species: Species) -> List<Point> { right_feet[Int(species)] }

fn foot(
  toes: [(F64, F64, F64)],
  web: F64 = 0.0,
  heel: F64 = 0.0,
  bluntness: F64 = 0.0,
) -> List<Point> {
  var corners: List<Point> = [Point(-0.33, -0.6 * heel), Point(-0.17, -0.8 * heel)]
  for index, (degrees, reach, width) in toes {
    if index > 0 {
      between = (degrees + toes[index - 1].0) / 2.0
      corners.push(
        Point(if index == 1 { 0.75 * web } else { web }, 0.0).turned(between.to_radians())
      )
    }

    base = min(web + 0.1, 0.7 * reach)
    half = [
      Point(base, width),
      Point(0.4 * base + 0.6 * reach, width * (0.8 + 0.2 * bluntness)),
      Point(reach, width * bluntness),
    ]
    for corner in half {
      corners.push(Point(corner.x, -corner.y).turned(degrees.to_radians()))
    }

    for corner in reverse half { corners.push(corner.turned(degrees.to_radians())) }
  }

  corners.extend([Point(-0.08, 1.1 * heel), Point(-0.33, 0.7 * heel)])
  rounded(rounded(corners)).map(corner => corner + ball)
}

// Cuts off every corner, which is Chaikin's way to smooth a polygon.
pub fn rounded(corners: [Point]) -> List<Point> {
  var cut = List<Point>()
  for index, corner in corners {
    next = corners[(index + 1) % corners.size]
    cut.extend([corner.toward(next, 0.25), corner.toward(next, 0.75)])
  }

  cut
}

// A point is inside a polygon if a ray from it crosses an odd number of sides.
pub fn encloses(corners: [Point], point: Point) -> Bool {
  var is_inside = false
  for index in 0..corners.size {
    from = corners[index]
    to = corners[if index == 0 { corners.size - 1 } else { index - 1 }]
    if (from.y > point.y) == (to.y > point.y) { continue }
    if point.x < from.toward(to, (point.y - from.y) / (to.y - from.y)).x {
      is_inside = not is_inside
    }
  }

  is_inside
}
