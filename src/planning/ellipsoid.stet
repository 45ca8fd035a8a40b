// The ellipsoid method, which finds the lowest point of a convex function of a few variables. It
// needs no step sizes, and isn't slowed by the sharp ridges that similar roads make.

// The points `center + axes * u`, for every `u` no longer than 1. It holds the lowest point.
pub type Ellipsoid { pub readonly center: List<F64>, axes: List<List<F64>> }

pub fn Ellipsoid.ball(take center: List<F64>, radius: F64) -> Ellipsoid {
  size = center.size
  axes = List.filled_by(size, row => List.filled_by(size, column => if row == column {
    radius
  } else {
    0.0
  }))

  Ellipsoid { center, axes }
}

// Shrinks it around the part where a plane with this slope is at least `depth` lower than at the
// center. Returns how much lower than that the plane got anywhere inside, which limits what's still
// to be gained. If that isn't above 0, nothing is cut.
pub fn Ellipsoid.cut(edit self, slope: [F64], depth: F64) -> F64 {
  size = @center.size
  var direction = List.filled(size, 0.0)
  for row in 0..size {
    for column in 0..size { direction[column] += @axes[row][column] * slope[row] }
  }

  reach = direction.sum(part => part * part).sqrt()
  if reach <= depth { return reach - depth }
  for edit part in direction { part /= reach }

  // The formulas need two dimensions, and still hold for a line through the middle of an ellipse.
  n = F64(max(size, 2))
  share = depth / reach
  along = n * (1.0 - share) / (n + 1.0)
  across = n * ((1.0 - share * share) / (n * n - 1.0)).sqrt()
  for row in 0..size {
    var shift = 0.0
    for column in 0..size { shift += @axes[row][column] * direction[column] }
    @center[row] -= shift * (1.0 + n * share) / (n + 1.0)
    for column in 0..size {
      @axes[row][column] =
        across * @axes[row][column] + (along - across) * shift * direction[column]
    }
  }

  reach - depth
}

test "it finds the bottom of a sharp, slanting valley" {
  var region = Ellipsoid.ball([0.0, 0.0], 100.0)
  for _ in 0..200 {
    // The slope of 1000 |x - y - 2| + |y - 5|.
    wall = if region.center[0] - region.center[1] > 2.0 { 1_000.0 } else { -1_000.0 }
    floor = if region.center[1] > 5.0 { 1.0 } else { -1.0 }
    _ = region.cut([wall, floor - wall], 0.0)
  }

  expect (region.center[0] - 7.0).abs() < 0.001 and (region.center[1] - 5.0).abs() < 0.001
}
