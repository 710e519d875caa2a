// On a road that heads north, 50 m up.
const stance = Stance { foot: vec3(100, 200, 50), ahead: vectors.vec2(0, 1) }

// The opposite corners of the box around the triangles, measured from the foot.
fn extent(triangles: [Triangle]) -> (Point, Point) {
  var low = Point.zero(), high = Point.zero()
  for corner in triangles.flat_map(piece => [piece.a, piece.b, piece.c]) {
    low = low.min(corner - stance.foot)
    high = high.max(corner - stance.foot)
  }

  (low, high)
}

test "the lobster is as tall as described, and spreads its claws toward the traffic" {
  (low, high) = extent(lobster(stance, 8))
  expect low.z.is_near(0, 1e-9) and high.z.is_near(8, 1e-9)
  expect high.x > 3 * high.y
}

test "a tree is as tall as described" {
  expect extent(tree(stance, each(TreeKind.all), 12, 0)).1.z.is_near(12, 1e-9)
}

test "a barn has the size described, with its length along the road" {
  (_, high) = extent(barn(stance, Barn { at: 0, offset: 0, length: 30, width: 10, height: 9 }))
  expect (high - vec3(5.0, 15.0, 9.0)).length() < 0.03
}

test "all of the lobster is the landmark, and nothing else is" {
  expect lobster(stance, 8).all(piece => piece.surface.is_landmark)
  others = post(stance, 3, 8) + tree(stance, :pine, 9, 0) + barn(stance, Barn { at: 0, offset: 0 })
  expect not others.any(piece => piece.surface.is_landmark)
}
