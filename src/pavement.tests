import ./samples { plan_of, stretch }
import ./scene { RoadPlan }

test "the paved part is all of the surface that's within the road's width" {
  width = each(3.0, 7.0, 20.0)
  route = Road(RoadPlan { ..plan_of([stretch(40, rise: 9), stretch(25, rise: -4)]), width })
  within = surface(route).filter(piece => {
    [piece.a, piece.b, piece.c].all(corner => corner.y.abs() <= width / 2)
  })

  expect paved_part(route) == within
  expect within
    .sum(piece => (piece.b - piece.a).cross(piece.c - piece.a).z / 2)
    .is_near(65 * width, 1e-6)
}
