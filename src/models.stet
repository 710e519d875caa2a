// The things that stand beside the road. Each is drawn in its own frame, where x runs along the
// road, y across it and z up from its foot.
import math { tau }
import shading { Rgb, srgb }
import vectors { vec3 }
import ./canvas { Surface }
import ./mesh { Point, Triangle }
import ./scene { Barn, TreeKind }

// Where a model stands, and the road's direction there.
pub data Stance { foot: Point, ahead: vectors.Vec2<F64> }

type Model { stance: Stance, scale: F64, is_landmark: Bool = false, triangles: List<Triangle> = [] }
  claim every piece in @triangles { piece.surface.is_landmark == @is_landmark }

fn Model.to_world(self, local: Point) -> Point {
  @stance.foot + Point.of(local.xy().rotate(@stance.ahead), local.z) * @scale
}

// Adds a convex face, whose corners go counterclockwise as seen from outside.
fn Model.add_face(edit self, corners: [Point], color: Rgb) {
  placed = corners.map(corner => @to_world(corner))
  surface = Surface { color, is_landmark: @is_landmark }
  for index in 2..placed.size {
    @triangles.push(mesh.triangle(placed[0], placed[index - 1], placed[index], surface))
  }
}

// A solid's outline: how far along its axis each ring is, and how wide, both from 0 to 1.
type Outline = List<(F64, F64)>

const egg: Outline = [(0, 0), (0.12, 0.68), (0.38, 1), (0.62, 1), (0.88, 0.68), (1, 0)]
const cone: Outline = [(0, 0), (0, 1), (1, 0)]
const rod: Outline = [(0, 0), (0, 1), (1, 1), (1, 0)]
const sides = 8

// Adds an outline that's spun around an axis. The axis's ends are given as (y, z).
fn Model.add_solid(
  edit self,
  outline: Outline,
  from: (F64, F64),
  to: (F64, F64),
  radius: F64,
  color: Rgb,
) {
  (start, end) = (vec3(0.0, from.0, from.1), vec3(0.0, to.0, to.1))
  along_road = vec3(1.0, 0.0, 0.0)
  across = (end - start).cross(along_road).normalize() else panic("an axis has a length")
  rings = outline.map(((t, width)) => List.filled_by(sides + 1, side => {
    angle = tau * F64(side % sides) / F64(sides)
    start.mix(end, t) + (along_road * angle.cos() + across * angle.sin()) * (radius * width)
  }))

  for ring in 1..rings.size {
    (below, above) = (rings[ring - 1], rings[ring])
    for side in 0..sides {
      if outline[ring - 1].1 > 0 {
        @add_face([below[side], below[side + 1], above[side + 1]], color)
      }

      if outline[ring].1 > 0 {
        @add_face([below[side], above[side + 1], above[side]], color)
      }
    }
  }
}

// `tint` is from 0 to 1, and only changes the leaves' color.
pub fn tree(stance: Stance, kind: TreeKind, height: F64, tint: F32) -> List<Triangle> {
  claim mesh.is_scenery(result)

  var model = Model { stance, scale: height }
  model.add_solid(rod, (0, -0.05), (0, 0.4), 0.028, srgb(0x6b4a32))
  match kind {
    :pine => for (base, tip, radius) in [(0.1, 0.6, 0.25), (0.36, 0.8, 0.19), (0.62, 1.0, 0.125)] {
      model.add_solid(cone, (0, base), (0, tip), radius, srgb(0x1f5a3c).mix(srgb(0x3f7a45), tint))
    }
    :maple =>
      model.add_solid(egg, (0, 0.24), (0, 1), 0.35, srgb(0x4c8f35).mix(srgb(0xb9b23c), tint))
  }

  model.triangles
}

// It has a gambrel roof, and is weathered gray, which leaves red to the lobster.
pub fn barn(stance: Stance, size: Barn) -> List<Triangle> {
  claim mesh.is_scenery(result)

  var model = Model { stance, scale: 1 }
  (x, y, z) = (size.length / 2, size.width / 2, size.height)
  footing = -(x + y)  // The walls go well into the ground, so that no gap opens on a slope.
  gable = [
    (y, footing),
    (y, 0.52 * z),
    (0.6 * y, 0.84 * z),
    (0.0, z),
    (-0.6 * y, 0.84 * z),
    (-y, 0.52 * z),
    (-y, footing),
  ]
  door = [(0.35 * y, footing), (0.35 * y, 0.42 * z), (-0.35 * y, 0.42 * z), (-0.35 * y, footing)]
  loft = [(0.14 * y, 0.6 * z), (0.14 * y, 0.76 * z), (-0.14 * y, 0.76 * z), (-0.14 * y, 0.6 * z)]
  (boards, shingles, doorway) = (srgb(0xb5a890), srgb(0x56616e), srgb(0x4a4039))

  for end in [1.0, -1.0] {
    model.add_face(gable.map(((across, up)) => vec3(end * x, end * across, up)), boards)
    for opening in [door, loft] {
      model.add_face(
        opening.map(((across, up)) => vec3(end * (x + 0.02), end * across, up)),
        doorway,
      )
    }
  }

  for index in 1..gable.size {
    ((y0, z0), (y1, z1)) = (gable[index - 1], gable[index])
    corners = [vec3(x, y0, z0), vec3(-x, y0, z0), vec3(-x, y1, z1), vec3(x, y1, z1)]
    model.add_face(corners, if y0 == y1 { boards } else { shingles })
  }

  model.triangles
}

// A post holds the lobster up, but isn't part of it.
pub fn post(stance: Stance, height: F64, lobster_height: F64) -> List<Triangle> {
  claim mesh.is_scenery(result)

  var model = Model { stance, scale: 1 }
  model.add_solid(rod, (0, -1), (0, height), 0.03 * lobster_height, srgb(0xd8d8d0))
  model.triangles
}

// It stands on its tail with its claws raised, and looks the same from both directions.
pub fn lobster(stance: Stance, height: F64) -> List<Triangle> {
  claim every piece in result { piece.surface.is_landmark }

  var model = Model { stance, scale: height, is_landmark: true }
  (shell, pale, dark) = (srgb(0xf02c18), srgb(0xff5a2a), srgb(0xc01c14))
  model.add_solid(egg, (0, 0), (0, 0.16), 0.04, pale)
  for segment in 0..4 {
    base = 0.1 + 0.068 * F64(segment)
    radius = 0.055 + 0.009 * F64(segment)
    model.add_solid(
      egg,
      (0, base),
      (0, base + 0.12),
      radius,
      if segment % 2 == 0 { dark } else { shell },
    )
  }

  model.add_solid(egg, (0, 0.37), (0, 0.72), 0.098, shell)
  model.add_solid(cone, (0, 0.67), (0, 0.79), 0.04, shell)

  for side in [1.0, -1.0] {
    model.add_solid(egg, (side * 0.075, 0), (side * 0.005, 0.15), 0.036, shell)
    model.add_solid(egg, (side * 0.15, 0.03), (side * 0.01, 0.15), 0.034, pale)
    for leg in 0..4 {
      hip = 0.41 + 0.042 * F64(leg)
      knee = (side * 0.17, hip - 0.02 + 0.012 * F64(leg))
      model.add_solid(rod, (side * 0.06, hip), knee, 0.011, dark)
      model.add_solid(
        cone,
        knee,
        (knee.0 + side * (0.04 + 0.015 * F64(leg)), knee.1 - 0.075),
        0.011,
        dark,
      )
    }

    model.add_solid(egg, (side * 0.05, 0.58), (side * 0.22, 0.66), 0.032, dark)
    model.add_solid(egg, (side * 0.19, 0.63), (side * 0.24, 0.75), 0.034, dark)
    model.add_solid(egg, (side * 0.22, 0.7), (side * 0.255, 0.89), 0.075, shell)
    model.add_solid(egg, (side * 0.3, 0.79), (side * 0.27, 1), 0.04, pale)
    model.add_solid(egg, (side * 0.215, 0.8), (side * 0.17, 0.97), 0.027, pale)
    model.add_solid(egg, (side * 0.042, 0.7), (side * 0.054, 0.745), 0.02, srgb(0x300808))
    model.add_solid(cone, (side * 0.015, 0.72), (side * 0.1, 0.99), 0.009, dark)
  }

  model.triangles
}
