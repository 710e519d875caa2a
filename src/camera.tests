import random
import shading
import ./canvas { Surface }
import ./samples { depth_along }

const landmark = Surface { color: shading.white, is_landmark: true }
const origin: Point = vec3(0.0, 0.0, 0.0)
const east: Point = vec3(1.0, 0.0, 0.0)

// A square sign, 10 m on a side, that stands to the left of a driver who's heading east.
fn sign_at(distance: F64) -> List<Cluster> {
  mesh.clusters(
    mesh.quad(
      vec3(distance, 0, 0),
      vec3(distance, 10, 0),
      vec3(distance, 10, 10),
      vec3(distance, 0, 10),
      landmark,
    )
  )
}

test "a sign twice as far has a quarter of the pixels, and one behind has none" {
  camera = Camera(origin, east, 200, 100, 90)
  for (distance, pixels) in [(50.0, 400), (100.0, 100), (-50.0, 0)] {
    shapes = camera.project(sign_at(distance), camera.view)
    expect canvas.paint(shapes, camera.view).landmark_pixels() == pixels
  }
}

test "what's up and to the driver's left is up and to the left in the view" {
  camera = Camera(origin, east, 200, 100, 90)
  expect camera.project(sign_at(50), camera.view)[0].bounds
    == Window { left: 80, top: 30, right: 100, bottom: 50 }
}

test "a point is in view up to each edge, and never from behind" {
  camera = Camera(origin, east, 200, 100, 90)
  for (y, z) in [(100.0, 0.0), (-100.0, 0.0), (0.0, 50.0), (0.0, -50.0)] {
    expect camera.has_in_view(vec3(100.1, y, z)) and not camera.has_in_view(vec3(99.9, y, z))
  }

  expect not camera.has_in_view(vec3(-100.0, 0.0, 0.0)) and not camera.has_in_view(origin)
}

fn scatter(edit rng: random.Rng, reach: F64) -> Point {
  vec3(rng.float() - 0.5, rng.float() - 0.5, rng.float() - 0.5) * (2 * reach)
}

fn expect_rays_agree(camera: Camera, window: Window, clusters: [Cluster], triangles: [Triangle]) {
  for line, row in canvas.paint(camera.project(clusters, window), window).rows {
    for column, hit in row {
      ray = camera.ray(window.left + column, window.top + line)
      nearest =
        triangles.filter_map(met => depth_along(ray, camera.eye, met)).min_by(depth => depth)
      expect (hit is none) == (nearest is none)
      if hit is some(shown) and nearest is some(depth) { expect shown.depth.is_near(depth, 1e-6) }
    }
  }
}

test "any window shows what a ray through each of its pixels meets first" (seed: u32) {
  var rng = random.new(u64(seed)), triangles = List<Triangle>()
  for _ in 0..12 {
    center = scatter(edit rng, 20)
    (a, b, c) = (scatter(edit rng, 15), scatter(edit rng, 15), scatter(edit rng, 15))
    triangles.push(mesh.triangle(center + a, center + b, center + c, landmark))
  }

  camera = Camera(scatter(edit rng, 10), scatter(edit rng, 1), 16, 12, 20 + 100 * rng.float())
  (left, top) = (rng.below(16), rng.below(12))
  window = Window { left, top, right: rng.between(left, 16), bottom: rng.between(top, 12) }
  clusters = triangles.flat_map(alone => mesh.clusters([alone]))
  expect_rays_agree(camera, window, clusters, triangles)
}

// Small triangles are bunched anywhere around the driver, so that clusters lie across the view's
// edges, beside the driver and around the eye.
test "passing over clusters loses no pixel" (seed: u32) {
  var rng = random.new(u64(seed)), triangles = List<Triangle>(), clusters = List<Cluster>()
  for _ in 0..12 {
    (middle, spread) = (scatter(edit rng, 12), 6 * rng.float())
    var bunch = List<Triangle>()
    for _ in 0..4 {
      center = middle + scatter(edit rng, spread)
      (a, b, c) = (scatter(edit rng, 3), scatter(edit rng, 3), scatter(edit rng, 3))
      bunch.push(mesh.triangle(center + a, center + b, center + c, landmark))
    }

    clusters += mesh.clusters(bunch)
    triangles += bunch
  }

  camera = Camera(origin, scatter(edit rng, 1), 24, 16, 10 + 130 * rng.float())
  expect_rays_agree(camera, camera.view, clusters, triangles)
}

// The sphere may be anywhere, even around the eye.
test "a cluster's bounds hold every pixel whose ray meets its sphere" (seed: u32) {
  var rng = random.new(u64(seed))
  camera = Camera(origin, scatter(edit rng, 1), 48, 32, 10 + 130 * rng.float())
  (center, radius) = (scatter(edit rng, 10), 8 * rng.float())
  bounds = camera.bounds_of(Cluster { center, radius, triangles: [] })
  for y in 0..32 {
    for x in 0..48 {
      way = camera.ray(x, y).normalize_or_zero()
      closest = way * max(center.dot(way), 0)
      if (closest - center).length() < radius { expect bounds is some(held) and held.has(x, y) }
    }
  }
}
