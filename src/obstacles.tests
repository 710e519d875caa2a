// Scenes with something that's nearly in the way, and slow models of whether it is. The models try
// the road every 4 cm.
import random
import vectors { vec3 }
import ./ground { Ground }
import ./mesh { Point, Triangle }
import ./models { Stance }
import ./road { Road }
import ./samples { between, depth_along, scene_of, stretch }
import ./scene { Barn, Hill, RoadPlan, Scene, Site, Trees, View }

// What a model says of one entry in a scene. `near` has the places where it's 10 cm away or less.
pub data Verdict { entry: Text, is_in_the_way: Bool, near: List<F64> }

pub type Kind = sites | trees | barns

fn places_along(route: Road) -> List<F64> {
  gaps = (route.length / 0.04).ceil().to_int() else panic("a road's length is finite")
  List.filled_by(gaps + 1, index => route.length * F64(index) / F64(gaps))
}

// The length of the row's own line, from its first tree as far as `at`. Beside a bend, it's an arc
// about the bend's center.
fn length_of(row: Trees, at: F64, plan: RoadPlan) -> F64 {
  var meters = 0.0, from = 0.0
  for part in plan.stretches {
    covered = (at - from).clamp(0, part.length) - (row.at - from).clamp(0, part.length)
    radius = part.length / part.turn.to_radians()
    meters += if part.turn == 0 {
      covered
    } else {
      (covered / radius * (radius - row.offset)).abs()
    }

    from += part.length
  }

  meters
}

// The place of each tree in a row, found by halving.
pub fn trunks_of(row: Trees, plan: RoadPlan) -> List<F64> {
  var places: List<F64> = [row.at]
  end = row.until else row.at
  while F64(places.size) * row.spacing <= length_of(row, end, plan) {
    var short = row.at, far = end
    for _ in 0..50 {
      middle = (short + far) / 2
      if length_of(row, middle, plan) < F64(places.size) * row.spacing {
        short = middle
      } else {
        far = middle
      }
    }

    places.push(far)
  }

  places
}

// What's tried beside a road. It's the second entry of its kind, after one that's far away.
type Thing = site(Site) | row(Trees) | barn(Barn)

fn Thing.moved_to(self, offset: F64) -> Thing {
  match self {
    :site(site) => :site(Site { ..site, offset })
    :row(row) => :row(Trees { ..row, offset })
    :barn(barn) => :barn(Barn { ..barn, offset })
  }
}

fn Thing.entry(self) -> Str {
  match self {
    :site(_) => "sites[1]"
    :row(_) => "trees[1]"
    :barn(_) => "barns[1]"
  }
}

// The scene's one site has to be far away already.
fn Thing.added_to(self, bare: Scene) -> Scene {
  match self {
    :site(site) => Scene { ..bare, sites: bare.sites + [site] }
    :row(row) => Scene { ..bare, trees: [Trees { at: row.at, offset: 1000 }, row] }
    :barn(barn) => Scene { ..bare, barns: [Barn { at: barn.at, offset: 1000 }, barn] }
  }
}

// Where each of its parts is on the map, at the road's own height. Only a row has more than one.
fn Thing.stances(self, plan: RoadPlan) -> List<Stance> {
  (places, offset): (List<F64>, F64) = match self {
    :site(site) => ([site.at], site.offset)
    :row(row) => (trunks_of(row, plan), row.offset)
    :barn(barn) => ([barn.at], barn.offset)
  }

  route = Road(plan)
  places.map(at => Stance { foot: route.spot(at).beside(offset), ahead: route.spot(at).ahead })
}

// The length and width of each part on the map.
fn Thing.floor(self) -> (F64, F64) {
  if self is :barn(barn) { (barn.length, barn.width) } else { (0, 0) }
}

// The triangles of each part, as it stands on the land.
fn Thing.solids(self, bare: Scene, land: Ground) -> List<List<Triangle>> {
  height = bare.landmark.height
  @stances(bare.road).map(level => {
    stance = Stance { ..level, foot: land.under(level.foot) }
    match self {
      :site(site) => {
        raised = Stance { ..stance, foot: stance.foot + vec3(0.0, 0.0, site.lift) }
        models.post(stance, site.lift, height) + models.lobster(raised, height)
      }
      :row(row) => models.tree(stance, row.kind, row.height, 0)
      :barn(barn) => models.barn(stance, barn)
    }
  })
}

// A road of any width that comes back on itself, above or below, with a view that's quick to draw.
fn winding_scene(edit rng: random.Rng) -> Scene {
  var plan = samples.wild_plan(edit rng)
  plan.width = between(edit rng, 3, 20)
  plan.drive_on = if rng.chance(0.5) { :left } else { :right }
  turn = between(edit rng, 120, 270) * if rng.chance(0.5) { -1.0 } else { 1.0 }
  plan.stretches.push(stretch(75, turn, between(edit rng, -15, 15)))
  plan.stretches.push(stretch(between(edit rng, 10, 60)))
  var described = scene_of(plan, plan.length() * rng.float())
  described.sites[0].offset = 1000
  described.view = View {
    width: 16,
    height: 16,
    frames_per_second: 1,
    eye_height: between(edit rng, 0.5, 5),
  }

  described
}

// Whether the thing is on the road.
fn on_the_map(thing: Thing, plan: RoadPlan) -> Verdict {
  var verdict = Verdict { entry: thing.entry(), is_in_the_way: false, near: [] }
  (route, floor) = (Road(plan), thing.floor())
  middles = thing.stances(plan).map(stance => (stance.foot.xy(), stance.ahead))
  for at in places_along(route) {
    center = route.spot(at).position.xy()
    for (middle, ahead) in middles {
      along = (center - middle).dot(ahead).clamp(-floor.0 / 2, floor.0 / 2)
      across = (center - middle).dot(ahead.perpendicular()).clamp(-floor.1 / 2, floor.1 / 2)
      closest = middle + ahead * along + ahead.perpendicular() * across
      distance = (closest - center).length()
      if distance <= route.width / 2 { verdict.is_in_the_way = true }
      if distance <= route.width / 2 + 0.1 { verdict.near.push(at) }
    }
  }

  verdict
}

// If the thing is in the way at just one of two offsets, returns it moved to one between them at
// which it only just is, and to one that's 20 cm further out.
fn either_side(
  thing: Thing,
  one: F64,
  other: F64,
  is_in_the_way: fn(Thing) -> Bool,
) -> List<Thing>? {
  var inside = one, outside = other
  if not is_in_the_way(thing.moved_to(inside)) { swap(edit inside, edit outside) }
  if not is_in_the_way(thing.moved_to(inside)) or is_in_the_way(thing.moved_to(outside)) {
    return none
  }

  while (inside - outside).abs() > 0.01 {
    middle = (inside + outside) / 2
    if is_in_the_way(thing.moved_to(middle)) { inside = middle } else { outside = middle }
  }

  [inside, outside + (outside - inside).sign() * 0.2].map(offset => thing.moved_to(offset))
}

// Returns a scene, and the model's verdict on it, for each side of the road's edge. The thing
// that's tried is well clear of the road at its own `at`, and is too small to reach a driver.
pub fn either_side_of_the_edge(edit rng: random.Rng, kind: Kind) -> List<(Scene, Verdict)> {
  loop {
    var bare = winding_scene(edit rng)
    bare.landmark.height = 1
    end = bare.road.length()
    at = end * rng.float()
    (length, width) = (between(edit rng, 1, 60), between(edit rng, 1, 30))
    thing: Thing = match kind {
      :sites => :site(Site { name: "Tried", at, offset: 0 })
      :trees => :row(Trees { at, offset: 0, height: 1, until: min(at + 40, end), spacing: 13 })
      :barns => :barn(Barn { at, offset: 0, length, width })
    }

    side = if rng.chance(0.5) { -1.0 } else { 1.0 }
    start = bare.road.width / 2 + thing.floor().1 / 2 + 0.5
    (one, other) = (side * start, side * (start + between(edit rng, 0, 40)))
    both = either_side(thing, one, other, moved => { on_the_map(moved, bare.road).is_in_the_way })
      else continue

    return both.map(moved => (moved.added_to(bare), on_the_map(moved, bare.road)))
  }
}

// Each place, with a driver's eye there, for both lanes.
fn eyes_along(described: Scene) -> List<(F64, Point)> {
  route = Road(described.road)
  places_along(route).flat_map(at => [-0.25, 0.25].map(lane => {
    (at, route.spot(at).beside(lane * route.width) + vec3(0.0, 0.0, described.view.eye_height))
  }))
}

// Whether the point is within 10 cm of the box around the corners.
fn is_by(point: Point, corners: [Point]) -> Bool {
  [0, 1, 2].all(
    axis => corners.any(corner => corner.component(axis) <= point.component(axis) + 0.1)
      and corners.any(corner => corner.component(axis) >= point.component(axis) - 0.1)
  )
}

fn normal_of(piece: Triangle) -> Point { (piece.b - piece.a).cross(piece.c - piece.a) }

// A ray from inside leaves more solids than it enters.
fn is_inside(eye: Point, triangles: [Triangle]) -> Bool {
  ray = vec3(0.6, 0.8, 0.0)
  level = triangles.filter(
    piece => (piece.a.z < eye.z) != (piece.b.z < eye.z)
      or (piece.a.z < eye.z) != (piece.c.z < eye.z)
  )
  met = level.filter(piece => depth_along(ray, eye, piece) is not none)
  met.sum(piece => normal_of(piece).dot(ray).sign()) > 0
}

fn is_within_10_cm(eye: Point, piece: Triangle) -> Bool {
  normal = normal_of(piece).normalize_or_zero()
  [normal, -normal].any(ray => depth_along(ray, eye, piece) is some(depth) and depth <= 0.1)
    or [(piece.a, piece.b), (piece.b, piece.c), (piece.c, piece.a)].any(((from, to)) => {
      share = ((eye - from).dot(to - from) / (to - from).length_squared()).clamp(0, 1)
      (from.mix(to, share) - eye).length() <= 0.1
    })
}

// The places where `is_met` holds of an eye. Only those that are by the triangles are tried.
fn places_where(
  eyes: [(F64, Point)],
  triangles: [Triangle],
  is_met: fn(Point) -> Bool,
) -> List<F64> {
  var low = triangles[0].a, high = triangles[0].a
  for corner in triangles.flat_map(piece => [piece.a, piece.b, piece.c]) {
    low = low.min(corner)
    high = high.max(corner)
  }

  eyes.filter(((_, eye)) => is_by(eye, [low, high]) and is_met(eye)).map(((at, _)) => at)
}

// Whether one of the eyes passes through the thing.
fn in_the_lanes(thing: Thing, bare: Scene, land: Ground, eyes: [(F64, Point)]) -> Verdict {
  var verdict = Verdict { entry: thing.entry(), is_in_the_way: false, near: [] }
  for solid in thing.solids(bare, land) {
    inside = places_where(eyes, solid, eye => is_inside(eye, solid))
    if not inside.is_empty() { verdict.is_in_the_way = true }
    verdict.near += inside
    verdict.near += places_where(eyes, solid, eye => solid.any(piece => {
      is_by(eye, [piece.a, piece.b, piece.c]) and is_within_10_cm(eye, piece)
    }))
  }

  verdict
}

pub type Reacher = pine | maple | lobster | post

// Returns a scene, and the model's verdict on it, for each side of a driver's eye. The thing that's
// tried stands off the road, and on a hillside.
pub fn either_side_of_an_eye(edit rng: random.Rng, kind: Reacher) -> List<(Scene, Verdict)> {
  loop {
    var bare = winding_scene(edit rng)
    at = bare.road.length() * rng.float()
    side = if rng.chance(0.5) { -1.0 } else { 1.0 }
    height = between(edit rng, 5, if kind is :post { 200 } else { 40 })
    lift = if kind is :post { 30.0 } else { between(edit rng, 0, 2) }
    bare.landmark.height = height
    bare.hills = [Hill { at, offset: side * 40, height: 5, radius: 60 }]
    row = Trees { at: max(at - 30, 0), offset: 0, height, until: at, spacing: 29 }
    thing: Thing = match kind {
      :pine => :row(Trees { ..row, kind: :pine })
      :maple => :row(Trees { ..row, kind: :maple })
      :lobster | :post => :site(Site { name: "Tried", at, offset: 0, lift })
    }

    (land, eyes) = (Ground(Road(bare.road), bare.hills), eyes_along(bare))
    start = bare.road.width / 2 + 0.4
    both = either_side(thing, side * start, side * (start + 15), moved => {
      moved.solids(bare, land).any(solid => {
        not places_where(eyes, solid, eye => is_inside(eye, solid)).is_empty()
      })
    }) else continue

    if both.any(moved => not on_the_map(moved, bare.road).near.is_empty()) { continue }
    return both.map(moved => (moved.added_to(bare), in_the_lanes(moved, bare, land, eyes)))
  }
}
