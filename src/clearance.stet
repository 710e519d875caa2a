// Refuses a scene in which something stands in the road, or a driver passes through something.
import vectors { vec2 }
import ./drive { Direction }
import ./mesh { Triangle }
import ./road { Road }
import ./scene { Extent, InvalidScene, Scene }
import ./world { World }

// Anything this close counts as touching. The owner allows up to 10 cm.
const margin = 0.01

// Goes along the road until something is touched, and returns the middle of the part that touches
// it. `gap_at` is the distance to it from a point that moves at most `pace` for each meter of road,
// and is negative inside it. No step is longer than that distance, so none can pass over it.
fn find_contact(route: Road, pace: F64, gap_at: fn(F64) -> F64) -> F64? {
  var at = 0.0, entered: F64? = none
  loop {
    gap = gap_at(at)
    if gap > margin and entered is not none { break }
    if gap <= margin and entered is none { entered = at }
    if at >= route.length { break }
    at = min(at + max(gap.abs(), margin) / pace, route.length)
  }

  entered.map(start => (start + at) / 2)
}

// A place where the road runs over a floor on the map. A foot or a trunk has no length or width.
fn place_on_road(route: Road, at: F64, offset: F64, length: F64 = 0, width: F64 = 0) -> F64? {
  spot = route.spot(at)
  middle = spot.beside(offset).xy()
  find_contact(route, 1, place => {
    away = route.spot(place).position.xy() - middle
    outside = vec2(away.dot(spot.ahead), away.cross(spot.ahead)).abs() - vec2(length, width) * 0.5
    outside.max(vec2(0.0, 0.0)).length() - route.width / 2
  })
}

// A place where this driver's eye passes through the solids.
fn place_in_lane(solids: [Triangle], direction: Direction, described: Scene, route: Road) -> F64? {
  around = mesh.cluster(solids)
  find_contact(route, drive.fastest_pace(route), place => {
    eye = drive.eye_at(route.spot(place), direction, described)
    at_least = (eye - around.center).length() - around.radius
    if at_least > 1 { at_least } else { mesh.signed_distance(solids, eye) }
  })
}

fn place_in_the_way(solids: [Triangle], described: Scene, route: Road) -> F64? {
  claim (result is none)
    == every direction: Direction { place_in_lane(solids, direction, described, route) is none }

  place_in_lane(solids, :outbound, described, route)
    else place_in_lane(solids, :inbound, described, route)
}

fn refusal(entry: Str, fault: Str, at: F64, condition: Str = "") -> InvalidScene {
  InvalidScene { message: "\"{entry}.offset\": puts it {fault} near {at.round()} m{condition}" }
}

// Tries everything against the whole road. What's on it at its own `at` has been refused already,
// by `RoadPlan.check_beside`, so this finds what a bend or another part of the road runs over.
// Height makes no difference, so nothing may stand under a bridge either.
pub fn check_road(described: Scene) {
  spec map = Road(described.road)
  claim succeeds
    == (every site in described.sites { place_on_road(map, site.at, site.offset) is none }
      and every barn in described.barns {
        place_on_road(map, barn.at, barn.offset, barn.length, barn.width) is none
      }
      and every trees in described.trees {
        every at in world.places_of(trees, map) { place_on_road(map, at, trees.offset) is none }
      })

  route = Road(described.road)
  for index, site in described.sites {
    if place_on_road(route, site.at, site.offset) is some(place) {
      fail refusal("sites[{index}]", "on the road", place)
    }
  }

  for index, barn in described.barns {
    if place_on_road(route, barn.at, barn.offset, barn.length, barn.width) is some(place) {
      fail refusal("barns[{index}]", "on the road", place)
    }
  }

  for index, trees in described.trees {
    for at in world.places_of(trees, route) {
      if place_on_road(route, at, trees.offset) is some(place) {
        fail refusal("trees[{index}]", "on the road", place)
      }
    }
  }
}

// Whether neither driver passes through a lobster of this height, or its post, at any site.
spec fn are_lobsters_clear(height: Extent, described: Scene, built: World) -> Bool {
  every site in described.sites {
    place_in_the_way(built.statue_at(site, height).triangles(), described, built.route) is none
  }
}

// `condition` ends the message.
fn check_lobsters(height: Extent, described: Scene, built: World, condition: Str = "") {
  claim succeeds == are_lobsters_clear(height, described, built)

  for index, site in described.sites {
    solids = built.statue_at(site, height).triangles()
    if place_in_the_way(solids, described, built.route) is some(place) {
      fail refusal("sites[{index}]", "in the drivers' way", place, condition)
    }
  }
}

// This tries what's drawn, and the whole of each lane, wherever the frames fall. A barn that's off
// the road can't reach a lane.
pub fn check_lanes(described: Scene, built: World) {
  claim succeeds
    == (are_lobsters_clear(described.landmark.height, described, built)
      and every tree in built.trees {
        place_in_the_way(built.triangles_of(tree), described, built.route) is none
      })

  check_lobsters(described.landmark.height, described, built)
  for tree in built.trees {
    if place_in_the_way(built.triangles_of(tree), described, built.route) is some(place) {
      fail refusal("trees[{tree.entry}]", "in the drivers' way", place)
    }
  }
}

// A lobster of another height may reach a lane that the scene's own leaves clear. That goes for a
// shorter one too, whose claws are lower.
pub fn check_heights(heights: [Extent], described: Scene, built: World) {
  claim succeeds == every height in heights { are_lobsters_clear(height, described, built) }

  for height in heights {
    check_lobsters(height, described, built, ", if it's {height} m tall as in --heights")
  }
}
