// The owner's description of the road and what stands beside it. Lengths are in meters.
//
// A place is given by `at`, its distance along the road, and `offset`, its distance to the right of
// the center line. Right and left are always those of an outbound driver.
import json { Json }
import unicode

// The land is only built so far from the road, and these keep everything on it.
pub const max_offset = 2000.0
pub const max_hill_radius = 1000.0

type Offset = F64 where it.abs() <= max_offset, "must be from -2000 to 2000 m"
type HillRadius = F64 where 5 <= it <= max_hill_radius, "must be from 5 to 1000 m"
pub type Extent = F64 where 0.1 <= it <= 500, "must be from 0.1 to 500 m"
type Lift = F64 where 0 <= it <= 500, "must be from 0 to 500 m"
type Length = F64 where 10 <= it <= 50_000, "must be from 10 to 50000 m"
type Turn = F64 where it.abs() <= 360, "must be from -360 to 360 degrees"
type Speed = F64 where 1 <= it <= 300, "must be from 1 to 300 km/h"
type RoadWidth = F64 where 3 <= it <= 20, "must be from 3 to 20 m"
type EyeHeight = F64 where 0.5 <= it <= 5, "must be from 0.5 to 5 m"
type FieldOfView = F64 where 10 <= it <= 140, "must be from 10 to 140 degrees"
type Seconds = F64 where 0 <= it <= 3600, "must be from 0 to 3600 seconds"
type Name = Text where not it.is_blank(), "can't be blank"
type PixelCount = Int where it >= 1
type ViewSize = Int where 16 <= it <= 4096
pub type FrameRate = Int where 1 <= it <= 100

pub table Side | sign: F64 {
  left         | -1
  right        | 1
}

pub const max_grade = 0.3
pub const min_bend_radius = 15.0

// `turn` is in degrees to the right, and `rise` is the height gained, both over the whole stretch.
pub data Stretch {
  length: Length,
  turn: Turn = 0,
  rise: F64 = 0,
  speed: Speed?,
  inbound_speed: Speed?,
}
  where rise.abs() <= max_grade * length, "is steeper than 30%",
    turn.abs().to_radians() * min_bend_radius <= length, "bends on a radius of under 15 m"

type Stretches = List<Stretch> where not it.is_empty(), "needs at least one stretch"

pub data RoadPlan {
  speed: Speed,
  stretches: Stretches,
  width: RoadWidth = 7,
  drive_on: Side = :right,
}

pub fn RoadPlan.length(self) -> F64 { @stretches.sum(stretch => stretch.length) }

pub data Turnoff { at: F64, side: Side = :right }
pub data Hill { at: F64, offset: Offset, height: Extent, radius: HillRadius }

pub type TreeKind = pine | maple

// With `until`, it's a row of trees that follows the road, and `spacing` is measured along the row
// itself. With `keep`, it's never cut.
pub data Trees {
  at: F64,
  offset: Offset,
  height: Extent = 12,
  kind: TreeKind = :pine,
  until: F64? = none,
  spacing: Extent = 8,
  keep: Bool = false,
} where (until else at) >= at, "has its `until` before its `at`"

// Its length runs along the road, and its height is to the ridge.
pub data Barn {
  at: F64,
  offset: Offset,
  length: Extent = 18,
  width: Extent = 10,
  height: Extent = 9,
}

// `lift` is the height of a post under the lobster.
pub data Site { name: Name, at: F64, offset: Offset, lift: Lift = 0 }

type Sites = List<Site> where not it.is_empty(), "needs at least one site"

pub data Landmark { height: Extent, required_pixels: PixelCount, seconds_to_notice: Seconds = 2 }

pub data View {
  width: ViewSize = 640,
  height: ViewSize = 360,
  field_of_view: FieldOfView = 60,
  eye_height: EyeHeight = 1.2,
  frames_per_second: FrameRate = 10,
}

pub data Scene {
  road: RoadPlan,
  turnoff: Turnoff,
  landmark: Landmark,
  sites: Sites,
  hills: List<Hill> = [],
  trees: List<Trees> = [],
  barns: List<Barn> = [],
  view: View = View {},
}

Scene is Json

pub data InvalidScene { message: Text }

fn RoadPlan.check_along(self, path: Str, at: F64) {
  // Decimal lengths don't add up exactly, and the road's very end is a fair place to name.
  if 0 <= at <= @length() + 1e-6 { return }
  fail InvalidScene {
    message: "\"{path}\": must be from 0 to the road's {@length().round_to(3)} m",
  }
}

// `clearance.check_road` would refuse these offsets too, and is what keeps the whole road clear.
// But this mistake shows in the entry's own numbers. So it's reported in turn with the other
// fields' mistakes, before the road is laid out, and with no place, since that's just the entry's
// `at`.
fn RoadPlan.check_beside(self, path: Str, at: F64, offset: F64, width: F64 = 0) {
  @check_along("{path}.at", at)
  if offset.abs() - width / 2 <= @width / 2 {
    fail InvalidScene { message: "\"{path}.offset\": puts it on the road" }
  }
}

fn Scene.check(self) {
  @road.check_along("turnoff.at", @turnoff.at)
  for index, hill in @hills { @road.check_along("hills[{index}].at", hill.at) }
  for index, barn in @barns {
    @road.check_beside("barns[{index}]", barn.at, barn.offset, barn.width)
  }

  for index, trees in @trees {
    @road.check_beside("trees[{index}]", trees.at, trees.offset)
    if trees.until is some(until) { @road.check_along("trees[{index}].until", until) }
  }

  var names = Set<Text>()
  for index, site in @sites {
    @road.check_beside("sites[{index}]", site.at, site.offset)
    if not names.add(unicode.name_key(site.name)) {
      fail InvalidScene { message: "\"sites[{index}].name\": is already another site's" }
    }
  }
}

// An unknown field is refused, since a misspelled "trees" would otherwise clear the view.
pub fn parse(source: [u8]) -> Scene {
  scene = json.decode_strict<Scene>(source, accepts_non_finite: false) catch e {
    fail InvalidScene { message: "{e}" }
  }

  scene.check()
  scene
}
