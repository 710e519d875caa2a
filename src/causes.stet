// Says why each frame before the turnoff's is or isn't a sighting.
import parallel
import ./camera { Camera }
import ./scene { Scene, Site }
import ./sightings { is_sighting }
import ./survey { Trip }
import ./world { Statue, World }

pub table Cause | heading: Str {
  seen          | "Seen"
  off_view      | "Off view"
  too_small     | "Too small"
  land          | "Land"
  barns         | "Barns"
  trees         | "Trees"
}

// The world with no trees, and with no trees or barns.
pub type Stripped { treeless: World, bare: World }

pub fn Stripped.new(built: World) -> Stripped {
  Stripped { treeless: built.without_trees(), bare: built.without_trees_or_barns() }
}

// The first cause that fits a frame with this count.
fn Stripped.cause_of(self, pixels: Size, required: Int, statue: Statue, driver: Camera) -> Cause {
  claim (result is :seen) == (pixels >= required)

  if is_sighting(pixels, required) { return :seen }
  if not is_sighting(statue.pixels_alone(driver), required) {
    return if driver.has_in_view(statue.middle) { :too_small } else { :off_view }
  }

  if not is_sighting(@bare.count_pixels(statue, driver), required) { return :land }
  if not is_sighting(@treeless.count_pixels(statue, driver), required) { return :barns }
  :trees
}

// Whether each frame before the turnoff's has one cause, and just the sightings are :seen.
pub spec fn explains(frames: [Cause], trip: Trip) -> Bool {
  frames.size == trip.drive.turnoff
    and every frame, cause in frames { (cause is :seen) == (trip.pixels[frame] >= trip.required) }
}

// The cause of each frame before the turnoff's, on a trip past this site.
pub fn Stripped.explain(self, trip: Trip, site: Site, described: Scene) -> List<Cause> {
  claim explains(result, trip)

  statue = @bare.statue_at(site, described.landmark.height)
  parallel.filled_by(trip.drive.turnoff, frame => {
    driver = trip.drive.camera_at(frame, described, @bare.route)
    @cause_of(trip.pixels[frame], trip.required, statue, driver)
  })
}

// The number of frames with each cause, in the order of `Cause.all`.
pub fn totals(frames: [Cause]) -> List<Size> {
  // Every frame is in exactly one column.
  claim result.size == Cause.all.size and result.sum() == frames.size
  claim every column, cause in Cause.all {
    result[column] == frames.count(each_one => each_one == cause)
  }

  Cause.all.map(cause => frames.count(each_one => each_one == cause))
}
