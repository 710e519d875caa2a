// Drives past every site in both directions, and ranks the sites by what was seen.
import parallel
import ./drive { Direction, Drive }
import ./ranking { Score }
import ./scene { Scene, Site }
import ./sightings { Span }
import ./world { Statue, World }

// One trip past one site. `pixels` has the lobster's count in each frame.
pub type Trip {
  pub readonly drive: Drive,
  pub readonly pixels: List<Size>,
  pub readonly required: Int,
  pub readonly warning: Span,
}
  claim @pixels.size == @drive.places.size
  // The warning is an unbroken sighting before the turnoff, and there's no longer one. Of those
  // that are as long, it's the first.
  claim @warning.end <= @drive.turnoff
  claim sightings.is_unbroken(@pixels, @required, @warning.start, @warning.end)
  claim every start in 0..=@drive.turnoff, end in start..=@drive.turnoff {
    if sightings.is_unbroken(@pixels, @required, start, end) {
      end - start <= @warning.end - @warning.start
        and if end - start == @warning.end - @warning.start { @warning.start <= start }
    }
  }

pub fn Trip.new(take drive: Drive, take pixels: List<Size>, required: Int) -> Trip {
  require pixels.size == drive.places.size
  claim identical(result.drive, old drive) and identical(result.pixels, old pixels)
  claim result.required == required

  warning = sightings.longest_before(pixels, required, drive.turnoff)
  Trip { drive, pixels, required, warning }
}

pub fn Trip.sightings_in_time(self) -> List<Span> {
  claim sightings.is_full_list(result, @pixels, @required, 0, @drive.turnoff)

  sightings.find_all(@pixels, @required, Span { start: 0, end: @drive.turnoff })
}

pub fn Trip.late_sightings(self) -> List<Span> {
  claim sightings.is_full_list(result, @pixels, @required, @drive.turnoff, @pixels.size)

  sightings.find_all(@pixels, @required, Span { start: @drive.turnoff, end: @pixels.size })
}

pub data Finding { site: Site, outbound: Trip, inbound: Trip }

pub spec fn Finding.has(self, site: Site, trip: Trip) -> Bool {
  identical(site, @site) and (identical(trip, @outbound) or identical(trip, @inbound))
}

pub fn Finding.score(self) -> Score {
  claim result.outbound == @outbound.warning.end - @outbound.warning.start
  claim result.inbound == @inbound.warning.end - @inbound.warning.start

  Score { outbound: @outbound.warning.frames(), inbound: @inbound.warning.frames() }
}

// Whether the trip is the scene's drive in this direction, and each frame's count is the number of
// pixels in the driver's whole view where this statue is nearest.
pub spec fn is_measured(
  trip: Trip,
  statue: Statue,
  direction: Direction,
  described: Scene,
  built: World,
) -> Bool {
  trip.drive.direction == direction
    and Drive(described, direction) returns _
    and identical(trip.drive, Drive(described, direction))
    and every frame, count in trip.pixels {
      trip.drive.camera_at(frame, described, built.route) returns _
        and count
          == built.unhidden_pixels(statue, trip.drive.camera_at(frame, described, built.route))
    }
}

// Whether both trips are measured for this statue, with the scene's drives, view and required
// pixels.
pub spec fn Finding.is_measured_for(self, statue: Statue, built: World, described: Scene) -> Bool {
  is_measured(@outbound, statue, :outbound, described, built)
    and is_measured(@inbound, statue, :inbound, described, built)
    and @outbound.required == described.landmark.required_pixels
    and @inbound.required == described.landmark.required_pixels
}

// The same, for the scene's own lobster at the finding's own site.
pub spec fn Finding.is_measured_in(self, built: World, described: Scene) -> Bool {
  opaque

  @is_measured_for(built.statue_at(@site, described.landmark.height), built, described)
}

fn drive_past(statue: Statue, direction: Direction, described: Scene, built: World) -> Trip {
  claim result.required == described.landmark.required_pixels
  claim is_measured(result, statue, direction, described, built)

  course = Drive(described, direction)
  pixels = parallel.filled_by(course.places.size, frame => {
    built.count_pixels(statue, course.camera_at(frame, described, built.route))
  })

  prove every frame, count in pixels {
    count == built.unhidden_pixels(statue, course.camera_at(frame, described, built.route))
  }

  Trip(course, pixels, described.landmark.required_pixels)
}

// Only one lobster will be built, so the other sites stand empty meanwhile.
pub fn try_site(site: Site, described: Scene, built: World) -> Finding {
  claim identical(result.site, site) and result.is_measured_in(built, described)

  statue = built.statue_at(site, described.landmark.height)
  Finding {
    site,
    outbound: drive_past(statue, :outbound, described, built),
    inbound: drive_past(statue, :inbound, described, built),
  }
}

pub spec fn longest_sighting(finding: Finding) -> Int {
  (outbound, inbound) = (finding.outbound.warning, finding.inbound.warning)
  max(outbound.end - outbound.start, inbound.end - inbound.start)
}

// Returns a finding for each site, best first.
pub fn run(described: Scene, built: World) -> List<Finding> {
  // Every site is listed, and none twice.
  claim result.size == described.sites.size
  claim every site in described.sites {
    any finding in result { identical(finding.site, site) }
  }

  // No site is ranked below one with a shorter warning.
  claim every higher in 0..result.size, lower in higher..result.size {
    longest_sighting(result[higher]) >= longest_sighting(result[lower])
  }

  // Ties go by the other direction, and then by the scene's order.
  claim every lower in 0..result.size, higher in 0..lower {
    (above, below) = (result[higher], result[lower])
    ranking.beats(above.score(), below.score())
      or (appears_before(described.sites, above.site, below.site)
        and not ranking.beats(below.score(), above.score()))
  }

  // Each finding has the counts of a lobster at its own site, once for each direction.
  claim every finding in result { finding.is_measured_in(built, described) }

  findings = described.sites.map(site => try_site(site, described, built))
  nothing_cut: List<Size> = List.filled(findings.size, 0)
  ranking.rank(findings.map(finding => finding.score()), nothing_cut).map(index => findings[index])
}

// Take two scenes that differ only in their lists of sites. They build the same world, and a site
// that's in both gets the same counts and the same warnings in each.
pub proof fn other_sites_change_nothing(one: Scene, other: Scene, built: World) {
  require identical(other, Scene { ..one, sites: other.sites })
  claim identical(World(one), World(other))
  claim every here in run(one, built), there in run(other, built) {
    if identical(here.site, there.site) { identical(here, there) }
  }

  prove every here in run(one, built), there in run(other, built) {
    if identical(here.site, there.site) { identical(here, there) }
  } by {
    spec statue = built.statue_at(here.site, one.landmark.height)
    trips_agree(here.outbound, there.outbound, statue, :outbound, one, other, built)
    trips_agree(here.inbound, there.inbound, statue, :inbound, one, other, built)
  }
}

pub proof fn trips_agree(
  here: Trip,
  there: Trip,
  statue: Statue,
  direction: Direction,
  one: Scene,
  other: Scene,
  built: World,
) {
  require identical(other, Scene { ..one, sites: other.sites }) and here.required == there.required
  require is_measured(here, statue, direction, one, built)
  require is_measured(there, statue, direction, other, built)
  claim identical(here, there)

  prove here.pixels == there.pixels
}
