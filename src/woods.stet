// The trees that may be cut, and the warnings that a site would give without some of them.
import parallel
import ./camera { Camera }
import ./canvas { Canvas, Shape }
import ./choices { Choice, max_groves }
import ./drive { Direction, Drive }
import ./mesh { Cluster }
import ./patches { Patch }
import ./ranking { Score }
import ./road { Road }
import ./scene { InvalidScene, Scene, Site, Trees }
import ./sightings
import ./survey { Finding, Trip }
import ./world { Statue, World }

// An entry in the scene's `trees` that isn't kept, and the number of trees in it.
pub data Grove { entry: Size, trees: Size }
pub type Groves = List<Grove> where it.size <= max_groves

// Whether the groves are just the entries that aren't kept, in order, each with all of its trees.
pub spec fn are_groves_of(groves: [Grove], rows: [Trees], route: Road) -> Bool {
  (every grove in groves {
    grove.entry < rows.size
      and not rows[grove.entry].keep
      and grove.trees == world.places_of(rows[grove.entry], route).size
  })
    and (every later in 0..groves.size, earlier in 0..later {
      groves[earlier].entry < groves[later].entry
    })
    and every entry, row in rows {
      if not row.keep {
        any grove in groves { grove.entry == entry }
      }
    }
}

// `clusters` has the scenery of each grove, and `cleared` is the world with all of them cut.
pub type Woods { pub readonly groves: Groves, clusters: List<List<Cluster>>, cleared: World }

// Whether the cluster is one of these, or has nothing to draw.
spec fn is_in(cluster: Cluster, clusters: [Cluster]) -> Bool {
  cluster.triangles.size == 0 or any other in clusters { identical(cluster, other) }
}

// Whether `standing` has just the cleared world and the groves that aren't cut.
spec fn Woods.leaves(self, cut: Choice, standing: World) -> Bool {
  @clusters.size <= max_groves
    and (every cluster in @cleared.scenery { is_in(cluster, standing.scenery) })
    and (every grove, clusters in @clusters, cluster in clusters {
      mesh.is_scenery(cluster.triangles) and (cut.has(grove) or is_in(cluster, standing.scenery))
    })
    and every cluster in standing.scenery {
      is_in(cluster, @cleared.scenery)
        or any grove, clusters in @clusters { not cut.has(grove) and is_in(cluster, clusters) }
    }
}

// Whether these are the world's woods.
pub spec fn Woods.are_in(self, built: World) -> Bool {
  @cleared.is_without(built, @groves.map(grove => grove.entry))
    and @clusters.size == @groves.size
    and (every index, grove in @groves { built.has_as_entry(@clusters[index], grove.entry) })
    and every later in 0..@groves.size, earlier in 0..later {
      @groves[earlier].entry != @groves[later].entry
    }
}

pub fn Woods.new(described: Scene, built: World) -> Woods {
  claim fails == (described.trees.count(row => not row.keep) > max_groves)
  claim if succeeds {
    are_groves_of(result.groves, described.trees, built.route) and result.are_in(built)
  }

  var groves = List<Grove>()
  for entry, row in described.trees {
    invariant groves.size == described.trees[..entry].count(earlier => not earlier.keep)

    if not row.keep {
      groves.push(Grove { entry, trees: world.places_of(row, built.route).size })
    }
  }

  if groves.size > max_groves {
    fail InvalidScene {
      message: "\"trees\": has {groves.size} entries that may be cut, and --cut can choose among "
        + "{max_groves}. Give some of them \"keep\": true",
    }
  }

  Woods {
    groves,
    clusters: groves.map(grove => built.clusters_of(grove.entry)),
    cleared: built.without(groves.map(grove => grove.entry)),
  }
}

// The chosen groves' entries, in the scene's order.
pub fn entries_in(cut: Choice, groves: [Grove]) -> List<Size> {
  require groves.size <= max_groves
  claim never panics
  claim every entry in result {
    any index, grove in groves { cut.has(index) and grove.entry == entry }
  }

  claim every index, grove in groves {
    if cut.has(index) { result.has(grove.entry) }
  }

  var entries = List<Size>()
  for index, grove in groves {
    if cut.has(index) { entries.push(grove.entry) }
  }

  entries
}

fn Woods.patches_of(self, statue: Statue, driver: Camera) -> List<Patch> {
  claim every cut: Choice, standing: World {
    if @leaves(cut, standing) {
      patches.total_left(result, cut) == standing.unhidden_pixels(statue, driver)
    }
  }

  view = @cleared.render_around(statue, driver) else return []
  groves = @clusters.map(grove => driver.project(grove, view.window))
  prove every cut: Choice, standing: World {
    if @leaves(cut, standing) {
      patches.shown_in_rows(cut, view, groves, view.rows.size)
        == standing.unhidden_pixels(statue, driver)
    }
  } by {
    spec shapes = standing.all_shapes(statue, driver)
    shapes_are_left(self, cut, standing, statue, driver, view, groves)
    patches.count_is_as_rendered(shapes, cut, view, groves)
    canvas.other_pixels_add_nothing(view.window, driver.view, shapes)
  }

  patches.find(view, groves)
}

// The lobster's patches in each frame before the turnoff's.
type Approach = List<List<Patch>>

fn Woods.approach(self, statue: Statue, direction: Direction, described: Scene) -> Approach {
  spec trip = Drive(described, direction)
  claim result.size == trip.turnoff
  claim every frame, found in result, cut: Choice, standing: World {
    if @leaves(cut, standing) {
      patches.total_left(found, cut)
        == standing.unhidden_pixels(statue, trip.camera_at(frame, described, @cleared.route))
    }
  }

  course = Drive(described, direction)
  parallel.filled_by(course.turnoff, frame => {
    @patches_of(statue, course.camera_at(frame, described, @cleared.route))
  })
}

// Whether the trip's counts before the turnoff are those that the patches give after this cut.
spec fn foretells(approach: Approach, required: Int, cut: Choice, trip: Trip) -> Bool {
  trip.required == required
    and trip.drive.turnoff == approach.size
    and every frame, found in approach { trip.pixels[frame] == patches.total_left(found, cut) }
}

fn warning_after(cut: Choice, approach: Approach, required: Int) -> Size {
  claim every trip: Trip {
    if foretells(approach, required, cut, trip) { result == trip.warning.frames() }
  }

  pixels = approach.map(frame => patches.pixels_left(frame, cut))
  longest = sightings.longest_before(pixels, required, pixels.size)
  prove every trip: Trip {
    if foretells(approach, required, cut, trip) { longest.frames() == trip.warning.frames() }
  } by {
    prove sightings.is_unbroken(trip.pixels, required, longest.start, longest.end)
  }

  longest.frames()
}

// All that it takes to score one site after any choice of groves is cut.
pub type Outlook { outbound: Approach, inbound: Approach, required: Int }

pub spec fn Outlook.foretells(self, cut: Choice, finding: Finding) -> Bool {
  foretells(@outbound, @required, cut, finding.outbound)
    and foretells(@inbound, @required, cut, finding.inbound)
}

// Whether the finding is what's measured for the site once the choice is cut from the world.
pub spec fn is_outcome(
  finding: Finding,
  cut: Choice,
  site: Site,
  groves: Groves,
  described: Scene,
  built: World,
) -> Bool {
  opaque

  identical(finding.site, site)
    and finding.is_measured_in(built.without(entries_in(cut, groves)), described)
}

pub fn Woods.outlook(self, site: Site, described: Scene) -> Outlook {
  claim every built: World, cut: Choice, finding: Finding {
    if @are_in(built) and is_outcome(finding, cut, site, @groves, described, built) {
      result.foretells(cut, finding)
    }
  } by {
    cutting_leaves_the_rest(self, built, cut, built.without(entries_in(cut, @groves)))
  }

  statue = @cleared.statue_at(site, described.landmark.height)
  Outlook {
    outbound: @approach(statue, :outbound, described),
    inbound: @approach(statue, :inbound, described),
    required: described.landmark.required_pixels,
  }
}

pub fn Outlook.score_after(self, cut: Choice) -> Score {
  claim every finding: Finding {
    if @foretells(cut, finding) { result == finding.score() }
  }

  Score {
    outbound: warning_after(cut, @outbound, @required),
    inbound: warning_after(cut, @inbound, @required),
  }
}

proof fn cutting_leaves_the_rest(cuttable: Woods, built: World, cut: Choice, standing: World) {
  require cuttable.are_in(built) and standing.is_without(built, entries_in(cut, cuttable.groves))
  claim cuttable.leaves(cut, standing)
}

spec fn has_shape(shapes: [Shape], shape: Shape) -> Bool {
  any other in shapes { identical(other, shape) }
}

proof fn shapes_come_from_clusters(driver: Camera, clusters: [Cluster]) {
  claim every shape in driver.all_shapes(clusters) {
    any cluster in clusters {
      cluster.triangles.size > 0 and has_shape(driver.shapes_in(cluster), shape)
    }
  }

  claim every cluster in clusters, shape in driver.shapes_in(cluster) {
    has_shape(driver.all_shapes(clusters), shape)
  }
}

// What `leaves` says of the clusters holds for their shapes in a view.
proof fn shapes_are_left(
  cuttable: Woods,
  cut: Choice,
  standing: World,
  statue: Statue,
  driver: Camera,
  view: Canvas,
  groves: [List<Shape>],
) {
  spec lobster = driver.all_shapes(statue.clusters)
  spec fixed = driver.all_shapes(cuttable.cleared.scenery)
  spec left = driver.all_shapes(standing.scenery)

  require cuttable.leaves(cut, standing)
  require identical(
    view.shapes,
    fixed.filter(shape => shape.bounds.overlaps(view.window)) + lobster,
  )
  require groves.size == cuttable.clusters.size and every grove, shapes in groves {
    identical(
      shapes,
      driver.all_shapes(cuttable.clusters[grove])
        .filter(shape => shape.bounds.overlaps(view.window)),
    )
  }

  claim patches.is_left(standing.all_shapes(statue, driver), cut, view, groves)

  prove every shape in fixed { has_shape(left, shape) } by {
    shapes_come_from_clusters(driver, cuttable.cleared.scenery)
    shapes_come_from_clusters(driver, standing.scenery)
  }

  prove every grove, clusters in cuttable.clusters {
    every shape in driver.all_shapes(clusters) {
      not shape.surface.is_landmark and (cut.has(grove) or has_shape(left, shape))
    }
  } by {
    shapes_come_from_clusters(driver, clusters)
    shapes_come_from_clusters(driver, standing.scenery)
  }

  prove every shape in left {
    has_shape(fixed, shape) or any grove, clusters in cuttable.clusters {
      not cut.has(grove) and has_shape(driver.all_shapes(clusters), shape)
    }
  } by {
    shapes_come_from_clusters(driver, standing.scenery)
    shapes_come_from_clusters(driver, cuttable.cleared.scenery)
    prove every clusters in cuttable.clusters {
      every cluster in clusters, piece in driver.shapes_in(cluster) {
        has_shape(driver.all_shapes(clusters), piece)
      }
    } by {
      shapes_come_from_clusters(driver, clusters)
    }
  }

  prove every shape in view.shapes { has_shape(left + lobster, shape) }
  prove every grove, shapes in groves, shape in shapes {
    not shape.surface.is_landmark and (cut.has(grove) or has_shape(left + lobster, shape))
  }

  prove every shape in left {
    if shape.bounds.overlaps(view.window) {
      has_shape(view.shapes, shape)
        or any grove, shapes in groves { not cut.has(grove) and has_shape(shapes, shape) }
    }
  }

  prove every shape in lobster { has_shape(view.shapes, shape) }
}
