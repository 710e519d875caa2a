// The trees that may be cut, and the warnings that a site would give without some of them.
import parallel
import ./camera { Camera }
import ./choices { Choice, max_groves }
import ./drive { Direction, Drive }
import ./mesh { Cluster }
import ./patches { Patch }
import ./ranking { Score }
import ./scene { InvalidScene, Scene, Site, Trees }
import ./sightings
import ./world { Statue, World }

// An entry in the scene's `trees` that isn't kept, and the number of trees in it.
pub data Grove { entry: Size, trees: Size }
pub type Groves = List<Grove> where it.size <= max_groves

// Whether the groves are just the entries that aren't kept, in order, each with all of its trees.
pub spec fn are_groves_of(groves: [Grove], rows: [Trees]) -> Bool {
  (every grove in groves {
    grove.entry < rows.size
      and not rows[grove.entry].keep
      and grove.trees == world.places_of(rows[grove.entry]).size
  })
    and (every later in 0..groves.size, earlier in 0..later {
      groves[earlier].entry < groves[later].entry
    })
    and every entry, row in rows {
      if not row.keep {
        any grove in groves { grove.entry == entry }
      }
    }
}

// `clusters` has the scenery of each grove, and `cleared` is the world with all of them cut.
pub type Woods { pub readonly groves: Groves, clusters: List<List<Cluster>>, cleared: World }

pub fn Woods.new(described: Scene, built: World) -> Woods {
  claim fails == (described.trees.count(row => not row.keep) > max_groves)
  claim if succeeds { are_groves_of(result.groves, described.trees) }

  var groves = List<Grove>()
  for entry, row in described.trees {
    invariant are_groves_of(groves, described.trees[..entry])
    invariant groves.size == described.trees[..entry].count(earlier => not earlier.keep)

    if not row.keep {
      groves.push(Grove { entry, trees: world.places_of(row).size })
    }
  }

  if groves.size > max_groves {
    fail InvalidScene {
      message: "\"trees\": has {groves.size} entries that may be cut, and --cut can choose among "
        + "{max_groves}. Give some of them \"keep\": true",
    }
  }

  Woods {
    groves,
    clusters: groves.map(grove => built.clusters_of(grove.entry)),
    cleared: built.without(groves.map(grove => grove.entry)),
  }
}

// The chosen groves' entries, in the scene's order.
pub fn entries_in(cut: Choice, groves: [Grove]) -> List<Size> {
  require groves.size <= max_groves
  claim never panics
  claim every entry in result {
    any index, grove in groves { cut.has(index) and grove.entry == entry }
  }

  claim every index, grove in groves {
    if cut.has(index) { result.has(grove.entry) }
  }

  var entries = List<Size>()
  for index, grove in groves {
    if cut.has(index) { entries.push(grove.entry) }
  }

  entries
}

fn Woods.patches_of(self, statue: Statue, driver: Camera) -> List<Patch> {
  view = @cleared.render_around(statue, driver) else return []
  patches.find(view, @clusters.map(grove => driver.project(grove, view.window)))
}

// The lobster's patches in each frame before the turnoff's.
type Approach = List<List<Patch>>

fn Woods.approach(self, statue: Statue, direction: Direction, described: Scene) -> Approach {
  course = Drive(described, direction)
  parallel.filled_by(course.turnoff, frame => {
    @patches_of(statue, course.camera_at(frame, described, @cleared.route))
  })
}

fn warning_after(cut: Choice, approach: Approach, required: Int) -> Size {
  pixels = approach.map(frame => patches.pixels_left(frame, cut))
  sightings.longest_before(pixels, required, pixels.size).frames()
}

// All that it takes to score one site after any choice of groves is cut.
pub type Outlook { outbound: Approach, inbound: Approach, required: Int }

pub fn Woods.outlook(self, site: Site, described: Scene) -> Outlook {
  statue = @cleared.statue_at(site, described.landmark.height)
  Outlook {
    outbound: @approach(statue, :outbound, described),
    inbound: @approach(statue, :inbound, described),
    required: described.landmark.required_pixels,
  }
}

pub fn Outlook.score_after(self, cut: Choice) -> Score {
  Score {
    outbound: warning_after(cut, @outbound, @required),
    inbound: warning_after(cut, @inbound, @required),
  }
}
