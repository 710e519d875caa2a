// Finds the warning that each site would give with a smaller or a bigger lobster.
import ./results { Outcome }
import ./scene { Extent, Landmark, Scene, Site }
import ./survey { Finding }
import ./world { World }

// A site's warning at each of the heights, in frames.
pub data Row { site: Site, warnings: List<Size> }
pub data Comparison { heights: List<Extent>, rows: List<Row> }

fn with_height(height: Extent, described: Scene) -> Scene {
  Scene { ..described, landmark: Landmark { ..described.landmark, height } }
}

// Whether it's the longer of the two directions' warnings, for a lobster of this height at the
// site.
spec fn is_warning(
  frames: Int,
  height: Extent,
  site: Site,
  described: Scene,
  standing: World,
) -> Bool {
  opaque

  any found: Finding {
    found.is_measured_for(standing.statue_at(site, height), standing, described)
      and frames == survey.longest_sighting(found)
  }
}

// The finding is for the scene's own height, in the world that's left standing.
fn warning_at(height: Extent, finding: Finding, described: Scene, standing: World) -> Size {
  proved require finding.is_measured_in(standing, described)
  claim is_warning(result, height, finding.site, described, standing)
  claim if height == described.landmark.height { result == survey.longest_sighting(finding) }

  if height == described.landmark.height { return finding.score().warning() }
  survey.try_site(finding.site, with_height(height, described), standing).score().warning()
}

// Whether the row has the site's warning at each height, and the finding's own at the scene's.
spec fn Row.is_for(
  self,
  finding: Finding,
  heights: [Extent],
  described: Scene,
  standing: World,
) -> Bool {
  identical(@site, finding.site)
    and @warnings.size == heights.size
    and every column, height in heights {
      is_warning(@warnings[column], height, @site, described, standing)
        and if height == described.landmark.height {
          @warnings[column] == survey.longest_sighting(finding)
        }
    }
}

fn row_for(finding: Finding, heights: [Extent], described: Scene, standing: World) -> Row {
  proved require finding.is_measured_in(standing, described)
  claim result.is_for(finding, heights, described, standing)

  Row {
    site: finding.site,
    warnings: heights.map(height => warning_at(height, finding, described, standing)),
  }
}

// A site's plan is carried out at every height, though another plan might suit that one better.
pub fn make(heights: [Extent], ranked: [Outcome], described: Scene, built: World) -> Comparison {
  proved require every outcome in ranked { outcome.is_measured_in(built, described) }
  claim identical(result.heights, heights) and result.rows.size == ranked.size
  claim every rank, outcome in ranked {
    result.rows[rank].is_for(outcome.finding, heights, described, outcome.standing_in(built))
  }

  rows = ranked.map(outcome => {
    row_for(outcome.finding, heights, described, outcome.cleared(built) else built)
  })

  Comparison { heights, rows }
}

// A site's figure for a height is the same whichever other heights are listed.
pub proof fn other_heights_change_nothing(
  one: Row,
  these: [Extent],
  other: Row,
  those: [Extent],
  finding: Finding,
  described: Scene,
  standing: World,
) {
  require one.is_for(finding, these, described, standing)
    and other.is_for(finding, those, described, standing)
  claim every here, height in these, there, same in those {
    if height == same { one.warnings[here] == other.warnings[there] }
  } by {
    warnings_agree(
      one.warnings[here],
      other.warnings[there],
      height,
      finding.site,
      described,
      standing,
    )
  }
}

proof fn warnings_agree(
  one: Int,
  other: Int,
  height: Extent,
  site: Site,
  described: Scene,
  standing: World,
) {
  require is_warning(one, height, site, described, standing)
    and is_warning(other, height, site, described, standing)
  claim one == other

  spec statue = standing.statue_at(site, height)
  prove every here: Finding, there: Finding {
    if here.is_measured_for(statue, standing, described)
        and there.is_measured_for(statue, standing, described) {
      survey.longest_sighting(here) == survey.longest_sighting(there)
    }
  } by {
    survey.trips_agree(
      here.outbound, there.outbound, statue, :outbound, described, described, standing,
    )
    survey.trips_agree(
      here.inbound, there.inbound, statue, :inbound, described, described, standing,
    )
  }
}
