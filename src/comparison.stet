// Finds the warning that each site would give with a smaller or a bigger lobster.
import ./plans { Plan }
import ./scene { Extent, Landmark, Scene, Site }
import ./survey { Finding }
import ./world { World }

// A site's warning at each of the heights, in frames.
pub data Row { site: Site, warnings: List<Size> }
pub data Comparison { heights: List<Extent>, rows: List<Row> }

fn with_height(height: Extent, described: Scene) -> Scene {
  Scene { ..described, landmark: Landmark { ..described.landmark, height } }
}

// The finding is for the scene's own height, in the world that's left standing.
fn warning_at(height: Extent, finding: Finding, described: Scene, standing: World) -> Size {
  if height == described.landmark.height { return finding.score().warning() }
  survey.try_site(finding.site, with_height(height, described), standing).score().warning()
}

fn row_for(finding: Finding, heights: [Extent], described: Scene, standing: World) -> Row {
  Row {
    site: finding.site,
    warnings: heights.map(height => warning_at(height, finding, described, standing)),
  }
}

pub fn make(heights: [Extent], findings: [Finding], described: Scene, built: World) -> Comparison {
  rows = findings.map(finding => row_for(finding, heights, described, built))
  Comparison { heights, rows }
}

// Each site's plan is carried out at every height, though another plan might suit that one better.
pub fn make_after_cutting(
  heights: [Extent],
  made: [Plan],
  described: Scene,
  built: World,
) -> Comparison {
  rows = made.map(plan => row_for(plan.finding, heights, described, built.without(plan.entries())))
  Comparison { heights, rows }
}
