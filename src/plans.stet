// Chooses the trees to cut for each site, and ranks the sites with their plans carried out.
import ./causes { Cause, Stripped }
import ./ranking
import ./scene { Scene, Site }
import ./search { Step }
import ./survey { Finding }
import ./woods { Grove, Woods }
import ./world { World }

// The steps choose among `groves`, and the last of them is the plan itself. The finding and the
// causes are with that carried out.
pub data Plan {
  groves: List<Grove>,
  steps: List<Step>,
  finding: Finding,
  outbound_causes: List<Cause>,
  inbound_causes: List<Cause>,
} where not steps.is_empty()

pub fn Plan.chosen(self) -> Step { @steps[@steps.size - 1] }

// The entries of the scene's `trees` that it cuts.
pub fn Plan.entries(self) -> List<Size> { woods.entries_in(@chosen().cut, @groves) }

fn plan_for(
  site: Site,
  budget: Size,
  described: Scene,
  built: World,
  cuttable: Woods,
  stripped: Stripped,
) -> Plan {
  outlook = cuttable.outlook(site, described)
  steps = search.steps(cuttable.groves, budget, cut => outlook.score_after(cut))
  entries = woods.entries_in(steps[steps.size - 1].cut, cuttable.groves)
  finding = survey.try_site(site, described, built.without(entries))
  Plan {
    groves: cuttable.groves,
    steps,
    outbound_causes: stripped.explain(finding.outbound, site, described),
    inbound_causes: stripped.explain(finding.inbound, site, described),
    finding,
  }
}

// Returns a plan for each site that cuts at most `budget` trees, with the best site's first.
pub fn make(described: Scene, built: World, budget: Size) -> List<Plan> {
  cuttable = Woods(described, built)
  stripped = Stripped(built)
  made = described.sites.map(site => plan_for(site, budget, described, built, cuttable, stripped))
  ranking.rank_after_cutting(
    made.map(plan => plan.finding.score()),
    made.map(plan => plan.chosen().trees),
  ).map(index => made[index])
}
