// Chooses the trees to cut for each site, and ranks the sites with their plans carried out.
import ./causes { Cause, Stripped }
import ./choices { Choice }
import ./ranking
import ./scene { Scene, Site }
import ./search { Step }
import ./survey { Finding }
import ./woods { Groves, Woods }
import ./world { World }

// The steps choose among `groves`, and the last of them is the plan itself. The finding and the
// causes are with that carried out.
pub data Plan {
  groves: Groves,
  steps: List<Step>,
  finding: Finding,
  outbound_causes: List<Cause>,
  inbound_causes: List<Cause>,
} where not steps.is_empty()

pub fn Plan.chosen(self) -> Step { @steps[@steps.size - 1] }

// The entries of the scene's `trees` that it cuts.
pub fn Plan.entries(self) -> List<Size> { woods.entries_in(@chosen().cut, @groves) }

// Whether the rival is what's measured for the plan's site, once that choice is cut.
spec fn Plan.would_get(self, rival: Finding, cut: Choice, described: Scene, built: World) -> Bool {
  woods.is_outcome(rival, cut, @finding.site, @groves, described, built)
}

// Whether each step is allowed, gives the warnings that it says, and beats those with fewer trees.
// No allowed choice does better than all the steps that cut no more than it does.
spec fn Plan.has_true_steps(self, budget: Int, described: Scene, built: World) -> Bool {
  opaque

  @steps[0].trees == 0
    and search.is_rising(@steps)
    and (every step in @steps {
      search.is_allowed(step.cut, @groves, budget)
        and step.trees == search.trees_cut_by(step.cut, @groves)
        and every rival: Finding {
          if @would_get(rival, step.cut, described, built) { step.score == rival.score() }
        }
    })
    and every cut: Choice, rival: Finding {
      if search.is_allowed(cut, @groves, budget) and @would_get(rival, cut, described, built) {
        search.can_match(@steps, search.trees_cut_by(cut, @groves), rival.score())
      }
    }
}

// Whether the plan is all that the owner is promised.
spec fn Plan.is_sound(self, budget: Int, described: Scene, built: World) -> Bool {
  woods.are_groves_of(@groves, described.trees, built.route)
    and @finding.is_measured_in(built.without(@entries()), described)
    and causes.explains(@outbound_causes, @finding.outbound)
    and causes.explains(@inbound_causes, @finding.inbound)
    and @has_true_steps(budget, described, built)
}

fn plan_for(
  site: Site,
  budget: Size,
  described: Scene,
  built: World,
  cuttable: Woods,
  stripped: Stripped,
) -> Plan {
  proved require cuttable.are_in(built)
    and woods.are_groves_of(cuttable.groves, described.trees, built.route)
  claim identical(result.finding.site, site) and result.is_sound(budget, described, built)

  steps = search.steps(cuttable.groves, budget, cuttable.outlook(site, described))
  entries = woods.entries_in(steps[steps.size - 1].cut, cuttable.groves)
  finding = survey.try_site(site, described, built.without(entries))
  Plan {
    groves: cuttable.groves,
    steps,
    outbound_causes: stripped.explain(finding.outbound, site, described),
    inbound_causes: stripped.explain(finding.inbound, site, described),
    finding,
  }
}

// Whether a plan may be ranked above another. Ties in the better direction go by the other one,
// then by fewer trees, and then by the order of the sites.
spec fn may_precede(above: Plan, below: Plan, sites: [Site]) -> Bool {
  (one, other) = (above.chosen(), below.chosen())
  ranking.beats(above.finding.score(), below.finding.score())
    or (not ranking.beats(below.finding.score(), above.finding.score())
      and (one.trees < other.trees
        or (one.trees == other.trees
          and appears_before(sites, above.finding.site, below.finding.site))))
}

fn best_first(made: [Plan]) -> List<Plan> {
  claim result.size == made.size
  claim every plan in result {
    any listed in made { identical(plan, listed) }
  }

  claim every listed in made {
    any plan in result { identical(plan, listed) }
  }

  claim every lower in 0..result.size, higher in 0..lower {
    may_precede(result[higher], result[lower], made.map(plan => plan.finding.site))
  }

  scores = made.map(plan => plan.finding.score())
  ranking.rank(scores, made.map(plan => plan.chosen().trees)).map(index => made[index])
}

// Returns a plan for each site that cuts at most `budget` trees, with the best site's first.
pub fn make(described: Scene, built: World, budget: Size) -> List<Plan> {
  // Every site is listed, and none twice.
  claim if succeeds {
    result.size == described.sites.size and every site in described.sites {
      any plan in result { identical(plan.finding.site, site) }
    }
  }

  // No site is ranked below one with a shorter warning.
  claim if succeeds {
    every lower in 0..result.size, higher in 0..lower {
      survey.longest_sighting(result[higher].finding)
          >= survey.longest_sighting(result[lower].finding)
        and may_precede(result[higher], result[lower], described.sites)
    }
  }

  claim if succeeds {
    every plan in result { plan.is_sound(budget, described, built) }
  }

  cuttable = Woods(described, built)
  stripped = Stripped(built)
  var made = List<Plan>()
  for index, site in described.sites {
    invariant made.size == index
    invariant every plan in made { plan.is_sound(budget, described, built) }

    made.push(plan_for(site, budget, described, built, cuttable, stripped))
  }

  prove identical(made.map(plan => plan.finding.site), described.sites)
  best_first(made)
}

// A plan never cuts a kept tree or more than the budget.
pub proof fn plans_are_allowed(plan: Plan, budget: Size, described: Scene, built: World) {
  require plan.is_sound(budget, described, built)
  claim every entry in plan.entries() { not described.trees[entry].keep }
  claim search.trees_cut_by(plan.chosen().cut, plan.groves) <= budget
}

// No allowed choice beats a plan, or equals it with fewer trees.
pub proof fn plans_are_best(
  plan: Plan,
  cut: Choice,
  rival: Finding,
  budget: Size,
  described: Scene,
  built: World,
) {
  require plan.is_sound(budget, described, built)
  require search.is_allowed(cut, plan.groves, budget)
    and plan.would_get(rival, cut, described, built)
  claim not ranking.beats(rival.score(), plan.finding.score())
  claim ranking.beats(plan.finding.score(), rival.score())
    or search.trees_cut_by(cut, plan.groves) >= search.trees_cut_by(plan.chosen().cut, plan.groves)

  prove plan.chosen().score == plan.finding.score()
}
