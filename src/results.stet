// What a run finds. This is where a run with --cut and one without it part ways, and what follows
// treats them alike.
import big { Nat }
import ./plans { Plan }
import ./scene { Scene }
import ./survey { Finding }
import ./world { World }

// A site's finding, and the entries of the scene's `trees` that were cut for it, if it has a plan.
pub data Outcome { finding: Finding, cut: List<Size>? }

// The world that the site's drivers see.
pub spec fn Outcome.standing_in(self, built: World) -> World {
  if @cut is some(entries) { built.without(entries) } else { built }
}

// The world with the site's plan carried out. With no plan it's none, so that the caller can use
// `built` itself, which may be too large to copy for nothing.
pub fn Outcome.cleared(self, built: World) -> World? {
  claim identical(result else built, @standing_in(built))

  built.without(try @cut)
}

pub spec fn Outcome.is_measured_in(self, built: World, described: Scene) -> Bool {
  @finding.is_measured_in(@standing_in(built), described)
}

// What only a run with --cut has.
pub data Cutting { most_trees: Nat, plans: List<Plan> }

// The sites and their plans are in the same order, best first.
pub data Results { ranked: List<Outcome>, cutting: Cutting? }

// No scene has more trees than a Size can count, so a larger number allows just the same choices.
fn budget_of(most_trees: Nat) -> Size {
  most_trees.decimal().parse_size_clamped() else panic("a Nat is written in digits")
}

pub fn find(described: Scene, built: World, most_trees: Nat?) -> Results {
  claim if succeeds {
    result.ranked.size > 0
      and every outcome in result.ranked { outcome.is_measured_in(built, described) }
  }

  // Without --cut, the results are the survey's. No plans are made, so their limit doesn't apply.
  claim if most_trees is none {
    plans.make never called
      and succeeds
      and result.cutting is none
      and identical(result.ranked, survey.run(described, built)
        .map(finding => Outcome { finding, cut: none }))
  }

  // With it, they're the plans'.
  claim if most_trees is some(most) {
    survey.run never called
      and if succeeds {
        any plans.make(planned, uncut, budget) returned made {
          identical(planned, described)
            and identical(uncut, built)
            and budget == budget_of(most)
            and result.cutting is some(cutting)
            and identical(cutting, Cutting { most_trees: most, plans: made })
            and identical(result.ranked, made.map(plan => Outcome {
              finding: plan.finding,
              cut: plan.entries(),
            }))
        }
      }
  }

  match most_trees {
    none => Results {
      ranked: survey.run(described, built).map(finding => Outcome { finding, cut: none }),
      cutting: none,
    }
    some(most) => {
      made = plans.make(described, built, budget_of(most))
      Results {
        ranked: made.map(plan => Outcome { finding: plan.finding, cut: plan.entries() }),
        cutting: Cutting { most_trees: most, plans: made },
      }
    }
  }
}
