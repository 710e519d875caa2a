import random
import ./obstacles
import ./samples { found_by_hand, wooded_scene }

fn trees_of(entries: [Size], described: Scene) -> Int {
  entries.sum(entry => obstacles.trunks_of(described.trees[entry], described.road).size)
}

// Every set of entries that has no kept one.
fn sets_to_cut(described: Scene) -> List<List<Size>> {
  var sets: List<List<Size>> = [[]]
  for entry, row in described.trees {
    if not row.keep { sets += sets.map(entries => entries + [entry]) }
  }

  sets
}

// A greater one is better.
fn merit(found: Finding, trees: Int) -> (Int, Int, Int) {
  (outbound, inbound) = (found.outbound.warning.frames(), found.inbound.warning.frames())
  (max(outbound, inbound), min(outbound, inbound), -trees)
}

test "a plan is allowed, gives what it promises, and can't be bettered by hand" {
  set_time_limit(120s)
  var rng = random.new(3), plans_that_cut = 0
  for _ in 0..8 {
    described = wooded_scene(edit rng)
    budget = rng.between(1, 5)
    made = make(described, World(described), budget)
    for plan in made {
      site = plan.finding.site
      trees = trees_of(plan.entries(), described)
      expect trees <= budget and plan.entries().all(entry => not described.trees[entry].keep)
      expect plan.finding == found_by_hand(site, plan.entries(), described)
      expect plan.chosen().trees == trees and plan.chosen().score == plan.finding.score()
      for other in sets_to_cut(described) {
        if trees_of(other, described) > budget { continue }
        expect merit(found_by_hand(site, other, described), trees_of(other, described))
          <= merit(plan.finding, trees)
      }

      if trees > 0 { plans_that_cut += 1 }
    }

    [first, second] = made.map(plan => merit(plan.finding, plan.chosen().trees)) else {
      panic("the scene has two sites")
    }

    expect first >= second and made[0].finding.site != made[1].finding.site
  }

  expect plans_that_cut >= 6
}

test "a site's plan doesn't depend on the other sites" {
  var rng = random.new(4)
  for _ in 0..4 {
    described = wooded_scene(edit rng)
    for plan in make(described, World(described), 3) {
      alone = Scene { ..described, sites: [plan.finding.site] }
      expect make(alone, World(alone), 3) == [plan]
    }
  }
}
