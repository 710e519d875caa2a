import big { Nat }
import random
import ./plans
import ./samples { between, found_by_hand, wooded_scene }

// The warning that the owner gets by typing the height into the scene, and deleting these entries.
fn warning_if_typed(site: Site, height: Extent, entries: [Size], described: Scene) -> Size {
  var typed = described
  typed.landmark.height = height
  found = found_by_hand(site, entries, typed)
  max(found.outbound.warning.frames(), found.inbound.warning.frames())
}

// A shorter lobster, the scene's own and a taller one.
fn some_heights(edit rng: random.Rng, described: Scene) -> List<Extent> {
  [between(edit rng, 4, 9), described.landmark.height, between(edit rng, 11, 20)]
}

test "each figure is the warning of a scene with that height, in whichever direction is better" {
  var rng = random.new(5), turned_around = 0
  for _ in 0..6 {
    described = wooded_scene(edit rng)
    built = World(described)
    (heights, findings) = (some_heights(edit rng, described), survey.run(described, built))
    compared = make(heights, results.find(described, built, none).ranked, described, built)
    expect compared.heights == heights
    expect compared.rows == findings.map(finding => Row {
      site: finding.site,
      warnings: heights.map(height => warning_if_typed(finding.site, height, [], described)),
    })

    for finding in findings {
      own = finding.score()
      turned_around += heights.count(height => {
        other = survey.try_site(finding.site, with_height(height, described), built).score()
        (own.outbound - own.inbound) * (other.outbound - other.inbound) < 0
      })
    }
  }

  expect turned_around >= 2  // The scenes do have sites whose better direction changes.
}

test "each site's own plan is carried out at every height" {
  var rng = random.new(6), helped = 0
  for _ in 0..6 {
    described = wooded_scene(edit rng)
    built = World(described)
    (heights, made) = (some_heights(edit rng, described), plans.make(described, built, 3))
    compared =
      make(heights, results.find(described, built, Nat.from_u64(3)).ranked, described, built)
    expect compared.heights == heights
    expect compared.rows == made.map(plan => Row {
      site: plan.finding.site,
      warnings: heights.map(height => {
        warning_if_typed(plan.finding.site, height, plan.entries(), described)
      }),
    })

    for row in compared.rows {
      helped += [0, 2].count(column => {
        row.warnings[column] > warning_if_typed(row.site, heights[column], [], described)
      })
    }
  }

  expect helped >= 2  // The scenes do have plans that matter at the other heights.
}
