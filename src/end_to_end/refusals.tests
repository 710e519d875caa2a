// Scenes that are refused, mostly since something is on the road or in the drivers' way.
import random
import server/scenarios { run_command, write_file }
import ../main { expect_refusal, refused, with_tool, write_scene }
import ../obstacles { Verdict }
import ../samples { hairpin, plan_of, scene_with, site, straight, stretch }
import ../scene { Barn, Scene, Site, Trees }

test "a misspelled field is refused" with scenarios {
  source = """
    \{
      "road": \{"speed": 72, "stretches": [\{"length": 120}]},
      "turnoff": \{"at": 100},
      "landmark": \{"height": 10, "required_pixels": 100},
      "sites": [
        \{"name": "Stand", "at": 100, "offset": -40},
        \{"name": "Verge", "at": 60, "offset": -4, "lift": 20}
      ],
      "tress": [\{"at": 50, "offset": -20}]
    }
    """
  with_tool(() => {
    write_file("wrong.json", source)
    expect run_command("wrong.json out")
      == refused("line 9: tress isn't allowed here. Did you mean trees?")
  })
}

test "a name that differs from another only in case and spaces is refused" with scenarios {
  sites: List<Site> = [site("Stand", 100, -40), site("STAND ", 60, 20)]
  described = scene_with(straight(120), turnoff: 100, sites: sites)
  expect_refusal(described, `"sites[1].name": is already another site's`)
}

test "a site on the other leg of a hairpin is refused" with scenarios {
  described =
    scene_with(hairpin(), turnoff: 363, sites: [site("Stand", 363, -14), site("Field", 100, 40)])
  expect_refusal(described, `"sites[1].offset": puts it on the road near 363 m`)
}

test "a barn whose corners lie across a bend is refused" with scenarios {
  described = scene_with(
    plan_of([stretch(200), stretch(60, turn: 90), stretch(300)]),
    turnoff: 500,
    sites: [site("Stand", 500, -12)],
    barns: [Barn { at: 230, offset: 9, length: 40 }],
  )
  expect_refusal(described, `"barns[0].offset": puts it on the road near 214 m`)
}

test "a row whose later trees stand on the other leg is refused" with scenarios {
  described = scene_with(
    hairpin(way_back: 100),
    turnoff: 350,
    sites: [site("Stand", 350, -12)],
    trees: [Trees { at: 30, until: 150.0, spacing: 40, offset: 40, kind: :maple, height: 20 }],
  )
  expect_refusal(described, `"trees[0].offset": puts it on the road near 353 m`)
}

test "a scene that would be overwritten is told so, whatever stands in its road" with scenarios {
  with_tool(() => {
    write_scene("warnings.txt", scene_with(hairpin(), turnoff: 363, sites: [
      site("Field", 100, 40),
    ]))
    expect run_command("warnings.txt .")
      == refused("the scene has an output's name, and would be overwritten")
  })
}

fn pine_by_the_lane() -> Scene {
  scene_with(straight(600), turnoff: 500, sites: [site("Stand", 500, -12)], trees: [
    Trees { at: 300, offset: 4.2 },
  ])
}

test "a pine whose boughs a driver would pass through is refused" with scenarios {
  expect_refusal(pine_by_the_lane(), `"trees[0].offset": puts it in the drivers' way near 300 m`)
}

test "a tree in the drivers' way is refused even if it could be cut" with scenarios {
  message = `"trees[0].offset": puts it in the drivers' way near 300 m`
  expect_refusal(pine_by_the_lane(), message, options: "--cut 1")
}

test "a lobster or a post that a driver would pass through is refused" with scenarios {
  // On the ground, its tail fans out across the inbound lane. Its post is 2.4 m in radius.
  described = scene_with(
    straight(600),
    turnoff: 500,
    sites: [site("Stand", 500, -40), site("Verge", 300, -4, lift: each(0.0, 20.0))],
    height: 80,
  )
  expect_refusal(described, `"sites[1].offset": puts it in the drivers' way near 300 m`)
}

// The scene is refused if something's in the way, and otherwise only for a near miss. A refusal
// names the entry, and a place where it happens.
fn expect_verdict(described: Scene, verdict: Verdict, fault: Str) {
  write_scene("drawn.json", described)
  ended = run_command("drawn.json out --every 1000")
  if verdict.is_in_the_way or ended.exit_code != 0 {
    expect ended.exit_code == 2
    expect verdict.near.any(
      at => ended == refused("\"{verdict.entry}.offset\": puts it {fault} near {at.round()} m")
    )
  }
}

type FewScenes = Int where 0 <= it < 12

test "whatever is on any part of any road is refused, and what's just off it isn't" (
  seed: FewScenes,
) with scenarios {
  set_time_limit(120s)
  var rng = random.new(u64(seed))
  cases = obstacles.Kind.all.flat_map(kind => obstacles.either_side_of_the_edge(edit rng, kind))
  with_tool(() => {
    for (described, verdict) in cases { expect_verdict(described, verdict, "on the road") }
  })
}

test "whatever either driver's eye passes through is refused, and what it just misses isn't" (
  seed: FewScenes,
  kind: obstacles.Reacher,
) with scenarios {
  set_time_limit(120s)
  var rng = random.new(u64(seed))
  cases = obstacles.either_side_of_an_eye(edit rng, kind)
  with_tool(() => {
    for (described, verdict) in cases { expect_verdict(described, verdict, "in the drivers' way") }
  })
}
