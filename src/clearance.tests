import math
import ./samples { plan_of, scene_of, stretch }
import ./scene { Barn, Site, Trees }

fn verdict(described: Scene) -> Text {
  check_road(described) catch e { return e.message }
  check_lanes(described, World(described)) catch e { return e.message }
  "accepted"
}

test "a pine is refused just as far out as its boughs reach the eye" {
  // The eye is 1.75 m out, and 15 cm above the lowest boughs, where they reach 2.925 m.
  (side, at) = (each(1.0, -1.0), each(0.0, 37.3, 100.0))
  road = scene_of(plan_of([stretch(100)]), 50)
  expect verdict(Scene { ..road, trees: [Trees { at, offset: side * 4.67 }] })
    == `"trees[0].offset": puts it in the drivers' way near ` + "{at.round()} m"
  expect verdict(Scene { ..road, trees: [Trees { at, offset: side * 4.7 }] }) == "accepted"
}

test "a driver who's inside a post for the whole trip is in its way too" {
  var described = scene_of(plan_of([stretch(10)]), 5)
  described.landmark.height = 500
  described.sites = [Site { name: "Tower", at: 5, offset: 4, lift: 100 }]
  expect verdict(described) == `"sites[0].offset": puts it in the drivers' way near 5 m`
}

// The road loops around, and crosses itself 20 m up, 30 m from its start.
fn over_a_bridge() -> Scene {
  var described =
    scene_of(plan_of([stretch(60), stretch(45 * math.pi, turn: 270, rise: 20), stretch(60)]), 0)
  described.sites[0].offset = -20
  described
}

test "nothing may stand under a bridge" {
  expect verdict(over_a_bridge()) == "accepted"
  expect verdict(Scene { ..over_a_bridge(), trees: [Trees { at: 30, offset: 10, height: 2 }] })
    == `"trees[0].offset": puts it on the road near 221 m`
}

test "a tree beside the lower road can be in the way on the bridge" {
  (short, tall) = (
    Trees { at: 24, offset: 4, height: 15, kind: :maple },
    Trees { at: 24, offset: 4, height: 35, kind: :maple },
  )
  expect verdict(Scene { ..over_a_bridge(), trees: [short] }) == "accepted"
  expect verdict(Scene { ..over_a_bridge(), trees: [short, tall] })
    == `"trees[1].offset": puts it in the drivers' way near 227 m`
}

test "a barn is on the road if the road runs through it, though its corners are clear" {
  barn = Barn { at: 45, offset: 10, length: 60, width: 2 }
  expect verdict(Scene { ..over_a_bridge(), barns: [barn] })
    == `"barns[0].offset": puts it on the road near 221 m`
}

test "the road stops at its ends" {
  // The second leg stops 100 m short of the site, and then 3 m short.
  for (length, expected) in [
    (50.0, "accepted"),
    (147.0, `"sites[0].offset": puts it on the road near 410 m`),
  ] {
    var described =
      scene_of(plan_of([stretch(200), stretch(20 * math.pi, turn: 180), stretch(length)]), 50)
    described.sites[0].offset = 40
    expect verdict(described) == expected
  }
}

fn verdict_on_heights(heights: [Extent], described: Scene) -> Text {
  check_heights(heights, described, World(described)) catch e { return e.message }
  "accepted"
}

// Its own lobster is 8 m tall, and its second site is just off the road.
fn on_the_verge() -> Scene {
  var described = scene_of(plan_of([stretch(100)]), 50)
  described.sites.push(Site { name: "Verge", at: 50, offset: 3.6 })
  described
}

test "a taller lobster's tail can reach a lane that the scene's own leaves clear" {
  expect verdict_on_heights([6, 8, 14], on_the_verge()) == "accepted"
  expect verdict_on_heights([6, 8, 15.5], on_the_verge())
    == `"sites[1].offset": puts it in the drivers' way near 50 m, `
      + "if it's 15.5 m tall as in --heights"
}

test "so can a shorter lobster's claws" {
  var described = on_the_verge()
  described.view.eye_height = 5
  expect verdict_on_heights([5, 8, 30], described) == "accepted"
  expect verdict_on_heights([5, 6, 8, 30], described).ends_with("if it's 6 m tall as in --heights")
}
