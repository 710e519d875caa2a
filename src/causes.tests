import random
import ./samples { plan_of, scene_of, stretch }
import ./scene { Barn, Hill, Trees }

fn explained(described: Scene) -> List<Cause> {
  built = World(described)
  Stripped(built).explain(survey.run(described, built)[0].outbound, described.sites[0], described)
}

// The lobster stands 200 m along and 40 m to the right, and the driver covers 20 m in a frame.
fn open_field() -> Scene {
  var described = scene_of(plan_of([stretch(300)]), 200)
  described.sites[0].offset = 40
  described.view.frames_per_second = 1
  described
}

test "of the things that each hide the lobster, land is blamed first, and then barns" {
  // All are on the line from the first frame's eye to the lobster, and the trees are nearest.
  var described = open_field()
  expect explained(described)[0] == :seen
  described.trees = [4.0, 12.0].map(height => Trees { at: 60, offset: 13.2, height, kind: :maple })
  described.trees[1].keep = true
  expect explained(described)[0] == :trees
  described.barns = [Barn { at: 100, offset: 21 }]
  expect explained(described)[0] == :barns
  described.hills = [Hill { at: 150, offset: 30.4, height: 20, radius: 25 }]
  expect explained(described)[0] == :land
  described.landmark.required_pixels = 1000
  expect explained(described)[0] == :too_small
}

test "a lobster that's beside or behind the driver is off view" {
  var described = open_field()
  described.turnoff.at = 300
  expect totals(explained(described)) == [7, 8, 0, 0, 0, 0]
}

test "a lobster's middle is half its height above the top of its post" {
  // From 200 m, the top of the view is 66.2 m above the road.
  var described = open_field()
  described.landmark.required_pixels = 1000
  described.sites[0].lift = 62
  expect explained(described)[0] == :too_small
  described.sites[0].lift = 62.4
  expect explained(described)[0] == :off_view
}

test "a post that hides some of its lobster counts as land" {
  var described = open_field()
  described.sites[0] = Site { name: "Overhead", at: 12, offset: 5, lift: 15 }
  described.view.field_of_view = 140
  built = World(described)
  on_its_post = survey.run(described, built)[0].outbound.pixels[0]
  described.landmark.required_pixels = on_its_post + 1
  expect on_its_post > 0 and explained(described)[0] == :land
}

test "land, barns and trees are blamed as scenes without them would show" {
  var rng = random.new(2), met = Set<Cause>()
  for _ in 0..12 {
    wooded = samples.wooded_scene(edit rng)
    described = Scene { ..wooded, sites: [wooded.sites[rng.below(2)]] }
    built = World(described)
    treeless = Scene { ..described, trees: [] }
    found = [described, treeless, Scene { ..treeless, barns: [] }].map(
      each_one => survey.run(each_one, World(each_one))[0]
    )

    for trips in [found.map(one => one.outbound), found.map(one => one.inbound)] {
      frames = Stripped(built).explain(trips[0], described.sites[0], described)
      expect frames.size == trips[0].drive.turnoff and totals(frames).sum() == frames.size
      met.extend(frames)
      for frame, cause in frames {
        expect match trips.find_where(trip => trip.pixels[frame] >= trip.required) {
          some(first) => cause == [Cause.seen, :trees, :barns][first]
          none => cause is :land | :too_small | :off_view
        }
      }
    }
  }

  expect met.size == Cause.all.size
}
