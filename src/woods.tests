import random
import ./samples { plan_of, scene_of, stretch, wooded_scene }
import ./scene { Trees }

fn woods_of(trees: [Trees]) -> Woods {
  described = Scene { ..scene_of(plan_of([stretch(100)]), 50), trees }
  Woods(described, World(described))
}

const pine = Trees { at: 10, offset: -20 }

test "each entry that isn't kept is a grove, with as many trees as it has" {
  groves = woods_of([pine, Trees { ..pine, keep: true }, Trees { ..pine, until: 30.0 }]).groves
  expect groves == [Grove { entry: 0, trees: 1 }, Grove { entry: 2, trees: 3 }]
  expect entries_in(Choice { bits: 0b10 }, groves) == [2]
}

test "only the entries that aren't kept count toward the limit" {
  kept = List.filled(5, Trees { ..pine, keep: true })
  expect woods_of(kept + List.filled(16, pine)).groves.size == 16
  expect woods_of(kept + List.filled(17, pine)) fails InvalidScene {
    message: `"trees": has 17 entries that may be cut, and --cut can choose among 16. `
      + `Give some of them "keep": true`,
  }
}

test "every choice's counts and score are those of the scene with its entries deleted" {
  set_time_limit(120s)
  var rng = random.new(1), scenes_with_a_choice = 0
  for _ in 0..8 {
    described = wooded_scene(edit rng)
    woods = Woods(described, World(described))
    outlook = woods.outlook(described.sites[0], described)
    var scores = List<Score>()
    for bits in 0..(1 << woods.groves.size) {
      cut = Choice { bits: u16(bits) }
      found = samples.found_by_hand(described.sites[0], entries_in(cut, woods.groves), described)
      for (approach, trip) in [
        (outlook.outbound, found.outbound),
        (outlook.inbound, found.inbound),
      ] {
        expect approach.map(frame => patches.pixels_left(frame, cut))
          == trip.pixels[..trip.drive.turnoff]
      }

      expect outlook.score_after(cut) == found.score()
      scores.push_unique(found.score())
    }

    if scores.size > 2 { scenes_with_a_choice += 1 }
  }

  expect scenes_with_a_choice >= 5
}
