// What the saved frames show.
import server/scenarios { read_file_bytes, run_command }
import ../main { frames_in, lawn, results_in, shed, small_scene, with_tool, write_scene }
import ../scene { Scene, Site, Trees }
import ../survey
import ../world { World }

test "the frames are the best site's" with scenarios {
  with_tool(() => {
    write_scene("lawn.json", small_scene([lawn]))
    write_scene("shed.json", small_scene([shed]))
    for name in ["scene", "lawn", "shed"] {
      expect run_command("{name}.json {name}").exit_code == 0
    }

    shown = read_file_bytes("scene/outbound-00000.ppm")
    expect shown == read_file_bytes("lawn/outbound-00000.ppm")
    expect shown != read_file_bytes("shed/outbound-00000.ppm")
  })
}

// The first two tie, with 3 s outbound and 0.5 s inbound. The third ties with them only outbound.
const rivals: List<Site> = [
  lawn,
  Site { name: "Verge", at: 84, offset: 6 },
  Site { name: "End", at: 100, offset: 7 },
  shed,
]

// The red pixels above the caption.
fn lobster_pixels(ppm: [u8]) -> Int {
  levels = ppm.strip_prefix("P6\n160 108\n255\n") else panic("expected a PPM's header")
  levels[..3 * 160 * 90].chunks(3).list().count(pixel => 2 * Int(pixel[0]) > 3 * Int(pixel[1]))
}

test "in any order of sites, the files show the pixels that won" with scenarios {
  order = each([0, 1, 2, 3], [1, 0, 3, 2], [3, 2, 1, 0], [2, 3, 0, 1], [3, 2, 0, 1], [2, 1, 3, 0])
  winner = rivals[order.first_where(site => site < 2) else panic("each order has all four")]
  with_tool(() => {
    write_scene("all.json", small_scene(order.map(site => rivals[site])))
    write_scene("alone.json", small_scene([winner]))
    together = run_command("all.json all --every 1").stdout
    alone = run_command("alone.json alone --every 1").stdout
    expect together.lines()[3].words().list() == alone.lines()[3].words().list()
    expect frames_in("all") == frames_in("alone")

    described = small_scene([winner])
    best = survey.run(described, World(described))[0]
    expect frames_in("all").filter_map(ppm => ppm).map(ppm => lobster_pixels(ppm))
      == (best.outbound.pixels + best.inbound.pixels).map(count => Int(count))
  })
}

// The first maple hides the lawn for a while, and the second is in view but hides nothing.
const blocker = Trees { at: 45, offset: 5.5, kind: :maple, height: 9 }
const bystander = Trees { at: 70, offset: -12, kind: :maple }

fn scene_with_trees(trees: [Trees]) -> Scene {
  var described = Scene { ..small_scene(), trees }
  described.landmark.required_pixels = 40
  described
}

test "without --cut, keep changes nothing" with scenarios {
  with_tool(() => {
    write_scene("plain.json", scene_with_trees([blocker, bystander]))
    write_scene("kept.json", scene_with_trees([Trees { ..blocker, keep: true }, bystander]))
    expect run_command("plain.json plain").exit_code == 0
    expect run_command("kept.json kept").exit_code == 0
    expect results_in("kept") == results_in("plain")
  })
}

test "the frames lack the plan's trees, and the other trees keep their colors" with scenarios {
  with_tool(() => {
    // A tree's color goes by what's listed before it, so this one stands in for the cut tree.
    out_of_sight = Trees { at: 0, offset: 2000, kind: :maple, height: 0.1 }
    write_scene("wooded.json", scene_with_trees([blocker, bystander]))
    write_scene("moved.json", scene_with_trees([out_of_sight, bystander]))
    write_scene("deleted.json", scene_with_trees([bystander]))
    for name in ["wooded", "moved", "deleted"] {
      expect run_command("{name}.json {name} --every 1").exit_code == 0
    }

    expect run_command("wooded.json cut --every 1 --cut 2").stdout.contains("s  trees[0]\n")
    expect frames_in("cut") == frames_in("moved")
    expect frames_in("cut") != frames_in("wooded") and frames_in("cut") != frames_in("deleted")
    expect run_command("wooded.json uncut --every 1 --cut 0").exit_code == 0
    expect frames_in("uncut") == frames_in("wooded")
  })
}
