import tasks
import ./samples { plan_of, scene_of, stretch }

const sample = """
  \{
    "road": \{"speed": 72, "stretches": [\{"length": 100, "turn": 20, "rise": 5}, \{"length": 200}]},
    "turnoff": \{"at": 250},
    "landmark": \{"height": 8, "required_pixels": 30},
    "hills": [\{"at": 50, "offset": 0, "height": 9, "radius": 40}],
    "trees": [\{"at": 10, "until": 90, "offset": -12, "kind": "maple"}],
    "barns": [\{"at": 120, "offset": 25}],
    "sites": [\{"name": "Lawn", "at": 240, "offset": 15}, \{"name": "Ditch", "at": 300, "offset": -6}]
  }
  """

fn refusal(original: Str, replacement: Str) -> Text {
  _ = parse(sample.replace(original, replacement)) catch e { return e.message }
  "accepted"
}

test "what a scene leaves out takes its default" {
  scene = parse(sample)
  expect scene.road.length() == 300 and scene.road.drive_on == :right
  expect scene.trees == [Trees { at: 10, offset: -12, kind: :maple, until: 90.0 }]
  expect scene.view.frames_per_second == 10
}

// Other tests write their scenes with json.encode, so only this one would notice a renamed field.
test "every field is read by the name that README.md gives it" {
  source = """
    \{
      "road": \{
        "speed": 50, "width": 9, "drive_on": "left",
        "stretches": [\{"length": 100, "turn": 20, "rise": 5, "speed": 40, "inbound_speed": 30}]
      },
      "turnoff": \{"at": 80, "side": "left"},
      "landmark": \{"height": 8, "required_pixels": 30, "seconds_to_notice": 3},
      "sites": [\{"name": "Lawn", "at": 70, "offset": 15, "lift": 2}],
      "hills": [\{"at": 50, "offset": 60, "height": 9, "radius": 40}],
      "trees": [
        \{"at": 10, "offset": -12, "height": 7, "kind": "maple", "until": 90, "spacing": 5},
        \{"at": 20, "offset": 12, "kind": "pine", "keep": true}
      ],
      "barns": [\{"at": 30, "offset": 25, "length": 6, "width": 5, "height": 4}],
      "view": \{
        "width": 64, "height": 36, "field_of_view": 90, "eye_height": 2, "frames_per_second": 4
      }
    }
    """
  expect parse(source) == Scene {
    road: RoadPlan {
      speed: 50,
      width: 9,
      drive_on: :left,
      stretches: [Stretch { length: 100, turn: 20, rise: 5, speed: 40.0, inbound_speed: 30.0 }],
    },
    turnoff: Turnoff { at: 80, side: :left },
    landmark: Landmark { height: 8, required_pixels: 30, seconds_to_notice: 3 },
    sites: [Site { name: "Lawn", at: 70, offset: 15, lift: 2 }],
    hills: [Hill { at: 50, offset: 60, height: 9, radius: 40 }],
    trees: [
      Trees { at: 10, offset: -12, height: 7, kind: :maple, until: 90.0, spacing: 5 },
      Trees { at: 20, offset: 12, kind: :pine, keep: true },
    ],
    barns: [Barn { at: 30, offset: 25, length: 6, width: 5, height: 4 }],
    view: View { width: 64, height: 36, field_of_view: 90, eye_height: 2, frames_per_second: 4 },
  }
}

test "a scene needs no more than a road, a turnoff, a landmark and a site" {
  source = """
    \{
      "road": \{"speed": 72, "stretches": [\{"length": 100}]},
      "turnoff": \{"at": 80},
      "landmark": \{"height": 8, "required_pixels": 20},
      "sites": [\{"name": "Lawn", "at": 80, "offset": 12}]
    }
    """
  expect parse(source) == scene_of(plan_of([stretch(100)]), 80)
}

test "a number that's out of range is refused, with its place" {
  expect refusal(`"speed": 72`, `"speed": 0`) == `"road.speed": must be from 1 to 300 km/h`
  expect refusal(`"rise": 5`, `"rise": -31`) == `"road.stretches[0]": is steeper than 30%`
  expect refusal(`100, "turn": 20`, `20, "turn": 90`)
    == `"road.stretches[0]": bends on a radius of under 15 m`
  expect refusal(`pixels": 30`, `pixels": 0`) == `"landmark.required_pixels": must be at least 1`
  expect refusal(`"until": 90`, `"until": 9`) == "\"trees[0]\": has its `until` before its `at`"
}

test "everything has to be along the road, and not on it" {
  expect refusal("250", "301") == `"turnoff.at": must be from 0 to the road's 300 m`
  expect refusal(`"at": 50`, `"at": -1`) == `"hills[0].at": must be from 0 to the road's 300 m`
  expect refusal("90", "900") == `"trees[0].until": must be from 0 to the road's 300 m`
  expect refusal("-6", "-3") == `"sites[1].offset": puts it on the road`
  expect refusal(`"offset": 25`, `"offset": 8`) == `"barns[0].offset": puts it on the road`
}

test "a misspelled field or a repeated name is refused" {
  expect refusal(`"trees"`, `"tress"`) == "line 6: tress isn't allowed here. Did you mean trees?"
  expect refusal("Ditch", "Lawn") == `"sites[1].name": is already another site's`
}

test "a name that only looks new is refused too" {
  (first, second) = each(("Lawn", "Lawn "), ("Caf\u{e9}", "Cafe\u{301}"))
  expect parse(sample.replace("Lawn", first).replace("Ditch", second)) fails InvalidScene {
    message: `"sites[1].name": is already another site's`,
  }
}

test "a damaged scene is read or refused, with no panic or hang" (position: u16, new_byte: u8?) {
  var source = copy sample.bytes
  index = Int(position) % source.size
  if new_byte is some(byte) { source[index] = byte } else { source.truncate(index) }
  tasks.isolated(limits: tasks.Limits { cpu: :total(1s), memory: 1 << 28 }, () => {
    _ = parse(source) catch _ { return }
  })
}
