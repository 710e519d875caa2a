# Coming Over the Hill

Where should the giant lobster go? Describe the road and some possible sites, and this command
drives it in both directions, renders the driver's view, and counts the lobster's unhidden pixels in
every frame. It ranks the sites by their longest unbroken sighting before the turnoff.

    stet build
    tmp/main examples/shore-road.json tmp/frames

    Rank  Site             Warning  Outbound  Inbound
       1  Across the road   14.1 s    14.1 s    9.4 s
       2  On a post         12.8 s    12.8 s   10.4 s
       3  Behind the barn   12.7 s     0.0 s   12.7 s
       4  By the stand      12.1 s    12.1 s   11.4 s
       5  Cousin's knoll    12.1 s    12.1 s    9.4 s

A second table says when each sighting appears and vanishes, and whether it lasts long enough to
notice. The folder gets both tables as warnings.txt, and PPM frames of the best site: one for each
second, and the first and last of each direction's longest sighting. `--every 1` saves them all.

Under each frame is its pixel count and a timeline of the trip. Red is the longest sighting, amber a
shorter one and gray one that's too late. The blue mark is the turnoff, and the white one is now.

It exits with 2 for a wrong scene or option, and with 3 if it can't write its output.

## The scene

A scene is a JSON file, in meters, km/h and degrees. Start from
[the example](examples/shore-road.json). *Outbound* is the direction in which the road is described,
and left and right are always an outbound driver's. A thing's `at` is its distance along the road,
and its `offset` is its distance right of the center line, or left if it's negative.

| Part | Needs | May have, with its default |
|-|-|-|
| `road` | `speed`, `stretches` | `width` 7, `drive_on` "right" |
| each stretch | `length` | `turn` to the right 0, `rise` 0, its own `speed` and `inbound_speed` |
| `turnoff` | `at` | `side` "right" |
| `landmark` | `height`, `required_pixels` | `seconds_to_notice` 2 |
| each of `sites` | `name`, `at`, `offset` | `lift` 0, the height of a post under the lobster |
| each of `hills`, if any | `at`, `offset`, `height`, `radius` | |
| each of `trees`, if any | `at`, `offset` | `height` 12, `kind` "pine" (or "maple"), and for a row, `until` and `spacing` 8 |
| each of `barns`, if any | `at`, `offset` | `length` 18, `width` 10, `height` 9 |
| `view`, if given | | `width` 640 and `height` 360 in pixels, `field_of_view` 60, `eye_height` 1.2, `frames_per_second` 10 |

Pixels are those of the view, so a view twice as wide needs four times the `required_pixels`. In the
default view, a 10 m lobster has about 40 pixels at 400 m. On four cores, the example takes about 2
seconds, and one 50 km stretch over a minute.

## What's proved and what's tested

Proved, for every input:
- Each pixel shows the nearest of the projected triangles that cover it, and isn't taken for the
  lobster's if something there is in front of the lobster. Projecting the triangles, their depths
  and adding up the pixels are only tested.
- Given each frame's count, a direction's warning is a run of frames that all reach the required
  count, it ends by the turnoff, and no such run is longer. Frames from the turnoff on can't change
  its length. Which frame is the turnoff's is only tested.
- Every site is ranked once, and never below a site with a shorter warning. Ties are only tested.

Checked on every saved frame: it shows just as many of the lobster's pixels as were counted for it.

Only tested: the projection (against a ray caster), the shapes of the road, land and objects, the
timing, reading scenes, the tables and their list of sightings, the pictures, that the frames are the
best site's, and that sites don't affect each other.
