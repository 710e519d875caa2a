# Coming Over the Hill

This command helps a seafood stand's owner decide where to put a giant fiberglass lobster. You
describe the road and some possible sites. It drives the road in both directions, draws the driver's
view, and counts the lobster's unhidden pixels in every frame. Then it ranks the sites by how many
seconds of warning they give before the turnoff.

## A first run

This road goes over a 10 m hill, and the turnoff is on the far side. One site is by the turnoff, and
the other is on the hilltop. Lengths are in meters, and the speed is in km/h. Save it as scene.json,
in the project's top folder.

    {
      "road": {
        "speed": 60,
        "stretches": [{"length": 250, "rise": 10}, {"length": 250, "turn": 20, "rise": -10}]
      },
      "turnoff": {"at": 380},
      "landmark": {"height": 10, "required_pixels": 40},
      "sites": [
        {"name": "Stand", "at": 380, "offset": 20},
        {"name": "Hilltop", "at": 260, "offset": -12}
      ],
      "trees": [{"at": 330, "offset": 10, "kind": "maple"}]
    }

Build the program, and give it the scene and a folder for its results.

    stet build
    tmp/main scene.json tmp/frames

The second command prints this:

    Longest unbroken sighting of at least 40 pixels before the turnoff

    Rank  Site     Warning  Outbound  Inbound
       1  Hilltop   14.5 s    14.5 s    7.2 s
       2  Stand     13.5 s    13.5 s    5.2 s

    Every sighting, in seconds before the turnoff

    Site     Direction  Appears  Vanishes  Lasts
    Hilltop  outbound      22.8       8.3   14.5  noticed, longest, in view from the start
    Hilltop  inbound        7.2       0.0    7.2  noticed, longest, in view from the start
    Hilltop  inbound        0.0      -6.4    6.4  too late
    Stand    outbound      15.1       1.6   13.5  noticed, longest
    Stand    inbound        7.2       2.0    5.2  noticed, longest, in view from the start

**The first table ranks the sites.** *Outbound* is the direction in which the road is described, and
*inbound* is the way back. The lobster is sighted in a frame if at least `required_pixels` of it
show. Each direction's figure is its longest unbroken sighting before the turnoff, and a site's
warning is the better of the two. The other direction only breaks a tie, so a site that's seen from
one direction can beat one that's seen from both.

**The second table has a row for each sighting.** *Appears* and *Vanishes* count down to the
turnoff, so they're negative once the driver has passed it. Here an outbound driver sees the hilltop
lobster from 22.8 s before the turnoff until 8.3 s before it, which lasts 14.5 s. A sighting that
runs past the turnoff is listed in two parts. The words at the end of a row mean this:

| Words | Meaning |
|-|-|
| noticed | It lasts at least `seconds_to_notice`, which is 2 unless the scene gives another. |
| too brief | It's shorter than that. This is only a label, and it still ranks by its length. |
| longest | It's this direction's figure in the first table. |
| in view from the start | It might be longer if more of the road were described. |
| too late | It's at or after the turnoff, and earns nothing. |
| never seen | This direction has no sighting at all. |

**The folder** gets the tables as warnings.txt, and PPM pictures of the drive past the best site.
There's a frame for each second, and the first and last of each direction's longest sighting.
`--every N` saves every Nth frame in place of one a second, so `--every 1` saves them all. A run
first removes any earlier run's table and frames.

Under each frame is its pixel count and a timeline of the trip. Red is the longest sighting, amber a
shorter one and gray one that's too late. The blue mark is the turnoff, and the white one is now.

The command exits with 2 for a wrong scene, or an option that's wrong or given twice, and with 3 if
it can't write its output.

Close results, like the two above, may not mean much. Read
[Before you spend money](#before-you-spend-money) before you act on one.

## The scene

A scene is a JSON file, in meters, km/h and degrees. [The example](examples/shore-road.json) is a
fuller one, which the next two sections use. Left and right are always an outbound driver's. A
thing's `at` is its distance along the road, and its `offset` is its distance right of the center
line, or left if it's negative.

| Part | Needs | May have, with its default |
|-|-|-|
| `road` | `speed`, `stretches` | `width` 7, `drive_on` "right" |
| each stretch | `length` | `turn` to the right 0, `rise` 0, its own `speed` and `inbound_speed` |
| `turnoff` | `at` | `side` "right" |
| `landmark` | `height`, `required_pixels` | `seconds_to_notice` 2 |
| each of `sites` | `name`, `at`, `offset` | `lift` 0, the height of a post under the lobster |
| each of `hills`, if any | `at`, `offset`, `height`, `radius` | |
| each of `trees`, if any | `at`, `offset` | `height` 12, `kind` "pine" (or "maple"), `keep` false, and for a row, `until` and `spacing` 8 |
| each of `barns`, if any | `at`, `offset` | `length` 18, `width` 10, `height` 9 |
| `view`, if given | | `width` 640 and `height` 360 in pixels, `field_of_view` 60, `eye_height` 1.2, `frames_per_second` 10 |

Only what you describe is there, so list the stand as a barn if it could hide the lobster.

The lobster faces along the road at its site's `at`. So near a bend, one spot that's described from
another `at` can get another warning, since the lobster is then turned another way.

Pixels are those of the view, so a view twice as wide needs four times the `required_pixels`. In the
default view, a 10 m lobster has about 40 pixels at 400 m.

The road's height curves smoothly from each stretch to the next. For a long, even grade, give its
first and last 20 m as stretches of their own.

A row's `spacing` is from trunk to trunk, measured on the map along the row's own line. Its first
tree is at `at`, and none is beyond `until`. So it has more trees on the outside of a bend than on
the inside, and `--cut` counts them so. Inside a bend, at an offset beyond the bend's radius, that
line runs backward and may cross itself. The row still keeps its spacing along it, so two trees on
different parts of the line can be closer than `spacing`.

Nothing may be in the way, so a scene is refused in either of these cases:
- On the map, a site's foot, the middle of any tree's trunk or any part of a barn's floor is no more
  than half the road's width from the center line, anywhere along the road. Height makes no
  difference, so this holds under a bridge too.
- A driver's eye, in either direction, would pass through a tree, or through the lobster or its post
  at any site, whether or not a frame falls there. Whatever only hangs over the road or its edge is
  allowed, and hides what's behind it.

A near miss of under 10 cm may go either way. A refusal leaves the folder as it was, and names the
entry and a place along the road where it happens:

    "sites[1].offset": puts it on the road near 363 m
    "trees[0].offset": puts it in the drivers' way near 300 m

On four cores, the example takes about 2 seconds, and one 50 km stretch over a minute.

## Which trees to cut

`--cut N` gives each site its own plan, which is the best choice of at most N trees to cut. An entry
in `trees` is cut whole or not at all, and never if it has `"keep": true`. At most 16 entries may be
without that. Choices compare as sites do, and a tie goes to the one with fewer trees.

    tmp/main examples/shore-road.json tmp/frames --cut 1

That prints four tables, and the samples here show just their first rows. The ranking begins:

    Rank  Site             Warning  Outbound  Inbound
       1  On a post         17.7 s    17.7 s   10.4 s
       2  By the stand      16.1 s    16.1 s   11.4 s
       3  Across the road   14.1 s    14.1 s    9.4 s
       …

The first two tables are with each site's plan carried out, and the frames are with the best site's.
Two more follow. *Trees to cut* has a row for each number of trees that buys something, and a site's
last row is its plan. Entries are numbered from 0.

    Site             Cut  Outbound  Inbound  Entries
    On a post          0    12.8 s   10.4 s  none
    On a post          1    17.7 s   10.4 s  trees[3]
    …

*Where the seconds before the turnoff go* puts each frame in the first column that fits, with the
plan carried out.

    Site             Direction  Seen  Off view  Too small  Land  Barns  Trees
    On a post        outbound   17.7       0.2        9.7   6.2    0.7    0.0
    On a post        inbound    11.9       2.2        2.9  11.1    0.0    2.3
    …

| Column | The lobster |
|-|-|
| Seen | reaches the required pixels |
| Off view | would fall short with nothing hiding it, and its middle is out of view or behind |
| Too small | would fall short with nothing hiding it |
| Land | would fall short with no trees or barns. Hills, the road and the post are land |
| Barns | would fall short with no trees |
| Trees | is hidden by the trees that are left, whether kept or not |

The scene is checked as it's described, so a tree in the drivers' way is refused even if it could be
cut. On four cores, the example takes about 3 seconds for any N, and about 6 with 16 long rows.

## A smaller or bigger lobster

`--heights` takes one to six different heights in meters, from 0.1 to 500, and adds a last table,
*Warning by the lobster's height*. The scene's own height always has a column.

    tmp/main examples/shore-road.json tmp/frames --heights 6,8,14

After the usual tables, that prints:

    Site                6 m     8 m    10 m    14 m
    Across the road  12.7 s  13.7 s  14.1 s  14.5 s
    On a post        12.7 s  12.8 s  12.8 s  12.9 s
    Behind the barn   4.8 s   5.2 s  12.7 s  12.8 s
    By the stand     12.0 s  12.1 s  12.1 s  12.2 s
    Cousin's knoll    9.7 s  12.0 s  12.1 s  12.1 s

Each figure is the site's warning with a lobster of that height, in whichever direction is then
better. The ranking, the plans and the frames are still those of the scene's own height. With
`--cut`, a site's plan is carried out in every column of its row.

If a driver would pass through the lobster or its post at one of the heights, the run is refused.
Leave out that height, or move the site.

    "sites[1].offset": puts it in the drivers' way near 652 m, if it's 500 m tall as in --heights

On four cores, the example takes about 4 seconds with six heights.

## Before you spend money

A warning is counted in whole pixels, and only in the frames. **Neither error has a fixed limit,**
since one frame that's a pixel short breaks a sighting in two, and can halve the warning. The tables
don't mark a close result, and `--cut` will fell a whole row to gain one frame.

**Pixels.** A count wobbles as the lobster moves across the pixel grid. On a straight, level 1,500 m
road at 40 km/h, with a 10 m lobster at 1450 that needs 40 pixels, offsets from 8 to 15 get from
35.3 s to 37.6 s, in no order. That's 6% of the warning with nothing in the way, so it's more
seconds at a lower speed. A taller lobster can get less for the same reason. In a view four times as
wide and high, those sites get from 36.9 s to 38.2 s.

**Frames.** Whatever happens between two frames is missed, and at 90 km/h they're 2.5 m apart. So a
small tree near the road can slip between them. On a straight 600 m road at that speed, with the
turnoff and the same lobster at 600, offset 80, a 3 m pine at offset 6 leaves 7.9 s if it's at 390,
but 11.6 s at 391. More pixels don't help, but more `frames_per_second` do: at 30, both get 7.5 s.
The most is 100, and a break that's shorter than a frame can always be missed.

To check a ranking, a height or a plan:
1. Copy the scene, give it this view, and multiply `required_pixels` by 16, so that 40 becomes 640.

       "view": {"width": 2560, "height": 1440, "frames_per_second": 30}

   If you had a view of your own, keep its other fields, multiply its `width` and `height` by one
   number, and multiply `required_pixels` by that number's square.
2. Run it with the same `--cut` and `--heights`, and another folder. Add `--every 1000`, since these
   frames are 12 MB each. The example takes about 10 seconds.
3. Try again with `required_pixels` a tenth higher and a tenth lower, and with any tree that's near
   the road moved by a meter.
4. Trust a lead only if it's there in every run. Otherwise call it a tie, and choose by cost. For a
   plan, compare its row in *Trees to cut* with those above it, and leave the trees standing unless
   they buy enough every time.

## What's proved and what's tested

In short, it's proved that hidden pixels never count, that no site ranks below one with a shorter
warning, and that no allowed choice of trees beats a plan. That the road, the land and the driver's
view have the right shapes is only tested. A proof covers every scene, and a test just the scenes
that it tries. `stet prove` checks the proofs, and `stet test --scripts` runs the tests.

The proofs are about runs that get as far as an answer. They start from the scene as it was read and
the shapes that are built from it, and end at the figures that go into the tables. What comes before
and after that is only tested, and is in the last list.

These are proved for every run:
- Nearer things hide farther ones at every pixel. A frame's count is the number of pixels in the
  whole view where the lobster is nearer than everything else. No ground, road, tree, barn or post
  is taken for the lobster.
- Every barn and tree is in the scenery, unless a plan cuts the tree. Each is built from its own
  description, and stands on the land at its own place, in line with the road. So does the lobster,
  raised by its `lift`.
- Every site, barn and tree was tried against the road, and every lobster and tree against both
  drivers' paths, and none was found in the way. That's done before the folder is made or cleared,
  and before a table is printed.
- Each site is driven past in both directions, with its own lobster.
- A direction's warning is the longest unbroken run of frames that reach the required count before
  the turnoff, and the earliest if there's a tie. Later frames can't change its length.
- A trip's list of sightings has just the frames that reach the count, in order, and splits a
  sighting only at the turnoff. If there's a warning, it's in the list.
- Every site is ranked once, and never below a site with a shorter warning. Ties go by the other
  direction, then by fewer trees cut, and then by the scene's order.
- Adding, removing or reordering other sites changes none of a site's counts or warnings. With
  `--cut`, that's only tested.
- Every saved frame is of the site that ranks first, and shows the view that was counted, pixel for
  pixel, above its caption.
- The saved tables are this run's, and are saved only after the frames. A run removes only
  warnings.txt and files with a frame's name.

These are proved with `--cut`:
- A plan never cuts a kept tree or more than N. No allowed choice would give a better warning, or do
  as well in both directions with fewer trees. The tie between choices with as many trees is only
  tested.
- A site's counts, and the saved frames, are of the scenery with just its plan's trees gone. The
  rest keeps its shapes and colors. That deleting the entries from the scene gives the same counts
  is only tested.
- Each row of *Trees to cut* has the warnings that its choice would give, and beats that site's rows
  above it. For any allowed choice, one of those rows does at least as well with no more trees.
- Every frame before the turnoff's is in exactly one column of *Where the seconds before the
  turnoff go*. The sightings, and no others, are under *Seen*. Which column the rest go in is only
  tested.

These are proved with `--heights`:
- The columns are the listed heights and the scene's own, each once, shortest first. The rows are
  the ranked sites, in order.
- Each figure is the warning in the better direction for a lobster of that height at that site, with
  the scene's view and required pixels. With `--cut`, just that site's plan's trees are gone.
- A figure doesn't depend on the other heights. The one for the scene's own height is the warning
  that the site was ranked by.
- The ranking, the plans and the frames are those of the scene's own height.
- No tables are saved until the lobster of every height has been tried against both drivers' paths,
  and none was found in the way. That a refused height leaves the folder as it was is only tested.

These are checked on every run, which stops with a panic if one fails:
- In every frame before the turnoff's, the driver is still short of the turnoff. The driver gets to
  each frame's place within 0.1 ms of that frame's time, across changes of speed, and less than a
  frame is left out at each end of the trip, to the same 0.1 ms. Which speed applies to a stretch is
  only tested.
- The whole view of each saved frame has the count that was measured for it.

These are only tested:
- Reading the scene and the options.
- The shapes of the road, the land and the objects, including the lobster's post, and where the
  trees of a row fall. The land is measured beside random switchbacks and loops, and the spacing
  along rows on random bends.
- Placing the driver's eye, and turning the shapes into a view. Views and whole scenes' counts are
  compared with a ray caster's, and the timing with a driver who's timed meter by meter.
- Finding whether something's in the way. That's tested on both sides of the limit, against models
  that try the road every 4 cm.
- Writing the figures out as tables, and that the printed tables are the saved ones.
- Which frames are saved, their names, their captions and their colors. The lobster's red pixels are
  counted in the saved files.
- That a folder with a table has just that table's frames, after a kill, a power cut, a failing disk
  or two runs at once.

## The land's fine print

This matters most if your road doubles back or crosses itself.

The land meets every part of the road, on both sides, out to a 4 m verge. Where the road doubles
back, as on a switchback, the land follows the nearer part. There are two limits:
- Between two parts, it goes from one's height to the other's, as steeply as it must, and is
  steepest half way. That shape is a guess, so go and look before you trust a site there, or a view
  across it.
- Where two parts cross, or their verges come within 5 m, the lower one keeps the land, and the
  upper may be a bridge. With the default width, that's 20 m between their center lines. Whatever
  you put beside a bridge stands on the land, which may be far below it. Until the verges are 9 m
  apart, the upper part's may be narrower on that side.

The land is drawn in triangles about 4 m long, which round off a verge's edge where a bank starts.

A bridge's headroom isn't checked, so a road may cross itself at any height.
