# Reviews

## 2027-01-09, at 9e416c5

### Bug: on a switchback, the road hangs in the air and a roadside lobster isn't seen
An 8% climb with one hairpin, and no hills, trees or barns. The road never crosses itself.

    {"road": {"speed": 40, "stretches": [{"length": 300, "rise": 24},
       {"length": 63, "turn": 180, "rise": 5}, {"length": 300, "rise": 24}]},
     "turnoff": {"at": 643}, "landmark": {"height": 8, "required_pixels": 40},
     "sites": [{"name": "Uphill", "at": 643, "offset": -10},
               {"name": "Downhill", "at": 643, "offset": 10}]}

**The right answer** is about 25 s outbound for both sites. They stand 10 m from the center line, at
the end of a straight, steady 280 m approach. NOTES.md says that the land follows the road's heights
out to both sides, and allows a bridge only where the road crosses itself. With a turn of 90 in
place of 180, the program gives 26.0 s and 26.1 s. With the hairpin kept, and the first stretch cut
to 10 m, it gives 24.9 s and 25.2 s.

**The program** exits with 0, and gives both sites 0.0 s, "not seen before the turnoff". Their feet
are 20 m and 34 m below the road beside them. The first outbound frames show the upper leg in the
sky, with nothing under it. Shorter legs change the ranking too: with 200 m each, and the sites and
turnoff at 443, Uphill gets 15.9 s and Downhill 0.0 s. With 100 m each, both get 7.2 s.

The same road also gets **a ridge that nobody described**, 9 m high and 25 m left of the lower leg,
which is the side away from the upper one. Move the turnoff to 20, and give one site at 20 with
offset -45. It gets 15.1 s, and `--cut 0` blames the land for 4.9 s. Without the last stretch,
there's no ridge, and it gets 20.0 s.

### For the owner to decide
None of these counts as a bug, but each could mislead or hinder you.
- **The pixel grid can move a warning by well over README.md's half second.** On a straight, level
  1,500 m road at 40 km/h, with a 10 m lobster at 1450 and 40 required pixels, offsets of 8 to 15 m
  give from 35.3 s to 37.6 s, in no order. A bigger lobster can get less: at offset 14, `--heights`
  gives 37.1 s for 9.8 m and 35.3 s for 10 m. With 10 pixels at 70 km/h, one more row in the view
  takes about 3 s off. Should the tables say when a difference is this small?
- **One height that reaches a lane refuses the whole run** (NOTES.md's open question). Beside a
  straight 7 m road, a site at offset 4 allows 16 m, but `--heights 20` gives no table for any site.
  The message is clear, and the last results stay.
- **A bridge's headroom isn't checked.** Give 300 m straight, a 235.6 m turn of 270 that rises
  1.3 m, and 300 m straight. The road crosses itself at about eye level, and the program answers
  with no remark.
- **A repeated option keeps only its last value.** `--heights 6 --heights 8` has no 6 m column, and
  `--heights bad --heights 8` exits with 0.

### What was tried, with no other bug found
- 294 random roads, each also mirrored and described from its other end. All but two warnings agreed
  within 1 s, and those two flicker at the required count. On a quarter of the roads, 888 figures
  from `--cut` with `--heights` matched plain runs with that height and the plan's entries deleted.
- 400 scenes at the ends of the ranges, with no panic. Odd lists of heights, numbers and site names.
  JSON that's cut short, given twice or has a repeated field, and a scene from a pipe.
- Three runs at once, a kill while saving, links, the scene inside the folder or under an output's
  name, and a full standard output. No results were mixed, and no other file was lost. A kill can
  leave a hidden `.saving~` file, which a later run may not remove.
- 5 km of road lined with trees, 16 rows of forest, a hedge of 20,000 trees and a 1920 by 1080 view.
  Each took under 20 s and 300 MB. No road over 5 km was tried.

## 2027-01-09, a second review, at c115e12

**No new bug was found.** The switchback bug above is still there: both of its sites get 0.0 s.

### For the owner to decide
None of these counts as a bug, but each could mislead you. The scenes have a 10 m lobster, 40
required pixels and a level road at 70 km/h, unless they say otherwise.
- **A tree can slip between two frames.** On a straight 600 m road at 90 km/h, put the turnoff at
  600, a site at 600 with offset 80, and a 3 m pine at 391 with offset 6. The site gets 11.6 s, and
  `--cut 1` blames trees for 0.0 s. With the pine at 390 or 392, it gets 7.9 s or 8.0 s, and at 30
  frames a second, 7.5 s. More pixels, which README.md suggests, don't help. Should so short a break
  always count, or never?
- **`--cut` can fell a row for what's only the pixel grid.** In the example, `--cut 10` has Cousin's
  knoll cut the ten maples of `trees[7]`, to go from 9.4 s to 10.5 s inbound. With a view two, three
  or four times as wide and high, and the required pixels to match, it gets 10.4 s or 10.5 s with
  nothing cut, and that's its plan. Should a plan have to buy some least amount?
- **A row's `spacing` is measured along the center line, and not from trunk to trunk,** which no
  page says. So a row thins out on the outside of a bend. Give 200 m straight, an 80 m turn of -90
  and 200 m straight, the turnoff at 240, and a site at 240 with offset 70. Pines from 200 until 280
  at offset 45 with spacing 4 stand 7.5 m apart, and the site gets 5.7 s through the gaps. With the
  trunks really 4 m apart (spacing 2.12), it gets 1.8 s, which is too brief to notice.
- **One spot can get two warnings, since its `at` also turns the lobster.** Give 600 m straight, a
  40 m turn of 90 and 200 m straight, with the turnoff at 600. A site at 600 with offset 60 gets
  17.0 s. The same spot, given as 674.5 with offset 25.5, is edge-on to the approach and gets
  12.1 s. Only NOTES.md says which way the lobster faces. Should a site be able to choose?

### What was tried
- `--cut` against a plain run for every allowed choice, in 463 random scenes with kept and
  repeated entries. All 1,389 sites' rows of *Trees to cut* matched, ties included, and so did the
  rankings. *Barns* and *Trees* matched plain runs with those things deleted.
- The land beside 498 winding, hilly roads with no switchback. It stayed within 25 cm of the road's
  height at 10 m out, and hills never buried the road. Beside 200 straight climbs, it had no hump.
- 40 crests against a line of sight worked out separately. The lobster appeared within 0.15 s of it.
- 200 scenes, each described in other ways. Rows as single trees, repeated hills and barns, and
  twice the speed at twice the frame rate gave just the same frames of warning. Another 2 km of road
  beyond the end, or the driveway on the other side, moved an outbound warning by 0.2 s at most.
  Nine times the pixels moved 5 of 1,200 warnings by over 1 s, and five times the frames moved 3.
  The worst of each was nearly 5 s.
- Large scenes, each in under a minute and about 500 MB or less, with few frames saved: one 50 km
  stretch, 20 km lined with trees, 1,000 stretches, 1,000 hills, 200 sites with `--cut`, 16 entries
  on 10 km at 60 frames a second, and a 3840 by 2160 view.
- Odd values of `--every` and `--cut`, names that nearly match, a byte order mark, UTF-16, and file
  names that aren't UTF-8. A folder or a pipe under an output's name, and limits on file size and
  open files. A run that failed while saving exited with 3, and left no table.
