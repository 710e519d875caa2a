# Reviews

## 2027-01-09, at 9e416c5

### Bug: on a switchback, the road hangs in the air and a roadside lobster isn't seen
An 8% climb with one hairpin, and no hills, trees or barns. The road never crosses itself.

    {"road": {"speed": 40, "stretches": [{"length": 300, "rise": 24},
       {"length": 63, "turn": 180, "rise": 5}, {"length": 300, "rise": 24}]},
     "turnoff": {"at": 643}, "landmark": {"height": 8, "required_pixels": 40},
     "sites": [{"name": "Uphill", "at": 643, "offset": -10},
               {"name": "Downhill", "at": 643, "offset": 10}]}

**The right answer** is about 25 s outbound for both sites. They stand 10 m from the center line, at
the end of a straight, steady 280 m approach. NOTES.md says that the land follows the road's heights
out to both sides, and allows a bridge only where the road crosses itself. With a turn of 90 in
place of 180, the program gives 26.0 s and 26.1 s. With the hairpin kept, and the first stretch cut
to 10 m, it gives 24.9 s and 25.2 s.

**The program** exits with 0, and gives both sites 0.0 s, "not seen before the turnoff". Their feet
are 20 m and 34 m below the road beside them. The first outbound frames show the upper leg in the
sky, with nothing under it. Shorter legs change the ranking too: with 200 m each, and the sites and
turnoff at 443, Uphill gets 15.9 s and Downhill 0.0 s. With 100 m each, both get 7.2 s.

The same road also gets **a ridge that nobody described**, 9 m high and 25 m left of the lower leg,
which is the side away from the upper one. Move the turnoff to 20, and give one site at 20 with
offset -45. It gets 15.1 s, and `--cut 0` blames the land for 4.9 s. Without the last stretch,
there's no ridge, and it gets 20.0 s.

### For the owner to decide
None of these counts as a bug, but each could mislead or hinder you.
- **The pixel grid can move a warning by well over README.md's half second.** On a straight, level
  1,500 m road at 40 km/h, with a 10 m lobster at 1450 and 40 required pixels, offsets of 8 to 15 m
  give from 35.3 s to 37.6 s, in no order. A bigger lobster can get less: at offset 14, `--heights`
  gives 37.1 s for 9.8 m and 35.3 s for 10 m. With 10 pixels at 70 km/h, one more row in the view
  takes about 3 s off. Should the tables say when a difference is this small?
- **One height that reaches a lane refuses the whole run** (NOTES.md's open question). Beside a
  straight 7 m road, a site at offset 4 allows 16 m, but `--heights 20` gives no table for any site.
  The message is clear, and the last results stay.
- **A bridge's headroom isn't checked.** Give 300 m straight, a 235.6 m turn of 270 that rises
  1.3 m, and 300 m straight. The road crosses itself at about eye level, and the program answers
  with no remark.
- **A repeated option keeps only its last value.** `--heights 6 --heights 8` has no 6 m column, and
  `--heights bad --heights 8` exits with 0.

### What was tried, with no other bug found
- 294 random roads, each also mirrored and described from its other end. All but two warnings agreed
  within 1 s, and those two flicker at the required count. On a quarter of the roads, 888 figures
  from `--cut` with `--heights` matched plain runs with that height and the plan's entries deleted.
- 400 scenes at the ends of the ranges, with no panic. Odd lists of heights, numbers and site names.
  JSON that's cut short, given twice or has a repeated field, and a scene from a pipe.
- Three runs at once, a kill while saving, links, the scene inside the folder or under an output's
  name, and a full standard output. No results were mixed, and no other file was lost. A kill can
  leave a hidden `.saving~` file, which a later run may not remove.
- 5 km of road lined with trees, 16 rows of forest, a hedge of 20,000 trees and a 1920 by 1080 view.
  Each took under 20 s and 300 MB. No road over 5 km was tried.
