# Notes

## Rules that must always hold
1. Nearer hills and objects always hide farther ones. A pixel counts only where the lobster is
   nearer than everything else, and not where something is exactly as near.
2. A frame is a sighting only if it shows at least the required number of the lobster's pixels.
3. A site's warning is its longest unbroken sighting before the turnoff. One missed frame breaks it,
   and what a driver sees at or after the turnoff earns nothing.
4. Every site is ranked once, and never below a site with a shorter warning.
5. The saved frames are the best site's, and show the very pixels that were counted.
6. A site's result doesn't depend on which other sites are being considered, and nor does its figure
   for one height on which other heights are listed.
7. No answer comes from a scene in which something stands in the road, or a driver passes through
   a tree, the lobster or its post. That holds for the lobster at each of the `--heights` too.
8. Every tree and barn is drawn on the land, where and how it's described, but for the trees that a
   site's plan cuts. A row's trees are `spacing` apart along its own line, however the road bends.
9. A plan never cuts a kept tree or more than N, and no allowed choice beats it, or equals it with
   fewer trees. Deleting its entries from the scene, and running without `--cut`, gives that site
   just the sightings that were promised.
10. Every frame before the turnoff's is in exactly one column of *Where the seconds before the
    turnoff go*.
11. The ranking, the plans and the frames are those of the scene's own height, whose column under
    `--heights` is the first table's Warning column.
12. Except at a bridge, the road lies on the land, and never under it.

## Other rules
- A stretch's `rise` is a smooth curve from one joint's grade to the next, so a long climb between
  level stretches is an S, whose top hides things.
- The time to build the land grows with the square of the road's length. Frames are saved for the
  whole trip, which is about 80 MB for each kilometer at 70 km/h, unless `--every` thins them.
- A frame stands for the time until the next one. One frame falls exactly at the turnoff, and is
  already too late.
- If no site is seen in time, the frames are the first site's.
- Of two choices that tie and have as many trees, the plan is the one with the earliest entry that
  the other lacks.
- N has no upper limit, and the heading writes it with commas, as it does the pixels. The limit of
  16 entries holds even for `--cut 0`, and counts those that hide nothing or have over N trees.
- A lobster of another height is built as it would be if the scene gave that height, so its post is
  as tall as before, but thicker or thinner.
- The limit of six is on the heights that are listed, so there may be seven columns. A height may
  start with zeros. Its range is checked as it's written, but then it's rounded to about 16 digits,
  as the scene's is, so two heights that differ only beyond that count as one given twice.
- The view reaches half a pixel beyond the centers of its outer pixels, so a lobster whose middle is
  there isn't "off view". A lobster's own foot is at the top of its post. The driveway is land.
- Speed changes at once where stretches meet, and drivers don't slow down for the turnoff.
- The driver looks the way the car points, so the lobster can vanish off the side of the view.
- The land follows the road's heights out to both sides, and levels off beyond its ends. Crests and
  dips soften with distance from the road, but a straight, steady slope doesn't.
- Hills are added on top, where the taller of two wins, and the road is cut through them. A hill
  loses no more height than it has at the road's verge.
- Where the road turns back by over 120 degrees, neither part's heights count on the other's far
  side. Beyond the parts' ends, the land between their heights spreads out and flattens.
- The land lies 15 cm below the road. At a sharp dip or a steep, tight bend, it's dented just enough
  to stay below the asphalt. The gravel shoulders run into it.
- A barn's length runs along the road at its own `at`.
- The lobster's post doesn't count, foliage is solid, and haze hides nothing. In the frames, haze
  stops thickening on the lobster at about 1.4 km.
- A site, tree or barn that's on the road at its own `at` is refused with no place in the message.
  Otherwise the place is the middle of the first part of the road that touches it, and likewise for
  a lane. Anything within 1 cm counts as touching.
- Unknown fields, repeated site names, and numbers outside the ranges in src/scene.stet are refused.
  So are grades over 30%, bends on a radius under 15 m and offsets over 2 km. Names are the same if
  they differ only in case, in spaces at the ends or in how an accent was typed.
- Runs that share a folder take turns.
- In a view that's under about 240 pixels wide, the caption leaves out the phrases that don't fit.
- The timeline has at most 640 steps, and shows one frame for each. On a long road, a brief sighting
  can fall between two steps, though the table still lists it.
