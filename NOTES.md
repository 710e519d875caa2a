# Notes

## Open questions about the spec
- **How do the two directions combine into one rank?** The spec ranks by "longest unbroken
  sighting", so a site's better direction decides, and its other direction only breaks a tie. A site
  that only one direction sees can therefore beat one that both see. The table shows both.
- **What is a site's "warning"?** It's taken to be the length of that longest sighting, and not the
  time from first glimpse to turnoff.
- **How long is "long enough to notice"?** The scene says, and it's 2 seconds by default. A shorter
  sighting is marked as too brief, but still ranks by its length.

## Rules that must always hold
1. Nearer hills and objects always hide farther ones.
2. A frame is a sighting only if it shows at least the required number of the lobster's pixels.
3. A site's warning is its longest unbroken sighting: one missed frame breaks it.
4. What a driver sees at or after the turnoff earns nothing.
5. Every site is ranked once, and never below a site with a shorter warning.
6. The saved frames are the best site's, and show the very pixels that were counted.
7. A site's result doesn't depend on which other sites are being considered.
