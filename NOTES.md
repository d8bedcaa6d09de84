# Notes

## Open questions
- **What does a step need of the player's disk?** The spec doesn't say. A patch is taken to need the
  old build, the patch and the new build on disk together, after which the first two are deleted. A
  full download needs only its own size, since the launcher can delete the outdated installation
  first, which can't play online anyway. If a launcher must never do that, the rule has to change.
- **May a route start at a withdrawn build?** It may here, since its players need a way off it, and
  that isn't passing through. No step ever leads to one.
- **Is a build secret until it's released?** It isn't here. Anyone can download a build that isn't
  withdrawn, and a route may pass through it, so keep internal builds on another server.

## Rules that must always hold
1. I'm only offered a patch that has reproduced its target byte for byte.
2. My route leads from my build to the one that I want, and every step fits my disk.
3. No other route that fits my disk has fewer bytes to download, and I get a route whenever one fits.
4. My route never takes me to a withdrawn build.
5. Once a build or a patch has been accepted, its bytes never change, and a crash doesn't lose it.
6. A patch that the report calls unused is in nobody's route to that target, whatever their space.
7. Only build machines and release managers upload, and only release managers release or withdraw.
