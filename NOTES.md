# Notes

## Open questions about the spec
- **Which branch continues in the current chunk after a fork?** We let whichever pushes first have it, since "a push uses the current chunk whenever its tail is unclaimed and large enough" rules out reserving it for one of them.
- **Does the region grow?** We took it to be a fixed budget, so a push that finds no space fails.
- **Should a region refuse another region's handles?** It doesn't, so rule 7 is about one region. Two regions that got the same calls are equal values, so telling them apart takes an id from outside. A random one would stop every importer from building until it granted `may use Random`, and one from the caller would change `Region.new`.
- **Must large frames be quick to push in a crowded region?** We took frames to be small. One of over 32 chunks may search a list of free stretches, and in a layout made to provoke that, 40,000 pushes of 8.4 KB took 35 s in 654 MiB. Keeping the long stretches in a tree by length would bound that, for more code and proof. Giving up early would be simpler, but would refuse frames that fit, against rule 6.

## Rules that must always hold
1. A branch sees exactly the frames that it pushed or inherited and hasn't popped, in order, whatever other branches do.
2. A frame that two branches can see can't be changed, and lasts until the last of them lets go of it.
3. Forking copies no frame, and takes no space from the region.
4. Dropping a branch gives back, at once, all the space that only it was using, and no other.
5. A push uses the current chunk whenever its tail is unclaimed and large enough.
6. A push is refused only if the frame has 4 GiB or more, or the region has no place for it, and then nothing changes. A push never cuts a stretch of free space in two.
7. In the region that made it, a dropped branch's handle never reaches another branch's frames. Any other region may take a handle, dropped or not, for one of its own branches.

## Other rules
- A frame may be empty, and still takes its 8 bytes.
- A shared frame can be edited again as soon as only one branch can see it.
- A tail is unclaimed again as soon as the frames in it are gone, and then any branch whose top ends there can use it.
- A branch that has moved to a new chunk stays there, even if its old chunk's tail comes free.
- A region has fewer than 2^32 chunks, and `Region.new` panics if asked for more. A frame can be the top of, or lie directly beneath, fewer than 2^32 branches and frames, and one more panics.
- Forks and new branches don't count against the region's capacity, so they work even when it's full.
