# Notes

## Open questions about the spec
None.

## Rules that must always hold
1. A branch sees exactly the frames that it pushed or inherited and hasn't popped, in order, whatever other branches do.
2. A frame that two branches can see can't be changed, and lasts until the last of them lets go of it.
3. Forking copies no frame, and takes no space from the region.
4. Space is given back at once, and exactly. A drop gives back all that only its branch was using, and a trim what it cut off. Neither gives back any other.
5. A push uses the current chunk whenever its tail is unclaimed and large enough. So after a fork, whichever branch pushes first continues in the chunk. A push never cuts a stretch of free chunks in two.
6. A push is refused only if the frame has 4 GiB or more, or the region has no place for it. A frame that fits is never refused to save time.
7. In the region that made it, a dropped branch stays dropped, and its handle never reaches another branch's frames, however often its record is used again. Any other region may take a handle, dropped or not, for one of its own branches.
8. After a trim, the branch's newest frame is exactly the first bytes of what it was, and its older frames are as they were.
9. A push or a trim that's refused changes nothing.
10. A family is exactly the live branches that share that many frames, earliest first. Dropping it drops every one of them, and changes nothing that another branch sees.
11. Ruling out a small family stays quick, however many unrelated derivations are alive. The time to list or drop one follows its own branches and their frames, and at most those of the branches that have gone back out of it, and their forks.
12. A forecast is exact: dropping those branches next, in any order, changes the bytes in frames and the free bytes by just what it said.
13. A region never grows. It's the search's budget for frames.
14. The branch table never has more records than the most branches that have been alive at once in that region. So the memory kept for branches never depends on how many have come and gone.
15. An importer needs no grant, and gives a region no id.

## Other rules
- A branch that has moved to a new chunk stays there, even if its old chunk's tail comes free.
- A branch keeps its place in the order of branches for life, whatever is pushed, popped or cut from it.
- A frame can be the top of, or lie directly beneath, fewer than 2^32 branches and frames, and one more panics.
- A dropped handle panics even if the depth or the length that comes with it would be refused.
