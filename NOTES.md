# Notes

## Open questions about the spec
None.

## Rules that must always hold
1. A branch sees exactly the frames that it pushed or inherited and hasn't popped, in order, whatever other branches do.
2. A frame that two branches can see can't be changed, and lasts until the last of them lets go of it.
3. Forking copies no frame, and takes no space from the region.
4. Dropping a branch gives back, at once, all the space that only it was using, and no other.
5. A push uses the current chunk whenever its tail is unclaimed and large enough. So after a fork, whichever branch pushes first continues in the chunk.
6. A push is refused only if the frame has 4 GiB or more, or the region has no place for it, and then nothing changes. A push never cuts a stretch of free space in two. A frame that fits is never refused to save time, though one of over 32 chunks may be slow to push in a crowded region.
7. In the region that made it, a dropped branch's handle never reaches another branch's frames. Any other region may take a handle, dropped or not, for one of its own branches.
8. The branch table never has more records than the most branches that have been alive at once in that region. So the memory kept for branches never depends on how many have come and gone.
9. A dropped branch stays dropped, however often its record is used again.
10. A region never grows. It's the search's budget for frames.
11. An importer needs no grant, and gives a region no id.
12. A forecast is exact: dropping those branches next, in any order, changes the bytes in frames and the free bytes by just what it said.
13. Dropping a family drops every branch in it, and changes nothing that a branch outside it sees.
14. After a trim, the branch's newest frame is exactly the first bytes of what it was, and its older frames are as they were.
15. A trim gives back at once just the space that it cut off, and a refused one changes nothing.
16. A family is exactly the live branches that share that many frames, earliest first.
17. Ruling out a small family stays quick, however many unrelated derivations are alive. The time to list or drop one follows its own branches and their frames, and at most those of the branches that have gone back out of it, and their forks.

## Other rules
- A frame may be empty, and still takes its 8 bytes.
- A shared frame can be edited or shortened again as soon as only one branch can see it.
- A tail is unclaimed again as soon as the frames in it are gone, and then any branch whose top ends there can use it.
- A branch that has moved to a new chunk stays there, even if its old chunk's tail comes free.
- A region has fewer than 2^32 chunks, and `Region.new` panics if asked for more. A frame can be the top of, or lie directly beneath, fewer than 2^32 branches and frames, and one more panics.
- New branches, like forks, don't count against the region's capacity, so they work even when it's full.
- A branch keeps its place in the order of branches for life, whatever is pushed, popped or cut from it.
- A dropped handle panics even if the depth or the length that comes with it would be refused.
