# Notes

## Open questions about the spec
- **Which branch continues in the current chunk after a fork?** We let whichever pushes first have it, since "a push uses the current chunk whenever its tail is unclaimed and large enough" rules out reserving it for one of them.
- **Does the region grow?** We took it to be a fixed budget, so a push that finds no space fails.

## Rules that must always hold
1. A branch sees exactly the frames that it pushed or inherited and hasn't popped, in order, whatever other branches do.
2. A frame that two branches can see can't be changed, and lasts until the last of them lets go of it.
3. Forking copies no frame, and takes no space from the region.
4. Dropping a branch gives back, at once, all the space that only it was using, and no other.
5. A push uses the current chunk whenever its tail is unclaimed and large enough.
6. A push is refused only if the region has no place for it, and then no branch changes.
7. A dropped branch's handle never reaches another branch's frames.
