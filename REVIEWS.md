# Reviews

## 2027-01-07, at cbb9756

**No bug found.**

### What I tried
All of this was from a separate program that added the package with `stet add`, apart from the last line.
- Ten million random steps in 20,000 regions, against a new model that uses only the public calls. Pushes and trims aimed at the ends of tails and chunks, with frames of up to 70 chunks, in regions of 0 to 600. Every frame, tail, total, family and forecast agreed, and each emptied region still took one frame of its whole size.
- Reading a frame after a pop or a trim, writing to one after a fork or through `top` or `oldest_first`, changing a branch while iterating over it, and copying a region. The compiler refuses each.
- Lengths, depths and indexes of -1, 2^32, 2^32 + 3 and the two ends of Int. Each is refused, or reads as none.
- `family`, `forecast` and `drop_family` with 10,000 to 1,000,000 branches. The longest took 0.17 s.
- README.md's examples, a handle as a Map's key, and a release, which needed no grant for the package.
- The demo, and slow/largest_frame.stet.

### Gaps for the owner to decide
None of these breaks SPEC.md, and README.md or NOTES.md names the first five. The worst is first.
1. **A handle from another region is taken without warning.** Make two regions, start a branch in each, and push "lupum" on the second's. `second.drop(first_branch)` succeeds, and "lupum" is gone. The two handles are also equal, so a Map would take them for one key. A program with a region for each search could lose or misread a derivation by one mix-up.
2. **A shared frame can't be shortened.** Push "noctem" on A, fork A as B, and trim B to 5. It fails with `:shared`, though the ticket allows any length up to the frame's own. That follows SPEC.md's "shared frames are read-only", and is the open question in NOTES.md.
3. **A half-empty region can refuse a small frame.** In 1 MiB with the default chunks, push one byte on each of 4,096 new branches, and drop every other one. A push of 249 bytes fails with `:region_full`, with 524,288 bytes free, since it needs two adjacent chunks.
4. **Space that a drop gives back may be of no use to the branches that are left.** In 128 bytes with chunks of 64, push "noctem" on A and fork A as B. Push 42 bytes on A and 56 on B, and drop A. `used_bytes` falls by 50, but none are free, and a push of one byte on B is refused. Only a branch whose top is "noctem" can use those 50 bytes.
5. **A frame of over 32 chunks is slow to place in a crowded region.** With 127,000 free stretches of 32 chunks in 1 GiB, each push of 33 chunks took 0.3 ms to be refused. A push of 32 took under a microsecond.
6. **`allocate` panics on a size above 2^56,** which isn't a `Size`, where one from 2^32 to 2^56 fails with `:frame_too_large`. That only matters to a caller that takes a size from unchecked input.
