# Reviews

## 2027-01-07, at cbb9756

**No bug found.**

### What I tried
All of this was from a separate program that added the package with `stet add`, apart from the last line.
- Ten million random steps in 20,000 regions, against a new model that uses only the public calls. Pushes and trims aimed at the ends of tails and chunks, with frames of up to 70 chunks, in regions of 0 to 600. Every frame, tail, total, family and forecast agreed, and each emptied region still took one frame of its whole size.
- Reading a frame after a pop or a trim, writing to one after a fork or through `top` or `oldest_first`, changing a branch while iterating over it, and copying a region. The compiler refuses each.
- Lengths, depths and indexes of -1, 2^32, 2^32 + 3 and the two ends of Int. Each is refused, or reads as none.
- `family`, `forecast` and `drop_family` with 10,000 to 1,000,000 branches. The longest took 0.17 s.
- README.md's examples, a handle as a Map's key, and a release, which needed no grant for the package.
- The demo, and slow/largest_frame.stet.

### Gaps for the owner to decide
None of these breaks SPEC.md, and README.md or NOTES.md names the first five. The worst is first.
1. **A handle from another region is taken without warning.** Make two regions, start a branch in each, and push "lupum" on the second's. `second.drop(first_branch)` succeeds, and "lupum" is gone. The two handles are also equal, so a Map would take them for one key. A program with a region for each search could lose or misread a derivation by one mix-up.
2. **A shared frame can't be shortened.** Push "noctem" on A, fork A as B, and trim B to 5. It fails with `:shared`, though the ticket allows any length up to the frame's own. That follows SPEC.md's "shared frames are read-only", and is the open question in NOTES.md.
3. **A half-empty region can refuse a small frame.** In 1 MiB with the default chunks, push one byte on each of 4,096 new branches, and drop every other one. A push of 249 bytes fails with `:region_full`, with 524,288 bytes free, since it needs two adjacent chunks.
4. **Space that a drop gives back may be of no use to the branches that are left.** In 128 bytes with chunks of 64, push "noctem" on A and fork A as B. Push 42 bytes on A and 56 on B, and drop A. `used_bytes` falls by 50, but none are free, and a push of one byte on B is refused. Only a branch whose top is "noctem" can use those 50 bytes.
5. **A frame of over 32 chunks is slow to place in a crowded region.** With 127,000 free stretches of 32 chunks in 1 GiB, each push of 33 chunks took 0.3 ms to be refused. A push of 32 took under a microsecond.
6. **`allocate` panics on a size above 2^56,** which isn't a `Size`, where one from 2^32 to 2^56 fails with `:frame_too_large`. That only matters to a caller that takes a size from unchecked input.

## 2027-01-07, a second review, at 4e89132

**No bug found.**

### What I tried
I looked where the review above didn't. All but the last line was from a separate program that added the package.
- Large offsets. 1.2 million random steps against a new model, in regions that were filled first, so that the frames lay on both sides of 2, 4 and 8 GiB. Chunks were 16 and 256 bytes, and 1 MiB in a short run. Every frame, tail, total, family and forecast agreed.
- A JavaScript build, by `stet run --js`. 120,000 steps against that model, some at offsets past 1 GiB, gave the same answers as the native build.
- Fifty tasks that fork, push and drop in one region, behind a port. Each saw just its own derivation, and no space was lost.
- Pushing a frame's own bytes without a copy, holding two frames to edit, forking in the middle of a write, forging a handle, and reaching the memory through an iterator. The compiler refuses each.
- Inputs that might slow a hash table or a sort: 60,000 forks at offsets that are all multiples of 64 KiB, and two million records reused in four orders. No call took over 0.06 s.
- Regions of 200 bytes to 2^56, and chunk sizes and capacities that aren't allowed. An importer's own claim about a fork and a push is proved without help.
- The trim ticket's "no slower". bench/main.stet runs just as many instructions as it did before that ticket, and its times are close to README.md's.

### More gaps for the owner to decide
None of these breaks SPEC.md or a ticket. The worst is first.
1. **Asking for the most room and then trimming can waste 95% of a region.** README.md recommends that, and doesn't say that the room should be well under `chunk_size`. In 1 MiB with the default chunks, repeat `allocate(branch, 248)` and `trim_top(branch, 4)`. The region is full after 4,096 words, with 49,152 bytes in frames, since no tail is large enough for the next request. With 40 bytes of room it holds 73,728 words, and with exact pushes 86,016. The ticket does say that a trimmed frame stays where it is.
2. **Dropping many small families takes quadratic time.** Fork a one-frame trunk 200,000 times, push a byte on each fork, and call `drop_family(fork, 2)` for each. That took 132 s, where `drop` took 4 ms for the same branches. The ticket on families allows each call a step for every live branch, and README.md gives that cost.
3. **The capacity doesn't limit a runaway search's forks.** Ten million forks in a region of 1 MiB all succeed, and the process takes 384 MiB. So a search that forgets to drop the forks whose pushes were refused keeps growing. NOTES.md says that forks don't count against the capacity.
4. **A region that can't be had ends the program.** `Region.new(1 << 56, chunk_size: 1 << 32)` is allowed by README.md, and stops with "The program ran out of memory", with no error to handle. In a JavaScript build, so does a region of just 2 GiB, while one chunk less works.

The owner has already accepted gaps 1 and 5 of the review above, in the ticket that 774962e added.
