# cactus

A stack allocator that forks into branches, which share their older frames. SPEC.md describes it.
