// A cactus stack: a stack of variable-sized frames that forks into branches, which share everything
// beneath the fork.

pub module
