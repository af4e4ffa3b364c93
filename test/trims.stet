// Times trims through the built package. Each run takes a few hundredths of a second at most, and
// would take minutes if a trim took a step for each frame beneath it or each chunk that it kept.
import cactus { Branch, Region }
import ./stopwatch { Stopwatch }

const trims = 1_000_000

// A trim is quicker than reading the clock, so they're timed this many at once.
const batch_size = 1000

// Takes one byte after another off the branch's newest frame, until it has `length`.
fn whittle(edit region: Region, branch: Branch, length: Size, title: Str) {
  var stopwatch = Stopwatch(title)
  for batch in reverse 0..trims / batch_size {
    shortest = length + batch * batch_size
    stopwatch.time(() => {
      for left in reverse shortest..shortest + batch_size { region.trim_top(branch, left) }
    })
  }
}

fn trim_a_deep_branch() {
  var region = Region.new(32 << 20, chunk_size: 64)
  branch = region.new_branch()
  for _ in 0..1_000_000 { region.push(branch, "noctem") }
  free = region.free_bytes()
  _ = region.allocate(branch, trims)

  whittle(edit region, branch, 0, "trimming a deep branch")
  if region.depth(branch) != 1_000_001 or region.free_bytes() != free - 64 {
    panic("the deep branch is wrong")
  }
}

fn trim_a_large_frame() {
  kept = 64 << 20
  var region = Region.new(kept + trims + 64, chunk_size: 64)
  branch = region.new_branch()
  region.allocate(branch, kept + trims)[kept - 1] = 7

  whittle(edit region, branch, kept, "trimming a large frame")
  frame = region.top(branch) else panic("the large frame is gone")
  if frame.size != kept or frame.last() != 7 or region.free_bytes() != trims {
    panic("the large frame is wrong")
  }
}

fn main() {
  trim_a_deep_branch()
  trim_a_large_frame()
}
