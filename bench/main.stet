// Times the region on the kinds of work that a search gives it.
import cactus { Branch, Region }
import random

const step = [u8(7); 24]
const rounds = 20_000_000

// Runs `work` in a new region, and checks that it gave everything back. `work` returns a sum of
// what it read, so that the reads can't be optimized away.
fn measure<E>(title: Str, count: Int, work: fn(edit Region) -> Int fails E) fails E {
  var region = Region.new(1 << 30)
  start = Clock.monotonic()
  sum = work(edit region)
  elapsed = Clock.monotonic() - start
  if region.free_bytes() != region.capacity() { panic("{title} lost some space") }
  nanoseconds = elapsed.float_seconds() * 1e9 / F64(count)
  Console.print("{nanoseconds.to_fixed(1).pad_start(8)} ns  {title} (sum {sum})")
}

fn top_size(region: Region, branch: Branch) -> Int {
  (region.top(branch) else panic("a frame was just pushed")).size
}

fn backtrack(edit region: Region) -> Int {
  branch = region.new_branch()
  var sum = 0
  for _ in 0..rounds / 100 {
    for _ in 0..100 { region.push(branch, step) }
    sum += top_size(region, branch)
    for _ in 0..100 { region.pop(branch) }
  }

  region.drop(branch)
  sum
}

fn try_alternatives(edit region: Region) -> Int {
  trunk = region.new_branch()
  for _ in 0..1000 { region.push(trunk, step) }
  var sum = 0
  for _ in 0..rounds / 4 {
    forks = [region.fork(trunk), region.fork(trunk), region.fork(trunk), region.fork(trunk)]
    for fork in forks { region.push(fork, step) }
    for fork in forks {
      sum += top_size(region, fork)
      region.drop(fork)
    }
  }

  region.drop(trunk)
  sum
}

// Replaces one live branch after another, at random, with a longer fork of some other one.
fn churn(edit region: Region, width: Int, count: Int, max_size: Int) -> Int {
  bytes = List.filled(max_size, u8(7))
  var live = List.filled_by(width, _ => region.new_branch()), rng = random.new(1), sum = 0
  for _ in 0..count {
    fork = region.fork(live[rng.below(width)])
    region.push(fork, bytes[..rng.below(max_size + 1)])
    sum += top_size(region, fork)
    region.drop(replace(edit live[rng.below(width)], fork))
  }

  for branch in live { region.drop(branch) }
  sum
}

fn go_deep(edit region: Region) -> Int {
  branch = region.new_branch()
  for _ in 0..rounds { region.push(branch, step) }
  var sum = 0
  for frame in region.newest_first(branch) { sum += frame[0] }
  region.drop(branch)
  sum
}

fn main() {
  measure("push and pop", rounds, backtrack)
  measure("fork, push and drop, on a trunk of 1,000 frames", rounds, try_alternatives)
  measure("the same at random, among 1,000 branches", 2_000_000, (edit region) => {
    churn(edit region, 1000, 2_000_000, 48)
  })

  measure("the same, with frames of up to 2,000 bytes", 2_000_000, (edit region) => {
    churn(edit region, 1000, 2_000_000, 2000)
  })

  measure("the same, with small frames and 1,000,000 branches", 4_000_000, (edit region) => {
    churn(edit region, 1_000_000, 4_000_000, 48)
  })

  measure("push, read and drop, in one branch of 20,000,000 frames", rounds, go_deep)
}
