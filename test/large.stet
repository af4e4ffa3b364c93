// Runs a million branches and a very deep one through the built package, and checks every frame.
import cactus { Branch, Region }
import random

const levels = 20

fn push_number(edit region: Region, branch: Branch, number: Int) {
  region.push(branch, u64(number).le_bytes())
}

fn expect_empty(region: Region) {
  if region.used_bytes() != 0 or region.free_bytes() != region.capacity() {
    panic("space was lost")
  }
}

// Grows a full binary tree, where node n has the children 2n and 2n + 1, and then abandons its
// leaves in a random order. Half of each level continues in place, so it needs just one chunk for
// each leaf.
fn grow_and_abandon_a_tree() {
  var region = Region.new(512 << levels, chunk_size: 512)
  root = region.new_branch()
  push_number(edit region, root, 1)
  var leaves: List<(Branch, Int)> = [(root, 1)]
  for _ in 0..levels {
    for at in 0..leaves.size {
      (left, node) = leaves[at]
      right = region.fork(left)
      push_number(edit region, left, 2 * node)
      push_number(edit region, right, 2 * node + 1)
      leaves[at] = (left, 2 * node)
      leaves.push((right, 2 * node + 1))
    }
  }

  if region.free_bytes() != 0 { panic("each leaf should have a chunk") }
  var rng = random.new(1)
  rng.shuffle(edit leaves)
  for (branch, leaf) in leaves {
    var node = leaf
    for frame in region.newest_first(branch) {
      if frame.le_i64(0) != node { panic("leaf {leaf} sees a wrong frame") }
      node /= 2
    }

    if node != 0 { panic("leaf {leaf} is missing a frame") }
    region.drop(branch)
  }

  expect_empty(region)
  _ = region.allocate(region.new_branch(), region.capacity() - cactus.frame_overhead)
}

// Forking at every step would take hours if a fork's cost grew with the branch's depth.
fn grow_a_deep_branch(depth: Int) {
  var region = Region.new(16 * depth)
  var branch = region.new_branch()
  for number in 0..depth {
    region.drop(replace(edit branch, region.fork(branch)))
    push_number(edit region, branch, number)
  }

  frames = region.oldest_first(branch)
  if frames.size != depth { panic("a frame is missing") }
  for index, frame in frames {
    if frame.le_i64(0) != index { panic("frame {index} is wrong") }
  }

  region.drop(branch)
  expect_empty(region)
}

fn main() {
  grow_and_abandon_a_tree()
  grow_a_deep_branch(4_000_000)
}
