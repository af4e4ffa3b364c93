// The branches that are on each frame, as proofs see them. None of this is compiled.
import ./tree {
  Tree, along_path, children_without, count_children, has_a_leaf, on_path, sees_beneath,
  sits_on_below,
}

part proofs/holds

// How many branches have each frame as their top. Those on the ground aren't counted.
pub spec data Holds { counts: List<Int> }

pub spec fn Holds.empty(end: Int) -> Holds { Holds { counts: range_list(0, end).map(_ => 0) } }

pub spec fn Holds.on(self, frame: Int) -> Int {
  if 0 < frame < @counts.size { @counts[frame] } else { 0 }
}

// One branch's top has changed. A new branch comes from the ground, and a dropped one goes there.
pub spec fn Holds.moved(self, from: Int, to: Int) -> Holds {
  opaque

  claim result.counts.size == @counts.size
  claim every frame in 1..@counts.size {
    result.counts[frame] == @counts[frame] - Int(frame == from) + Int(frame == to)
  }

  Holds {
    counts: range_list(0, @counts.size)
      .map(frame => { @counts[frame] - Int(frame == from) + Int(frame == to) }),
  }
}

// What a frame's trailer counts.
pub spec fn Holds.holders(self, tree: Tree, frame: Int) -> Int { @on(frame) + tree.children(frame) }

// Only live frames are held, and each has a holder.
pub spec fn Holds.fit(self, tree: Tree) -> Bool {
  @counts.size == tree.end() and every frame in 0..tree.end() {
    if tree.has(frame) { @on(frame) >= 0 and @holders(tree, frame) >= 1 } else { @on(frame) == 0 }
  }
}

// Some branch sees the frame, other than one whose top is `top`.
pub spec fn Holds.is_seen_apart_from(self, tree: Tree, top: Int, frame: Int) -> Bool {
  any other in 0..tree.end() { @on(other) > Int(other == top) and tree.sees(other, frame) }
}
