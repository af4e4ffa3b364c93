// Finds all the branches that see one frame. A frame doesn't know what sits on it, so this walks
// down from the top of each branch.
import ./branches { Branch, Branches, have_different_ages, is_earliest_first, sort_earliest_first }
import ./frames { Frame, Frames }
import ./tree { Tree, at_depth }

// The branches that would have `root` as their top if they only had `depth` frames, earliest first.
pub fn find_family(frames: Frames, branches: Branches, root: Frame, depth: Size) -> List<Branch> {
  spec is_valid = frames.is_valid() and branches.stand_in(frames.tree)
  claim is_earliest_first(result)
  claim every branch in result { branches.has(branch) }
  claim if is_valid {
    every branch: Branch {
      result.has(branch) == belongs(frames.tree, branches, branch, root, depth)
    }
  }

  live = branches.list()
  var family = List<Branch>(), walks = Walks {}
  for at, branch in live {
    invariant if is_valid { walks.are_right(frames.tree, depth) }
    invariant have_different_ages(family) and every member in family { live[..at].has(member) }
    invariant if is_valid {
      every other: Branch {
        family.has(other)
          == (live[..at].has(other) and belongs(frames.tree, branches, other, root, depth))
      }
    }

    stack = branches.stack(branch)
    if stack.depth >= depth and walks.descend(frames, stack.top, stack.depth - depth) == root {
      family.push(branch)
    }
  }

  sort_earliest_first(edit family)
  family
}

// Walks that all go down to the same depth. One that meets an earlier one takes its answer, so no
// frame is passed twice. They can only meet at a junction, so no other frames are recorded.
type Walks {
  ends: List<Frame> = [],
  first_through: Map<Frame, Size> = Map(),  // For each junction, an index into `ends`.
}

// The frame that's `count` below `top`.
fn Walks.descend(edit self, frames: Frames, top: Frame, count: Size) -> Frame {
  spec tree = frames.tree
  spec depth = tree.depth(top) - count
  spec was_valid =
    frames.is_valid() and tree.is_top(top) and depth >= 0 and (old self).are_right(tree, depth)
  claim if was_valid {
    result == tree.top_at(top, depth) and @are_right(tree, depth)
  }

  this_walk = @ends.size
  var frame = top
  for step in 0..count {
    invariant if was_valid { frame == tree.top_at(top, tree.depth(top) - step) }
    invariant if was_valid {
      every junction, walk in @first_through {
        if walk == this_walk {
          tree.top_at(junction, depth) == tree.top_at(top, depth)
        } else {
          walk < this_walk and tree.top_at(junction, depth) == @ends[walk]
        }
      }
    }

    proof if was_valid { at_depth(tree, top, tree.depth(top) - step) }
    if frames.is_junction(frame) {
      first = @first_through.get_or_insert(frame, this_walk)
      if first != this_walk {
        frame = @ends[first]
        break
      }
    }

    frame = frames.below(frame)
  }

  @ends.push(frame)
  frame
}

// The claims are written in terms of these definitions, which are never compiled.

pub spec fn belongs(tree: Tree, branches: Branches, branch: Branch, root: Int, depth: Int) -> Bool {
  top = branches.top(branch)
  branches.has(branch) and depth <= tree.depth(top) and tree.top_at(top, depth) == root
}

spec fn Walks.are_right(self, tree: Tree, depth: Int) -> Bool {
  every junction, walk in @first_through {
    walk < @ends.size and @ends[walk] == tree.top_at(junction, depth)
  }
}
