// Finds all the branches that see one frame. A frame doesn't know what sits on it, so this starts
// from one of those branches, and tries its neighbors in the row, further and further out.
//
// A fork stands beside its source, so nothing comes between a family's members except a branch that
// has gone back beneath the frame, and its forks. That only affects the time. The search ends when
// dropping the members so far would free the frame, which shows that there are no more.
import ./branches {
  Branch, Branches, after_listing, before_listing, have_different_ages, is_earliest_first,
  sort_earliest_first, unlisted_are_counted,
}
import ./frames { Frame, Frames, Rehearsal }
import ./tree { Tree, at_depth }

// The branches that would have `root` as their top if they only had `depth` frames, earliest first.
// The search starts from `member`.
pub fn find_family(
  frames: Frames,
  branches: Branches,
  member: Branch,
  root: Frame,
  depth: Size,
) -> List<Branch> {
  spec tree = frames.tree
  spec is_valid = frames.is_valid()
    and branches.stand_in(tree)
    and (every frame in 1..tree.end() { frames.holds.on(frame) == branches.count_on(frame) })
  claim is_earliest_first(result)
  claim every branch in result { branches.has(branch) }
  claim if is_valid {
    every branch: Branch {
      result.has(branch) == belongs(tree, branches, branch, root, depth)
    }
  }

  var family = List<Branch>(), walks = Walks {}, rehearsal = Rehearsal.new(frames)
  var left = Side { next: member }, right = Side { next: branches.right_of(member) }

  // The branches at the positions in `start..end` have been tried.
  spec var start = branches.position(member) + 1
  spec var end = branches.position(member) + 1
  proof before_listing(branches)
  loop {
    invariant branches.is_at(left.next, start - 1) and branches.is_at(right.next, end)
    invariant have_different_ages(family) and every found in family {
      branches.has(found) and start <= branches.position(found) < end
    }

    invariant if is_valid {
      every other: Branch {
        family.has(other)
          == (start <= branches.position(other) < end
            and belongs(tree, branches, other, root, depth))
      }
    }

    invariant if is_valid { walks.are_right(tree, depth) and rehearsal.follows(frames) }
    invariant if is_valid {
      every frame in 1..tree.end() {
        rehearsal.holds.on(frame) == branches.count_unlisted_on(family, frame)
      }
    }

    goes_left = left.is_due_before(right, branches, depth)
    edit side = if goes_left { left } else { right }
    branch = side.next else break
    side.next = if goes_left { branches.left_of(branch) } else { branches.right_of(branch) }
    side.steps += 1
    spec start -= Int(goes_left)
    spec end += Int(not goes_left)

    stack = branches.stack(branch)
    if stack.depth < depth { continue }
    if walks.descend(frames, stack.top, stack.depth - depth, edit side.steps) != root { continue }

    proof after_listing(branches, family, branch)
    family.push(branch)
    if rehearsal.release_until(frames, stack.top, root) {
      proof if is_valid {
        prove every other: Branch {
          if belongs(tree, branches, other, root, depth) { family.has(other) }
        } by {
          if belongs(tree, branches, other, root, depth) {
            unlisted_are_counted(branches, family, branches.top(other))
            prove tree.sees(branches.top(other), root)
          }
        }
      }

      break
    }
  }

  sort_earliest_first(edit family)
  family
}

// The search to the left or to the right, and the steps that it has taken.
type Side { next: Branch?, steps: Int = 0 }

// Nothing says on which side the missing members are, so the next branch to try is the one that's
// sure to leave its side with fewer steps. Then a side with no members never costs much more than
// the other, however many or deep its branches are.
fn Side.is_due_before(self, other: Side, branches: Branches, depth: Size) -> Bool {
  own_next = @next else return false
  other_next = other.next else return true
  @steps + max(branches.stack(own_next).depth - depth, 0)
    <= other.steps + max(branches.stack(other_next).depth - depth, 0)
}

// Walks that all go down to the same depth. One that meets an earlier one takes its answer, so no
// frame is passed twice. They can only meet at a junction, so no other frames are recorded.
type Walks {
  ends: List<Frame> = [],
  first_through: Map<Frame, Size> = Map(),  // For each junction, an index into `ends`.
}

// The frame that's `count` below `top`. This adds the steps that it takes to `steps`.
fn Walks.descend(edit self, frames: Frames, top: Frame, count: Size, edit steps: Int) -> Frame {
  spec tree = frames.tree
  spec depth = tree.depth(top) - count
  spec was_valid =
    frames.is_valid() and tree.is_top(top) and depth >= 0 and (old self).are_right(tree, depth)
  claim if was_valid {
    result == tree.top_at(top, depth) and @are_right(tree, depth)
  }

  this_walk = @ends.size
  var frame = top
  for step in 0..count {
    invariant if was_valid { frame == tree.top_at(top, tree.depth(top) - step) }
    invariant if was_valid {
      every junction, walk in @first_through {
        if walk == this_walk {
          tree.top_at(junction, depth) == tree.top_at(top, depth)
        } else {
          walk < this_walk and tree.top_at(junction, depth) == @ends[walk]
        }
      }
    }

    proof if was_valid { at_depth(tree, top, tree.depth(top) - step) }
    if frames.is_junction(frame) {
      first = @first_through.get_or_insert(frame, this_walk)
      if first != this_walk {
        frame = @ends[first]
        break
      }
    }

    frame = frames.below(frame)
    steps += 1
  }

  @ends.push(frame)
  frame
}

// The claims are written in terms of these definitions, which are never compiled.

pub spec fn belongs(tree: Tree, branches: Branches, branch: Branch, root: Int, depth: Int) -> Bool {
  top = branches.top(branch)
  branches.has(branch) and depth <= tree.depth(top) and tree.top_at(top, depth) == root
}

spec fn Walks.are_right(self, tree: Tree, depth: Int) -> Bool {
  every junction, walk in @first_through {
    walk < @ends.size and @ends[walk] == tree.top_at(junction, depth)
  }
}
