// Looks for the branches that see one frame. A frame doesn't know what sits on it, so this starts
// from one of those branches, and tries its neighbors in the row, further and further out.
//
// A fork stands beside its source, so nothing comes between a family's members except a branch that
// has gone back beneath the frame, and its forks. That only affects the time.
import ./branches { Branch, Branches }
import ./frames { Frame, Frames }
import ./tree { Tree, at_depth }

part definitions/families

// A search for the branches that would have `shared` as their top if they only had `depth` frames.
// The sweep chooses which branch to try, and a walk down its frames tells whether it's one of them.
pub type Search { shared: Frame, depth: Size, sweep: Sweep, walks: Walks }

pub fn Search.new(branches: Branches, member: Branch, shared: Frame, depth: Size) -> Search {
  Search { shared, depth, sweep: Sweep.new(branches, member), walks: Walks {} }
}

// Finds one more member. This only returns none once it has tried every live branch, so a caller
// that can tell when it has them all should stop sooner.
pub fn Search.next_member(edit self, frames: Frames, branches: Branches) -> Branch? {
  spec tree = frames.tree
  spec was_valid = (old self).follows(frames, branches)
  proved require @is_in_order(branches)
  claim @is_in_order(branches) and @shared == old @shared and @depth == old @depth
  claim if was_valid { @follows(frames, branches) }
  claim if result is some(found) {
    branches.has(found)
      and not (old self).has_tried(branches, found)
      and @has_tried(branches, found)
  }

  claim every other: Branch {
    @has_tried(branches, other) or not (old self).has_tried(branches, other)
  }

  claim if result is none {
    every other: Branch { @has_tried(branches, other) == branches.has(other) }
  }

  claim if was_valid {
    every other: Branch {
      @has_found(tree, branches, other)
        == ((old self).has_found(tree, branches, other) or result == other)
    }
  }

  while @sweep.next(branches, @depth) is some(branch) {
    invariant if was_valid { @follows(frames, branches) }
    invariant every other: Branch {
      @has_tried(branches, other) or not (old self).has_tried(branches, other)
    }

    invariant if was_valid {
      every other: Branch {
        @has_found(tree, branches, other) == (old self).has_found(tree, branches, other)
      }
    }

    stack = branches.stack(branch)
    if stack.depth < @depth { continue }
    walk = @walks.descend(frames, stack.top, stack.depth - @depth)
    @sweep.charge(walk.steps)
    if walk.end == @shared { return branch }
  }

  none
}

// Goes outward along the row from one branch, both ways at once, and gives each branch once.
type Sweep { left: Side, right: Side, went_left: Bool = true }

// The next branch on one side, and the steps that the search has spent on that side.
type Side { next: Branch?, steps: Int = 0 }

fn Sweep.new(branches: Branches, first: Branch) -> Sweep {
  Sweep { left: Side { next: first }, right: Side { next: branches.right_of(first) } }
}

fn Sweep.next(edit self, branches: Branches, depth: Size) -> Branch? {
  proved require @is_in_order(branches)
  claim @is_in_order(branches)
  claim every other: Branch {
    @has_given(branches, other) == ((old self).has_given(branches, other) or result == other)
  }

  claim if result is some(branch) { not (old self).has_given(branches, branch) }
  claim if result is none {
    every other: Branch { @has_given(branches, other) == branches.has(other) }
  }

  @went_left = @left.is_due_before(@right, branches, depth)
  edit side = if @went_left { @left } else { @right }
  branch = try side.next
  side.next = if @went_left { branches.left_of(branch) } else { branches.right_of(branch) }
  side.steps += 1
  branch
}

// Counts the work of trying the latest branch against the side that it came from.
fn Sweep.charge(edit self, steps: Int) {
  if @went_left { @left.steps += steps } else { @right.steps += steps }
}

// Nothing says on which side the missing members are, so the next branch to try is the one that's
// sure to leave its side with fewer steps. Then a side with no members never costs much more than
// the other, however many or deep its branches are.
fn Side.is_due_before(self, other: Side, branches: Branches, depth: Size) -> Bool {
  own_next = @next else return false
  other_next = other.next else return true
  @steps + max(branches.stack(own_next).depth - depth, 0)
    <= other.steps + max(branches.stack(other_next).depth - depth, 0)
}

// Walks that all go down to the same depth. One that meets an earlier one takes its answer, so no
// frame is passed twice. They can only meet at a junction, so no other frames are recorded.
type Walks {
  ends: List<Frame> = [],
  first_through: Map<Frame, Size> = Map(),  // For each junction, an index into `ends`.
}

// The frame that a walk came to, and how many it had to pass.
type Walk { end: Frame, steps: Int }

// Walks to the frame that's `count` below `top`.
inline fn Walks.descend(edit self, frames: Frames, top: Frame, count: Size) -> Walk {
  spec tree = frames.tree
  spec depth = tree.depth(top) - count
  spec was_valid =
    frames.is_valid() and tree.is_top(top) and depth >= 0 and (old self).are_right(tree, depth)
  claim if was_valid {
    result.end == tree.top_at(top, depth) and @are_right(tree, depth)
  }

  this_walk = @ends.size
  var frame = top, steps = 0
  while steps < count {
    invariant if was_valid { frame == tree.top_at(top, tree.depth(top) - steps) }
    invariant if was_valid {
      every junction, walk in @first_through {
        if walk == this_walk {
          tree.top_at(junction, depth) == tree.top_at(top, depth)
        } else {
          walk < this_walk and tree.top_at(junction, depth) == @ends[walk]
        }
      }
    }

    proof if was_valid { at_depth(tree, top, tree.depth(top) - steps) }
    if frames.is_junction(frame) {
      first = @first_through.get_or_insert(frame, this_walk)
      if first != this_walk {
        frame = @ends[first]
        break
      }
    }

    frame = frames.below(frame)
    steps += 1
  }

  @ends.push(frame)
  Walk { end: frame, steps }
}
