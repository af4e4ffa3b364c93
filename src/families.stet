// Finds all the branches that see one frame. A frame doesn't know what sits on it, so this walks
// down from the top of each branch.
import ./branches { Branch, Branches, sort_earliest_first }
import ./frames { Frame, Frames }

// The branches that would have `root` as their top if they only had `depth` frames, earliest first.
pub fn find_family(frames: Frames, branches: Branches, root: Frame, depth: Size) -> List<Branch> {
  var family = List<Branch>(), walks = Walks {}
  for branch in branches.list() {
    stack = branches.stack(branch)
    if stack.depth >= depth and walks.descend(frames, stack.top, stack.depth - depth) == root {
      family.push(branch)
    }
  }

  sort_earliest_first(edit family)
  family
}

// Walks that all go down to the same depth. One that meets an earlier one takes its answer, so no
// frame is passed twice. They can only meet at a junction, so no other frames are recorded.
type Walks {
  ends: List<Frame> = [],
  first_through: Map<Frame, Size> = Map(),  // For each junction, an index into `ends`.
}

// The frame that's `count` below `top`.
fn Walks.descend(edit self, frames: Frames, top: Frame, count: Size) -> Frame {
  this_walk = @ends.size
  var frame = top
  for _ in 0..count {
    if frames.is_junction(frame) {
      first = @first_through.get_or_insert(frame, this_walk)
      if first != this_walk {
        frame = @ends[first]
        break
      }
    }

    frame = frames.below(frame)
  }

  @ends.push(frame)
  frame
}
