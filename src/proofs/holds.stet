// Why a frame's count of holders tells who can see it. None of this is compiled.
part of holds

pub proof fn live_frames_are_seen(tree: Tree, holds: Holds, frame: Int) {
  require tree.is_valid(), holds.fit(tree)
  claim tree.has(frame) == holds.is_seen_apart_from(tree, 0, frame)

  if tree.has(frame) { has_a_leaf(tree, frame) }
  prove every top in 0..tree.end() {
    if tree.sees(top, frame) { tree.has(frame) }
  } by {
    on_path(tree, top, frame)
  }
}

// Whoever sees a frame has it as their top, or sees one that sits on it.
proof fn seen_through_a_child(tree: Tree, top: Int, frame: Int) {
  require tree.is_valid(), tree.sees(top, frame), top != frame
  claim any child in 0..tree.end() {
    tree.has(child) and tree.below(child) == frame and tree.sees(top, child)
  }

  on_path(tree, top, frame)
  along_path(tree, top, tree.depth(frame))
}

// A frame that's off a branch's path is only there because another branch sees it.
proof fn side_child_shares(tree: Tree, holds: Holds, top: Int, child: Int) {
  require tree.is_valid(), holds.fit(tree), tree.has(child), not tree.sees(top, child)
  require tree.has(tree.below(child))
  claim holds.is_seen_apart_from(tree, top, tree.below(child))

  live_frames_are_seen(tree, holds, child)
  prove every other in 0..tree.end() {
    if tree.sees(other, child) { tree.sees(other, tree.below(child)) }
  } by {
    sees_beneath(tree, other, child, tree.below(child))
  }
}

pub proof fn top_is_shared(tree: Tree, holds: Holds, top: Int) {
  require tree.is_valid(), holds.fit(tree), holds.on(top) >= 1
  claim holds.is_seen_apart_from(tree, top, top) == (holds.holders(tree, top) > 1)

  prove every child in 0..tree.end() {
    if tree.has(child) and tree.below(child) == top { holds.is_seen_apart_from(tree, top, top) }
  } by {
    if tree.sees(top, child) { on_path(tree, top, child) }
    side_child_shares(tree, holds, top, child)
  }

  prove every other in 0..tree.end() {
    if other != top and tree.sees(other, top) { tree.children(top) > 0 }
  } by {
    seen_through_a_child(tree, other, top)
  }
}

// Going down a branch, frames are shared from the first one that has a second holder.
pub proof fn below_is_shared(tree: Tree, holds: Holds, top: Int, above: Int) {
  require tree.is_valid(), holds.fit(tree), tree.sees(top, above), tree.has(tree.below(above))
  require not holds.is_seen_apart_from(tree, top, above)

  spec frame = tree.below(above)
  claim holds.is_seen_apart_from(tree, top, frame) == (holds.holders(tree, frame) > 1)

  on_path(tree, top, above)

  others = tree.without(above)
  children_without(tree, above, frame)
  count_children(others, frame)
  prove every child in 0..tree.end() {
    if others.has(child) and others.below(child) == frame {
      holds.is_seen_apart_from(tree, top, frame)
    }
  } by {
    sits_on_below(tree, child)
    if tree.sees(top, child) { on_path(tree, top, child) }
    side_child_shares(tree, holds, top, child)
  }

  prove every other in 0..tree.end() {
    if other != frame and tree.sees(other, frame) and not tree.sees(other, above) {
      others.children(frame) > 0
    }
  } by {
    seen_through_a_child(tree, other, frame)
  }
}

pub proof fn all_beneath_are_shared(tree: Tree, holds: Holds, top: Int, high: Int, low: Int) {
  require tree.is_valid(), 0 <= low <= high < tree.depth(top)
  require holds.is_seen_apart_from(tree, top, tree.path(top)[high])
  claim holds.is_seen_apart_from(tree, top, tree.path(top)[low])

  path = tree.path(top)
  along_path(tree, top, high)
  prove every other in 0..tree.end() {
    if tree.sees(other, path[high]) { tree.sees(other, path[low]) }
  } by {
    sees_beneath(tree, other, path[high], path[low])
  }
}
