// Lemmas on the paths in a tree, and on adding and removing frames. None of this is compiled.
part of tree

pub proof fn sits_on_below(tree: Tree, frame: Int) {
  require tree.is_valid(), tree.has(frame)
  claim tree.is_top(tree.below(frame)) and tree.below(frame) != frame
  claim tree.path(frame) == tree.path(tree.below(frame)) + [frame]
  claim tree.depth(frame) <= tree.height
}

pub proof fn along_path(tree: Tree, top: Int, index: Int) {
  require tree.is_valid(), 0 <= index < tree.depth(top)

  spec frame = tree.path(top)[index]
  claim tree.has(frame) and tree.path(frame) == tree.path(top)[..=index]
  claim tree.below(frame) == if index == 0 { 0 } else { tree.path(top)[index - 1] }

  decreases tree.depth(top)

  if index < tree.depth(top) - 1 { along_path(tree, tree.below(top), index) }
}

pub proof fn on_path(tree: Tree, top: Int, frame: Int) {
  require tree.is_valid(), tree.sees(top, frame)
  claim tree.has(frame) and 1 <= tree.depth(frame) <= tree.depth(top)
  claim tree.path(frame) == tree.path(top)[..tree.depth(frame)]
  claim tree.path(top)[tree.depth(frame) - 1] == frame
  claim (tree.depth(frame) == tree.depth(top)) == (frame == top)

  if tree.path(top).find(frame) is some(index) { along_path(tree, top, index) }
}

pub proof fn sees_beneath(tree: Tree, top: Int, middle: Int, frame: Int) {
  require tree.is_valid(), tree.sees(top, middle), tree.sees(middle, frame)
  claim tree.sees(top, frame)

  on_path(tree, top, middle)
}

pub proof fn at_depth(tree: Tree, top: Int, depth: Int) {
  require tree.is_valid(), 0 <= depth <= tree.depth(top)

  spec frame = tree.top_at(top, depth)
  claim tree.is_top(frame) and tree.path(frame) == tree.path(top)[..depth]
  claim if depth > 0 {
    tree.has(frame) and tree.below(frame) == tree.top_at(top, depth - 1)
  }

  if depth > 0 { along_path(tree, top, depth - 1) }
}

// Paths that have parted never meet again, so one frame tells whether they share all up to it.
pub proof fn shares_up_to(tree: Tree, first: Int, second: Int, depth: Int) {
  require tree.is_valid(), 0 <= depth <= tree.depth(first)
  claim 0 <= tree.in_common(first, second) <= tree.depth(first)
  claim (tree.in_common(first, second) >= depth)
    == (depth <= tree.depth(second) and tree.top_at(first, depth) == tree.top_at(second, depth))

  path = tree.path(first)
  unfold tree.in_common(first, second)
  if depth > 0 {
    if depth <= tree.depth(second) and tree.top_at(first, depth) == tree.top_at(second, depth) {
      // The same frame has the same path, so both see everything beneath it.
      at_depth(tree, first, depth)
      at_depth(tree, second, depth)
    } else {
      prove every index in depth - 1..path.size { not tree.sees(second, path[index]) } by {
        along_path(tree, first, index)
        if tree.sees(second, path[index]) { on_path(tree, second, path[index]) }
      }
    }
  }
}

pub proof fn count_children(tree: Tree, frame: Int) {
  claim (tree.children(frame) > 0)
    == any child in 0..tree.end() { tree.has(child) and tree.below(child) == frame }
}

pub proof fn children_without(tree: Tree, gone: Int, frame: Int) {
  require tree.has(gone)
  claim tree.without(gone).children(frame) == tree.children(frame) - Int(tree.below(gone) == frame)
}

pub proof fn empty_is_valid(end: Int) {
  require end > 0
  claim Tree.empty(end).is_valid()
}

pub proof fn after_adding(tree: Tree, frame: Int, size: Int, below: Int) {
  require tree.is_valid(), tree.is_top(below), 0 < frame < tree.end(), not tree.has(frame)

  spec after = tree.with_frame(frame, size, below)
  claim after.is_valid() and after.children(frame) == 0
  claim every other in 0..tree.end() {
    after.children(other) == tree.children(other) + Int(other == below)
  }
}

pub proof fn after_removing(tree: Tree, frame: Int) {
  require tree.is_valid(), tree.has(frame), tree.children(frame) == 0

  spec after = tree.without(frame)
  claim after.is_valid()
  claim every other in 0..tree.end() {
    after.children(other) == tree.children(other) - Int(other == tree.below(frame))
  }
}

// Every frame is seen from one that nothing sits on.
pub proof fn has_a_leaf(tree: Tree, frame: Int) {
  require tree.is_valid(), tree.has(frame)
  claim any leaf in 0..tree.end() { tree.children(leaf) == 0 and tree.sees(leaf, frame) }
  decreases tree.height - tree.depth(frame)

  if tree.nodes.find_where(node => sits_on(node, frame)) is some(child) {
    has_a_leaf(tree, child)
    prove every leaf in 0..tree.end() {
      if tree.sees(leaf, child) { tree.sees(leaf, frame) }
    } by {
      sees_beneath(tree, leaf, child, frame)
    }
  }
}
