// The terms that the family search's claims use. None of this is compiled.
part of families

// The branch is live, and would have `shared` as its top if it only had `depth` frames.
pub spec fn belongs(
  tree: Tree,
  branches: Branches,
  branch: Branch,
  shared: Int,
  depth: Int,
) -> Bool {
  top = branches.top(branch)
  branches.has(branch) and depth <= tree.depth(top) and tree.top_at(top, depth) == shared
}

// The walks so far were down these frames, which are the ones that the branches are on.
pub spec fn Search.follows(self, frames: Frames, branches: Branches) -> Bool {
  frames.is_valid() and branches.stand_in(frames.tree) and @walks.are_right(frames.tree, @depth)
}

pub spec fn Search.has_tried(self, branches: Branches, branch: Branch) -> Bool {
  @sweep.has_given(branches, branch)
}

pub spec fn Search.has_found(self, tree: Tree, branches: Branches, branch: Branch) -> Bool {
  @has_tried(branches, branch) and belongs(tree, branches, branch, @shared, @depth)
}

// The branch is live, and stands between the two that are next.
spec fn Sweep.has_given(self, branches: Branches, branch: Branch) -> Bool {
  branches.has(branch)
    and @left_position(branches) < branches.position(branch) < @right_position(branches)
}

spec fn Sweep.left_position(self, branches: Branches) -> Int {
  if @left.next is some(branch) { branches.position(branch) } else { -1 }
}

spec fn Sweep.right_position(self, branches: Branches) -> Int {
  if @right.next is some(branch) { branches.position(branch) } else { branches.count }
}

pub spec fn Search.is_in_order(self, branches: Branches) -> Bool { @sweep.is_in_order(branches) }

// The two sides haven't crossed, so neither comes to a branch that the other has given.
spec fn Sweep.is_in_order(self, branches: Branches) -> Bool {
  @left_position(branches) < @right_position(branches)
}

spec fn Walks.are_right(self, tree: Tree, depth: Int) -> Bool {
  every junction, walk in @first_through {
    walk < @ends.size and @ends[walk] == tree.top_at(junction, depth)
  }
}
