// Lemmas on how many branches are on each frame, and on where they stand. None of this is compiled.
part of branches

pub proof fn is_counted(branches: Branches, branch: Branch) {
  require branches.has(branch)
  claim branches.count_on(branches.top(branch)) >= 1
}

pub proof fn others_are_counted(branches: Branches, branch: Branch, frame: Int) {
  require frame != ground
  claim (branches.count_on(frame) > Int(branches.top(branch) == frame))
    == any other: Branch { other != branch and branches.top(other) == frame }

  others = if branches.has(branch) {
    branches.records.with_item_at(branch.record, Record {
      ..branches.records[branch.record],
      serial: spare,
    })
  } else {
    branches.records
  }

  if others.find_where(record => is_on(record, frame)) is some(record) {
    found = Branch { record, serial: others[record].serial }
    prove found != branch and branches.top(found) == frame
  }
}

// A frame that only `branch` was on has a new offset, and the branch has followed it there.
pub proof fn still_stand_in(
  before: Branches,
  after: Branches,
  branch: Branch,
  old_tree: Tree,
  tree: Tree,
) {
  spec top = before.top(branch)
  spec frame = after.top(branch)

  require before.stand_in(old_tree), before.has(branch), after.has(branch)
  require before.count_on(top) == 1
  require after.records == before.records.with_item_at(branch.record, after.records[branch.record])
  require after.records[branch.record].stack.depth == before.records[branch.record].stack.depth
  require tree.is_top(frame), tree.depth(frame) == old_tree.depth(top)
  require every other: Frame {
    if other != top and old_tree.is_top(other) {
      tree.is_top(other) and tree.depth(other) == old_tree.depth(other)
    }
  }

  claim after.stand_in(tree)
}

// Frames have been freed, but none that a branch is on.
pub proof fn stand_in_what_is_left(branches: Branches, old_tree: Tree, tree: Tree) {
  require branches.stand_in(old_tree), tree.depth(ground) == old_tree.depth(ground)
  require every frame in 1..old_tree.end() {
    if branches.count_on(frame) >= 1 {
      tree.has(frame) and tree.node(frame) == old_tree.node(frame)
    }
  }

  claim branches.stand_in(tree)
}

pub proof fn all_are_counted(branches: Branches, frame: Int) {
  require frame != ground
  claim (branches.count_on(frame) > 0) == any branch: Branch { branches.top(branch) == frame }

  others_are_counted(branches, Branch { record: branches.records.size, serial: 0 }, frame)
}

pub proof fn before_listing(branches: Branches) {
  claim every frame: Frame {
    branches.count_unlisted_on([], frame) == branches.count_on(frame)
  }
}

pub proof fn after_listing(branches: Branches, listed: [Branch], branch: Branch) {
  require branches.has(branch), every other in listed { branches.has(other) }
  claim every frame: Frame {
    0
      <= branches.count_unlisted_on(listed + [branch], frame)
      == branches.count_unlisted_on(listed, frame)
        - Int(not listed.has(branch) and branches.top(branch) == frame)
  } by {
    count_differs_at(
      range_list(0, branches.records.size),
      branch.record,
      number => branches.is_unlisted_on(listed + [branch], number, frame),
      number => branches.is_unlisted_on(listed, number, frame),
    )
  }
}

pub proof fn unlisted_are_counted(branches: Branches, listed: [Branch], frame: Int) {
  require frame != ground, every branch in listed { branches.has(branch) }
  claim (branches.count_unlisted_on(listed, frame) > 0)
    == any other: Branch { not listed.has(other) and branches.top(other) == frame }

  numbers = range_list(0, branches.records.size)
  unfold branches.count_unlisted_on(listed, frame)
  count_range(numbers, number => branches.is_unlisted_on(listed, number, frame))
  if numbers.find_where(number => branches.is_unlisted_on(listed, number, frame)) is some(record) {
    found = Branch { record, serial: branches.records[record].serial }
    prove not listed.has(found) and branches.top(found) == frame
  } else {
    prove every other: Branch { listed.has(other) or branches.top(other) != frame } by {
      if branches.has(other) {
        prove not branches.is_unlisted_on(listed, numbers[other.record], frame)
      }
    }
  }
}
