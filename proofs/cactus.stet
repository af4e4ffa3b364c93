// Lemmas that carry facts about frames over to the branches that see them. None of this is
// compiled.
part of cactus

proof fn others_are_kept(before: Region, after: Region, changed: Branch) {
  require after.frames.keeps_frames(before.frames)
  require after.branches.keeps_others(before.branches, changed)
  claim after.keeps_others(before, changed)

  prove every other: Branch { other == changed or after.keeps_branch(before, other) } by {
    keeps_view(before.frames, after.frames, before.branches.top(other))
  }
}

internal proof fn after_filling(before: Region, unfilled: Region, after: Region, branch: Branch) {
  spec frame = after.branches.top(branch)

  require unfilled.keeps_others(before, branch)
  require unfilled.has_pushed(before, branch, unfilled.frames.contents(frame))
  require identical(after.branches, unfilled.branches)
  require after.frames.differs_only_in_frame(unfilled.frames, frame)

  claim after.keeps_others(before, branch)
  claim after.has_pushed(before, branch, after.frames.contents(frame))

  prove every other: Branch { other == branch or after.keeps_branch(before, other) } by {
    prove not before.places(other).has(frame)
    after_writing(unfilled.frames, after.frames, frame, after.branches.top(other))
    prove after.view(other) == unfilled.view(other)
  }

  prove not before.places(branch).has(frame)
  after_writing(unfilled.frames, after.frames, frame, frame)
}

proof fn after_pushing(before: Region, after: Region, branch: Branch) {
  spec top = before.branches.top(branch)
  spec frame = after.branches.top(branch)

  require after.frames.keeps_frames(before.frames), after.has(branch)
  require after.frames.tree.has(frame), not before.frames.tree.has(frame)
  require after.frames.tree.below(frame) == top

  claim after.has_pushed(before, branch, after.frames.contents(frame))

  view_ends_with_top(after.frames, frame)
  keeps_view(before.frames, after.frames, top)
  prove every other: Branch { not before.places(other).has(frame) } by {
    on_path(before.frames.tree, before.branches.top(other), frame)
  }
}

proof fn holds_are_branches(region: Region, branch: Branch, place: Int) {
  spec tree = region.frames.tree
  claim region.frames.holds.is_seen_apart_from(tree, region.branches.top(branch), place)
    == any other: Branch { other != branch and region.places(other).has(place) }

  prove every top in 1..tree.end() {
    (region.frames.holds.on(top) > Int(top == region.branches.top(branch)))
      == any other: Branch { other != branch and region.branches.top(other) == top }
  } by {
    others_are_counted(region.branches, branch, top)
  }
}

internal proof fn after_editing(before: Region, after: Region, branch: Branch, index: Int) {
  require 0 <= index < before.places(branch).size, not before.is_shared(branch, index)

  spec frame = before.places(branch)[index]

  require identical(after.branches, before.branches)
  require after.frames.differs_only_in_frame(before.frames, frame)

  claim after.keeps_others(before, branch)
  claim after.view(branch) == before.view(branch).with_item_at(index, after.frames.contents(frame))

  top = before.branches.top(branch)
  along_path(before.frames.tree, top, index)
  prove every other: Branch { other == branch or after.keeps_branch(before, other) } by {
    prove not before.places(other).has(frame)
    after_writing(before.frames, after.frames, frame, before.branches.top(other))
  }

  prove every at, place in before.places(branch) { at == index or place != frame } by {
    along_path(before.frames.tree, top, at)
  }

  after_writing(before.frames, after.frames, frame, top)
}
