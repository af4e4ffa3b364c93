// Lemmas that carry facts about frames over to the branches that see them. None of this is
// compiled.
part of cactus

proof fn others_are_kept(before: Region, after: Region, changed: Branch) {
  require after.frames.keeps_frames(before.frames)
  require after.branches.keeps_others(before.branches, changed)
  claim after.keeps_others(before, changed)

  prove every other: Branch { other == changed or after.keeps_branch(before, other) } by {
    keeps_view(before.frames, after.frames, before.branches.top(other))
  }
}

proof fn after_filling(before: Region, unfilled: Region, after: Region, branch: Branch) {
  spec frame = after.branches.top(branch)

  require unfilled.keeps_others(before, branch)
  require unfilled.has_pushed(before, branch, unfilled.frames.contents(frame))
  require identical(after.branches, unfilled.branches)
  require after.frames.differs_only_in_frame(unfilled.frames, frame)

  claim after.keeps_others(before, branch)
  claim after.has_pushed(before, branch, after.frames.contents(frame))

  prove every other: Branch { other == branch or after.keeps_branch(before, other) } by {
    prove not before.places(other).has(frame)
    after_writing(unfilled.frames, after.frames, frame, after.branches.top(other))
    prove after.view(other) == unfilled.view(other)
  }

  prove not before.places(branch).has(frame)
  after_writing(unfilled.frames, after.frames, frame, frame)
}

proof fn after_pushing(before: Region, after: Region, branch: Branch) {
  spec top = before.branches.top(branch)
  spec frame = after.branches.top(branch)

  require after.frames.keeps_frames(before.frames), after.has(branch)
  require after.frames.tree.has(frame), not before.frames.tree.has(frame)
  require after.frames.tree.below(frame) == top

  claim after.has_pushed(before, branch, after.frames.contents(frame))

  view_ends_with_top(after.frames, frame)
  keeps_view(before.frames, after.frames, top)
  prove every other: Branch { not before.places(other).has(frame) } by {
    on_path(before.frames.tree, before.branches.top(other), frame)
  }
}
