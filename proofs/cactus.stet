// Lemmas that carry facts about frames over to the branches that see them. None of this is
// compiled.
part of cactus

proof fn others_are_kept(before: Region, after: Region, changed: Branch) {
  require before.is_valid(), after.is_valid()
  require after.frames.keeps_frames(before.frames)
  require after.branches.keeps_others(before.branches, changed)
  claim after.keeps_others(before, changed)

  prove every other: Branch { other == changed or after.keeps_branch(before, other) } by {
    keeps_view(before.frames, after.frames, before.branches.top(other))
  }
}

internal proof fn after_filling(before: Region, unfilled: Region, after: Region, branch: Branch) {
  require before.is_valid(), unfilled.is_valid()

  spec frame = after.branches.top(branch)

  require unfilled.keeps_others(before, branch)
  require unfilled.has_pushed(before, branch, unfilled.frames.contents(frame))
  require identical(after.branches, unfilled.branches)
  require after.frames.differs_only_in_frame(unfilled.frames, frame)

  claim after.is_valid() and after.keeps_others(before, branch)
  claim after.has_pushed(before, branch, after.frames.contents(frame))

  prove every other: Branch { other == branch or after.keeps_branch(before, other) }

  after_writing(unfilled.frames, after.frames, frame, frame)
}

proof fn after_pushing(before: Region, after: Region, branch: Branch) {
  require before.is_valid(), after.is_valid()

  spec top = before.branches.top(branch)
  spec frame = after.branches.top(branch)

  require after.frames.keeps_frames(before.frames), after.has(branch)
  require after.frames.tree.has(frame), not before.frames.tree.has(frame)
  require after.frames.tree.below(frame) == top

  claim after.has_pushed(before, branch, after.frames.contents(frame))

  view_ends_with_top(after.frames, frame)
  keeps_view(before.frames, after.frames, top)
  prove every other: Branch { not before.offsets(other).has(frame) } by {
    on_path(before.frames.tree, before.branches.top(other), frame)
  }
}

proof fn after_trimming(before: Region, after: Region, branch: Branch, length: Int) {
  require before.is_valid(), after.is_valid()

  spec top = before.branches.top(branch)
  spec frame = after.branches.top(branch)
  spec bytes = before.frames.contents(top)

  require after.frames.keeps_frames(before.frames), after.has(branch)
  require before.frames.tree.has(top), after.frames.tree.has(frame)
  require after.frames.tree.below(frame) == before.frames.tree.below(top)
  require 0 <= length <= bytes.size, frame == top - bytes.size + length
  require after.frames.contents(frame) == bytes[..length]

  claim after.has_trimmed(before, branch, length)

  view_ends_with_top(before.frames, top)
  view_ends_with_top(after.frames, frame)
  keeps_view(before.frames, after.frames, before.frames.tree.below(top))
}

proof fn holds_are_branches(region: Region, branch: Branch, offset: Int) {
  require region.is_valid()

  spec tree = region.frames.tree
  claim region.frames.holds.is_seen_apart_from(tree, region.branches.top(branch), offset)
    == any other: Branch { other != branch and region.offsets(other).has(offset) }

  prove every top in 1..tree.end() {
    (region.frames.holds.on(top) > Int(top == region.branches.top(branch)))
      == any other: Branch { other != branch and region.branches.top(other) == top }
  } by {
    others_are_counted(region.branches, branch, top)
  }
}

internal proof fn after_editing(before: Region, after: Region, branch: Branch, index: Int) {
  require before.is_valid()
  require 0 <= index < before.offsets(branch).size, not before.is_shared(branch, index)

  spec frame = before.offsets(branch)[index]

  require identical(after.branches, before.branches)
  require after.frames.differs_only_in_frame(before.frames, frame)

  claim after.is_valid() and after.keeps_others(before, branch)
  claim after.view(branch) == before.view(branch).with_item_at(index, after.frames.contents(frame))

  top = before.branches.top(branch)
  along_path(before.frames.tree, top, index)
  prove every other: Branch { other == branch or after.keeps_branch(before, other) } by {
    after_writing(before.frames, after.frames, frame, before.branches.top(other))
  }

  prove every at, offset in before.offsets(branch) { at == index or offset != frame } by {
    along_path(before.frames.tree, top, at)
  }
}

internal proof fn seen_frames_are_live(region: Region, offset: Int) {
  require region.is_valid()
  claim region.is_seen(offset) == region.frames.tree.has(offset)
  claim if region.is_seen(offset) {
    region.footprint(offset) == region.frames.tree.node(offset).size + frame_overhead
  }

  live_frames_are_seen(region.frames.tree, region.frames.holds, offset)
  prove every top in 1..region.frames.tree.end() {
    (region.frames.holds.on(top) > 0) == any branch: Branch { region.branches.top(branch) == top }
  } by {
    all_are_counted(region.branches, top)
  }
}

proof fn vacancy_agrees(region: Region, start: Int, end: Int) {
  require region.is_valid()
  claim region.is_vacant(start, end) == region.frames.is_vacant(start, end)

  prove every offset: Int {
    region.is_seen(offset) == region.frames.tree.has(offset)
      and (not region.is_seen(offset)
        or region.footprint(offset) == region.frames.tree.node(offset).size + frame_overhead)
  } by {
    seen_frames_are_live(region, offset)
  }
}

proof fn tails_agree(region: Region, branch: Branch) {
  require region.is_valid()

  spec top = region.branches.top(branch)
  claim region.unclaimed_tail(branch) == region.frames.unclaimed_tail(top)

  if top != ground {
    view_ends_with_top(region.frames, top)
    vacancy_agrees(region, top, region.frames.grid().chunk_end(top))
  }
}

proof fn chunk_ends_agree(region: Region, branch: Branch) {
  claim region.chunk_end(branch) == region.frames.grid().chunk_end(region.branches.top(branch))
}

proof fn room_agrees(region: Region, bytes: Int) {
  require region.is_valid()
  claim region.has_room(bytes) == region.frames.has_room(bytes)

  size = region.chunk_size()
  prove every first in 0..region.chunk_count() {
    every end in first + 1..=region.chunk_count() {
      region.frames.can_hold(first, end, bytes)
        == ((end - first) * size >= bytes and region.is_vacant(first * size, end * size))
    }
  } by {
    vacancy_agrees(region, first * size, end * size)
  }
}

proof fn free_space_agrees(region: Region, offset: Int) {
  require region.is_valid()
  claim if region.frames.begins_free_space(offset) { region.begins_free_space(offset) }

  if region.frames.begins_free_space(offset) {
    size = region.chunk_size()
    chunk = region.frames.grid().chunk_at(offset)
    vacant_chunks_are_free(region.frames, chunk)
    vacancy_agrees(region, chunk * size, (chunk + 1) * size)
    if chunk > 0 {
      vacant_chunks_are_free(region.frames, chunk - 1)
      vacancy_agrees(region, (chunk - 1) * size, chunk * size)
    }
  }
}

proof fn used_bytes_agree(region: Region) {
  require region.is_valid()

  spec tree = region.frames.tree
  claim region.frames.used_bytes
    == range_list(0, region.capacity() + 1).sum(offset => region.bytes_used_at(offset))

  adds_up_live_frames(region.frames)
  prove every offset in 0..tree.end() {
    region.bytes_used_at(offset)
      == if tree.has(offset) { tree.node(offset).size + frame_overhead } else { 0 }
  } by {
    seen_frames_are_live(region, offset)
  }
}

proof fn free_bytes_agree(region: Region) {
  require region.is_valid()

  spec size = region.chunk_size()
  claim region.frames.free_bytes()
    == size * range_list(0, region.chunk_count()).count(chunk => region.is_chunk_vacant(chunk))

  counts_vacant_chunks(region.frames)
  prove every chunk in 0..region.chunk_count() {
    region.is_chunk_vacant(chunk) == region.frames.is_vacant(chunk * size, (chunk + 1) * size)
  } by {
    vacancy_agrees(region, chunk * size, (chunk + 1) * size)
  }

  count_same(
    range_list(0, region.chunk_count()),
    chunk => region.is_chunk_vacant(chunk),
    chunk => region.frames.is_vacant(chunk * size, (chunk + 1) * size),
  )
}

internal proof fn after_dropping(before: Region, after: Region, branch: Branch, offset: Int) {
  require before.is_valid(), after.is_valid()
  require after.keeps_others(before, branch), not after.has(branch)
  claim after.is_seen(offset) == before.is_seen_apart_from(branch, offset)
  claim after.bytes_used_at(offset)
    == before.bytes_used_at(offset) - before.bytes_only_for(branch, offset)

  prove every other: Branch {
    if after.offsets(other).has(offset) { after.footprint(offset) == before.footprint(offset) }
  }
}

proof fn sharing_agrees(region: Region, first: Branch, second: Branch, depth: Int) {
  spec tree = region.frames.tree
  spec left = region.branches.top(first)
  spec right = region.branches.top(second)

  require region.is_valid(), 0 <= depth <= tree.depth(left)

  claim 0 <= region.frames_in_common(first, second) <= tree.depth(left)
  claim (region.frames_in_common(first, second) >= depth)
    == (depth <= tree.depth(right) and tree.top_at(left, depth) == tree.top_at(right, depth))

  shares_up_to(tree, left, right, depth)
}

proof fn before_rehearsing(region: Region, rehearsal: Rehearsal) {
  require region.is_valid(),
    rehearsal.follows(region.frames),
    rehearsal.holds == region.frames.holds
  claim region.has_rehearsed(rehearsal, [])
}

// The frames that a rehearsal leaves are those that an unlisted branch sees.
proof fn frames_left_are_seen(region: Region, rehearsal: Rehearsal, listed: [Branch], offset: Int) {
  require region.is_valid(), region.has_rehearsed(rehearsal, listed)
  require every branch in listed { region.has(branch) }

  spec tree = rehearsal.tree()
  claim region.is_seen_without(listed, offset) == tree.has(offset)
  claim if tree.has(offset) {
    region.footprint(offset) == tree.node(offset).size + frame_overhead
  }

  seen_frames_are_live(region, offset)
  live_frames_are_seen(tree, rehearsal.holds, offset)
  prove every top in 1..tree.end() {
    (rehearsal.holds.on(top) > 0)
      == any other: Branch { not listed.has(other) and region.branches.top(other) == top }
  } by {
    unlisted_are_counted(region.branches, listed, top)
  }
}

proof fn used_bytes_left_agree(region: Region, rehearsal: Rehearsal, listed: [Branch]) {
  require region.is_valid(), region.has_rehearsed(rehearsal, listed)
  require every branch in listed { region.has(branch) }
  claim region.frames.used_bytes - rehearsal.freed_bytes == region.used_bytes_without(listed)

  tree = rehearsal.tree()
  adds_up_frames_left(rehearsal, region.frames)
  prove every offset in 0..tree.end() {
    region.bytes_kept_at(listed, offset)
      == if tree.has(offset) { tree.node(offset).size + frame_overhead } else { 0 }
  } by {
    frames_left_are_seen(region, rehearsal, listed, offset)
  }
}

proof fn free_bytes_left_agree(region: Region, rehearsal: Rehearsal, listed: [Branch]) {
  require region.is_valid(), region.has_rehearsed(rehearsal, listed)
  require every branch in listed { region.has(branch) }
  claim region.frames.free_bytes() + rehearsal.freed_chunk_bytes(region.frames)
    == region.free_bytes_without(listed)

  size = region.chunk_size()
  tree = rehearsal.tree()
  counts_chunks_left_vacant(rehearsal, region.frames)
  prove every offset: Int {
    region.is_seen_without(listed, offset) == tree.has(offset)
      and (not tree.has(offset)
        or region.footprint(offset) == tree.node(offset).size + frame_overhead)
  } by {
    frames_left_are_seen(region, rehearsal, listed, offset)
  }

  prove every chunk in 0..region.chunk_count() {
    region.is_chunk_vacant_without(listed, chunk)
      == rehearsal.is_vacant(chunk * size, (chunk + 1) * size)
  }
}

internal proof fn after_dropping_all(before: Region, after: Region, listed: [Branch]) {
  require before.is_valid(), after.is_valid(), after.has_same_size(before)
  require after.has_dropped_just(before, listed)
  claim after.frames.used_bytes == before.used_bytes_without(listed)
  claim after.frames.free_bytes() == before.free_bytes_without(listed)

  prove every offset: Int {
    after.is_seen(offset) == before.is_seen_without(listed, offset)
      and (not after.is_seen(offset) or after.footprint(offset) == before.footprint(offset))
  } by {
    prove every other: Branch {
      if after.offsets(other).has(offset) { after.footprint(offset) == before.footprint(offset) }
    }
  }

  used_bytes_agree(after)
  prove every offset in 0..before.capacity() + 1 {
    after.bytes_used_at(offset) == before.bytes_kept_at(listed, offset)
  }

  free_bytes_agree(after)
  prove every chunk in 0..before.chunk_count() {
    after.is_chunk_vacant(chunk) == before.is_chunk_vacant_without(listed, chunk)
  }

  count_same(
    range_list(0, before.chunk_count()),
    chunk => after.is_chunk_vacant(chunk),
    chunk => before.is_chunk_vacant_without(listed, chunk),
  )
}
