// Why the frames' memory agrees with their tree, and stays that way. None of this is compiled.
part of frames

proof fn edges_are_in_order(grid: Grid, low: Int, high: Int) {
  about grid.edge(low), grid.edge(high)
  claim if low < high { grid.edge(low) + 2 * trailer_size <= grid.edge(high) }
}

proof fn edges_add_up(grid: Grid, a: Int, b: Int) {
  claim grid.edge(a + b) == grid.edge(a) + grid.edge(b)
}

proof fn frames_miss_unused_chunks(layout: Layout, first: Int, end: Int, other: Int) {
  require layout.is_valid(), layout.are_unused(first, end), layout.tree.has(other)
  claim layout.last_chunk(other) < first or layout.first_chunk(other) >= end

  unfold layout.is_in_use(max(first, layout.first_chunk(other)))
}

// A push into the tail takes no chunk.
proof fn layout_after_continuing(before: Layout, after: Layout, top: Int, size: Int) {
  spec frame = top + size + trailer_size
  spec chunk = before.last_chunk(top)

  require before.is_valid(), size >= 0, before.fits_after(top, frame), frame < before.tree.end()
  require after.tree == before.tree.with_frame(frame, size, top)
  require after.differs_in_one_chunk(before, chunk)
  require after.base_of(chunk) == before.base_of(chunk), after.last_in(chunk) == frame

  claim after.is_valid() and before.is_vacant(top, frame)
  claim every other in 0..before.chunks.size { after.is_in_use(other) == before.is_in_use(other) }

  // A frame that began in the tail would be in the same chunk, and `top` wouldn't be the last.
  prove before.is_vacant(top, frame) by {
    prove every other in 0..before.tree.end() {
      if before.tree.has(other) { other <= top or start_of(before.tree, other) >= frame }
    }
  }

  after_adding(before.tree, frame, size, top)
  prove after.first_chunk(frame) == chunk and after.last_chunk(frame) == chunk
  prove every other in 0..after.tree.end() {
    if after.tree.has(other) { after.is_in_chunk(other) }
  }

  prove every other in 0..before.chunks.size {
    after.is_in_use(other) == before.is_in_use(other)
  } by {
    prove every old_frame in 0..before.tree.end() {
      old_frame == frame or after.covers(old_frame, other) == before.covers(old_frame, other)
    }
  }
}

// A push that opens the chunk `first` takes just the chunks that its frame touches.
proof fn layout_after_opening(before: Layout, after: Layout, top: Int, size: Int, first: Int) {
  spec frame = before.grid.edge(first) + size + trailer_size
  spec chunk = before.last_chunk(frame)

  require before.is_valid(), size >= 0, before.tree.is_top(top), before.are_unused(first, chunk + 1)
  require 0 < frame < before.tree.end(), after.tree == before.tree.with_frame(frame, size, top)
  require after.differs_in_one_chunk(before, chunk)
  require after.base_of(chunk) == top, after.last_in(chunk) == frame

  claim after.is_valid() and before.is_vacant(before.grid.edge(first), frame)
  claim every other in 0..before.chunks.size {
    after.is_in_use(other) == (before.is_in_use(other) or first <= other <= chunk)
  }

  prove every other in 0..before.tree.end() {
    if before.tree.has(other) {
      before.last_chunk(other) < first or before.first_chunk(other) > chunk
    }
  } by {
    frames_miss_unused_chunks(before, first, chunk + 1, other)
  }

  prove before.is_vacant(before.grid.edge(first), frame)
  after_adding(before.tree, frame, size, top)
  prove frames_are_apart(after.tree)
  prove after.first_chunk(frame) == first
  prove every other in 0..after.tree.end() {
    if after.tree.has(other) { after.is_in_chunk(other) }
  }

  prove every other in 0..before.chunks.size {
    after.is_in_use(other) == (before.is_in_use(other) or first <= other <= chunk)
  } by {
    unfold before.is_in_use(other)
    prove every old_frame in 0..before.tree.end() {
      old_frame == frame or after.covers(old_frame, other) == before.covers(old_frame, other)
    }
  }
}

// Something sits on each frame that has a later one in its chunk.
proof fn later_frames_sit_on(layout: Layout, frame: Int, later: Int) {
  require layout.is_valid(), layout.tree.has(frame), layout.tree.has(later)
  require frame < later <= layout.grid.edge(layout.last_chunk(frame) + 1)
  claim layout.tree.children(frame) > 0
  decreases later

  below = layout.tree.below(later)
  if below != frame { later_frames_sit_on(layout, frame, below) }
}

// A frame that nothing sits on is the last in its chunk, and frees all the chunks that it
// touches if it's also the first.
proof fn layout_after_freeing(before: Layout, after: Layout, frame: Int) {
  spec start = start_of(before.tree, frame)
  spec chunk = before.last_chunk(frame)

  require before.is_valid(), before.tree.has(frame), before.tree.children(frame) == 0
  require after.tree == before.tree.without(frame), after.differs_in_one_chunk(before, chunk)
  require before.opens_chunk(frame)
    or after.base_of(chunk) == before.base_of(chunk) and after.last_in(chunk) == start

  claim after.is_valid()
  claim every other in 0..before.chunks.size {
    after.is_in_use(other)
      == (before.is_in_use(other)
        and not (before.opens_chunk(frame) and before.covers(frame, other)))
  }

  sits_on_below(before.tree, frame)
  if before.last_in(chunk) != frame { later_frames_sit_on(before, frame, before.last_in(chunk)) }

  prove every other in 0..after.tree.end() {
    if after.tree.has(other) { other <= start or before.first_chunk(other) > chunk }
  }

  after_removing(before.tree, frame)
  prove frames_are_apart(after.tree)
  prove before.opens_chunk(frame)
    or after.covers(start, chunk) and before.last_chunk(start) == chunk
  prove every other in 0..after.tree.end() {
    if after.tree.has(other) { after.is_in_chunk(other) }
  }

  prove every other in 0..before.chunks.size {
    after.is_in_use(other)
      == (before.is_in_use(other)
        and not (before.opens_chunk(frame) and before.covers(frame, other)))
  } by {
    prove every kept in 0..before.tree.end() {
      after.covers(kept, other) == (kept != frame and before.covers(kept, other))
    }
  }
}

// A trim lays frames out as if it had freed `top`, and pushed a shorter one in the same place.
proof fn layout_after_trimming(before: Layout, after: Layout, top: Int, size: Int) {
  spec start = start_of(before.tree, top)
  spec below = before.tree.below(top)
  spec frame = start + size + trailer_size
  spec chunk = before.last_chunk(frame)
  spec old_chunk = before.last_chunk(top)

  require before.is_valid(), before.tree.has(top), before.tree.children(top) == 0
  require size >= 0, frame < top
  require after.tree == before.tree.without(top).with_frame(frame, size, below)
  require after.differs_in_one_chunk(before, chunk)
  require after.base_of(chunk) == before.base_of(old_chunk), after.last_in(chunk) == frame

  claim after.is_valid()
  claim every other in 0..before.chunks.size {
    after.is_in_use(other) == (before.is_in_use(other) and not chunk < other <= old_chunk)
  }

  unfold before.is_in_chunk(top)
  sits_on_below(before.tree, top)
  if before.opens_chunk(top) {
    freed = Layout { ..before, tree: before.tree.without(top) }
    layout_after_freeing(before, freed, top)
    layout_after_opening(freed, after, below, size, before.first_chunk(top))
  } else {
    freed = before.without(top, start)
    layout_after_freeing(before, freed, top)
    layout_after_continuing(freed, after, below, size)
  }
}

// The shifts in the code are the grid's.
proof fn shifts_agree(grid: Grid, number: Int) {
  require 0 <= number <= 1 << 57
  claim number << grid.shift == grid.edge(number) and number >> grid.shift == grid.chunk_at(number)
  claim (number & ((1 << grid.shift) - 1) == 0) == (number == grid.edge(grid.chunk_at(number)))
}

// A write to `start..end` leaves a frame alone, as far as the frame lies outside it.
proof fn frame_survives(before: Frames, after: Frames, start: Int, end: Int, frame: Int) {
  require before.is_valid(),
    before.tree.has(frame),
    after.tree.node(frame) == before.tree.node(frame)
  require differ_only_in(before.memory, after.memory, start, end)

  spec size_at = frame - trailer_size
  spec holders_at = frame - holders_size
  claim if end <= start_of(before.tree, frame) or size_at <= start {
    after.contents(frame) == before.contents(frame)
  }

  claim if end <= size_at or holders_at <= start {
    after.memory.load_le32(size_at) == before.memory.load_le32(size_at)
  }

  claim if end <= holders_at or frame <= start {
    after.memory.load_le32(holders_at) == before.memory.load_le32(holders_at)
  }
}

// A branch has come to a frame, or has left one that has another holder.
proof fn after_counting(before: Frames, after: Frames, frame: Int) {
  require before.is_valid(), before.tree.has(frame)
  require identical(after, Frames { ..before, memory: after.memory, holds: after.holds })
  require after.holds == before.holds.moved(ground, frame)
    or after.holds == before.holds.moved(frame, ground)
      and before.holds.on(frame) >= 1
      and before.holds.holders(before.tree, frame) > 1
  require differ_only_in(before.memory, after.memory, frame - holders_size, frame)
  require after.memory.load_le32(frame - holders_size) == after.holds.holders(after.tree, frame)
  claim after.is_valid() and after.keeps_frames(before)

  prove every other in 0..before.tree.end() {
    if before.tree.has(other) {
      after.contents(other) == before.contents(other) and after.trailer_agrees(other)
    }
  } by {
    frame_survives(before, after, frame - holders_size, frame, other)
  }
}

proof fn after_pushing(before: Frames, after: Frames, top: Int, frame: Int, size: Int) {
  require before.is_valid(),
    before.is_held(top),
    size >= 0,
    trailer_size <= frame < before.tree.end()
  require before.layout().is_vacant(frame - trailer_size - size, frame)
  require after.tree == before.tree.with_frame(frame, size, top)
  require after.holds == before.holds.moved(top, frame), after.has_same_chunks(before)
  require differ_only_in(before.memory, after.memory, frame - trailer_size, frame)
  require after.memory.load_le32(frame - trailer_size) == size
  require after.memory.load_le32(frame - holders_size) == 1
  claim not before.tree.has(frame) and after.holds.fit(after.tree) and after.trailers_agree()
  claim after.keeps_frames(before)
  claim total_footprint(after.tree) == total_footprint(before.tree) + size + trailer_size

  after_adding(before.tree, frame, size, top)
  prove every other in 0..before.tree.end() {
    if before.tree.has(other) {
      after.contents(other) == before.contents(other) and after.trailer_agrees(other)
    }
  } by {
    frame_survives(before, after, frame - trailer_size, frame, other)
  }
}

proof fn after_freeing(before: Frames, after: Frames, frame: Int) {
  require before.is_valid(), before.holds.on(frame) == 1, before.tree.children(frame) == 0
  require after.tree == before.tree.without(frame), after.memory == before.memory
  require after.has_same_chunks(before)
  require after.holds == before.holds.moved(frame, before.tree.below(frame))
  claim after.holds.fit(after.tree) and after.trailers_agree() and after.keeps_frames(before)
  claim after.is_held(before.tree.below(frame))
  claim total_footprint(after.tree)
    == total_footprint(before.tree) - (frame - start_of(before.tree, frame))

  sits_on_below(before.tree, frame)
  after_removing(before.tree, frame)
}

proof fn after_trimming(before: Frames, after: Frames, top: Int, size: Int) {
  spec below = before.tree.below(top)
  spec frame = start_of(before.tree, top) + size + trailer_size

  require before.is_valid(), before.holds.on(top) == 1, before.tree.children(top) == 0
  require size >= 0, frame < top
  require after.tree == before.tree.without(top).with_frame(frame, size, below)
  require after.holds == before.holds.moved(top, frame), after.has_same_chunks(before)
  require differ_only_in(before.memory, after.memory, frame - trailer_size, frame)
  require after.memory.load_le32(frame - trailer_size) == size
  require after.memory.load_le32(frame - holders_size) == 1

  claim not before.tree.has(frame) and after.holds.fit(after.tree) and after.trailers_agree()
  claim after.keeps_frames(before) and after.contents(frame) == before.contents(top)[..size]
  claim total_footprint(after.tree) == total_footprint(before.tree) - (top - frame)

  after_removing(before.tree, top)
  prove not before.tree.has(frame)
  after_adding(before.tree.without(top), frame, size, below)
  prove every other in 0..before.tree.end() {
    if before.tree.has(other) and other != top {
      after.contents(other) == before.contents(other) and after.trailer_agrees(other)
    }
  } by {
    frame_survives(before, after, frame - trailer_size, frame, other)
  }
}

// The code's test for an unclaimed tail is that `top` is the last frame in its chunk.
proof fn last_in_chunk(layout: Layout, top: Int) {
  require layout.is_valid(), layout.tree.has(top)

  spec chunk = layout.last_chunk(top)
  claim 0 <= chunk < layout.chunks.size
  claim (layout.last_in(chunk) == top) == layout.is_vacant(top, layout.grid.edge(chunk + 1))
}

pub proof fn vacant_chunks_are_free(frames: Frames, chunk: Int) {
  require frames.is_valid(), 0 <= chunk < frames.chunk_count()
  claim frames.pool.is_free(chunk)
    == frames.is_vacant(frames.grid().edge(chunk), frames.grid().edge(chunk + 1))
}

// `count` is the fewest chunks that would hold `footprint` bytes.
proof fn no_room_outside_the_pool(frames: Frames, footprint: Int, count: Int) {
  spec grid = frames.grid()

  require frames.is_valid(), count >= 1, grid.edge(count - 1) < footprint
  require every first in 0..frames.chunk_count() { not frames.pool.are_free(first, first + count) }

  claim not frames.has_room(footprint)

  prove every first in 0..frames.chunk_count() {
    every end in first + 1..=frames.chunk_count() { not frames.can_hold(first, end, footprint) }
  } by {
    if frames.can_hold(first, end, footprint) {
      prove every chunk in first..first + count { frames.pool.is_free(chunk) }
    }
  }
}

pub proof fn counts_vacant_chunks(frames: Frames) {
  spec size = 1 << frames.grid().shift

  require frames.is_valid()

  claim frames.free_bytes()
    == size * range_list(0, frames.chunk_count())
      .count(chunk => frames.is_vacant(chunk * size, (chunk + 1) * size))

  counts_free_chunks(frames.pool)
  prove every chunk in 0..frames.chunk_count() {
    frames.pool.is_free(chunk) == frames.is_vacant(chunk * size, (chunk + 1) * size)
  } by {
    vacant_chunks_are_free(frames, chunk)
  }

  count_same(
    range_list(0, frames.chunk_count()),
    chunk => frames.pool.is_free(chunk),
    chunk => frames.is_vacant(chunk * size, (chunk + 1) * size),
  )
}

pub proof fn adds_up_live_frames(frames: Frames) {
  spec tree = frames.tree

  require frames.is_valid()

  claim tree.end() == frames.capacity() + 1
  claim frames.used_bytes == range_list(0, tree.end())
    .sum(frame => if tree.has(frame) { tree.node(frame).size + trailer_size } else { 0 })
}

pub proof fn after_writing(before: Frames, after: Frames, frame: Int, top: Int) {
  require before.is_valid(), before.tree.has(frame), after.differs_only_in_frame(before, frame)
  claim every index, seen in before.tree.path(top) {
    seen == frame or after.view(top)[index] == before.view(top)[index]
  }
}

pub proof fn keeps_view(before: Frames, after: Frames, top: Int) {
  require before.is_valid(), after.is_valid(), after.keeps_frames(before)
  require before.tree.is_top(top), after.tree.is_top(top)
  claim after.tree.path(top) == before.tree.path(top) and after.view(top) == before.view(top)

  prove every index in 0..after.tree.depth(top) {
    after.view(top)[index] == before.view(top)[index]
  } by {
    along_path(before.tree, top, index)
    along_path(after.tree, top, index)
  }
}

pub proof fn view_at_depth(frames: Frames, top: Int, depth: Int) {
  require frames.is_valid(), 0 <= depth <= frames.tree.depth(top)

  spec frame = frames.tree.top_at(top, depth)
  claim frames.tree.is_top(frame) and frames.tree.path(frame) == frames.tree.path(top)[..depth]
  claim frames.view(frame) == frames.view(top)[..depth]

  at_depth(frames.tree, top, depth)
}

pub proof fn view_ends_with_top(frames: Frames, top: Int) {
  require frames.is_valid(), frames.tree.has(top)

  spec below = frames.tree.below(top)
  claim frames.tree.is_top(below) and frames.tree.path(top) == frames.tree.path(below) + [top]
  claim frames.view(top) == frames.view(below) + [frames.contents(top)]
}
