// Why a rehearsal's totals are the space of the frames that it freed. None of this is compiled.
part of frames

spec fn Layout.unused_blocks(self) -> Int {
  opaque
  range_list(0, @chunks.size).count(block => not @is_in_use(block))
}

// The layout after `frame`, which begins at `start`, has been freed.
spec fn Layout.without(self, frame: Int, start: Frame) -> Layout {
  block = @last_block(frame)
  if not 0 <= block < @chunks.size { return self }
  chunks = @chunks.with_item_at(block, Chunk { ..@chunks[block], last: start })
  Layout { tree: @tree.without(frame), grid: @grid, chunks }
}

// Of the first `count` blocks, those in `first..end` have fallen out of use.
proof fn count_after_vacating(before: Layout, after: Layout, first: Int, end: Int, count: Int) {
  require 0 <= first <= end, count >= 0
  require every block in 0..count {
    if first <= block < end {
      before.is_in_use(block) and not after.is_in_use(block)
    } else {
      after.is_in_use(block) == before.is_in_use(block)
    }
  }

  claim range_list(0, count).count(block => not after.is_in_use(block))
    == range_list(0, count).count(block => not before.is_in_use(block))
      + min(end, count)
      - min(first, count)
  decreases count

  if count > 0 { count_after_vacating(before, after, first, end, count - 1) }
}

proof fn space_after_freeing(before: Layout, frame: Int, start: Frame) {
  require before.is_valid(), before.tree.has(frame), before.tree.children(frame) == 0
  require start == start_of(before.tree, frame)

  spec after = before.without(frame, start)
  spec first = before.first_block(frame)
  spec end = if before.opens_chunk(frame) { before.last_block(frame) + 1 } else { first }
  claim after.is_valid() and after.tree == before.tree.without(frame)
  claim after.grid == before.grid and after.chunks.size == before.chunks.size
  claim after.unused_blocks() == before.unused_blocks() + end - first
  claim total_footprint(after.tree) == total_footprint(before.tree) - (frame - start)

  layout_after_freeing(before, after, frame)
  count_after_vacating(before, after, first, end, before.chunks.size)
}

proof fn unused_blocks_are_clear(layout: Layout) {
  spec size = 1 << layout.grid.shift

  require layout.is_valid()

  claim layout.unused_blocks() == range_list(0, layout.chunks.size)
    .count(block => layout.is_clear(block * size, (block + 1) * size))

  count_same(
    range_list(0, layout.chunks.size),
    block => not layout.is_in_use(block),
    block => layout.is_clear(block * size, (block + 1) * size),
  )
}

pub proof fn adds_up_frames_left(rehearsal: Rehearsal, frames: Frames) {
  spec tree = rehearsal.tree()

  require rehearsal.follows(frames)

  claim tree.end() == frames.capacity() + 1
  claim frames.used_bytes - rehearsal.freed_bytes
    == range_list(0, tree.end())
      .sum(frame => if tree.has(frame) { tree.node(frame).size + trailer_size } else { 0 })
}

pub proof fn counts_blocks_left_clear(rehearsal: Rehearsal, frames: Frames) {
  spec size = 1 << frames.grid().shift

  require rehearsal.follows(frames)

  claim frames.free_bytes() + rehearsal.freed_chunk_bytes(frames)
    == size * range_list(0, frames.block_count())
      .count(block => rehearsal.is_clear(block * size, (block + 1) * size))

  counts_clear_blocks(frames)
  unused_blocks_are_clear(frames.layout())
  unused_blocks_are_clear(rehearsal.layout)
}
