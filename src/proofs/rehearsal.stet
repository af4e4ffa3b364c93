// Why a rehearsal's totals are the space of the frames that it freed. None of this is compiled.
part of frames

// Of the first `count` chunks, those in `first..end` have fallen out of use.
proof fn count_after_emptying(before: Layout, after: Layout, first: Int, end: Int, count: Int) {
  require 0 <= first <= end, count >= 0
  require every chunk in 0..count {
    if first <= chunk < end {
      before.is_in_use(chunk) and not after.is_in_use(chunk)
    } else {
      after.is_in_use(chunk) == before.is_in_use(chunk)
    }
  }

  claim range_list(0, count).count(chunk => not after.is_in_use(chunk))
    == range_list(0, count).count(chunk => not before.is_in_use(chunk))
      + min(end, count)
      - min(first, count)
  decreases count

  if count > 0 { count_after_emptying(before, after, first, end, count - 1) }
}

proof fn space_after_freeing(before: Layout, frame: Int, start: Frame) {
  require before.is_valid(), before.tree.has(frame), before.tree.children(frame) == 0
  require start == start_of(before.tree, frame)

  spec after = before.without(frame, start)
  spec first = before.first_chunk(frame)
  spec end = if before.opens_chunk(frame) { before.last_chunk(frame) + 1 } else { first }
  claim after.is_valid() and after.tree == before.tree.without(frame)
  claim after.grid == before.grid and after.chunks.size == before.chunks.size
  claim after.unused_chunks() == before.unused_chunks() + end - first
  claim total_footprint(after.tree) == total_footprint(before.tree) - (frame - start)

  layout_after_freeing(before, after, frame)
  count_after_emptying(before, after, first, end, before.chunks.size)
}

proof fn unused_chunks_are_vacant(layout: Layout) {
  spec size = 1 << layout.grid.shift

  require layout.is_valid()

  claim layout.unused_chunks() == range_list(0, layout.chunks.size)
    .count(chunk => layout.is_vacant(chunk * size, (chunk + 1) * size))

  count_same(
    range_list(0, layout.chunks.size),
    chunk => not layout.is_in_use(chunk),
    chunk => layout.is_vacant(chunk * size, (chunk + 1) * size),
  )
}

pub proof fn adds_up_frames_left(rehearsal: Rehearsal, frames: Frames) {
  spec tree = rehearsal.tree()

  require rehearsal.follows(frames)

  claim tree.end() == frames.capacity() + 1
  claim frames.used_bytes - rehearsal.freed_bytes
    == range_list(0, tree.end())
      .sum(frame => if tree.has(frame) { tree.node(frame).size + trailer_size } else { 0 })
}

pub proof fn counts_chunks_left_vacant(rehearsal: Rehearsal, frames: Frames) {
  spec size = 1 << frames.grid().shift

  require rehearsal.follows(frames)

  claim frames.free_bytes() + rehearsal.freed_chunk_bytes(frames)
    == size * range_list(0, frames.chunk_count())
      .count(chunk => rehearsal.is_vacant(chunk * size, (chunk + 1) * size))

  counts_vacant_chunks(frames)
  unused_chunks_are_vacant(frames.layout())
  unused_chunks_are_vacant(rehearsal.layout)
}
