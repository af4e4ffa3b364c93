// The terms that the frames' claims use, by subject. None of this is compiled.
part of frames

// Valid frames

pub spec fn Frames.is_valid(self) -> Bool {
  @layout().is_valid()
    and @holds.fit(@tree)
    and @pool_agrees()
    and @trailers_agree()
    and @used_bytes == total_footprint(@tree)
}

// The pool has exactly the chunks that no frame touches.
spec fn Frames.pool_agrees(self) -> Bool {
  @pool.is_valid()
    and @pool.chunk_count() == @chunks.size
    and every chunk in 0..@chunks.size { @pool.is_free(chunk) == not @layout().is_in_use(chunk) }
}

spec fn Frames.trailers_agree(self) -> Bool {
  @memory.size == @tree.end() - 1 and every frame in 0..@tree.end() {
    if @tree.has(frame) { @trailer_agrees(frame) }
  }
}

spec fn Frames.trailer_agrees(self, frame: Int) -> Bool {
  trailer_size <= frame <= @memory.size
    and @memory.load_le32(frame - trailer_size) == @tree.node(frame).size
    and @memory.load_le32(frame - holders_size) == @holds.holders(@tree, frame)
}

spec fn total_footprint(tree: Tree) -> Int { tree.nodes.sum(node => footprint_of(node)) }

spec fn footprint_of(node: tree.Node?) -> Int {
  if node is some(found) { found.size + trailer_size } else { 0 }
}

// What a top sees

spec fn start_of(tree: Tree, frame: Int) -> Int { frame - trailer_size - tree.node(frame).size }

pub spec fn Frames.contents(self, frame: Int) -> [u8] {
  slice_of(@memory, start_of(@tree, frame), frame - trailer_size)
}

spec fn slice_of(memory: [u8], start: Int, end: Int) -> [u8] {
  if 0 <= start <= end <= memory.size { memory[start..end] } else { [] }
}

// The bytes of the frames that a branch with this top sees, oldest first.
pub spec fn Frames.view(self, top: Int) -> [[u8]] {
  opaque

  claim result.size == @tree.depth(top)
  claim every index in 0..result.size { result[index] == @contents(@tree.path(top)[index]) }

  @tree.path(top).map(frame => @contents(frame))
}

pub spec fn NewestFirst.is_valid(self) -> Bool {
  @frames.is_valid() and @frames.tree.is_top(@frame)
}

pub spec fn NewestFirst.remaining(self) -> [[u8]] { @frames.view(@frame).reversed() }

// Space

pub spec fn Frames.chunk_count(self) -> Int { @chunks.size }

pub spec fn Frames.is_vacant(self, start: Int, end: Int) -> Bool { @layout().is_vacant(start, end) }

pub spec fn Frames.unclaimed_tail(self, top: Int) -> Int {
  end = @grid().chunk_end(top)
  if top != ground and @is_vacant(top, end) { end - top } else { 0 }
}

pub spec fn Frames.can_hold(self, first: Int, end: Int, footprint: Int) -> Bool {
  @grid().edge(end) - @grid().edge(first) >= footprint
    and @is_vacant(@grid().edge(first), @grid().edge(end))
}

pub spec fn Frames.has_room(self, footprint: Int) -> Bool {
  any first in 0..@chunk_count() {
    any end in first + 1..=@chunk_count() { @can_hold(first, end, footprint) }
  }
}

// The offset is at the front of a stretch of free chunks.
pub spec fn Frames.begins_free_space(self, offset: Int) -> Bool {
  chunk = @grid().chunk_at(offset)
  offset == @grid().edge(chunk) and @pool.is_free(chunk) and not @pool.is_free(chunk - 1)
}

// What a call changes

pub spec fn Frames.is_held(self, top: Int) -> Bool { top == ground or @holds.on(top) >= 1 }

spec fn Frames.has_same_chunks(self, before: Frames) -> Bool {
  @grid() == before.grid() and @chunk_count() == before.chunk_count()
}

// Each frame that's live in both has the same bytes, and sits on the same frames.
pub spec fn Frames.keeps_frames(self, before: Frames) -> Bool {
  @has_same_chunks(before) and @tree.end() == before.tree.end() and every frame in 0..@tree.end() {
    if @tree.has(frame) and before.tree.has(frame) {
      @tree.node(frame) == before.tree.node(frame) and @contents(frame) == before.contents(frame)
    }
  }
}

// One hold has moved. That may have freed some frames, but hasn't added or changed any.
pub spec fn Frames.has_moved_hold(self, before: Frames, from: Int, to: Int) -> Bool {
  @is_valid() and @keeps_frames(before) and every frame in 1..@tree.end() {
    @holds.on(frame) == before.holds.on(frame) - Int(frame == from) + Int(frame == to)
      and (before.tree.has(frame) or not @tree.has(frame))
  }
}

// Nothing differs but this frame's bytes.
pub spec fn Frames.differs_only_in_frame(self, before: Frames, frame: Int) -> Bool {
  identical(self, Frames { ..before, memory: @memory })
    and differ_only_in(before.memory, @memory, start_of(@tree, frame), frame - trailer_size)
}

// No byte of memory differs, outside this frame's count of holders.
pub spec fn Frames.differs_only_in_holders(self, before: Frames, frame: Frame) -> Bool {
  @memory.size == before.memory.size and every at, byte in @memory {
    frame - holders_size <= at < frame or byte == before.memory[at]
  }
}

spec fn differ_only_in(before: [u8], after: [u8], start: Int, end: Int) -> Bool {
  before.size == after.size
    and every at in 0..before.size { start <= at < end or after[at] == before[at] }
}

// The grid of chunks

// Proofs only need the order of chunks and offsets, so these hide the shifts.
pub spec data Grid { shift: ChunkShift }

pub spec fn Frames.grid(self) -> Grid { Grid { shift: @chunk_shift } }

// The offset at which a chunk begins.
pub spec fn Grid.edge(self, chunk: Int) -> Int {
  opaque
  chunk * (1 << @shift)
}

// The chunk that has the byte at `offset`.
pub spec fn Grid.chunk_at(self, offset: Int) -> Int {
  opaque

  claim @edge(result) <= offset < @edge(result + 1)

  offset.floor_div(1 << @shift)
}

// Where the chunk that has a frame's last byte ends.
pub spec fn Grid.chunk_end(self, frame: Int) -> Int { @edge(@chunk_at(frame - 1) + 1) }

// The layout of frames in chunks

// Where the live frames lie.
spec data Layout { tree: Tree, grid: Grid, chunks: List<Chunk> }

spec fn Frames.layout(self) -> Layout { Layout { tree: @tree, grid: @grid(), chunks: @chunks } }

spec fn Layout.first_chunk(self, frame: Int) -> Int { @grid.chunk_at(start_of(@tree, frame)) }

spec fn Layout.last_chunk(self, frame: Int) -> Int { @grid.chunk_at(frame - 1) }

spec fn Layout.opens_chunk(self, frame: Int) -> Bool {
  start_of(@tree, frame) == @grid.edge(@first_chunk(frame))
}

spec fn Layout.base_of(self, chunk: Int) -> Int {
  if 0 <= chunk < @chunks.size { @chunks[chunk].base } else { ground }
}

spec fn Layout.last_in(self, chunk: Int) -> Int {
  if 0 <= chunk < @chunks.size { @chunks[chunk].last } else { ground }
}

spec fn Layout.is_valid(self) -> Bool {
  @tree.is_valid()
    and @tree.end() == @grid.edge(@chunks.size) + 1
    and frames_are_apart(@tree)
    and every frame in 0..@tree.end() {
      if @tree.has(frame) { @is_in_chunk(frame) }
    }
}

spec fn frames_are_apart(tree: Tree) -> Bool {
  (every frame in 0..tree.end() {
    if tree.has(frame) { tree.node(frame).size >= 0 and start_of(tree, frame) >= 0 }
  })
    and every high in 0..tree.end() {
      every low in 0..high {
        if tree.has(low) and tree.has(high) { low <= start_of(tree, high) }
      }
    }
}

// A frame either opens a chunk, or lies right after the frame that it sits on, in the same chunk.
spec fn Layout.is_in_chunk(self, frame: Int) -> Bool {
  opaque
  chunk = @last_chunk(frame)
  0 <= @first_chunk(frame) <= chunk < @chunks.size
    and @tree.has(@last_in(chunk))
    and frame <= @last_in(chunk) <= @grid.edge(chunk + 1)
    and if @opens_chunk(frame) {
      @tree.below(frame) == @base_of(chunk)
    } else {
      @tree.below(frame) == start_of(@tree, frame) and @first_chunk(frame) == chunk
    }
}

spec fn Layout.covers(self, frame: Int, chunk: Int) -> Bool {
  @tree.has(frame) and @first_chunk(frame) <= chunk <= @last_chunk(frame)
}

spec fn Layout.is_in_use(self, chunk: Int) -> Bool {
  opaque
  any frame in 0..@tree.end() { @covers(frame, chunk) }
}

// No frame touches any of the chunks in `first..end`.
spec fn Layout.are_unused(self, first: Int, end: Int) -> Bool {
  0 <= first < end <= @chunks.size and every chunk in first..end { not @is_in_use(chunk) }
}

// No frame has a byte in `start..end`.
spec fn Layout.is_vacant(self, start: Int, end: Int) -> Bool {
  every other in 0..@tree.end() {
    if @tree.has(other) { other <= start or start_of(@tree, other) >= end }
  }
}

// The frame lies right after the last one in its chunk.
spec fn Layout.fits_after(self, top: Int, frame: Int) -> Bool {
  @tree.has(top) and @last_in(@last_chunk(top)) == top and frame <= @grid.edge(@last_chunk(top) + 1)
}

spec fn Layout.differs_in_one_chunk(self, before: Layout, chunk: Int) -> Bool {
  @grid == before.grid
    and @chunks.size == before.chunks.size
    and every other in 0..@chunks.size { other == chunk or @chunks[other] == before.chunks[other] }
}
