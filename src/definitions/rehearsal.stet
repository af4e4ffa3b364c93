// The terms that a rehearsal's claims use. None of this is compiled.
part of frames

pub spec fn Rehearsal.tree(self) -> Tree { @layout.tree }

// What would be left is laid out properly, and the totals are what it lacks of the real frames.
pub spec fn Rehearsal.follows(self, frames: Frames) -> Bool {
  frames.is_valid()
    and @layout.is_valid()
    and @holds.fit(@tree())
    and @is_part_of(frames)
    and @knows_holders(frames)
    and @freed_bytes == total_footprint(frames.tree) - total_footprint(@tree())
    and @freed_chunks == @layout.unused_chunks() - frames.layout().unused_chunks()
}

spec fn Rehearsal.is_part_of(self, frames: Frames) -> Bool {
  @layout.grid == frames.grid()
    and @layout.chunks.size == frames.chunk_count()
    and every frame in 0..@tree().end() {
      if @tree().has(frame) {
        frames.tree.has(frame) and @tree().node(frame) == frames.tree.node(frame)
      }
    }
}

spec fn Rehearsal.knows_holders(self, frames: Frames) -> Bool {
  every frame in 0..@tree().end() {
    if @tree().has(frame) {
      real = frames.holds.holders(frames.tree, frame)
      @holds.holders(@tree(), frame)
        == if real > 1 { @holders_left.get(frame) else real } else { 1 }
    }
  }
}

spec fn Rehearsal.is_held(self, top: Int) -> Bool { top == ground or @holds.on(top) >= 1 }

pub spec fn Rehearsal.has_moved_hold(self, before: Rehearsal, from: Int, to: Int) -> Bool {
  every frame in 1..@tree().end() {
    @holds.on(frame) == before.holds.on(frame) - Int(frame == from) + Int(frame == to)
  }
}

// No frame that would be left has a byte in `start..end`.
pub spec fn Rehearsal.is_vacant(self, start: Int, end: Int) -> Bool {
  @layout.is_vacant(start, end)
}

spec fn Layout.unused_chunks(self) -> Int {
  opaque
  range_list(0, @chunks.size).count(chunk => not @is_in_use(chunk))
}

// The layout after `frame`, which begins at `start`, has been freed.
spec fn Layout.without(self, frame: Int, start: Frame) -> Layout {
  chunk = @last_chunk(frame)
  if not 0 <= chunk < @chunks.size { return self }
  chunks = @chunks.with_item_at(chunk, Chunk { ..@chunks[chunk], last: start })
  Layout { tree: @tree.without(frame), grid: @grid, chunks }
}
