// Lays frames out in chunks of the region's memory, and frees each when nothing holds it.
//
// The memory is cut into chunks of one size. A frame that can't continue in a chunk opens a new
// one, or several adjacent ones if it needs them. The frames that end in a chunk lie end to end,
// each followed by a trailer, and each one sits on the one before it:
//
//     | bytes | size, holders | bytes | size, holders | tail |
//
// The first sits on a frame in another chunk, or on nothing.
//
// A frame's holders are the branches whose top it is, and the frames that sit directly on it. So a
// frame with no holders is the last in its chunk, and freeing it never leaves a hole.
import ./holds { Holds, all_beneath_are_shared, below_is_shared, top_is_shared }
import ./pool { ChunkCount, Pool, counts_free_chunks }
import ./tree {
  Tree, after_adding, after_removing, along_path, at_depth, empty_is_valid, sits_on_below,
}

part rehearsal, definitions/frames, definitions/rehearsal, proofs/frames, proofs/rehearsal

// Two u32s: the frame's size, and then its count of holders.
pub const trailer_size = 8
const holders_size = 4

pub type FrameSize = Int where 0 <= it <= 0xffff_ffff

// The smallest chunk has room for a trailer and as many bytes again.
pub type ChunkSize = Int where 2 * trailer_size <= it <= 1 << 32 and it.is_power_of_two()
type ChunkShift = Int where 4 <= it <= 32

// A frame is known by the offset just past its trailer.
pub type Frame = Size

// What a stack's oldest frame sits on. No real frame can end here.
pub const ground: Frame = 0

// Of the frames that end in a chunk, the first sits on `base`, and the tail begins after `last`.
type Chunk { base: Frame = ground, last: Frame = ground }

pub type Frames {
  memory: List<u8>,
  chunk_shift: ChunkShift,
  pool: Pool,

  // One for each chunk of memory. It means nothing unless a frame ends there.
  chunks: List<Chunk>,

  pub readonly used_bytes: Int = 0,

  // The live frames, and the branches that are on them. Only proofs have these.
  pub readonly tree: ProofOnly<Tree>,
  pub readonly holds: ProofOnly<Holds>,
}

pub fn Frames.new(chunk_count: ChunkCount, chunk_size: ChunkSize) -> Frames {
  claim result.is_valid() and result.chunk_count() == chunk_count
  claim 1 << result.grid().shift == chunk_size
  claim every frame in 0..result.tree.end() { result.holds.on(frame) == 0 }

  spec grid = Grid { shift: chunk_size.trailing_zeros() }
  prove grid.edge(chunk_count) == chunk_count * chunk_size by { unfold grid.edge(chunk_count) }
  proof empty_is_valid(chunk_count * chunk_size + 1)
  Frames {
    memory: List.filled(chunk_count * chunk_size, u8(0)),
    chunk_shift: chunk_size.trailing_zeros(),
    pool: Pool.new(chunk_count),
    chunks: List.filled(chunk_count, Chunk {}),
    tree: proof_only(Tree.empty(chunk_count * chunk_size + 1)),
    holds: proof_only(Holds.empty(chunk_count * chunk_size + 1)),
  }
}

pub fn Frames.capacity(self) -> Size {
  claim if @is_valid() { result == @chunk_count() * (1 << @chunk_shift) }

  @memory.size
}

pub fn Frames.free_bytes(self) -> Int { @pool.free_count << @chunk_shift }

pub fn Frames.bytes(self, frame: Frame) -> edit [u8] {
  @memory[@start(frame)..frame - trailer_size]
}

pub fn Frames.below(self, frame: Frame) -> Frame {
  spec is_valid = @is_valid() and @tree.has(frame)
  claim if is_valid { result == @tree.below(frame) }

  proof if is_valid { unfold @layout().is_in_chunk(frame) }
  start = @start(frame)
  if @is_edge(start) { @chunks[@last_chunk(frame)].base } else { start }
}

// Whether there's more than one way down to this frame.
pub fn Frames.is_junction(self, frame: Frame) -> Bool { @holders(frame) > 1 }

// The frame that's `count` below `top`.
pub fn Frames.descend(self, top: Frame, count: Size) -> Frame {
  spec path = @tree.path(top)
  spec is_valid = @is_valid() and @tree.is_top(top) and count <= path.size
  claim if is_valid { result == @tree.top_at(top, path.size - count) }

  var frame = top
  for step in 0..count {
    invariant if is_valid { frame == @tree.top_at(top, path.size - step) }

    proof if is_valid { at_depth(@tree, top, path.size - step) }
    frame = @below(frame)
  }

  frame
}

// Like `descend`, but returns none if another branch can see that frame. One can if it, or any
// frame on the way to it, is a junction.
pub fn Frames.descend_unshared(self, top: Frame, count: Size) -> Frame? {
  spec path = @tree.path(top)
  spec wanted = path[path.size - 1 - count]
  spec is_valid = @is_valid() and @is_held(top) and count < path.size
  claim if is_valid {
    (result is none) == @holds.is_seen_apart_from(@tree, top, wanted)
  }

  claim if is_valid and result is some(found) { found == wanted and @tree.has(found) }

  proof if is_valid { top_is_shared(@tree, @holds, top) }

  var frame = top
  for step in 0..count {
    spec index = path.size - 1 - step

    invariant if is_valid { frame == path[index] and @tree.has(frame) }
    invariant if is_valid {
      @holds.is_seen_apart_from(@tree, top, frame) == (@holds.holders(@tree, frame) > 1)
    }

    if @is_junction(frame) {
      proof if is_valid {
        all_beneath_are_shared(@tree, @holds, top, index, path.size - 1 - count)
      }

      return none
    }

    proof if is_valid {
      along_path(@tree, top, index)
      below_is_shared(@tree, @holds, top, frame)
    }

    frame = @below(frame)
  }

  if @is_junction(frame) { none } else { frame }
}

// How many frames lie at or beneath both of two that have the same depth.
pub fn Frames.shared_depth(self, first: Frame, second: Frame, depth: Size) -> Size {
  spec is_valid = @is_valid()
    and @tree.is_top(first)
    and @tree.is_top(second)
    and @tree.depth(first) == depth == @tree.depth(second)
  claim if is_valid {
    result <= depth and @tree.top_at(first, result) == @tree.top_at(second, result)
  }

  claim if is_valid and result < depth {
    @tree.top_at(first, result + 1) != @tree.top_at(second, result + 1)
  }

  var left = first, right = second, shared = depth
  while left != right {
    invariant if is_valid {
      shared <= depth
        and left == @tree.top_at(first, shared)
        and right == @tree.top_at(second, shared)
    }

    proof if is_valid {
      at_depth(@tree, first, shared)
      at_depth(@tree, second, shared)
    }

    left = @below(left)
    right = @below(right)
    shared -= 1
  }

  shared
}

// Visits a branch's frames from its top down.
pub type NewestFirst { frames: read Frames, frame: Frame }

pub fn Frames.newest_first(self, top: Frame) -> NewestFirst {
  NewestFirst { frames: self, frame: top }
}

pub NewestFirst is Iterator {
  fn next(edit self) -> [u8]? {
    spec was_valid = (old self).is_valid()
    claim if was_valid { @is_valid() }
    claim if was_valid and result is some(bytes) {
      (old self).remaining() == [bytes] + @remaining()
    }

    claim if was_valid and result is none {
      (old self).remaining().is_empty() and @remaining().is_empty()
    }

    frame = @frame
    if frame == ground { return none }
    proof if was_valid { view_ends_with_top(@frames, frame) }
    @frame = @frames.below(frame)
    @frames.bytes(frame)
  }
}

// How many bytes of its chunk a push onto `top` could use.
pub fn Frames.tail_bytes(self, top: Frame) -> Int {
  spec is_valid = @is_valid() and @tree.is_top(top)
  claim if is_valid { result == @unclaimed_tail(top) }

  if top == ground { return 0 }
  proof if is_valid { last_in_chunk(@layout(), top) }
  chunk = @last_chunk(top)
  if @chunks[chunk].last == top { @edge(chunk + 1) - top } else { 0 }
}

// Puts a frame on `top`, or returns none if there's no place for it. The caller's hold on `top`
// passes to the new frame, which the caller then holds. Its bytes are left over from other frames,
// so the caller has to overwrite them all.
pub fn Frames.push(edit self, top: Frame, size: FrameSize) -> Frame? {
  spec was_valid = (old self).is_valid() and (old self).is_held(top)
  claim if was_valid { @is_valid() and @keeps_frames(old self) }
  claim if result is none { identical(self, old self) }
  claim if was_valid and result is none { not @has_room(size + trailer_size) }
  claim if was_valid and result is some(frame) {
    0 < frame < (old @tree).end()
      and not (old @tree).has(frame)
      and @tree == (old @tree).with_frame(frame, size, top)
      and @holds == (old @holds).moved(top, frame)
  }

  claim if was_valid and size + trailer_size <= (old self).unclaimed_tail(top) {
    result is some(frame)
      and frame == top + size + trailer_size
      and @pool.free_count == old @pool.free_count
  }

  claim if was_valid
      and size + trailer_size > (old self).unclaimed_tail(top)
      and result is some(frame) {
    (old self).begins_free_space(frame - size - trailer_size)
  }

  footprint = size + trailer_size
  spec continues = footprint <= @unclaimed_tail(top)
  proof if was_valid and top != ground { last_in_chunk(@layout(), top) }
  frame = if footprint <= @tail_bytes(top) {
    top + footprint
  } else {
    try @open_chunks(top, footprint)
  }

  @chunks[@last_chunk(frame)].last = frame
  @write_trailer(frame, size)
  @used_bytes += footprint
  @tree = proof_only(@tree.with_frame(frame, size, top))
  @holds = proof_only(@holds.moved(top, frame))
  proof if was_valid {
    if continues {
      layout_after_continuing((old self).layout(), @layout(), top, size)
    } else {
      layout_after_opening(
        (old self).layout(),
        @layout(),
        top,
        size,
        @grid().chunk_at(frame - footprint),
      )
    }

    after_pushing(old self, self, top, frame, size)
  }

  frame
}

// Adds a holder, which keeps this frame and all those beneath it.
pub fn Frames.hold(edit self, frame: Frame) {
  spec was_valid = (old self).is_valid() and (old @tree).is_top(frame)
  claim if was_valid {
    @has_moved_hold(old self, ground, frame) and @differs_only_in_holders(old self, frame)
  }

  if frame == ground { return }
  @set_holders(frame, @holders(frame) + 1)
  @holds = proof_only(@holds.moved(ground, frame))
  proof if was_valid { after_counting(old self, self, frame) }
}

// Moves the caller's hold from `top` to the frame below, and returns that.
pub fn Frames.pop(edit self, top: Frame) -> Frame {
  spec was_valid = (old self).is_valid() and (old @holds).on(top) >= 1
  claim if was_valid {
    result == (old @tree).below(top) and @has_moved_hold(old self, top, result)
  }

  if @holders(top) == 1 { return @free(top) }
  below = @below(top)
  @let_go(top)
  @hold(below)
  below
}

// Cuts `top`, which only the caller holds, down to its first `size` bytes. Its trailer moves, so
// this returns the offset that the frame is now known by.
pub fn Frames.trim(edit self, top: Frame, size: FrameSize) -> Frame {
  spec cut = (old @tree).node(top).size - size
  spec was_valid = (old self).is_valid()
    and (old @holds).on(top) == 1
    and (old @tree).children(top) == 0
    and cut > 0
  claim if was_valid { @is_valid() and @keeps_frames(old self) }
  claim if was_valid {
    0 < result == top - cut
      and not (old @tree).has(result)
      and @tree == (old @tree).without(top).with_frame(result, size, (old @tree).below(top))
      and @holds == (old @holds).moved(top, result)
  }

  claim if was_valid { @contents(result) == (old self).contents(top)[..size] }
  claim if was_valid { @used_bytes == old @used_bytes - cut }
  claim if was_valid {
    @free_bytes() == (old self).free_bytes() + @grid().chunk_end(top) - @grid().chunk_end(result)
  }

  claim if was_valid { @is_vacant(result, @grid().chunk_end(result)) }

  proof if was_valid { unfold @layout().is_in_chunk(top) }
  frame = @start(top) + size + trailer_size
  chunk = @last_chunk(frame)
  old_chunk = @last_chunk(top)
  if chunk < old_chunk { @pool.release(chunk + 1, old_chunk - chunk) }
  @chunks[chunk] = Chunk { base: @chunks[old_chunk].base, last: frame }
  @write_trailer(frame, size)
  @used_bytes -= top - frame
  @tree = proof_only(@tree.without(top).with_frame(frame, size, @tree.below(top)))
  @holds = proof_only(@holds.moved(top, frame))
  proof if was_valid {
    layout_after_trimming((old self).layout(), @layout(), top, size)
    after_trimming(old self, self, top, size)
    last_in_chunk(@layout(), frame)
    edges_add_up(@grid(), chunk + 1, old_chunk - chunk)
  }

  frame
}

// Gives up a hold on `top`, and frees the frames that nothing else was keeping.
pub fn Frames.release(edit self, top: Frame) {
  spec was_valid = (old self).is_valid() and (old self).is_held(top)
  claim if was_valid { @has_moved_hold(old self, top, ground) }

  var frame = top
  while frame != ground and @holders(frame) == 1 {
    invariant if was_valid { @has_moved_hold(old self, top, frame) and @is_held(frame) }

    frame = @free(frame)
  }

  if frame != ground { @let_go(frame) }
}

// Gives up a hold on a frame that has another holder.
inline fn Frames.let_go(edit self, frame: Frame) {
  spec was_valid = (old self).is_valid()
    and (old @holds).on(frame) >= 1
    and (old @holds).holders(old @tree, frame) > 1
  claim if was_valid {
    @has_moved_hold(old self, frame, ground) and @tree == old @tree
  }

  @set_holders(frame, @holders(frame) - 1)
  @holds = proof_only(@holds.moved(frame, ground))
  proof if was_valid { after_counting(old self, self, frame) }
}

// Takes the fewest chunks that will hold a frame, and returns where that frame will end.
fn Frames.open_chunks(edit self, base: Frame, footprint: Int) -> Frame? {
  spec was_valid = (old self).is_valid() and footprint >= trailer_size

  count = @last_chunk(footprint) + 1
  first_chunk = @pool.acquire(count) else {
    proof if was_valid { no_room_outside_the_pool(self, footprint, count) }
    return none
  }

  proof if was_valid { shifts_agree(@grid(), first_chunk) }
  frame = @edge(first_chunk) + footprint
  proof if was_valid { edges_add_up(@grid(), first_chunk, count - 1) }

  @chunks[@last_chunk(frame)].base = base
  frame
}

// Gives back the space of the last frame in a chunk, and returns the frame that it sat on. Its
// hold on that one passes to the caller.
fn Frames.free(edit self, frame: Frame) -> Frame {
  spec was_valid =
    (old self).is_valid() and (old @holds).on(frame) == 1 and (old @tree).children(frame) == 0
  claim if was_valid {
    result == (old @tree).below(frame) and @has_moved_hold(old self, frame, result)
  }

  claim if was_valid { @is_held(result) }

  proof if was_valid { unfold @layout().is_in_chunk(frame) }
  start = @start(frame)
  chunk = @last_chunk(frame)
  @used_bytes -= frame - start
  below = if @is_edge(start) {
    first_chunk = @chunk_at(start)
    @pool.release(first_chunk, chunk - first_chunk + 1)
    @chunks[chunk].base
  } else {
    @chunks[chunk].last = start
    start
  }

  @tree = proof_only(@tree.without(frame))
  @holds = proof_only(@holds.moved(frame, below))
  proof if was_valid {
    layout_after_freeing((old self).layout(), @layout(), frame)
    after_freeing(old self, self, frame)
  }

  below
}

fn Frames.start(self, frame: Frame) -> Size {
  frame - trailer_size - @memory.load_le32(frame - trailer_size)
}

// Writes the trailer of a frame that has just one holder.
inline fn Frames.write_trailer(edit self, frame: Frame, size: FrameSize) {
  @memory.store_le32(frame - trailer_size, u32(size))
  @set_holders(frame, 1)
}

fn Frames.holders(self, frame: Frame) -> u32 { @memory.load_le32(frame - holders_size) }

fn Frames.set_holders(edit self, frame: Frame, count: u32) {
  @memory.store_le32(frame - holders_size, count)
}

inline fn Frames.edge(self, chunk: Int) -> Int {
  claim if 0 <= chunk <= 1 << 57 { result == @grid().edge(chunk) }

  chunk << @chunk_shift
}

inline fn Frames.chunk_at(self, offset: Int) -> Int {
  claim if 0 <= offset <= 1 << 57 { result == @grid().chunk_at(offset) }

  offset >> @chunk_shift
}

// The chunk that has the byte before `end`.
fn Frames.last_chunk(self, end: Int) -> Int { @chunk_at(end - 1) }

// Only a frame that opens a chunk starts on an edge, as the others start after one that ends there.
fn Frames.is_edge(self, offset: Size) -> Bool {
  claim result == (offset == @grid().edge(@grid().chunk_at(offset)))

  (offset & ((1 << @chunk_shift) - 1)) == 0
}
