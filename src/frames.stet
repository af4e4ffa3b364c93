// Lays frames out in chunks of the region's memory, and frees each when nothing holds it.
//
// A chunk is one block, or several adjacent ones if its first frame needs them. Its frames lie end
// to end, each followed by a trailer, and each one sits on the one before it:
//
//     | bytes | size, holders | bytes | size, holders | tail |
//
// The first sits on a frame in another chunk, or on nothing.
//
// A frame's holders are the branches whose top it is, and the frames that sit directly on it. So a
// frame with no holders is the last in its chunk, and freeing it never leaves a hole.
import ./pool { BlockCount, Pool }

// Two u32s: the frame's size, and then its count of holders.
pub const trailer_size = 8
const holders_size = 4

pub type FrameSize = Int where 0 <= it <= 0xffff_ffff

// The smallest block has room for a trailer and as many bytes again.
pub type BlockSize = Int where 2 * trailer_size <= it <= 1 << 32 and it.is_power_of_two()
type BlockShift = Int where 4 <= it <= 32

// A frame is known by the offset just past its trailer.
pub type Frame = Size

// What a stack's oldest frame sits on. No real frame can end here.
pub const ground: Frame = 0

// `base` is the frame that the chunk's first frame sits on, and the tail begins after `last`.
type Chunk { base: Frame = ground, last: Frame = ground }

pub type Frames {
  memory: List<u8>,
  block_shift: BlockShift,
  pool: Pool,

  // Each chunk is recorded under its last block, since that's where all of its frames end.
  chunks: List<Chunk>,

  pub readonly used_bytes: Int = 0,
}

pub fn Frames.new(block_count: BlockCount, block_size: BlockSize) -> Frames {
  Frames {
    memory: List.filled(block_count * block_size, u8(0)),
    block_shift: block_size.trailing_zeros(),
    pool: Pool.new(block_count),
    chunks: List.filled(block_count, Chunk {}),
  }
}

pub fn Frames.capacity(self) -> Size { @memory.size }

pub fn Frames.free_bytes(self) -> Int { @pool.free_count << @block_shift }

pub fn Frames.bytes(self, frame: Frame) -> edit [u8] {
  @memory[@start(frame)..frame - trailer_size]
}

pub fn Frames.below(self, frame: Frame) -> Frame {
  start = @start(frame)
  if @is_block_edge(start) { @chunks[@last_block(frame)].base } else { start }
}

// The frame that's `count` below `top`.
pub fn Frames.descend(self, top: Frame, count: Size) -> Frame {
  var frame = top
  for _ in 0..count { frame = @below(frame) }
  frame
}

// Like `descend`, but returns none if another branch can see that frame. One can if it, or any
// frame on the way to it, has a second holder.
pub fn Frames.descend_unshared(self, top: Frame, count: Size) -> Frame? {
  var frame = top
  for _ in 0..count {
    if @holders(frame) > 1 { return none }
    frame = @below(frame)
  }

  if @holders(frame) > 1 { none } else { frame }
}

// Visits a branch's frames from its top down.
pub type NewestFirst { frames: read Frames, frame: Frame }

pub fn Frames.newest_first(self, top: Frame) -> NewestFirst {
  NewestFirst { frames: self, frame: top }
}

pub NewestFirst is Iterator {
  fn next(edit self) -> [u8]? {
    frame = @frame
    if frame == ground { return none }
    @frame = @frames.below(frame)
    @frames.bytes(frame)
  }
}

// How many bytes of its chunk a push onto `top` could use.
pub fn Frames.room_after(self, top: Frame) -> Int {
  if top == ground { return 0 }
  block = @last_block(top)
  if @chunks[block].last == top { ((block + 1) << @block_shift) - top } else { 0 }
}

// Puts a frame on `top`, or returns none if there's no place for it. The caller's hold on `top`
// passes to the new frame, which the caller then holds. Its bytes are left over from other frames,
// so the caller has to overwrite them all.
pub fn Frames.push(edit self, top: Frame, size: FrameSize) -> Frame? {
  footprint = size + trailer_size
  frame = if footprint <= @room_after(top) {
    top + footprint
  } else {
    try @start_chunk(top, footprint)
  }

  @chunks[@last_block(frame)].last = frame
  @memory.store_le32(frame - trailer_size, u32(size))
  @set_holders(frame, 1)
  @used_bytes += footprint
  frame
}

// Adds a holder, which keeps this frame and all those beneath it.
pub fn Frames.hold(edit self, frame: Frame) {
  if frame != ground { @set_holders(frame, @holders(frame) + 1) }
}

// Moves the caller's hold from `top` to the frame below, and returns that.
pub fn Frames.pop(edit self, top: Frame) -> Frame {
  if @holders(top) == 1 { return @free(top) }
  below = @below(top)
  @set_holders(top, @holders(top) - 1)
  @hold(below)
  below
}

// Gives up a hold on `top`, and frees the frames that nothing else was keeping.
pub fn Frames.release(edit self, top: Frame) {
  var frame = top
  while frame != ground and @holders(frame) == 1 { frame = @free(frame) }
  if frame != ground { @set_holders(frame, @holders(frame) - 1) }
}

// Returns where the new chunk's first frame will end.
fn Frames.start_chunk(edit self, base: Frame, footprint: Int) -> Frame? {
  first_block = try @pool.acquire(@last_block(footprint) + 1)
  frame = (first_block << @block_shift) + footprint
  @chunks[@last_block(frame)].base = base
  frame
}

// Gives back the space of the last frame in a chunk, and returns the frame that it sat on. Its
// hold on that one passes to the caller.
fn Frames.free(edit self, frame: Frame) -> Frame {
  start = @start(frame)
  block = @last_block(frame)
  @used_bytes -= frame - start
  if not @is_block_edge(start) {
    @chunks[block].last = start
    return start
  }

  first_block = start >> @block_shift
  @pool.release(first_block, block - first_block + 1)
  @chunks[block].base
}

fn Frames.start(self, frame: Frame) -> Size {
  frame - trailer_size - @memory.load_le32(frame - trailer_size)
}

fn Frames.holders(self, frame: Frame) -> u32 { @memory.load_le32(frame - holders_size) }

fn Frames.set_holders(edit self, frame: Frame, count: u32) {
  @memory.store_le32(frame - holders_size, count)
}

// The block that has the byte before `end`.
fn Frames.last_block(self, end: Int) -> Int { (end - 1) >> @block_shift }

// Only a chunk's first frame starts on an edge, as the others start inside its last block.
fn Frames.is_block_edge(self, offset: Size) -> Bool { (offset & ((1 << @block_shift) - 1)) == 0 }

// The pool may have merged its free blocks, but nothing else differs.
pub spec fn Frames.has_same_contents(self, before: Frames) -> Bool {
  identical(self, Frames { ..before, pool: @pool }) and @pool.free_count == before.pool.free_count
}

// No byte of memory differs, outside this frame's count of holders.
pub spec fn Frames.differs_only_in_holders(self, before: Frames, frame: Frame) -> Bool {
  @memory.size == before.memory.size and every at, byte in @memory {
    frame - holders_size <= at < frame or byte == before.memory[at]
  }
}
