// Works out what some calls of `release` would give back, without making them.
part of frames

pub type Rehearsal {
  pub readonly freed_bytes: Int = 0,
  pub readonly freed_blocks: Int = 0,

  // How many holders each junction would have left, once it has lost one.
  holders_left: Map<Frame, Int> = Map(),
}

pub fn Rehearsal.new() -> Rehearsal { Rehearsal {} }

// Follows `Frames.release`, and counts what it would free.
pub fn Rehearsal.release(edit self, frames: Frames, top: Frame) {
  var frame = top
  while frame != ground and @let_go(frames, frame) == 0 {
    start = frames.start(frame)
    @freed_bytes += frame - start
    if frames.is_block_edge(start) {
      @freed_blocks += frames.last_block(frame) - frames.block_at(start) + 1
    }

    frame = frames.below(frame)
  }
}

// Takes one holder from a frame, and returns how many it has left.
fn Rehearsal.let_go(edit self, frames: Frames, frame: Frame) -> Int {
  if not frames.is_junction(frame) { return 0 }
  edit left = @holders_left.get_or_insert(frame, frames.holders(frame))
  left -= 1
  left
}

pub fn Rehearsal.freed_chunk_bytes(self, frames: Frames) -> Int {
  @freed_blocks << frames.block_shift
}
