// Works out what some calls of `Frames.release` would give back, without making them.
part of frames

pub type Rehearsal {
  pub readonly freed_bytes: Int = 0,
  freed_chunks: Int = 0,

  // How many holders each junction would have left, once it has lost one.
  holders_left: Map<Frame, Int> = Map(),

  // The frames and the holds that would be left. Only proofs have these.
  layout: ProofOnly<Layout>,
  pub readonly holds: ProofOnly<Holds>,
}

pub fn Rehearsal.new(frames: Frames) -> Rehearsal {
  claim if frames.is_valid() { result.follows(frames) and result.holds == frames.holds }

  Rehearsal { layout: proof_only(frames.layout()), holds: proof_only(frames.holds) }
}

pub fn Rehearsal.freed_chunk_bytes(self, frames: Frames) -> Int {
  @freed_chunks << frames.chunk_shift
}

// Takes the same steps as `Frames.release`, and counts what it would free.
pub fn Rehearsal.release(edit self, frames: Frames, top: Frame) {
  spec was_valid = (old self).follows(frames) and (old self).is_held(top)
  claim if was_valid { @follows(frames) and @has_moved_hold(old self, top, ground) }

  _ = @release_until(frames, top, ground)
}

// Like `release`, but if that would free `watched`, this stops there and returns true. Nothing then
// sees that frame but through the hold on `top`, and the rehearsal is of no further use.
pub inline fn Rehearsal.release_until(
  edit self,
  frames: Frames,
  top: Frame,
  watched: Frame,
) -> Bool {
  spec was_valid = (old self).follows(frames) and (old self).is_held(top)
  claim if was_valid and not result { @follows(frames) and @has_moved_hold(old self, top, ground) }
  claim if was_valid and result {
    watched != ground and not (old @holds).is_seen_apart_from(frames.tree, top, watched)
  }

  var frame = top
  while frame != ground and @holders(frames, frame) == 1 {
    invariant if was_valid {
      @follows(frames) and @has_moved_hold(old self, top, frame) and @is_held(frame)
    }

    if frame == watched {
      proof if was_valid { top_is_shared(@tree(), @holds, frame) }
      return true
    }

    frame = @free(frames, frame)
  }

  if frame != ground { @let_go(frames, frame) }
  false
}

fn Rehearsal.holders(self, frames: Frames, frame: Frame) -> Int {
  claim if @follows(frames) and @tree().has(frame) { result == @holds.holders(@tree(), frame) }

  if not frames.is_junction(frame) { return 1 }
  @holders_left.get(frame) else frames.holders(frame)
}

fn Rehearsal.let_go(edit self, frames: Frames, frame: Frame) {
  spec was_valid = (old self).follows(frames)
    and (old @holds).on(frame) >= 1
    and (old @holds).holders((old self).tree(), frame) > 1
  claim if was_valid {
    @follows(frames) and @has_moved_hold(old self, frame, ground)
  }

  @holders_left[frame] = @holders(frames, frame) - 1
  @holds = proof_only(@holds.moved(frame, ground))
}

// Counts a frame as freed, and its chunks too if it opened them. Returns the frame below.
fn Rehearsal.free(edit self, frames: Frames, frame: Frame) -> Frame {
  spec was_valid = (old self).follows(frames)
    and (old @holds).on(frame) == 1
    and (old self).tree().children(frame) == 0
  claim if was_valid {
    @follows(frames) and @has_moved_hold(old self, frame, result) and @is_held(result)
  }

  start = frames.start(frame)
  @freed_bytes += frame - start
  if frames.is_edge(start) {
    @freed_chunks += frames.last_chunk(frame) - frames.chunk_at(start) + 1
  }

  below = frames.below(frame)
  @layout = proof_only(@layout.without(frame, start))
  @holds = proof_only(@holds.moved(frame, below))
  proof if was_valid {
    prove frames.tree.has(frame) and start == start_of((old self).tree(), frame)
    space_after_freeing(old @layout, frame, start)
    sits_on_below((old self).tree(), frame)
    after_removing((old self).tree(), frame)
    prove @holds.fit(@tree())
    prove @is_part_of(frames)
    prove @knows_holders(frames)
  }

  below
}
