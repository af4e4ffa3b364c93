// A slow, plain cactus stack, written from SPEC.md. Each branch lists all the frames that it sees,
// and everything else is worked out from those lists. It calls nothing of the package's.

const overhead = 8

// `end` counts from the start of the frame's stretch.
data Frame { bytes: List<u8>, stretch: Int, end: Int }

// The adjacent chunks that were taken for a frame, and that later frames may continue in. Where
// they lie is the package's choice, so the model is told.
data Stretch { offset: Int, size: Int }

pub type Model {
  capacity: Int,
  chunk_size: Int,
  branches: List<List<Int>> = [],
  histories: List<List<Int>> = [],  // The frames that each branch, or its sources, have ever seen.
  frames: List<Frame> = [],
  stretches: List<Stretch> = [],
  pub readonly most_alive: Int = 0,  // The most branches that there have been at once.
}

pub fn Model.new(capacity: Int, chunk_size: Int) -> Model { Model { capacity, chunk_size } }

pub fn Model.new_branch(edit self) { @add([], []) }

pub fn Model.fork(edit self, branch: Int) { @add(@branches[branch], @histories[branch]) }

pub fn Model.fork_at(edit self, branch: Int, depth: Int) {
  @add(@branches[branch][..depth], @histories[branch])
}

fn Model.add(edit self, take ids: List<Int>, take history: List<Int>) {
  @branches.push(ids)
  @histories.push(history)
  @most_alive = max(@most_alive, @branches.size)
}

pub fn Model.drop(edit self, branch: Int) {
  @branches.remove(branch)
  @histories.remove(branch)
}

pub fn Model.pop(edit self, branch: Int) -> Bool { @branches[branch].pop() is not none }

pub fn Model.cut_back(edit self, branch: Int, depth: Int) { @branches[branch].truncate(depth) }

pub fn Model.can_push(self, branch: Int, size: Int) -> Bool {
  if size + overhead <= @tail_bytes(branch) { return true }
  taken = @live_stretches()
  boundaries(taken).any(offset => is_vacant(@stretch_at(offset, size), taken, @capacity))
}

// Pushes a frame that the package put at `offset`. Returns false if that place is ruled out.
pub fn Model.push(edit self, branch: Int, bytes: [u8], offset: Int) -> Bool {
  var frame = Frame { bytes: copy bytes, stretch: @stretches.size, end: bytes.size + overhead }
  if frame.end <= @tail_bytes(branch) {
    top = @frames[@branches[branch].last() else panic("a branch with a tail has a frame")]
    if offset != @stretches[top.stretch].offset + top.end { return false }
    frame.stretch = top.stretch
    frame.end += top.end
  } else {
    stretch = @stretch_at(offset, bytes.size)
    taken = @live_stretches()
    if not (boundaries(taken).has(offset) and is_vacant(stretch, taken, @capacity)) { return false }
    @stretches.push(stretch)
  }

  @branches[branch].push(@frames.size)
  @histories[branch].push(@frames.size)
  @frames.push(frame)
  true
}

// The frame stays where it is, and its stretch ends with the last chunk that it still reaches.
pub fn Model.trim_top(edit self, branch: Int, length: Int) {
  edit frame = @frames[@branches[branch].last() else panic("there's no frame to trim")]
  frame.end -= frame.bytes.size - length
  frame.bytes.truncate(length)
  @stretches[frame.stretch].size = frame.end.round_up(@chunk_size)
}

pub fn Model.is_shared(self, branch: Int, index: Int) -> Bool {
  @branches.count(ids => ids.has(@branches[branch][index])) > 1
}

pub fn Model.shared_depth(self, first: Int, second: Int) -> Int {
  @branches[first].count(id => @branches[second].has(id))
}

pub fn Model.family(self, branch: Int, depth: Int) -> List<Int> {
  List.filled_by(@branches.size, at => at).filter(other => @shared_depth(branch, other) >= depth)
}

// The branches that a family may take steps for: its own, those that have left it, and their forks.
pub fn Model.family_past_and_present(self, branch: Int, depth: Int) -> List<Int> {
  List
    .filled_by(@branches.size, at => at)
    .filter(other => depth == 0 or @histories[other].has(@branches[branch][depth - 1]))
}

pub fn Model.write(edit self, branch: Int, index: Int, bytes: [u8]) {
  @frames[@branches[branch][index]].bytes.copy_from(bytes)
}

pub fn Model.view(self, branch: Int) -> List<[u8]> {
  var found = List<[u8]>()
  for id in @branches[branch] { found.push(@frames[id].bytes) }
  found
}

pub fn Model.tail_bytes(self, branch: Int) -> Int {
  top = @frames[@branches[branch].last() else return 0]
  is_claimed = @branches.any(ids => ids.any(id => {
    @frames[id].stretch == top.stretch and @frames[id].end > top.end
  }))

  if is_claimed { 0 } else { @stretches[top.stretch].size - top.end }
}

pub fn Model.used_bytes(self) -> Int { @live_frames().sum(id => @frames[id].bytes.size + overhead) }

pub fn Model.free_bytes(self) -> Int { @capacity - @live_stretches().sum(stretch => stretch.size) }

// How far the bytes in frames would fall, and the free bytes rise, without these branches.
pub fn Model.forecast(self, listed: [Int]) -> (Int, Int) {
  var after = copy self
  for branch in reverse 0..@branches.size {
    if listed.has(branch) { after.drop(branch) }
  }

  (@used_bytes() - after.used_bytes(), after.free_bytes() - @free_bytes())
}

fn Model.live_frames(self) -> List<Int> { Set.of(@branches.flatten()).keys() }

fn Model.live_stretches(self) -> List<Stretch> {
  Set.of(@live_frames().map(id => @frames[id].stretch)).map(id => @stretches[id])
}

fn Model.stretch_at(self, offset: Int, frame_size: Int) -> Stretch {
  Stretch { offset, size: (frame_size + overhead).round_up(@chunk_size) }
}

// A stretch that started anywhere else would leave a gap before it.
fn boundaries(taken: [Stretch]) -> List<Int> {
  [0] + taken.map(stretch => stretch.offset + stretch.size)
}

fn is_vacant(stretch: Stretch, taken: [Stretch], capacity: Int) -> Bool {
  end = stretch.offset + stretch.size
  end <= capacity
    and taken.all(other => end <= other.offset or other.offset + other.size <= stretch.offset)
}
