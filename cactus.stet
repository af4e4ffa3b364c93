// A cactus stack: a stack of variable-sized frames that forks into branches, which share everything
// beneath the fork. The terms that its claims use are in definitions.stet.

pub module

import ./src/branches {
  Branches, Stack, after_listing, all_are_counted, is_counted, is_earliest_first,
  others_are_counted, sort_earliest_first, stand_in_what_is_left, still_stand_in,
  unlisted_are_counted,
}
import ./src/families { Search, belongs }
import ./src/frames {
  Frame, FrameSize, Frames, Rehearsal, adds_up_frames_left, adds_up_live_frames, after_writing,
  counts_chunks_left_vacant, counts_vacant_chunks, ground, keeps_view, vacant_chunks_are_free,
  view_at_depth, view_ends_with_top,
}
import ./src/holds { live_frames_are_seen, top_is_shared }
import ./src/tree { along_path, at_depth, on_path, shares_up_to }

part definitions, proofs/cactus

pub type Branch = branches.Branch

pub type NewestFirst = frames.NewestFirst

// The size of each of the chunks that a region is cut into: a power of two, from 16 bytes to 4 GiB.
pub type ChunkSize = frames.ChunkSize

// How many bytes each frame takes, besides its own.
pub const frame_overhead = frames.trailer_size

pub type PushError = region_full | frame_too_large

PushError is Shown {
  fn text(self) -> LogLine {
    match self {
      :region_full => "the region has no room for the frame"
      :frame_too_large => "a frame has to be smaller than 4 GiB"
    }
  }
}

pub type EditError = shared | no_such_frame

EditError is Shown {
  fn text(self) -> LogLine {
    match self {
      :shared => "the frame is read-only, as another branch shares it"
      :no_such_frame => "the branch has no such frame"
    }
  }
}

pub type DepthError = no_such_depth

DepthError is Shown {
  fn text(self) -> LogLine {
    match self {
      :no_such_depth => "a depth has to be from 0 to the branch's own"
    }
  }
}

pub type TrimError = no_such_frame | no_such_length | shared

TrimError is Shown {
  fn text(self) -> LogLine {
    match self {
      :no_such_frame => "the branch has no frame to trim"
      :no_such_length => "a length has to be from 0 to the frame's own"
      :shared => "the frame can't be shortened, as another branch shares it"
    }
  }
}

// How far dropping some branches would move `used_bytes` and `free_bytes`.
pub data Forecast { used_bytes_fall: Int, free_bytes_rise: Int }

// A fixed amount of memory, and the branches that keep their frames in it. Every method that takes
// a Branch, apart from `has`, panics if that branch has been dropped.
pub unique type Region { frames: Frames, branches: Branches }
  // Every region is valid, since it starts that way and each method keeps it so. proved.stet shows
  // that for the three that lend a place. If this were a claim on every value of the type,
  // importers would have to prove it themselves after each write to a frame.
  claim every method except [allocate, edit_frame, edit_top] {
    if (old self).is_valid() { @is_valid() and @has_same_size(old self) }
  }
  claim every method except [
    new_branch,
    fork,
    fork_at,
    drop,
    drop_family,
    allocate,
    edit_frame,
    edit_top,
  ] { @branch_count() == (old self).branch_count() }
  // The branch table only grows when there are more branches than it has records.
  claim every method except [allocate, edit_frame, edit_top] {
    @record_count() == max((old self).record_count(), @branch_count())
  }

// Makes a region of `capacity` bytes, rounded down to whole chunks. Each branch that can't continue
// in a chunk takes at least `chunk_size` bytes, so choose a size that holds a few typical frames.
pub fn Region.new(capacity: Size, chunk_size: ChunkSize = 256) -> Region {
  require capacity / chunk_size < 1 << 32
  claim result.is_valid() and every branch: Branch { not result.has(branch) }
  claim result.branch_count() == 0 and result.record_count() == 0
  claim result.chunk_size() == chunk_size and result.chunk_count() == capacity / chunk_size

  Region { frames: Frames.new(capacity / chunk_size, chunk_size), branches: Branches.new() }
}

// Starts a branch with no frames.
pub fn Region.new_branch(edit self) -> Branch {
  spec was_valid = (old self).is_valid()
  claim if was_valid {
    @has(result) and not (old self).has(result) and @view(result).is_empty()
  }

  claim if was_valid { @keeps_others(old self, result) }
  claim @branch_count() == (old self).branch_count() + 1
  claim @is_newest(result)

  @branches.add(Stack { top: ground, depth: 0 })
}

// Starts a branch that shares all the frames that `branch` has now. The two are equals: whichever
// pushes first continues in the current chunk, and either can be dropped first.
pub fn Region.fork(edit self, branch: Branch) -> Branch {
  spec was_valid = (old self).is_valid()
  claim (old self).has(branch)
  claim @has(result) and not (old self).has(result)
  claim @branches.stack(result) == (old @branches).stack(branch)
  claim @used_bytes() == (old self).used_bytes() and @free_bytes() == (old self).free_bytes()
  claim @frames.differs_only_in_holders(old @frames, (old @branches).stack(branch).top)
  claim if was_valid {
    @view(result) == (old self).view(branch) and @offsets(result) == (old self).offsets(branch)
  }

  claim if was_valid { @keeps_others(old self, result) }
  claim @branch_count() == (old self).branch_count() + 1
  claim @is_newest(result)

  stack = @branches.stack(branch)
  @frames.hold(stack.top)
  fork = @branches.add_right_of(branch, stack)
  proof if was_valid { others_are_kept(old self, self, fork) }
  fork
}

// Like `fork`, but the new branch shares just the oldest `depth` frames. `branch` is unchanged.
pub fn Region.fork_at(edit self, branch: Branch, depth: Int) -> Branch fails DepthError {
  spec was_valid = (old self).is_valid()
  claim (old self).has(branch)
  claim fails == not 0 <= depth <= (old self).depth(branch)
  claim if fails { identical(self, old self) }
  claim if succeeds { @has(result) and not (old self).has(result) }
  claim @used_bytes() == (old self).used_bytes() and @free_bytes() == (old self).free_bytes()
  claim if was_valid and succeeds {
    @frames.differs_only_in_holders(old @frames, @branches.stack(result).top)
  }

  claim if was_valid and succeeds { @sees_oldest(result, old self, branch, depth) }
  claim if was_valid and succeeds { @keeps_others(old self, result) }
  claim @branch_count() == (old self).branch_count() + Int(succeeds)
  claim if succeeds { @is_newest(result) }

  @check_depth(branch, depth)
  top = @top_at(branch, depth)
  proof if was_valid { view_at_depth(@frames, @branches.top(branch), depth) }
  @frames.hold(top)

  // Whole forks go on the right, so on the left this one is less likely to split their family.
  fork = @branches.add_left_of(branch, Stack { top, depth })
  proof if was_valid {
    keeps_view(old @frames, @frames, top)
    others_are_kept(old self, self, fork)
  }

  fork
}

fn Region.check_depth(self, branch: Branch, depth: Int) fails DepthError {
  // This is looked up first, so that a dropped branch panics whatever depth comes with it.
  own_depth = @depth(branch)
  if not 0 <= depth <= own_depth { fail :no_such_depth }
}

// Ends a branch, and gives back the space that only it was using.
pub fn Region.drop(edit self, branch: Branch) {
  spec was_valid = (old self).is_valid()
  claim never allocates
  claim (old self).has(branch)
  claim not @has(branch) and @branch_count() == (old self).branch_count() - 1
  claim every other: Branch { other == branch or @has(other) == (old self).has(other) }
  claim if was_valid { @keeps_others(old self, branch) }

  @frames.release(@branches.remove(branch).top)
  proof if was_valid {
    prove @branches.stand_in(old @frames.tree)
    prove every frame in 1..@frames.tree.end() {
      @frames.holds.on(frame) == @branches.count_on(frame)
    }

    stand_in_what_is_left(@branches, old @frames.tree, @frames.tree)
    others_are_kept(old self, self, branch)
  }
}

// Drops the branches that `family` would list, and returns that list.
pub fn Region.drop_family(edit self, branch: Branch, depth: Int) -> ignorable List<Branch>
    fails DepthError {
  spec was_valid = (old self).is_valid()
  claim (old self).has(branch)
  claim fails == not 0 <= depth <= (old self).depth(branch)
  claim if fails { identical(self, old self) }
  claim if succeeds { @branch_count() == (old self).branch_count() - result.size }
  claim if was_valid and succeeds {
    (old self).is_family(result, branch, depth) and @has_dropped_just(old self, result)
  }

  members = @family(branch, depth)
  for at, member in members {
    invariant if was_valid { @is_valid() and @has_same_size(old self) }
    invariant if was_valid { @has_dropped_just(old self, members[..at]) }

    @drop(member)
  }

  members
}

// Pushes a frame that holds a copy of `bytes`.
pub fn Region.push(edit self, branch: Branch, bytes: [u8]) fails PushError {
  spec was_valid = (old self).is_valid()
  claim never allocates
  claim (old self).has(branch)
  claim if succeeds {
    @top(branch) == bytes and @depth(branch) == (old self).depth(branch) + 1
  }

  claim if was_valid and succeeds { @has_pushed(old self, branch, bytes) }
  claim if was_valid { @keeps_others(old self, branch) }
  claim if fails { identical(self, old self) }
  claim if was_valid and succeeds { @has_placed(old self, branch, bytes.size) }
  claim if was_valid and fails problem { @has_refused(old self, branch, bytes.size, problem) }

  frame = @push_unfilled(branch, bytes.size)
  spec unfilled = self
  @frames.bytes(frame).copy_from(bytes)
  proof if was_valid { after_filling(old self, unfilled, self, branch) }
}

// Pushes a frame of `size` zeros, and returns it to be filled in place.
pub fn Region.allocate(edit self, branch: Branch, size: Size) -> edit [u8] fails PushError {
  frame = @push_zeros(branch, size)
  @frames.bytes(frame)
}

// This is apart from `allocate`, since a function that returns a place can't have claims.
fn Region.push_zeros(edit self, branch: Branch, size: Size) -> Frame fails PushError {
  spec was_valid = (old self).is_valid()
  claim never allocates
  claim if succeeds {
    result == @branches.stack(branch).top and @depth(branch) == (old self).depth(branch) + 1
  }

  claim if succeeds { @frames.bytes(result) == List.filled(size, u8(0)) }
  claim if was_valid and succeeds { @has_pushed(old self, branch, repeated_byte(0, size)) }
  claim if was_valid { @keeps_others(old self, branch) }
  claim if fails { identical(self, old self) }
  claim if was_valid and succeeds { @has_placed(old self, branch, size) }
  claim if was_valid and fails problem { @has_refused(old self, branch, size, problem) }

  frame = @push_unfilled(branch, size)
  spec unfilled = self
  @frames.bytes(frame).fill(0)
  proof if was_valid { after_filling(old self, unfilled, self, branch) }
  frame
}

inline fn Region.push_unfilled(edit self, branch: Branch, size: Size) -> Frame fails PushError {
  spec was_valid = (old self).is_valid()
  claim if was_valid { @keeps_others(old self, branch) }
  claim if fails { identical(self, old self) }

  claim if was_valid and succeeds {
    result == @branches.top(branch)
      and @frames.tree.has(result)
      and @frames.contents(result).size == size
      and @has_pushed(old self, branch, @frames.contents(result))
  }

  claim if was_valid and succeeds { @has_placed(old self, branch, size) }
  claim if was_valid and fails problem { @has_refused(old self, branch, size, problem) }

  proof if was_valid {
    tails_agree(self, branch)
    room_agrees(self, size + frame_overhead)
  }

  edit stack = @branches.stack(branch)
  frame_size = FrameSize.of(size) else fail :frame_too_large
  frame = @frames.push(stack.top, frame_size) else fail :region_full
  stack.top = frame
  stack.depth += 1
  proof if was_valid {
    others_are_kept(old self, self, branch)
    after_pushing(old self, self, branch)
    free_space_agrees(old self, frame - size - frame_overhead)
  }

  frame
}

// Takes the top frame off a branch, or returns false if it has none. Other branches that share the
// frame keep it.
pub fn Region.pop(edit self, branch: Branch) -> ignorable Bool {
  spec depth = (old self).view(branch).size
  spec was_valid = (old self).is_valid()
  claim never allocates
  claim (old self).has(branch)
  claim if was_valid { result == (depth > 0) and @has(branch) }
  claim if was_valid {
    @view(branch) == (old self).view(branch)[..max(depth - 1, 0)]
  }

  claim if was_valid {
    @offsets(branch) == (old self).offsets(branch)[..max(depth - 1, 0)]
  }

  claim if was_valid { @keeps_others(old self, branch) }

  proof if was_valid and @has(branch) { is_counted(@branches, branch) }
  edit stack = @branches.stack(branch)
  if stack.depth == 0 { return false }
  proof if was_valid { view_ends_with_top(@frames, stack.top) }
  stack.top = @frames.pop(stack.top)
  stack.depth -= 1
  proof if was_valid {
    keeps_view(old @frames, @frames, @branches.top(branch))
    others_are_kept(old self, self, branch)
  }

  true
}

// Pops a branch until it has just `depth` frames.
pub fn Region.cut_back(edit self, branch: Branch, depth: Int) fails DepthError {
  spec was_valid = (old self).is_valid()
  claim never allocates
  claim (old self).has(branch)
  claim fails == not 0 <= depth <= (old self).depth(branch)
  claim if fails { identical(self, old self) }
  claim if was_valid and succeeds {
    @has(branch) and @sees_oldest(branch, old self, branch, depth)
  }

  claim if was_valid { @keeps_others(old self, branch) }

  @check_depth(branch, depth)
  for kept in reverse depth..@depth(branch) {
    invariant if was_valid { @is_valid() and @has_same_size(old self) and @has(branch) }
    invariant if was_valid { @sees_oldest(branch, old self, branch, kept) }

    @pop(branch)
  }
}

// Cuts the branch's newest frame down to its first `length` bytes, where it lies, and gives back
// the rest. A frame can only be shortened while no other branch can see it.
pub fn Region.trim_top(edit self, branch: Branch, length: Int) fails TrimError {
  spec was_valid = (old self).is_valid()
  spec depth = (old self).view(branch).size
  spec cut = ((old self).view(branch).last() else []).size - length
  claim never allocates
  claim (old self).has(branch)
  claim if was_valid { (fails :no_such_frame) == (depth == 0) }
  claim if was_valid {
    (fails :no_such_length) == (depth > 0 and (length < 0 or cut < 0))
  }

  claim if was_valid {
    (fails :shared) == (length >= 0 and cut > 0 and (old self).is_shared(branch, depth - 1))
  }

  claim if fails or was_valid and cut == 0 { identical(self, old self) }
  claim if was_valid and succeeds { @has_trimmed(old self, branch, length) }
  claim if was_valid { @keeps_others(old self, branch) }
  claim if was_valid and succeeds { @used_bytes() == (old self).used_bytes() - cut }
  claim if was_valid and succeeds {
    @free_bytes() == (old self).free_bytes() + (old self).chunk_end(branch) - @chunk_end(branch)
  }

  claim if was_valid and succeeds and cut > 0 {
    @unclaimed_tail(branch) == @chunk_end(branch) - @branches.top(branch)
  }

  proof if was_valid and @has(branch) { is_counted(@branches, branch) }
  edit stack = @branches.stack(branch)
  if stack.depth == 0 { fail :no_such_frame }
  proof if was_valid {
    view_ends_with_top(@frames, stack.top)
    top_is_shared(@frames.tree, @frames.holds, stack.top)
    holds_are_branches(old self, branch, stack.top)
  }

  own_length = @frames.bytes(stack.top).size
  if not 0 <= length <= own_length { fail :no_such_length }
  if length == own_length { return }
  if @frames.is_junction(stack.top) { fail :shared }
  stack.top = @frames.trim(stack.top, length)
  proof if was_valid {
    still_stand_in(old @branches, @branches, branch, old @frames.tree, @frames.tree)
    others_are_kept(old self, self, branch)
    after_trimming(old self, self, branch, length)
    tails_agree(self, branch)
    chunk_ends_agree(old self, branch)
    chunk_ends_agree(self, branch)
  }
}

// Returns the branch's frame at `index`, where the oldest is 0, to be changed in place. That's only
// allowed while no other branch can see it.
pub fn Region.edit_frame(edit self, branch: Branch, index: Int) -> edit [u8] fails EditError {
  frame = @find_unshared(branch, index)
  @frames.bytes(frame)
}

// This is apart from `edit_frame` for the same reason as `push_zeros`.
fn Region.find_unshared(self, branch: Branch, index: Int) -> Frame fails EditError {
  claim @has(branch)
  claim if @is_valid() {
    (fails :no_such_frame) == not 0 <= index < @view(branch).size
  }

  claim if @is_valid() { (fails :shared) == @is_shared(branch, index) }
  claim if @is_valid() and succeeds {
    @frames.tree.has(result) and result == @offsets(branch)[index]
  }

  stack = @branches.stack(branch)
  if not 0 <= index < stack.depth { fail :no_such_frame }
  proof if @is_valid() { holds_are_branches(self, branch, @offsets(branch)[index]) }
  @frames.descend_unshared(stack.top, stack.depth - 1 - index) else fail :shared
}

// Like `edit_frame`, for the branch's newest frame.
pub fn Region.edit_top(edit self, branch: Branch) -> edit [u8] fails EditError {
  @edit_frame(branch, @depth(branch) - 1)
}

// Whether the branch hasn't been dropped.
pub fn Region.has(self, branch: Branch) -> Bool { @branches.has(branch) }

// How many frames the branch sees.
pub fn Region.depth(self, branch: Branch) -> Size {
  claim @has(branch)
  claim if @is_valid() { result == @view(branch).size }

  @branches.stack(branch).depth
}

// The branch's newest frame.
pub fn Region.top(self, branch: Branch) -> [u8]? {
  claim @has(branch)
  claim if @is_valid() { result == @view(branch).last() }

  stack = @branches.stack(branch)
  if stack.depth == 0 { return none }
  proof if @is_valid() { view_ends_with_top(@frames, stack.top) }
  @frames.bytes(stack.top)
}

// The branch's frame at `index`, where the oldest is 0. This steps down from the top, so use
// `oldest_first` or `newest_first` to read them all.
pub fn Region.frame(self, branch: Branch, index: Int) -> [u8]? {
  claim @has(branch)
  claim if @is_valid() { result == @view(branch).get(index) }

  stack = @branches.stack(branch)
  if not 0 <= index < stack.depth { return none }
  proof if @is_valid() { at_depth(@frames.tree, stack.top, index + 1) }
  @frames.bytes(@frames.descend(stack.top, stack.depth - 1 - index))
}

// An iterator over the branch's frames, from its top down.
pub fn Region.newest_first(self, branch: Branch) -> NewestFirst {
  claim @has(branch)
  claim if @is_valid() {
    result.is_valid() and result.remaining() == @view(branch).reversed()
  }

  @frames.newest_first(@branches.stack(branch).top)
}

// The branch's frames, in the order that they were pushed. The list is new, and borrows their
// bytes.
pub fn Region.oldest_first(self, branch: Branch) -> List<[u8]> {
  claim @has(branch)
  claim if @is_valid() { result == @view(branch) }

  var found = @newest_first(branch).list()
  found.reverse()
  found
}

// How many frames two branches share. Frames that were pushed separately aren't shared, even if
// their bytes are equal.
pub fn Region.shared_depth(self, first: Branch, second: Branch) -> Size {
  claim @has(first) and @has(second)
  claim if @is_valid() { result == @frames_in_common(first, second) }

  depth = min(@depth(first), @depth(second))
  shared = @frames.shared_depth(@top_at(first, depth), @top_at(second, depth), depth)
  proof if @is_valid() {
    at_depth(@frames.tree, @branches.top(first), depth)
    at_depth(@frames.tree, @branches.top(second), depth)
    sharing_agrees(self, first, second, shared)
    if shared < @depth(first) { sharing_agrees(self, first, second, shared + 1) }
  }

  shared
}

// What the branch's top would be if it only had `depth` frames.
fn Region.top_at(self, branch: Branch, depth: Size) -> Frame {
  claim if @is_valid() { result == @frames.tree.top_at(@branches.top(branch), depth) }

  stack = @branches.stack(branch)
  @frames.descend(stack.top, stack.depth - depth)
}

// Each live branch that shares at least `depth` frames with this one, itself included, in the order
// that they were started or forked.
pub fn Region.family(self, branch: Branch, depth: Int) -> List<Branch> fails DepthError {
  claim @has(branch)
  claim fails == not 0 <= depth <= @depth(branch)
  claim if @is_valid() and succeeds { @is_family(result, branch, depth) and result.has(branch) }

  @check_depth(branch, depth)
  members = @find_family(branch, @top_at(branch, depth), depth)
  proof if @is_valid() {
    prove every other: Branch {
      members.has(other) == (@has(other) and @frames_in_common(branch, other) >= depth)
    } by {
      sharing_agrees(self, branch, other, depth)
    }
  }

  members
}

// The branches that would have `shared` as their top if they only had `depth` frames, earliest
// first. The search starts from `member`. It ends as soon as dropping the members so far would free
// `shared`, which shows that there are no more.
fn Region.find_family(self, member: Branch, shared: Frame, depth: Size) -> List<Branch> {
  spec tree = @frames.tree
  claim is_earliest_first(result)
  claim every branch in result { @has(branch) }
  claim if @is_valid() {
    every branch: Branch {
      result.has(branch) == belongs(tree, @branches, branch, shared, depth)
    }
  }

  var members = List<Branch>(), rehearsal = Rehearsal.new(@frames)
  var search = Search.new(@branches, member, shared, depth)
  proof if @is_valid() { before_rehearsing(self, rehearsal) }
  while search.next_member(@frames, @branches) is some(found) {
    invariant every other in members { search.has_tried(@branches, other) }
    invariant if @is_valid() {
      search.follows(@frames, @branches) and @has_rehearsed(rehearsal, members)
    }

    invariant if @is_valid() {
      every other: Branch {
        members.has(other) == search.has_found(tree, @branches, other)
      }
    }

    proof after_listing(@branches, members, found)
    members.push(found)
    if rehearsal.release_until(@frames, @branches.stack(found).top, shared) {
      proof if @is_valid() {
        prove every other: Branch {
          if belongs(tree, @branches, other, shared, depth) { members.has(other) }
        } by {
          if belongs(tree, @branches, other, shared, depth) {
            unlisted_are_counted(@branches, members, @branches.top(other))
            prove tree.sees(@branches.top(other), shared)
          }
        }
      }

      break
    }
  }

  sort_earliest_first(edit members)
  members
}

// Every branch that hasn't been dropped, in the order that they were started or forked.
pub fn Region.live_branches(self) -> List<Branch> {
  claim is_earliest_first(result) and result.size == @branch_count()
  claim every branch: Branch { result.has(branch) == @has(branch) }

  var found = @branches.list()
  sort_earliest_first(edit found)
  found
}

pub fn Region.branch_count(self) -> Size { @branches.count }

pub fn Region.capacity(self) -> Size {
  claim if @is_valid() { result == @chunk_count() * @chunk_size() }

  @frames.capacity()
}

// The bytes that frames take up, with their overhead. A shared frame counts once.
pub fn Region.used_bytes(self) -> Int {
  claim if @is_valid() {
    result == range_list(0, @capacity() + 1).sum(offset => @bytes_used_at(offset))
  } by {
    used_bytes_agree(self)
  }

  @frames.used_bytes
}

// The bytes of the chunks that no frame touches. This leaves out the tails of the others.
pub fn Region.free_bytes(self) -> Int {
  claim if @is_valid() {
    result == @chunk_size() * range_list(0, @chunk_count()).count(chunk => @is_chunk_vacant(chunk))
  } by {
    free_bytes_agree(self)
  }

  @frames.free_bytes()
}

// What dropping just these branches would give back. One that's listed twice counts once.
pub fn Region.forecast(self, listed: [Branch]) -> Forecast {
  claim every branch in listed { @has(branch) }
  claim if @is_valid() {
    @used_bytes() - result.used_bytes_fall == @used_bytes_without(listed)
  }

  claim if @is_valid() {
    @free_bytes() + result.free_bytes_rise == @free_bytes_without(listed)
  }

  var rehearsal = Rehearsal.new(@frames), done = Set<Branch>()
  proof if @is_valid() { before_rehearsing(self, rehearsal) }
  for at, branch in listed {
    invariant every other: Branch { done.has(other) == listed[..at].has(other) }
    invariant every other in listed[..at] { @has(other) }
    invariant if @is_valid() { @has_rehearsed(rehearsal, listed[..at]) }

    prove listed[..at + 1] == listed[..at] + [branch]
    proof if @has(branch) { after_listing(@branches, listed[..at], branch) }
    if done.add(branch) { rehearsal.release(@frames, @branches.stack(branch).top) }
  }

  proof if @is_valid() {
    used_bytes_left_agree(self, rehearsal, listed)
    free_bytes_left_agree(self, rehearsal, listed)
  }

  Forecast {
    used_bytes_fall: rehearsal.freed_bytes,
    free_bytes_rise: rehearsal.freed_chunk_bytes(@frames),
  }
}

// The size of the tail that the branch's next push can use, or 0 if another frame has claimed it.
// A frame goes there if its size plus `frame_overhead` is no more than this.
pub fn Region.tail_bytes(self, branch: Branch) -> Int {
  claim @has(branch)
  claim if @is_valid() { result == @unclaimed_tail(branch) } by { tails_agree(self, branch) }

  @frames.tail_bytes(@branches.stack(branch).top)
}
