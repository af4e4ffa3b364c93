// The terms that the claims in cactus.stet and proved.stet use, by subject. Read these to see what
// a claim promises. None of this is compiled.
part of cactus

// The region

// The frames are laid out properly, and each one knows how many branches are on it.
pub spec fn Region.is_valid(self) -> Bool {
  @frames.is_valid() and @branches.stand_in(@frames.tree) and every frame in 1..@frames.tree.end() {
    @frames.holds.on(frame) == @branches.count_on(frame)
  }
}

pub spec fn Region.chunk_size(self) -> Int { 1 << @frames.grid().shift }

pub spec fn Region.chunk_count(self) -> Int { @frames.chunk_count() }

pub spec fn Region.has_same_size(self, before: Region) -> Bool {
  @chunk_size() == before.chunk_size() and @chunk_count() == before.chunk_count()
}

// What a branch sees

// The bytes of each frame that the branch sees, oldest first. Each way of reading a branch is
// proved to agree with this.
pub spec fn Region.view(self, branch: Branch) -> [[u8]] { @frames.view(@branches.top(branch)) }

// Where each of those frames ends in the region. Two branches share a frame if both have its
// offset.
pub spec fn Region.offsets(self, branch: Branch) -> [Int] {
  @frames.tree.path(@branches.top(branch))
}

pub spec fn Region.keeps_branch(self, before: Region, branch: Branch) -> Bool {
  @has(branch) == before.has(branch)
    and @view(branch) == before.view(branch)
    and @offsets(branch) == before.offsets(branch)
}

pub spec fn Region.keeps_others(self, before: Region, changed: Branch) -> Bool {
  every other: Branch { other == changed or @keeps_branch(before, other) }
}

// Whether any branch sees a frame at this offset.
pub spec fn Region.is_seen(self, offset: Int) -> Bool {
  any branch: Branch { @offsets(branch).has(offset) }
}

pub spec fn Region.is_seen_apart_from(self, branch: Branch, offset: Int) -> Bool {
  any other: Branch { other != branch and @offsets(other).has(offset) }
}

// Whether the branch has a frame at `index` that another branch sees too.
pub spec fn Region.is_shared(self, branch: Branch, index: Int) -> Bool {
  0 <= index < @offsets(branch).size and @is_seen_apart_from(branch, @offsets(branch)[index])
}

// Space

// The bytes that the frame at this offset takes up. They end at the offset.
pub spec fn Region.footprint(self, offset: Int) -> Int {
  @frames.contents(offset).size + frame_overhead
}

pub spec fn Region.bytes_used_at(self, offset: Int) -> Int {
  opaque
  if @is_seen(offset) { @footprint(offset) } else { 0 }
}

// The bytes of a frame at this offset that this branch sees, and no other does.
pub spec fn Region.bytes_only_for(self, branch: Branch, offset: Int) -> Int {
  opaque
  is_its_own = @offsets(branch).has(offset) and not @is_seen_apart_from(branch, offset)
  if is_its_own { @footprint(offset) } else { 0 }
}

// No frame that a branch sees has a byte in `start..end`.
pub spec fn Region.is_vacant(self, start: Int, end: Int) -> Bool {
  opaque
  every offset: Int {
    not @is_seen(offset) or offset <= start or offset - @footprint(offset) >= end
  }
}

pub spec fn Region.is_chunk_vacant(self, chunk: Int) -> Bool {
  @is_vacant(chunk * @chunk_size(), (chunk + 1) * @chunk_size())
}

// Some adjacent chunks are vacant, and have this many bytes between them.
pub spec fn Region.has_room(self, bytes: Int) -> Bool {
  opaque
  any first in 0..@chunk_count() {
    any end in first + 1..=@chunk_count() {
      (end - first) * @chunk_size() >= bytes
        and @is_vacant(first * @chunk_size(), end * @chunk_size())
    }
  }
}

pub spec fn Region.begins_free_space(self, offset: Int) -> Bool {
  opaque
  any chunk in 0..@chunk_count() {
    offset == chunk * @chunk_size()
      and @is_chunk_vacant(chunk)
      and (chunk == 0 or not @is_chunk_vacant(chunk - 1))
  }
}

// Where the last chunk that the branch's top frame reaches ends.
pub spec fn Region.chunk_end(self, branch: Branch) -> Int {
  opaque
  top = @branches.top(branch)
  top + (-top).floor_mod(@chunk_size())
}

// The bytes from the branch's top frame to the end of its chunk, if no frame has any of them.
pub spec fn Region.unclaimed_tail(self, branch: Branch) -> Int {
  opaque
  top = @offsets(branch).last() else return 0
  end = top + (-top).floor_mod(@chunk_size())
  if @is_vacant(top, end) { end - top } else { 0 }
}

// Pushes

// The branch has one more frame, which holds `bytes` and isn't one that any branch had.
pub spec fn Region.has_pushed(self, before: Region, branch: Branch, bytes: [u8]) -> Bool {
  offset = @branches.top(branch)
  @has(branch)
    and @view(branch) == before.view(branch) + [bytes]
    and @offsets(branch) == before.offsets(branch) + [offset]
    and not before.is_seen(offset)
}

spec fn Region.fits_in_tail(self, branch: Branch, size: Int) -> Bool {
  size + frame_overhead <= @unclaimed_tail(branch)
}

// Every kind of push claims this if it succeeds. A frame that fit in the branch's tail went there,
// and any other went at the front of a stretch of free chunks.
internal spec fn Region.has_placed(self, before: Region, branch: Branch, size: Int) -> Bool {
  @left_no_gap(before, branch, size)
    and if before.fits_in_tail(branch, size) { @used_tail(before, branch, size) }
}

// The branch's top frame lies right after its earlier one, and no chunk was started for it.
pub spec fn Region.used_tail(self, before: Region, branch: Branch, size: Int) -> Bool {
  @branches.stack(branch).top == before.branches.stack(branch).top + size + frame_overhead
    and @free_bytes() == before.free_bytes()
}

// The branch's top frame used the tail, or else starts a chunk at the very front of a stretch of
// free ones. So it didn't cut that stretch in two, which could leave no room for a large frame.
pub spec fn Region.left_no_gap(self, before: Region, branch: Branch, size: Int) -> Bool {
  start = @branches.top(branch) - size - frame_overhead
  before.fits_in_tail(branch, size) or before.begins_free_space(start)
}

// Every kind of push claims this if it fails. There was no place for the frame, or it was too
// large, and the branch is as it was.
internal spec fn Region.has_refused(
  self,
  before: Region,
  branch: Branch,
  size: Int,
  problem: PushError,
) -> Bool {
  not before.fits_in_tail(branch, size)
    and before.must_refuse(branch, size, problem)
    and @keeps_branch(before, branch)
}

// The only reasons to refuse a frame of this size.
pub spec fn Region.must_refuse(self, branch: Branch, size: Int, problem: PushError) -> Bool {
  match problem {
    :frame_too_large => size >= 1 << 32
    :region_full => {
      size < 1 << 32 and not @fits_in_tail(branch, size) and not @has_room(size + frame_overhead)
    }
  }
}

// Trims

// The branch's newest frame is the first `length` bytes of what it was, and begins where it did.
// Its older frames are the very same ones, with the same bytes.
pub spec fn Region.has_trimmed(self, before: Region, branch: Branch, length: Int) -> Bool {
  bytes = before.view(branch).last() else return false
  older = before.view(branch).size - 1
  offset = before.branches.top(branch) - bytes.size + length
  @has(branch)
    and 0 <= length <= bytes.size
    and @view(branch) == before.view(branch)[..older] + [bytes[..length]]
    and @offsets(branch) == before.offsets(branch)[..older] + [offset]
}

// Families

// How many frames both branches see.
pub spec fn Region.frames_in_common(self, first: Branch, second: Branch) -> Int {
  opaque
  @offsets(first).count(offset => @offsets(second).has(offset))
}

// The branch sees just the oldest `depth` frames that `source` saw, and they're the very same ones.
pub spec fn Region.sees_oldest(
  self,
  branch: Branch,
  before: Region,
  source: Branch,
  depth: Int,
) -> Bool {
  0 <= depth <= before.offsets(source).size
    and @view(branch) == before.view(source)[..depth]
    and @offsets(branch) == before.offsets(source)[..depth]
}

// The list has just the live branches that share at least `depth` frames with `branch`, once each.
pub spec fn Region.is_family(self, listed: [Branch], branch: Branch, depth: Int) -> Bool {
  is_earliest_first(listed) and every other: Branch {
    listed.has(other) == (@has(other) and @frames_in_common(branch, other) >= depth)
  }
}

// The listed branches are gone, and all the others are as they were.
pub spec fn Region.has_dropped_just(self, before: Region, listed: [Branch]) -> Bool {
  every other: Branch {
    if listed.has(other) { not @has(other) } else { @keeps_branch(before, other) }
  }
}

// Forecasts

// Whether a branch that isn't listed sees a frame at this offset.
pub spec fn Region.is_seen_without(self, listed: [Branch], offset: Int) -> Bool {
  any other: Branch { not listed.has(other) and @offsets(other).has(offset) }
}

pub spec fn Region.bytes_kept_at(self, listed: [Branch], offset: Int) -> Int {
  opaque
  if @is_seen_without(listed, offset) { @footprint(offset) } else { 0 }
}

// Like `is_chunk_vacant`, if the listed branches weren't there.
pub spec fn Region.is_chunk_vacant_without(self, listed: [Branch], chunk: Int) -> Bool {
  opaque
  every offset: Int {
    not @is_seen_without(listed, offset)
      or offset <= chunk * @chunk_size()
      or offset - @footprint(offset) >= (chunk + 1) * @chunk_size()
  }
}

pub spec fn Region.used_bytes_without(self, listed: [Branch]) -> Int {
  range_list(0, @capacity() + 1).sum(offset => @bytes_kept_at(listed, offset))
}

pub spec fn Region.free_bytes_without(self, listed: [Branch]) -> Int {
  @chunk_size()
    * range_list(0, @chunk_count()).count(chunk => @is_chunk_vacant_without(listed, chunk))
}

// Handles

// Every other live branch is older. A branch's age is in its handle, so it never changes.
pub spec fn Region.is_newest(self, branch: Branch) -> Bool {
  every other: Branch {
    if @has(other) and other != branch { other.is_older_than(branch) }
  }
}

// The region has made this branch, and no longer has it.
pub spec fn Region.has_dropped(self, branch: Branch) -> Bool {
  @branches.has_issued(branch) and not @has(branch)
}

// How many records the region keeps for branches, including those that are waiting to be reused.
pub spec fn Region.record_count(self) -> Int { @branches.record_count() }

// Only for the proofs of `family` and `forecast`

// The rehearsal has the holds of just the branches that aren't listed.
spec fn Region.has_rehearsed(self, rehearsal: Rehearsal, listed: [Branch]) -> Bool {
  rehearsal.follows(@frames) and every frame in 1..@frames.tree.end() {
    rehearsal.holds.on(frame) == @branches.count_unlisted_on(listed, frame)
  }
}
