// Laws about several calls, and about the calls that lend a place, which can't have claims of their
// own. This file is only here for its proofs, and users can't import it.
import ./cactus {
  Branch, ChunkSize, DepthError, EditError, Forecast, PushError, Region, after_dropping,
  after_dropping_all, after_editing, after_filling, frame_overhead, seen_frames_are_live,
}

pub type Call =
  | new_branch
  | fork(Branch)
  | drop(Branch)
  | push(Branch, List<u8>)
  | allocate(Branch, Size)
  | pop(Branch)
  | overwrite(Branch, Int, List<u8>)
  | overwrite_top(Branch, List<u8>)
  | fork_at(Branch, Int)
  | cut_back(Branch, Int)
  | drop_family(Branch, Int)
  | trim_top(Branch, Int)

// A refused call is passed over, as a caller may carry on after one.
fn make(edit region: Region, call: Call) {
  claim every branch: Branch {
    region.has_dropped(branch) or not (old region).has_dropped(branch)
  }

  claim region.record_count() == max((old region).record_count(), region.branch_count())

  match call {
    :new_branch => _ = region.new_branch()
    :fork(branch) => _ = region.fork(branch)
    :drop(branch) => region.drop(branch)
    :push(branch, bytes) => region.push(branch, bytes) catch _ { return }
    :allocate(branch, size) => _ = region.allocate(branch, size) catch _ { return }
    :pop(branch) => region.pop(branch)
    :overwrite(branch, index, bytes) => {
      _ = exchange(edit region.edit_frame(branch, index), bytes) catch _ { return }
    }
    :overwrite_top(branch, bytes) => {
      _ = exchange(edit region.edit_top(branch), bytes) catch _ { return }
    }
    :fork_at(branch, depth) => _ = region.fork_at(branch, depth) catch _ { return }
    :cut_back(branch, depth) => region.cut_back(branch, depth) catch _ { return }
    :drop_family(branch, depth) => _ = region.drop_family(branch, depth) catch _ { return }
    :trim_top(branch, length) => region.trim_top(branch, length) catch _ { return }
  }
}

// A dropped branch never comes back, whatever is done to the region afterward.
pub fn drop_then_call(edit region: Region, dropped: Branch, calls: [Call]) {
  claim not region.has(dropped)

  region.drop(dropped)
  for call in calls {
    // Its serial number has been used, so no new branch can have it.
    invariant region.has_dropped(dropped)

    make(edit region, call)
  }
}

// Whatever is done to a new region, it has exactly as many records as the most branches that have
// been alive at once. This returns the region, and that number of branches.
pub fn call_and_count(capacity: Size, chunk_size: ChunkSize, calls: [Call]) -> (Region, Size) {
  claim result.0.record_count() == result.1

  var region = Region.new(capacity, chunk_size), most_alive: Size = 0
  for call in calls {
    make(edit region, call)
    most_alive = max(most_alive, region.branch_count())
  }

  (region, most_alive)
}

// Returns what was in a place, and writes `bytes` there if they're the right size. That stands for
// anything that a caller can do with the place.
inline fn exchange(edit place: [u8], bytes: [u8]) -> List<u8> {
  found = copy place
  if place.size == bytes.size { place.copy_from(bytes) }
  found
}

// The place that `allocate` returns is the branch's new frame, and is all zeros.
pub fn allocate_then_write(edit region: Region, branch: Branch, bytes: [u8]) -> List<u8>
    fails PushError {
  proved require region.is_valid()
  claim region.is_valid() and region.has_same_size(old region)
  claim region.branch_count() == (old region).branch_count()
  claim (old region).has(branch)
  claim if succeeds {
    result == repeated_byte(0, bytes.size) and region.has_pushed(old region, branch, bytes)
  }

  claim if succeeds { region.has_placed(old region, branch, bytes.size) }
  claim if fails problem { region.has_refused(old region, branch, bytes.size, problem) }
  claim region.keeps_others(old region, branch)

  edit place = region.allocate(branch, bytes.size)
  spec unfilled = region
  found = exchange(edit place, bytes)
  proof after_filling(old region, unfilled, region, branch)
  found
}

// The place that `edit_frame` returns is that frame alone, and no other branch sees it.
pub fn edit_frame_then_write(
  edit region: Region,
  branch: Branch,
  index: Int,
  bytes: [u8],
) -> List<u8> fails EditError {
  proved require region.is_valid()
  claim region.is_valid() and region.has_same_size(old region)
  claim region.branch_count() == (old region).branch_count()
  claim (old region).has(branch)
  claim (fails :no_such_frame) == not 0 <= index < (old region).view(branch).size
  claim (fails :shared) == (old region).is_shared(branch, index)
  claim if fails { identical(region, old region) }
  claim if succeeds {
    has_exchanged(old region, region, branch, index, result, bytes)
  }

  found = exchange(edit region.edit_frame(branch, index), bytes)
  proof after_editing(old region, region, branch, index)
  found
}

pub fn edit_top_then_write(edit region: Region, branch: Branch, bytes: [u8]) -> List<u8>
    fails EditError {
  spec index = (old region).view(branch).size - 1
  proved require region.is_valid()
  claim region.is_valid() and region.has_same_size(old region)
  claim region.branch_count() == (old region).branch_count()
  claim (old region).has(branch)
  claim (fails :no_such_frame) == (index < 0)
  claim (fails :shared) == (old region).is_shared(branch, index)
  claim if fails { identical(region, old region) }
  claim if succeeds {
    has_exchanged(old region, region, branch, index, result, bytes)
  }

  found = exchange(edit region.edit_top(branch), bytes)
  proof after_editing(old region, region, branch, index)
  found
}

// The place held the branch's frame at `index`, and what was written there changed only that frame.
spec fn has_exchanged(
  before: Region,
  after: Region,
  branch: Branch,
  index: Int,
  found: [u8],
  bytes: [u8],
) -> Bool {
  written = if found.size == bytes.size { bytes } else { found }
  before.view(branch).get(index) == found
    and after.view(branch) == before.view(branch).with_item_at(index, written)
    and after.has(branch)
    and after.offsets(branch) == before.offsets(branch)
    and after.keeps_others(before, branch)
}

// A drop ends the frames that only its branch saw, and gives back exactly their bytes.
pub fn drop_and_measure(edit region: Region, branch: Branch) -> Int {
  spec offsets = range_list(0, (old region).capacity() + 1)
  proved require region.is_valid()
  claim every offset: Int {
    region.is_seen(offset) == (old region).is_seen_apart_from(branch, offset)
  }

  claim result == offsets.sum(offset => (old region).bytes_only_for(branch, offset))

  used_before = region.used_bytes()
  region.drop(branch)
  prove every offset: Int {
    region.is_seen(offset) == (old region).is_seen_apart_from(branch, offset)
      and region.bytes_used_at(offset)
        == (old region).bytes_used_at(offset) - (old region).bytes_only_for(branch, offset)
  } by {
    after_dropping(old region, region, branch, offset)
  }

  used_before - region.used_bytes()
}

// A forecast is exact, in whatever order its branches are then dropped.
pub fn forecast_then_drop(edit region: Region, listed: [Branch], order: [Branch]) -> Forecast {
  proved require region.is_valid()
  proved require every branch: Branch { order.has(branch) == listed.has(branch) }
  claim came_true(result, old region, region)

  forecast = region.forecast(listed)
  for at, branch in order {
    invariant region.has_dropped_just(old region, order[..at])

    region.drop(branch)
  }

  proof after_dropping_all(old region, region, listed)
  forecast
}

// So is the forecast for a family that's dropped in one call.
pub fn forecast_then_drop_family(edit region: Region, branch: Branch, depth: Int) -> Forecast
    fails DepthError {
  proved require region.is_valid()
  claim fails == not 0 <= depth <= (old region).depth(branch)
  claim if succeeds { came_true(result, old region, region) }

  members = region.family(branch, depth)
  forecast = region.forecast(members)
  region.drop_family(branch, depth)
  proof after_dropping_all(old region, region, members)
  forecast
}

spec fn came_true(forecast: Forecast, before: Region, after: Region) -> Bool {
  after.used_bytes() == before.used_bytes() - forecast.used_bytes_fall
    and after.free_bytes() == before.free_bytes() + forecast.free_bytes_rise
}

// Frames lie inside the region, and never overlap.
pub proof fn frames_never_overlap(region: Region, low: Int, high: Int) {
  require region.is_valid(), region.is_seen(low), region.is_seen(high)
  claim region.footprint(high) <= high <= region.capacity()
  claim if low < high { low <= high - region.footprint(high) }

  seen_frames_are_live(region, low)
  seen_frames_are_live(region, high)
}
