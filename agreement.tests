// Takes the same steps in a region and in the model, and compares the two after each one.
import random
import ./cactus {
  Branch, ChunkSize, PushError, Region, figures_for, frame_overhead, record_count, right_neighbor,
  top_offset,
}
import ./model { Model }

// A step's first number picks one of the live branches.
type Step =
  | new_branch
  | fork(u8)
  | drop(u8)
  | push(u8, u8)
  | allocate(u8, u8)
  | pop(u8)
  | overwrite(u8, u8)
  | overwrite_top(u8)
  | fork_at(u8, u8)
  | cut_back(u8, u8)
  | drop_family(u8, u8)
  | drop_as_forecast(List<u8>)
  | trim_top(u8, u32)

// A region and the model, which take the same steps. `live` is in the model's order.
type Pair {
  region: Region,
  model: Model,
  live: List<Branch> = [],
  dropped: List<Branch> = [],
  step_count: Int = 0,
}

fn Pair.new(capacity: Size, chunk_size: ChunkSize) -> Pair {
  Pair { region: Region.new(capacity, chunk_size), model: Model.new(capacity, chunk_size) }
}

// A new frame is `extra_size` bytes larger than its step says.
fn Pair.apply(edit self, step: Step, extra_size: Size = 0) {
  if @live.is_empty() { @add_branch() }
  @step_count += 1
  match step {
    :new_branch => @add_branch()
    :fork(pick) => {
      at = Int(pick) % @live.size
      @live.push(@region.fork(@live[at]))
      @model.fork(at)
    }
    :drop(pick) => @drop(Int(pick) % @live.size)
    :push(pick, size) => {
      bytes = @new_bytes(size + extra_size)
      @push(Int(pick) % @live.size, bytes, (edit region, branch) => region.push(branch, bytes))
    }
    :allocate(pick, size) => {
      bytes = @new_bytes(size + extra_size)
      @push(Int(pick) % @live.size, bytes, (edit region, branch) => {
        edit frame = region.allocate(branch, bytes.size)
        expect frame == List.filled(bytes.size, u8(0))
        frame.copy_from(bytes)
      })
    }
    :pop(pick) => {
      at = Int(pick) % @live.size
      expect @region.pop(@live[at]) == @model.pop(at)
    }
    :overwrite(pick, index) => @overwrite(Int(pick) % @live.size, index)
    :overwrite_top(pick) => @overwrite(Int(pick) % @live.size, none)
    :fork_at(pick, level) => {
      (at, depth) = @pick_depth(pick, level)
      @live.push(@region.fork_at(@live[at], depth))
      @model.fork_at(at, depth)
    }
    :cut_back(pick, level) => {
      (at, depth) = @pick_depth(pick, level)
      @region.cut_back(@live[at], depth)
      @model.cut_back(at, depth)
    }
    :drop_family(pick, level) => {
      (at, depth) = @pick_depth(pick, level)
      members = @model.family(at, depth)
      expected = members.map(member => @live[member])
      expect @region.drop_family(@live[at], depth) == expected
      for member in reverse members { @forget(member) }
    }
    :drop_as_forecast(picks) => @drop_as_forecast(picks.map(pick => @live[Int(pick) % @live.size]))
    :trim_top(pick, choice) => @trim_top(Int(pick) % @live.size, choice)
  }

  @expect_agreement()
}

// Chooses a live branch, and a depth from 0 to its own.
fn Pair.pick_depth(self, pick: Int, level: Int) -> (Int, Int) {
  at = pick % @live.size
  (at, level % (@model.view(at).size + 1))
}

// These differ from one step to the next, and from one byte to the next.
fn Pair.new_bytes(self, size: Size) -> List<u8> {
  List.filled_by(size, i => u8.wrap(@step_count + i))
}

fn Pair.add_branch(edit self) {
  @live.push(@region.new_branch())
  @model.new_branch()
}

fn Pair.drop(edit self, at: Int) {
  @region.drop(@live[at])
  @forget(at)
}

// Drops the branches in another order than they're listed in.
fn Pair.drop_as_forecast(edit self, listed: [Branch]) {
  (fall, rise) = figures_for(@region, listed)
  expected = (@region.used_bytes() - fall, @region.free_bytes() + rise)
  for branch in reverse listed {
    if @live.find(branch) is some(at) { @drop(at) }
  }

  expect (@region.used_bytes(), @region.free_bytes()) == expected
}

// Catches up with a branch that the region has dropped.
fn Pair.forget(edit self, at: Int) {
  @model.drop(at)
  @dropped.push(@live.remove(at))
}

fn Pair.push(edit self, at: Int, bytes: [u8], push: fn(edit Region, Branch) fails PushError) {
  push(edit @region, @live[at]) catch e {
    expect e == :region_full and not @model.can_push(at, bytes.size)
    return
  }

  offset = top_offset(@region, @live[at]) - frame_overhead - bytes.size
  expect @model.push(at, bytes, offset)
}

// Writes the frame that `pick` chooses, or with none, the top one.
fn Pair.overwrite(edit self, at: Int, pick: u8?) {
  depth = @model.view(at).size
  if depth == 0 {
    expect @region.edit_top(@live[at]) fails :no_such_frame
    return
  }

  index = if pick is some(number) { Int(number) % depth } else { depth - 1 }
  before = copy @model.view(at)[index]
  after = @new_bytes(before.size)
  was_refused = {
    edit frame = if pick is none {
      @region.edit_top(@live[at])
    } else {
      @region.edit_frame(@live[at], index)
    }

    expect frame == before
    frame.copy_from(after)
    false
  } catch :shared {
    true
  }

  expect was_refused == @model.is_shared(at, index)
  if not was_refused { @model.write(at, index, after) }
}

// Chooses a length from -1 to one more than the frame has.
fn Pair.trim_top(edit self, at: Int, choice: Int) {
  depth = @model.view(at).size
  if depth == 0 {
    expect @region.trim_top(@live[at], choice % 3 - 1) fails :no_such_frame
    return
  }

  own_length = @model.view(at)[depth - 1].size
  length = choice % (own_length + 3) - 1
  if length < 0 or length > own_length {
    expect @region.trim_top(@live[at], length) fails :no_such_length
  } else if length < own_length and @model.is_shared(at, depth - 1) {
    expect @region.trim_top(@live[at], length) fails :shared
  } else {
    @region.trim_top(@live[at], length)
    @model.trim_top(at, length)
  }
}

fn Pair.expect_agreement(self) {
  for at, branch in @live {
    expected = @model.view(at)
    expect @region.oldest_first(branch) == expected
    expect @region.depth(branch) == expected.size and @region.top(branch) == expected.last()
    expect @region.frame(branch, expected.size / 2) == expected.get(expected.size / 2)
    expect @region.tail_bytes(branch) == @model.tail_bytes(at)

    other = @step_count % @live.size
    expect @region.shared_depth(branch, @live[other]) == @model.shared_depth(at, other)
  }

  if not @live.is_empty() {
    (at, depth) = @pick_depth(@step_count, @step_count / 3)
    members = @model.family(at, depth)
    family = @region.family(@live[at], depth)
    expect family == members.map(member => @live[member])
    expect figures_for(@region, family) == @model.forecast(members)

    // No other branch stands among these in the row, where the search would have to step over it.
    kin = @model.family_past_and_present(at, depth).map(other => @live[other])
    expect kin.count(one => right_neighbor(@region, one) is some(next) and kin.has(next))
      == kin.size - 1
  }

  expect @region.used_bytes() == @model.used_bytes()
  expect @region.free_bytes() == @model.free_bytes()
  expect @region.branch_count() == @live.size and @region.live_branches() == @live
  expect record_count(@region) == @model.most_alive
  expect not @dropped.any(branch => @region.has(branch))
}

// Once every branch is gone, one frame can have the whole region.
fn Pair.expect_nothing_lost(edit self) {
  while not @live.is_empty() { @drop(@live.size / 2) }
  whole = @region.capacity() - frame_overhead
  expect @region.allocate(@region.new_branch(), whole).size == whole
}

test "a region agrees with the model" (steps: List<Step>) {
  var pair = Pair.new(512, each(16, 64))
  for step in steps { pair.apply(step) }
  pair.expect_nothing_lost()
}

// Generated lists are short, so they seldom fill a region or build a deep tree. Most of these
// frames are small, and one in eight has up to `largest` bytes.
fn Pair.run(edit self, seed: u64, steps: Size, largest: Size) {
  // The steps from 20 on free so much that the region is seldom full, so go without them too.
  kinds = each(20, 24, 30)
  var rng = random.new(seed)
  for _ in 0..steps {
    pick = u8(rng.below(256))
    level = u8(rng.below(256))
    whole_size = rng.below(if rng.below(8) == 0 { largest + 1 } else { 25 })
    size = u8.wrap(whole_size)
    step: Step = match rng.below(kinds) {
      0 => :new_branch
      1..=3 => if @live.size < 8 { :fork(pick) } else { :drop(pick) }
      4..=5 => :drop(pick)
      6..=10 => :push(pick, size)
      11..=13 => :allocate(pick, size)
      14..=16 => :pop(pick)
      17 => :overwrite_top(pick)
      20 => if @live.size < 8 { :fork_at(pick, level) } else { :drop(pick) }
      21 => :cut_back(pick, level)
      // A family is often most of the tree, so dropping many would keep the region empty.
      22 if rng.below(8) == 0 => :drop_family(pick, level)
      23 if rng.below(4) == 0 => :drop_as_forecast(List.filled_by(4, _ => u8(rng.below(256))))
      24..=29 => :trim_top(pick, u32(rng.below(1 << 32)))
      else => :overwrite(pick, u8(rng.below(256)))
    }

    @apply(step, extra_size: whole_size - size)
  }

  @expect_nothing_lost()
}

test "a region agrees with the model through a long, crowded run" (seed: u64) {
  var pair = Pair.new(1024, [16, 32, 128][seed % 3])
  pair.run(seed, 300, largest: 255)
}

// The larger frames take over 32 chunks, where the pool's lists hold runs of different lengths.
test "a region with the default chunks agrees with the model" (seed: u64) {
  var pair = Pair { region: Region.new(1 << 16), model: Model.new(1 << 16, 256) }
  pair.run(seed, 300, largest: [600, 20_000][seed % 2])
}

test "a region agrees with the model when sizes and offsets need over 16 bits" (seed: u64) {
  var pair = Pair.new(1 << 19, [16, 4096, 1 << 17][seed % 3])
  pair.run(seed, 150, largest: 200_000)
}
