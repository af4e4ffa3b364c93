// Takes the same steps in a region and in the model, and compares the two after each one.
import random
import ./cactus {
  Branch, ChunkSize, PushError, Region, figures_for, frame_overhead, record_count, right_neighbor,
  top_offset,
}
import ./model { Model }

// A step's first number picks one of the live branches.
type Step =
  | new_branch
  | fork(u8)
  | drop(u8)
  | push(u8, u8)
  | allocate(u8, u8)
  | pop(u8)
  | overwrite(u8, u8)
  | overwrite_top(u8)
  | fork_at(u8, u8)
  | cut_back(u8, u8)
  | drop_family(u8, u8)
  | drop_as_forecast(List<u8>)
  | trim_top(u8, u32)

// Each long run is made with every mix of steps. Cuts, trims and the calls on families free so much
// that the region is seldom full, which is why some mixes go without them.
type Mix = basic | with_families | with_trims

// How often each mix takes each kind of step, next to the others in its column. A family is often
// most of the tree, so dropping many would keep the region empty.
table StepKind     | basic: Size | with_families: Size | with_trims: Size {
  new_branch       | 8           | 8                   | 8
  fork             | 24          | 24                  | 24
  drop             | 16          | 16                  | 16
  push             | 40          | 40                  | 40
  allocate         | 24          | 24                  | 24
  pop              | 24          | 24                  | 24
  overwrite        | 16          | 29                  | 29
  overwrite_top    | 8           | 8                   | 8
  fork_at          | 0           | 8                   | 8
  cut_back         | 0           | 8                   | 8
  drop_family      | 0           | 1                   | 1
  drop_as_forecast | 0           | 2                   | 2
  trim_top         | 0           | 0                   | 48
}

fn StepKind.weight_in(self, mix: Mix) -> Size {
  match mix {
    :basic => @basic
    :with_families => @with_families
    :with_trims => @with_trims
  }
}

// A region and the model, which take the same steps. `live` is in the model's order.
type Pair {
  region: Region,
  model: Model,
  live: List<Branch> = [],
  dropped: List<Branch> = [],
  step_count: Int = 0,
}

fn Pair.new(capacity: Size, chunk_size: ChunkSize) -> Pair {
  Pair { region: Region.new(capacity, chunk_size), model: Model.new(capacity, chunk_size) }
}

// A new frame is `extra_size` bytes larger than its step says.
fn Pair.apply(edit self, step: Step, extra_size: Size = 0) {
  if @live.is_empty() { @add_branch() }
  @step_count += 1
  match step {
    :new_branch => @add_branch()
    :fork(pick) => {
      at = @pick_branch(pick)
      @live.push(@region.fork(@live[at]))
      @model.fork(at)
    }
    :drop(pick) => @drop(@pick_branch(pick))
    :push(pick, size) => {
      bytes = @new_bytes(size + extra_size)
      @push(@pick_branch(pick), bytes, (edit region, branch) => region.push(branch, bytes))
    }
    :allocate(pick, size) => {
      bytes = @new_bytes(size + extra_size)
      @push(@pick_branch(pick), bytes, (edit region, branch) => {
        edit frame = region.allocate(branch, bytes.size)
        expect frame == List.filled(bytes.size, u8(0))
        frame.copy_from(bytes)
      })
    }
    :pop(pick) => {
      at = @pick_branch(pick)
      expect @region.pop(@live[at]) == @model.pop(at)
    }
    :overwrite(pick, index) => @overwrite(@pick_branch(pick), index)
    :overwrite_top(pick) => @overwrite(@pick_branch(pick), none)
    :fork_at(pick, level) => {
      (at, depth) = @pick_depth(pick, level)
      @live.push(@region.fork_at(@live[at], depth))
      @model.fork_at(at, depth)
    }
    :cut_back(pick, level) => {
      (at, depth) = @pick_depth(pick, level)
      @region.cut_back(@live[at], depth)
      @model.cut_back(at, depth)
    }
    :drop_family(pick, level) => {
      (at, depth) = @pick_depth(pick, level)
      members = @model.family(at, depth)
      expected = members.map(member => @live[member])
      expect @region.drop_family(@live[at], depth) == expected
      for member in reverse members { @forget(member) }
    }
    :drop_as_forecast(picks) => @drop_as_forecast(picks.map(pick => @live[@pick_branch(pick)]))
    :trim_top(pick, choice) => @trim_top(@pick_branch(pick), choice)
  }

  @expect_agreement()
}

// Chooses a live branch, and returns its place in `live`.
fn Pair.pick_branch(self, pick: Int) -> Int { pick % @live.size }

// Chooses a live branch, and a depth from 0 to its own.
fn Pair.pick_depth(self, pick: Int, level: Int) -> (Int, Int) {
  at = @pick_branch(pick)
  (at, level % (@model.view(at).size + 1))
}

// These differ from one step to the next, and from one byte to the next.
fn Pair.new_bytes(self, size: Size) -> List<u8> {
  List.filled_by(size, i => u8.wrap(@step_count + i))
}

fn Pair.add_branch(edit self) {
  @live.push(@region.new_branch())
  @model.new_branch()
}

fn Pair.drop(edit self, at: Int) {
  @region.drop(@live[at])
  @forget(at)
}

// Drops the branches in another order than they're listed in.
fn Pair.drop_as_forecast(edit self, listed: [Branch]) {
  (fall, rise) = figures_for(@region, listed)
  expected = (@region.used_bytes() - fall, @region.free_bytes() + rise)
  for branch in reverse listed {
    if @live.find(branch) is some(at) { @drop(at) }
  }

  expect (@region.used_bytes(), @region.free_bytes()) == expected
}

// Catches up with a branch that the region has dropped.
fn Pair.forget(edit self, at: Int) {
  @model.drop(at)
  @dropped.push(@live.remove(at))
}

fn Pair.push(edit self, at: Int, bytes: [u8], push: fn(edit Region, Branch) fails PushError) {
  push(edit @region, @live[at]) catch e {
    expect e == :region_full and not @model.can_push(at, bytes.size)
    return
  }

  offset = top_offset(@region, @live[at]) - frame_overhead - bytes.size
  expect @model.push(at, bytes, offset)
}

// Writes the frame that `pick` chooses, or with none, the top one.
fn Pair.overwrite(edit self, at: Int, pick: u8?) {
  depth = @model.view(at).size
  if depth == 0 {
    expect @region.edit_top(@live[at]) fails :no_such_frame
    return
  }

  index = if pick is some(number) { Int(number) % depth } else { depth - 1 }
  before = copy @model.view(at)[index]
  after = @new_bytes(before.size)
  was_refused = {
    edit frame = if pick is none {
      @region.edit_top(@live[at])
    } else {
      @region.edit_frame(@live[at], index)
    }

    expect frame == before
    frame.copy_from(after)
    false
  } catch :shared {
    true
  }

  expect was_refused == @model.is_shared(at, index)
  if not was_refused { @model.write(at, index, after) }
}

// Chooses a length from -1 to one more than the frame has.
fn Pair.trim_top(edit self, at: Int, choice: Int) {
  depth = @model.view(at).size
  if depth == 0 {
    expect @region.trim_top(@live[at], choice % 3 - 1) fails :no_such_frame
    return
  }

  own_length = @model.view(at)[depth - 1].size
  length = choice % (own_length + 3) - 1
  if length < 0 or length > own_length {
    expect @region.trim_top(@live[at], length) fails :no_such_length
  } else if length < own_length and @model.is_shared(at, depth - 1) {
    expect @region.trim_top(@live[at], length) fails :shared
  } else {
    @region.trim_top(@live[at], length)
    @model.trim_top(at, length)
  }
}

fn Pair.expect_agreement(self) {
  for at, branch in @live {
    expected = @model.view(at)
    expect @region.oldest_first(branch) == expected
    expect @region.depth(branch) == expected.size and @region.top(branch) == expected.last()
    expect @region.frame(branch, expected.size / 2) == expected.get(expected.size / 2)
    expect @region.tail_bytes(branch) == @model.tail_bytes(at)

    other = @pick_branch(@step_count)
    expect @region.shared_depth(branch, @live[other]) == @model.shared_depth(at, other)
  }

  if not @live.is_empty() {
    (at, depth) = @pick_depth(@step_count, @step_count / 3)
    members = @model.family(at, depth)
    family = @region.family(@live[at], depth)
    expect family == members.map(member => @live[member])
    expect figures_for(@region, family) == @model.forecast(members)

    // No other branch stands among these in the row, where the search would have to step over it.
    kin = @model.family_past_and_present(at, depth).map(other => @live[other])
    expect kin.count(one => right_neighbor(@region, one) is some(next) and kin.has(next))
      == kin.size - 1
  }

  expect @region.used_bytes() == @model.used_bytes()
  expect @region.free_bytes() == @model.free_bytes()
  expect @region.branch_count() == @live.size and @region.live_branches() == @live
  expect record_count(@region) == @model.most_alive
  expect not @dropped.any(branch => @region.has(branch))
}

// Once every branch is gone, one frame can have the whole region.
fn Pair.expect_nothing_lost(edit self) {
  while not @live.is_empty() { @drop(@live.size / 2) }
  whole = @region.capacity() - frame_overhead
  expect @region.allocate(@region.new_branch(), whole).size == whole
}

// Generated lists are short, so they seldom fill a region or build a deep tree. This draws a long
// run. Most of its frames are small, and one in eight has up to `largest` bytes.
fn Pair.run(edit self, seed: u64, steps: Size, largest: Size) {
  mix = each(Mix.all)
  kinds = StepKind.all.flat_map(kind => List.filled(kind.weight_in(mix), kind))
  var rng = random.new(seed)
  for _ in 0..steps {
    pick = u8(rng.below(256))
    level = u8(rng.below(256))
    whole_size = rng.below(if rng.below(8) == 0 { largest + 1 } else { 25 })
    size = u8.wrap(whole_size)
    may_fork = @live.size < 8
    step: Step = match kinds[rng.below(kinds.size)] {
      :new_branch => :new_branch
      :fork => if may_fork { :fork(pick) } else { :drop(pick) }
      :drop => :drop(pick)
      :push => :push(pick, size)
      :allocate => :allocate(pick, size)
      :pop => :pop(pick)
      :overwrite => :overwrite(pick, level)
      :overwrite_top => :overwrite_top(pick)
      :fork_at => if may_fork { :fork_at(pick, level) } else { :drop(pick) }
      :cut_back => :cut_back(pick, level)
      :drop_family => :drop_family(pick, level)
      :drop_as_forecast => :drop_as_forecast(List.filled_by(4, _ => u8(rng.below(256))))
      :trim_top => :trim_top(pick, u32(rng.below(1 << 32)))
    }

    @apply(step, extra_size: whole_size - size)
  }

  @expect_nothing_lost()
}

test "a region agrees with the model" (steps: List<Step>) {
  var pair = Pair.new(512, each(16, 64))
  for step in steps { pair.apply(step) }
  pair.expect_nothing_lost()
}

test "a region agrees with the model through a long, crowded run" (seed: u64) {
  var pair = Pair.new(1024, [16, 32, 128][seed % 3])
  pair.run(seed, 300, largest: 255)
}

// The larger frames take over 32 chunks, where each of the pool's lists holds several lengths.
test "a region with the default chunks agrees with the model" (seed: u64) {
  var pair = Pair { region: Region.new(1 << 16), model: Model.new(1 << 16, 256) }
  pair.run(seed, 300, largest: [600, 20_000][seed % 2])
}

test "a region agrees with the model when sizes and offsets need over 16 bits" (seed: u64) {
  var pair = Pair.new(1 << 19, [16, 4096, 1 << 17][seed % 3])
  pair.run(seed, 150, largest: 200_000)
}
