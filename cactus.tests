// Examples of each call, by subject. agreement.tests has the random runs against the model.
import random
import sim
import tasks

fn one_empty_branch(capacity: Size = 1024) -> (Region, Branch) {
  var region = Region.new(capacity, chunk_size: 64)
  branch = region.new_branch()
  (region, branch)
}

// A sees "noctem nocte notte", B "noctem nocte noite nuit" and C "noctem nocte noite noche". D has
// a "noctem" of its own.
fn night_in_four_branches() -> (Region, Branch, Branch, Branch, Branch) {
  var region = Region.new(1024, chunk_size: 64)
  a = region.new_branch()
  for word in ["noctem", "nocte"] { region.push(a, word) }
  b = region.fork(a)
  region.push(a, "notte")
  region.push(b, "noite")
  c = region.fork(b)
  region.push(c, "noche")
  region.push(b, "nuit")
  d = region.new_branch()
  region.push(d, "noctem")
  expect region.used_bytes() == 92 and region.free_bytes() == 768
  (region, a, b, c, d)
}

fn words_of(frames: [[u8]]) -> Text { frames.map(frame => frame.utf8_lossy()).join(" ") }

pub fn figures_for(region: Region, listed: [Branch]) -> (Int, Int) {
  forecast = region.forecast(listed)
  (forecast.used_bytes_fall, forecast.free_bytes_rise)
}

// These let agreement.tests see the three private things that it compares with the model.
pub fn record_count(region: Region) -> Size { region.branches.record_count() }

pub fn top_offset(region: Region, branch: Branch) -> Int { region.branches.stack(branch).top }

pub fn right_neighbor(region: Region, branch: Branch) -> Branch? {
  region.branches.right_of(branch)
}

fn refusal_of<E: Shown>(call: fn() fails E) -> Text {
  call() catch e { return "{e}" }
  panic("the call wasn't refused")
}

// Every way to pass a handle to a region, apart from `has`.
type CallWithHandle =
  | fork
  | fork_at
  | drop
  | drop_family
  | push
  | allocate
  | pop
  | cut_back
  | trim_top
  | edit_frame
  | edit_top
  | depth
  | top
  | frame
  | newest_first
  | oldest_first
  | shared_depth_as_first
  | shared_depth_as_second
  | family
  | forecast
  | tail_bytes

// Making a region

test "the capacity is rounded down to whole chunks" {
  expect Region.new(1000).capacity() == 768
  expect Region.new(1024, chunk_size: 1 << 32).capacity() == 0
  var region = Region.new(255)
  expect region.push(region.new_branch(), "") fails :region_full
}

test "a capacity or a chunk size that isn't allowed panics" {
  sim.allow_panics(1)
  (capacity, chunk_size) = each((1024, 8), (1024, 48), (1024, 1 << 33), (-1, 64), (1 << 36, 16))
  expect tasks.isolated(() => { _ = Region.new(capacity, chunk_size) }) fails tasks.StopReport {
    reason: :panic,
    ..,
  }
}

// Pushes and pops

test "frames come off a branch in the opposite order" {
  var region = Region.new(1024, chunk_size: 32)
  branch = region.new_branch()
  words = ["noctem", "", "a frame that is longer than any one chunk", "noche"]
  for word in words { region.push(branch, word) }
  expect region.depth(branch) == 4
  for word in reverse words {
    expect region.top(branch) == word.bytes
    expect region.pop(branch)
  }

  expect region.top(branch) is none and not region.pop(branch)
  expect region.free_bytes() == 1024 and region.used_bytes() == 0
}

test "a full region refuses a push, until a branch is dropped" {
  var region = Region.new(32, chunk_size: 32)
  first = region.new_branch()
  second = region.new_branch()
  region.push(first, "lupum")
  expect region.push(second, "vitam") fails :region_full
  expect region.depth(second) == 0

  region.drop(first)
  region.push(second, "vitam")
  expect region.top(second) == "vitam".bytes
  expect not region.has(first) and region.branch_count() == 1
}

test "a full region still lets a branch use its tail" {
  var region = Region.new(32, chunk_size: 32)
  branch = region.new_branch()
  region.push(branch, "lupum")
  expect region.free_bytes() == 0 and region.tail_bytes(branch) == 19
  expect region.push(branch, "twelve bytes") fails :region_full
  region.push(branch, "just eleven")
  expect region.tail_bytes(branch) == 0
}

test "an allocated frame shows nothing of the frame that had its space" {
  var region = Region.new(32, chunk_size: 32)
  dropped = region.new_branch()
  region.push(dropped, "a secret")
  region.drop(dropped)

  branch = region.new_branch()
  edit frame = region.allocate(branch, 16)
  frame.store_le16(0, 0x0201)
  expect (try region.top(branch)).list() == [u8(1), 2] + List.filled(14, u8(0))
}

test "an absurd size is refused" {
  var region = Region.new(1024)
  branch = region.new_branch()
  expect region.allocate(branch, 0xffff_ffff) fails :region_full
  expect region.allocate(branch, each(1 << 32, 1 << 48)) fails :frame_too_large
  expect region.depth(branch) == 0
}

test "an empty frame takes its overhead, and is shared like any other" {
  var region = Region.new(16, chunk_size: 16)
  a = region.new_branch()
  for _ in 0..2 { region.push(a, "") }
  expect region.push(a, "") fails :region_full
  b = region.fork(a)
  region.trim_top(b, 0)
  expect region.edit_top(b) fails :shared

  region.pop(a)
  expect region.shared_depth(a, b) == 1 and region.family(b, 2) == [b]
  expect figures_for(region, [b]) == (8, 0)
}

// Forks, and what each branch sees

test "a branch sees the frames that it inherited and then its own, and none of another's" {
  var region = Region.new(1024, chunk_size: each(16, 32, 256))
  italian = region.new_branch()
  for word in ["noctem", "nocte"] { region.push(italian, word) }
  spanish = region.fork(italian)
  region.push(italian, "notte")
  for word in ["noite", "noche"] { region.push(spanish, word) }

  expect words_of(region.oldest_first(italian)) == "noctem nocte notte"
  expect words_of(region.oldest_first(spanish)) == "noctem nocte noite noche"
  expect words_of(region.newest_first(spanish).list()) == "noche noite nocte noctem"
  expect region.frame(spanish, 0) == "noctem".bytes and region.frame(spanish, 3) == "noche".bytes
  expect region.frame(italian, each(Int.min_value(), -1, 3, Int.max_value())) is none
}

test "a branch with no frames can be forked and dropped" {
  var region = Region.new(0)
  trunk = region.new_branch()
  fork = region.fork(trunk)
  region.drop(trunk)
  expect region.depth(fork) == 0 and region.branch_count() == 1
}

test "a fork takes no space, even in a full region" {
  var region = Region.new(16, chunk_size: 16)
  trunk = region.new_branch()
  region.push(trunk, "proto")
  forks = List.filled_by(1000, _ => region.fork(trunk))
  expect region.used_bytes() == 13
  expect forks.all(fork => region.top(fork) == "proto".bytes)
}

test "a fork whose push was refused is alive until it's dropped" {
  var region = Region.new(16, chunk_size: 16)
  trunk = region.new_branch()
  region.push(trunk, "proto")
  fork = region.fork(trunk)
  expect region.push(fork, "noctem") fails :region_full
  expect region.live_branches() == [trunk, fork]
  region.drop(fork)
  expect region.live_branches() == [trunk]
}

test "a branch that pops beneath the fork doesn't overwrite the shared frame" {
  var region = Region.new(128, chunk_size: 64)
  trunk = region.new_branch()
  for word in ["noctem", "nocte"] { region.push(trunk, word) }
  fork = region.fork(trunk)
  region.pop(fork)
  region.push(fork, "notte")
  expect region.top(trunk) == "nocte".bytes and region.top(fork) == "notte".bytes
}

test "a fork at a depth shares no more than that, and a cut lets go of it, in a full region" {
  var region = Region.new(64, chunk_size: 64)
  a = region.new_branch()
  for word in ["lupum", "lupu", "lopo"] { region.push(a, word) }
  b = region.fork_at(a, 1)
  expect region.edit_frame(a, 0) fails :shared
  expect region.edit_frame(a, 1) == "lupu".bytes
  expect figures_for(region, [a]) == (24, 0)
  expect region.cut_back(a, 4) fails :no_such_depth
  expect region.depth(a) == 3

  region.cut_back(a, 0)
  expect region.has(a) and region.used_bytes() == 13
  expect region.edit_frame(b, 0) == "lupum".bytes
}

test "a depth that the branch doesn't have is refused, and nothing changes" {
  var (region, a, b, c, d) = night_in_four_branches()
  depth = each(Int.min_value(), -1, 4, Int.max_value())
  expect region.fork_at(a, depth) fails :no_such_depth
  expect region.cut_back(a, depth) fails :no_such_depth
  expect region.family(a, depth) fails :no_such_depth
  expect region.drop_family(a, depth) fails :no_such_depth
  expect region.live_branches() == [a, b, c, d] and region.used_bytes() == 92
  expect words_of(region.oldest_first(a)) == "noctem nocte notte"
}

// Tails

test "whichever branch pushes first continues in the chunk, and the other starts a new one" {
  var region = Region.new(128, chunk_size: 64)
  trunk = region.new_branch()
  region.push(trunk, "noctem")
  fork = region.fork(trunk)
  (first, second) = each((trunk, fork), (fork, trunk))

  region.push(first, "notte")
  expect region.free_bytes() == 64 and region.tail_bytes(second) == 0
  region.push(second, "noche")
  expect region.free_bytes() == 0
  expect region.top(first) == "notte".bytes and region.top(second) == "noche".bytes
}

test "a region doesn't grow for the branch that pushes second" {
  var region = Region.new(256)
  first = region.new_branch()
  region.push(first, "noctem")
  fork = region.fork(first)
  region.push(fork, "nocte")
  expect region.tail_bytes(fork) == 229
  expect region.push(first, "notte") fails :region_full
  expect region.capacity() == 256
}

test "a tail is unclaimed again once its frames are popped or dropped" {
  var region = Region.new(64, chunk_size: 64)
  waiting = region.new_branch()
  region.push(waiting, "noctem")
  claimant = region.fork(waiting)
  region.push(claimant, "notte")
  expect region.push(waiting, "nuit") fails :region_full

  if each(true, false) { region.pop(claimant) } else { region.drop(claimant) }
  region.push(waiting, "nuit")
  expect region.used_bytes() == 14 + 12
}

test "a fork at a depth takes the tail that a cut gives up" {
  var (region, a, _, c, _) = night_in_four_branches()
  e = region.fork_at(c, 2)
  expect words_of(region.oldest_first(e)) == "noctem nocte" and region.depth(c) == 4
  expect region.tail_bytes(e) == 0 and region.used_bytes() == 92

  region.cut_back(a, 2)
  expect region.used_bytes() == 79 and region.tail_bytes(e) == 37
  region.push(e, "notte")
  expect region.free_bytes() == 768 and region.shared_depth(a, e) == 2
}

test "a branch stays in its new chunk, and has its old tail again once it's cut back" {
  var (region, a) = one_empty_branch(capacity: 256)
  region.push(a, "noctem")
  b = region.fork(a)
  region.push(a, "nocte")
  region.push(b, "noite")
  region.drop(a)
  expect region.used_bytes() == 27 and region.free_bytes() == 128 and region.tail_bytes(b) == 51

  region.push(b, "noche")
  expect region.free_bytes() == 128 and region.tail_bytes(b) == 38
  region.cut_back(b, 1)
  expect region.used_bytes() == 14 and region.free_bytes() == 192 and region.tail_bytes(b) == 50
}

test "only a branch whose top ends there can use the tail that a drop leaves" {
  var (region, a) = one_empty_branch(capacity: 128)
  region.push(a, "noctem")
  b = region.fork(a)
  region.push(a, List.filled(42, u8(7)))
  region.push(b, List.filled(56, u8(7)))
  region.drop(a)
  expect region.used_bytes() == 78 and region.free_bytes() == 0
  expect region.push(b, "x") fails :region_full

  c = region.fork_at(b, 1)
  expect region.tail_bytes(c) == 50
  region.push(c, List.filled(42, u8(7)))
  expect region.used_bytes() == 128
}

// Drops

test "shared frames last until their final branch is gone" {
  var region = Region.new(128, chunk_size: 64)
  trunk = region.new_branch()
  region.push(trunk, "noctem")
  fork = region.fork(trunk)
  region.push(trunk, "notte")
  region.push(fork, "noche")
  (dropped, kept) = each((trunk, fork), (fork, trunk))

  region.drop(dropped)
  expect region.used_bytes() == 14 + 13
  expect region.free_bytes() == if dropped == fork { 64 } else { 0 }
  expect region.pop(kept) and region.top(kept) == "noctem".bytes

  region.drop(kept)
  expect region.used_bytes() == 0 and region.free_bytes() == 128
}

test "an abandoned search leaves as much room for a large frame as if it had never run" {
  var region = Region.new(1 << 20), rng = random.new(1)
  trunk = region.new_branch()
  region.push(trunk, "noctem")
  var alternatives = List.filled_by(4000, _ => region.fork(trunk))
  for branch in alternatives { region.push(branch, "notte") }
  rng.shuffle(edit alternatives)
  for branch in alternatives { region.drop(branch) }

  for _ in 0..100 { region.push(region.fork(trunk), "noite") }
  rest = region.free_bytes() - frame_overhead
  expect region.allocate(trunk, rest).size == rest
}

test "a large frame needs free chunks that are adjacent, and a drop joins those around it" {
  var (region, a) = one_empty_branch(capacity: 256)
  (b, c, d) = (region.new_branch(), region.new_branch(), region.new_branch())
  for branch in [a, b, c, d] { region.push(branch, "x") }
  for branch in [a, c] { region.drop(branch) }
  e = region.new_branch()
  expect region.free_bytes() == 128
  expect region.push(e, List.filled(57, u8(7))) fails :region_full

  region.drop(b)
  expect region.push(e, List.filled(185, u8(7))) fails :region_full
  region.push(e, List.filled(184, u8(7)))
  expect region.used_bytes() == 201 and region.free_bytes() == 0
}

// Edits

test "a frame is read-only for as long as it's shared" {
  var region = Region.new(1024, chunk_size: each(16, 256))
  trunk = region.new_branch()
  for word in ["lupum", "lupu"] { region.push(trunk, word) }
  fork = region.fork(trunk)
  expect region.edit_top(each(trunk, fork)) fails :shared

  region.push(fork, "lupo")
  region.edit_top(fork)[2] = 'b'
  expect region.edit_frame(each(trunk, fork), each(0, 1)) fails :shared

  region.pop(trunk)
  region.edit_frame(fork, 1)[1] = 'o'
  expect region.edit_frame(fork, 0) fails :shared

  region.drop(trunk)
  region.edit_frame(fork, 0)[0] = 'L'
  expect words_of(region.oldest_first(fork)) == "Lupum lopu lubo"
}

test "a frame that isn't there can't be edited" {
  var region = Region.new(256)
  branch = region.new_branch()
  expect region.edit_top(branch) fails :no_such_frame
  region.push(branch, "lupum")
  expect region.edit_frame(branch, each(Int.min_value(), -1, 1)) fails :no_such_frame
}

// Trims

test "the next push uses the bytes that a trim cut off" {
  var (region, a) = one_empty_branch()
  region.push(a, "noctem")
  region.trim_top(a, 5)
  expect words_of(region.oldest_first(a)) == "nocte"
  expect region.used_bytes() == 13 and region.tail_bytes(a) == 51

  region.push(a, "noite")
  expect region.used_bytes() == 26 and region.tail_bytes(a) == 38 and region.free_bytes() == 960
}

test "a frame that was filled in place can be trimmed, and leaves nothing in the next one" {
  var (region, a) = one_empty_branch()
  region.push(a, "lupum")
  region.allocate(a, 40)[..4].copy_from("lupu")
  region.trim_top(a, 4)
  expect words_of(region.oldest_first(a)) == "lupum lupu"
  expect region.used_bytes() == 25 and region.tail_bytes(a) == 39

  expect region.allocate(a, 31) == List.filled(31, u8(0))
  expect region.tail_bytes(a) == 0 and region.free_bytes() == 960
}

test "a trim frees the chunks that a large frame no longer reaches" {
  var (region, a) = one_empty_branch()
  region.push(a, List.filled(200, u8(7)))
  expect region.free_bytes() == 768
  region.trim_top(a, 57)
  expect region.free_bytes() == 896 and region.tail_bytes(a) == 63
  region.trim_top(a, 56)
  expect region.free_bytes() == 960 and region.tail_bytes(a) == 0

  region.trim_top(a, 0)
  expect region.depth(a) == 1 and region.top(a) == "".bytes
  expect region.tail_bytes(a) == 56 and figures_for(region, [a]) == (8, 64)
}

test "a fork can trim its own frame, above those that it shares" {
  var (region, a) = one_empty_branch()
  region.push(a, "noctem")
  b = region.fork(a)
  region.push(a, "nocte")
  region.push(b, "noitem")
  region.trim_top(b, 5)
  expect words_of(region.oldest_first(b)) == "noctem noite"
  expect words_of(region.oldest_first(a)) == "noctem nocte"
  expect region.shared_depth(a, b) == 1
  expect region.used_bytes() == 40 and region.free_bytes() == 896
}

test "a trimmed frame stays in its chunk, even if it would fit in the one before" {
  var (region, a) = one_empty_branch()
  region.push(a, "noctem")
  region.push(a, List.filled(50, u8(7)))
  region.trim_top(a, 5)
  expect region.free_bytes() == 896 and region.used_bytes() == 27 and region.tail_bytes(a) == 51

  region.pop(a)
  expect region.free_bytes() == 960 and region.tail_bytes(a) == 50
}

test "a trim makes room in a full region" {
  var (region, a) = one_empty_branch(capacity: 128)
  region.push(a, List.filled(120, u8(7)))
  b = region.new_branch()
  expect region.push(b, "nuit") fails :region_full
  region.trim_top(a, 6)
  region.push(b, "nuit")
  expect region.used_bytes() == 26 and region.free_bytes() == 0
}

test "a trim is refused with no frame or a bad length, and does nothing at the frame's own" {
  var (region, a) = one_empty_branch()
  expect region.trim_top(a, 0) fails :no_such_frame
  region.push(a, "lupu")
  for length in [5, -1, Int.min_value(), Int.max_value()] {
    expect region.trim_top(a, length) fails :no_such_length
    expect words_of(region.oldest_first(a)) == "lupu" and region.used_bytes() == 12
  }

  region.trim_top(a, 4)
  expect words_of(region.oldest_first(a)) == "lupu" and region.used_bytes() == 12
}

test "a frame can't be shortened for as long as it's shared" {
  var (region, a) = one_empty_branch()
  region.push(a, "noctem")
  b = region.fork(a)

  // The frame is B's top too, or lies beneath one in the same chunk, or in another.
  if each(none, 5, 100) is some(size) { region.push(b, List.filled(size, u8(7))) }
  used = region.used_bytes()
  expect region.trim_top(a, each(0, 5)) fails :shared
  expect region.trim_top(a, 7) fails :no_such_length
  region.trim_top(a, 6)
  expect region.top(a) == "noctem".bytes and region.frame(b, 0) == "noctem".bytes
  expect region.used_bytes() == used and region.shared_depth(a, b) == 1

  region.drop(b)
  region.trim_top(a, 5)
  expect region.top(a) == "nocte".bytes and region.tail_bytes(a) == 51
}

// README.md gives these figures, in its advice on how much room to ask for.
test "room that's near the chunk size wastes most of a region, and larger chunks cure that" {
  (chunk_size, room, expected) =
    each((256, 4, 86_016), (256, 40, 73_728), (256, 248, 4096), (4096, 248, 82_176))
  var region = Region.new(1 << 20, chunk_size: chunk_size)
  branch = region.new_branch()
  loop {
    _ = region.allocate(branch, room) catch :region_full { break }
    region.trim_top(branch, 4)
  }

  expect region.depth(branch) == expected
}

// Families

test "branches share the frames that they see through forks, and not ones that are only equal" {
  (region, a, b, c, d) = night_in_four_branches()
  (first, second, shared) = each((a, b, 2), (b, c, 3), (b, b, 4), (a, d, 0))
  expect region.shared_depth(first, second) == shared
  expect region.shared_depth(second, first) == shared
}

test "a family is the branches that share at least that many frames, earliest first" {
  var (region, a, b, c, d) = night_in_four_branches()
  expect region.family(c, 4) == [c]
  expect region.family(c, 3) == [b, c]
  expect region.family(c, 2) == [a, b, c]
  expect region.family(d, 1) == [d]
  expect region.family(d, 0) == [a, b, c, d]

  region.drop(a)
  e = region.fork(c)
  expect region.family(c, 2) == [b, c, e] and region.live_branches() == [b, c, d, e]
}

test "a branch with no frames is in every family of depth 0, and in no other" {
  var region = Region.new(16, chunk_size: 16)
  empty = region.new_branch()
  full = region.new_branch()
  region.push(full, "lupum")
  expect region.family(full, 1) == [full]
  expect region.drop_family(each(empty, full), 0) == [empty, full]
  expect region.branch_count() == 0 and region.free_bytes() == 16
}

test "a family follows its branches through pops, and through forks at a depth" {
  var (region, a) = one_empty_branch()
  for word in ["noctem", "nocte"] { region.push(a, word) }
  (b, c, d) = (region.fork(a), region.fork(a), region.fork(a))
  region.pop(c)
  region.push(c, "notte")
  (e, f, g) = (region.fork(c), region.fork_at(b, 1), region.fork(d))
  expect region.family(a, 2) == [a, b, d, g] and region.family(a, 1) == [a, b, c, d, e, f, g]
  expect region.family(e, 2) == [c, e]

  expect region.drop_family(g, 2) == [a, b, d, g]
  expect region.live_branches() == [c, e, f] and region.tail_bytes(f) == 50
  expect region.used_bytes() == 27 and region.free_bytes() == 896
}

test "dropping a family leaves the other branches as they were" {
  var (region, a, b, c, d) = night_in_four_branches()
  expect region.drop_family(b, 3) == [b, c]
  expect region.live_branches() == [a, d]
  expect region.used_bytes() == 54 and region.free_bytes() == 896
  expect words_of(region.oldest_first(a)) == "noctem nocte notte"
}

// Forecasts

test "a forecast counts, once, the space that its branches only share with each other" {
  (region, a, b, c, d) = night_in_four_branches()
  expect figures_for(region, []) == (0, 0)
  expect figures_for(region, [a]) == (13, 0)
  expect figures_for(region, [b]) == (12, 64)
  expect figures_for(region, [c]) == (13, 0)
  expect figures_for(region, [b, c]) == (38, 128)
  expect figures_for(region, [b, c, b]) == (38, 128)
  expect figures_for(region, [a, b, c, d]) == (92, 256)
}

test "a forecast counts all of a large frame's chunks, once no frame would be left in them" {
  var region = Region.new(1024, chunk_size: 64)
  a = region.new_branch()
  region.push(a, List.filled(200, u8(7)))
  b = region.fork(a)
  region.push(b, "nocte")
  expect figures_for(region, [a]) == (0, 0) and figures_for(region, [a, a]) == (0, 0)
  expect figures_for(region, [b]) == (13, 0)
  expect figures_for(region, [a, b]) == (221, 256)
}

// Handles, and their records

test "using a dropped branch panics, even once another has its record" {
  sim.allow_panics(1)
  call = each(CallWithHandle.all)
  depth = each(0, -1)
  expect tasks.isolated(() => {
    var region = Region.new(256)
    dropped = region.new_branch()
    region.drop(dropped)
    live = region.new_branch()
    region.push(live, "lupum")
    match call {
      :fork => _ = region.fork(dropped)
      :fork_at => _ = region.fork_at(dropped, depth)
      :drop => region.drop(dropped)
      :drop_family => _ = region.drop_family(dropped, depth)
      :push => region.push(dropped, "lupu")
      :allocate => _ = region.allocate(dropped, 4)
      :pop => _ = region.pop(dropped)
      :cut_back => region.cut_back(dropped, depth)
      :trim_top => region.trim_top(dropped, depth)
      :edit_frame => _ = region.edit_frame(dropped, 0)
      :edit_top => _ = region.edit_top(dropped)
      :depth => _ = region.depth(dropped)
      :top => _ = region.top(dropped)
      :frame => _ = region.frame(dropped, 0)
      :newest_first => _ = region.newest_first(dropped)
      :oldest_first => _ = region.oldest_first(dropped)
      :shared_depth_as_first => _ = region.shared_depth(dropped, live)
      :shared_depth_as_second => _ = region.shared_depth(live, dropped)
      :family => _ = region.family(dropped, depth)
      :forecast => _ = region.forecast([live, dropped])
      :tail_bytes => _ = region.tail_bytes(dropped)
    }
  }) fails tasks.StopReport { .. }
}

// This is the limit of rule 7 in NOTES.md. If handles are ever tied to regions, change both.
test "a handle isn't tied to its region" {
  var first = Region.new(256), second = Region.new(256)
  dropped = first.new_branch()
  second.push(second.new_branch(), "noctem")
  first.drop(dropped)
  expect not first.has(dropped)
  expect second.top(dropped) == "noctem".bytes
}

test "the live branches are listed earliest first, whichever records they have" {
  var region = Region.new(0)
  expect region.live_branches().is_empty()
  started = List.filled_by(4, _ => region.new_branch())
  for at in [0, 2] { region.drop(started[at]) }
  later = [region.fork(started[3]), region.new_branch(), region.fork(started[1])]
  expect region.live_branches() == [started[1], started[3]] + later.list()
}

test "a handle is a key for its own branch alone, after most of the others are gone" {
  var region = Region.new(0, chunk_size: 64), numbers = Map<Branch, Int>()
  started = List.filled_by(1000, _ => region.new_branch())
  for number, branch in started { numbers[branch] = number }
  for number, branch in started {
    if not [7, 500, 999].has(number) { region.drop(branch) }
  }

  f = region.fork(started[7])
  g = region.new_branch()
  live = [started[7], started[500], started[999], f, g]
  expect region.live_branches() == live and region.family(g, 0) == live
  expect not numbers.has(f) and not numbers.has(g) and numbers.get(started[500]) == 500
}

test "a long search with 1,000 forks alive needs no more records" {
  var region = Region.new(1 << 20)
  trunk = region.new_branch()
  region.push(trunk, "noctem")
  var forks = List.filled_by(1000, _ => region.fork(trunk)), rng = random.new(1)
  for _ in 0..100_000 {
    at = rng.below(forks.size)
    region.drop(forks[at])
    forks[at] = region.fork(trunk)
  }

  expect region.branch_count() == 1001 and record_count(region) == 1001
  expect region.used_bytes() == 14
}

test "new branches use up all the dropped ones' records, and don't bring those branches back" {
  var region = Region.new(1 << 20)
  dropped = List.filled_by(5000, _ => region.new_branch())
  for branch in dropped { region.drop(branch) }
  live = List.filled_by(5000, _ => region.new_branch())
  expect record_count(region) == 5000
  expect not dropped.any(branch => region.has(branch)) and live.all(branch => region.has(branch))

  _ = region.new_branch()
  expect record_count(region) == 5001
}

test "forks use the records that lie between live ones" {
  var region = Region.new(1 << 20)
  started = List.filled_by(200, _ => region.new_branch())
  for at in 1..200 by 2 { region.drop(started[at]) }
  for at in 0..200 by 2 { _ = region.fork(started[at]) }
  expect region.branch_count() == 200 and record_count(region) == 200
}

test "records are used again after drops in a random order" {
  var region = Region.new(0), rng = random.new(1)
  var live = List.filled_by(150, _ => region.new_branch())
  for _ in 0..1000 {
    for _ in 0..50 { region.drop(live.swap_remove(rng.below(live.size))) }
    for _ in 0..50 { live.push(region.new_branch()) }
  }

  expect region.branch_count() == 150 and record_count(region) == 150
}

// Messages

test "each refusal says why" {
  var (region, a) = one_empty_branch(capacity: 64)
  expect refusal_of(() => { _ = region.allocate(a, 57) }) == "the region has no room for the frame"
  expect refusal_of(() => { _ = region.allocate(a, 1 << 32) })
    == "a frame has to be smaller than 4 GiB"
  expect refusal_of(() => { _ = region.edit_top(a) }) == "the branch has no such frame"
  expect refusal_of(() => region.trim_top(a, 0)) == "the branch has no frame to trim"
  expect refusal_of(() => region.cut_back(a, 1)) == "a depth has to be from 0 to the branch's own"

  region.push(a, "lupu")
  _ = region.fork(a)
  expect refusal_of(() => { _ = region.edit_top(a) })
    == "the frame is read-only, as another branch shares it"
  expect refusal_of(() => region.trim_top(a, 5)) == "a length has to be from 0 to the frame's own"
  expect refusal_of(() => region.trim_top(a, 3))
    == "the frame can't be shortened, as another branch shares it"
}
