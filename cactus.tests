import random
import sim
import tasks
import ./model { Model }

test "frames come off a branch in the opposite order" {
  var region = Region.new(1024, chunk_size: 32)
  branch = region.new_branch()
  words = ["noctem", "", "a frame that is longer than any one chunk", "noche"]
  for word in words { region.push(branch, word) }
  expect region.depth(branch) == 4
  for word in reverse words {
    expect region.top(branch) == word.bytes
    expect region.pop(branch)
  }

  expect region.top(branch) is none and not region.pop(branch)
  expect region.free_bytes() == 1024 and region.used_bytes() == 0
}

test "a full region refuses a push, until a branch is dropped" {
  var region = Region.new(32, chunk_size: 32)
  first = region.new_branch()
  second = region.new_branch()
  region.push(first, "lupum")
  expect region.push(second, "vitam") fails :region_full
  expect region.depth(second) == 0

  region.drop(first)
  region.push(second, "vitam")
  expect region.top(second) == "vitam".bytes
  expect not region.has(first) and region.branch_count() == 1
}

test "a full region still lets a branch use its tail" {
  var region = Region.new(32, chunk_size: 32)
  branch = region.new_branch()
  region.push(branch, "lupum")
  expect region.free_bytes() == 0 and region.tail_bytes(branch) == 19
  expect region.push(branch, "twelve bytes") fails :region_full
  region.push(branch, "just eleven")
  expect region.tail_bytes(branch) == 0
}

test "a region doesn't grow for the branch that pushes second" {
  var region = Region.new(256)
  first = region.new_branch()
  region.push(first, "noctem")
  fork = region.fork(first)
  region.push(fork, "nocte")
  expect region.tail_bytes(fork) == 229
  expect region.push(first, "notte") fails :region_full
  expect region.capacity() == 256
}

test "the capacity is rounded down to whole chunks" {
  expect Region.new(1000).capacity() == 768
  var region = Region.new(255)
  expect region.push(region.new_branch(), "") fails :region_full
}

test "a fork takes no space, even in a full region" {
  var region = Region.new(16, chunk_size: 16)
  trunk = region.new_branch()
  region.push(trunk, "proto")
  forks = List.filled_by(1000, _ => region.fork(trunk))
  expect region.used_bytes() == 13
  expect forks.all(fork => region.top(fork) == "proto".bytes)
}

test "a fork whose push was refused is alive until it's dropped" {
  var region = Region.new(16, chunk_size: 16)
  trunk = region.new_branch()
  region.push(trunk, "proto")
  fork = region.fork(trunk)
  expect region.push(fork, "noctem") fails :region_full
  expect region.live_branches() == [trunk, fork]
  region.drop(fork)
  expect region.live_branches() == [trunk]
}

test "whichever branch pushes first continues in the chunk, and the other starts a new one" {
  var region = Region.new(128, chunk_size: 64)
  trunk = region.new_branch()
  region.push(trunk, "noctem")
  fork = region.fork(trunk)
  (first, second) = each((trunk, fork), (fork, trunk))

  region.push(first, "notte")
  expect region.free_bytes() == 64 and region.tail_bytes(second) == 0
  region.push(second, "noche")
  expect region.free_bytes() == 0
  expect region.top(first) == "notte".bytes and region.top(second) == "noche".bytes
}

test "a tail is unclaimed again once its frames are popped or dropped" {
  var region = Region.new(64, chunk_size: 64)
  waiting = region.new_branch()
  region.push(waiting, "noctem")
  claimant = region.fork(waiting)
  region.push(claimant, "notte")
  expect region.push(waiting, "nuit") fails :region_full

  if each(true, false) { region.pop(claimant) } else { region.drop(claimant) }
  region.push(waiting, "nuit")
  expect region.used_bytes() == 14 + 12
}

test "shared frames last until their final branch is gone" {
  var region = Region.new(128, chunk_size: 64)
  trunk = region.new_branch()
  region.push(trunk, "noctem")
  fork = region.fork(trunk)
  region.push(trunk, "notte")
  region.push(fork, "noche")
  (dropped, kept) = each((trunk, fork), (fork, trunk))

  region.drop(dropped)
  expect region.used_bytes() == 14 + 13
  expect region.free_bytes() == if dropped == fork { 64 } else { 0 }
  expect region.pop(kept) and region.top(kept) == "noctem".bytes

  region.drop(kept)
  expect region.used_bytes() == 0 and region.free_bytes() == 128
}

test "an abandoned search leaves as much room for a large frame as if it had never run" {
  var region = Region.new(1 << 20), rng = random.new(1)
  trunk = region.new_branch()
  region.push(trunk, "noctem")
  var alternatives = List.filled_by(4000, _ => region.fork(trunk))
  for branch in alternatives { region.push(branch, "notte") }
  rng.shuffle(edit alternatives)
  for branch in alternatives { region.drop(branch) }

  for _ in 0..100 { region.push(region.fork(trunk), "noite") }
  rest = region.free_bytes() - frame_overhead
  expect region.allocate(trunk, rest).size == rest
}

test "a branch that pops beneath the fork doesn't overwrite the shared frame" {
  var region = Region.new(128, chunk_size: 64)
  trunk = region.new_branch()
  for word in ["noctem", "nocte"] { region.push(trunk, word) }
  fork = region.fork(trunk)
  region.pop(fork)
  region.push(fork, "notte")
  expect region.top(trunk) == "nocte".bytes and region.top(fork) == "notte".bytes
}

test "a branch with no frames can be forked and dropped" {
  var region = Region.new(0)
  trunk = region.new_branch()
  fork = region.fork(trunk)
  region.drop(trunk)
  expect region.depth(fork) == 0 and region.branch_count() == 1
}

fn words_of(frames: [[u8]]) -> Text { frames.map(frame => frame.utf8_lossy()).join(" ") }

test "a branch sees the frames that it inherited and then its own, and none of another's" {
  var region = Region.new(1024, chunk_size: each(16, 32, 256))
  italian = region.new_branch()
  for word in ["noctem", "nocte"] { region.push(italian, word) }
  spanish = region.fork(italian)
  region.push(italian, "notte")
  for word in ["noite", "noche"] { region.push(spanish, word) }

  expect words_of(region.oldest_first(italian)) == "noctem nocte notte"
  expect words_of(region.oldest_first(spanish)) == "noctem nocte noite noche"
  expect words_of(region.newest_first(spanish).list()) == "noche noite nocte noctem"
  expect region.frame(spanish, 0) == "noctem".bytes and region.frame(spanish, 3) == "noche".bytes
  expect region.frame(italian, each(Int.min_value(), -1, 3, Int.max_value())) is none
}

test "a frame is read-only for as long as it's shared" {
  var region = Region.new(1024, chunk_size: each(16, 256))
  trunk = region.new_branch()
  for word in ["lupum", "lupu"] { region.push(trunk, word) }
  fork = region.fork(trunk)
  expect region.edit_top(each(trunk, fork)) fails :shared

  region.push(fork, "lupo")
  region.edit_top(fork)[2] = 'b'
  expect region.edit_frame(each(trunk, fork), each(0, 1)) fails :shared

  region.pop(trunk)
  region.edit_frame(fork, 1)[1] = 'o'
  expect region.edit_frame(fork, 0) fails :shared

  region.drop(trunk)
  region.edit_frame(fork, 0)[0] = 'L'
  expect words_of(region.oldest_first(fork)) == "Lupum lopu lubo"
}

test "a frame that isn't there can't be edited" {
  var region = Region.new(256)
  branch = region.new_branch()
  expect region.edit_top(branch) fails :no_such_frame
  region.push(branch, "lupum")
  expect region.edit_frame(branch, each(Int.min_value(), -1, 1)) fails :no_such_frame
}

test "an allocated frame shows nothing of the frame that had its space" {
  var region = Region.new(32, chunk_size: 32)
  dropped = region.new_branch()
  region.push(dropped, "a secret")
  region.drop(dropped)

  branch = region.new_branch()
  edit frame = region.allocate(branch, 16)
  frame.store_le16(0, 0x0201)
  expect (try region.top(branch)).list() == [u8(1), 2] + List.filled(14, u8(0))
}

test "an absurd size is refused" {
  var region = Region.new(1024)
  branch = region.new_branch()
  expect region.allocate(branch, 0xffff_ffff) fails :region_full
  expect region.allocate(branch, each(1 << 32, 1 << 48)) fails :frame_too_large
  expect region.depth(branch) == 0
}

test "using a dropped branch panics, even once another has its slot" {
  sim.allow_panics(1)
  call = each(0..21)
  depth = each(0, -1)
  expect tasks.isolated(() => {
    var region = Region.new(256)
    dropped = region.new_branch()
    region.drop(dropped)
    live = region.new_branch()
    region.push(live, "lupum")
    match call {
      0 => region.drop(dropped)
      1 => _ = region.fork(dropped)
      2 => region.push(dropped, "lupu")
      3 => _ = region.pop(dropped)
      4 => _ = region.allocate(dropped, 4)
      5 => _ = region.edit_frame(dropped, 0)
      6 => _ = region.edit_top(dropped)
      7 => _ = region.frame(dropped, 0)
      8 => _ = region.oldest_first(dropped)
      9 => _ = region.newest_first(dropped)
      10 => _ = region.depth(dropped)
      11 => _ = region.tail_bytes(dropped)
      12 => _ = region.shared_depth(dropped, live)
      13 => _ = region.shared_depth(live, dropped)
      14 => _ = region.fork_at(dropped, depth)
      15 => region.cut_back(dropped, depth)
      16 => _ = region.family(dropped, depth)
      17 => _ = region.drop_family(dropped, depth)
      18 => _ = region.forecast([live, dropped])
      19 => region.trim_top(dropped, depth)
      else => _ = region.top(dropped)
    }
  }) fails tasks.StopReport { .. }
}

// This is the limit of rule 7 in NOTES.md. If handles are ever tied to regions, change both.
test "a handle isn't tied to its region" {
  var first = Region.new(256), second = Region.new(256)
  dropped = first.new_branch()
  second.push(second.new_branch(), "noctem")
  first.drop(dropped)
  expect not first.has(dropped)
  expect second.top(dropped) == "noctem".bytes
}

test "a long search with 1,000 forks alive needs no more records" {
  var region = Region.new(1 << 20)
  trunk = region.new_branch()
  region.push(trunk, "noctem")
  var forks = List.filled_by(1000, _ => region.fork(trunk)), rng = random.new(1)
  for _ in 0..100_000 {
    at = rng.below(forks.size)
    region.drop(forks[at])
    forks[at] = region.fork(trunk)
  }

  expect region.branch_count() == 1001 and region.branches.record_count() == 1001
  expect region.used_bytes() == 14
}

test "new branches use up all the dropped ones' records, and don't bring those branches back" {
  var region = Region.new(1 << 20)
  dropped = List.filled_by(5000, _ => region.new_branch())
  for branch in dropped { region.drop(branch) }
  live = List.filled_by(5000, _ => region.new_branch())
  expect region.branches.record_count() == 5000
  expect not dropped.any(branch => region.has(branch)) and live.all(branch => region.has(branch))

  _ = region.new_branch()
  expect region.branches.record_count() == 5001
}

test "forks use the records that lie between live ones" {
  var region = Region.new(1 << 20)
  started = List.filled_by(200, _ => region.new_branch())
  for at in 1..200 by 2 { region.drop(started[at]) }
  for at in 0..200 by 2 { _ = region.fork(started[at]) }
  expect region.branch_count() == 200 and region.branches.record_count() == 200
}

test "records are used again after drops in a random order" {
  var region = Region.new(0), rng = random.new(1)
  var live = List.filled_by(150, _ => region.new_branch())
  for _ in 0..1000 {
    for _ in 0..50 { region.drop(live.swap_remove(rng.below(live.size))) }
    for _ in 0..50 { live.push(region.new_branch()) }
  }

  expect region.branch_count() == 150 and region.branches.record_count() == 150
}

test "the live branches are listed earliest first, whichever records they have" {
  var region = Region.new(0)
  expect region.live_branches().is_empty()
  started = List.filled_by(4, _ => region.new_branch())
  for at in [0, 2] { region.drop(started[at]) }
  later = [region.fork(started[3]), region.new_branch(), region.fork(started[1])]
  expect region.live_branches() == [started[1], started[3]] + later.list()
}

// A sees "noctem nocte notte", B "noctem nocte noite nuit" and C "noctem nocte noite noche". D has
// a "noctem" of its own.
fn night_in_four_branches() -> (Region, Branch, Branch, Branch, Branch) {
  var region = Region.new(1024, chunk_size: 64)
  a = region.new_branch()
  for word in ["noctem", "nocte"] { region.push(a, word) }
  b = region.fork(a)
  region.push(a, "notte")
  region.push(b, "noite")
  c = region.fork(b)
  region.push(c, "noche")
  region.push(b, "nuit")
  d = region.new_branch()
  region.push(d, "noctem")
  expect region.used_bytes() == 92 and region.free_bytes() == 768
  (region, a, b, c, d)
}

test "branches share the frames that they see through forks, and not ones that are only equal" {
  (region, a, b, c, d) = night_in_four_branches()
  (first, second, shared) = each((a, b, 2), (b, c, 3), (b, b, 4), (a, d, 0))
  expect region.shared_depth(first, second) == shared
  expect region.shared_depth(second, first) == shared
}

test "a fork at a depth takes the tail that a cut gives up" {
  var (region, a, _, c, _) = night_in_four_branches()
  e = region.fork_at(c, 2)
  expect words_of(region.oldest_first(e)) == "noctem nocte" and region.depth(c) == 4
  expect region.tail_bytes(e) == 0 and region.used_bytes() == 92

  region.cut_back(a, 2)
  expect region.used_bytes() == 79 and region.tail_bytes(e) == 37
  region.push(e, "notte")
  expect region.free_bytes() == 768 and region.shared_depth(a, e) == 2
}

test "a fork at a depth shares no more than that, and a cut lets go of it, in a full region" {
  var region = Region.new(64, chunk_size: 64)
  a = region.new_branch()
  for word in ["lupum", "lupu", "lopo"] { region.push(a, word) }
  b = region.fork_at(a, 1)
  expect region.edit_frame(a, 0) fails :shared
  expect region.edit_frame(a, 1) == "lupu".bytes
  expect region.figures_for([a]) == (24, 0)
  expect region.cut_back(a, 4) fails :no_such_depth
  expect region.depth(a) == 3

  region.cut_back(a, 0)
  expect region.has(a) and region.used_bytes() == 13
  expect region.edit_frame(b, 0) == "lupum".bytes
}

test "a family is the branches that share at least that many frames, earliest first" {
  var (region, a, b, c, d) = night_in_four_branches()
  expect region.family(c, 4) == [c]
  expect region.family(c, 3) == [b, c]
  expect region.family(c, 2) == [a, b, c]
  expect region.family(d, 1) == [d]
  expect region.family(d, 0) == [a, b, c, d]

  region.drop(a)
  e = region.fork(c)
  expect region.family(c, 2) == [b, c, e] and region.live_branches() == [b, c, d, e]
}

test "dropping a family leaves the other branches as they were" {
  var (region, a, b, c, d) = night_in_four_branches()
  expect region.drop_family(b, 3) == [b, c]
  expect region.live_branches() == [a, d]
  expect region.used_bytes() == 54 and region.free_bytes() == 896
  expect words_of(region.oldest_first(a)) == "noctem nocte notte"
}

test "a branch with no frames is in every family of depth 0, and in no other" {
  var region = Region.new(16, chunk_size: 16)
  empty = region.new_branch()
  full = region.new_branch()
  region.push(full, "lupum")
  expect region.family(full, 1) == [full]
  expect region.drop_family(each(empty, full), 0) == [empty, full]
  expect region.branch_count() == 0 and region.free_bytes() == 16
}

test "a family follows its branches through pops, and through forks at a depth" {
  var (region, a) = one_empty_branch()
  for word in ["noctem", "nocte"] { region.push(a, word) }
  (b, c, d) = (region.fork(a), region.fork(a), region.fork(a))
  region.pop(c)
  region.push(c, "notte")
  (e, f, g) = (region.fork(c), region.fork_at(b, 1), region.fork(d))
  expect region.family(a, 2) == [a, b, d, g] and region.family(a, 1) == [a, b, c, d, e, f, g]
  expect region.family(e, 2) == [c, e]

  expect region.drop_family(g, 2) == [a, b, d, g]
  expect region.live_branches() == [c, e, f] and region.tail_bytes(f) == 50
  expect region.used_bytes() == 27 and region.free_bytes() == 896
}

fn Region.figures_for(self, listed: [Branch]) -> (Int, Int) {
  forecast = @forecast(listed)
  (forecast.used_bytes_fall, forecast.free_bytes_rise)
}

test "a forecast counts, once, the space that its branches only share with each other" {
  (region, a, b, c, d) = night_in_four_branches()
  expect region.figures_for([]) == (0, 0)
  expect region.figures_for([a]) == (13, 0)
  expect region.figures_for([b]) == (12, 64)
  expect region.figures_for([c]) == (13, 0)
  expect region.figures_for([b, c]) == (38, 128)
  expect region.figures_for([b, c, b]) == (38, 128)
  expect region.figures_for([a, b, c, d]) == (92, 256)
}

test "a forecast counts the whole of a large frame's chunk, once no frame would be left in it" {
  var region = Region.new(1024, chunk_size: 64)
  a = region.new_branch()
  region.push(a, List.filled(200, u8(7)))
  b = region.fork(a)
  region.push(b, "nocte")
  expect region.figures_for([a]) == (0, 0) and region.figures_for([a, a]) == (0, 0)
  expect region.figures_for([b]) == (13, 0)
  expect region.figures_for([a, b]) == (221, 256)
}

test "a depth that the branch doesn't have is refused, and nothing changes" {
  var (region, a, b, c, d) = night_in_four_branches()
  depth = each(Int.min_value(), -1, 4, Int.max_value())
  expect region.fork_at(a, depth) fails :no_such_depth
  expect region.cut_back(a, depth) fails :no_such_depth
  expect region.family(a, depth) fails :no_such_depth
  expect region.drop_family(a, depth) fails :no_such_depth
  expect region.live_branches() == [a, b, c, d] and region.used_bytes() == 92
  expect words_of(region.oldest_first(a)) == "noctem nocte notte"
}

fn one_empty_branch(capacity: Size = 1024) -> (Region, Branch) {
  var region = Region.new(capacity, chunk_size: 64)
  branch = region.new_branch()
  (region, branch)
}

test "the next push uses the bytes that a trim cut off" {
  var (region, a) = one_empty_branch()
  region.push(a, "noctem")
  region.trim_top(a, 5)
  expect words_of(region.oldest_first(a)) == "nocte"
  expect region.used_bytes() == 13 and region.tail_bytes(a) == 51

  region.push(a, "noite")
  expect region.used_bytes() == 26 and region.tail_bytes(a) == 38 and region.free_bytes() == 960
}

test "a frame that was filled in place can be trimmed, and leaves nothing in the next one" {
  var (region, a) = one_empty_branch()
  region.push(a, "lupum")
  region.allocate(a, 40)[..4].copy_from("lupu")
  region.trim_top(a, 4)
  expect words_of(region.oldest_first(a)) == "lupum lupu"
  expect region.used_bytes() == 25 and region.tail_bytes(a) == 39

  expect region.allocate(a, 31) == List.filled(31, u8(0))
  expect region.tail_bytes(a) == 0 and region.free_bytes() == 960
}

test "a trim frees the chunks that a large frame no longer reaches" {
  var (region, a) = one_empty_branch()
  region.push(a, List.filled(200, u8(7)))
  expect region.free_bytes() == 768
  region.trim_top(a, 57)
  expect region.free_bytes() == 896 and region.tail_bytes(a) == 63
  region.trim_top(a, 56)
  expect region.free_bytes() == 960 and region.tail_bytes(a) == 0

  region.trim_top(a, 0)
  expect region.depth(a) == 1 and region.top(a) == "".bytes
  expect region.tail_bytes(a) == 56 and region.figures_for([a]) == (8, 64)
}

test "a fork can trim its own frame, above those that it shares" {
  var (region, a) = one_empty_branch()
  region.push(a, "noctem")
  b = region.fork(a)
  region.push(a, "nocte")
  region.push(b, "noitem")
  region.trim_top(b, 5)
  expect words_of(region.oldest_first(b)) == "noctem noite"
  expect words_of(region.oldest_first(a)) == "noctem nocte"
  expect region.shared_depth(a, b) == 1
  expect region.used_bytes() == 40 and region.free_bytes() == 896
}

test "a trimmed frame stays in its chunk, even if it would fit in the one before" {
  var (region, a) = one_empty_branch()
  region.push(a, "noctem")
  region.push(a, List.filled(50, u8(7)))
  region.trim_top(a, 5)
  expect region.free_bytes() == 896 and region.used_bytes() == 27 and region.tail_bytes(a) == 51

  region.pop(a)
  expect region.free_bytes() == 960 and region.tail_bytes(a) == 50
}

test "a trim is refused with no frame or a bad length, and does nothing at the frame's own" {
  var (region, a) = one_empty_branch()
  expect region.trim_top(a, 0) fails :no_such_frame
  region.push(a, "lupu")
  for length in [5, -1, Int.min_value(), Int.max_value()] {
    expect region.trim_top(a, length) fails :no_such_length
    expect words_of(region.oldest_first(a)) == "lupu" and region.used_bytes() == 12
  }

  region.trim_top(a, 4)
  expect words_of(region.oldest_first(a)) == "lupu" and region.used_bytes() == 12
}

test "a trim makes room in a full region" {
  var (region, a) = one_empty_branch(capacity: 128)
  region.push(a, List.filled(120, u8(7)))
  b = region.new_branch()
  expect region.push(b, "nuit") fails :region_full
  region.trim_top(a, 6)
  region.push(b, "nuit")
  expect region.used_bytes() == 26 and region.free_bytes() == 0
}

// README.md gives these figures, in its advice on how much room to ask for.
test "room that's near the chunk size wastes most of a region, and larger chunks cure that" {
  (chunk_size, room, expected) =
    each((256, 4, 86_016), (256, 40, 73_728), (256, 248, 4096), (4096, 248, 82_176))
  var region = Region.new(1 << 20, chunk_size: chunk_size)
  branch = region.new_branch()
  loop {
    _ = region.allocate(branch, room) catch :region_full { break }
    region.trim_top(branch, 4)
  }

  expect region.depth(branch) == expected
}

test "a frame can't be shortened for as long as it's shared" {
  var (region, a) = one_empty_branch()
  region.push(a, "noctem")
  b = region.fork(a)

  // The frame is B's top too, or lies beneath one in the same chunk, or in another.
  if each(none, 5, 100) is some(size) { region.push(b, List.filled(size, u8(7))) }
  used = region.used_bytes()
  expect region.trim_top(a, each(0, 5)) fails :shared
  expect region.trim_top(a, 7) fails :no_such_length
  region.trim_top(a, 6)
  expect region.top(a) == "noctem".bytes and region.frame(b, 0) == "noctem".bytes
  expect region.used_bytes() == used and region.shared_depth(a, b) == 1

  region.drop(b)
  region.trim_top(a, 5)
  expect region.top(a) == "nocte".bytes and region.tail_bytes(a) == 51
}

// A step's first number picks one of the live branches.
type Step =
  | new_branch
  | fork(u8)
  | drop(u8)
  | push(u8, u8)
  | allocate(u8, u8)
  | pop(u8)
  | overwrite(u8, u8)
  | overwrite_top(u8)
  | fork_at(u8, u8)
  | cut_back(u8, u8)
  | drop_family(u8, u8)
  | drop_as_forecast(List<u8>)
  | trim_top(u8, u32)

// A region and the model, which take the same steps. `live` is in the model's order.
type Pair {
  region: Region,
  model: Model,
  live: List<Branch> = [],
  dropped: List<Branch> = [],
  step_count: Int = 0,
}

fn Pair.new(capacity: Size, chunk_size: ChunkSize) -> Pair {
  Pair { region: Region.new(capacity, chunk_size), model: Model.new(capacity, chunk_size) }
}

// A new frame is `extra_size` bytes larger than its step says.
fn Pair.apply(edit self, step: Step, extra_size: Size = 0) {
  if @live.is_empty() { @add_branch() }
  @step_count += 1
  match step {
    :new_branch => @add_branch()
    :fork(pick) => {
      at = Int(pick) % @live.size
      @live.push(@region.fork(@live[at]))
      @model.fork(at)
    }
    :drop(pick) => @drop(Int(pick) % @live.size)
    :push(pick, size) => {
      bytes = @new_bytes(size + extra_size)
      @push(Int(pick) % @live.size, bytes, (edit region, branch) => region.push(branch, bytes))
    }
    :allocate(pick, size) => {
      bytes = @new_bytes(size + extra_size)
      @push(Int(pick) % @live.size, bytes, (edit region, branch) => {
        edit frame = region.allocate(branch, bytes.size)
        expect frame == List.filled(bytes.size, u8(0))
        frame.copy_from(bytes)
      })
    }
    :pop(pick) => {
      at = Int(pick) % @live.size
      expect @region.pop(@live[at]) == @model.pop(at)
    }
    :overwrite(pick, index) => @overwrite(Int(pick) % @live.size, index)
    :overwrite_top(pick) => @overwrite(Int(pick) % @live.size, none)
    :fork_at(pick, level) => {
      (at, depth) = @pick_depth(pick, level)
      @live.push(@region.fork_at(@live[at], depth))
      @model.fork_at(at, depth)
    }
    :cut_back(pick, level) => {
      (at, depth) = @pick_depth(pick, level)
      @region.cut_back(@live[at], depth)
      @model.cut_back(at, depth)
    }
    :drop_family(pick, level) => {
      (at, depth) = @pick_depth(pick, level)
      members = @model.family(at, depth)
      expected = members.map(member => @live[member])
      expect @region.drop_family(@live[at], depth) == expected
      for member in reverse members { @forget(member) }
    }
    :drop_as_forecast(picks) => @drop_as_forecast(picks.map(pick => @live[Int(pick) % @live.size]))
    :trim_top(pick, choice) => @trim_top(Int(pick) % @live.size, choice)
  }

  @expect_agreement()
}

// Chooses a live branch, and a depth from 0 to its own.
fn Pair.pick_depth(self, pick: Int, level: Int) -> (Int, Int) {
  at = pick % @live.size
  (at, level % (@model.view(at).size + 1))
}

// These differ from one step to the next, and from one byte to the next.
fn Pair.new_bytes(self, size: Size) -> List<u8> {
  List.filled_by(size, i => u8.wrap(@step_count + i))
}

fn Pair.add_branch(edit self) {
  @live.push(@region.new_branch())
  @model.new_branch()
}

fn Pair.drop(edit self, at: Int) {
  @region.drop(@live[at])
  @forget(at)
}

// Drops the branches in another order than they're listed in.
fn Pair.drop_as_forecast(edit self, listed: [Branch]) {
  (fall, rise) = @region.figures_for(listed)
  expected = (@region.used_bytes() - fall, @region.free_bytes() + rise)
  for branch in reverse listed {
    if @live.find(branch) is some(at) { @drop(at) }
  }

  expect (@region.used_bytes(), @region.free_bytes()) == expected
}

// Catches up with a branch that the region has dropped.
fn Pair.forget(edit self, at: Int) {
  @model.drop(at)
  @dropped.push(@live.remove(at))
}

fn Pair.push(edit self, at: Int, bytes: [u8], push: fn(edit Region, Branch) fails PushError) {
  push(edit @region, @live[at]) catch e {
    expect e == :region_full and not @model.can_push(at, bytes.size)
    return
  }

  offset = @region.branches.stack(@live[at]).top - frame_overhead - bytes.size
  expect @model.push(at, bytes, offset)
}

// Writes the frame that `pick` chooses, or with none, the top one.
fn Pair.overwrite(edit self, at: Int, pick: u8?) {
  depth = @model.view(at).size
  if depth == 0 {
    expect @region.edit_top(@live[at]) fails :no_such_frame
    return
  }

  index = if pick is some(number) { Int(number) % depth } else { depth - 1 }
  before = copy @model.view(at)[index]
  after = @new_bytes(before.size)
  was_refused = {
    edit frame = if pick is none {
      @region.edit_top(@live[at])
    } else {
      @region.edit_frame(@live[at], index)
    }

    expect frame == before
    frame.copy_from(after)
    false
  } catch :shared {
    true
  }

  expect was_refused == @model.is_shared(at, index)
  if not was_refused { @model.write(at, index, after) }
}

// Chooses a length from -1 to one more than the frame has.
fn Pair.trim_top(edit self, at: Int, choice: Int) {
  depth = @model.view(at).size
  if depth == 0 {
    expect @region.trim_top(@live[at], choice % 3 - 1) fails :no_such_frame
    return
  }

  own_length = @model.view(at)[depth - 1].size
  length = choice % (own_length + 3) - 1
  if length < 0 or length > own_length {
    expect @region.trim_top(@live[at], length) fails :no_such_length
  } else if length < own_length and @model.is_shared(at, depth - 1) {
    expect @region.trim_top(@live[at], length) fails :shared
  } else {
    @region.trim_top(@live[at], length)
    @model.trim_top(at, length)
  }
}

fn Pair.expect_agreement(self) {
  for at, branch in @live {
    expected = @model.view(at)
    expect @region.oldest_first(branch) == expected
    expect @region.depth(branch) == expected.size and @region.top(branch) == expected.last()
    expect @region.frame(branch, expected.size / 2) == expected.get(expected.size / 2)
    expect @region.tail_bytes(branch) == @model.tail_bytes(at)

    other = @step_count % @live.size
    expect @region.shared_depth(branch, @live[other]) == @model.shared_depth(at, other)
  }

  if not @live.is_empty() {
    (at, depth) = @pick_depth(@step_count, @step_count / 3)
    members = @model.family(at, depth)
    family = @region.family(@live[at], depth)
    expect family == members.map(member => @live[member])
    expect @region.figures_for(family) == @model.forecast(members)

    // No other branch stands among these in the row, where the search would have to step over it.
    kin = @model.family_past_and_present(at, depth).map(other => @live[other])
    expect kin.count(one => @region.branches.right_of(one) is some(next) and kin.has(next))
      == kin.size - 1
  }

  expect @region.used_bytes() == @model.used_bytes()
  expect @region.free_bytes() == @model.free_bytes()
  expect @region.branch_count() == @live.size and @region.live_branches() == @live
  expect @region.branches.record_count() == @model.most_alive
  expect not @dropped.any(branch => @region.has(branch))
}

// Once every branch is gone, one frame can have the whole region.
fn Pair.expect_nothing_lost(edit self) {
  while not @live.is_empty() { @drop(@live.size / 2) }
  whole = @region.capacity() - frame_overhead
  expect @region.allocate(@region.new_branch(), whole).size == whole
}

test "a region agrees with the model" (steps: List<Step>) {
  var pair = Pair.new(512, each(16, 64))
  for step in steps { pair.apply(step) }
  pair.expect_nothing_lost()
}

// Generated lists are short, so they seldom fill a region or build a deep tree. Most of these
// frames are small, and one in eight has up to `largest` bytes.
fn Pair.run(edit self, seed: u64, steps: Size, largest: Size) {
  // The steps from 20 on free so much that the region is seldom full, so go without them too.
  kinds = each(20, 24, 30)
  var rng = random.new(seed)
  for _ in 0..steps {
    pick = u8(rng.below(256))
    level = u8(rng.below(256))
    whole_size = rng.below(if rng.below(8) == 0 { largest + 1 } else { 25 })
    size = u8.wrap(whole_size)
    step: Step = match rng.below(kinds) {
      0 => :new_branch
      1..=3 => if @live.size < 8 { :fork(pick) } else { :drop(pick) }
      4..=5 => :drop(pick)
      6..=10 => :push(pick, size)
      11..=13 => :allocate(pick, size)
      14..=16 => :pop(pick)
      17 => :overwrite_top(pick)
      20 => if @live.size < 8 { :fork_at(pick, level) } else { :drop(pick) }
      21 => :cut_back(pick, level)
      // A family is often most of the tree, so dropping many would keep the region empty.
      22 if rng.below(8) == 0 => :drop_family(pick, level)
      23 if rng.below(4) == 0 => :drop_as_forecast(List.filled_by(4, _ => u8(rng.below(256))))
      24..=29 => :trim_top(pick, u32(rng.below(1 << 32)))
      else => :overwrite(pick, u8(rng.below(256)))
    }

    @apply(step, extra_size: whole_size - size)
  }

  @expect_nothing_lost()
}

test "a region agrees with the model through a long, crowded run" (seed: u64) {
  var pair = Pair.new(1024, [16, 32, 128][seed % 3])
  pair.run(seed, 300, largest: 255)
}

// The larger frames take over 32 chunks, where the pool's lists hold runs of different lengths.
test "a region with the default chunks agrees with the model" (seed: u64) {
  var pair = Pair { region: Region.new(1 << 16), model: Model.new(1 << 16, 256) }
  pair.run(seed, 300, largest: [600, 20_000][seed % 2])
}

test "a region agrees with the model when sizes and offsets need over 16 bits" (seed: u64) {
  var pair = Pair.new(1 << 19, [16, 4096, 1 << 17][seed % 3])
  pair.run(seed, 150, largest: 200_000)
}
